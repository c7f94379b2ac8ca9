// Saved data that can't be read is never lost without her say.
import test_tabs { BrowserTab, open_tab, role }
import ./pages { log_flight, totals }

with test_tabs

const cut_short = `{"logged": 7`

fn open_unreadable(key: Str, text: Str) -> BrowserTab {
  tab = open_tab("/")
  tab.store(:unsent, key, text)
  tab.reload()
  tab
}

fn download(tab: BrowserTab, button: Str) -> Text {
  tab.click(button)
  (tab.downloads().last() else panic("nothing was downloaded")).text()
}

test "the warning outlasts a save and a reload, and goes only when she discards the text" {
  tab = open_unreadable("logbook", cut_short)
  log_flight(tab, "2027-03-01", "10")
  tab.reload()
  expect tab.count(role(:alert)) == 1 and tab.has_text(role(:alert), "couldn’t be read")
  expect download(tab, "Download the unreadable logbook") == cut_short

  tab.click("Discard the unreadable logbook")
  tab.click("Cancel")
  tab.reload()
  tab.click("Discard the unreadable logbook")
  tab.click("Discard it")
  tab.reload()
  expect tab.count(role(:alert)) == 0 and totals(tab)[0] == "All flights 10 min 1 launch"
}

test "discarding spares what another tab saves while she's being asked" {
  (first, second) = (open_unreadable("logbook", cut_short), open_tab("/"))
  first.click("Discard the unreadable logbook")
  log_flight(second, "2027-03-01", "10")
  first.click("Discard it")
  for tab in [first, second] {
    expect tab.count(role(:alert)) == 0 and totals(tab)[0] == "All flights 10 min 1 launch"
  }
}

test "rules that an earlier visit set aside are offered too" {
  tab = open_unreadable("club.unread", "\u{feff} Règles\r\n")
  expect download(tab, "Download the unreadable club rules") == "\u{feff} Règles\r\n"
  expect not tab.has_text(role(:alert), "shown in its place")
}

test "a text that there's no room to set aside stays where it is" {
  tab = open_unreadable("logbook", cut_short)
  tab.set_storage_full(true)
  log_flight(tab, "2027-03-01", "10")
  tab.reload()
  expect download(tab, "Download the unreadable logbook") == cut_short
  expect tab.has_text(role(:alert), "shown in its place")
}
