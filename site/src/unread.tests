// Saved data that can't be read is never lost without her say.
import random
import test_tabs { BrowserTab, css, open_tab, role, wait }
import ./pages { log_flight, open_with, totals }

with test_tabs

const cut_short = `{"logged": 7`

fn open_unreadable(key: Str, text: Str) -> BrowserTab {
  tab = open_tab("/")
  tab.store(:unsent, key, text)
  tab.reload()
  tab
}

fn download(tab: BrowserTab, button: Str) -> Text {
  tab.click(button)
  (tab.downloads().last() else panic("nothing was downloaded")).text()
}

test "the warning outlasts a save and a reload, and goes only when she discards the text" {
  tab = open_unreadable("logbook", cut_short)
  log_flight(tab, "2027-03-01", "10")
  tab.reload()
  expect tab.count(role(:alert)) == 1 and tab.has_text(role(:alert), "couldn’t be read")
  expect download(tab, "Download the unreadable logbook") == cut_short

  tab.click("Discard the unreadable logbook")
  tab.click("Cancel")
  tab.reload()
  tab.click("Discard the unreadable logbook")
  tab.click("Discard it")
  tab.reload()
  expect tab.count(role(:alert)) == 0 and totals(tab)[0] == "All flights 10 min 1 launch"
}

test "discarding spares what another tab saves while she's being asked" {
  (first, second) = (open_unreadable("logbook", cut_short), open_tab("/"))
  first.click("Discard the unreadable logbook")
  log_flight(second, "2027-03-01", "10")
  first.click("Discard it")
  for tab in [first, second] {
    expect tab.count(role(:alert)) == 0 and totals(tab)[0] == "All flights 10 min 1 launch"
  }
}

test "rules that an earlier visit set aside are offered too" {
  tab = open_unreadable("club.unread", "\u{feff} Règles\r\n")
  expect download(tab, "Download the unreadable club rules") == "\u{feff} Règles\r\n"
  expect not tab.has_text(role(:alert), "shown in its place")
}

test "a text that there's no room to set aside stays where it is" {
  tab = open_unreadable("logbook", cut_short)
  tab.set_storage_full(true)
  log_flight(tab, "2027-03-01", "10")
  tab.reload()
  expect download(tab, "Download the unreadable logbook") == cut_short
  expect tab.has_text(role(:alert), "shown in its place")
}

test "a save that sets aside a text that this tab hadn't heard of brings up the warning" {
  tab = open_tab("/")
  tab.store(:unsent, "logbook", cut_short, is_heard: false)
  log_flight(tab, "2027-03-01", "10")
  expect download(tab, "Download the unreadable logbook") == cut_short
}

type Key = logbook | club
type Step = damage(Key) | save(Key) | reload | discard(Int) | swap_tabs

fn some_step(edit dice: random.Rng) -> Step {
  key = Key.all[dice.below(2)]
  match dice.below(10) {
    0..=2 => :damage(key)
    3..=5 => :save(key)
    6..=7 => :discard(dice.below(3))
    8 => :reload
    else => :swap_tabs
  }
}

// Returns the text behind each warning, in the order that they're shown.
fn offered(tab: BrowserTab) -> List<Text> {
  List.filled_by(tab.count(role(:alert)), at => {
    wait(1s)  // A browser allows only so many downloads a second.
    tab.click(button_at(at, "Download"))
    (tab.downloads().last() else panic("nothing was downloaded")).text()
  })
}

fn button_at(at: Int, label: Str) -> Text { css(".unread:nth-child({at + 1}) button", text: label) }

test "both tabs offer each unreadable text until she discards it, whatever is saved" {
  set_time_limit(120s)
  var dice = random.new(each(0..6))
  steps = List.filled_by(16, _ => some_step(edit dice))
  var tabs = [open_with(privileges: [], flights: []), open_tab("/")]
  var owed = List<Text>(), in_place = Map<Key, Text>()
  for at, step in [Step.damage(:logbook), :save(:logbook)] + steps {
    tab = copy tabs[0]
    saved_before =
      Key.all.filter(key => not in_place.has(key)).map(key => (key, tab.stored(:unsent, key.name)))
    match step {
      // Damage on top of damage would be the test's own loss, and not the page's.
      :damage(key) => if not in_place.has(key) {
        text = "\{\"step\": {at}"
        tab.store(:unsent, key.name, text)
        owed.push(text)
        in_place[key] = text
      }
      :save(key) => {
        if key is :logbook {
          log_flight(tab, "2027-03-01", "10")
        } else {
          tab.click(role(:tab, "Club rules"))
          tab.click("Mon")
        }

        in_place.retain((other, _) => other != key)
      }
      :reload => tab.reload()
      :discard(which) => if offered(tab).get(which) is some(text) {
        tab.click(button_at(which, "Discard"))
        tab.click("Discard it")
        owed.retain(it => it != text)
        in_place.retain((_, other) => other != text)
        expect saved_before.all(((key, before)) => tab.stored(:unsent, key.name) == before)
      }
      :swap_tabs => tabs.reverse()
    }

    for each_tab in tabs { expect offered(each_tab).sorted() == owed.sorted() }
  }
}
