import test_tabs { open_tab, role }
import ./pages { log_flight, totals, verdicts }

with test_tabs

test "the first visit has a sample to look at" {
  tab = open_tab("/")
  expect verdicts(tab).size == 4 and tab.is_visible("You’re current for everything today")
}

test "removing the sample keeps a flight that she has logged herself" {
  tab = open_tab("/")
  log_flight(tab, "2027-03-01", "20")
  tab.click("Remove the sample flights")
  tab.reload()
  expect not tab.is_visible("Remove the sample flights")
  expect totals(tab)[0] == "All flights 20 min 1 launch"
}

test "she's told if what was saved can't be read" {
  tab = open_tab("/")
  expect tab.count(role(:alert)) == 0
  tab.store(:unsent, "logbook", "\{\"logged\": 7")
  expect tab.has_text(role(:alert), "couldn’t be read")
}
