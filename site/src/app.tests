import test_tabs { open_tab }
import ./pages { verdicts }

with test_tabs

test "the first visit has a sample to look at" {
  tab = open_tab("/")
  expect verdicts(tab).size == 4 and tab.is_visible("You’re current for everything today")
}
