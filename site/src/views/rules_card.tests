import test_tabs { BrowserTab, css, role }
import ../pages { open_with, verdicts }

with test_tabs

fn rules(tab: BrowserTab) -> List<Text> { tab.texts(css(".rules h3, .rules .badge, .rules li li")) }

test "a privilege that she enters gets a bar, and is still there after a reload" {
  tab = open_with(privileges: [])
  expect tab.is_visible("Enter your club’s rules to begin")
  tab.click("Enter your club’s rules")
  tab.click("Add a privilege")
  tab.type("Name", " Winch solo ")
  tab.type("Solo flying", "Needed for solo winch launches")
  tab.type("Amount 1", "1")
  tab.type("Role 1", "with instructor")
  tab.click("Add a condition")
  for (field, text) in [
    ("Amount 2", "0:30"), ("Measure 2", "hours"), ("Launch 2", "by winch"), ("Period 2", "3"),
    ("Unit 2", "months"),
  ] {
    tab.type(field, text)
  }

  tab.click("Save")
  expect rules(tab) == [
    "Winch solo",
    "Needed for solo winch launches",
    "1 launch with an instructor in 90 days",
    "30 min of flying from winch launches in 3 months",
  ]
  tab.reload()
  expect verdicts(tab) == ["Lapses Mar 20, in 19 days"]
}

test "a half-filled form says what's wrong, and saves nothing" {
  tab = open_with(privileges: [])
  tab.click("Club rules")
  tab.click("Add a privilege")
  tab.click("Save")
  expect tab.texts(role(:alert)) == ["Give the privilege a name."]
  tab.type("Name", "Aerobatics")
  tab.click("Add a condition")
  tab.type("Period 2", "")
  tab.click("Save")
  expect tab.texts(role(:alert)) == ["Condition 2: Enter a period of 1 to 3660 days."]
  tab.click("Cancel")
  expect rules(tab) == []
}

test "removing a condition leaves the others as they were, and the last one can't go" {
  tab = open_with()
  tab.click("Club rules")
  tab.click("Change Solo")
  tab.click("Remove condition 1")
  expect tab.value("Amount 1") == "2" and tab.is_disabled("Remove condition 1")
  tab.click("Save")
  expect rules(tab)[..4]
    == ["Solo", "Needed for every solo flight", "2 h of flying in 12 months", "Passengers"]
  tab.click("Outlook")
  expect verdicts(tab)[0] == "Lapses Aug 15, in 167 days"
}

test "Undo puts a deleted privilege back in its place" {
  tab = open_with()
  tab.click("Club rules")
  before = rules(tab)
  tab.click("Delete Passengers")
  expect tab.texts(css(".rules h3")) == ["Solo", "Towing"]
  tab.click("Undo")
  expect rules(tab) == before
}
