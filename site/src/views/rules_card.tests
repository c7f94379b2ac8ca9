import test_tabs { BrowserTab, css, open_tab, role }
import ../pages { open_with, verdicts }
import ../rules/flight { Launch }
import ../rules/privilege { Governs }
import ./words

with test_tabs

fn rules(tab: BrowserTab) -> List<Text> { tab.texts(css(".rules h3, .rules .badge, .rules li li")) }

test "a privilege that she enters gets a bar, and is still there after a reload" {
  tab = open_with(privileges: [])
  expect tab.is_visible("Enter your club’s rules to begin")
  tab.click("Enter your club’s rules")
  tab.click("Add a privilege")
  tab.type("Name", " Winch solo ")
  tab.type("Solo flying", "Needed for solo winch launches")
  tab.type("Amount 1", "1")
  tab.type("Role 1", "with instructor")
  tab.click("Add a condition")
  for (field, text) in [
    ("Amount 2", "0:30"), ("Measure 2", "hours"), ("Launch 2", "by winch"), ("Period 2", "3"),
    ("Unit 2", "months"),
  ] {
    tab.type(field, text)
  }

  tab.click("Save")
  expect rules(tab) == [
    "Winch solo",
    "Needed for solo winch launches",
    "1 launch with an instructor in 90 days",
    "30 min of flying from winch launches in 3 months",
  ]
  tab.reload()
  expect verdicts(tab) == ["Lapses Mar 20, in 19 days"]
}

test "a half-filled form says what's wrong, and saves nothing" {
  tab = open_with(privileges: [])
  tab.click("Club rules")
  tab.click("Add a privilege")
  tab.click("Save")
  expect tab.texts(role(:alert)) == ["Give the privilege a name."]
  tab.type("Name", "Aerobatics")
  tab.click("Add a condition")
  tab.type("Period 2", "")
  tab.click("Save")
  expect tab.texts(role(:alert)) == ["Condition 2: Enter a period of 1 to 3660 days."]
  tab.click("Cancel")
  expect rules(tab) == []
}

test "removing a condition leaves the others as they were, and the last one can't go" {
  tab = open_with()
  tab.click("Club rules")
  tab.click("Change Solo")
  tab.click("Remove condition 1")
  expect tab.value("Amount 1") == "2" and tab.is_disabled("Remove condition 1")
  tab.click("Save")
  expect rules(tab)[..4]
    == ["Solo", "Needed for every solo flight", "2 h of flying in 12 months", "Passengers"]
  tab.click("Outlook")
  expect verdicts(tab)[0] == "Lapses Aug 15, in 167 days"
}

test "Undo puts a deleted privilege back in its place" {
  tab = open_with()
  tab.click("Club rules")
  before = rules(tab)
  tab.click("Delete Passengers")
  expect tab.texts(css(".rules h3")) == ["Solo", "Towing"]
  tab.click("Undo")
  expect rules(tab) == before
}

test "each privilege that she adds stands beside the others" {
  tab = open_with()
  tab.click("Club rules")
  for name in ["Aerobatics", "Cloud flying"] {
    tab.click("Add a privilege")
    tab.type("Name", name)
    tab.type("Solo flying", "Not needed to fly solo")
    tab.click("Save")
  }

  expect tab.texts(css(".rules h3"))
    == ["Solo", "Passengers", "Towing", "Aerobatics", "Cloud flying"]
}

test "a privilege that's opened and saved still governs the same flights, by the same conditions" {
  tab = open_tab("/")
  tab.click("Club rules")
  before = rules(tab)
  for name in tab.texts(css(".rules h3")) {
    tab.click("Change {name}")
    tab.click("Save")
  }

  expect rules(tab) == before and before.has("Needed for solo aerotows")
}

test "two tabs with the form open both get their privileges saved" {
  tabs = [open_with(privileges: []), open_tab("/")]
  for at, tab in tabs {
    tab.click("Club rules")
    tab.click("Add a privilege")
    tab.type("Name", "From tab {at}")
    tab.type("Solo flying", "Not needed to fly solo")
  }

  for tab in tabs { tab.click("Save") }
  for tab in tabs {
    expect tab.texts(css(".rules h3")) == ["From tab 0", "From tab 1"]
  }
}

test "Undo doesn't bring back an old rule over one that another tab has saved since" {
  (first, second) = (open_with(), open_tab("/"))
  for tab in [first, second] { tab.click("Club rules") }
  second.click("Change Towing")
  first.click("Delete Towing")
  second.type("Amount 1", "5")
  second.click("Save")
  first.click("Undo")
  expect rules(second).last() == "5 aerotows in 6 months"
}

test "a new privilege isn't saved until she says whether solo flight needs it" {
  tab = open_with(privileges: [], flights: [])
  tab.click("Club rules")
  tab.click("Add a privilege")
  tab.type("Name", "Solo")
  tab.type("Amount 1", "3")
  tab.type("Period 1", "90")
  tab.click("Save")
  expect rules(tab) == []
  expect tab.texts(role(:alert))
    == ["Under “Solo flying”, choose whether you need this to fly solo."]

  tab.type("Solo flying", "Needed for every solo flight")
  tab.click("Save")
  expect rules(tab) == ["Solo", "Needed for every solo flight", "3 launches in 90 days"]
  tab.click("Outlook")
  expect tab.texts(css(".season-card .sorties > div"))[0]
    == "3 winch launches with an instructor, 10 min each"
}

test "what a privilege governs is always what she chose for it, and never a leftover" {
  choices = [Governs.nothing, :all_solo] + Launch.all.map(it => Governs.solo_by(it))
  chosen = words.governed(choices[each(0..choices.size)])
  tab = open_with(privileges: [])
  tab.click("Club rules")

  // The second form doesn't start on her choice in the first, whether that was added or changed.
  for count, name in ["First", "Second"] {
    tab.click("Add a privilege")
    expect tab.value("Solo flying") == ""
    tab.type("Name", name)
    tab.type("Amount 1", "7")
    tab.click("Save")
    expect tab.count(css(".rules h3")) == count
    tab.type("Solo flying", chosen)
    tab.click("Save")
    tab.click("Change {name}")
    tab.click("Save")
  }

  badge: List<Text> = if chosen == "Not needed to fly solo" { [] } else { [chosen] }
  expect rules(tab)
    == ["First", "Second"].flat_map(name => [Text(name)] + badge + ["7 launches in 90 days"])
}
