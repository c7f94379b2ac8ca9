import test_tabs { css }
import ../pages { open_with }

with test_tabs

test "a privilege opens to show where each of its conditions stands" {
  tab = open_with()
  expect tab.count(css(".condition")) == 0
  for name in ["Solo", "Towing"] { tab.click(css("button.lane-label", showing: name)) }
  expect tab.texts(css(".condition .lane-label > *")) == [
    "2 launches in 90 days",
    "3 today, short from Apr 30",
    "2 h of flying in 12 months",
    "2 h 15 min today, short from Aug 15",
    "1 aerotow in 6 months",
    "0 today, which is 1 short",
  ]
}

// The drawing's x is days since January 1, and its y is measured down from the highest count.
test "the steps rise with each flight, and fall 90 days later" {
  tab = open_with()
  tab.click("If you fly the season’s plan")
  tab.click(css("button.lane-label", showing: "Passengers"))
  expect tab.attribute(css(".logged"), "points")
    == "0,2 0,1 43,1 43,0 78,0 78,1 133,1 133,2 425,2 425,2"
  expect tab.attribute(css("line.minimum"), "y1") == "0"
  expect tab.count(css(".hoped-for")) == 0

  tab.click("If you fly the season’s plan")
  expect tab.attribute(css("line.minimum"), "y1") == "2"
  expect (tab.attribute(css(".hoped-for"), "points") else "").starts_with(
    "0,3 43,3 43,2 78,2 78,3 86,3 86,2 "
  )
}

test "a pencilled flight lifts only the imagined line" {
  tab = open_with()
  tab.click("If you fly the season’s plan")
  tab.click(css("button.lane-label", showing: "Passengers"))
  tab.click("Pencil in a flight")
  tab.type("Length", "20")
  tab.click("Save")
  expect tab.attribute(css(".hoped-for"), "points")
    == "0,2 43,2 43,1 64,1 64,0 78,0 78,1 133,1 133,2 154,2 154,3 425,3"
  expect tab.attribute(css(".logged"), "points")
    == "0,3 0,2 43,2 43,1 78,1 78,2 133,2 133,3 425,3 425,3"
}
