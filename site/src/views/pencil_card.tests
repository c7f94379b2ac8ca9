import test_tabs { BrowserTab, css, role, wait }
import ../pages { clock_at, fill_flight, open_with, small_club, totals, verdicts }
import ../rules/fixtures { days, flown, launches, needing }

with test_tabs

fn pencil(tab: BrowserTab, date: Str, length: Str, launch: Str = "Winch") {
  tab.click("Pencil in a flight")
  fill_flight(tab, date, length, launch: launch)
  tab.click("Save")
}

fn pencilled_parts(tab: BrowserTab) -> List<Text> {
  tab.texts(css(".pencil-card time, .pencil-card .sorties > *"))
}

test "a pencilled flight changes the plans, and not the lapses or the totals" {
  tab = open_with()
  before = verdicts(tab)
  pencil(tab, "2027-03-13", "30", launch: "Aerotow")
  expect pencilled_parts(tab) == ["Sat, Mar 13", "1 solo aerotow, 30 min"]
  expect tab.texts(css(".weekend-card .lead")) == [
    "There’s nothing more that you need to fly beforehand. That counts on the 1 flight that you’ve pencilled in.",
  ]
  expect tab.texts(css(".weekend-card .lacking"))[2] == "Needs 1 aerotow by Apr 2"
  expect tab.has_text(
    css(".season-card .lead"),
    "That’s on top of the 1 flight that you’ve pencilled in.",
  )
  expect verdicts(tab) == before
  expect totals(tab)[0] == "All flights 2 h 15 min 4 launches" and tab.count(css("tbody tr")) == 4
}

test "a flight pencilled for the weekend itself is no help beforehand" {
  tab = open_with()
  pencil(tab, "2027-04-03", "30", launch: "Aerotow")
  expect tab.texts(css(".weekend-card .lead")) == ["1 flight on 1 day would get you ready."]
}

test "both plans go round a day that she has filled with pencilled flights" {
  tab = open_with(privileges: small_club[2..], pencilled: [flown("2027-03-28"); 4])
  for card in [".season-card", ".weekend-card"] {
    expect tab.texts(css("{card} .trip"))[0] == "Sat, Mar 27 1 solo aerotow, 10 min"
  }
}

test "she may pencil in more than 8 hours for a day, and both plans go round it" {
  tab = open_with(privileges: small_club[2..])
  for _ in 0..2 { pencil(tab, "2027-03-28", "270") }
  expect tab.has_text(css(".season-card .lead"), "on top of the 2 flights")
  for card in [".season-card", ".weekend-card"] {
    expect tab.texts(css("{card} .trip"))[0] == "Sat, Mar 27 1 solo aerotow, 10 min"
  }
}

test "pencilling in the season's plan leaves nothing to plan, until it's rubbed out" {
  tab = open_with()
  tab.click("Pencil in the season")
  tab.reload()
  expect tab.texts(css(".season-card .lead")) == [
    "You need no more flights to keep every privilege from Apr 1 through Oct 31. That counts on the 6 flights that you’ve pencilled in.",
  ]
  tab.click("Rub out all")
  tab.click("Cancel")
  expect tab.count(css(".pencil-card li")) == 6
  tab.click("Rub out all")
  tab.click("Rub them out")
  expect pencilled_parts(tab) == [] and totals(tab)[0] == "All flights 2 h 15 min 4 launches"
}

test "a solo flight that she wouldn't be current for isn't counted, until it's changed to dual" {
  tab = open_with(flights: [])
  pencil(tab, "2027-03-13", "30")
  expect pencilled_parts(tab)[2] == "Not counted, as you wouldn’t be current to fly it solo."
  expect tab.count(css(".stick.pencilled")) == 0
  tab.click("Change the 30 min pencilled for Mar 13")
  tab.click("An instructor will be aboard")
  tab.click("Save")
  expect pencilled_parts(tab) == ["Sat, Mar 13", "1 winch launch with an instructor, 30 min"]
  expect tab.count(css(".stick.pencilled")) == 1
}

test "once its day has gone by, a pencilled flight counts only if she logs it"
    with Clock = clock_at("2027-03-01T23:59:00Z") {
  tab = open_with()
  pencil(tab, "2027-03-01", "30", launch: "Aerotow")
  wait(2m)
  expect pencilled_parts(tab)[2] == "Did you fly it? It doesn’t count until you log it."
  expect verdicts(tab)[2] == "Lapsed on Feb 15" and tab.count(css(".bar.pencilled")) == 0
  tab.click("Log the 30 min pencilled for Mar 1")
  tab.type("Length", "42")
  tab.click("Save")
  expect pencilled_parts(tab) == [] and verdicts(tab)[2] == "Lapses May 14, in 73 days"
  expect totals(tab)[0] == "All flights 2 h 57 min 5 launches"
}

test "the past can't be pencilled in, and the far future can" {
  tab = open_with()
  pencil(tab, "2027-02-28", "30")
  expect tab.has_text(role(:alert), "That day has gone by")
  tab.type("Date", "9999-12-31")
  tab.click("An instructor will be aboard")
  tab.click("Save")
  expect pencilled_parts(tab)[0] == "Fri, Dec 31, 9999" and verdicts(tab).size == 3
}

// Without the 55 minutes she's short of hours from August 15, and can't fly September's solos.
test "rubbing out a flight that later ones rest on plans them again, without doubling them" {
  tab = open_with()
  tab.click("Pencil in the season")
  before = pencilled_parts(tab)
  tab.click("Rub out the 55 min pencilled for Aug 1")
  expect tab.texts(css(".season-card .trip"))
    == ["Sun, Aug 1 1 solo winch launch, 55 min", "Sun, Sep 12 2 solo winch launches, 10 min each"]
  tab.click("Pencil in the season")
  expect pencilled_parts(tab) == before
}

test "a solo that another on its day allows is counted, and listed after that one" {
  towing = needing([launches(1, days(90), role: :solo)], governs: :solo_by(:aerotow))
  day_out = [flown("2027-03-28", launch: :aerotow), flown("2027-03-28")]
  tab = open_with(privileges: [towing], flights: [], pencilled: day_out)
  expect tab.texts(css(".pencil-card .sorties > *"))
    == ["1 solo winch launch, 10 min", "1 solo aerotow, 10 min"]
}

test "both plans go round a day that's full of solos that they would make countable" {
  solo = needing([launches(1, days(300))], governs: :all_solo)
  tab = open_with(privileges: [solo], flights: [], pencilled: [flown("2027-03-28"); 4])
  for card in [".season-card", ".weekend-card"] {
    expect tab.texts(css("{card} .trip"))
      == ["Sat, Mar 27 1 winch launch with an instructor, 10 min"]
  }
}

test "a plan may still repeat the solos that are waiting on a full day" {
  privileges = [
    needing([launches(1, days(300))], id: 1, governs: :all_solo),
    needing([launches(3, days(300), role: :solo)], id: 2),
  ]
  tab = open_with(privileges: privileges, flights: [], pencilled: [flown("2027-03-27"); 3])
  tab.click("Pencil in the season")
  expect tab.texts(css(".pencil-card time")) == ["Sat, Mar 27"; 4]
  expect tab.count(css(".pencil-card .warning")) == 0
}
