// The proofs stop at the rules' functions, and the page could still hand them the wrong flights,
// privileges or days. So this opens it on busy made-up clubs, and compares what it shows with what
// those functions give when they're called as README.md says.
import locale { Weekday }
import random
import test_tabs { BrowserTab, css }
import ./pages { fallbacks, open_with, toggle_tick, totals, verdicts }
import ./rules/advice { advice }
import ./rules/calendar { Day, Span, date_of }
import ./rules/fallback { fallback }
import ./rules/fixtures {
  day, days, hours, launches, months, needing, not_among, season_goal, span, today, weekend_goal,
}
import ./rules/flight { Flight, Launch, Role, trips }
import ./rules/habits { Habits, Season }
import ./rules/logbook { Entry }
import ./rules/pencil { countable }
import ./rules/plan { Course, Pilot }
import ./rules/privilege { Condition, Governs, Privilege }
import ./rules/recency { lapse_day }
import ./rules/weather { plan_for_weather }
import ./views/words

with test_tabs

// The season is under way, so its first days are behind her.
const early_season = Season { opens: 2, closes: 4 }
const rest_of_season = span("2027-03-01", "2027-04-30")

const governs_choices: List<Governs> = [:nothing, :nothing, :all_solo, :solo_by(:aerotow)]

fn some_condition(edit dice: random.Rng) -> Condition {
  period = if dice.below(3) == 0 { months(1 + dice.below(2)) } else { days(3 + dice.below(40)) }
  launch = Launch.all[..2].get(dice.below(5))
  role = Role.all.get(dice.below(5))
  if dice.below(4) == 0 {
    hours(1, period, launch: launch, role: role)
  } else {
    launches(1 + dice.below(3), period, launch: launch, role: role)
  }
}

fn some_privileges(edit dice: random.Rng) -> List<Privilege> {
  List.filled_by(
    5,
    id => needing(
      List.filled_by(1 + dice.below(2), _ => some_condition(edit dice)),
      id: id,
      governs: governs_choices[dice.below(4)],
    ),
  )
}

fn some_flight(edit dice: random.Rng, when: Day) -> Flight {
  Flight {
    day: when,
    minutes: 5 + dice.below(60),
    launch: Launch.all[dice.below(2)],
    role: Role.all[dice.below(2)],
  }
}

fn some_habits(edit dice: random.Rng) -> Habits {
  Habits {
    season: early_season,
    flying_days: [Weekday(1 + dice.below(4)), Weekday(5 + dice.below(3))],
    launches_a_day: 2 + dice.below(4),
    longest_flight: 30 + 15 * dice.below(3),
    usual_launch: Launch.all[dice.below(3)],
    weeks_in_hand: dice.below(3),
  }
}

fn short(when: Day) -> Text {
  "{["Mar", "Apr", "May"][date_of(when).month - 3]} {date_of(when).day}"
}

// Leaves just the date of "Fallback: Sun, May 2".
fn without_weekday(text: Text) -> Text { text.cut_text(", ").1 else text }

fn expect_plan(tab: BrowserTab, card: Str, course: Course) {
  plan = course.plan
  var sorties = List<Text>(), dates = List<Text>()
  for at, flight in plan.flights {
    if plan.flights[..at].has(flight) { continue }
    sorties.push(words.sortie(flight, times: plan.flights.count(it => it == flight)))
    if not dates.has(short(flight.day)) { dates.push(short(flight.day)) }
  }

  expect tab.texts(css("{card} .sorties > div")) == sorties
  expect tab.texts(css("{card} .trips time")).map(it => Text(it[5..])) == dates
  expect fallbacks(tab, card).map(without_weekday) == trips(plan.flights).map(trip => {
    latest = fallback(course, trip.day)
    weeks = course.pilot.habits.weeks_in_hand
    is_short = (latest else trip.day) < trip.day + 7 * weeks
    (latest.map(short) else "No fallback")
      + (if is_short { " Under {weeks.with_noun("week", "weeks")} in hand" } else { "" })
  })

  expect tab.texts(css("{card} .gaps li")).map(it => Text(it.cut(',').0))
    == plan.gaps.map(gap => "“{gap.privilege.name}”")

  // The sentence on top promises everything just when nothing is missed.
  lead = tab.texts(css("{card} .lead"))[0]
  expect ["No flights were found", "partly", "but for the gaps"].any(it => lead.contains(it))
    == not plan.gaps.is_empty()
}

test "the page shows what its rules give for her own flights, club and choices" {
  set_time_limit(120s)
  var dice = random.new(each(0..16))
  privileges = some_privileges(edit dice)
  habits = some_habits(edit dice)
  flown = List.filled_by(14, _ => some_flight(edit dice, today - dice.below(30)))
  saturday = day("2027-03-13") + 7 * dice.below(6)
  pencilled = [today - 1, today, saturday - 1, saturday, today + dice.below(50)].map(
    when => some_flight(edit dice, when)
  )
  unticked = copy privileges[dice.below(5)]
  days_off = List.filled_by(dice.below(3), _ => {
    first = today + dice.below(50)
    Span { first, last: first + dice.below(12) }
  })

  tab = open_with(
    privileges: privileges,
    flights: flown + [some_flight(edit dice, today + 1)],
    pencilled: pencilled,
    habits: habits,
    days_off: days_off,
  )
  tab.type("Weekend", "{short(saturday)} – {short(saturday + 1)}")
  toggle_tick(tab, unticked.name)

  lapses = privileges.map(it => lapse_day(it, privileges, flown, today))
  expect verdicts(tab).filter(it => it.starts_with("Lapses")).map(it => Text(it.cut(',').0))
    == lapses.filter(it => it > today).map(it => "Lapses {short(it)}")

  // She's never told that a privilege holds for the weekend unless each solo privilege does too.
  is_ready = tab.texts(css(".needs .lacking")).map(it => it == "Holds both days")
  if privileges.any(it => it.governs is :all_solo and not is_ready[it.id]) {
    expect privileges.all(it => it.governs is :all_solo or not is_ready[it.id])
  }

  entries = List.filled_by(pencilled.size, id => Entry { id, flight: pencilled[id] })
  counted = countable(entries, privileges, flown, days_off, today).map(entry => entry.flight)
  expect tab.count(css(".pencil-card .warning")) == pencilled.size - counted.size

  uncounted = not_among(pencilled, counted)
  pilot = Pilot { flown, intended: counted, uncounted, privileges, habits, days_off, today }
  goal = season_goal(privileges, rest_of_season)
  for_season = Course { pilot, goal, plan: plan_for_weather(pilot, goal) }
  expect_plan(tab, ".season-card", for_season)

  early = Pilot { ..pilot, intended: counted.filter(it => it.day < saturday) }
  ticked = weekend_goal(privileges.filter(it => it != unticked), saturday)
  for_weekend = Course { pilot: early, goal: ticked, plan: plan_for_weather(early, ticked) }
  expect_plan(tab, ".weekend-card", for_weekend)

  expect fallbacks(tab, ".pencil-card").map(without_weekday)
    == trips(counted).map(trip => match advice(for_season, for_weekend, trip.day) {
      :do_without => "You can do without {short(trip.day)}."
      :put_off(to) => short(to)
      :no_fallback => "No fallback for {short(trip.day)}"
    })

  expect totals(tab)[0] == "All flights {words.duration(flown.sum(it => it.minutes))} 14 launches"
}
