import ./drawn_clubs { SmallClub }
import ./fixtures { day, days, flown, launches, needing, span }
import ./model
import ./planner { plan_for }

const winch_solo = needing([launches(1, days(10), launch: :winch)], governs: :solo_by(:winch))

const pilot = Pilot {
  flown: [],
  privileges: [winch_solo],
  habits: Habits {},
  today: day("2027-03-01"),
}

const goal = Goal {
  privileges: [winch_solo],
  days: span("2027-03-06", "2027-03-20"),
  fly_by: day("2027-03-19"),
}

test "a solo flight can't win back the privilege that it needs" {
  expect Plan.checked(pilot, goal, [flown("2027-03-06")]).flights == []

  after_a_check = [flown("2027-03-06", role: :dual), flown("2027-03-06")]
  expect Plan.checked(pilot, goal, after_a_check).flights == after_a_check
}

test "a privilege for the winch doesn't govern an aerotow" {
  towed = Pilot { ..pilot, habits: Habits { usual_launch: :aerotow } }
  expect Plan.checked(towed, goal, [flown("2027-03-06", launch: :aerotow)]).flights.size == 1
}

test "a flight is turned down if neither she nor the rules name its launch" {
  expect Plan.checked(pilot, goal, [flown("2027-03-06", launch: :aerotow)]).flights == []
}

test "a flight is turned down if it's in the past, on a weekday, too late or too long" {
  proposed = [
    flown("2027-02-28", role: :dual),
    flown("2027-03-03", role: :dual),
    flown("2027-03-20", role: :dual),
    flown("2027-03-06", minutes: 91, role: :dual),
  ]
  expect Plan.checked(pilot, goal, proposed).flights == []
}

test "a plan says which days it leaves uncovered" {
  plan = Plan.checked(pilot, goal, [flown("2027-03-07", role: :dual)])
  expect plan.gaps.map(gap => gap.days)
    == [[span("2027-03-06", "2027-03-06"), span("2027-03-17", "2027-03-20")]]
}

test "every privilege that's missed is named, however many there are" {
  privileges = List.filled_by(6, id => needing([launches(1 + id % 3, days(30))], id: id))
  plan = Plan.checked(pilot, Goal { ..goal, privileges }, [flown("2027-03-06", role: :dual)])
  expect plan.gaps.map(gap => gap.privilege.id) == [1, 2, 4, 5]
}

test "a flight is turned down once its day is full" {
  (saturday, sunday) = (flown("2027-03-06", role: :dual), flown("2027-03-07", role: :dual))
  busy = Pilot { ..pilot, intended: [saturday; 3] }
  expect Plan.checked(busy, goal, [saturday, saturday, sunday]).flights == [saturday, sunday]
}

test "a flight is turned down if it would take its day past 8 hours" {
  (long, circuit) = (flown("2027-03-06", minutes: 470), flown("2027-03-06", role: :dual))
  for busy in [Pilot { ..pilot, intended: [long] }, Pilot { ..pilot, uncounted: [long] }] {
    expect Plan.checked(busy, goal, [circuit, circuit]).flights == [circuit]
  }
}

test "a flight is turned down on the first and last days off, and not on the days beside them" {
  away = Pilot { ..pilot, days_off: [span("2027-03-07", "2027-03-13")] }
  proposed = ["06", "07", "13", "14"].map(it => flown("2027-03-{it}", role: :dual))
  expect Plan.checked(away, goal, proposed).flights == [proposed[0], proposed[3]]
}

test "a plan's gaps are the days that it leaves uncovered" (club: SmallClub) {
  (drawn, wanted) = club.full()
  plan = plan_for(drawn, wanted)
  expect plan.gaps.all(gap => wanted.privileges.has(gap.privilege))
  for privilege in wanted.privileges {
    named = plan.gaps.filter(gap => gap.privilege == privilege).flat_map(gap => gap.days)
    expect named.flat_map(days => days.each_day()) == wanted.days.each_day()
      .filter(when => not model.holds(privilege, drawn, drawn.flights() + plan.flights, when))
  }
}
