import ./drawn_clubs { Few, SmallClub }
import ./fixtures { today }
import ./flight { Launch, Role }
import ./model

// The planner sees the rules only through its draft, so a slip there would make gaps for no cause.
test "a draft knows when each privilege holds, as flights go in and out" (
  club: SmallClub,
  step: Few,
) {
  (pilot, goal) = club.full()
  var draft = Draft(pilot, goal)
  for when in today..=goal.days.last by 3 * step {
    draft.add(Flight {
      day: when,
      minutes: 50,
      launch: Launch.all[when % 2],
      role: Role.all[when / 2 % 2],
    })
  }

  draft.remove(copy draft.flights[0])
  draft.roll_back(draft.flights.size * 2 / 3)
  for track in draft.tracks {
    for when in today..=goal.days.last {
      expect draft.holds(track, when)
        == model.holds(track.privilege, pilot, pilot.flights() + draft.flights, when)
    }
  }
}
