// The made-up club and logbook that the page opens on, so that there's something to try.
import ./calendar { Day, Period, Unit }
import ./club { Club, has_a_fresh_id }
import ./flight { Flight, Launch, Minutes, Role }
import ./logbook { Entry, Logbook }
import ./privilege { Amount, Condition, Privilege }
import ./weekend { next_weekend }

pub fn sample_club() -> Club {
  claim has_a_fresh_id(result)

  privileges = [
    Privilege {
      id: 1,
      name: "Fly solo",
      conditions: [
        launches(3, 90, :days),
        hours(5, 12, :months),
        launches(1, 12, :months, role: :dual),
      ],
      governs: :all_solo,
    },
    Privilege {
      id: 2,
      name: "Solo on aerotow",
      conditions: [
        launches(3, 6, :months, launch: :aerotow),
        launches(1, 12, :months, launch: :aerotow, role: :dual),
      ],
      governs: :solo_by(:aerotow),
    },
    Privilege {
      id: 3,
      name: "Take a passenger",
      conditions: [launches(3, 90, :days, role: :solo), hours(10, 12, :months, role: :solo)],
    },
    Privilege {
      id: 4,
      name: "Fly cross-country",
      conditions: [hours(12, 12, :months, role: :solo), launches(15, 12, :months)],
    },
  ]
  Club { privileges, next_id: 5 }
}

fn launches(
  amount: Amount,
  length: Int,
  unit: Unit,
  launch: Launch? = none,
  role: Role? = none,
) -> Condition {
  Condition { amount, measure: :launches, period: Period { length, unit }, launch, role }
}

fn hours(amount: Int, length: Int, unit: Unit, role: Role? = none) -> Condition {
  Condition { amount: amount * 60, measure: :minutes, period: Period { length, unit }, role }
}

// Each has how many Saturdays ago it was, counting back from the coming one.
const sample_flights: List<(Int, Minutes, Launch, Role, Text)> = [
  (46, 8, :winch, :solo, ""),
  (46, 12, :winch, :solo, ""),
  (42, 41, :winch, :solo, "Scratched away from 700 ft"),
  (37, 25, :aerotow, :dual, "Annual check: spins and stalls"),
  (37, 3, :winch, :dual, "Annual check: cable break"),
  (33, 96, :aerotow, :solo, "Shared a thermal with two buzzards"),
  (30, 7, :winch, :solo, ""),
  (30, 74, :winch, :solo, ""),
  (26, 188, :aerotow, :solo, "100 km triangle"),
  (22, 52, :winch, :solo, "Took Dad up"),
  (19, 143, :aerotow, :solo, "Cloud streets to the coast"),
  (16, 65, :aerotow, :solo, ""),
  (14, 118, :aerotow, :solo, "Wave to 9,000 ft"),
  (10, 9, :winch, :solo, ""),
  (10, 47, :winch, :solo, "On the ridge"),
  (7, 34, :winch, :solo, ""),
  (4, 11, :winch, :dual, "Crosswind landings"),
  (4, 8, :winch, :dual, "Crosswind landings"),
  (2, 22, :winch, :solo, "Last launch of the day"),
]

pub fn sample_logbook(today: Day) -> Logbook {
  var book = Logbook()
  for id, (weeks_ago, minutes, launch, role, note) in sample_flights {
    flight = Flight { day: next_weekend(today).first - 7 * weeks_ago, minutes, launch, role }
    book.restore(Entry { id, flight, note, is_sample: true })
  }

  book
}
