// The parts that the season's plan and the weekend's have in common.
import icons { Icon }
import locale
import ../rules/fallback { PlannedDay }
import ../rules/flight { Flight, trips }
import ../rules/plan { Course, Gap, Plan }
import ../state/saved
import ./dates
import ./words

// Returns the size of a plan, as in "5 flights on 2 days".
pub fn size_of(flights: [Flight]) -> Text {
  "{flights.size.with_noun("flight", "flights")} on {trips(flights).size.with_noun("day", "days")}"
}

// `days` are the plan's, with their fallbacks, and `lead` sums it up.
pub view PlanDetails(course: Course, days: [PlannedDay], lead: Str, button: Str, on.pencil) {
  live short = days.count(it => it.is_short(saved.habits.weeks_in_hand))

  plan = course.plan
  intended = course.pilot.intended

  <p class="lead">
    {lead}
    if not intended.is_empty() {
      pencilled = intended.size.with_noun("flight", "flights")
      if plan.flights.is_empty() {
        " That counts on the {pencilled} that you’ve pencilled in."
      } else {
        " That’s on top of the {pencilled} that you’ve pencilled in."
      }
    }
    if @short > 0 {
      " {@short.with_noun("day falls", "days fall")} short of your {weeks_in_hand()}."
    }
  </p>
  if not plan.flights.is_empty() {
    <TripList days={days}/>
    <div>
      <button
        class="small"
        on.click={
          on.pencil()
          pencil_in(plan)
        }
      >
        <Icon name={icons.pencil_line}/>{button}
      </button>
    </div>
  }
  if not plan.gaps.is_empty() { <Gaps gaps={plan.gaps}/> }
}

fn weeks_in_hand() -> Text {
  "{saved.habits.weeks_in_hand.with_noun("week", "weeks")} in hand"
}

fn pencil_in(plan: Plan) {
  saved.pencil_all(plan.to_pencil_in) catch _ { panic("a plan has no flights in the past") }
}

view TripList(days: [PlannedDay]) {
  <ol class="trips">
    for planned in days key planned.trip.day {
      <li>
        <div class="trip">
          <time>{dates.with_weekday(planned.trip.day)}</time>
          <div class="sorties">
            for i, (flight, count) in planned.trip.tally() key i {
              <div>{words.sortie(flight, times: count)}</div>
            }
          </div>
        </div>
        <p class="fallback">
          if planned.fallback is some(day) {
            "Fallback: {dates.with_weekday(day)}"
          } else {
            "No fallback"
          }
          if planned.is_short(saved.habits.weeks_in_hand) {
            " " <span class="badge warning">"Under {weeks_in_hand()}"</span>
          }
        </p>
      </li>
    }
  </ol>
}

// A rule with a short period can leave a gap every week, so only the first few are named.
const gaps_named = 3

view Gaps(gaps: [Gap]) {
  <div class="gaps alert warning">
    <p>"You would still be without:"</p>
    <ul>
      for gap in gaps key gap.privilege.id { <li>"“{gap.privilege.name}”, {days_of(gap)}"</li> }
    </ul>
    if gaps.any(gap => gap.privilege.rests_on_solo()) {
      <p>
        "If solo has lapsed and only solo flights count toward it, ask your instructor how to win it back."
      </p>
    }
    <p>"More flying days or more launches in a day may help. Those are set under Club rules."</p>
  </div>
}

fn days_of(gap: Gap) -> Text {
  var parts = gap.days[..min(gaps_named, gap.days.size)].map(days => dates.range(days))
  if gap.days.size > gaps_named { parts.push("{gap.days.size - gaps_named} more") }
  locale.list(parts)
}
