// The parts that the season's plan and the weekend's have in common.
import locale
import ../rules/flight { Flight, trips }
import ../rules/plan { Gap }
import ./dates
import ./words

// Returns the size of a plan, as in "5 flights on 2 days".
pub fn size_of(flights: [Flight]) -> Text {
  "{flights.size.with_noun("flight", "flights")} on {trips(flights).size.with_noun("day", "days")}"
}

pub view TripList(flights: [Flight]) {
  <ol class="trips">
    for trip in trips(flights) {
      <li>
        <time>{dates.with_weekday(trip.day)}</time>
        <div class="sorties">
          for i, (flight, count) in trip.tally() key i {
            <div>{words.sortie(flight, times: count)}</div>
          }
        </div>
      </li>
    }
  </ol>
}

// A rule with a short period can leave a gap every week, so only the first few are named.
const gaps_named = 3

pub view Gaps(gaps: [Gap]) {
  <div class="gaps alert warning">
    <p>"You would still be without:"</p>
    <ul>
      for gap in gaps key gap.privilege.id { <li>"“{gap.privilege.name}”, {days_of(gap)}"</li> }
    </ul>
    <p>
      "More flying days or launches may help. A privilege for solo that needs solo flights can only be won back with your instructor’s say."
    </p>
  </div>
}

fn days_of(gap: Gap) -> Text {
  var parts = gap.days[..min(gaps_named, gap.days.size)].map(days => dates.range(days))
  if gap.days.size > gaps_named { parts.push("{gap.days.size - gaps_named} more") }
  locale.list(parts)
}
