// Where she stands with each privilege, as the chart and the headline show it.
import ./calendar { Day, Span }
import ./flight { Flight }
import ./privilege { Privilege }
import ./recency { lapse_day, spans_held }

// A lapse is close when there are no more than four weekends left to head it off.
const warning_days = 28

pub type Status = current | closing | lapsed

pub data Standing { privilege: Privilege, lapse_day: Day, status: Status, bars: List<Span> }

pub fn standing_of(privilege: Privilege, flown: [Flight], today: Day, chart: Span) -> Standing {
  lapse = lapse_day(privilege, flown, today)
  Standing {
    privilege,
    lapse_day: lapse,
    status: status_of(lapse, today),
    bars: spans_held(privilege, flown, chart),
  }
}

pub fn status_of(lapse: Int, today: Day) -> Status {
  if lapse == today { :lapsed } else if lapse - today <= warning_days { :closing } else { :current }
}

// Returns the day that a privilege lapsed, if that was recently enough to be on the chart.
pub fn Standing.lapsed_on(self) -> Day? {
  if @status is :lapsed { @bars.last().map(bar => Day(bar.last + 1)) } else { none }
}

// Returns the privileges that will be the next to lapse. There are several if they go together.
pub fn next_to_lapse(standings: [Standing]) -> List<Standing> {
  held = standings.filter(it => it.status is not :lapsed)
  soonest = held.map(it => it.lapse_day).min()
  held.filter(it => some(it.lapse_day) == soonest)
}
