// The weekend that she has chosen, and what she has unticked for it.
import json { Json }
import ./calendar { Day }

// `unwanted` has the ids of the privileges that she can do without that weekend.
pub data Choice { saturday: Day? = none, unwanted: List<Int> = [] }

pub Choice is Json

// Once the weekend has gone by, it's forgotten along with its ticks.
pub fn Choice.as_of(self, today: Day) -> Choice {
  if @saturday is some(day) and today <= day + 1 { self } else { Choice {} }
}

pub fn Choice.set_wanted(edit self, id: Int, is_wanted: Bool) {
  @unwanted.retain(it => it != id)
  if not is_wanted { @unwanted.push(id) }
}
