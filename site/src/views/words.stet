// How lengths, rules and flights are put into words.
import ../rules/calendar { Period }
import ../rules/flight { Flight, Launch, Role }
import ../rules/privilege { Condition, Governs, Measure }

pub fn duration(minutes: Int) -> Text {
  (hours, rest) = (minutes / 60, minutes % 60)
  if hours == 0 {
    "{rest} min"
  } else if rest == 0 {
    "{hours.with_commas()} h"
  } else {
    "{hours.with_commas()} h {rest} min"
  }
}

pub fn launches(times: Int, launch: Launch? = none, role: Role? = none) -> Text {
  noun = if times == 1 { launch?.singular else "launch" } else { launch?.plural else "launches" }
  match role {
    none => "{times.with_commas()} {noun}"
    some(:solo) => "{times.with_commas()} solo {noun}"
    some(:dual) => "{times.with_commas()} {noun} with an instructor"
  }
}

fn airtime(minutes: Int, launch: Launch?, role: Role?) -> Text {
  manner = match role {
    none => "of flying"
    some(:solo) => "solo"
    some(:dual) => "with an instructor"
  }

  "{duration(minutes)} {manner}" + (launch.map(it => " from {it.plural}") else "")
}

// Returns an amount of what a condition counts, as in "2 solo aerotows".
pub fn flying(amount: Int, condition: Condition) -> Text {
  match condition.measure {
    :launches => launches(amount, launch: condition.launch, role: condition.role)
    :minutes => airtime(amount, condition.launch, condition.role)
  }
}

// Returns a bare amount, as in "3" or "1 h 20 min".
pub fn count(amount: Int, measure: Measure) -> Text {
  if measure is :launches { "{amount}" } else { duration(amount) }
}

fn period(trailing: Period) -> Text {
  trailing.length.with_noun(trailing.unit.singular, trailing.unit.name)
}

pub fn rule(condition: Condition) -> Text {
  "{flying(condition.amount, condition)} in {period(condition.period)}"
}

// Describes one flight, or several that are alike, as in "2 solo aerotows, 45 min each".
pub fn sortie(flight: Flight, times: Int = 1) -> Text {
  each = if times == 1 { "" } else { " each" }
  "{launches(times, launch: flight.launch, role: flight.role)}, {duration(flight.minutes)}{each}"
}

pub fn governed(governs: Governs) -> Text {
  match governs {
    :nothing => "Not needed to fly solo"
    :all_solo => "Needed for every solo flight"
    :solo_by(launch) => "Needed for solo {launch.plural}"
  }
}
