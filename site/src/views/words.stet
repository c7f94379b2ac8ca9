// How lengths, rules and flights are put into words.
import ../rules/calendar { Period }
import ../rules/flight { Flight, Launch, Role }
import ../rules/privilege { Condition }

pub fn duration(minutes: Int) -> Text {
  (hours, rest) = (minutes / 60, minutes % 60)
  if hours == 0 {
    "{rest} min"
  } else if rest == 0 {
    "{hours.with_commas()} h"
  } else {
    "{hours.with_commas()} h {rest} min"
  }
}

pub fn launches(count: Int, launch: Launch? = none, role: Role? = none) -> Text {
  noun = if count == 1 { launch?.singular else "launch" } else { launch?.plural else "launches" }
  match role {
    none => "{count} {noun}"
    some(:solo) => "{count} solo {noun}"
    some(:dual) => "{count} {noun} with an instructor"
  }
}

fn airtime(minutes: Int, launch: Launch?, role: Role?) -> Text {
  manner = match role {
    none => "of flying"
    some(:solo) => "solo"
    some(:dual) => "with an instructor"
  }

  "{duration(minutes)} {manner}" + (launch.map(it => " from {it.plural}") else "")
}

// Returns an amount of what a condition counts, as in "2 solo aerotows".
pub fn flying(amount: Int, condition: Condition) -> Text {
  match condition.measure {
    :launches => launches(amount, launch: condition.launch, role: condition.role)
    :minutes => airtime(amount, condition.launch, condition.role)
  }
}

fn period(trailing: Period) -> Text {
  trailing.length.with_noun(trailing.unit.singular, trailing.unit.name)
}

pub fn rule(condition: Condition) -> Text {
  "{flying(condition.amount, condition)} in {period(condition.period)}"
}

// Describes one flight, or several that are alike, as in "2 solo aerotows, 45 min each".
pub fn sortie(flight: Flight, count: Int = 1) -> Text {
  each = if count == 1 { "" } else { " each" }
  "{launches(count, launch: flight.launch, role: flight.role)}, {duration(flight.minutes)}{each}"
}
