// A condition as it stands in the form, where its numbers are still text.
import ./calendar { Period, Unit }
import ./flight { Launch, Role }
import ./privilege { Amount, Condition, Measure, max_amount }

pub data TypedCondition {
  key id: Int,
  amount: Text = "3",
  measure: Measure = :launches,
  length: Text = "90",
  unit: Unit = :days,
  launch: Launch? = none,
  role: Role? = none,
}

pub data BadCondition { advice: Text }

pub fn typed_from(condition: Condition, id: Int) -> TypedCondition {
  TypedCondition {
    id,
    amount: if condition.measure is :launches {
      "{condition.amount}"
    } else {
      hours_text(condition.amount)
    },
    measure: condition.measure,
    length: "{condition.period.length}",
    unit: condition.period.unit,
    launch: condition.launch,
    role: condition.role,
  }
}

pub fn TypedCondition.read(self) -> Condition {
  amount = @read_amount()
  length = @length.trim().parse_digits(10) else 0
  if not (1 <= length <= @unit.longest) {
    fail BadCondition { advice: "Enter a period of 1 to {@unit.longest} {@unit.name}." }
  }

  Condition {
    amount,
    measure: @measure,
    period: Period { length, unit: @unit },
    launch: @launch,
    role: @role,
  }
}

fn TypedCondition.read_amount(self) -> Amount {
  match @measure {
    :launches => Amount.of(@amount.trim().parse_digits(10) else 0) else fail BadCondition {
      advice: "Enter a whole number of launches, from 1 to {max_amount.with_commas()}.",
    }
    :minutes => parse_hours(@amount.trim()) else fail BadCondition {
      advice: "Enter whole hours, like 5, or hours and minutes, like 2:30.",
    }
  }
}

fn parse_hours(text: Str) -> Amount? {
  (before, after) = text.cut(':')
  rest = after else "00"
  (hours, minutes) = (try before.parse_digits(10), try rest.parse_digits(10))
  if rest.size != 2 or minutes >= 60 or hours > max_amount {
    none
  } else {
    Amount.of(hours * 60 + minutes)
  }
}

fn hours_text(minutes: Int) -> Text {
  if minutes % 60 == 0 { "{minutes / 60}" } else { "{minutes / 60}:{(minutes % 60).zero_pad(2)}" }
}
