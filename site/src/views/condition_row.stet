// One condition's line on the chart. Its count comes down in steps as old flights drop out, and the
// privilege lapses where that sinks below the club's minimum.
import ../rules/flight { Flight }
import ../rules/privilege { Condition }
import ../rules/recency { count_on, daily_counts, first_day_short }
import ../rules/standing { status_of }
import ../state/clock
import ../state/outlook
import ./dates
import ./words

pub view ConditionRow(condition: Condition, imagined: [Flight]) {
  live first_short = first_day_short(condition, outlook.flown, clock.today)
  live logged = daily_counts(condition, outlook.flown, outlook.chart)
  live hoped_for = daily_counts(condition, outlook.flown + imagined, outlook.chart)
  live top = max(Int(condition.amount), @hoped_for.max() else 0)

  <li class="lane condition" data-status={status_of(@first_short, clock.today).name}>
    <div class="lane-label">
      <span>{words.rule(condition)}</span>
      <small>{progress(condition, @first_short)}</small>
    </div>
    <div class="track">
      <svg viewBox="0 0 {@logged.size} {@top}" preserveAspectRatio="none" aria-hidden="true">
        if not imagined.is_empty() {
          <polyline class="hoped-for" points={steps(@hoped_for, @top)}/>
        }
        <polygon class="logged" points="0,{@top} {steps(@logged, @top)} {@logged.size},{@top}"/>
        <line
          class="minimum"
          x1="0"
          x2={@logged.size}
          y1={@top - condition.amount}
          y2={@top - condition.amount}
        />
      </svg>
      <small class="minimum" style.bottom="{100 * condition.amount / @top}%">
        "needs {words.count(condition.amount, condition.measure)}"
      </small>
    </div>
  </li>
}

fn progress(condition: Condition, first_short: Int) -> Text {
  count = count_on(condition, outlook.flown, clock.today)
  today = "{words.count(count, condition.measure)} today"
  if first_short == clock.today {
    "{today}, which is {words.count(condition.amount - count, condition.measure)} short"
  } else {
    "{today}, short from {dates.short(first_short)}"
  }
}

// Returns the corners of a line that's level through each day, with `top` as its highest count.
fn steps(counts: [Int], top: Int) -> Text {
  var corners: List<Text> = ["0,{top - counts[0]}"]
  for day in 1..counts.size {
    (before, after) = (counts[day - 1], counts[day])
    if before != after { corners.push("{day},{top - before} {day},{top - after}") }
  }

  corners.push("{counts.size},{top - counts[counts.size - 1]}")
  corners.join(" ")
}
