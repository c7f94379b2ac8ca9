// Places things along the chart's line of days.
import ../rules/calendar { Day, Span }
import ../state/outlook

// Returns how far across the chart a day begins, as a percentage.
pub fn across(day: Int) -> F64 {
  100.0 * F64(day - outlook.chart.first) / F64(outlook.chart.size())
}

// Returns the day that's a fraction of the way across the chart.
pub fn day_at(fraction: F64) -> Day {
  days = outlook.chart.size()
  outlook.chart.first + (fraction * F64(days)).to_int_clamped(0, days - 1)
}

// A box that covers some days. The style sheet says how high it is, and how it looks.
pub view Stretch(days: Span, children: view(), ...div) {
  live left = max(0.0, across(days.first))
  live width = min(100.0, across(days.last + 1)) - @left

  <div class="stretch" style.left="{@left}%" style.width="{@width}%" ...>children()</div>
}
