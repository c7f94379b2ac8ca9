// The chart, which has a bar for each privilege over a line of months.
import locale
import ../rules/calendar { Span, runs }
import ../rules/days_off { is_off }
import ../state/chosen_weekend
import ../state/clock
import ../state/outlook
import ./dates
import ./flight_lane { FlightLane }
import ./privilege_row { PrivilegeRow }
import ./stretch { Stretch, day_at }

var shows_plan = true

// Stretches that overlap are joined, so that every day off has the same shade.
live shaded =
  runs(outlook.chart.each_day().map(day => is_off(day, outlook.days_off)), outlook.chart)

pub view Chart() {
  live planned = if @shows_plan { outlook.course.plan.flights } else { [] }

  <section class="chart card" aria-label="When each privilege lapses">
    <div class="plot">
      <Backdrop/>
      // The weekend's own card has controls that do the same for the keyboard.
      <div
        class="picker"
        role="presentation"
        on.click={chosen_weekend.choose(day_at(event.x / event.width))}
      ></div>
      <FlightLane planned={@planned}/>
      <ul>
        for standing in outlook.standings key standing.privilege.id {
          <PrivilegeRow standing={standing} planned={@planned}/>
        }
      </ul>
    </div>
    <div class="legend">
      <span><i class="key flown"></i>"On flights you’ve logged"</span>
      if not outlook.intended.is_empty() {
        <span><i class="key pencilled"></i>"If you fly what’s pencilled in"</span>
      }
      <label>
        <input type="checkbox" checked={edit @shows_plan}/>
        <i class="key planned"></i>"If you fly the season’s plan"
      </label>
      if not @shaded.is_empty() { <span><i class="key day-off"></i>"Days off"</span> }
      <span>
        <i class="key weekend"></i>
        "Weekend of {dates.short(chosen_weekend.days.first)}. Click the chart to move it."
      </span>
    </div>
  </section>
}

view Backdrop() {
  <div class="backdrop" aria-hidden="true">
    <Stretch class="season" days={outlook.season}><span>"Season"</span></Stretch>
    for month in outlook.months key "{month}" {
      <Stretch
        class="month"
        days={Span { first: month.first_day().day_number(), last: month.last_day().day_number() }}
      >
        <span>{locale.month_name(month.month, short: true)}</span>
        if month.month == 1 { <small>"{month.year}"</small> }
      </Stretch>
    }
    for days in @shaded key days.first { <Stretch class="day-off" days={days}/> }
    <Stretch class="weekend" days={chosen_weekend.days}/>
    <Stretch class="past" days={Span { first: outlook.chart.first, last: clock.today - 1 }}>
      <span>"Today"</span>
    </Stretch>
  </div>
}
