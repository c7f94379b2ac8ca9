// The chart, which has a bar for each privilege over a line of months.
import locale
import ../rules/calendar { Span }
import ../state/clock
import ../state/outlook
import ./privilege_row { PrivilegeRow }
import ./stretch { Stretch }

pub view Chart() {
  <section class="chart card" aria-label="When each privilege lapses">
    <div class="plot">
      <Backdrop/>
      <ul>
        for standing in outlook.standings key standing.privilege.id {
          <PrivilegeRow standing={standing}/>
        }
      </ul>
    </div>
  </section>
}

view Backdrop() {
  <div class="backdrop" aria-hidden="true">
    <Stretch class="season" days={outlook.season}><span>"Season"</span></Stretch>
    for month in outlook.months key "{month}" {
      <Stretch
        class="month"
        days={Span { first: month.first_day().day_number(), last: month.last_day().day_number() }}
      >
        <span>{locale.month_name(month.month, short: true)}</span>
        if month.month == 1 { <small>"{month.year}"</small> }
      </Stretch>
    }
    <Stretch class="past" days={Span { first: outlook.chart.first, last: clock.today - 1 }}>
      <span>"Today"</span>
    </Stretch>
  </div>
}
