// One privilege's line on the chart, which opens to show its conditions.
import icons { Icon }
import locale
import ../rules/calendar { Span }
import ../rules/flight { Flight }
import ../rules/privilege { Privilege }
import ../rules/recency { spans_held }
import ../rules/standing { Standing }
import ../state/outlook
import ../state/saved
import ./condition_row { ConditionRow }
import ./dates
import ./stretch { Stretch }

pub view PrivilegeRow(standing: Standing, planned: [Flight]) {
  var is_open = false
  live imagined = outlook.intended + planned
  live solo = saved.privileges.filter(it => standing.privilege.needs(it)).map(it => "“{it.name}”")
  live pencilled_bars = bars_with(standing.privilege, outlook.flown, outlook.intended)
  live planned_bars = bars_with(standing.privilege, outlook.pilot.flights(), planned)

  <li class="privilege" data-status={standing.status.name}>
    <div class="lane">
      <button class="lane-label plain" aria-expanded={@is_open} on.click={@is_open = not @is_open}>
        <Icon name={icons.chevron_right}/>
        <strong>{standing.privilege.name}</strong>
        <small class="verdict">{verdict(standing)}</small>
      </button>
      <div class="track">
        // The solid bars are drawn over the imagined ones, which only show where they reach
        // further.
        for bar in @planned_bars key bar.first { <Stretch class="bar planned" days={bar}/> }
        for bar in @pencilled_bars key bar.first { <Stretch class="bar pencilled" days={bar}/> }
        for bar in standing.bars key bar.first {
          <Stretch class="bar flown" days={bar}/>
        }
      </div>
    </div>
    if @is_open {
      <ul>
        for i, condition in standing.privilege.conditions key i {
          <ConditionRow condition={condition} imagined={@imagined}/>
        }
        if not @solo.is_empty() {
          <li class="lane also-needs">
            <div class="lane-label">"Also needs {locale.list(@solo)}"</div>
          </li>
        }
      </ul>
    }
  </li>
}

fn verdict(standing: Standing) -> Text {
  if standing.status is not :lapsed {
    return "Lapses {dates.short(standing.lapse_day)}, {dates.from_now(standing.lapse_day)}"
  }

  standing.lapsed_on().map(day => "Lapsed on {dates.short(day)}") else "Not current"
}

// Returns the bars that some imagined flights would give a privilege.
fn bars_with(privilege: Privilege, given: [Flight], imagined: [Flight]) -> List<Span> {
  if imagined.is_empty() {
    []
  } else {
    spans_held(privilege, saved.privileges, given + imagined, outlook.chart)
  }
}
