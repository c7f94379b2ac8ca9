// One privilege's line on the chart.
import ../rules/standing { Standing }
import ./dates
import ./stretch { Stretch }

pub view PrivilegeRow(standing: Standing) {
  <li class="privilege" data-status={standing.status.name}>
    <div class="lane">
      <div class="lane-label">
        <strong>{standing.privilege.name}</strong>
        <small class="verdict">{verdict(standing)}</small>
      </div>
      <div class="track">
        for bar in standing.bars key bar.first {
          <Stretch class="bar flown" days={bar}/>
        }
      </div>
    </div>
  </li>
}

fn verdict(standing: Standing) -> Text {
  if standing.status is not :lapsed {
    return "Lapses {dates.short(standing.lapse_day)}, {dates.from_now(standing.lapse_day)}"
  }

  standing.lapsed_on().map(day => "Lapsed on {dates.short(day)}") else "Not current"
}
