// The top of the page, which says in a sentence what needs her attention first.
import locale
import ../rules/standing { Standing, next_to_lapse }
import ../state/outlook
import ./dates

pub view Headline() {
  live lapsed = outlook.standings.filter(it => it.status is :lapsed)
  live next = next_to_lapse(outlook.standings)

  <hgroup class="headline">
    <h1>{summary(outlook.standings.size, @lapsed.size)}</h1>
    <p>
      if not @lapsed.is_empty() { "Not current: {names(@lapsed)}. " }
      if @next.first() is some(first) {
        "Next to lapse: {names(@next)}, on {dates.with_weekday(first.lapse_day)}."
      }
    </p>
  </hgroup>
}

fn summary(privileges: Int, lapsed: Int) -> Text {
  if privileges == 0 { return "Enter your club’s rules to begin" }
  if outlook.flown.is_empty() { return "Log your recent flights to begin" }
  if lapsed == 0 { return "You’re current for everything today" }
  if lapsed == privileges { return "You aren’t current today" }
  "You hold {privileges - lapsed} of your {privileges} privileges today"
}

fn names(standings: [Standing]) -> Text {
  locale.list(standings.map(it => "“{it.privilege.name}”"))
}
