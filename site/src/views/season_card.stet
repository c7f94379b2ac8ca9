// The few flights that would keep every privilege through the season.
import ../rules/plan { Plan }
import ../state/outlook
import ./dates
import ./plan_parts { PlanDetails, size_of }

pub view SeasonCard() {
  live plan = outlook.season_plan

  <section class="card stack season-card" aria-labelledby="season-title">
    <h2 id="season-title">"Through the season"</h2>
    <PlanDetails
      plan={@plan}
      days={outlook.planned}
      lead={summary(@plan)}
      intended={outlook.intended}
      button="Pencil in the season"
    />
  </section>
}

fn summary(plan: Plan) -> Text {
  season = outlook.rest_of_season
  days = "from {dates.short(season.first)} through {dates.short(season.last)}"
  match (plan.flights.is_empty(), plan.gaps.is_empty()) {
    (true, true) => "You need no more flights to keep every privilege {days}."
    (true, false) => "No flights were found that would keep every privilege {days}."
    (false, true) => "{size_of(plan.flights)} would keep every privilege {days}."
    (false, false) =>
      "{size_of(plan.flights)} would keep your privileges {days}, but for the gaps below."
  }
}
