// The few flights that would keep every privilege through the season.
import ../rules/plan { Course }
import ../state/outlook
import ./dates
import ./plan_parts { PlanDetails, size_of }

pub view SeasonCard() {
  <section class="card stack season-card" aria-labelledby="season-title">
    <h2 id="season-title">"Through the season"</h2>
    <PlanDetails
      course={outlook.course}
      days={outlook.planned}
      lead={summary(outlook.course)}
      button="Pencil in the season"
    />
  </section>
}

fn summary(course: Course) -> Text {
  plan = course.plan
  season = course.goal.days
  days = "from {dates.short(season.first)} through {dates.short(season.last)}"
  match (plan.flights.is_empty(), plan.gaps.is_empty()) {
    (true, true) => "You need no more flights to keep every privilege {days}."
    (true, false) => "No flights were found that would keep every privilege {days}."
    (false, true) => "{size_of(plan.flights)} would keep every privilege {days}."
    (false, false) =>
      "{size_of(plan.flights)} would keep your privileges {days}, but for the gaps below."
  }
}
