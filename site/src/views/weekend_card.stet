// What she must fly before a weekend of her choosing.
import icons { Icon }
import ../rules/plan { Plan }
import ../rules/privilege { Privilege }
import ../rules/weekend { Need, shortfall }
import ../state/chosen_weekend
import ../state/clock
import ../state/outlook
import ../state/saved
import ./dates
import ./plan_parts { PlanDetails, size_of }
import ./words

pub view WeekendCard() {
  <section class="card stack weekend-card" aria-labelledby="weekend-title">
    <div class="row">
      <h2 id="weekend-title">"Before a weekend"</h2>
      <WeekendPicker/>
    </div>
    <ul class="needs">
      for privilege in saved.privileges { <PrivilegeNeeds privilege={privilege}/> }
    </ul>
    <PlanDetails
      course={chosen_weekend.course}
      days={chosen_weekend.planned}
      lead={summary(chosen_weekend.course.plan)}
      button="Pencil in for this weekend"
      on.pencil={chosen_weekend.keep()}
    />
  </section>
}

view WeekendPicker() {
  live saturday = chosen_weekend.days.first

  <div class="weekend-picker end">
    <button
      class="ghost icon"
      aria-label="Earlier weekend"
      disabled={chosen_weekend.choices.first() == some(chosen_weekend.days)}
      on.click={chosen_weekend.choose(@saturday - 7)}
    >
      <Icon name={icons.chevron_left}/>
    </button>
    <select aria-label="Weekend" value={@saturday} on.change={chosen_weekend.choose(value)}>
      for days in chosen_weekend.choices key days.first {
        <option value="{days.first}">{dates.range(days)}</option>
      }
    </select>
    <button
      class="ghost icon"
      aria-label="Later weekend"
      disabled={chosen_weekend.choices.last() == some(chosen_weekend.days)}
      on.click={chosen_weekend.choose(@saturday + 7)}
    >
      <Icon name={icons.chevron_right}/>
    </button>
  </div>
}

view PrivilegeNeeds(privilege: Privilege) {
  live is_wanted = chosen_weekend.wanted.has(privilege)
  live lacking = shortfall(
    privilege, saved.privileges, outlook.flown, chosen_weekend.days, outlook.days_off, clock.today,
  )

  <li class.unwanted={not @is_wanted}>
    <label>
      <input
        type="checkbox"
        checked={@is_wanted}
        on.change={chosen_weekend.set_wanted(privilege.id, checked)}
      />
      {privilege.name}
    </label>
    <div class="lacking">
      if @lacking.is_empty() {
        <div class="ready"><Icon name={icons.check}/>"Holds both days"</div>
      }
      for i, need in @lacking.needs key i {
        <div>"Needs {words.flying(need.amount, need.condition)} " <small>{when(need)}</small></div>
      }
      for solo in @lacking.solo { <div>"Needs “{solo.name}”"</div> }
    </div>
  </li>
}

fn when(need: Need) -> Text {
  window = need.window else return "with no day left beforehand that would count"
  if window.first == clock.today {
    "by {dates.short(window.last)}"
  } else {
    "flown {dates.range(window)}"
  }
}

fn summary(plan: Plan) -> Text {
  if chosen_weekend.wanted.is_empty() { return "Tick the privileges that you want that weekend." }
  match (plan.flights.is_empty(), plan.gaps.is_empty()) {
    (true, true) => "There’s nothing more that you need to fly beforehand."
    (true, false) => "No flights were found that would get you ready in time."
    (false, true) => "{size_of(plan.flights)} would get you ready."
    (false, false) => "{size_of(plan.flights)} would get you partly ready."
  }
}
