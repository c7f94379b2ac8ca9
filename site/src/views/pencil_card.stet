// The flights that she only imagines so far.
import icons { Icon }
import widgets/dialog
import ../rules/advice { advice }
import ../rules/calendar { Day }
import ../rules/days_off { is_off }
import ../rules/logbook { Entry }
import ../state/chosen_weekend
import ../state/clock
import ../state/outlook
import ../state/saved
import ./dates
import ./flight_form { log_a_flight, pencil_in }
import ./words

pub view PencilCard() {
  live entries =
    (outlook.intended_entries + outlook.uncounted_entries).sorted_by(it => it.flight.day)

  <section class="card stack pencil-card" aria-labelledby="pencil-title">
    <div class="row">
      <h2 id="pencil-title">"Pencilled in"</h2>
      <div class="row-buttons end">
        if @entries.size > 1 {
          <button class="ghost small" on.click={rub_out_all()}>"Rub out all"</button>
        }
        <button class="small" on.click={pencil_in()}>
          <Icon name={icons.plus}/>"Pencil in a flight"
        </button>
      </div>
    </div>
    if @entries.is_empty() {
      <p class="muted">
        "Try out a flight that you have in mind. It shows on the chart and in the plans, and never in your totals."
      </p>
    } else {
      <p class="muted protected">
        "The advice for each day protects the season and the weekend of {dates.range(chosen_weekend.days)}, but no other weekend."
      </p>
      <ol class="trips" tabindex="-1">
        for entry in @entries { <Pencilled entry={entry}/> }
      </ol>
    }
  </section>
}

view Pencilled(entry: Entry) {
  live flight = entry.flight
  live name = "the {words.duration(@flight.minutes)} pencilled for {dates.short(@flight.day)}"

  // A day's fallback comes once, after the last of its flights that count.
  live ends_its_day =
    outlook.intended_entries.last_where(it => it.flight.day == @flight.day)?.id == some(entry.id)

  <li>
    <div class="trip">
      <time>{dates.with_weekday(@flight.day)}</time>
      <div class="sorties">
        <div>{words.sortie(@flight)}</div>
        if not entry.note.is_empty() { <small class="muted">{entry.note}</small> }
        if @flight.day < clock.today {
          <small class="warning">"Did you fly it? It doesn’t count until you log it."</small>
        } else if is_off(@flight.day, outlook.days_off) {
          <small class="warning">"Not counted, as it’s on a day off."</small>
        } else if not outlook.intended_entries.has(entry) {
          <small class="warning">"Not counted, as you wouldn’t be current to fly it solo."</small>
        }
      </div>
      <div class="row-buttons">
        if @flight.day <= clock.today {
          <button class="small" aria-label="Log {@name}" on.click={log_a_flight(pencilled: entry)}>
            "Log"
          </button>
        }
        <button
          class="ghost icon small"
          aria-label="Change {@name}"
          on.click={pencil_in(entry: entry)}
        >
          <Icon name={icons.pencil}/>
        </button>
        <button
          class="ghost icon small"
          aria-label="Rub out {@name}"
          on.click={saved.rub_out(entry.id)}
        >
          <Icon name={icons.eraser}/>
        </button>
      </div>
    </div>
    if @ends_its_day { <Fallback day={@flight.day}/> }
  </li>
}

view Fallback(day: Day) {
  <p class="fallback">
    match advice(outlook.course, chosen_weekend.course, day) {
      :do_without => "You can do without {dates.short(day)}."
      :put_off(to) => "Fallback for {dates.short(day)}: {dates.with_weekday(to)}"
      :no_fallback => "No fallback for {dates.short(day)}"
    }
  </p>
}

action rub_out_all() {
  skip if running

  if await dialog.confirm(
    "Rub out every pencilled flight?",
    accept: "Rub them out",
    is_destructive: true,
  ) {
    saved.rub_out_all()
  }
}
