// The stretches when she can't fly, and the dialog in which she enters one.
import icons { Icon }
import time
import widgets/dialog
import widgets/toasts
import ../rules/calendar { date_of }
import ../rules/days_off { BadDates, DaysOff, days_between }
import ../state/saved
import ./dates

type Editing = adding | changing(DaysOff)

pub view DaysOffCard() {
  var editing: Editing? = none

  <section class="card stack days-off-card" aria-labelledby="days-off-title">
    <div class="row">
      <h2 id="days-off-title">"Days off"</h2>
      <button class="end" on.click={@editing = :adding}>
        <Icon name={icons.plus}/>"Add days off"
      </button>
    </div>
    <p class="muted">
      "Enter the days when you’re away or the club is shut. No plan flies on them, and a flight that’s pencilled on one isn’t counted."
    </p>
    <ul class="rules" tabindex="-1">
      for stretch in saved.days_off.sorted_by(it => (it.days.first, it.days.last, it.id)) {
        <DaysOffRow stretch={stretch} on.edit={@editing = :changing(stretch)}/>
      }
    </ul>
  </section>
  match @editing {
    none => {}
    some(:adding) => <DaysOffForm key="new" original={none} on.close={@editing = none}/>
    some(:changing(stretch)) => <DaysOffForm
      key={stretch.id}
      original={stretch}
      on.close={@editing = none}
    />
  }
}

view DaysOffRow(stretch: DaysOff, on.edit) {
  live name = dates.range(stretch.days)

  <li>
    <div>
      <h3>{@name}</h3>
      if not stretch.reason.is_empty() { <p class="muted">{stretch.reason}</p> }
    </div>
    <button class="ghost icon small" aria-label="Change {@name}" on.click={on.edit()}>
      <Icon name={icons.pencil}/>
    </button>
    <button class="ghost icon small" aria-label="Delete {@name}" on.click={delete(stretch)}>
      <Icon name={icons.trash_2}/>
    </button>
  </li>
}

action delete(stretch: DaysOff) {
  overlap if running

  saved.remove_days_off(stretch.id)
  if await toasts.show_with_button(
    "Deleted {dates.range(stretch.days)} from your days off.",
    "Undo",
  ) {
    saved.restore_days_off(stretch)
  }
}

// `original` is none for a new stretch.
view DaysOffForm(original: DaysOff?, on.close) {
  var first: time.Date? = original.map(it => date_of(it.days.first))
  var last: time.Date? = original.map(it => date_of(it.days.last))
  var reason = original?.reason else ""
  var mistake: BadDates? = none

  fn save() {
    days = days_between(@first?.day_number(), @last?.day_number()) catch found {
      @mistake = found
      return
    }

    saved.put_days_off(days, @reason.trim(), original?.id)
    on.close()
  }

  <dialog.AlertDialog aria-labelledby="days-off-form-title" on.close={on.close()}>
    <form on.submit={save()}>
      <h2 id="days-off-form-title">
        if original is none { "Add days off" } else { "Change these days off" }
      </h2>
      <div class="pair">
        <label>"First day" <input type="date" autofocus value={edit @first}/></label>
        <label>"Last day" <input type="date" value={edit @last}/></label>
      </div>
      <label>"Reason" <input placeholder="Optional" value={edit @reason}/></label>
      if @mistake is some(found) { <p class="alert danger" role="alert">{explain(found)}</p> }
      <footer>
        <button type="button" class="ghost" on.click={on.close()}>"Cancel"</button>
        <button class="primary">"Save"</button>
      </footer>
    </form>
  </dialog.AlertDialog>
}

table explain(mistake: BadDates) -> Str {
  :no_first_day          => "Enter the first day."
  :no_last_day           => "Enter the last day. For a single day, it’s the same as the first."
  :ends_before_it_begins => "The last day can’t be before the first."
}
