// The dialog in which a flight is logged or corrected.
import locale
import time
import widgets/dialog
import widgets/toasts
import ../rules/calendar { date_of }
import ../rules/flight { Flight, Launch, Role }
import ../rules/length { length_text, parse_length }
import ../rules/logbook { Entry }
import ../rules/standing { Standing }
import ../state/clock
import ../state/outlook
import ../state/saved
import ./dates
import ./words

// `entry` is the one that's being changed, if this isn't a new flight.
data Request { entry: Entry? = none }

var request: Request? = none

pub fn log_a_flight() { @request = Request {} }

pub fn correct(entry: Entry) { @request = Request { entry } }

fn close() { @request = none }

pub view FlightDialog() {
  if @request is some(request) {
    <FlightForm key={request.entry?.id else -1} entry={request.entry}/>
  }
}

view FlightForm(entry: Entry?) {
  var date: time.Date? = date_of(entry?.flight.day else clock.today)
  var length = entry.map(it => length_text(it.flight.minutes)) else ""
  var launch = entry?.flight.launch else saved.habits.usual_launch
  var has_instructor = entry?.flight.role == some(Role.dual)
  var note = entry?.note else ""
  var problem: Text? = none

  // Returns false, and says why, if the form can't be saved as it is.
  fn save() -> Bool {
    @problem = none
    day = @date?.day_number() else return refuse("Enter the date of the flight.")
    minutes = parse_length(@length) else return refuse(
      "Enter the length in minutes, like 45, or in hours and minutes, like 1:20."
    )
    flight = Flight {
      day,
      minutes,
      launch: @launch,
      role: if @has_instructor { :dual } else { :solo },
    }

    before = copy outlook.standings
    saved.log(flight, @note.trim(), entry?.id) catch _ {
      return refuse("That day hasn’t come yet. Only flights that you’ve flown go in the logbook.")
    }

    toasts.show(
      "Logged {words.duration(minutes)} on {dates.short(day)}.{gains_since(before)}",
      kind: :success,
    )
    true
  }

  fn refuse(reason: Str) -> Bool {
    @problem = reason
    false
  }

  // A day at the winch is often several flights that differ only in length.
  fn save_and_stay() {
    if not save() { return }
    (@length, @note) = ("", "")
    Window.focus("flight-length")
  }

  <dialog.AlertDialog aria-labelledby="flight-title" on.close={close()}>
    <form on.submit={if save() { close() }}>
      <h2 id="flight-title">
        if entry is none { "Log a flight" } else { "Correct this flight" }
      </h2>
      <div class="pair">
        <label>"Date" <input type="date" value={edit @date}/></label>
        <label>
          "Length"
          <input
            id="flight-length"
            placeholder="45 or 1:20"
            autocomplete="off"
            autofocus
            value={edit @length}
          />
        </label>
      </div>
      <label>
        "Launch"
        <select value={edit @launch}>
          for choice in Launch.all { <option value={choice.name}>{choice.label}</option> }
        </select>
      </label>
      <label>
        <input type="checkbox" checked={edit @has_instructor}/>"An instructor was aboard"
      </label>
      <label>"Note" <input placeholder="Glider, site, weather…" value={edit @note}/></label>
      if @problem is some(reason) { <p class="alert danger" role="alert">{reason}</p> }
      <footer>
        <button type="button" class="ghost" on.click={close()}>"Close"</button>
        if entry is none {
          <button type="button" on.click={save_and_stay()}>"Save and add another"</button>
        }
        <button class="primary">"Save"</button>
      </footer>
    </form>
  </dialog.AlertDialog>
}

// Says which privileges last longer than they did, if any do.
fn gains_since(before: [Standing]) -> Text {
  gains = outlook.standings
    .filter(now => before.any(it => it.privilege == now.privilege and it.lapse_day < now.lapse_day))
    .map(now => "“{now.privilege.name}” through {dates.short(now.lapse_day - 1)}")
  if gains.is_empty() { "" } else { " You now have {locale.list(gains)}." }
}
