// The dialog in which a flight is logged, corrected or pencilled in.
import locale
import time
import widgets/dialog
import widgets/toasts
import ../rules/calendar { Day, date_of }
import ../rules/flight { Flight, Launch, Role }
import ../rules/length { length_text, parse_length }
import ../rules/logbook { Entry, Refusal }
import ../rules/standing { Standing }
import ../rules/weekend { next_weekend }
import ../state/clock
import ../state/outlook
import ../state/saved
import ./dates
import ./words

table Purpose | title: Str            | is_imagined: Bool {
  logging     | "Log a flight"        | false
  correcting  | "Correct this flight" | false
  pencilling  | "Pencil in a flight"  | true
}

// `entry` is the one that the form starts from and replaces, if this isn't a new flight.
data Request { purpose: Purpose, entry: Entry? }

var request: Request? = none

pub fn log_a_flight(pencilled: Entry? = none) { open(:logging, pencilled) }

pub fn correct(entry: Entry) { open(:correcting, entry) }

pub fn pencil_in(entry: Entry? = none) { open(:pencilling, entry) }

fn open(purpose: Purpose, entry: Entry?) {
  clock.catch_up()
  @request = Request { purpose, entry }
}

fn close() { @request = none }

pub view FlightDialog() {
  if @request is some(request) {
    <FlightForm key={request.entry?.id else -1} purpose={request.purpose} entry={request.entry}/>
  }
}

view FlightForm(purpose: Purpose, entry: Entry?) {
  var date: time.Date? = date_of(entry?.flight.day else usual_day(purpose))
  var length = entry.map(it => length_text(it.flight.minutes)) else ""
  var launch = entry?.flight.launch else saved.habits.usual_launch
  var has_instructor = entry?.flight.role == some(Role.dual)
  var note = entry?.note else ""
  var problem: Text? = none

  // Returns false, and says why, if the form can't be saved as it is.
  fn save() -> Bool {
    clock.catch_up()
    @problem = none
    day = @date?.day_number() else return refuse("Enter the date of the flight.")
    minutes = parse_length(@length) else return refuse(
      "Enter the length in minutes, like 45, or in hours and minutes, like 1:20."
    )
    flight = Flight {
      day,
      minutes,
      launch: @launch,
      role: if @has_instructor { :dual } else { :solo },
    }

    store(purpose, flight, @note.trim(), entry) catch refusal { return refuse(explain(refusal)) }

    true
  }

  fn refuse(reason: Str) -> Bool {
    @problem = reason
    false
  }

  // A day at the winch is often several flights that differ only in length.
  fn save_and_stay() {
    if not save() { return }
    (@length, @note) = ("", "")
    Window.focus("flight-length")
  }

  <dialog.AlertDialog aria-labelledby="flight-title" on.close={close()}>
    <form on.submit={if save() { close() }}>
      <h2 id="flight-title">{purpose.title}</h2>
      if entry?.is_sample else false {
        <p class="alert warning">
          "This stays a sample flight, so it isn’t exported and is removed with the rest. For one of your own, use Log a flight."
        </p>
      }
      <div class="pair">
        <label>"Date" <input type="date" value={edit @date}/></label>
        <label>
          "Length"
          <input
            id="flight-length"
            placeholder="45 or 1:20"
            autocomplete="off"
            autofocus
            value={edit @length}
          />
        </label>
      </div>
      <label>
        "Launch"
        <select value={edit @launch}>
          for choice in Launch.all { <option value={choice.name}>{choice.label}</option> }
        </select>
      </label>
      <label>
        <input type="checkbox" checked={edit @has_instructor}/>
        if purpose.is_imagined {
          "An instructor will be aboard"
        } else {
          "An instructor was aboard"
        }
      </label>
      <label>"Note" <input placeholder="Glider, site, weather…" value={edit @note}/></label>
      if @problem is some(reason) { <p class="alert danger" role="alert">{reason}</p> }
      <footer>
        <button type="button" class="ghost" on.click={close()}>"Close"</button>
        if entry is none {
          <button type="button" on.click={save_and_stay()}>"Save and add another"</button>
        }
        <button class="primary">"Save"</button>
      </footer>
    </form>
  </dialog.AlertDialog>
}

fn usual_day(purpose: Purpose) -> Day {
  if purpose.is_imagined { next_weekend(clock.today).first } else { clock.today }
}

fn store(purpose: Purpose, flight: Flight, note: Str, replacing: Entry?) {
  what = "{words.duration(flight.minutes)} on {dates.short(flight.day)}"
  if purpose.is_imagined {
    saved.pencil(flight, note, replacing?.id)
    toasts.show("Pencilled in {what}.")
  } else {
    before = copy outlook.standings
    displaced = match replacing {
      none => saved.log(flight, note)
      some(logged) if purpose is :correcting => saved.correct(Entry { ..logged, flight, note })
      some(pencilled) => saved.ink_in(pencilled.id, flight, note)
    }

    instead = displaced.pencilled.map(
      it => " It takes the place of the {words.duration(it.minutes)} that you had pencilled in."
    )
    news = if displaced.sample {
      // What the sample gave was never hers, so all that she holds now is a gain.
      " The sample flights have been removed.{gains_since([])}"
    } else {
      gains_since(before)
    }

    toasts.show("Logged {what}.{instead else ""}{news}", kind: :success)
  }
}

table explain(refusal: Refusal) -> Str {
  :not_flown_yet  => "That day hasn’t come yet. To see what the flight would do, pencil it in on the Outlook."
  :in_the_past    => "That day has gone by. If you flew it, log it instead."
  :sample_is_gone => "The sample flights were removed when you logged one of your own."
}

// Says which privileges last longer than they did, if any do.
fn gains_since(before: [Standing]) -> Text {
  gains = outlook.standings
    .filter(
      now => now.lapse_day
        > (before.first_where(it => it.privilege == now.privilege)?.lapse_day else clock.today)
    )
    .map(now => "“{now.privilege.name}” through {dates.short(now.lapse_day - 1)}")
  if gains.is_empty() { "" } else { " You now have {locale.list(gains)}." }
}
