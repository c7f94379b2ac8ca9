// Everything that's kept in the browser. Other files change it only through the functions here.
import json
import storage
import ../rules/calendar { Day, Span }
import ../rules/choice { Choice }
import ../rules/club { Club }
import ../rules/days_off { DaysOff }
import ../rules/flight { Flight }
import ../rules/habits { Habits }
import ../rules/importing { Imported, add_lines }
import ../rules/logbook { Displaced, Entry, read_logbook }
import ../rules/privilege { Privilege }
import ../rules/sample { sample_club, sample_logbook }
import ../rules/sheet { Line }
import ./clock

// A logbook mustn't be lost, and this is the area that outlasts a crash of the browser.
live book_slot =
  storage.slot("logbook", sample_logbook(clock.today), from_text: read_logbook, area: :unsent)

live club_slot = storage.slot("club", sample_club(), area: :unsent)
live weekend_slot = storage.slot("weekend", Choice {}, area: :unsent)

pub live book = @book_slot.value
pub live privileges = @club_slot.value.privileges
pub live habits = @club_slot.value.habits
pub live days_off = @club_slot.value.days_off
pub live weekend = @weekend_slot.value.as_of(clock.today)

// The slots that she's warned about if they can't be read, each named for its key. The weekend's is
// left out on purpose. It holds nothing that she can't choose again, so it's just forgotten.
pub type Part = logbook | club

pub live unreadable = Part.all.filter(part => if part is :logbook {
  @book_slot.is_unreadable
} else {
  @club_slot.is_unreadable
})

pub fn Part.can_read(self, text: Str) -> Bool {
  match self {
    :logbook => read_logbook(text) is not none
    :club => json.try_decode<Club>(text) is not none
  }
}

pub fn log(flight: Flight, note: Str) -> Displaced {
  today = clock.today
  @book_slot.change(it => it.log(flight, note, today))
}

pub fn ink_in(id: Int, flight: Flight, note: Str) -> Displaced {
  today = clock.today
  @book_slot.change(it => it.ink_in(id, flight, note, today))
}

pub fn correct(entry: Entry) -> Displaced {
  today = clock.today
  @book_slot.change(it => it.correct(entry, today))
}

pub fn pencil(flight: Flight, note: Str, replacing: Int?) {
  today = clock.today
  @book_slot.change(it => it.pencil(flight, note, today, replacing: replacing))
}

pub fn pencil_all(flights: [Flight]) {
  today = clock.today
  @book_slot.change(it => {
    for flight in flights { it.pencil(flight, "", today) }
  })
}

pub fn import_lines(lines: [Line]) -> Imported {
  today = clock.today
  @book_slot.change(it => add_lines(edit it, lines, today))
}

pub fn rub_out(id: Int) { @book_slot.change(it => it.rub_out(id)) }

pub fn rub_out_all() { @book_slot.change(it => it.rub_out_all()) }

pub fn remove_sample() { @book_slot.change(it => it.remove_sample()) }

pub fn strike_out(id: Int) { @book_slot.change(it => it.strike_out(id)) }

pub fn restore(entry: Entry) { @book_slot.change(it => it.restore(entry)) }

pub fn add_privilege(privilege: Privilege) { @club_slot.change(it => it.add(privilege)) }

pub fn put_privilege(privilege: Privilege) { @club_slot.change(it => it.put(privilege)) }

pub fn remove_privilege(id: Int) { @club_slot.change(it => it.remove(id)) }

pub fn restore_privilege(privilege: Privilege) { @club_slot.change(it => it.restore(privilege)) }

pub fn set_habits(changed: Habits) { @club_slot.change(it => it.habits = changed) }

pub fn put_days_off(days: Span, reason: Str, replacing: Int?) {
  @club_slot.change(it => it.put_days_off(days, reason, replacing))
}

pub fn remove_days_off(id: Int) { @club_slot.change(it => it.remove_days_off(id)) }

pub fn restore_days_off(stretch: DaysOff) { @club_slot.change(it => it.restore_days_off(stretch)) }

pub fn choose_weekend(saturday: Day) {
  today = clock.today
  @weekend_slot.change(it => it = Choice { ..it.as_of(today), saturday })
}

pub fn set_wanted(id: Int, is_wanted: Bool) {
  @weekend_slot.change(it => it.set_wanted(id, is_wanted))
}
