// Today's date where she is, which moves on at midnight, and when her device wakes.
import locale
import time
import ../rules/calendar { Day }

pub var today = read_today()

// Timers stand still while a phone sleeps, so one that's set for midnight could be days late.
task follow_the_date {
  loop {
    await sleep(1s)
    catch_up()
  }
}

// She may act before the task has had its turn, so a handler that goes by the date calls this
// first.
pub fn catch_up() { @today = read_today() }

fn read_today() -> Day {
  now = Clock.now()
  (locale.local_date(now) else time.date(now)).day_number()
}
