// Today's date where she is, which moves on at midnight if the page is left open.
import locale
import time
import ../rules/calendar { Day }

pub var today = read_today()

task follow_the_date {
  loop {
    await sleep(1m)
    @today = read_today()
  }
}

fn read_today() -> Day {
  now = Clock.now()
  (locale.local_date(now) else time.date(now)).day_number()
}
