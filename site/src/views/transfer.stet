// The buttons that bring flights in from a file, and write them out to one.
import browser
import icons { Icon }
import uploads
import widgets/toasts
import ../rules/calendar { date_of }
import ../rules/sheet { needed_columns, read_sheet, write_sheet }
import ../state/clock
import ../state/saved

pub view Transfer() {
  <div class="row transfer">
    <p class="muted">
      "Your logbook is kept only in this browser, so export it now and then. Your pencilled flights go along."
      " A CSV file to import has the columns {needed_columns.join(", ")}, and may have note and pencilled."
      " A row is pencilled in if it has yes under pencilled, or has nothing there and is dated after today."
      " With no there, it’s logged in the place of a pencilled flight that’s like it."
    </p>
    <uploads.FileButton
      class="end"
      accept=".csv,text/csv"
      multiple={false}
      on.files={for file in value { import_file(file) }}
    >
      <Icon name={icons.upload}/>"Import"
    </uploads.FileButton>
    <button on.click={export_file()}><Icon name={icons.download}/>"Export"</button>
  </div>
}

fn export_file() {
  clock.catch_up()
  Files.download(File([write_sheet(saved.book)], "logbook-{date_of(clock.today)}.csv"))
}

action import_file(file: File) {
  queue if running

  text =
    await Files.read_text(file) else return refuse("Save the file as CSV in UTF-8, and try again.")
  clock.catch_up()
  lines = read_sheet(text, clock.today) catch bad { return refuse(bad.reason) }
  done = saved.import_lines(lines) catch _ { panic("an import logs no flight before its day") }
  logged = done.logged.with_noun("flight", "flights")
  rubbed_out = done.rubbed_out.with_noun("pencilled flight", "pencilled flights")
  news = if done.rubbed_out > 0 { " Rubbed out {rubbed_out} that you’ve now flown." } else { "" }
  toasts.show(
    "Logged {logged}, pencilled in {done.pencilled.with_commas()} and skipped {done.skipped.with_commas()} that you had already.{news}",
    kind: :success,
  )
}

fn refuse(reason: Str) {
  toasts.show("Nothing was imported. {reason}", kind: :error, duration: 0s)
}
