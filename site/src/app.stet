// A glider pilot's logbook, which works out when each of her club's privileges will lapse.
import icons { Icon }
import widgets/dialog
import widgets/tabs
import widgets/toasts
import widgets/tooltips
import ./state/saved
import ./state/unread
import ./views/chart { Chart }
import ./views/days_off_card { DaysOffCard }
import ./views/flight_form { FlightDialog, log_a_flight }
import ./views/habits_card { HabitsCard }
import ./views/headline { Headline }
import ./views/logbook_screen { LogbookScreen }
import ./views/notices { Notices }
import ./views/pencil_card { PencilCard }
import ./views/rules_card { RulesCard }
import ./views/season_card { SeasonCard }
import ./views/weekend_card { WeekendCard }

// Saved text that can't be read is never discarded without her say.
claim before unread.discard(_) { dialog.confirm returned true }

table Screen | label: Str {
  outlook    | "Outlook"
  logbook    | "Logbook"
  rules      | "Club rules"
}

view Page() {
  var screen = Screen.outlook

  <header class="sky">
    <div class="page-width">
      <div class="row">
        <p class="brand"><img src="/icon.svg" alt=""/>"Glider Pilot’s Logbook"</p>
        <button class="end" on.click={log_a_flight()}>
          <Icon name={icons.plus}/>"Log a flight"
        </button>
      </div>
      <Headline/>
      <tabs.Tabs
        id="screens"
        aria-label="Screens"
        items={Screen.all}
        selected={@screen}
        on.select={@screen = value}
      >
        view label(screen) { {screen.label} }
      </tabs.Tabs>
    </div>
  </header>
  <main class="page-width stack">
    <Notices on.rules={@screen = :rules}/>
    <tabs.Panel id="screens" class="stack">
      match @screen {
        :outlook => <OutlookScreen on.rules={@screen = :rules}/>
        :logbook => <LogbookScreen/>
        :rules => <div class="cards">
          <RulesCard/><div class="stack"><HabitsCard/><DaysOffCard/></div>
        </div>
      }
    </tabs.Panel>
  </main>
  <FlightDialog/>
  <dialog.ConfirmDialog/>
  <toasts.ToastList/>
  <tooltips.Tooltips/>
}

view OutlookScreen(on.rules) {
  if saved.privileges.is_empty() {
    <div class="card empty">
      <p>"There’s nothing to work out until you’ve entered a privilege."</p>
      <button class="primary" on.click={on.rules()}>"Enter your club’s rules"</button>
    </div>
  } else {
    <Chart/>
    <div class="cards plans">
      <SeasonCard/>
      <WeekendCard/>
      <PencilCard/>
    </div>
  }
}
