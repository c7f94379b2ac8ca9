// A glider pilot's logbook, which works out when each of her club's privileges will lapse.
import icons { Icon }
import widgets/toasts
import ./views/chart { Chart }
import ./views/flight_form { FlightDialog, log_a_flight }
import ./views/headline { Headline }
import ./views/notices { Notices }

view Page() {
  <header class="sky">
    <div class="page-width">
      <div class="row">
        <p class="brand"><img src="/icon.svg" alt=""/>"Glider Pilot’s Logbook"</p>
        <button class="end" on.click={log_a_flight()}>
          <Icon name={icons.plus}/>"Log a flight"
        </button>
      </div>
      <Headline/>
    </div>
  </header>
  <main class="page-width stack">
    <Notices/>
    <Chart/>
  </main>
  <FlightDialog/>
  <toasts.ToastList/>
}
