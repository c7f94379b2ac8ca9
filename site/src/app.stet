// A glider pilot's logbook, which works out when each of her club's privileges will lapse.
import ./views/chart { Chart }
import ./views/headline { Headline }

view Page() {
  <header class="sky">
    <div class="page-width">
      <p class="brand"><img src="/icon.svg" alt=""/>"Glider Pilot’s Logbook"</p>
      <Headline/>
    </div>
  </header>
  <main class="page-width">
    <Chart/>
  </main>
}
