// The chart's top line, which has a stick for each day's flying.
import ../rules/flight { Flight, Trip, trips }
import ../state/outlook
import ./dates
import ./stretch { across }
import ./words

// A day with this long in the air reaches the top of the lane.
const tallest_minutes = 240.0

pub view FlightLane(planned: [Flight]) {
  <div class="lane flights">
    <div class="lane-label muted">"Days flying"</div>
    <div class="track">
      <Sticks kind="flown" word="Logged" flights={outlook.flown}/>
      <Sticks kind="pencilled" word="Pencilled in" flights={outlook.intended}/>
      <Sticks kind="planned" word="Planned" flights={planned}/>
    </div>
  </div>
}

view Sticks(kind: Literal, word: Str, flights: [Flight]) {
  for trip in trips(flights.filter(it => outlook.chart.has(it.day))) {
    tip = "{word} for {dates.short(trip.day)}: {words.launches(trip.flights.size)}, {words.duration(trip.minutes())}"
    <div
      class="stick {kind}"
      role="img"
      aria-label={tip}
      data-tip={tip}
      style.left="{across(trip.day)}%"
      style.height="{height(trip)}%"
    ></div>
  }
}

// The square root keeps a circuit in sight beside a day of soaring.
fn height(trip: Trip) -> F64 {
  10.0 + 85.0 * min(1.0, F64(trip.minutes()) / tallest_minutes).sqrt()
}
