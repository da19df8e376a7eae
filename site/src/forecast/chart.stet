// Draws how each allowance has been used, and how it would go on. The lines are stretched to fit,
// so the labels are plain elements that lie over them.
import ../logbook
import ../outlook
import ../parts { SpeciesName }
import ../rules/forecast { Forecast }
import ../rules/ledger { charges }
import ./plot { Plot }

pub view Chart(ahead: Forecast) {
  live landed = outlook.trips.map(trip => charges(trip, logbook.terms))
  live drawn = plot.lay_out(@landed, ahead, logbook.species)

  <section class="card chart">
    <header>
      <h2>"Allowance used, trip by trip"</h2>
      <ul class="legend" aria-label="Allowance used by the end">
        for course in @drawn.courses {
          <li><SpeciesName species={course.species}/>" {course.last().to_fixed(0)}%"</li>
        }
      </ul>
    </header>
    <div class="area">
      if ahead.choke() is some(choke) {
        stop = @drawn.x(@drawn.landed + choke.safe_trips())
        <div class="lease-zone" style.left="{stop}%"><span>"Needs a lease"</span></div>
      }
      <Axes drawn={@drawn}/>
      <svg
        viewBox="0 0 100 100"
        preserveAspectRatio="none"
        role="img"
        aria-label="A line for each species, whose end is given above"
      >
        for course in @drawn.courses {
          <g data-species={course.species}>
            <polyline class="past" points={@drawn.points(course.past, 0)}/>
            <polyline class="ahead" points={@drawn.points(course.ahead, @drawn.landed)}/>
          </g>
        }
      </svg>
    </div>
    <small>
      "Trips this year. The dashed lines are the forecast. Above 100%, a species needs swaps, borrowing or a lease."
    </small>
  </section>
}

view Axes(drawn: Plot) {
  <div aria-hidden="true">
    for percent in drawn.percent_ticks() {
      <div class="level" class.full={percent == 100} style.top="{drawn.y(F64(percent))}%">
        <span>"{percent}%"</span>
      </div>
    }
    for trip in drawn.trip_ticks() {
      <span class="tick" style.left="{drawn.x(trip)}%">"{trip}"</span>
    }
    <div class="now" style.left="{drawn.x(drawn.landed)}%"><span>"Now"</span></div>
  </div>
}
