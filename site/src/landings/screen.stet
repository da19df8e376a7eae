// The first screen: the year's trips, and what they have used.
import ../logbook
import ../rules/trips { year_label }
import ./trip_grid { TripGrid }

pub view Landings() {
  <title>"Landings · Landing Grid"</title>
  <header>
    <hgroup>
      <h1>{logbook.book.boat}</h1>
      <p>"Fishing year {year_label(logbook.year)}, from 1 September to 31 August"</p>
    </hgroup>
  </header>
  <TripGrid/>
}
