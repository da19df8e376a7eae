// The first screen: the year's trips, and what they have used.
import icons { Icon }
import ../forecast/banner { ClosedBanner, ForecastBanner }
import ../importing/import_dialog { ImportDialog }
import ../logbook
import ../outlook
import ../rules/trips { Trip, year_label }
import ../wording
import ./gauges { Gauges }
import ./rows
import ./trip_dialog { Opened, TripDialog }
import ./trip_grid { TripGrid }

pub view Landings() {
  var opened: Opened? = none
  var is_importing = false
  live trips = rows.of_year(logbook.book, logbook.year)

  fn open_new_trip() {
    @opened = Opened { id: none, trip: Trip { date: logbook.today } }
  }

  fn open_trip(id: Int) {
    @opened = logbook.book.trips.get(id).map(trip => Opened { id, trip })
  }

  <title>"Landings · Landing Grid"</title>
  <header>
    <hgroup>
      <h1>
        if logbook.book.boat.is_empty() { "Landings" } else { "{logbook.book.boat}" }
      </h1>
      <p>"Fishing year {year_label(logbook.year)}, from 1 September to 31 August"</p>
    </hgroup>
    <div class="row">
      <button on.click={@is_importing = true}><Icon name={icons.upload}/>"Import landings"</button>
      <button class="primary" on.click={open_new_trip()}>
        <Icon name={icons.plus}/>"Log a trip"
      </button>
    </div>
  </header>
  <FutureTrips/>
  if outlook.is_closed {
    <ClosedBanner/>
  } else if outlook.as_usual is some(ahead) {
    <ForecastBanner premise="If you fish as you have been" ahead={ahead}>
      <a href="/forecast">"Compare the grounds →"</a>
    </ForecastBanner>
  }
  if logbook.terms.quota_value() == 0 {
    <p class="alert">
      <span>"This year has no quota yet. " <a href="/limits">"Enter it under Limits."</a></span>
    </p>
  }
  <Gauges/>
  <section class="trips">
    <hgroup>
      <h2>{@trips.size.with_noun("trip", "trips")}</h2>
      if not @trips.is_empty() {
        <p>
          "Weights are in kilograms. To correct one, pick its cell and type, or paste from a spreadsheet."
        </p>
      }
    </hgroup>
    if @trips.is_empty() {
      <p class="empty">
        "Nothing has been landed in {year_label(logbook.year)}. Log a trip to begin."
      </p>
    } else {
      <TripGrid trips={@trips} on.open={open_trip(value)}/>
    }
  </section>
  if @opened is some(opened) { <TripDialog opened={opened} on.close={@opened = none}/> }
  if @is_importing { <ImportDialog on.close={@is_importing = false}/> }
}

// An older book or a backup can have these, though none can be typed.
view FutureTrips() {
  future = outlook.trips.filter(trip => trip.date > logbook.today)
  earliest = wording.day(future.first()?.date else return)

  <p class="alert warning future-trips">
    if future.size == 1 {
      "A trip is dated {earliest}, which is after today. It still counts, so correct or delete it."
    } else {
      "{future.size} trips are dated after today, the earliest on {earliest}. They still count, so correct or delete them."
    }
  </p>
}
