// The form for logging a trip, or for correcting or deleting one.
import text_search
import time { Date }
import widgets/combobox
import widgets/dialog
import widgets/toasts
import ../leaving { AskBeforeLeaving }
import ../logbook
import ../parts { SpeciesName }
import ../rules/grounds
import ../rules/species { Species }
import ../rules/trips { Trip, fishing_year }
import ../rules/weights { Factor, Kg, Landed, whole_weight }
import ../wording { conversion, explain, figure, kg }
import ./rows { Cells, cells_for }

// `id` is none for a trip that hasn't been logged yet.
pub data Opened { id: Int?, trip: Trip }

pub view TripDialog(opened: Opened, on.close) {
  // A new trip in any year but today's has no date that could be taken for granted.
  var date: Date? = if fishing_year(opened.trip.date) == logbook.year {
    opened.trip.date
  } else {
    none
  }

  var ground = opened.trip.ground
  var cells = Species.all.map(species => cells_for(opened.trip.landed(species)))
  var problem: Text? = none
  var is_typed_in = false

  // The conversions follow the date, since each year has its own factors.
  live year = @date.map(it => fishing_year(it)) else logbook.year
  live terms = if logbook.book.has_year(@year) { logbook.book.terms(@year) } else { logbook.terms }
  live is_second_that_day = logbook.book.trips.any((id, it) => id != opened.id and it.date == @date)
  live title = if opened.id is none { "Log a trip" } else { "Correct this trip" }

  // With many species the form is taller than the window, and Enter may be pressed at its top.
  fn refuse(reason: Str) {
    @problem = reason
    Window.scroll_into_view("trip-problem")
  }

  fn save() {
    var trip = Trip { date: @date else return, ground: @ground.trim() }
    for species in Species.all { trip.set_landed(species, @cells[Int(species)].landed()) }
    if trip.is_empty() { return refuse("Enter at least one weight.") }

    (id, seen) = (opened.id, opened.trip)

    // Another tab may have removed a species meanwhile, and its factor with it.
    for species in Species.all {
      is_new = not trip.landed(species).is_empty() and trip.landed(species) != seen.landed(species)
      if is_new and not logbook.species.has(species) {
        return refuse("{species.label} is no longer in the book. Add it under Limits first.")
      }
    }

    today = logbook.refresh_today()
    logbook.change(book => if id is some(known) {
      book.amend(known, seen, trip, today)
    } else {
      book.enter(trip, today)
    }) catch refusal {
      return refuse(explain(refusal))
    }

    logbook.show_year(fishing_year(trip.date))
    on.close()
  }

  fn delete(id: Int) {
    logbook.change(book => book.remove(id))
    toasts.show("Deleted the trip of {wording.day(opened.trip.date)}. Undo brings it back.")
    on.close()
  }

  <dialog.AlertDialog class="trip-dialog" aria-label={@title} on.close={on.close()}>
    <form on.submit={save()} on.input={(@problem, @is_typed_in) = (none, true)}>
      <h2>{@title}</h2>
      <div class="pair">
        <label>"Landed on" <input type="date" required value={edit @date}/></label>
        <GroundField ground={edit @ground}/>
      </div>
      if @is_second_that_day {
        <p class="alert warning">
          "Another trip was landed that day. Check that this isn't the same one."
        </p>
      }
      <div class="weights">
        <div class="weight-line muted" aria-hidden="true">
          <span></span><span>"Gutted kg"</span><span>"Whole kg"</span><span>"Quota used"</span>
        </div>
        for species in logbook.species {
          // allow(old-index): there is a cell for every species, and they never move.
          <WeightLine
            species={species}
            factor={@terms.of(species).factor}
            cells={edit @cells[Int(species)]}
          />
        }
      </div>
      if @problem is some(message) {
        <p id="trip-problem" class="alert danger" role="alert">{message}</p>
      }
      <footer>
        if opened.id is some(id) {
          <button type="button" class="ghost danger delete" on.click={delete(id)}>
            "Delete trip"
          </button>
        }
        <button type="button" on.click={on.close()}>"Cancel"</button>
        <button class="primary">"Save trip"</button>
      </footer>
    </form>
  </dialog.AlertDialog>
  if @is_typed_in { <AskBeforeLeaving/> }
}

view GroundField(edit ground: Text) {
  live known = grounds.known_by(logbook.book, logbook.book.last_year()).filter(it => it.key != "")
  live matches = @known.map(it => it.name).filter(name => text_search.contains(name, @ground))

  <label>
    "Ground"
    <combobox.Combobox
      text={@ground}
      options={@matches}
      on.input={@ground = value}
      on.pick={@ground = value}
    >
      view row(name) { "{name}" }
    </combobox.Combobox>
  </label>
}

view WeightLine(species: Species, factor: Factor, edit cells: Cells) {
  live landed = @cells.landed()

  <div class="weight-line">
    <SpeciesName species={species}/>
    <input inputmode="numeric" aria-label="{species.label}, gutted" value={edit @cells.gutted}/>
    <input inputmode="numeric" aria-label="{species.label}, whole" value={edit @cells.whole}/>
    <output>
      if not @landed.is_empty() { <strong>{kg(@landed.charge(factor))}</strong> }
      if @landed.gutted > 0 {
        <small>
          "{figure(@landed.gutted)} {conversion(factor)}"
          if @landed.whole > 0 { " + {figure(@landed.whole)}" }
        </small>
      }
    </output>
  </div>
}
