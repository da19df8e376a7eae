// A trip as a row of the grid, which has a gutted and a whole column for each species.
import fields
import time { Date }
import ../rules/book { Book }
import ../rules/species { Species }
import ../rules/trips { Trip, fishing_year }
import ../rules/weights { Condition, Landed }
import ../typed_weight { TypedWeight, typed, weight_of }

// A blank cell is none.
pub data Cells { gutted: TypedWeight?, whole: TypedWeight? }
pub Cells is fields.Fields { writes_null = true }

// The grid edits only a record's named fields, so each species has one, under its own name.
pub data TripRow {
  id: Int,
  date: Date,
  ground: Text,
  cod: Cells,
  haddock: Cells,
  ling: Cells,
  tusk: Cells,
  saithe: Cells,
  wolffish: Cells,
  spotted_wolffish: Cells,
  redfish: Cells,
  blue_ling: Cells,
  greenland_halibut: Cells,
  monkfish: Cells,
  plaice: Cells,
}

pub TripRow is fields.Fields { writes_null = true }

// Returns the year's trips, with the latest first.
pub fn of_year(book: Book, year: Int) -> List<TripRow> {
  // Each of the year's trips has one row, which shows that trip.
  claim result.all_distinct(row => row.id)
  claim every id, trip in book.trips {
    (fishing_year(trip.date) == year) == any row in result { row.id == id }
  }

  claim every row in result { book.trips.get(row.id) is some(trip) and row.shows(trip) }

  var rows = List<TripRow>()
  for id, trip in book.trips {
    invariant every row in rows {
      book.trips.get(row.id) is some(it)
        and row.shows(it)
        and fishing_year(it.date) == year
        and not _rest.has(row.id)
    }

    invariant every other, it in book.trips {
      _rest.has(other) or fishing_year(it.date) != year or any row in rows { row.id == other }
    }

    if fishing_year(trip.date) == year { rows.push(row_for(id, trip)) }
  }

  rows.sorted_by(row => (row.date, row.id)).reversed()
}

spec fn TripRow.shows(self, trip: Trip) -> Bool {
  opaque

  @date == trip.date
    and @ground == trip.ground
    and every species: Species { @landed(species) == trip.landed(species) }
}

pub fn row_for(id: Int, trip: Trip) -> TripRow {
  claim result.id == id and result.shows(trip)

  TripRow {
    id,
    date: trip.date,
    ground: trip.ground,
    cod: cells_for(trip.landed(:cod)),
    haddock: cells_for(trip.landed(:haddock)),
    ling: cells_for(trip.landed(:ling)),
    tusk: cells_for(trip.landed(:tusk)),
    saithe: cells_for(trip.landed(:saithe)),
    wolffish: cells_for(trip.landed(:wolffish)),
    spotted_wolffish: cells_for(trip.landed(:spotted_wolffish)),
    redfish: cells_for(trip.landed(:redfish)),
    blue_ling: cells_for(trip.landed(:blue_ling)),
    greenland_halibut: cells_for(trip.landed(:greenland_halibut)),
    monkfish: cells_for(trip.landed(:monkfish)),
    plaice: cells_for(trip.landed(:plaice)),
  }
}

pub fn cells_for(landed: Landed) -> Cells {
  claim result.landed() == landed

  Cells { gutted: typed(landed.gutted), whole: typed(landed.whole) }
}

pub fn Cells.landed(self) -> Landed {
  claim result.gutted == (@gutted?.kg else 0) and result.whole == (@whole?.kg else 0)

  Landed { gutted: weight_of(@gutted), whole: weight_of(@whole) }
}

pub fn TripRow.landed(self, species: Species) -> Landed {
  cells = match species {
    :cod => @cod
    :haddock => @haddock
    :ling => @ling
    :tusk => @tusk
    :saithe => @saithe
    :wolffish => @wolffish
    :spotted_wolffish => @spotted_wolffish
    :redfish => @redfish
    :blue_ling => @blue_ling
    :greenland_halibut => @greenland_halibut
    :monkfish => @monkfish
    :plaice => @plaice
  }

  cells.landed()
}

pub fn TripRow.trip(self) -> Trip {
  claim result.date == @date and result.ground == @ground.trim()
  claim every species: Species { result.landed(species) == @landed(species) }

  var trip = Trip { date: @date, ground: @ground.trim() }
  for species in Species.all { trip.set_landed(species, @landed(species)) }
  trip
}

// Saves an edit to a row. `before` is the row as it was shown when the edit began.
pub fn correct(edit book: Book, before: TripRow, after: TripRow, today: Date) {
  // A weight that was edited is saved as it was typed. Every other one stays as it was saved.
  claim if succeeds {
    every species: Species {
      (saved, now) =
        ((old book).trips[after.id].landed(species), book.trips[after.id].landed(species))
      (seen, entered) = (before.landed(species), after.landed(species))
      now.gutted == (if entered.gutted == seen.gutted { saved.gutted } else { entered.gutted })
        and now.whole == (if entered.whole == seen.whole { saved.whole } else { entered.whole })
    }
  }

  claim if succeeds {
    (saved, now) = ((old book).trips[after.id], book.trips[after.id])
    now.date == (if after.date == before.date { saved.date } else { after.date })
      and now.ground
        == (if after.ground.trim() == before.ground.trim() {
          saved.ground[..]
        } else {
          after.ground.trim()
        })
  }

  claim every other: Int {
    other == after.id or book.trips.get(other) == (old book).trips.get(other)
  }

  book.amend(after.id, before.trip(), after.trip(), today)
}

pub fn field_for(species: Species, condition: Condition) -> Text {
  "{species.name}.{condition.name}"
}

// Returns what a weight's column holds, or none for any other column.
pub fn read_field(field: Str) -> (Species, Condition)? {
  (species, condition) = field.cut('.')
  (try Species.from_name(species), try Condition.from_name(try condition))
}
