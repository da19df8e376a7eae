// A trip as a row of the grid, which has a gutted and a whole column for each species.
import fields
import time { Date }
import ../rules/book { Book }
import ../rules/species { Species }
import ../rules/trips { Trip, fishing_year }
import ../rules/weights { Landed }
import ../typed_weight { TypedWeight, typed, weight_of }

// A blank cell is none.
pub data Cells { gutted: TypedWeight?, whole: TypedWeight? }
pub Cells is fields.Fields { writes_null = true }

// The grid edits only a record's named fields, so each species has one, under its own name.
pub data TripRow {
  id: Int,
  date: Date,
  ground: Text,
  cod: Cells,
  haddock: Cells,
  ling: Cells,
  tusk: Cells,
  saithe: Cells,
  wolffish: Cells,
  spotted_wolffish: Cells,
  redfish: Cells,
  blue_ling: Cells,
  greenland_halibut: Cells,
  monkfish: Cells,
  plaice: Cells,
}

pub TripRow is fields.Fields { writes_null = true }

// Returns the year's trips, with the latest first.
pub fn of_year(book: Book, year: Int) -> List<TripRow> {
  book.trips
    .filter((_, trip) => fishing_year(trip.date) == year)
    .map((id, trip) => row_for(id, trip))
    .sorted_by(row => (row.date, row.id))
    .reversed()
}

pub fn row_for(id: Int, trip: Trip) -> TripRow {
  claim every species: Species { result.landed(species) == trip.landed(species) }

  TripRow {
    id,
    date: trip.date,
    ground: trip.ground,
    cod: cells_for(trip.landed(:cod)),
    haddock: cells_for(trip.landed(:haddock)),
    ling: cells_for(trip.landed(:ling)),
    tusk: cells_for(trip.landed(:tusk)),
    saithe: cells_for(trip.landed(:saithe)),
    wolffish: cells_for(trip.landed(:wolffish)),
    spotted_wolffish: cells_for(trip.landed(:spotted_wolffish)),
    redfish: cells_for(trip.landed(:redfish)),
    blue_ling: cells_for(trip.landed(:blue_ling)),
    greenland_halibut: cells_for(trip.landed(:greenland_halibut)),
    monkfish: cells_for(trip.landed(:monkfish)),
    plaice: cells_for(trip.landed(:plaice)),
  }
}

pub fn cells_for(landed: Landed) -> Cells {
  Cells { gutted: typed(landed.gutted), whole: typed(landed.whole) }
}

pub fn Cells.landed(self) -> Landed {
  Landed { gutted: weight_of(@gutted), whole: weight_of(@whole) }
}

pub fn TripRow.landed(self, species: Species) -> Landed {
  cells = match species {
    :cod => @cod
    :haddock => @haddock
    :ling => @ling
    :tusk => @tusk
    :saithe => @saithe
    :wolffish => @wolffish
    :spotted_wolffish => @spotted_wolffish
    :redfish => @redfish
    :blue_ling => @blue_ling
    :greenland_halibut => @greenland_halibut
    :monkfish => @monkfish
    :plaice => @plaice
  }

  cells.landed()
}

pub fn TripRow.trip(self) -> Trip {
  var trip = Trip { date: @date, ground: @ground.trim() }
  for species in Species.all { trip.set_landed(species, @landed(species)) }
  trip
}

pub type Condition = gutted | whole

pub fn field_for(species: Species, condition: Condition) -> Text {
  "{species.name}.{condition.name}"
}

// Returns what a weight's column holds, or none for any other column.
pub fn read_field(field: Str) -> (Species, Condition)? {
  (species, condition) = field.cut('.')
  (try Species.from_name(species), try Condition.from_name(try condition))
}
