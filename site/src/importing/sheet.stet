// Reads a spreadsheet's rows as trips for the book, or says what's wrong with each faulty line.
import csv
import time { Date }
import unicode
import ../rules/book { Book }
import ../rules/species { Species }
import ../rules/trips { Trip }
import ../rules/weights { Condition, Kg }
import ../typed_weight { TypedWeight }
import ../wording { explain }
import ./headings { Column, Headings, key_of }
import ./lines
import ./written_dates

// `line` is where the trip's first row is.
pub data SheetTrip { line: Int, trip: Trip }

pub data Sheet {
  trips: List<SheetTrip> = [],
  columns_left_out: List<Text> = [],
  rows_left_out: Int = 0,
}

pub data Fault { key line: Int, reasons: List<Text> }

// A sheet with a fault gives no trips at all.
pub data Faulty { faults: List<Fault> }

pub fn read(text: Str, book: Book, today: Date) -> Sheet fails Faulty {
  all = lines.read(text)
  first = all.first() else lines.Line { number: 1, row: :cells([]) }
  found = match first.row {
    :cells(cells) => headings.read(cells)
    :broken(kind) => fail Faulty { faults: [Fault { line: first.number, reasons: [broken(kind)] }] }
  }

  var reading = Reading { headings: found, in_book: book.species(), today }
  for reason in found.faults { reading.note(first.number, reason) }
  for line in all[min(1, all.size)..] {
    match line.row {
      :cells(cells) => reading.add_row(line.number, cells, book)
      :broken(kind) => reading.note(line.number, broken(kind))
    }
  }

  if not reading.faults.is_empty() {
    fail Faulty { faults: reading.faults.map((line, reasons) => Fault { line, reasons }) }
  }

  Sheet {
    trips: reading.trips.values(),
    columns_left_out: found.left_out,
    rows_left_out: reading.rows_left_out,
  }
}

fn broken(kind: csv.ErrorKind) -> Text { "It can't be read, since {kind.message()}." }

// Rows with the same key are one trip. With a row per trip, the line's number stands for Trip.
data TripKey { date: Date, ground: Text, trip: Text }

type Reading {
  headings: Headings,
  in_book: List<Species>,
  today: Date,
  trips: Map<TripKey, SheetTrip> = Map(),
  species_lines: Map<(TripKey, Species), Int> = Map(),
  rows_left_out: Int = 0,
  faults: Map<Int, List<Text>> = Map(),
}

fn Reading.note(edit self, line: Int, reason: Str) {
  edit reasons = @faults.get_or_insert(line, [])
  if not reasons.has(reason) { reasons.push(reason) }
}

// A cell that has something other than a blank or 0 in a weight's column. `kg` is none if that
// can't be read.
data Weight { species_name: Text, condition: Condition, written: Text, kg: Kg? }

fn Reading.add_row(edit self, line: Int, cells: [Text], book: Book) {
  is_blank = cells.all(cell => unicode.trim(cell).is_empty())
  if cells.size != @headings.count and not is_blank {
    return @note(
      line,
      "It has {cells.size.with_noun("cell", "cells")}, but the headings have {@headings.count}.",
    )
  }

  weights = if is_blank { [] } else { weights_in(cells, @headings) }
  if weights.is_empty() {
    @rows_left_out += 1
    return
  }

  ground = cell(cells, @headings, :ground) else ""
  number = if @headings.columns.has(:species) {
    key_of(cell(cells, @headings, :trip) else "")
  } else {
    "{line}"
  }

  landed = cell(cells, @headings, :landed)
  date = if landed is some(written) { @read_date(line, written, book) } else { none }
  key = date.map(it => TripKey { date: it, ground: key_of(ground), trip: number })
  for weight in weights {
    if weight.kg is none {
      @note(line, "The weight “{weight.written}” {TypedWeight.misfit}.")
    }

    species = @read_species(line, weight.species_name) else continue
    if key is some(known) { @add_weight(line, known, ground, species, weight) }
  }
}

// It's none if the sheet has no such column. The export puts a ' before a ground that a spreadsheet
// would run as a formula, and that's taken off.
fn cell(cells: [Text], found: Headings, column: Column) -> Text? {
  unescaped = csv.unescape_formula(cells[try found.columns.get(column)])
  Text(unicode.trim(unescaped))
}

fn weights_in(cells: [Text], found: Headings) -> List<Weight> {
  var weights = List<Weight>()
  for column, place in found.columns {
    (species_name, condition) = match column {
      :weight(species, condition) => (Text(species.label), condition)
      :kilograms(condition) => (cell(cells, found, :species) else continue, condition)
      else => continue
    }

    written = unicode.trim(cells[place])
    kg = TypedWeight.read(written)?.kg
    if written != "" and kg != 0 {
      weights.push(Weight { species_name, condition, written, kg })
    }
  }

  weights
}

// A date that the book can't take is a fault, but is returned.
fn Reading.read_date(edit self, line: Int, written: Str, book: Book) -> Date? {
  dates = written_dates.meanings(written, @today)
  [date] = dates else {
    @note(
      line,
      if written.is_empty() {
        "It has weights, but no date."
      } else if dates.is_empty() {
        "“{written}” can't be read as a date. Write the day first, as in 31.1.2027."
      } else {
        "“{written}” could be more than one date. Write it in full, as in 31.1.2027."
      },
    )
    return none
  }

  _ = book.check_new_date(Trip { date }, @today) catch refusal { @note(line, explain(refusal)) }
  date
}

fn Reading.read_species(edit self, line: Int, name: Str) -> Species? {
  species = headings.species_named(name) else {
    @note(
      line,
      if name.is_empty() {
        "It has weights, but no species."
      } else {
        "“{name}” isn't a species that the book can have."
      },
    )
    return none
  }

  if not @in_book.has(species) {
    @note(
      line,
      "{species.label} isn't in the book. Add {species.in_sentence()} under Limits first.",
    )
  }

  species
}

fn Reading.add_weight(
  edit self,
  line: Int,
  key: TripKey,
  ground: Str,
  species: Species,
  weight: Weight,
) {
  first_line = copy @species_lines.get_or_insert((key, species), line)
  if first_line != line {
    return @note(
      line,
      "Its trip has {species.in_sentence()} twice, here and on line {first_line}. If they're two trips, number them in a Trip column.",
    )
  }

  kg = weight.kg else return
  edit entry = @trips.get_or_insert(key, SheetTrip { line, trip: Trip { date: key.date, ground } })
  var landed = entry.trip.landed(species)
  match weight.condition {
    :gutted => landed.gutted = kg
    :whole => landed.whole = kg
  }

  entry.trip.set_landed(species, landed)
}
