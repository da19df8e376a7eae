// Works out from a sheet's first row which layout it has, and what each column holds.
import ../rules/grounds
import ../rules/species { Species }
import ../rules/weights { Condition }

// `weight` is in the layout with a row per trip, and `species`, `kilograms` and `trip` in the
// other.
pub type Column =
  | landed
  | ground
  | weight(Species, Condition)
  | species
  | kilograms(Condition)
  | trip

// `columns` has the place of each column that's read, and `left_out` the names of the others.
pub data Headings {
  count: Size,
  columns: Map<Column, Size> = Map(),
  left_out: List<Text> = [],
  faults: List<Text> = [],
}

pub fn read(cells: [Text]) -> Headings {
  named = cells.map(cell => column_named(cell))
  has_weight = named.any(it => it is some(:weight(_, _)))
  has_kilograms = named.any(it => it is some(:kilograms(_)))
  has_species = named.has(:species)
  is_by_species = (has_species and has_kilograms) or not has_weight

  var headings = Headings { count: cells.size }
  for place, cell in cells {
    if named[place] is some(column) and is_in_layout(column, is_by_species) {
      if headings.columns.get(column) is some(first) {
        headings.faults.push(given_twice(cells[first].trim(), cell.trim()))
      } else {
        headings.columns[column] = place
      }
    } else if species_named(cell) is some(species) {
      headings.faults.push(
        "“{cell.trim()}” is only a species' name. Write {species.label} gutted or {species.label} whole."
      )
    } else {
      headings.left_out.push(
        if cell.is_blank() { "no. {place + 1} (no heading)" } else { cell.trim() }
      )
    }
  }

  if not named.has(:landed) { headings.faults.push("The heading Landed is missing.") }
  if not has_weight and not has_kilograms {
    example = if has_species { "Gutted kg or Whole kg" } else { "Cod gutted or Tusk whole" }
    headings.faults.push("A weight's heading is missing, such as {example}.")
  } else if is_by_species and not has_species {
    headings.faults.push("The heading Species is missing.")
  }

  headings
}

fn is_in_layout(column: Column, is_by_species: Bool) -> Bool {
  match column {
    :landed | :ground => true
    :weight(_, _) => not is_by_species
    :species | :kilograms(_) | :trip => is_by_species
  }
}

fn given_twice(first: Str, second: Str) -> Text {
  if key_of(first) == key_of(second) { return "The heading “{first}” is given twice." }
  "The heading “{first}” is given twice, the second time as “{second}”."
}

pub fn column_named(heading: Str) -> Column? {
  key = key_of(heading)
  match key {
    "landed" => :landed
    "ground" => :ground
    "species" => :species
    "gutted kg" => :kilograms(:gutted)
    "whole kg" => :kilograms(:whole)
    "trip" => :trip
    else => {
      (name, condition) = key.cut_last(' ')
      :weight(try species_named(name), try Condition.from_name(try condition))
    }
  }
}

const species_by_key = Map.of(
  Species.all.flat_map(it => [(key_of(it.label), it), (key_of(it.icelandic), it)]),
  pair => pair,
)

pub fn species_named(name: Str) -> Species? { species_by_key.get(key_of(name)) }

// Capitals and extra spaces don't matter, and nor does a line break in a cell.
pub fn key_of(cell: Str) -> Text { grounds.key_of(cell.replace("\r", " ").replace("\n", " ")) }
