// Writes every landing as a row of CSV, with its conversion.
import csv
import time { Date }
import ../importing/quotes
import ../rules/book { Book }
import ../rules/species { Species }
import ../rules/trips { year_label }

const separator: csv.Separator = ','

const headings: List<Text> = [
  "Fishing year", "Landed", "Ground", "Species", "Gutted kg", "Gutting factor", "Whole kg",
  "Quota used kg", "Trip",
]

pub fn landings_csv(book: Book) -> Text {
  var sheet = csv.Writer.for_people(separator)
  sheet.write_row(headings)

  // An import needs these numbers to tell apart two trips to one ground on one day.
  var trips_on = Map<Date, Int>()
  for year in book.first_year..=book.last_year() {
    for trip in book.trips_in(year) {
      if trip.is_empty() { continue }
      trips_on.get_or_insert(trip.date, 0) += 1
      for species in Species.all {
        landed = trip.landed(species)
        if landed.is_empty() { continue }
        factor = book.terms(year).of(species).factor
        sheet.write_row([
          year_label(year),
          "{trip.date}",
          importable(trip.ground),
          species.label,
          "{landed.gutted}",
          factor.text(),
          "{landed.whole}",
          "{landed.charge(factor)}",
          "{trips_on[trip.date]}",
        ])
      }
    }
  }

  // Without the byte-order mark, Excel garbles Icelandic letters.
  "\u{feff}{sheet.take_text()}"
}

// A ground goes on one line if the import would otherwise take it for rows that have run together.
fn importable(ground: Str) -> Text {
  if not quotes.is_like_rows(ground.bytes, separator, headings.size - 1) { return ground }
  ground.replace("\r", " ").replace("\n", " ")
}
