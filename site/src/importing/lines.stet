// Cuts a file or a paste into rows of cells, each with the number of the line that it starts on.
//
// First, quotes.stet decides about every quote that isn't closed on its own line, and sets aside
// the rows that have a runaway. Then Stet's CSV reader cuts all the rest into rows and cells. It
// can fault a row only for what's within one line: a stray CR, or text after a closing quote.
import csv
import ./headings
import ./quotes
import ./scan

// Excel saves a CSV in Latin-1 unless it's asked for UTF-8.
pub fn text_of(file: [u8]) -> Text {
  if file.utf8() is some(text) { text } else { Text.from_latin1(file) }
}

// A row is broken if its quotes leave no way to tell where its cells end. If one of them runs on to
// later lines, the row has the number of that quote's line.
pub type Row = cells(List<Text>) | broken(csv.ErrorKind)
pub data Line { number: Int, row: Row }

// A note such as 12" hooks is just text.
const leniency = csv.Leniency { quotes: :allow_stray, trim_around_quotes: true }

const separators: List<csv.Separator> = [',', ';', '\t']

// Blank lines are counted, and left out.
pub fn read(text: Str) -> List<Line> {
  unmarked = text.strip_prefix("\u{feff}") else text
  separator = separators.max_by(it => fit_of(cut(unmarked, it, at_most: 1)))
    else panic("there are three separators")
  cut(unmarked, separator)
}

// How well a separator cuts the first row. That row decides, since the others may be faulty or full
// of commas.
data Fit { known_headings: Int, cells: Int }
Fit is Ordered

const no_fit = Fit { known_headings: 0, cells: 0 }

// The separator has at least found a quote that opens a cell. That's a better fit than one that
// leaves the whole line as one unknown heading.
const fit_of_unclosed_quote = Fit { known_headings: 0, cells: 2 }

fn fit_of(lines: [Line]) -> Fit {
  match lines.first()?.row {
    some(:cells(cells)) => Fit {
      known_headings: cells.count(cell => headings.column_named(cell) is not none),
      cells: cells.size,
    }
    some(:broken(:unclosed_quote)) => fit_of_unclosed_quote
    else => no_fit
  }
}

fn cut(sheet: Str, separator: csv.Separator, at_most: Int? = none) -> List<Line> {
  text = with_line_feeds(sheet, separator)
  var lines = List<Line>(), above = 0
  for piece in quotes.split(text, separator) {
    if lines.size == at_most { break }
    match piece {
      :rows(stretch) => above = add_rows(edit lines, stretch, above, separator, at_most)
      :runaway(kind, lines_above) => {
        above += lines_above + 1
        lines.push(Line { number: above, row: :broken(kind) })
      }
    }
  }

  lines
}

// An old Mac ends its rows in just CR, which the first of them shows.
fn with_line_feeds(sheet: Str, separator: u8) -> Text {
  end = scan.row_at(sheet.bytes, 0, separator).end
  if sheet.bytes[end..].first_where(byte => byte != '\r') == '\n' { return sheet }
  sheet.replace("\r\n", "\n").replace("\r", "\n")
}

// Has the CSV reader cut a text that has no runaways. `above` is the number of lines before the
// text. Returns that number for what comes after it.
fn add_rows(
  edit lines: List<Line>,
  text: Str,
  above: Int,
  separator: csv.Separator,
  at_most: Int?,
) -> Int {
  repaired = csv.repair(text, separator, leniency)
  source = repaired.split('\n').list()
  var reader = csv.line_reader(separator), next = 0

  // A row with text after a closing quote may also have a sound cell of several lines. Its later
  // lines are then read as rows of their own, as those below a runaway are.
  (reader.reread_after_error, reader.max_row_bytes) = (true, repaired.size + 1)
  while lines.size != at_most {
    step = if reader.reread_next() is some(again) {
      again
    } else if next < source.size {
      next += 1
      reader.add_line(source[next - 1])
    } else if reader.is_mid_row() {
      reader.end()
    } else {
      break
    }

    match step {
      :need_input => {}
      :invalid(kind) => lines.push(Line { number: above + reader.line, row: :broken(kind) })

      // Two ditto marks with a tab between them make a blank cell, but not a blank line.
      :row if reader.row is [only] and only.is_blank() and not only.has(separator) => {}
      :row => lines.push(Line { number: above + reader.line, row: :cells(copy reader.row) })
    }
  }

  above + source.size - 1
}
