// Decides whether a quote that isn't closed on its own line was meant. One that wasn't is a
// runaway, which would run a sheet's rows together, as two ditto marks do.
import csv
import ./scan { Quoted }

// A `runaway` stands for its row, up to the end of the quote's line. That row has `lines_above`
// more lines above the quote's.
pub type Piece = rows(Str) | runaway(kind: csv.ErrorKind, lines_above: Int)

// Returns the runaways, and the stretches of rows round them. The sheet's lines have to end in LF.
pub fn split(sheet: Str, separator: u8) -> List<Piece> {
  var pieces = List<Piece>(), stretch_start = 0, row_start = 0
  var in_headings: Int? = none
  last_quote = sheet.bytes.find_last('"') else return [:rows(sheet)]
  while row_start <= last_quote {
    // The first row that has any separators says how many a whole row has.
    separators = in_headings else scan.row_at(sheet.bytes, row_start, separator).separators
    if separators > 0 { in_headings = separators }

    match check_row(sheet.bytes, row_start, separator, separators) {
      :sound(end) => row_start = scan.next_line(sheet.bytes, end)
      :runaway(kind, quote) => {
        if stretch_start < row_start {
          pieces.push(:rows(lines_between(sheet, stretch_start, row_start)))
        }

        pieces.push(:runaway(kind, sheet.bytes[row_start..quote].count(byte => byte == '\n')))
        row_start = scan.next_line(sheet.bytes, quote)
        stretch_start = row_start
      }
    }
  }

  pieces.push(:rows(lines_between(sheet, stretch_start, sheet.size)))
  pieces
}

// Whether a quoted cell's text would be taken for rows that have run together.
pub fn is_like_rows(text: [u8], separator: u8, separators_in_a_row: Int) -> Bool {
  has_lines(text) and text.count(byte => byte == separator) >= separators_in_a_row
}

type Checked = sound(end: Int) | runaway(kind: csv.ErrorKind, quote: Int)

// This stops at the first runaway. Otherwise a sheet with one on every line could be scanned to its
// end for each of them.
fn check_row(sheet: [u8], start: Int, separator: u8, separators_in_a_row: Int) -> Checked {
  var at = start
  loop {
    cell = scan.cell_at(sheet, at, separator)
    if cell.quoted is some(quoted)
        and fault_of(quoted, separator, separators_in_a_row) is some(kind) {
      return :runaway(kind, quoted.quote)
    }

    if sheet.get(cell.end) != separator { return :sound(cell.end) }
    at = cell.end + 1
  }
}

fn fault_of(cell: Quoted, separator: u8, separators_in_a_row: Int) -> csv.ErrorKind? {
  if cell.ending == :never_closed or is_like_rows(cell.inside, separator, separators_in_a_row) {
    return csv.ErrorKind.unclosed_quote
  }

  if cell.ending == :more_text and has_lines(cell.inside) { return csv.ErrorKind.text_after_quote }

  none
}

fn has_lines(text: [u8]) -> Bool { text.find_in(scan.line_ends) is not none }

fn lines_between(sheet: Str, start: Int, end: Int) -> Str {
  sheet.slice(start, end) else panic("a line begins between two characters")
}
