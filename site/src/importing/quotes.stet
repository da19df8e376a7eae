// Finds the quotes that would run a sheet's rows together, as two ditto marks do.
import csv

// The row that begins at `start` has such a quote at `quote`, and the line after that begins at
// `end`. All three are offsets in the sheet.
pub data Runaway { start: Int, quote: Int, end: Int, kind: csv.ErrorKind }

const line_ends = ascii_set("\r\n")

// An old Mac ends its rows in just CR, which the first of them shows.
pub fn with_line_feeds(sheet: Str, separator: u8) -> Text {
  end = scan_row(sheet.bytes, 0, separator).end
  if sheet.bytes[end..].first_where(byte => byte != '\r') == '\n' { return sheet }
  sheet.replace("\r\n", "\n").replace("\r", "\n")
}

// The sheet's lines have to end in LF.
pub fn runaways(sheet: [u8], separator: u8) -> List<Runaway> {
  var found = List<Runaway>(), start = 0, whole_row = 0
  while start < sheet.size {
    row = scan_row(sheet, start, separator, whole_row)

    // The headings say how many separators a whole row has. Only blank lines come before them.
    if whole_row == 0 { whole_row = row.separators }
    var end = next_line(sheet, row.end)
    for cell in row.quoted {
      kind = cell.fault(whole_row) else continue
      end = next_line(sheet, cell.quote)
      found.push(Runaway { start, quote: cell.quote, end, kind })
      break
    }

    start = end
  }

  found
}

// A cell that begins with the quote at `quote`, and holds that many `separators`.
data Quoted { quote: Int, separators: Int, has_lines: Bool, ending: Ending }
type Ending = closed | more_text | never_closed

fn Quoted.fault(self, whole_row: Int) -> csv.ErrorKind? {
  if @ending == :never_closed or (@has_lines and @separators >= whole_row) {
    return csv.ErrorKind.unclosed_quote
  }

  if @has_lines and @ending == :more_text { csv.ErrorKind.text_after_quote } else { none }
}

// A row as it would be if all its quotes were meant. `separators` counts those between its cells,
// and `end` is where its last cell ends.
data Scanned { quoted: List<Quoted>, separators: Int, end: Int }

// Once a whole row's size is known, this stops at a fault. Otherwise a sheet with one on every line
// could be scanned to its end for each of them.
fn scan_row(sheet: [u8], start: Int, separator: u8, whole_row: Int = 0) -> Scanned {
  var quoted = List<Quoted>(), separators = 0, at = start
  loop {
    at = skip_spaces(sheet, at, separator)
    if sheet.get(at) == '"' {
      close = closing_quote(sheet, at)
      (quote, inside) = (at, sheet[at + 1..(close else sheet.size)])
      at = if close is some(last) { skip_spaces(sheet, last + 1, separator) } else { sheet.size }
      quoted.push(Quoted {
        quote,
        separators: inside.count(byte => byte == separator),
        has_lines: inside.find_in(line_ends) is not none,
        ending: if close is none {
          :never_closed
        } else if ends_cell(sheet, at, separator) {
          :closed
        } else {
          :more_text
        },
      })
    }

    while not ends_cell(sheet, at, separator) { at += 1 }
    has_fault = whole_row > 0 and quoted.last()?.fault(whole_row) is not none
    if has_fault or sheet.get(at) != separator { return Scanned { quoted, separators, end: at } }

    separators += 1
    at += 1
  }
}

// Two quotes together are part of the text.
fn closing_quote(sheet: [u8], opening: Int) -> Int? {
  var at = opening + 1
  loop {
    at += try sheet[at..].find('"')
    if sheet.get(at + 1) != '"' { return at }
    at += 2
  }
}

fn skip_spaces(sheet: [u8], from: Int, separator: u8) -> Int {
  var at = from
  while sheet.get(at) is some(' ' | '\t') and sheet[at] != separator { at += 1 }
  at
}

fn ends_cell(sheet: [u8], at: Int, separator: u8) -> Bool {
  at == sheet.size or sheet[at] == separator or line_ends.has(sheet[at])
}

fn next_line(sheet: [u8], from: Int) -> Int {
  from + 1 + (sheet[from..].find('\n') else return sheet.size)
}
