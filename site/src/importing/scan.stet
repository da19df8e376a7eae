// Finds where a sheet's cells and rows would end if every quote were meant. It judges nothing, and
// all its positions are offsets in the sheet.

pub const line_ends = ascii_set("\r\n")

// A separator, a line's end or the sheet's end is at `end`.
pub data Cell { quoted: Quoted?, end: Int }

// The start of a cell that opens with the quote at `quote`.
pub data Quoted { quote: Int, inside: [u8], ending: Ending }
pub type Ending = closed | more_text | never_closed

// `separators` counts just those between its cells.
pub data Row { separators: Int, end: Int }

pub fn row_at(sheet: [u8], start: Int, separator: u8) -> Row {
  var separators = 0, end = cell_at(sheet, start, separator).end
  while sheet.get(end) == separator {
    separators += 1
    end = cell_at(sheet, end + 1, separator).end
  }

  Row { separators, end }
}

pub fn cell_at(sheet: [u8], start: Int, separator: u8) -> Cell {
  first = skip_spaces(sheet, start, separator)
  if sheet.get(first) != '"' {
    return Cell { quoted: none, end: cell_end(sheet, first, separator) }
  }

  close = closing_quote(sheet, first) else {
    quoted = Quoted { quote: first, inside: sheet[first + 1..], ending: :never_closed }
    return Cell { quoted, end: sheet.size }
  }

  after = skip_spaces(sheet, close + 1, separator)
  end = cell_end(sheet, after, separator)
  ending = if end == after { Ending.closed } else { Ending.more_text }
  Cell { quoted: Quoted { quote: first, inside: sheet[first + 1..close], ending }, end }
}

// Returns where the line after the one that has `at` begins.
pub fn next_line(sheet: [u8], at: Int) -> Int {
  at + 1 + (sheet[at..].find('\n') else return sheet.size)
}

// Two quotes together are part of the text.
fn closing_quote(sheet: [u8], opening: Int) -> Int? {
  var at = opening + 1
  loop {
    at += try sheet[at..].find('"')
    if sheet.get(at + 1) != '"' { return at }
    at += 2
  }
}

fn skip_spaces(sheet: [u8], from: Int, separator: u8) -> Int {
  var at = from
  while sheet.get(at) is some(' ' | '\t') and sheet[at] != separator { at += 1 }
  at
}

fn cell_end(sheet: [u8], from: Int, separator: u8) -> Int {
  var at = from
  while at < sheet.size and sheet[at] != separator and not line_ends.has(sheet[at]) { at += 1 }
  at
}
