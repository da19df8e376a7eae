// Cuts a file or a paste into rows of cells, each with the number of the line that it starts on.
import csv
import ./headings
import ./quotes

// Excel saves a CSV in Latin-1 unless it's asked for UTF-8.
pub fn text_of(file: [u8]) -> Text {
  if file.utf8() is some(text) { text } else { Text.from_latin1(file) }
}

// A row is broken if its quotes leave no way to tell where its cells end. If one of them runs on to
// later lines, the row has the number of that quote's line.
pub type Row = cells(List<Text>) | broken(csv.ErrorKind)
pub data Line { number: Int, row: Row }

// A note such as 12" hooks is just text.
const leniency = csv.Leniency { quotes: :allow_stray, trim_around_quotes: true }

const separators: List<csv.Separator> = [',', ';', '\t']

// Blank lines are counted, and left out.
pub fn read(text: Str) -> List<Line> {
  unmarked = text.strip_prefix("\u{feff}") else text
  separator = separators.max_by(it => fit_of(cut(unmarked, it, at_most: 1)))
    else panic("there are three separators")
  cut(unmarked, separator)
}

// The headings decide the separator, since the other rows may be faulty or full of commas.
fn fit_of(lines: [Line]) -> (Int, Int) {
  match lines.first()?.row {
    some(:cells(cells)) =>
      (cells.count(cell => headings.column_named(cell) is not none), cells.size)

    // That's a better fit than a separator that leaves the whole line as one unknown heading.
    some(:broken(:unclosed_quote)) => (0, 2)
    else => (0, 0)
  }
}

// What's between the runaway quotes is read a stretch at a time, so that none can spoil the next
// line.
fn cut(sheet: Str, separator: csv.Separator, at_most: Int? = none) -> List<Line> {
  text = quotes.with_line_feeds(sheet, separator)
  var lines = List<Line>(), from = 0, above = 0
  for it in quotes.runaways(text.bytes, separator) {
    stretch = text.slice(from, it.start) else panic("a line begins between two characters")
    above = add_rows(edit lines, stretch, above, separator, at_most)
    if lines.size == at_most { return lines }
    above += 1 + text.bytes[it.start..it.quote].count(byte => byte == '\n')
    lines.push(Line { number: above, row: :broken(it.kind) })
    from = it.end
  }

  rest = text.slice(from, text.size) else panic("a line begins between two characters")
  _ = add_rows(edit lines, rest, above, separator, at_most)
  lines
}

// `above` is the number of lines before the text. Returns that number for what comes after it.
fn add_rows(
  edit lines: List<Line>,
  text: Str,
  above: Int,
  separator: csv.Separator,
  at_most: Int?,
) -> Int {
  repaired = csv.repair(text, separator, leniency)
  source = repaired.split('\n').list()
  var reader = csv.line_reader(separator), next = 0

  // After a misplaced quote, the lines that its row swallowed are read as rows of their own.
  (reader.reread_after_error, reader.max_row_bytes) = (true, repaired.size + 1)
  while lines.size != at_most {
    step = if reader.reread_next() is some(again) {
      again
    } else if next < source.size {
      next += 1
      reader.add_line(source[next - 1])
    } else if reader.is_mid_row() {
      reader.end()
    } else {
      break
    }

    match step {
      :need_input => {}
      :invalid(kind) => lines.push(Line { number: above + reader.line, row: :broken(kind) })

      // Two ditto marks with a tab between them make a blank cell, but not a blank line.
      :row if reader.row is [only] and only.is_blank() and not only.has(separator) => {}
      :row => lines.push(Line { number: above + reader.line, row: :cells(copy reader.row) })
    }
  }

  above + source.size - 1
}
