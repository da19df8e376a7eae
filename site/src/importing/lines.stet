// Cuts a file or a paste into rows of cells, each with the number of the line that it starts on.
import csv
import ./headings

// Excel saves a CSV in Latin-1 unless it's asked for UTF-8.
pub fn text_of(file: [u8]) -> Text {
  if file.utf8() is some(text) { text } else { Text.from_latin1(file) }
}

// A row is broken if its quotes leave no way to tell where its cells end.
pub type Row = cells(List<Text>) | broken(csv.ErrorKind)
pub data Line { number: Int, row: Row }

// A note such as 12" hooks is just text.
const leniency = csv.Leniency { quotes: :allow_stray, trim_around_quotes: true }

const separators: List<csv.Separator> = [',', ';', '\t']

// Blank lines are counted, and left out.
pub fn read(text: Str) -> List<Line> {
  unmarked = text.strip_prefix("\u{feff}") else text
  separator = separators.max_by(it => fit_of(cut(unmarked, it, at_most: 1)))
    else panic("there are three separators")
  cut(unmarked, separator)
}

// The headings decide the separator, since the other rows may be faulty or full of commas.
fn fit_of(lines: [Line]) -> (Int, Int) {
  some(:cells(cells)) = lines.first()?.row else return (0, 0)
  (cells.count(cell => headings.column_named(cell) is not none), cells.size)
}

fn cut(text: Str, separator: csv.Separator, at_most: Int? = none) -> List<Line> {
  repaired = csv.repair(text, separator, leniency)
  source = repaired.split('\n').list()
  var reader = csv.line_reader(separator), lines = List<Line>(), next = 0

  // After a quote that isn't closed, the lines that it swallowed are read as rows of their own.
  (reader.reread_after_error, reader.max_row_bytes) = (true, repaired.size + 1)
  while lines.size != at_most {
    step = if reader.reread_next() is some(again) {
      again
    } else if next < source.size {
      next += 1
      reader.add_line(source[next - 1])
    } else if reader.is_mid_row() {
      reader.end()
    } else {
      break
    }

    match step {
      :need_input => {}
      :invalid(kind) => lines.push(Line { number: reader.line, row: :broken(kind) })
      :row if reader.row is [only] and only.is_blank() => {}
      :row => lines.push(Line { number: reader.line, row: :cells(copy reader.row) })
    }
  }

  lines
}
