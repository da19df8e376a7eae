import ../keeping/spreadsheet { landings_csv }
import ../rules/helpers { day, two_years }
import ../rules/imports { Preview }
import ../rules/weights { Landed }
import ./samples { faulty_sheet, first_book, first_sheet }

const today = day("2027-03-01")

// Each trip or faulty line, with a species' weights as gutted+whole.
fn outcome(text: Str) -> List<Text> {
  book = first_book()
  sheet = read(text, book, today) catch faulty {
    return faulty.faults.map(fault => "{fault.line}: {fault.reasons.join(" ")}")
  }

  sheet.trips.map(it => {
    weights = it.trip.landings.map((species, kg) => "{species.name} {kg.gutted}+{kg.whole}")
    "{it.line}: {it.trip.date} [{it.trip.ground}] {weights.join(" ")}"
  })
}

test "a row per trip is read, without other columns and rows that have no weights" {
  expect outcome(first_sheet) == [
    "2: 2026-03-01 [Kolluáll] cod 16800+0 tusk 720+50",
    "3: 2027-01-01 [Deep water] cod 0+1000 tusk 0+200",
    "4: 2027-01-31 [Deep] cod 840+500 tusk 90+100",
  ]
  sheet = read(first_sheet + "\n;;\n\nnext week;;0;;; ;", first_book(), today)
  expect (sheet.columns_left_out, sheet.rows_left_out) == (["Notes"], 3)
}

test "a row of nothing but ditto marks is counted as left out" {
  sheet = read("Landed\tCod whole\n7.1.2027\t1000\n\"\t\"", first_book(), today)
  expect (sheet.trips.size, sheet.rows_left_out) == (1, 1)
}

test "rows with the same date, ground and Trip are one trip, wherever they are" {
  text = """
    Trip,Species,Whole kg,Ground,Landed,Gutted kg
    1,Cod,700, Deep  water ,5.2.2027,84
    2,Cod,300,Deep water,5.2.2027,
    1,Cod,200,Bank,5.2.2027,
    1,Cod,100,Deep water,6.2.2027,
    1,Ling,0,Deep water,5.2.2027,
    1,Cod,,Deep water,5.2.2027,
     1, KEILA ,,deep WATER,2027-02-05,9
    """
  expect outcome(text) == [
    "2: 2027-02-05 [Deep  water] cod 84+700 tusk 9+0",
    "3: 2027-02-05 [Deep water] cod 0+300",
    "4: 2027-02-05 [Bank] cod 0+200",
    "5: 2027-02-06 [Deep water] cod 0+100",
  ]
}

test "each faulty line has its own reason" {
  expect outcome(faulty_sheet) == [
    "3: A landing can't be dated 2 Mar 2027, which is after today.",
    "4: That's in the fishing year 2024/25, which this book doesn't have.",
    "5: The weight “4.2” must be whole kilograms, such as 4200.",
    "6: Ling isn't in the book. Add ling under Limits first.",
    "7: It has 5 cells, but the headings have 4.",
    "8: “Total” can't be read as a date. Write the day first, as in 31.1.2027.",
  ]
  expect outcome(faulty_sheet.lines()[..2].join("\n")) == ["2: 2027-02-05 [Deep] cod 0+700"]
}

test "no fault hides another" {
  text = """
    Landed,Species,Whole kg,Gutted kg,Cod
    5.2.2027,Cod,-1,,
    5.2.2027,Cod,,7,
    ,Lumpfish,1,1,
    6.12,,100000001,,
    5.2.2027
    5.2.2027,"Cod,1,,
    """
  expect outcome(text) == [
    "1: “Cod” is only a species' name. Write Cod gutted or Cod whole.",
    "2: The weight “-1” must be whole kilograms, such as 4200.",
    "3: Its trip has cod twice, here and on line 2. If they're two trips, number them in a Trip column.",
    "4: It has weights, but no date. “Lumpfish” isn't a species that the book can have.",
    "5: “6.12” could be more than one date. Write it in full, as in 31.1.2027. The weight “100000001” must be whole kilograms, such as 4200. It has weights, but no species.",
    "6: It has 1 cell, but the headings have 5.",
    "7: It can't be read, since a quote isn't closed.",
  ]
}

test "a missing heading is one fault, and not one for every row" {
  expect outcome("Ground,Cod whole\nDeep,700") == ["1: The heading Landed is missing."]
  expect outcome("Landed,Whole kg\n5.2.2027,700") == ["1: The heading Species is missing."]
  expect outcome("").size == 1 and outcome("Landed,Cod whole").is_empty()
}

test "no text makes the reader panic" (text: Text, bytes: List<u8>) {
  _ = outcome(text)
  _ = outcome("Landed,Species,Whole kg\n{lines.text_of(bytes)}\n{text},Cod,1\n1.1.2027,Cod,{text}")
}

type Day = Int where 0 <= it <= 2
data Typed { day: Day, ground: Text, cod: Landed, tusk: Landed }

// The export has nine columns, so eight commas make a whole row.
fn ground_read_back(ground: Str) -> Text {
  is_like_rows = ground.split(',').list().size >= 9
  Text(
    unicode.trim(if is_like_rows { ground.replace("\r", " ").replace("\n", " ") } else { ground })
  )
}

fn expect_export_reads_back(typed: [Typed]) {
  var book = two_years()
  for it in typed {
    var made = Trip {
      date: day(["2026-08-31", "2026-09-01", "2027-03-01"][it.day]),
      ground: it.ground,
    }

    made.set_landed(:cod, it.cod)
    made.set_landed(:tusk, it.tusk)
    book.log(made)
  }

  trips = read(landings_csv(book), book, today).trips.map(it => it.trip)
  saved = book.trips.values().filter(it => not it.is_empty()).sorted_by(it => it.date)
  expect trips == saved.map(it => Trip { ..it, ground: ground_read_back(it.ground) })
  expect Preview(book, trips).kinds.all(kind => kind == :already_there)
}

test "the book's own export reads back, and is all already there" (typed: List<Typed>) {
  expect_export_reads_back(typed)
}

test "a ground comes back from the export as it was, however odd" {
  grounds = [
    "=1+1",
    "-Deep",
    "'tis",
    "\n",
    `a, "b"; c`,
    "two\nlines",
    "a\rb",
    ",,,,,,\n,",
    ",,,,,,\n,,",
    ",,,,,,\r,,",
    "a\t@b",
    "",
    "",
    "Ýsudalur",
  ]
  expect_export_reads_back(grounds.map(ground => Typed {
    day: 1,
    ground,
    cod: Landed { whole: 1 },
    tusk: Landed {},
  }))
}

// What a skipper or his spreadsheet might put under Ground or Notes. | stands for the separator.
table Written | text: Str                   | is_closed: Bool {
  plain       | "calm"                      | true
  blank       | ""                          | true
  inches      | `hooks 12"`                 | true
  quoted      | `"Reef| west"`              | true
  doubled     | ` "12"" hooks" `            | true
  two_lines   | "\"wind| rain\nthen calm\"" | true
  ditto       | `"`                         | false
  spaced      | ` " `                       | false
  unfinished  | `"rough`                    | false
}

data WrittenRow { ground: Written, notes: Written }
type Separator = comma | semicolon | tab
type Ending = lf | crlf | cr

test "a sheet gives every row's trip, or lists faults in just rows whose quotes aren't closed" (
  rows: List<WrittenRow>,
  separator: Separator,
  ending: Ending,
) {
  var text = "Landed|Ground|Cod whole|Notes\n", line = 2
  var trips = List<(Int, Int)>(), bad_lines = List<Int>()
  for i, row in rows {
    written = "7.1.2027|{row.ground.text}|{1 + i}|{row.notes.text}\n"
    text.add(written)
    trips.push((line, 1 + i))
    for _ in written.lines() {
      if not (row.ground.is_closed and row.notes.is_closed) { bad_lines.push(line) }
      line += 1
    }
  }

  text = text.replace("|", [",", ";", "\t"][Int(separator)])
  text = text.replace("\n", ["\n", "\r\n", "\r"][Int(ending)])

  // An old Mac ends its rows in CR, but breaks a cell's lines with LF.
  text = text.replace("\rthen", "\nthen")
  book = first_book()
  sheet = read(text, book, today) catch faulty {
    expect faulty.faults.all(fault => bad_lines.has(fault.line))
    return
  }

  expect bad_lines.is_empty()
  expect sheet.trips.map(it => (it.line, Int(it.trip.landed(:cod).whole))) == trips
}
