import test_tabs { css, open_tab }
import ../fixture { open_book, saved_book }
import ../landings/grid_steps { cell, landed, paste_block }
import ../rules/ledger
import ../rules/species { Species }
import ../rules/terms { Terms }
import ../steps { log_trip }
import ./import_steps { after_first_import, choose_file, counts, faults, paste_rows, used }
import ./samples { book_without_trips, faulty_sheet, first_book, first_sheet }
import ./source_form { row_per_species, row_per_trip }

with test_tabs

test "a sheet is previewed, canceled, imported and undone" {
  tab = open_book(book: first_book())
  choose_file(tab, first_sheet.bytes)
  expect tab.texts(css(".kinds > div")) == ["To check 0", "New 2", "Already there 1"]
  expect tab.is_visible("The column Notes is left out. 1 row without weights is left out.")
  expect saved_book(tab) == first_book()
  tab.click("Cancel")
  expect saved_book(tab) == first_book() and tab.is_disabled("Undo")

  choose_file(tab, first_sheet.bytes)
  tab.click("Import")
  expect tab.is_visible("Added 2 trips. Undo takes the import back.")
  expect tab.texts(css(".gauge .used")) == ["2,500 used of 24,000 kg", "400 used of 1,050 kg"]
  expect saved_book(tab).trips.values().map(it => it.ground) == ["Deep", "Kolluáll", "Deep"]
  tab.click("Undo")
  expect saved_book(tab).trips == first_book().trips and tab.is_disabled("Undo")
}

test "a sheet gives the same book in Latin-1, or pasted with tabs" {
  set_time_limit(120s)
  tab = after_first_import()
  expected = saved_book(tab)
  tab.close()

  latin = open_book(book: first_book())
  (before, after) = first_sheet.cut_text("á")
  choose_file(latin, concat([before, [u8(0xe1)], after else ""]))
  latin.click("Import")
  expect saved_book(latin) == expected
  latin.close()

  pasted = open_book(book: first_book())
  paste_rows(pasted, first_sheet.replace(";", "\t"))
  pasted.click("Import")
  expect saved_book(pasted) == expected
}

test "an import leaves a typed From last year as it is" {
  var book = first_book(), year = copy first_book().terms(2026)
  year.set(:tusk, Terms { ..year.of(:tusk), opening: 0 })
  book.set_terms(2026, year)
  expect after_first_import(book).texts(css(".gauge .used"))[1] == "400 used of 1,000 kg"
}

test "a second import adds only what's new, and otherwise no step of Undo" {
  tab = after_first_import()
  once = saved_book(tab)
  choose_file(tab, first_sheet.bytes)
  expect counts(tab) == "0 0 3"
  tab.click("Import")
  expect saved_book(tab) == once
  expect tab.is_visible("There was nothing to import, so the book is as it was.")
  tab.click("Undo")
  expect tab.is_disabled("Undo")
  tab.click("Redo")

  choose_file(tab, "{first_sheet}\n20.2.2027;Deep;420;;;;".bytes)
  expect counts(tab) == "0 1 3"
  tab.click("Import")
  expect used(tab) == (3000, 400)
}

test "the export is all already there, and fills an empty book" {
  set_time_limit(120s)
  tab = after_first_import()
  log_trip(tab, [("Landed on", "2027-01-31"), ("Ground", "Deep"), ("Cod, whole", "500")])
  tab.click("Book")
  tab.click("Landings as CSV")
  export = tab.downloads()[0].text()
  expect export.lines().map(line => line.cut_last(',').1 else "").join(" ") == "Trip 1 1 1 1 1 1 2"
  tab.click("Landings")
  choose_file(tab, export.bytes)
  expect counts(tab) == "0 0 4"
  expect tab.has_text(
    css(".left-out"),
    "Fishing year, Gutting factor and Quota used kg are left out",
  )
  tab.click("Cancel")

  choose_file(tab, export.lines().map(line => line.cut_last(',').0).join("\n").bytes)
  expect faults(tab).size == 1 and faults(tab)[0].starts_with("Line 8: Its trip has cod twice")
  balances = ledger.settle_all(saved_book(tab))
  tab.close()

  empty = open_book(book: book_without_trips())
  choose_file(empty, export.bytes)
  expect counts(empty) == "0 4 0"
  empty.click("Import")
  expect ledger.settle_all(saved_book(empty)) == balances
  empty.close()

  var book = book_without_trips(), year = copy first_book().terms(2025)
  year.set(:cod, Terms { ..year.of(:cod), factor: 0.8 })
  book.set_terms(2025, year)
  other = open_book(book: book)
  choose_file(other, export.bytes)
  other.click("Import")
  expect used(other, 2025) == (21_000, 950)
}

test "faults are listed by line, and then nothing can be imported" {
  set_time_limit(120s)
  tab = open_book(book: first_book())
  paste_rows(tab, faulty_sheet)
  expect faults(tab).map(it => it.cut(':').0).join(", ")
    == "Line 3, Line 4, Line 5, Line 6, Line 7, Line 8"
  expect faults(tab)[3] == "Line 6: Ling isn't in the book. Add ling under Limits first."
  for heading in ["Ground,Cod whole", "Landed,Cod,Tusk whole", "Landed,Cod whole,Þorskur whole"] {
    expect tab.count(css("dialog button", text: "Import")) == 0
    tab.type(css("dialog textarea"), heading)
    tab.click("Preview")
    expect faults(tab).size == 1 and faults(tab)[0].starts_with("Line 1: ")
  }

  tab.type(css("dialog textarea"), faulty_sheet.lines()[..2].join("\n"))
  tab.click("Preview")
  tab.click(css("dialog button", text: "Import"))
  expect used(tab) == (1700, 200) and saved_book(tab).species() == [Species.cod, Species.tusk]
}

test "another tab's change starts the preview afresh" {
  (tab, other) = (open_book(book: first_book()), open_tab("/"))
  choose_file(tab, first_sheet.bytes)
  expect tab.count(css("dialog .alert")) == 0
  log_trip(other, [("Landed on", "2027-01-31"), ("Ground", "Deep"), ("Cod, whole", "900")])
  expect tab.texts(css("dialog .alert")) == [
    "The book changed while the preview was open. Nothing was imported, and the sheet has been read afresh.",
  ]
  expect counts(tab) == "1 1 1" and saved_book(tab).trips.size == 2
  tab.click("Import")
  expect used(tab, 2025) == (20_000, 950) and used(tab) == (1900, 200)
}

test "a change to the book can make a previewed sheet faulty" {
  (tab, other) = (open_book(book: book_without_trips()), open_tab("/book"))
  choose_file(tab, first_sheet.bytes)
  other.click("Remove 2026/27")
  other.click("Remove")
  expect faults(tab).size == 2 and tab.has_text(css("dialog"), "The book changed")
}

test "both layouts are shown, and can be imported as they stand" {
  tab = open_book(book: book_without_trips())
  paste_rows(tab, row_per_trip)
  tab.click("Import")
  paste_rows(tab, row_per_species)
  expect counts(tab) == "0 0 1"
  tab.click("Cancel")
  tab.click("Import landings")
  expect tab.count(css("dialog pre")) == 2 and tab.is_disabled("Preview")
}

test "an import that the browser has no room for saves nothing, and isn't announced" {
  tab = open_book(book: first_book())
  choose_file(tab, first_sheet.bytes)
  tab.set_storage_full(true)
  tab.click("Import")
  expect saved_book(tab) == first_book() and not tab.has_text(css("body"), "Added 2 trips")
  expect tab.has_text(css("[role=alert]"), "Your changes couldn't be saved on this device.")
}

test "the page asks before Back drops pasted rows or a preview" {
  tab = open_book("/balances", first_book())
  tab.click("Landings")
  tab.click("Import landings")
  tab.type(css("dialog textarea"), first_sheet)
  tab.back()
  expect tab.browser_messages().size == 1
  tab.click("Cancel")
  choose_file(tab, first_sheet.bytes)
  tab.back()
  expect tab.browser_messages().size == 2 and counts(tab) == "0 2 1"
}

test "a date or a weight is read just as the grid reads it" {
  set_time_limit(120s)
  tab = open_book(book: first_book(), language: each("is", "en-US"))
  for (date, weight, is_read) in [
    ("06/01/27", "4,200", true),
    ("6. janúar 2027", " 4 200 ", true),
    ("2027/1/6", "4.200", true),
    ("6.1", "4200", true),
    ("6.12", "1", false),
    ("1/13/2027", "1", false),
    ("today", "1", false),
    ("6.1.2027", "4200.0", false),
  ] {
    tab.click(cell(1, landed))
    paste_block(tab, "{date}\tDeep\t{weight}")
    expect tab.is_enabled("Undo") == is_read
    paste_rows(tab, "Landed;Cod gutted;Cod whole;Tusk whole\n{date};{weight};1000;200")
    expect if is_read { counts(tab) == "0 0 1" } else { faults(tab).size == 1 }
    tab.click("Cancel")
    tab.click(if is_read { "Undo" } else { "Dismiss" })
  }
}
