// Typing a year's lease lot, and keeping it.
import test_tabs { BrowserTab, open_tab }
import ../fixture { book_with_lot, open_book, saved_book }
import ../rules/terms { YearTerms }
import ../steps { enter, restore_backup }

with test_tabs

const field = "Lease lot (kg)"

fn lots_shown(tab: BrowserTab) -> List<Text> {
  tab.visit("/limits")
  var lots = List<Text>()
  for year in ["2026/27", "2027/28"] {
    tab.type("Fishing year", year)
    lots.push(tab.value(field))
  }

  lots
}

test "a new book has no lot, even in place of one that had" {
  tab = open_book("/book", book_with_lot())
  tab.click("Start a new book")
  tab.click("Start, and enter quota")
  expect tab.value(field) == "" and saved_book(tab).terms(2026).lot == 0
}

test "a lot is read like other kilograms, and changes nothing else" {
  tab = open_book("/limits", book_with_lot(), language: each("en", "is"))
  before = copy saved_book(tab).terms(2026)
  for text in ["1.000", "1,000", "1 000"] {
    enter(tab, field, text)
    expect tab.value(field) == "1000"
    expect saved_book(tab).terms(2026) == YearTerms { ..before, lot: 1000 }
    tab.click("Undo")
    expect tab.value(field) == "500" and tab.is_disabled("Undo")
  }

  enter(tab, field, "100,000")
  expect saved_book(tab).terms(2026).lot == 100_000
}

test "a blank or 0 clears the lot, and one Undo brings it back" {
  tab = open_book("/limits", book_with_lot())
  enter(tab, field, each("", "0"))
  expect tab.value(field) == "" and saved_book(tab) == book_with_lot(0)
  tab.click("Undo")
  expect tab.value(field) == "500" and saved_book(tab) == book_with_lot()
}

test "a lot that's a fraction, negative or too large is turned down" {
  tab = open_book("/limits", book_with_lot())
  enter(tab, field, each("2.5", "−500", "-500", "100,001"))
  expect tab.is_visible("Lease lot (kg) takes whole kilograms, from 0 to 100,000.")
  expect tab.value(field) == "500" and saved_book(tab) == book_with_lot()
}

test "a new year starts with the last one's lot, and a reload and a backup keep each year's own" {
  tab = open_book("/book", book_with_lot())
  tab.click("Start 2027/28")
  tab.click("Limits")
  expect tab.value(field) == "500"
  enter(tab, field, "100")
  tab.reload()
  expect lots_shown(tab) == ["500", "100"]

  tab.click("Book")
  tab.click("Save a backup")
  phone = open_tab("/book", browser: "phone")
  restore_backup(phone, tab.downloads()[0].body)
  expect lots_shown(phone) == ["500", "100"]
}
