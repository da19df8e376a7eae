// How the page's tests import a sheet, and read what came of it.
import test_tabs { BrowserTab, css }
import ../fixture { open_book, saved_book }
import ../rules/book { Book }
import ../rules/ledger
import ./samples { first_book, first_sheet }

pub fn choose_file(tab: BrowserTab, contents: [u8]) {
  tab.click("Import landings")
  tab.add_file("trips.csv", "text/csv", contents)
  tab.type(css("dialog input[type=file]"), "trips.csv")
}

pub fn paste_rows(tab: BrowserTab, rows: Str) {
  tab.click("Import landings")
  tab.type(css("dialog textarea"), rows)
  tab.click("Preview")
}

// To check, New and Already there.
pub fn counts(tab: BrowserTab) -> Text { tab.texts(css(".kinds dd")).join(" ") }

// The cod and tusk that a year of the saved book has used.
pub fn used(tab: BrowserTab, year: Int = 2026) -> (Int, Int) {
  settled = ledger.settle_all(saved_book(tab))[year - 2025]
  (settled.of(:cod).used, settled.of(:tusk).used)
}

// Opens the book, and imports the first sheet into it.
pub fn after_first_import(book: Book = first_book()) -> BrowserTab {
  tab = open_book(book: book)
  choose_file(tab, first_sheet.bytes)
  tab.click("Import")
  tab
}

pub fn faults(tab: BrowserTab) -> List<Text> { tab.texts(css(".faults li")) }
