import test_tabs { css, open_tab }
import ../example { starting_terms }
import ../fixture { early_book, open_book, overfished_book, saved_book }
import ../rules/book { Book }
import ../steps { enter, log_trip }

with test_tabs

test "a skipper leaves the example, enters his quota and logs his first trip" {
  tab = open_tab("/")
  tab.click("Start my own book")
  tab.type("Boat", " Von ")
  tab.click("Start, and enter quota")
  expect not tab.is_visible("Start my own book")
  tab.click("Landings")
  tab.click("Enter it under Limits.")
  tab.type("Cod: Quota (kg)", "5000")
  tab.click("Landings")
  expect not tab.is_visible("Enter it under Limits.")
  expect tab.texts(css("h1")) == ["Von"]
  expect tab.is_visible("Nothing has been landed in 2026/27. Log a trip to begin.")
  log_trip(tab, [("Cod, gutted", "840")])
  tab.reload()
  expect tab.texts(css(".gauge .used"))[0] == "1,000 used of 5,000 kg"
  expect tab.texts(css(".banner h2"))
    == ["The cod lasts 4 more trips, and nothing stops you sooner"]
}

test "a new book warns that it replaces the old one, which Undo brings back" {
  tab = open_book("/book")
  tab.click("Start a new book")
  expect tab.is_visible(css("dialog .warning"))
  expect tab.texts(css("dialog option"))
    == ["2026/27", "2025/26", "2024/25", "2023/24", "2022/23", "2021/22"]
  tab.type("First fishing year", "2024/25")
  tab.click("Start, and enter quota")
  tab.click("Book")
  expect tab.texts(css(".years li")) == ["2024/25 0 trips"]
  tab.click("Undo")
  expect tab.texts(css(".years li")) == ["2025/26 1 trip", "2026/27 2 trips"]
  expect tab.value("Name") == "Hafdís"
}

test "the next year opens with what was carried and borrowed, and can be removed while it's empty" {
  tab = open_book("/book", overfished_book())
  expect not tab.is_visible("Remove 2026/27")
  tab.click("Start 2027/28")
  tab.click("Limits")
  expect tab.texts(css(".worked-out"))
    == ["1,500", "300", "150", "−50"].map(it => "Worked out: {it}")
  tab.click("Book")
  tab.click("Remove 2027/28")
  tab.click("Remove")
  expect tab.value("Fishing year") == "2026"
}

test "a book whose last year is over offers to carry it over" {
  tab = open_book(book: Book("Von", 2025, starting_terms()))
  tab.click("Carry over to 2026/27")
  expect tab.value("Fishing year") == "2026" and not tab.is_visible(css(".notice"))
}

test "a saved book that can't be read is reported, and isn't erased" {
  tab = open_tab("/book")
  tab.store(:unsent, "landing-grid", "torn")
  tab.visit("/book")
  expect tab.has_text(css(".alert.danger"), "can't be read")
  enter(tab, "Name", "Von")
  expect tab.stored(:unsent, "landing-grid.unread") == "torn"
}

test "a new book warns of trips that were logged in the made-up boat's" {
  tab = open_tab("/")
  log_trip(tab, [("Cod, whole", "77")])
  tab.click("Start my own book")
  expect tab.is_visible(css("dialog .warning"))
}

test "a new book warns just when something has been entered, of whatever kind" {
  (screen, field) =
    each(("Book", "Name"), ("Limits", "Cod: Quota (kg)"), ("Limits", "All swaps together (%)"))

  tab = open_tab("/book")
  tab.click("Start a new book")
  expect not tab.is_visible(css("dialog .warning"))
  tab.click("Cancel")
  tab.click(screen)
  enter(tab, field, "7")
  tab.reload()
  tab.click("Start my own book")
  expect tab.is_visible(css("dialog .warning"))
}

test "Remove asks before it takes a year's quota and leases, and Undo brings them back" {
  tab = open_book("/book", early_book())
  tab.click("Start 2027/28")
  tab.click("Limits")
  tab.type("Tusk: Leased in (kg)", "500")
  tab.click("Book")
  leased = saved_book(tab)
  expect leased.terms(2027).of(:tusk).leased_in == 500

  tab.click("Remove 2027/28")
  expect saved_book(tab) == leased and tab.is_visible("Remove 2027/28?")
  expect tab.has_text(css("dialog"), "The year's quota and leases go with it")
  tab.click("Cancel")
  expect saved_book(tab) == leased
  tab.click("Remove 2027/28")
  tab.click("Remove")
  expect saved_book(tab) == early_book()
  tab.click("Undo")
  expect saved_book(tab) == leased
}

test "two tabs that are asked about one year don't remove two" {
  var book = early_book()
  for _ in 0..2 { book.start_next_year() }
  (first, second) = (open_book("/book", book), open_tab("/book"))
  for tab in [first, second] { tab.click("Remove 2028/29") }
  for tab in [first, second] { tab.click("Remove") }
  expect second.is_visible("The book changed meanwhile, so nothing was removed.")
  expect saved_book(second).last_year() == 2027
}
