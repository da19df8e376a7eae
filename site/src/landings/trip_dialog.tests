import test_tabs { css, open_tab, role, wait }
import ../fixture { open_book, saved_book, small_book }
import ../rules/terms { Terms }
import ../steps { delete_trip, let_days_pass, log_trip }
import ./grid_steps { totals, trip_rows }

with test_tabs

test "a trip is converted as it's typed, and pressing Enter twice logs it once" {
  tab = open_book()
  tab.click("Log a trip")
  expect tab.value("Landed on") == "2027-03-01"
  tab.type("Ground", "de")
  tab.click(role(:option, "Deep"))
  tab.type("Cod, gutted", "4,200")
  tab.type("Cod, whole", "30")
  tab.type("Tusk, whole", "7")
  expect tab.texts(css("output strong")) == ["5,030 kg", "7 kg"]
  expect tab.texts(css("output small")) == ["4,200 ÷ 0.84 + 30"]
  tab.press("enter")
  tab.press("enter")
  expect totals(tab) == ["5,037", "1,120", "1,400"]
  expect trip_rows(tab)[0] == "1 Mar 2027 Deep 4,200 ÷ 0.84 = 5,000 30 7 5,037"
}

test "a trip needs a weight and one of the book's years, and keeps what was typed meanwhile" {
  tab = open_book()
  tab.click("Log a trip")
  tab.click("Save trip")
  expect tab.is_visible("Enter at least one weight.")
  tab.type("Ling, whole", "55")
  tab.type("Landed on", "2027-09-01")
  tab.click("Save trip")
  expect tab.is_visible("That's in the fishing year 2027/28, which this book doesn't have.")
  tab.type("Landed on", "2025-12-24")
  tab.click("Save trip")
  expect totals(tab) == ["13,500", "55"]
}

test "a weight that can't be read stops the form, and Cancel forgets it" {
  tab = open_book()
  log_trip(tab, [("Cod, whole", "100"), ("Ling, whole", "5o")])
  expect tab.is_visible(css("dialog"))
  tab.click("Cancel")
  tab.click("Log a trip")
  expect tab.value("Cod, whole") == "" and totals(tab) == ["1,120", "1,400"]
}

test "a second trip on one day gets a warning, but a trip doesn't clash with itself" {
  tab = open_book()
  tab.click("Open the trip of 20 Sep 2026")
  expect not tab.is_visible(css("dialog .warning"))
  tab.type("Landed on", "2026-09-10")
  expect tab.is_visible(css("dialog .warning"))
}

test "a trip is corrected, deleted and brought back" {
  tab = open_book()
  tab.click("Open the trip of 10 Sep 2026")
  expect tab.value("Cod, gutted") == "756" and tab.value("Ground") == "Deep"
  tab.type("Tusk, whole", "")
  tab.click("Save trip")
  expect totals(tab) == ["1,120", "1,100"]
  delete_trip(tab, "20 Sep 2026")
  expect totals(tab) == ["1,100"]
  tab.click("Undo")
  expect totals(tab) == ["1,120", "1,100"]
}

test "a trip that another tab has deleted isn't brought back by saving it" {
  (first, second) = (open_book(), open_tab("/"))
  for tab in [first, second] { tab.click("Open the trip of 20 Sep 2026") }
  second.click("Delete trip")
  first.click("Save trip")
  expect first.is_visible("That trip has been deleted.") and totals(second) == ["1,400"]
}

test "a new trip's date follows the calendar, and is left to be typed in a past year" {
  tab = open_book()
  wait(24h)
  tab.click("Log a trip")
  expect tab.value("Landed on") == "2027-03-02"
  tab.click("Cancel")
  tab.type("Fishing year", "2025/26")
  tab.click("Log a trip")
  expect tab.value("Landed on") == ""
}

test "the form converts at the factor of the year that its date is in" {
  var book = small_book(), last_year = copy book.terms(2025)
  last_year.set(:cod, Terms { factor: 0.5 })
  book.set_terms(2025, last_year)
  tab = open_book(book: book)
  tab.click("Log a trip")
  tab.type("Cod, gutted", "840")
  tab.type("Landed on", "2026-08-31")
  expect tab.texts(css("output strong")) == ["1,680 kg"]
}

test "saving the form doesn't undo another tab's correction of the same trip" {
  (first, second) = (open_book(), open_tab("/"))
  for tab in [first, second] { tab.click("Open the trip of 20 Sep 2026") }
  first.type("Cod, whole", "2000")
  second.type("Tusk, whole", "21")
  second.click("Save trip")
  first.click("Save trip")
  expect totals(second) == ["2,121", "1,400"]
}

test "deleting a trip that another tab has undone doesn't delete the next one" {
  (first, second) = (open_book(), open_tab("/"))
  log_trip(second, [("Landed on", "2027-02-01"), ("Tusk, whole", "77")])
  first.click("Open the trip of 1 Feb 2027")
  second.click("Undo")
  log_trip(second, [("Landed on", "2027-02-09"), ("Tusk, whole", "500")])
  first.click("Delete trip")
  expect totals(second) == ["500", "1,120", "1,400"]
}

// 3 September is 186 days after 1 March.
test "a trip that's logged on 3 September isn't slipped into the old year" {
  let_days_pass(186)
  tab = open_book()
  log_trip(tab, [("Cod, whole", "5000")])
  expect saved_book(tab) == small_book() and tab.is_visible(css("dialog"))
}

// The days are 31 August, 1 September and 3 September.
test "the form opens on today's date or on none, whichever year is shown" {
  set_time_limit(120s)
  var book = small_book()
  book.start_next_year()
  (days, today, its_year) = each(
    (183, "2027-08-31", "2026/27"),
    (184, "2027-09-01", "2027/28"),
    (186, "2027-09-03", "2027/28"),
  )
  let_days_pass(days)
  tab = open_book(book: book)
  for year in ["2025/26", "2026/27", "2027/28"] {
    tab.type("Fishing year", year)
    tab.click("Log a trip")
    expect tab.value("Landed on") == (if year == its_year { today } else { "" })
    tab.click("Cancel")
  }
}
