// No trip is given a date after today, which in a test is 1 March 2027.
import json
import test_tabs { BrowserTab, css }
import ../fixture { early_book, open_book, saved_book }
import ../rules/helpers { trip }

with test_tabs

// The first row is the latest trip. Its date is in column 1, and its whole tusk in column 6.
fn cell(column: Int) -> Text {
  css(".trip-grid tr[aria-rowindex='2'] > :nth-child({column})")
}

fn enter(tab: BrowserTab, column: Int, text: Str) {
  tab.double_click(cell(column))
  tab.type(css(".trip-grid input"), text)
  tab.press("enter")
}

fn reason(date: Str) -> Text { "A landing can't be dated {date}, which is after today." }

fn expect_toast(tab: BrowserTab, date: Str) {
  expect tab.has_text(css(".toast"), reason(date))
  tab.click("Dismiss")
}

fn warning(tab: BrowserTab) -> List<Text> { tab.texts(css(".future-trips")) }

test "a cell, the form and a paste turn down a date after today" {
  set_time_limit(120s)
  tab = open_book("/", early_book())
  for (typed, date) in [("2.8.2027", "2 Aug 2027"), ("2.3.2027", "2 Mar 2027")] {
    enter(tab, 1, typed)
    expect saved_book(tab) == early_book()
    expect_toast(tab, date)
  }

  tab.click("Log a trip")
  tab.type("Landed on", "2027-03-02")
  tab.type("Cod, whole", "1000")
  tab.click("Save trip")
  expect tab.is_visible(reason("2 Mar 2027"))
  tab.click("Cancel")

  tab.click(cell(1))
  tab.paste(css("[role=grid]"), "8.2.2027\n2.8.2027")
  expect_toast(tab, "2 Aug 2027")
  expect saved_book(tab) == early_book() and tab.is_disabled("Undo")

  enter(tab, 1, "1.3.2027")
  expect saved_book(tab) == early_book(["2027-01-01", "2027-03-01"]) and warning(tab).is_empty()
  enter(tab, 1, "8.2.2027")
  expect tab.has_text(
    css(".banner .time-left"),
    "Only 4 trips fit by 31 August, not 23. For just those, lease 50 kg of tusk",
  )
}

test "a backup's future trip counts and is warned of, until it's corrected" {
  set_time_limit(120s)
  tab = open_book("/book")
  backup = json.encode(early_book(["2027-01-01", "2027-08-02"]))
  tab.add_file("backup.json", "application/json", backup.bytes)
  tab.type(css("input[type=file]"), "backup.json")
  tab.click("Replace")
  tab.visit("/")
  expect tab.texts(css(".gauge .used"))[0] == "2,000 used of 25,300 kg"
  expect warning(tab) == [
    "A trip is dated 2 Aug 2027, which is after today. It still counts, so correct or delete it.",
  ]

  if each("grid", "form") == "grid" {
    enter(tab, 6, "250")
  } else {
    tab.click("Open the trip of 2 Aug 2027")
    tab.type("Tusk, whole", "250")
    tab.click("Save trip")
  }

  enter(tab, 1, "3.8.2027")
  expect_toast(tab, "3 Aug 2027")
  expect saved_book(tab).trips.values()[2] == trip("2027-08-02", "Deep", cod: 1000, tusk: 250)
  enter(tab, 1, "8.2.2027")
  expect saved_book(tab).trips.values()[2] == trip("2027-02-08", "Deep", cod: 1000, tusk: 250)
  expect warning(tab).is_empty()
}
