// No trip is given a date after today, which in a test is 1 March 2027.
import json
import test_tabs { BrowserTab, css, wait }
import time
import ../fixture { early_book, open_book, saved_book }
import ../rules/helpers { trip }
import ../rules/species { Species }
import ../steps { correct_trip, delete_trip, let_time_pass, log_trip, restore_backup }
import ./grid_steps { cell, correct_cell, landed, paste_block }

with test_tabs

// The early book has just cod and tusk.
const tusk_whole = 6

fn reason(date: Str) -> Text { "A landing can't be dated {date}, which is after today." }

fn expect_toast(tab: BrowserTab, date: Str) {
  expect tab.has_text(css(".toast"), reason(date))
  tab.click("Dismiss")
}

fn warning(tab: BrowserTab) -> List<Text> { tab.texts(css(".future-trips")) }

test "a cell, the form and a paste turn down a date after today" {
  set_time_limit(120s)
  tab = open_book("/", early_book())
  for (typed, date) in [("2.8.2027", "2 Aug 2027"), ("2.3.2027", "2 Mar 2027")] {
    correct_cell(tab, 1, landed, typed)
    expect saved_book(tab) == early_book()
    expect_toast(tab, date)
  }

  log_trip(tab, [("Landed on", "2027-03-02"), ("Cod, whole", "1000")])
  expect tab.is_visible(reason("2 Mar 2027"))
  tab.click("Cancel")

  tab.click(cell(1, landed))
  paste_block(tab, "8.2.2027\n2.8.2027")
  expect_toast(tab, "2 Aug 2027")
  expect saved_book(tab) == early_book() and tab.is_disabled("Undo")

  correct_cell(tab, 1, landed, "1.3.2027")
  expect saved_book(tab) == early_book(["2027-01-01", "2027-03-01"]) and warning(tab).is_empty()
  correct_cell(tab, 1, landed, "8.2.2027")
  expect tab.has_text(
    css(".banner .time-left"),
    "Only 4 trips fit by 31 August, not 23. For just those, lease 50 kg of tusk",
  )
}

test "a backup's future trip counts and is warned of, until it's corrected" {
  set_time_limit(120s)
  tab = open_book("/book")
  backup = json.encode(early_book(["2027-01-01", "2027-08-02"]))
  restore_backup(tab, backup.bytes)
  tab.visit("/")
  expect tab.texts(css(".gauge .used"))[0] == "2,000 used of 25,300 kg"
  expect warning(tab) == [
    "A trip is dated 2 Aug 2027, which is after today. It still counts, so correct or delete it.",
  ]

  if each("grid", "form") == "grid" {
    correct_cell(tab, 1, tusk_whole, "250")
  } else {
    correct_trip(tab, "2 Aug 2027", [("Tusk, whole", "250")])
  }

  correct_cell(tab, 1, landed, "3.8.2027")
  expect_toast(tab, "3 Aug 2027")
  expect saved_book(tab).trips.values()[2] == trip("2027-08-02", "Deep", cod: 1000, tusk: 250)
  correct_cell(tab, 1, landed, "8.2.2027")
  expect saved_book(tab).trips.values()[2] == trip("2027-02-08", "Deep", cod: 1000, tusk: 250)
  expect warning(tab).is_empty()
}

test "the warning has just the shown year's future trips, and each can be deleted" {
  set_time_limit(120s)
  var book = early_book(["2027-08-02", "2027-03-01", "2027-03-02"])
  book.start_next_year()
  book.log(trip("2027-10-05", cod: 1))
  tab = open_book("/", book)
  expect warning(tab) == [
    "2 trips are dated after today, the earliest on 2 Mar 2027. They still count, so correct or delete them.",
  ]
  tab.type("Fishing year", "2025/26")
  expect warning(tab).is_empty()
  tab.type("Fishing year", "2027/28")
  expect warning(tab)[0].starts_with("A trip is dated 5 Oct 2027")
  delete_trip(tab, "5 Oct 2027")
  expect warning(tab).is_empty()
  tab.click("Undo")
  expect saved_book(tab) == book
}

test "a block can be pasted over a future trip if it leaves the date as it is" {
  tab = open_book("/", early_book(["2027-01-01", "2027-08-02"]))
  tab.click(cell(1, landed))
  paste_block(tab, "2.8.2027\tBank")
  expect saved_book(tab).trips.values()[2] == trip("2027-08-02", "Bank", cod: 1000, tusk: 200)
}

test "the form's reason is in sight, even if the form is taller than the window" {
  var book = early_book()
  for species in Species.all { book.add_species(species, 0.9, 1) }
  tab = open_book("/", book)
  tab.resize(390, 600)
  tab.click("Open the trip of 31 Jan 2027")
  tab.type("Landed on", "2027-08-02")
  tab.press("enter")
  (reason_box, dialog_box) =
    (tab.bounding_box(css("dialog [role=alert]")), tab.bounding_box(css("dialog")))
  footer = tab.bounding_box(css("dialog footer"))
  expect dialog_box.y <= reason_box.y
  expect reason_box.y + reason_box.height <= min(footer.y, dialog_box.y + dialog_box.height)
}

// The page is opened half a minute before midnight, and looks at the clock only once a minute.
test "a trip can be dated today from the first seconds of the day" {
  let_time_pass((time.parse("2027-03-01T23:59:30Z") else panic("that's a time")) - Clock.now())
  tab = open_book("/", early_book())
  wait(40s)
  if each("grid", "form") == "grid" {
    correct_cell(tab, 1, landed, "2.3.2027")
  } else {
    correct_trip(tab, "31 Jan 2027", [("Landed on", "2027-03-02")])
  }

  expect saved_book(tab) == early_book(["2027-01-01", "2027-03-02"]) and warning(tab).is_empty()
}
