import test_tabs { open_tab }
import ../fixture { early_book, open_book, saved_book }
import ../rules/helpers { trip }
import ../steps { choose_backup, restore_backup }

with test_tabs

test "a backup moves the book to another browser" {
  tab = open_book("/book")
  tab.click("Save a backup")
  backup = tab.downloads()[0]
  expect backup.name == "landing-grid-2027-03-01.json"

  phone = open_tab("/book", browser: "phone")
  choose_backup(phone, backup.body)
  expect phone.is_visible("The backup has 3 trips, and your book has 40.")
  phone.click("Cancel")
  expect phone.value("Name") == "Sæborg SH 88" and phone.is_visible("Start my own book")
  restore_backup(phone, backup.body)
  (moved, original) = (saved_book(phone), saved_book(tab))
  expect (moved.boat, moved.first_year) == (original.boat, original.first_year)
  expect moved.years == original.years
  expect moved.trips.values() == original.trips.values()
  expect not phone.is_visible("Start my own book")
}

test "a file that isn't a sound book changes nothing" {
  tab = open_book("/book")
  tab.click("Save a backup")
  sound = tab.downloads()[0].text()
  for damaged in [
    "",
    "\{}",
    sound.replace("756", "-756"),
    sound.replace("2026-09-10", "2036-09-10"),
  ] {
    choose_backup(tab, damaged.bytes)
    expect tab.is_visible("That file isn't a Landing Grid backup, or it's damaged.")
    tab.click("Dismiss")
  }

  expect tab.is_disabled("Undo")
}

test "the CSV has each landing once, with its conversion" {
  tab = open_book("/book")
  tab.click("Landings as CSV")
  lines = tab.downloads()[0].text().lines().map(line => Text(line))
  expect lines.size == 11
  expect lines[1] == "2025/26,2026-03-01,Edge,Cod,0,0.840,9500,9500,1"
  expect lines[5..8] == [
    "2026/27,2026-09-10,Deep,Cod,756,0.840,100,1000,1",
    "2026/27,2026-09-10,Deep,Ling,80,0.800,0,100,1",
    "2026/27,2026-09-10,Deep,Tusk,0,0.900,300,300,1",
  ]
}

test "the CSV numbers each day's trips from 1, leaving out one without weights" {
  var book = early_book(["2027-01-31"])
  book.log(trip("2027-01-01", "Deep", cod: 1))
  book.log(trip("2027-01-31", "Deep"))
  book.log(trip("2027-01-31", "Bank", cod: 2))
  tab = open_book("/book", book)
  tab.click("Landings as CSV")
  lines = tab.downloads()[0].text().lines().map(line => Text(line))
  expect lines[0].ends_with(",Quota used kg,Trip")
  expect lines[3..] == [
    "2026/27,2027-01-01,Deep,Cod,0,0.840,1,1,1",
    "2026/27,2027-01-31,Deep,Cod,0,0.840,1000,1000,1",
    "2026/27,2027-01-31,Deep,Tusk,0,0.840,200,200,1",
    "2026/27,2027-01-31,Bank,Cod,0,0.840,2,2,2",
  ]
}
