import ./helpers { day, trip, two_years }

test "the fishing year turns on the first of September" {
  expect fishing_year(day("2026-08-31")) == 2025
  expect fishing_year(day("2026-09-01")) == 2026
}

test "a trip outside the book's years is refused" {
  var book = two_years()
  expect book.log(trip("2025-08-31")) fails Refusal.outside_years(2024)
  id = book.log(trip("2027-08-31"))
  expect book.correct(id, trip("2027-09-01")) fails Refusal.outside_years(2027)
  expect book.trips.values() == [trip("2027-08-31")]
}

test "a removed trip can't be corrected, and its id isn't used again" {
  var book = two_years()
  id = book.log(trip("2026-01-05"))
  book.remove(id)
  expect book.log(trip("2026-01-06")) != id
  expect book.correct(id, trip("2026-01-05")) fails Refusal.no_such_trip
}

test "a year can be dropped only while it has no trips" {
  var book = two_years()
  id = book.log(trip("2026-09-01"))
  book.drop_last_year()
  expect book.last_year() == 2026
  book.remove(id)
  book.drop_last_year()
  book.drop_last_year()
  expect book.last_year() == 2025
}

test "a saved book reads back, unless it has a trip that no year would be charged for" {
  var book = two_years()
  book.log(trip("2026-01-05", "Jökuldjúp", cod: 900))
  saved = json.encode(book)
  expect json.try_decode<Book>(saved) == book
  expect json.try_decode<Book>(saved.replace("2026-01-05", "2019-01-05")) is none
}

test "an amendment takes just the cells that changed, and the later one wins a cell" {
  var book = two_years()
  seen = trip("2026-01-05", "Deep", cod: 900, ling: 50, tusk: 10)
  id = book.log(seen)
  book.amend(id, seen, trip("2026-09-05", "Deep", cod: 901, ling: 51, tusk: 10), day("2027-03-01"))
  book.amend(id, seen, trip("2026-01-05", "Bank", cod: 900, ling: 52), day("2027-03-01"))
  expect book.trips.values() == [trip("2026-09-05", "Bank", cod: 901, ling: 52)]
}
