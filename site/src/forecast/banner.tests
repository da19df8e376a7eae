import test_tabs { css }
import ../fixture { open_book, overfished_book, small_book }
import ../rules/book { Book }
import ../rules/helpers { trip }
import ../rules/trips { Trip }

with test_tabs

fn banner_for(book: Book) -> List<Text> {
  open_book(book: book).texts(css(".banner :is(h2, .advice, .timing)"))
}

// The trips take the place of the small book's two in 2026/27.
fn with_only(trips: [Trip]) -> Book {
  var book = small_book()
  for id in [2, 3] { book.remove(id) }
  for it in trips { book.log(it) }
  book
}

// Tusk has 680 + 315 + 50 = 1,045 kg to go, at 160 kg a trip. The cod has room for 8 trips.
test "the banner names the species that ends the season, and what to lease" {
  expect banner_for(small_book()) == [
    "Tusk ends the season after 6 more trips",
    "That would leave 2,500 kg of cod uncaught. To fish out the cod in 8 more trips, lease 235 kg of tusk (11,750 kr).",
    "At a trip every 10 days, 6 more trips would take you to about 30 Apr 2027.",
  ]
}

// The cod has room for 12 trips of 667 kg, and each has 500 kg of tusk.
test "an overrun says what to lease now, and what to lease to go on" {
  expect banner_for(overfished_book()) == [
    "Tusk is already past its limits",
    "To cover what's been landed, lease 135 kg of tusk (6,750 kr). To fish out the cod in 12 more trips, lease 6,135 kg of tusk (306,750 kr) in all.",
  ]
}

test "a clean catch lasts as long as the cod, which may be past the year's end" {
  expect banner_for(with_only([trip("2026-09-01", cod: 1000), trip("2026-10-01", cod: 1000)])) == [
    "The cod lasts 8 more trips, and nothing stops you sooner",
    "There's nothing to lease.",
    "At a trip every 30 days, 8 more trips would take you past 31 August.",
  ]
}

test "the end of the cod, and a choke on the next trip, have their own words" {
  expect banner_for(with_only([trip("2026-09-01", cod: 6000)]))[0]
    == "There isn't cod left for another full trip"
  expect banner_for(with_only([trip("2026-09-01", cod: 3000, ling: 900)]))[0]
    == "Ling runs out on the next trip"
}

test "a day boat's pace is a trip a day" {
  expect banner_for(with_only([trip("2026-09-01", cod: 1000), trip("2026-09-02", cod: 1000)]))[2]
    == "At a trip a day, 8 more trips would take you to about 9 Mar 2027."
}

test "a year that has ended has no forecast" {
  tab = open_book()
  tab.type("Fishing year", "2025/26")
  expect tab.texts(css(".banner :is(h2, .advice)"))
    == ["2025/26 is over", "Every kilogram was covered, by quota, swaps or borrowing."]
}

// The spare 500 kg of cod covers 210 kg of ling, and 50 kg is borrowed.
test "a year that ended over its limits says by how much" {
  var book = small_book()
  book.log(trip("2026-04-01", ling: 300))
  tab = open_book(book: book)
  tab.type("Fishing year", "2025/26")
  expect tab.texts(css(".banner .advice")) == ["Nothing covers 40 kg of ling (4,000 kr)."]
}
