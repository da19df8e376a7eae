import ./helpers { trip, two_years }
import ./terms { Terms }
import ./weights { Landed }

fn gutted_cod(date: Str, gutted: u16) -> Trip {
  var made = trip(date)
  made.set_landed(:cod, Landed { gutted, whole: 10 })
  made
}

test "each trip is charged to its own year, at that year's factor" {
  var book = two_years()
  var terms = copy book.terms(2026)
  terms.set(:cod, Terms { quota: 10_000, factor: 0.8 })
  book.set_terms(2026, terms)
  book.log(gutted_cod("2026-09-01", 840))
  book.log(gutted_cod("2026-08-31", 840))
  expect settle_all(book).map(year => year.of(:cod).used) == [1010, 1060]
}

test "what's carried over or borrowed opens the next year" {
  var book = two_years(), terms = copy book.terms(2025)
  terms.set(:ling, Terms { ..terms.of(:ling), opening: -100 })
  book.set_terms(2025, terms)
  book.log(trip("2026-03-01", cod: 10_300, ling: 850))
  years = settle_all(book)
  expect years[0].of(:ling).carried_in == -100
  expect years[1].accounts[..4].map(account => account.carried_in) == [-300, 300, 50, 150]
}

test "a typed From last year is kept past its caps, and moves only its own year and later ones" {
  var book = two_years(), terms = copy book.terms(2026)
  book.start_next_year()
  terms.set(:cod, Terms { quota: 10_000, opening: -9900 })
  terms.set(:ling, Terms { ..terms.of(:ling), opening: 5000 })
  book.set_terms(2026, terms)
  years = settle_all(book)
  expect years[0] == settle_all(two_years())[0]
  expect years[1].accounts[..4].map(account => account.carried_in) == [-9900, 300, 5000, 150]
  expect years[2].accounts[..4].map(account => account.carried_in) == [100, 300, 150, 150]
}
