// What the tests of the rules share.
import time { Date }
import ./accounts { settle }
import ./book { Book }
import ./forecast { Season }
import ./grounds { Mix }
import ./species { Species, Tally }
import ./terms { Terms, YearTerms }
import ./trips { Trip }
import ./weights { Kg, Landed }

pub fn tally(cod: Int = 0, haddock: Int = 0, ling: Int = 0, tusk: Int = 0) -> Tally {
  Tally.by(species => [cod, haddock, ling, tusk].get(Int(species)) else 0)
}

pub fn each_trip(cod: Int = 0, haddock: Int = 0, ling: Int = 0, tusk: Int = 0) -> Mix {
  Mix { trips: 1, caught: tally(cod, haddock, ling, tusk) }
}

// The quota is worth 10,000 + 1,600 + 600 + 400 = 12,600 kg of cod.
pub fn small_year() -> YearTerms {
  var year = YearTerms { total_swap_cap: 100, swap_in_cap: 100 }
  year.set(:cod, Terms { quota: 10_000 })
  year.set(:haddock, Terms { quota: 2000, rate: 0.8 })
  year.set(:ling, Terms { quota: 1000, rate: 0.6, factor: 0.8 })
  year.set(:tusk, Terms { quota: 1000, rate: 0.4, factor: 0.9 })
  year
}

pub fn day(text: Str) -> Date { Date.parse(text) else panic("that isn't a date") }

// The date that's so many days after a fishing year's first.
pub fn days_into(year: Int, days: Int) -> Date {
  day("{year}-09-01").plus_days(days) else panic("that isn't a date")
}

// A trip whose fish were all landed whole.
pub fn trip(
  date: Str,
  ground: Str = "",
  cod: Kg = 0,
  haddock: Kg = 0,
  ling: Kg = 0,
  tusk: Kg = 0,
) -> Trip {
  var made = Trip { date: day(date), ground }
  for i, whole in [cod, haddock, ling, tusk] { made.set_landed(Species.all[i], Landed { whole }) }
  made
}

// A book for 2025/26 and 2026/27.
pub fn two_years() -> Book {
  var book = Book("Sæborg", 2025, small_year())
  book.start_next_year()
  book
}

// Nothing can be swapped, so each species has its quota and the 5% that it may borrow.
pub fn season_without_swaps(used: Tally) -> Season {
  terms = YearTerms { ..small_year(), total_swap_cap: 0 }
  Season { terms, now: settle(terms, tally(), used) }
}
