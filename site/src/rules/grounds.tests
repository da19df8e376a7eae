import ./helpers { tally, trip, two_years }
import ./terms { YearTerms }
import ./weights { Landed }

fn fished() -> Book {
  var book = two_years()
  book.log(trip("2026-10-01", " kolluáll ", cod: 500, tusk: 11))
  book.log(trip("2026-02-01", "Kolluáll", cod: 1000, tusk: 100))
  book.log(trip("2026-10-05", "Flákinn", cod: 700, haddock: 300))
  book.log(trip("2026-10-09", "Flákinn"))
  book
}

test "trips are grouped by ground, whatever its case, and an empty one is left out" {
  expect known_by(fished(), 2026).map(it => (it.name, it.mix)) == [
    ("Kolluáll", Mix { trips: 2, caught: tally(cod: 1500, tusk: 111) }),
    ("Flákinn", Mix { trips: 1, caught: tally(cod: 700, haddock: 300) }),
  ]
}

test "a year doesn't know what later years caught" {
  expect known_by(fished(), 2025).map(it => it.mix.caught) == [tally(cod: 1000, tusk: 100)]
}

test "a mix counts gutted fish at its whole weight, and a trip needn't name its ground" {
  var book = two_years(), gutted = trip("2026-01-01")
  gutted.set_landed(:ling, Landed { gutted: 80 })
  book.log(gutted)
  book.set_terms(2026, YearTerms {})  // Another year's factor has no say.
  expect known_by(book, 2026).map(it => (it.name, it.mix.caught)) == [(unnamed, tally(ling: 100))]
}

test "the usual mix is this year's, or else the earlier years'" {
  var book = fished()
  book.start_next_year()
  expect usual_mix(book, 2026) == Mix { trips: 2, caught: tally(cod: 1200, haddock: 300, tusk: 11) }
  expect usual_mix(book, 2027)?.trips == 3
  expect usual_mix(two_years(), 2026) is none
}

expect Mix { trips: 2, caught: tally(cod: 1500, tusk: 111) }.over(3) == tally(cod: 2250, tusk: 167)

test "a doubled space doesn't make another ground" {
  var book = two_years()
  book.log(trip("2026-10-01", "Eldey bank", cod: 500))
  book.log(trip("2026-10-05", "Eldey  bank", cod: 700))
  expect known_by(book, 2026).map(it => (it.name, it.mix.trips)) == [("Eldey bank", 2)]
}

// A spreadsheet's cell may have a space that doesn't break.
const blanks: List<Text> = [" ", "  ", "\u{a0}", " \u{a0}", "\t"]

test "names that look alike are one ground, and other words are another" {
  (before, between, after) = (each(blanks), each(blanks), each(blanks))
  var book = two_years()
  for name in ["Út af Horni", "{before}út{between}AF Horni{after}", "Útaf Horni"] {
    book.log(trip("2026-10-01", name, cod: 500))
  }

  expect known_by(book, 2026).map(it => it.mix.trips) == [2, 1]
}
