// Each screen has to go by the year that's shown. The other tests' years are too alike to tell.
import test_tabs { css }
import ./fixture { open_book }
import ./landings/grid_steps { trip_rows }
import ./rules/book { Book }
import ./rules/helpers { trip }
import ./rules/terms { Terms, YearTerms }
import ./rules/weights { Factor, Landed }

with test_tabs

fn year_with(factor: Factor) -> YearTerms {
  var year = YearTerms { total_swap_cap: 0 }
  year.set(:cod, Terms { quota: 22_000, factor, carry_cap: 0 })
  year
}

// Each trip lands 400 kg of gutted cod, which counts for 500, 1,000 and 800 kg in the three years.
fn three_years() -> Book {
  var book = Book("Þrenna", 2025, year_with(0.8))
  for (year, terms) in [(2026, year_with(0.4)), (2027, year_with(2))] {
    book.start_next_year()
    book.set_terms(year, terms)
  }

  for (date, ground) in [
    ("2027-09-01", "Late"),
    ("2027-01-31", "Deep"),
    ("2026-08-31", "Early"),
    ("2027-01-01", "Deep"),
  ] {
    var made = trip(date, ground)
    made.set_landed(:cod, Landed { gutted: 400 })
    book.log(made)
  }

  book
}

test "the grid converts at the factor of the year that's shown" {
  tab = open_book("/", three_years())
  expect trip_rows(tab)
    == ["31 Jan 2027 Deep 400 ÷ 0.4 = 1,000 1,000", "1 Jan 2027 Deep 400 ÷ 0.4 = 1,000 1,000"]
  tab.type("Fishing year", "2027/28")
  expect trip_rows(tab) == ["1 Sep 2027 Late 400 × 2 = 800 800"]
}

test "each year's statement adds up to what that year is charged" {
  tab = open_book("/balances", three_years())
  for (year, gutted, added, used) in [
    ("2025/26", "−400", "−100", "−500"),
    ("2026/27", "−800", "−1,200", "−2,000"),
    ("2027/28", "−400", "−400", "−800"),
  ] {
    tab.type("Fishing year", year)
    expect tab.texts(css(".statement tr"))[6..9]
      == ["Landed gutted {gutted}", "Added for gutting {added}", "Quota used {used}"]
  }
}

test "the CSV converts each landing at its own year's factor" {
  tab = open_book("/book", three_years())
  tab.click("Landings as CSV")
  expect tab.downloads()[0].text().lines()[1..] == [
    "2025/26,2026-08-31,Early,Cod,400,0.800,0,500,1",
    "2026/27,2027-01-01,Deep,Cod,400,0.400,0,1000,1",
    "2026/27,2027-01-31,Deep,Cod,400,0.400,0,1000,1",
    "2027/28,2027-09-01,Late,Cod,400,2.000,0,800,1",
  ]
}

test "a forecast leaves out later years, and its pace a trip that has no weights" {
  var book = three_years()
  book.log(trip("2027-02-02", "Deep"))
  tab = open_book("/forecast", book)
  expect tab.texts(css(".scenarios button")) == ["As usual", "Deep", "Early", "My plan"]
  expect tab.texts(css(".banner h2"))
    == ["The cod lasts 20 more trips, and nothing stops you sooner"]
  expect tab.has_text(css(".banner .time-left"), "Only 6 trips fit by 31 August, not 20.")
}

test "a year that hasn't begun has until its own 31 August" {
  var book = three_years()
  book.log(trip("2027-10-01", "Late", cod: 800))
  tab = open_book("/forecast", book)
  tab.type("Fishing year", "2027/28")
  expect tab.has_text(css(".banner .time-left"), "Only 11 trips fit by 31 August, not 25.")
}
