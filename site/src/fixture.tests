// The books that the page's tests start from, and how a test opens one and reads it back.
import json { Json }
import test_tabs { BrowserTab, open_blank_tab }
import ./rules/book { Book }
import ./rules/helpers { days_into, trip }
import ./rules/species { Species }
import ./rules/terms { Lot, Terms, YearTerms }
import ./rules/trips { Trip }
import ./rules/weights { Kg, Landed }

// Its figures can be worked out by hand. The quota is worth 12,600 kg of cod, so 126 kg of that may
// be swapped into one species.
//
//                        Cod   Haddock    Ling   Tusk
//   Quota             10,000     2,000   1,000  1,000
//   Used in 2025/26    9,500     2,000   1,000  1,000
//   2026/27, Deep      1,000         0     100    300
//   2026/27, Bank      1,000       100       0     20
pub fn small_book() -> Book {
  var year = YearTerms { swap_in_cap: 1 }
  year.set(:cod, Terms { quota: 10_000, price: 400 })
  year.set(:haddock, Terms { quota: 2000, rate: 0.8, price: 200 })
  year.set(:ling, Terms { quota: 1000, rate: 0.6, factor: 0.8, price: 100 })
  year.set(:tusk, Terms { quota: 1000, rate: 0.4, factor: 0.9, price: 50 })

  var deep = trip("2026-09-10", "Deep", tusk: 300)
  deep.set_landed(:cod, Landed { gutted: 756, whole: 100 })
  deep.set_landed(:ling, Landed { gutted: 80 })

  var book = Book("Hafdís", 2025, year)
  book.start_next_year()
  book.log(trip("2026-03-01", "Edge", cod: 9500, haddock: 2000, ling: 1000, tusk: 1000))
  book.log(deep)
  book.log(trip("2026-09-20", "Bank", cod: 1000, haddock: 100, tusk: 20))
  book
}

pub fn open_book(
  address: Str = "/",
  book: Book = small_book(),
  language: Str = "en",
) -> BrowserTab {
  tab = open_blank_tab()
  tab.set_language(language)

  // Only an open page can reach this area of storage.
  tab.visit("/book")
  tab.store(:unsent, "landing-grid", "\{\"book\":{json.encode(book)},\"is_example\":false}")
  tab.visit(address)
  tab
}

data Stored { book: Book, is_example: Bool }
Stored is Json { is_saved = true }

pub fn saved_book(tab: BrowserTab) -> Book {
  text = tab.stored(:unsent, "landing-grid") else panic("nothing is saved")
  json.try_decode<Stored>(text)?.book else panic("the saved book can't be read")
}

// The small book, with a third trip that takes tusk 500 kg over. Haddock covers 315 kg of that by
// giving 158 kg, 50 kg is borrowed, and 135 kg is left to lease.
pub fn overfished_book() -> Book {
  var book = small_book()
  book.log(trip("2026-09-30", "Deep", tusk: 1180))
  book
}

const deep_dates: List<Text> = ["2027-01-01", "2027-01-31"]

// Nothing is swapped, and no tusk is borrowed. `cod` and `tusk` are the quotas, and the trip on
// each of the `dates` lands 1,000 kg of cod and 200 kg of tusk.
pub fn deep_book(
  dates: [Text] = deep_dates,
  cod: Kg = 22_000,
  tusk: Kg = 1000,
  is_early: Bool = false,
) -> Book {
  var year = YearTerms { total_swap_cap: 0 }
  year.set(:cod, Terms { quota: cod })
  year.set(:tusk, Terms { quota: tusk, price: 50, borrow_cap: 0 })
  var book = Book("Djúpey", if is_early { 2025 } else { 2026 }, year)
  if is_early {
    book.start_next_year()
    book.log(trip("2026-03-01", "Deep", cod: 1000, tusk: 50))
  }

  for date in dates { book.log(trip(date, "Deep", cod: 1000, tusk: 200)) }
  book
}

// The deep book, started a year early with one old trip to teach the forecast. That leaves 3,300 kg
// of cod and 150 kg of tusk to carry over.
pub fn early_book(dates: [Text] = deep_dates) -> Book { deep_book(dates, is_early: true) }

// The boat whose broker leases in lots. Nothing is swapped or borrowed, and the cod has room for 8
// more trips, of which 6 fit. The 8 would leave ling 500 kg short, and tusk 1,300 kg.
pub fn book_with_lot(lot: Lot = 500) -> Book {
  var year = YearTerms { total_swap_cap: 0, lot }
  year.set(:cod, Terms { quota: 10_000, borrow_cap: 0 })
  year.set(:ling, Terms { quota: 1000, price: 200, borrow_cap: 0 })
  year.set(:tusk, Terms { quota: 1000, price: 100, borrow_cap: 0 })
  var book = Book("Lota", 2026, year)
  for date in ["2027-01-01", "2027-01-31"] {
    book.log(trip(date, "Deep", cod: 1000, ling: 150, tusk: 230))
  }

  book
}

// A day boat's five years, with 200 trips in each, 15 grounds and 8 species.
pub fn large_book() -> Book {
  var year = YearTerms {}
  for i, species in Species.all[..8] {
    year.set(species, Terms { quota: if i == 0 { 700_000 } else { 30_000 }, price: 100 })
  }

  var book = Book("Dagur", 2022, year)
  for _ in 0..4 { book.start_next_year() }
  for number in 0..850 {
    date = days_into(2022 + number / 200, number % 200)
    var made = Trip { date, ground: "Ground {number % 15}" }
    for i, species in Species.all[..8] {
      gutted = if i == 0 { 2800 + number % 15 * 20 } else { (number % 15 * (i + 3) * 37) % 260 }
      made.set_landed(species, Landed { gutted })
    }

    book.log(made)
  }

  book
}
