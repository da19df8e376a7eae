// Advice has to hold on every trip of a forecast. An earlier trip can be short of more than the
// last, because the species with the most to spare changes as they're caught.
import test_tabs { BrowserTab, css }
import ../fixture { open_book }
import ../rules/book { Book }
import ../rules/helpers { trip }
import ../rules/terms { Direction, Terms, YearTerms }
import ../rules/weights { Kg }

with test_tabs

// Only haddock may cover tusk, and ling takes from haddock until saithe has more to spare.
fn contested_year(cod: Kg, haddock: Kg, saithe: Kg) -> YearTerms {
  var year = YearTerms { total_swap_cap: 100, swap_in_cap: 100 }
  year.set(:cod, Terms { quota: cod, swap_out_cap: 0 })
  year.set(:haddock, Terms { quota: haddock, swap_out_cap: 100 })
  year.set(:tusk, Terms { price: 50 })
  year.set(:saithe, Terms { quota: saithe, swap_out_cap: 100 })
  year.set_allowed(Direction { from: :saithe, to: :tusk }, false)
  year
}

// Ling and tusk are each `over` their allowances, and a trip to Deep takes `each_trip` of haddock.
fn contested_book(year: YearTerms, over: Kg, each_trip: Kg) -> Book {
  var book = Book("Djúpey", 2026, year)
  book.log(trip("2027-02-26", "Edge", ling: over, tusk: over))
  book.log(trip("2027-02-27", "Deep", cod: 1000, haddock: each_trip))
  book
}

fn open_deep(book: Book) -> BrowserTab {
  tab = open_book("/forecast", book)
  tab.click(css(".scenarios button", text: "Deep"))
  tab
}

fn record_leases(tab: BrowserTab) {
  tab.click("Record these leases")
  tab.click("Record")
}

// Tusk is 100 kg short now, 200 kg after the fifth trip, and 20 kg after the sixth.
test "the lease that's advised for fishing out the cod lets the boat do so" {
  tab = open_deep(contested_book(contested_year(7000, 320, 200), 200, 20))
  expect tab.texts(css(".banner .advice")) == [
    "To cover what's been landed, lease 100 kg of tusk (5,000 kr). To fish out the cod in 6 more trips, lease 200 kg of tusk (10,000 kr) in all.",
  ]
  record_leases(tab)
  expect tab.texts(css(".banner h2"))
    == ["The cod lasts 6 more trips, and nothing stops you sooner"]
}

// One trip to each ground ends with nothing to lease, but tusk is short halfway through.
test "a plan with no lease isn't one that stops the boat on the way" {
  var year = contested_year(8000, 600, 300)
  year.set(:tusk, Terms { quota: 100, swap_out_cap: 100, borrow_cap: 0 })
  var book = Book("Djúpey", 2026, year)
  book.log(trip("2027-02-26", "Deep", cod: 1000, ling: 20, tusk: 180))
  book.log(trip("2027-02-27", "Edge", cod: 1000, haddock: 160, ling: 120))
  tab = open_book("/forecast", book)
  tab.click("My plan")
  expect tab.texts(css(".banner .advice")) == ["There's nothing to lease."]
}
