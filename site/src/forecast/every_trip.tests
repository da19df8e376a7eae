// Advice has to hold on every trip of a forecast. An earlier trip can be short of more than the
// last, because the species with the most to spare changes as they're caught.
import random
import test_tabs { BrowserTab, css }
import ../fixture { open_book, saved_book }
import ../rules/book { Book }
import ../rules/helpers { trip }
import ../rules/species { Species }
import ../rules/terms { Direction, Terms, YearTerms }
import ../rules/weights { Kg }
import ../wording { listed }

with test_tabs

// Only haddock may cover tusk, and ling takes from haddock until saithe has more to spare.
fn contested_year(cod: Kg, haddock: Kg, saithe: Kg) -> YearTerms {
  var year = YearTerms { total_swap_cap: 100, swap_in_cap: 100 }
  year.set(:cod, Terms { quota: cod, swap_out_cap: 0 })
  year.set(:haddock, Terms { quota: haddock, swap_out_cap: 100, price: 50 })
  year.set(:ling, Terms { price: 50 })
  year.set(:tusk, Terms { price: 50 })
  year.set(:saithe, Terms { quota: saithe, swap_out_cap: 100 })
  year.set_allowed(Direction { from: :saithe, to: :tusk }, false)
  year
}

// Ling and tusk are each `over` their allowances, and a trip to Deep takes `each_trip` of haddock.
fn contested_book(year: YearTerms, over: Kg, each_trip: Kg) -> Book {
  var book = Book("Djúpey", 2026, year)
  book.log(trip("2027-02-26", "Edge", ling: over, tusk: over))
  book.log(trip("2027-02-27", "Deep", cod: 1000, haddock: each_trip))
  book
}

fn open_deep(book: Book) -> BrowserTab {
  tab = open_book("/forecast", book)
  tab.click(css(".scenarios button", text: "Deep"))
  tab
}

fn record_leases(tab: BrowserTab) {
  tab.click("Record these leases")
  tab.click("Record")
}

// Tusk is 100 kg short now, 200 kg after the fifth trip, and 20 kg after the sixth.
test "the lease that's advised for fishing out the cod lets the boat do so" {
  tab = open_deep(contested_book(contested_year(7000, 320, 200), 200, 20))
  expect tab.texts(css(".banner .advice")) == [
    "To cover what's been landed, lease 100 kg of tusk (5,000 kr). To fish out the cod in 6 more trips, lease 200 kg of tusk (10,000 kr) in all.",
  ]
  expect tab.has_text(css("main"), "An earlier trip is short of more than the last")
  record_leases(tab)
  expect not tab.has_text(css("main"), "An earlier trip is short of more than the last")
  expect tab.texts(css(".banner h2"))
    == ["The cod lasts 6 more trips, and nothing stops you sooner"]
}

// One trip to each ground ends with nothing to lease, but tusk is short halfway through.
test "a plan with no lease isn't one that stops the boat on the way" {
  var year = contested_year(8000, 600, 300)
  year.set(:tusk, Terms { quota: 100, swap_out_cap: 100, borrow_cap: 0 })
  var book = Book("Djúpey", 2026, year)
  book.log(trip("2027-02-26", "Deep", cod: 1000, ling: 20, tusk: 180))
  book.log(trip("2027-02-27", "Edge", cod: 1000, haddock: 160, ling: 120))
  tab = open_book("/forecast", book)
  tab.click("My plan")
  expect tab.texts(css(".banner .advice")) == ["There's nothing to lease."]
}

test "every place advises the same lease, and nothing stops the boat once it's recorded" {
  set_time_limit(120s)
  var rng = random.new(each(0..8))
  (over, each_trip, trips) = (100 + rng.below(100), 10 + rng.below(20), 4 + rng.below(8))
  haddock = over + each_trip * (2 + rng.below(trips))
  year = contested_year(Kg(1000 * (trips + 1)), Kg(haddock), Kg(over - rng.below(20)))
  tab = open_deep(contested_book(year, Kg(over), Kg(each_trip)))
  advice = tab.texts(css(".banner .advice"))[0]
  row = tab.texts(css(".grounds tbody tr")).first_where(it => it.starts_with("Deep")) else ""
  column = tab.texts(css(".leases tbody strong"))
  record_leases(tab)
  expect tab.texts(css(".banner h2"))
    == ["The cod lasts {trips} more trips, and nothing stops you sooner"]

  terms = copy saved_book(tab).terms(2026)
  leases = Species.all[..5].map(species => (species.name, terms.of(species).leased_in))
  short = leases.filter(((_, kg)) => kg > 0)
  cost = "{(50 * leases.sum(((_, kg)) => Int(kg))).with_commas()} kr"
  in_all = if advice.starts_with("To cover what's been landed") { " in all" } else { "" }
  amounts = listed(short.map(((name, kg)) => "{kg} kg of {name}"))
  expect advice.ends_with("{trips} more trips, lease {amounts} ({cost}){in_all}.")
  expect row.ends_with(" {listed(short.map(((name, kg)) => "{kg} kg {name}"))} {cost}")
  expect column == leases.map(((_, kg)) => "{kg}")
}
