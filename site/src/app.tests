import test_tabs { css, open_tab }
import ./fixture { large_book, open_book, small_book }
import ./landings/grid_steps { cell, cod_whole }
import ./rules/book { Book }
import ./rules/helpers { trip }
import ./rules/species { Species }
import ./rules/terms { Lot, Terms, YearTerms }
import ./rules/weights { Landed }

with test_tabs

const screens = ["Landings", "Forecast", "Balances", "Limits", "Book"]

test "the first visit shows the example, in which tusk ends the season" {
  tab = open_tab("/")
  expect tab.texts(css(".banner h2")) == ["Tusk ends the season after 8 more trips"]
  tab.click("Compare the grounds →")
  expect tab.texts(css(".grounds .species-name")) == ["Tusk", "Haddock", "Ling", "Tusk"]
  tab.visit("/nowhere")
  expect tab.is_visible("Back to the landings")
}

test "every screen fits a phone" {
  tab = open_tab("/")
  tab.resize(360, 760)
  for screen in screens {
    tab.click(css("nav a", text: screen))
    expect not tab.overflows_horizontally(css("html"))
  }
}

test "every screen copes with the largest and smallest figures that can be entered" {
  set_time_limit(120s)
  var year = YearTerms { total_swap_cap: 100, swap_in_cap: 100, lot: each(0, 100_000) }
  var huge = trip("2026-10-01", "Far")
  for i, species in Species.all {
    year.set(
      species,
      if i % 2 == 0 {
        Terms { quota: 100_000_000, price: 100_000, factor: 0.25, rate: 20, swap_out_cap: 100 }
      } else {
        Terms { leased_out: 100_000_000, price: 100_000, factor: 4, rate: 0.01 }
      },
    )
    if species != :cod {
      huge.set_landed(species, Landed { gutted: 100_000_000, whole: 100_000_000 })
    }
  }

  var book = small_book()
  book.set_terms(2026, year)
  book.log(huge)
  tab = open_book(book: book)
  for screen in screens {
    tab.click(css("nav a", text: screen))
    expect tab.count(css("h1")) == 1
  }

  tab.click("Forecast")
  tab.click(css(".scenarios button", text: "Far"))
  tab.click("Record these leases")
  tab.click("Record")
  expect tab.is_visible("That's more than can be entered as a lease.") and tab.is_disabled("Undo")
}

test "random clicking and typing never breaks the page" {
  set_time_limit(240s)
  for address in ["/", "/forecast", "/limits", "/book"] {
    tab = open_book(address)
    tab.run_random_steps(50)
    tab.close()
  }
}

// Two trips a day leave time for 364 of the 365 that a forecast can have.
test "the longest forecast finds the lease of every species for the trips that fit" {
  set_time_limit(120s)
  (lot, ending) = each(
    (0, "and 367,000 kg of plaice (4,037,000 kr) in all."),
    (100_000, "and 400,000 kg of plaice (4,400,000 kr) in all."),
  )
  var year = YearTerms { total_swap_cap: 0, lot: Lot(lot) }
  for species in Species.all[1..] { year.set(species, Terms { price: 1 }) }
  var book = Book("Ör", 2026, year)
  for date in ["2027-03-01", "2027-03-01", "2027-03-02"] {
    var made = trip(date, "Near")
    for species in Species.all[1..] { made.set_landed(species, Landed { whole: 1000 }) }
    book.log(made)
  }

  warning = open_book("/forecast", book).texts(css(".banner .time-left"))[0]
  expect warning.contains("Only 364 trips fit by 31 August, not 365.")
  expect warning.ends_with(ending)
}

test "a book of 850 trips can be corrected, forecast and planned" {
  set_time_limit(120s)
  tab = open_book(book: large_book())
  expect tab.is_visible("50 trips")
  tab.click(cell(1, cod_whole))
  tab.press("7")
  tab.press("enter")
  expect tab.is_enabled("Undo")
  tab.click("Forecast")
  expect tab.count(css(".grounds tbody tr")) == 15
  tab.click("My plan")
  expect tab.texts(css(".banner .advice"))[0].starts_with("There's nothing to lease")
}
