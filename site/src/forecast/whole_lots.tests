// What the page advises and records when leases come in lots.
import test_tabs { BrowserTab, css, open_tab }
import ../fixture { book_with_lot, open_book, saved_book }
import ../rules/book { Book }
import ../rules/helpers { small_year, trip }
import ../rules/species { Species }
import ../rules/terms { Direction, YearTerms }
import ../steps { enter, plan_trips, set_limit }

with test_tabs

const in_lots = "Leases are in whole lots of 500 kg."
const more_than_rounding = "What the lots leave spare would change the swaps"

fn advice(tab: BrowserTab) -> Text { tab.texts(css(".banner .advice")).join("") }

fn for_all_eight(lease: Str) -> Text {
  "That would leave 6,000 kg of cod uncaught. To fish out the cod in 8 more trips, lease {lease}."
}

fn for_those_that_fit(tab: BrowserTab) -> Text {
  tab.texts(css(".banner .time-left"))[0].cut_text("not 8. For just those, lease ").1 else ""
}

fn to_lease(tab: BrowserTab) -> List<Text> { tab.texts(css(".leases tbody td:last-child")) }

// Returns what's then under Leased in, for ling and tusk.
fn record(tab: BrowserTab, asked: Str) -> List<Text> {
  tab.click("Record these leases")
  expect tab.is_visible("Have you leased {asked}?")
  tab.click("Record")
  expect advice(tab).starts_with("There's nothing to lease") and not advice(tab).contains("lots")
  tab.click("Limits")
  ["Ling", "Tusk"].map(species => tab.value("{species}: Leased in (kg)"))
}

fn balances(tab: BrowserTab) -> List<Text> {
  tab.click("Balances")
  tab.texts(css(".statement tbody tr"))
}

// The second trip has 900 kg of tusk, which takes it 130 kg over.
fn book_over_on_tusk() -> Book {
  var book = book_with_lot()
  corrected = trip("2027-01-31", "Deep", cod: 1000, ling: 150, tusk: 900)
  book.amend(2, copy book.trips[2], corrected, corrected.date)
  book
}

test "the panel, the ground's row and the table advise whole lots" {
  tab = open_book("/", book_with_lot())
  for screen in ["Landings", "Forecast"] {
    tab.click(screen)
    expect tab.texts(css(".banner h2")) == ["Tusk ends the season after 2 more trips"]
    expect advice(tab)
      == "{for_all_eight("500 kg of ling and 1,500 kg of tusk (250,000 kr)")} {in_lots}"
    expect for_those_that_fit(tab) == "500 kg of ling and 1,000 kg of tusk (200,000 kr)."
  }

  expect tab.texts(css(".grounds tbody tr")) == [
    "Deep 2 Tusk 2 6,000 kg 500 kg ling and 1,500 kg tusk Only 6 trips fit by 31 August, not 8. 250,000 kr",
  ]
  expect to_lease(tab) == ["0", "500", "1,500 1,300 with no lot"]
  expect tab.is_visible("How the year would settle, in kilograms.")
}

test "with no lot the advice is to the kilogram, and the balances are the same" {
  tab = open_book("/", book_with_lot())
  with_lot = balances(tab)
  set_limit(tab, "Lease lot (kg)", each("", "0"))
  tab.click("Forecast")
  expect advice(tab) == for_all_eight("500 kg of ling and 1,300 kg of tusk (230,000 kr)")
  expect for_those_that_fit(tab) == "200 kg of ling and 840 kg of tusk (124,000 kr)."
  expect to_lease(tab) == ["0", "500", "1,300"]
  tab.click("Undo")
  expect to_lease(tab) == ["0", "500", "1,500 1,300 with no lot"]
  tab.click("Redo")
  expect balances(tab) == with_lot and not with_lot.is_empty()
}

test "the lots are recorded as they're shown, on top of what's already leased" {
  (typed, asked, total) = each(
    ("", "500 kg of ling and 1,500 kg of tusk (250,000 kr)", "1500"),
    ("120", "500 kg of ling and 1,500 kg of tusk (250,000 kr)", "1620"),
    ("300", "500 kg of ling and 1,000 kg of tusk (200,000 kr)", "1300"),
  )
  tab = open_book("/forecast", book_with_lot())
  set_limit(tab, "Tusk: Leased in (kg)", typed)
  tab.click("Forecast")
  expect advice(tab).ends_with("lease {asked}. {in_lots}")
  expect record(tab, asked) == ["500", total]
}

test "a plan is advised in lots, and one that needs no lease has none" {
  tab = open_book("/forecast", book_with_lot())
  plan_trips(tab, "Deep", 2)
  expect advice(tab) == "There's nothing to lease." and to_lease(tab) == ["0", "0", "0"]
  plan_trips(tab, "Deep", 4)
  expect advice(tab).ends_with("To make 4 more trips, lease 500 kg of tusk (50,000 kr). {in_lots}")
  expect to_lease(tab) == ["0", "0", "500 380 with no lot"]
  expect record(tab, "500 kg of tusk (50,000 kr)") == ["", "500"]
}

test "what's been landed is advised in lots, but the badge and Balances are exact" {
  tab = open_book("/", book_over_on_tusk())
  expect advice(tab)
    == "To cover what's been landed, lease 500 kg of tusk (50,000 kr). To fish out the cod in 8 more trips, lease 500 kg of ling and 5,000 kg of tusk (600,000 kr) in all. {in_lots}"
  expect tab.texts(css(".badge")) == ["130 kg to lease"]
  expect balances(tab).last() == "To lease 0 0 130"
}

test "the advice follows the lot that's typed" {
  tab = open_book("/forecast", book_with_lot())
  set_limit(tab, "Lease lot (kg)", "1.000")
  tab.click("Forecast")
  expect advice(tab)
    == "{for_all_eight("1,000 kg of ling and 2,000 kg of tusk (400,000 kr)")} Leases are in whole lots of 1,000 kg."
}

test "a closed year's summary gives the exact shortfall" {
  var book = Book("Lota", 2025, book_with_lot().terms(2026))
  book.start_next_year()
  book.log(trip("2026-03-01", "Deep", tusk: 1130))
  tab = open_book("/forecast", book)
  tab.type("Fishing year", "2025/26")
  expect advice(tab) == "Nothing covers 130 kg of tusk (13,000 kr)."
}

test "nothing is recorded if another tab changes the lot while the question is open" {
  (first, second) = (open_book("/forecast", book_with_lot()), open_tab("/limits"))
  first.click("Record these leases")
  enter(second, "Lease lot (kg)", "700")
  first.click("Record")
  expect first.is_visible("The book changed meanwhile, so nothing was recorded.")
  expect saved_book(first) == book_with_lot(700)
}

// Tusk is 10 kg short. The rest of its lot would go to haddock, and use the swaps that ling needs.
test "a lot that leaves another species short is advised with one of that species too" {
  var year = YearTerms { ..small_year(), total_swap_cap: 1, lot: 500 }
  for from in [Species.cod, :ling] { year.set_allowed(Direction { from, to: :haddock }, false) }
  var book = Book("Lota", 2026, year)
  book.log(trip("2027-01-01", "Deep", cod: 9000, haddock: 2100, ling: 1210, tusk: 1060))
  tab = open_book("/forecast", book)
  expect advice(tab)
    == "To cover what's been landed, lease 500 kg of ling and 500 kg of tusk. {in_lots}"
  expect to_lease(tab) == ["0", "0", "500 0 with no lot", "500 10 with no lot"]
  expect tab.has_text(css("main"), more_than_rounding)
  expect not tab.has_text(css("main"), "An earlier trip is short")
  expect record(tab, "500 kg of ling and 500 kg of tusk") == ["500", "500"]
}
