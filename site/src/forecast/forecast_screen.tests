import test_tabs { BrowserTab, css, open_tab, wait }
import ../fixture { open_book, saved_book, small_book }
import ../rules/book { Book }
import ../rules/helpers { trip }
import ../rules/terms { YearTerms }
import ../rules/weights { Kg }
import ../steps { delete_trip, let_days_pass }

with test_tabs

fn headline(tab: BrowserTab) -> List<Text> { tab.texts(css(".banner h2")) }

// Tusk can take 1,045 kg more, so three trips to Deep, and eight would bring up 2,400 kg. Eight
// trips to Deep also leave 100 kg of ling. Edge's trips are too large for the 8,500 kg of cod.
test "each ground has what runs out first, when, and the lease that would finish the cod" {
  tab = open_book("/forecast")
  expect tab.texts(css(".grounds tbody tr")) == [
    "Bank 1 Cod 8 500 kg Nothing 0 kr",
    "Deep 1 Tusk 3 5,500 kg 1,355 kg tusk 67,750 kr",
    "Edge 1 Cod 0 8,500 kg Nothing 0 kr",
  ]
  deep = css(".grounds tbody tr:nth-child(2) .mix")
  expect tab.attribute(deep, "aria-label")
    == "A trip brings 1,000 kg cod, 100 kg ling and 300 kg tusk"
  expect tab.attribute(css(".grounds tbody tr:nth-child(2) .mix [data-species=tusk]"), "style")
    == "flex-grow: 300;"
}

test "picking a ground shows how its year would settle" {
  tab = open_book("/forecast")
  tab.click(css(".scenarios button", text: "Deep"))
  expect headline(tab) == ["Tusk ends the season after 3 more trips"]
  expect tab.is_visible("After 8 more trips")
  expect tab.texts(css(".leases tbody tr")) == [
    "Cod 1,000 Lasts 500 0 0 0",
    "Haddock 0 Lasts 1,900 −158 0 0",
    "Ling 100 Lasts 100 0 0 0",
    "Tusk 300 Gone on trip 3 −1,720 315 50 1,355",
  ]
}

test "recording the leases lets the boat finish its cod" {
  tab = open_book("/forecast")
  tab.click("Record these leases")
  expect tab.is_visible("Have you leased 235 kg of tusk (11,750 kr)?")
  tab.click("Cancel")
  expect tab.is_disabled("Undo")
  tab.click("Record these leases")
  tab.click("Record")
  expect headline(tab) == ["The cod lasts 8 more trips, and nothing stops you sooner"]
  expect not tab.is_visible("Record these leases")
  tab.click(css(".scenarios button", text: "Deep"))
  tab.click("Record these leases")
  tab.click("Record")
  tab.click("Limits")
  expect tab.value("Tusk: Leased in (kg)") == "1355"
}

test "two tabs can't record the same leases twice" {
  (first, second) = (open_book("/forecast"), open_tab("/forecast"))
  for tab in [first, second] { tab.click("Record these leases") }
  for tab in [first, second] { tab.click("Record") }
  expect second.is_visible("The book changed meanwhile, so nothing was recorded.")
  second.click("Limits")
  expect second.value("Tusk: Leased in (kg)") == "235"
}

// A test's clock starts on 1 March, which is 183 days before the year's last.
test "a lease isn't recorded in the next year if that begins while the question is open" {
  var book = small_book()
  book.start_next_year()
  let_days_pass(183)
  tab = open_book("/forecast", book)
  tab.click("Record these leases")
  wait(24h)
  tab.click("Record")
  expect saved_book(tab).years.map(year => year.of(:tusk).leased_in) == [0, 235, 0]
}

test "a picked ground that loses its last trip gives way to the usual mix" {
  tab = open_book("/forecast")
  tab.click(css(".scenarios button", text: "Deep"))
  tab.click("Landings")
  delete_trip(tab, "10 Sep 2026")
  tab.click("Forecast")
  expect tab.texts(css(".scenarios [aria-pressed=true]")) == ["As usual"]
  expect headline(tab) == ["The cod lasts 9 more trips, and nothing stops you sooner"]
}

test "a book without trips has nothing to forecast" {
  tab = open_book("/forecast", Book("Nýr", 2026, YearTerms {}))
  expect tab.is_visible("Log a trip first.") and headline(tab).is_empty()
}

// The cod is 100 kg over its allowance, which is borrowed.
test "a boat that's past its cod isn't told that nothing runs out" {
  var book = small_book()
  book.log(trip("2026-10-01", "Bank", cod: 8600))
  expect open_book("/forecast", book).texts(css(".grounds .species-name")) == ["Cod", "Cod", "Cod"]
}

// There's 8,500 kg of cod left, and 500 kg more can be borrowed.
test "cod runs out first on every ground, on each side of its allowance and its borrowing" {
  set_time_limit(120s)
  var book = small_book()
  book.log(trip("2026-10-01", "Edge", cod: Kg(each(7501, 8500, 8501, 9000, 9001))))
  tab = open_book("/forecast", book)
  expect tab.texts(css(".grounds .species-name")) == ["Cod", "Cod", "Cod"]
}

test "a lease has no cost if one of its species has no price, and the other leases keep theirs" {
  tab = open_tab("/limits")
  tab.type("Tusk: Lease price (kr/kg)", "0")
  tab.click("Forecast")
  expect tab.texts(css(".banner .advice"))[0].ends_with("lease 7,653 kg of tusk.")
  for (ground, lease, cost) in [
    ("Jökuldjúp", "31,800 kg ling and 1,284 kg tusk", "No price"),
    ("Flákinn", "49,001 kg haddock", "10,290,210 kr"),
  ] {
    row = tab.texts(css(".grounds tbody tr")).first_where(it => it.starts_with(ground)) else ""
    expect row.contains(" kg {lease} Only ") and row.ends_with(". {cost}")
  }
}
