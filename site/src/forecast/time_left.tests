// What the page says when a forecast has more trips than fit in the fishing year. A test's clock
// starts on 1 March 2027.
import test_tabs { BrowserTab, css, open_blank_tab, open_tab, wait }
import ../fixture { open_book }
import ../rules/book { Book }
import ../rules/helpers { trip }
import ../rules/terms { Terms, YearTerms }
import ../rules/weights { Kg }

with test_tabs

// Nothing is swapped or borrowed, and each trip lands 1,000 kg of cod and 200 kg of tusk.
fn deep_book(
  dates: [Text] = ["2027-01-01", "2027-01-31"],
  cod: Kg = 22_000,
  tusk: Kg = 1000,
) -> Book {
  var year = YearTerms { total_swap_cap: 0 }
  year.set(:cod, Terms { quota: cod })
  year.set(:tusk, Terms { quota: tusk, price: 50, borrow_cap: 0 })
  var book = Book("Djúpey", 2026, year)
  for date in dates { book.log(trip(date, "Deep", cod: 1000, tusk: 200)) }
  book
}

// The tab comes first, since its clock would count an earlier wait twice.
fn let_days_pass(days: Int) {
  _ = open_blank_tab()
  wait(24h * days)
}

fn panel(tab: BrowserTab) -> List<Text> {
  tab.texts(css(".banner :is(h2, .advice, .time-left, .timing)"))
}

fn warning(tab: BrowserTab) -> List<Text> { tab.texts(css(".banner .time-left")) }

fn plan_trips(tab: BrowserTab, count: Int) {
  tab.click("My plan")
  tab.type("Trips to Deep", "{count}")
  tab.press("enter")
}

const ends_first = "At your pace, the fishing year would end first."

test "a lease for more trips than fit comes with the lease for those that do" {
  six_fit = "{ends_first} Only 6 trips fit by 31 August, not 20. For just those, lease 600 kg of tusk (30,000 kr)."
  said: List<Text> = [
    "Tusk ends the season after 3 more trips",
    "That would leave 17,000 kg of cod uncaught. To fish out the cod in 20 more trips, lease 3,400 kg of tusk (170,000 kr).",
    six_fit,
    "At a trip every 30 days, 3 more trips would take you to about 30 May 2027.",
  ]
  tab = open_book("/", deep_book())
  expect panel(tab) == said
  tab.click("Forecast")
  expect panel(tab) == said
  tab.click(css(".scenarios button", text: "Deep"))
  expect panel(tab) == said
  expect tab.texts(css(".grounds tbody tr"))
    == ["Deep 2 Tusk 3 17,000 kg 3,400 kg tusk Only 6 trips fit by 31 August, not 20. 170,000 kr"]

  tab.click("Record these leases")
  expect tab.is_visible("Have you leased 3,400 kg of tusk (170,000 kr)?")
  expect tab.has_text(css("dialog"), six_fit)
  tab.click("Record")
  expect warning(tab) == ["{ends_first} Only 6 trips fit by 31 August, not 20. They need no lease."]
  tab.click("Limits")
  expect tab.value("Tusk: Leased in (kg)") == "3400"
}

test "a plan is warned of its first trip that doesn't fit" {
  tab = open_book("/forecast", deep_book())
  plan_trips(tab, 7)
  expect warning(tab) == [
    "{ends_first} Only 6 trips fit by 31 August, not 7. For just those, lease 600 kg of tusk (30,000 kr).",
  ]
  plan_trips(tab, 6)
  expect warning(tab).is_empty()
}

test "a species that's already past its limits is warned of too" {
  expect panel(open_book("/", deep_book(tusk: 300))) == [
    "Tusk is already past its limits",
    "To cover what's been landed, lease 100 kg of tusk (5,000 kr). To fish out the cod in 20 more trips, lease 4,100 kg of tusk (205,000 kr) in all.",
    "{ends_first} Only 6 trips fit by 31 August, not 20. For just those, lease 1,300 kg of tusk (65,000 kr) in all.",
  ]
}

test "a species that runs out on the next trip is warned of too" {
  tab = open_book("/", deep_book(tusk: 400))
  expect panel(tab)[0] == "Tusk runs out on the next trip"
  expect warning(tab) == [
    "{ends_first} Only 6 trips fit by 31 August, not 20. For just those, lease 1,200 kg of tusk (60,000 kr).",
  ]
}

test "a trip that's over on 31 August fits, and the next one doesn't" {
  dates: List<Text> = ["2026-12-01", "2027-01-31"]
  expect panel(open_book("/", deep_book(dates, cod: 5000))) == [
    "The cod lasts 3 more trips, and nothing stops you sooner",
    "There's nothing to lease.",
    "At a trip every 61 days, 3 more trips would take you to about 31 Aug 2027.",
  ]
  expect panel(open_book("/", deep_book(dates, cod: 6000)))[1..3] == [
    "That would leave 1,000 kg of cod uncaught. To fish out the cod in 4 more trips, lease 200 kg of tusk (10,000 kr).",
    "{ends_first} Only 3 trips fit by 31 August, not 4. They need no lease.",
  ]
}

test "on 20 August no more trips fit" {
  let_days_pass(172)
  tab = open_book("/", deep_book())
  tab.click("Log a trip")
  expect tab.value("Landed on") == "2027-08-20"
  tab.visit("/forecast")
  expect warning(tab) == ["{ends_first} No more trips fit by 31 August."]
  expect tab.texts(css(".grounds .time-left")) == ["No more trips fit by 31 August."]
}

test "one day's landings give no pace, and so no warning" {
  let_days_pass(each(0, 172))
  tab = open_book("/forecast", deep_book(["2027-01-31"]))
  expect panel(tab)[0] == "Tusk ends the season after 4 more trips"
  expect tab.count(css(".time-left")) == 0
}

test "the made-up boat has time for 16 of its 20 trips" {
  expect panel(open_tab("/"))[1..3] == [
    "That would leave 90,613 kg of cod uncaught. To fish out the cod in 20 more trips, lease 7,653 kg of tusk (535,710 kr).",
    "{ends_first} Only 16 trips fit by 31 August, not 20. For just those, lease 4,909 kg of tusk (343,630 kr).",
  ]
}
