// What the page says when a forecast has more trips than fit in the fishing year. A test's clock
// starts on 1 March 2027.
import random
import test_tabs { BrowserTab, css, open_tab }
import ../fixture { deep_book, early_book, open_book }
import ../rules/book { Book }
import ../rules/helpers { days_into, trip }
import ../rules/terms { Direction, Terms, YearTerms }
import ../rules/weights { Kg }
import ../steps { let_days_pass, plan_trips, set_limit }

with test_tabs

fn panel(tab: BrowserTab) -> List<Text> {
  tab.texts(css(".banner :is(h2, .advice, .time-left, .timing)"))
}

fn warning(tab: BrowserTab) -> List<Text> { tab.texts(css(".banner .time-left")) }

const no_time = "At your pace, there isn't time for the whole forecast."
const year_is_over = "The fishing year is over. No more trips fit by 31 August."

fn cannot_tell(trips: Int) -> Text {
  "The page can't yet tell whether {trips.with_noun("more trip", "more trips")} would fit by 31 August. That takes landings on two different days of this fishing year."
}

test "a lease for more trips than fit comes with the lease for those that do" {
  six_fit = "{no_time} Only 6 trips fit by 31 August, not 20. For just those, lease 600 kg of tusk (30,000 kr)."
  said: List<Text> = [
    "Tusk ends the season after 3 more trips",
    "That would leave 17,000 kg of cod uncaught. To fish out the cod in 20 more trips, lease 3,400 kg of tusk (170,000 kr).",
    six_fit,
    "At a trip every 30 days, 3 more trips would take you to about 30 May 2027.",
  ]
  tab = open_book("/", deep_book())
  expect panel(tab) == said
  tab.click("Forecast")
  expect panel(tab) == said
  tab.click(css(".scenarios button", text: "Deep"))
  expect panel(tab) == said
  expect tab.texts(css(".grounds tbody tr"))
    == ["Deep 2 Tusk 3 17,000 kg 3,400 kg tusk Only 6 trips fit by 31 August, not 20. 170,000 kr"]

  tab.click("Record these leases")
  expect tab.is_visible("Have you leased 3,400 kg of tusk (170,000 kr)?")
  expect tab.has_text(
    css("dialog"),
    "{six_fit} It's the lease for 20 more trips that will be added",
  )
  tab.click("Record")
  expect warning(tab) == ["{no_time} Only 6 trips fit by 31 August, not 20. They need no lease."]
  tab.click("Limits")
  expect tab.value("Tusk: Leased in (kg)") == "3400"
}

test "a plan is warned of its first trip that doesn't fit" {
  tab = open_book("/forecast", deep_book())
  plan_trips(tab, "Deep", 7)
  expect warning(tab) == [
    "{no_time} Only 6 trips fit by 31 August, not 7. For just those, lease 600 kg of tusk (30,000 kr).",
  ]
  plan_trips(tab, "Deep", 6)
  expect warning(tab).is_empty()
}

test "a species that's already past its limits is warned of too" {
  expect panel(open_book("/", deep_book(tusk: 300))) == [
    "Tusk is already past its limits",
    "To cover what's been landed, lease 100 kg of tusk (5,000 kr). To fish out the cod in 20 more trips, lease 4,100 kg of tusk (205,000 kr) in all.",
    "{no_time} Only 6 trips fit by 31 August, not 20. For just those, lease 1,300 kg of tusk (65,000 kr) in all.",
  ]
}

test "a species that runs out on the next trip is warned of too" {
  tab = open_book("/", deep_book(tusk: 400))
  expect panel(tab)[0] == "Tusk runs out on the next trip"
  expect warning(tab) == [
    "{no_time} Only 6 trips fit by 31 August, not 20. For just those, lease 1,200 kg of tusk (60,000 kr).",
  ]
}

test "a trip that's over on 31 August fits, and the next one doesn't" {
  dates: List<Text> = ["2026-12-01", "2027-01-31"]
  expect panel(open_book("/", deep_book(dates, cod: 5000))) == [
    "The cod lasts 3 more trips, and nothing stops you sooner",
    "There's nothing to lease.",
    "At a trip every 61 days, 3 more trips would take you to about 31 Aug 2027.",
  ]
  expect panel(open_book("/", deep_book(dates, cod: 6000)))[1..3] == [
    "That would leave 1,000 kg of cod uncaught. To fish out the cod in 4 more trips, lease 200 kg of tusk (10,000 kr).",
    "{no_time} Only 3 trips fit by 31 August, not 4. They need no lease.",
  ]
}

test "on 20 August no more trips fit" {
  let_days_pass(172)
  tab = open_book("/", deep_book())
  tab.click("Log a trip")
  expect tab.value("Landed on") == "2027-08-20"
  tab.visit("/forecast")
  expect warning(tab) == ["{no_time} No more trips fit by 31 August."]
  expect tab.texts(css(".grounds .time-left")) == ["No more trips fit by 31 August."]
}

// On 9 July there are 53 days left, at 10 days a trip. The cod has no room for a trip to Edge.
test "each ground's row goes by its own trips, whether or not they need a lease" {
  let_days_pass(130)
  expect open_book("/forecast").texts(css(".grounds tbody tr")) == [
    "Bank 1 Cod 8 500 kg Nothing Only 5 trips fit by 31 August, not 8. 0 kr",
    "Deep 1 Tusk 3 5,500 kg 1,355 kg tusk Only 5 trips fit by 31 August, not 8. 67,750 kr",
    "Edge 1 Cod 0 8,500 kg Nothing 0 kr",
  ]
}

// The days are 1 March, 31 August and 1 September.
test "without a pace it can't tell whether trips fit, until the year is over and none do" {
  set_time_limit(120s)
  (days, said, in_the_row) = each(
    (0, cannot_tell(24), List<Text>()),
    (183, cannot_tell(24), List<Text>()),
    (184, Text(year_is_over), model_count(0, 24)),
  )
  let_days_pass(days)
  tab = open_book("/", early_book(["2027-01-31"]))
  expect panel(tab)[1].ends_with("24 more trips, lease 3,850 kg of tusk (192,500 kr).")
  expect warning(tab) == [said]
  tab.click("Forecast")
  expect warning(tab) == [said] and tab.texts(css(".grounds .time-left")) == in_the_row
  expect_question(tab, true, [said])
}

// The cod is all caught, and tusk is 100 kg over.
test "a forecast of no trips is warned of only once the year is over" {
  days = each(183, 184)
  said: List<Text> = if days == 184 { [year_is_over] } else { [] }
  let_days_pass(days)
  tab = open_book("/forecast", deep_book(["2027-01-31"], cod: 1000, tusk: 100))
  expect warning(tab) == said and tab.count(css(".grounds .time-left")) == said.size
  expect_question(tab, true, said)
}

test "the question says which lease it records, if there's no warning or there are no trips" {
  (days, effect) = each((183, "That"), (184, "{year_is_over} The lease for what's been landed"))
  let_days_pass(days)
  tab = open_book("/forecast", deep_book(["2027-01-31"], cod: 1000, tusk: 100))
  tab.click("Record these leases")
  expect tab.is_visible(
    "{effect} will be added to this year's allowances. You can change it under Limits."
  )
}

test "the made-up boat has time for 16 of its 20 trips" {
  expect panel(open_tab("/"))[1..3] == [
    "That would leave 90,613 kg of cod uncaught. To fish out the cod in 20 more trips, lease 7,653 kg of tusk (535,710 kr).",
    "{no_time} Only 16 trips fit by 31 August, not 20. For just those, lease 4,909 kg of tusk (343,630 kr).",
  ]
}

// Ling and tusk are each 200 kg over, and only haddock may cover tusk. Haddock has 300 kg to spare,
// less 20 kg a trip, and ling takes from it until saithe has more. So tusk is 200 kg short after
// the fifth trip, though only 20 kg short after the sixth.
test "the lease for the trips that fit covers each of them, and not just the last" {
  var year = YearTerms { total_swap_cap: 100, swap_in_cap: 100 }
  year.set(:cod, Terms { quota: 22_000, swap_out_cap: 0 })
  year.set(:haddock, Terms { quota: 340, swap_out_cap: 100 })
  year.set(:ling, Terms { leased_out: 200 })
  year.set(:tusk, Terms { leased_out: 200, price: 50 })
  year.set(:saithe, Terms { quota: 200, swap_out_cap: 100 })
  year.set_allowed(Direction { from: :saithe, to: :tusk }, false)
  var book = Book("Djúpey", 2026, year)
  for date in ["2027-01-01", "2027-01-31"] { book.log(trip(date, "Deep", cod: 1000, haddock: 20)) }

  tab = open_book("/", book)
  expect warning(tab) == [
    "{no_time} Only 6 trips fit by 31 August, not 20. For just those, lease 200 kg of tusk (10,000 kr) in all.",
  ]
  set_limit(tab, "Tusk: Leased in (kg)", "200")
  tab.click("Forecast")
  plan_trips(tab, "Deep", 6)
  expect panel(tab)[0] == "Nothing stops you for 6 more trips"
}

// Days are counted from 1 September 2026.
const march_1 = 181
const august_31 = 364

// Counts the trips that fit, one at a time. Each takes the average gap between landings. It's none
// while there's no telling.
fn model_fitting(landings: [Int], today: Int, trips: Int) -> Int? {
  if today > august_31 { return 0 }
  (first, latest) = (landings.min() else 0, landings.max() else 0)
  if first == latest { return none }
  gaps = landings.size - 1
  start = max(latest, today)
  var fitting = 0
  while fitting < trips and start * gaps + (fitting + 1) * (latest - first) <= august_31 * gaps {
    fitting += 1
  }

  fitting
}

fn model_count(fitting: Int, trips: Int) -> List<Text> {
  match fitting {
    _ if fitting == trips => []
    0 => ["No more trips fit by 31 August."]
    1 => ["Only 1 trip fits by 31 August, not {trips}."]
    else => ["Only {fitting} trips fit by 31 August, not {trips}."]
  }
}

// What each species can still land without a lease, which is negative if it's over.
data Room { cod: Int, tusk: Int }

// Cod has no price, so a lease that includes it has no cost.
fn model_lease(trips: Int, room: Room) -> Text? {
  (cod, tusk) = (1000 * trips - room.cod, 200 * trips - room.tusk)
  match (cod > 0, tusk > 0) {
    (true, true) => "{cod.with_commas()} kg of cod and {tusk.with_commas()} kg of tusk"
    (true, false) => "{cod.with_commas()} kg of cod"
    (false, true) => "{tusk.with_commas()} kg of tusk ({(tusk * 50).with_commas()} kr)"
    (false, false) => none
  }
}

fn model_warning(landings: [Int], today: Int, trips: Int, room: Room) -> List<Text> {
  if today > august_31 { return [year_is_over] }
  fitting = model_fitting(landings, today, trips) else {
    return if model_lease(trips, room) is none { [] } else { [cannot_tell(trips)] }
  }

  in_all = if room.tusk < 0 { " in all" } else { "" }
  needs = match (fitting, model_lease(fitting, room)) {
    (0, _) => ""
    (1, some(lease)) => " For just that one, lease {lease}{in_all}."
    (1, none) => " It needs no lease."
    (_, some(lease)) => " For just those, lease {lease}{in_all}."
    (_, none) => " They need no lease."
  }

  model_count(fitting, trips).map(count => "{no_time} {count}{needs}")
}

// Each book takes a browser two seconds, so they're drawn from a few seeds. Today may be after the
// year's end, or before a landing.
test "every place that advises a lease warns just when some of its trips don't fit" {
  var rng = random.new(each(0..40))
  spread = [1, 20, 60, 120, 365][rng.below(5)]
  earliest = rng.below(366 - spread)
  landings = List.filled_by(2 + rng.below(3), _ => earliest + rng.below(spread))
  today = march_1 + rng.below(200)
  (trips, planned, tusk) = (1 + rng.below(40), 1 + rng.below(40), Kg(100 * rng.below(25)))
  expect_the_model(landings, today, trips, planned, tusk)
}

// One trip needs no lease, and neither does any with 9,000 kg of tusk.
test "on each side of the year's end, every place says what's known of the time that's left" {
  landings = each(List.filled(1, 150), [150, 150], [120, 150])
  (today, tusk) =
    each((august_31, 1000), (august_31 + 1, 1000), (august_31 + 1, 9000), (august_31 + 400, 1000))
  expect_the_model(landings, today, 20, 1, Kg(tusk))
}

fn expect_the_model(landings: [Int], today: Int, trips: Int, planned: Int, tusk: Kg) {
  dates = landings.map(it => "{days_into(2026, it)}")
  cod = Kg(1000 * (landings.size + trips))
  book = deep_book(dates, cod, tusk)
  room = Room { cod: 1000 * trips + cod * 5 / 100, tusk: Int(tusk) - 200 * landings.size }
  fitting = model_fitting(landings, today, trips) else trips
  expected = model_warning(landings, today, trips, room)

  let_days_pass(today - march_1)
  tab = open_book("/", book)
  expect warning(tab) == expected
  tab.click("Forecast")
  expect warning(tab) == expected
  expect tab.texts(css(".grounds .time-left")) == model_count(fitting, trips)
  tab.click(css(".scenarios button", text: "Deep"))
  expect warning(tab) == expected
  expect_question(tab, model_lease(trips, room) is not none, expected)

  plan_trips(tab, "Deep", planned)
  for_plan = model_warning(landings, today, planned, room)
  expect warning(tab) == for_plan
  expect_question(tab, model_lease(planned, room) is not none, for_plan)
}

fn expect_question(tab: BrowserTab, needs_lease: Bool, expected: [Text]) {
  expect tab.is_visible("Record these leases") == needs_lease
  if not needs_lease { return }
  tab.click("Record these leases")
  expect tab.has_text(css("dialog"), expected.first() else "31 August") == not expected.is_empty()
  tab.click("Cancel")
}
