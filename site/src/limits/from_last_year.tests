// From last year is what the skipper typed, and otherwise what the year before left.
import test_tabs { BrowserTab, css, open_tab }
import ../fixture { early_book, open_book }
import ../rules/terms { Terms }
import ../steps { correct_trip, restore_backup, set_limit }

with test_tabs

const cod = "Cod: From last year (kg)"
const tusk = "Tusk: From last year (kg)"

fn on_screen(tab: BrowserTab, screen: Str, selector: Str) -> List<Text> {
  tab.click(screen)
  tab.texts(css(selector))
}

fn allowances(tab: BrowserTab) -> List<Text> {
  on_screen(tab, "Landings", ".gauge .used").map(it => it.cut_text(" of ").1 else "")
}

fn expect_leases(tab: BrowserTab, for_the_cod: Str, for_those_that_fit: Str) {
  tab.click("Landings")
  expect tab.has_text(css(".banner .advice"), for_the_cod)
  expect tab.has_text(css(".banner .time-left"), "Only 6 trips fit")
  expect tab.has_text(css(".banner .time-left"), "For just those, lease {for_those_that_fit}")
}

fn last_years_statement(tab: BrowserTab) -> List<Text> {
  tab.type("Fishing year", "2025/26")
  lines = on_screen(tab, "Balances", ".statement tr")
  tab.type("Fishing year", "2026/27")
  lines
}

fn expect_nothing_carried_over(tab: BrowserTab) {
  expect allowances(tab) == ["22,000 kg", "1,000 kg"]
  expect_leases(tab, "20 more trips, lease 3,400 kg of tusk", "600 kg of tusk (30,000 kr)")
  expect on_screen(tab, "Limits", ".worked-out")
    == ["Typed. Worked out: 3,300", "Typed. Worked out: 150"]
  expect tab.value(cod) == "0" and tab.value(tusk) == "0"
  expect on_screen(tab, "Balances", ".statement tr")[2]
    == "From last year 0 Typed. Worked out: 3,300 0 Typed. Worked out: 150"
}

test "a typed 0 replaces carry-over that the boat never had, and lasts a reload and a backup" {
  set_time_limit(120s)
  tab = open_book("/", early_book())
  expect_leases(tab, "23 more trips, lease 3,850 kg of tusk", "450 kg of tusk")
  expect on_screen(tab, "Balances", ".statement tr")[2] == "From last year 3,300 150"
  last_year = last_years_statement(tab)

  for field in [cod, tusk] { set_limit(tab, field, "0") }
  expect_nothing_carried_over(tab)
  expect last_years_statement(tab) == last_year
  tab.reload()
  expect_nothing_carried_over(tab)

  tab.click("Book")
  tab.click("Save a backup")
  phone = open_tab("/book", browser: "phone")
  restore_backup(phone, tab.downloads()[0].body)
  expect_nothing_carried_over(phone)
  expect last_years_statement(phone) == last_year
}

test "correcting last year moves only the worked-out figure, which clearing brings back" {
  set_time_limit(120s)
  tab = open_book("/", early_book())
  for field in [cod, tusk] { set_limit(tab, field, "0") }
  balances = on_screen(tab, "Balances", ".statement td > span")
  tab.click("Landings")
  tab.type("Fishing year", "2025/26")
  correct_trip(tab, "1 Mar 2026", [("Cod, whole", "21500"), ("Tusk, whole", "960")])
  tab.type("Fishing year", "2026/27")
  expect on_screen(tab, "Balances", ".statement td > span") == balances and balances.size >= 30
  expect on_screen(tab, "Limits", ".worked-out")
    == ["Typed. Worked out: 500", "Typed. Worked out: 40"]

  set_limit(tab, tusk, "")
  expect tab.texts(css(".worked-out")) == ["Typed. Worked out: 500", "Worked out: 40"]
  expect allowances(tab) == ["22,000 kg", "1,040 kg"]
  expect tab.has_text(css(".banner .advice"), "20 more trips, lease 3,360 kg of tusk")
  tab.click("Undo")
  expect allowances(tab) == ["22,000 kg", "1,000 kg"]
  tab.click("Limits")
  expect tab.value(tusk) == "0"
}

test "a typed debt goes past the cap on borrowing, and the next year follows with nothing typed" {
  tab = open_book("/", early_book())
  set_limit(tab, tusk, "-500")
  set_limit(tab, tusk, "4.2")
  expect tab.has_text(css(".toast"), "{tusk} takes whole kilograms") and tab.value(tusk) == "-500"
  expect allowances(tab) == ["25,300 kg", "500 kg"]
  expect tab.texts(css(".banner h2")) == ["Tusk runs out on the next trip"]

  tab.click("Book")
  tab.click("Start 2027/28")
  expect on_screen(tab, "Limits", ".worked-out") == ["Worked out: 3,300", "Worked out: 100"]
  expect tab.value(cod) == "" and tab.value(tusk) == ""
  expect allowances(tab) == ["25,300 kg", "1,100 kg"]
}

test "a typed figure goes with its species or its year, and Undo brings it back" {
  set_time_limit(120s)
  var book = early_book(), next_year = copy book.terms(2026)
  next_year.set(:ling, Terms { opening: 70 })
  book.start_next_year()
  book.set_terms(2027, next_year)
  tab = open_book("/limits", book)
  tab.type("Fishing year", "2027/28")
  expect allowances(tab) == ["25,300 kg", "70 kg", "1,150 kg"]

  tab.click("Limits")
  tab.click("Remove ling")
  tab.click("Remove")
  expect allowances(tab) == ["25,300 kg", "1,150 kg"]
  tab.click("Undo")
  expect allowances(tab) == ["25,300 kg", "70 kg", "1,150 kg"]

  tab.click("Book")
  tab.click("Remove 2027/28")
  tab.click("Remove")
  tab.click("Start 2027/28")
  expect allowances(tab) == ["25,300 kg", "1,150 kg"]
}
