import random
import test_tabs { BrowserTab, css, open_tab }
import ../fixture { early_book, open_book, saved_book }
import ../landings/grid_steps { cell, open_cell }
import ../rules/species { Species }
import ../rules/terms { Terms }
import ../steps { enter, log_trip }

with test_tabs

fn begin_adding(tab: BrowserTab, species: Str) {
  tab.click("Add a species")
  tab.click(species)
}

fn submit(tab: BrowserTab, factor: Str, rate: Str) {
  tab.type("Gutting factor", factor)
  tab.type("Cod equivalent", rate)
  tab.click("Add")
}

fn is_blank(tab: BrowserTab) -> Bool {
  tab.value("Gutting factor") == "" and tab.value("Cod equivalent") == ""
}

fn reasons(tab: BrowserTab) -> List<Text> { tab.texts(css("dialog [role=alert]")) }

const factor_takes = "Gutting factor takes a number from 0.25 to 4, with up to 3 decimals."
const rate_takes = "Cod equivalent takes a number from 0.01 to 20, with up to 2 decimals."

test "Greenland halibut is added only with a factor and a cod equivalent of its own" {
  set_time_limit(120s)
  tab = open_book("/limits", early_book())
  begin_adding(tab, "Greenland halibut")
  expect saved_book(tab) == early_book() and is_blank(tab)
  tab.click("Cancel")
  begin_adding(tab, "Greenland halibut")
  submit(tab, "0,92", "")
  expect reasons(tab) == [rate_takes]
  submit(tab, "92", "2,35")
  expect reasons(tab) == [factor_takes] and saved_book(tab) == early_book()

  submit(tab, "0,92", "2,35")
  for year in ["2025/26", "2026/27"] {
    tab.type("Fishing year", year)
    expect tab.value("Greenland halibut: Gutting factor") == "0.920"
    expect tab.value("Greenland halibut: Cod equivalent") == "2.35"
  }

  tab.click("Undo")
  expect saved_book(tab) == early_book() and tab.is_disabled("Undo")
  tab.click("Redo")
  tab.click("Remove Greenland halibut")
  tab.click("Remove")
  begin_adding(tab, "Greenland halibut")
  expect is_blank(tab)

  submit(tab, "0,92", "2,35")
  tab.click("Landings")
  log_trip(tab, [("Greenland halibut, gutted", "920")])
  expect tab.texts(css(".gauge .used"))[2] == "1,000 used of 0 kg"
}

// Ling is in the book to begin with, so it's removed and added again.
test "whichever species comes into the book has just its typed figures, in every year" {
  set_time_limit(120s)
  var rng = random.new(1), book = early_book(), first = copy book.terms(2025)
  first.set(:ling, Terms { quota: 900, opening: 70, factor: 0.8, rate: 0.6 })
  book.set_terms(2025, first)
  book.start_next_year()
  tab = open_book("/limits", book)
  tab.click("Remove ling")
  tab.click("Remove")
  for species in Species.all.filter(it => it != :cod and it != :tusk) {
    (factor, rate) = (rng.between(250, 4000), rng.between(1, 2000))
    before = saved_book(tab)
    begin_adding(tab, species.label)
    expect saved_book(tab) == before and is_blank(tab)
    submit(
      tab,
      "{factor / 1000},{(factor % 1000).zero_pad(3)}",
      " {rate / 100}.{(rate % 100).zero_pad(2)} ",
    )
    for index, year in saved_book(tab).years {
      terms = year.of(species)
      expect terms.factor.units == factor and terms.rate.units == rate
      expect terms == Terms { factor: terms.factor, rate: terms.rate }
      expect Species.all.all(it => it == species or year.of(it) == before.years[index].of(it))
    }
  }
}

// Each place where a weight is typed.
type Place = new_trip | old_trip | cell

test "a weight that's being typed doesn't bring back a species that another tab has removed" {
  set_time_limit(120s)
  var book = early_book(), year = copy book.terms(2026)
  year.set(:plaice, Terms { factor: 0.92 })
  book.set_terms(2026, year)
  (late, other) = (open_book("/", book), open_tab("/limits"))
  place = each(Place.all)
  match place {
    :new_trip => late.click("Log a trip")
    :old_trip => late.click("Open the trip of 31 Jan 2027")
    :cell => late.double_click(cell(1, 7))
  }

  late.type(if place == :cell { open_cell() } else { "Plaice, gutted" }, "920")
  other.click("Remove plaice")
  other.click("Remove")
  if place == :cell { late.press("enter") } else { late.click("Save trip") }
  expect saved_book(other) == early_book()
  if place != :cell {
    expect reasons(late) == ["Plaice is no longer in the book. Add it under Limits first."]
  }
}

test "a species that two tabs add keeps its quota, and has the later one's figures" {
  (late, other) = (open_book("/limits", early_book()), open_tab("/limits"))
  for tab in [late, other] { begin_adding(tab, "Plaice") }
  submit(other, "0.9", "1.1")
  enter(other, "Plaice: Quota (kg)", "700")
  submit(late, "0.92", "1.2")
  expect saved_book(other).terms(2026).of(:plaice) == Terms { quota: 700, factor: 0.92, rate: 1.2 }
}

test "a species that's removed and added again has lost its quota, but not its swap directions" {
  tab = open_tab("/limits")
  begin_adding(tab, "Saithe")
  submit(tab, "0.84", "0.7")
  tab.type("Saithe: Quota (kg)", "900")
  tab.click("Saithe may cover tusk")
  expect saved_book(tab).terms(2026).of(:saithe).quota == 900
  tab.click("Remove saithe")
  tab.click("Remove")

  begin_adding(tab, "Saithe")
  submit(tab, "0.84", "0.7")
  expect tab.value("Saithe: Quota (kg)") == ""
  expect not tab.is_checked("Saithe may cover tusk") and tab.is_checked("Saithe may cover ling")
}
