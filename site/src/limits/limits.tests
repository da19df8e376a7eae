import random
import test_tabs { BrowserTab, css }
import ../fixture { open_book, overfished_book, saved_book }
import ../rules/book { Book }
import ../rules/terms { Terms }
import ../steps { correct_trip, enter, set_limit }
import ./terms_tables { Entry }

with test_tabs

fn on_landings(tab: BrowserTab, selector: Str) -> List<Text> {
  tab.click("Landings")
  texts = tab.texts(css(selector))
  tab.click("Limits")
  texts
}

test "each field sets its own figure, for one species in one year" {
  tab = open_book("/limits")
  before = saved_book(tab)
  enter(tab, "Ling: Quota (kg)", "1,100")
  enter(tab, "Ling: Leased in (kg)", "20")
  enter(tab, "Ling: Leased out (kg)", "30")
  enter(tab, "Ling: Lease price (kr/kg)", "140")
  enter(tab, "Ling: Gutting factor", "1.25")
  enter(tab, "Ling: Cod equivalent", "0.66")
  enter(tab, "Ling: Swap out (%)", "7")
  enter(tab, "Ling: Carry over (%)", "8.5")
  enter(tab, "Ling: Borrow (%)", "9")
  after = saved_book(tab)
  expect after.terms(2026).of(:ling) == Terms {
    quota: 1100,
    leased_in: 20,
    leased_out: 30,
    price: 140,
    factor: 1.25,
    rate: 0.66,
    swap_out_cap: 7,
    carry_cap: 8.5,
    borrow_cap: 9,
  }

  expect after.terms(2025) == before.terms(2025)
  expect after.terms(2026).of(:tusk) == before.terms(2026).of(:tusk)
  expect on_landings(tab, ".gauge .used")[2] == "100 used of 1,090 kg"
  expect on_landings(tab, ".trip-grid small") == ["÷ 0.84 = 900", "× 1.25 = 100"]
}

test "a factor with three decimals is read as a decimal" {
  tab = open_book("/limits")
  enter(tab, "Cod: Gutting factor", "1.125")
  expect saved_book(tab).terms(2026).of(:cod).factor == 1.125
}

test "a figure that makes no sense isn't saved, and a blank weight is zero" {
  tab = open_book("/limits")
  before = saved_book(tab)
  enter(tab, "Cod: Gutting factor", "0")
  enter(tab, "Cod: Quota (kg)", "a lot")
  enter(tab, "Cod: Cod equivalent", "")
  enter(tab, "Cod: Carry over (%)", "101")
  enter(tab, "Cod: Leased in (kg)", "-1")
  expect saved_book(tab) == before
  enter(tab, "Cod: Quota (kg)", "")
  expect saved_book(tab).terms(2026).of(:cod).quota == 0
}

test "the first year's From last year runs on into the next" {
  tab = open_book("/limits")
  tab.type("Fishing year", "2025/26")
  enter(tab, "Cod: From last year (kg)", "-200")
  tab.type("Fishing year", "2026/27")
  expect tab.texts(css(".worked-out")) == ["300", "0", "0", "0"].map(it => "Worked out: {it}")
}

test "the swaps follow the directions and the caps" {
  tab = open_book("/limits", overfished_book())
  expect not tab.is_checked("Tusk may cover cod")
  tab.click("Haddock may cover tusk")
  expect on_landings(tab, "[data-species=ling] .badge") == ["210 kg of it swapped out"]
  enter(tab, "Into any one species (%)", "2")
  expect tab.is_visible("At most 252 kg of cod.")
  expect on_landings(tab, "[data-species=tusk] .badge") == ["500 kg swapped in"]
  enter(tab, "All swaps together (%)", "0")
  expect on_landings(tab, ".badge") == ["50 kg borrowed", "450 kg to lease"]
}

test "a species can be added, and removed until some of it is landed" {
  tab = open_book("/limits")
  tab.click("Add a species")
  tab.click("Wolffish")
  tab.type("Gutting factor", "0.9")
  tab.type("Cod equivalent", "0.7")
  tab.click("Add")
  tab.click("Remove wolffish")
  tab.click("Remove")
  expect on_landings(tab, ".gauge .species-name") == ["Cod", "Haddock", "Ling", "Tusk"]
  tab.click("Undo")
  tab.click("Landings")
  correct_trip(tab, "20 Sep 2026", [("Wolffish, gutted", "90")])
  expect tab.texts(css(".gauge .left"))[4] == "100 kg over"
  tab.click("Limits")
  expect not tab.is_visible("Remove wolffish")
}

fn open_limits(language: Str) -> BrowserTab {
  tab = open_book("/limits", language: language)
  tab.type("Fishing year", "2025/26")
  tab
}

// Returns the messages that came of it, and dismisses them.
fn messages_after(tab: BrowserTab, label: Str, text: Str) -> List<Text> {
  enter(tab, label, text)
  tab.press("tab")
  messages = tab.texts(css("[data-kind]")).map(it => it.replace(" ×", ""))
  if not messages.is_empty() { tab.click("Dismiss") }
  messages
}

fn expect_refusal(tab: BrowserTab, label: Str, text: Str, takes: Str) {
  (before, shown) = (saved_book(tab), tab.value(label))
  expect messages_after(tab, label, text) == ["{label} takes {takes}."]
  expect saved_book(tab) == before and tab.value(label) == shown
}

const factor_takes = "a number from 0.25 to 4, with up to 3 decimals"
const opening_takes = "whole kilograms, from −100,000,000 to 100,000,000"
const price_takes = "whole krónur, from 0 to 100,000"
const weight_takes = "whole kilograms, from 0 to 100,000,000"
const lot_takes = "whole kilograms, from 0 to 100,000"
const rate_takes = "a number from 0.01 to 20, with up to 2 decimals"
const percent_takes = "a number from 0 to 100, with up to 1 decimal"

test "a comma is a decimal mark, in any language" {
  tab = open_limits(each("en", "is"))
  enter(tab, "Cod: Cod equivalent", "0,75")
  enter(tab, "Into any one species (%)", "1,5")
  expect saved_book(tab).terms(2025).of(:cod).rate == 0.75
  expect saved_book(tab).terms(2025).swap_in_cap == 1.5

  tab.click("Landings")
  correct_trip(tab, "1 Mar 2026", [("Cod, gutted", "850")])
  set_limit(tab, "Cod: Gutting factor", "0,85")
  expect on_landings(tab, ".trip-grid small") == ["÷ 0.85 = 1,000"]

  tab.click("Landings")
  correct_trip(tab, "1 Mar 2026", [("Cod, gutted", "1000")])
  set_limit(tab, "Cod: Gutting factor", "1,190")
  expect on_landings(tab, ".trip-grid small") == ["× 1.19 = 1,190"]
  expect tab.value("Cod: Gutting factor") == "1.190"
}

test "a factor that's too large or too fine is turned down with a reason" {
  tab = open_limits(each("en", "is"))
  for text in ["84", "0,8555"] {
    expect_refusal(tab, "Cod: Gutting factor", text, factor_takes)
  }
}

test "From last year and Lease price take grouped thousands, and no fractions" {
  tab = open_limits(each("en", "is"))
  for (text, kilograms) in [("4.200", 4200), ("-4.200", -4200), ("4,200", 4200), ("4 200", 4200)] {
    enter(tab, "Cod: From last year (kg)", "1")
    enter(tab, "Cod: From last year (kg)", text)
    expect saved_book(tab).terms(2025).of(:cod).opening == kilograms
  }

  expect_refusal(tab, "Cod: From last year (kg)", "4.2", opening_takes)
  enter(tab, "Cod: Lease price (kr/kg)", "1.200")
  expect saved_book(tab).terms(2025).of(:cod).price == 1200
  expect_refusal(tab, "Cod: Lease price (kr/kg)", "420,50", price_takes)
}

// Every field that a figure is typed in. Its range is counted in units of its last decimal.
type Field = of_cod(Entry) | total_swap_cap | swap_in_cap | lot
data Range { low: Int, high: Int, decimals: Size, takes: Text }

fn all_fields() -> List<Field> {
  Entry.all.map(entry => Field.of_cod(entry)) + [Field.total_swap_cap, :swap_in_cap, :lot]
}

fn Field.label(self) -> Text {
  match self {
    :of_cod(entry) => "Cod: {entry.label}"
    :total_swap_cap => "All swaps together (%)"
    :swap_in_cap => "Into any one species (%)"
    :lot => "Lease lot (kg)"
  }
}

fn Field.range(self) -> Range {
  match self {
    :of_cod(:quota | :leased_in | :leased_out) => Range {
      low: 0,
      high: 100_000_000,
      decimals: 0,
      takes: weight_takes,
    }
    :of_cod(:opening) => Range {
      low: -100_000_000,
      high: 100_000_000,
      decimals: 0,
      takes: opening_takes,
    }
    :of_cod(:price) => Range { low: 0, high: 100_000, decimals: 0, takes: price_takes }
    :of_cod(:factor) => Range { low: 250, high: 4000, decimals: 3, takes: factor_takes }
    :of_cod(:rate) => Range { low: 1, high: 2000, decimals: 2, takes: rate_takes }
    :lot => Range { low: 0, high: 100_000, decimals: 0, takes: lot_takes }
    else => Range { low: 0, high: 1000, decimals: 1, takes: percent_takes }
  }
}

fn Field.saved_in(self, book: Book) -> Int {
  (year, cod) = (book.terms(2025), book.terms(2025).of(:cod))
  match self {
    :of_cod(:quota) => cod.quota
    :of_cod(:opening) => cod.opening else 0
    :of_cod(:leased_in) => cod.leased_in
    :of_cod(:leased_out) => cod.leased_out
    :of_cod(:price) => cod.price
    :of_cod(:factor) => cod.factor.units
    :of_cod(:rate) => cod.rate.units
    :of_cod(:swap_out_cap) => cod.swap_out_cap.units
    :of_cod(:carry_cap) => cod.carry_cap.units
    :of_cod(:borrow_cap) => cod.borrow_cap.units
    :total_swap_cap => year.total_swap_cap.units
    :swap_in_cap => year.swap_in_cap.units
    :lot => year.lot
  }
}

// Returns the ways in which a person might write a figure.
fn spellings(units: Int, decimals: Size) -> List<Text> {
  (sign, size, one) = (if units < 0 { "-" } else { "" }, units.abs(), Int(10).pow(decimals))
  if decimals == 0 {
    ["", ",", ".", " "].map(mark => sign + size.with_commas().replace(",", mark))
  } else {
    [",", "."].map(mark => "{sign}{size / one}{mark}{(size % one).zero_pad(decimals)}")
  }
}

test "no field for a figure is left out of these tests" {
  expect open_limits("en").count(css("main input:not([type=checkbox])"))
    == 4 * Entry.all.size + all_fields().count(field => field is not :of_cod(_))
}

test "each field asks for the keyboard that its figure needs, and says what a blank means" {
  tab = open_book("/limits")
  for (label, keyboard, blank) in [
    ("Cod: Quota (kg)", "numeric", "0"),
    ("Cod: From last year (kg)", "", "500"),
    ("Cod: Leased in (kg)", "numeric", "0"),
    ("Cod: Leased out (kg)", "numeric", "0"),
    ("Cod: Lease price (kr/kg)", "numeric", ""),
    ("Cod: Gutting factor", "decimal", ""),
    ("Cod: Cod equivalent", "decimal", ""),
    ("Cod: Swap out (%)", "decimal", ""),
    ("Cod: Carry over (%)", "decimal", ""),
    ("Cod: Borrow (%)", "decimal", ""),
    ("All swaps together (%)", "decimal", ""),
    ("Into any one species (%)", "decimal", ""),
    ("Lease lot (kg)", "numeric", "No lot"),
  ] {
    expect (tab.attribute(label, "inputmode") else "") == keyboard
    expect (tab.attribute(label, "placeholder") else "") == blank
  }
}

test "every field keeps a figure as it was written, or turns it down and says what it takes" {
  set_time_limit(120s)
  index = each(0..all_fields().size)
  (field, tab) = (all_fields()[index], open_limits(each("en", "is")))
  (label, Range { low, high, decimals, takes }) = (field.label(), field.range())
  var rng = random.new(index)

  // Each figure differs from the one before, so one that's ignored is noticed.
  for way in 0..spellings(0, decimals).size {
    for units in [low, rng.between(low + 1, high - 1), high] {
      expect messages_after(tab, label, spellings(units, decimals)[way]).is_empty()
      expect field.saved_in(saved_book(tab)) == units
    }
  }

  too_fine = 10 * rng.between(max(low, 0), high - 1) + rng.between(1, 9)
  for text in spellings(too_fine, decimals + 1) + ["1,2,3", "1.2,3", "1 2", "ten"] {
    expect_refusal(tab, label, text, takes)
  }

  for units in [low - 1, high + 1] {
    expect_refusal(tab, label, spellings(units, decimals)[1], takes)
  }
}

test "leaving the screen keeps a figure that was being typed, or says why not" {
  tab = open_limits("is")
  tab.type("Cod: Gutting factor", "0,85")
  tab.click("Landings")
  tab.click("Limits")
  tab.type("Cod: Gutting factor", "85")
  tab.click("Landings")
  expect tab.has_text(css("[data-kind]"), "Cod: Gutting factor takes {factor_takes}.")
  expect saved_book(tab).terms(2025).of(:cod).factor == 0.85
}
