// How figures and refusals are put into words. The page is in English, so figures are too.
import time { Date }
import ./rules/book { Refusal }
import ./rules/species { Species, Tally }
import ./rules/trips { year_label }
import ./rules/weights { Factor, divides }

pub fn figure(number: Int) -> Text {
  if number < 0 { "−{number.abs().with_commas()}" } else { number.with_commas() }
}

pub fn kg(kilograms: Int) -> Text { "{figure(kilograms)} kg" }

// Writes a decimal without the zeros at its end.
pub fn trimmed(decimal: Str) -> Text {
  var text: Text = decimal
  while text.has('.') and (text.ends_with("0") or text.ends_with(".")) {
    text.truncate(text.size - 1)
  }

  text
}

pub fn conversion(factor: Factor) -> Text {
  "{if divides(factor) { "÷" } else { "×" }} {trimmed(factor.text())}"
}

pub fn explain(refusal: Refusal) -> Text {
  match refusal {
    :outside_years(year) =>
      "That's in the fishing year {year_label(year)}, which this book doesn't have."
    :after_today(date) => "A landing can't be dated {day(date)}, which is after today."
    :no_such_trip => "That trip has been deleted."
  }
}

expect figure(-1234) == "−1,234"
expect trimmed("100.0") == "100" and trimmed("0.840") == "0.84"
expect conversion(0.8) == "÷ 0.8" and conversion(1.19) == "× 1.19"

const months = ["Jan", "Feb", "Mar", "Apr", "May", "Jun", "Jul", "Aug", "Sep", "Oct", "Nov", "Dec"]

pub fn day(date: Date) -> Text { "{date.day} {months[date.month - 1]} {date.year}" }

pub fn kronur(amount: Int) -> Text { "{figure(amount)} kr" }

pub fn more_trips(count: Int) -> Text { count.with_noun("more trip", "more trips") }

pub fn listed(items: [Text]) -> Text {
  last = items.last() else return ""
  if items.size == 1 { last } else { "{items[..items.size - 1].join(", ")} and {last}" }
}

expect listed(["a", "b", "c"]) == "a, b and c"

// Lists the species that have any kilograms, for a sentence.
pub fn amounts(tally: Tally) -> Text { list_amounts(tally, " of ") }

// Lists them for a table's cell.
pub fn brief_amounts(tally: Tally) -> Text { list_amounts(tally, " ") }

fn list_amounts(tally: Tally, between: Str) -> Text {
  present = Species.all.filter(species => tally.of(species) > 0)
  listed(present.map(species => "{kg(tally.of(species))}{between}{species.in_sentence()}"))
}

expect amounts(Tally.by(it => if it is :cod | :tusk { 1500 } else { 0 }))
  == "1,500 kg of cod and 1,500 kg of tusk"

expect brief_amounts(Tally.by(it => if it == :ling { 7 } else { 0 })) == "7 kg ling"
