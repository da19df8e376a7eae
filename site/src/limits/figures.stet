// Reads and writes the figures under Limits, in the same way whatever the browser's language.
// A figure is either whole, when a mark can only group thousands, or too small to have thousands,
// when a mark can only be the decimal one. So no text could be two numbers.
import json { Json }
import unicode
import ../rules/terms { Lot, Opening, Percent, Price, Rate }
import ../rules/weights { Factor, Kg }
import ../typed_weight { whole_number }

// `takes` tells the skipper what `read` accepts. `keyboard` is the field's `inputmode`, and `blank`
// is what the field says while it's empty.
pub data Kind<T: Owned> {
  read: fn(Str) -> T?,
  write: fn(T) -> Text,
  takes: Text,
  keyboard: Keyboard?,
  blank: Text? = none,
}

pub type Keyboard = numeric | decimal

pub fn Kind.parse(self, typed: Str) -> T? { (@read)(unicode.trim(typed)) }

// What was typed isn't a figure of its field's kind.
pub data Misfit {}

// A change to the book that fails in this way saves nothing.
pub fn Kind.figure_in(self, typed: Str) -> T { @parse(typed) else fail Misfit {} }

// All that a field needs to know of its figure, whatever the type of that.
pub data Written { text: Text, takes: Text, keyboard: Keyboard?, blank: Text? }

pub fn Kind.written(self, figure: T) -> Written {
  Written { text: (@write)(figure), takes: @takes, keyboard: @keyboard, blank: @blank }
}

// Says why the field called `label` turned something down.
pub fn explain(label: Str, takes: Str) -> Text { "{label} takes {takes}." }

pub const weight = Kind<Kg> {
  read: read_weight,
  write: blank_for_zero,
  takes: "whole kilograms, from 0 to 100,000,000",
  keyboard: :numeric,
  blank: "0",
}

pub const lot = Kind<Lot> {
  read: read_lot,
  write: blank_for_zero,
  takes: "whole kilograms, from 0 to 100,000",
  keyboard: :numeric,
  blank: "No lot",
}

// A phone's keyboards for numbers may have no minus sign.
pub const opening = Kind<Opening?> {
  read: read_opening,
  write: write_opening,
  takes: "whole kilograms, from −100,000,000 to 100,000,000",
  keyboard: none,
}

pub const price = Kind<Price> {
  read: read_price,
  write: in_full<Price>,
  takes: "whole krónur, from 0 to 100,000",
  keyboard: :numeric,
}

pub const factor = decimal<Factor>("a number from 0.25 to 4, with up to 3 decimals")
pub const rate = decimal<Rate>("a number from 0.01 to 20, with up to 2 decimals")
pub const percent = decimal<Percent>("a number from 0 to 100, with up to 1 decimal")

fn decimal<T: Json + Shown + Owned>(takes: Str) -> Kind<T> {
  Kind<T> { read: read_decimal<T>, write: in_full<T>, takes, keyboard: :decimal }
}

fn in_full<T: Shown>(figure: T) -> Text { "{figure}" }

fn blank_for_zero(kilograms: Int) -> Text {
  if kilograms == 0 { "" } else { "{kilograms}" }
}

fn write_opening(typed: Opening?) -> Text { typed.map(it => "{it}") else "" }

fn read_weight(text: Str) -> Kg? {
  if text.is_empty() { 0 } else { Kg.of(try whole_number(text)) }
}

fn read_lot(text: Str) -> Lot? { Lot.of(try read_weight(text)) }

// A blank is taken, and means that no figure is typed.
fn read_opening(text: Str) -> Opening?? {
  if text.is_empty() { some(none) } else { some(try Opening.of(try signed_whole(text))) }
}

fn read_price(text: Str) -> Price? { Price.of(try signed_whole(text)) }

type Thousandths = Decimal(3)

// A Decimal that has a range can't be read from text, but it can be decoded, which checks the
// range. Both steps turn down a figure with too many decimals, and neither rounds it.
fn read_decimal<T: Json + Owned>(text: Str) -> T? {
  json.try_decode<T>(try Thousandths.read(text.replace(",", "."))?.text())
}

// The page itself writes a minus as "−", so that's taken too.
fn signed_whole(text: Str) -> Int? {
  if (text.strip_prefix("-") else text.strip_prefix("−")) is some(digits) {
    return -(try whole_number(digits))
  }

  whole_number(text.strip_prefix("+") else text)
}
