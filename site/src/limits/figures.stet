// Reads the figures that are typed under Limits, in the same way whatever the browser's language.
// A figure is either whole, when a mark can only group thousands, or too small to have thousands,
// when a mark can only be the decimal one. So no text could be two numbers.
import json { Json }
import unicode
import ../rules/terms { Lot, Opening, Percent, Price, Rate }
import ../rules/weights { Factor, Kg }
import ../typed_weight { whole_number }

// `takes` tells the skipper what `read` accepts.
pub data Kind<T: Owned> { read: fn(Str) -> T?, takes: Text }

pub fn Kind.parse(self, typed: Str) -> T? { (@read)(unicode.trim(typed)) }

// Says why the field called `label` turned something down.
pub fn Kind.explain(self, label: Str) -> Text { "{label} takes {@takes}." }

pub const weight = Kind<Kg> { read: read_weight, takes: "whole kilograms, from 0 to 100,000,000" }

pub const lot = Kind<Lot> { read: read_lot, takes: "whole kilograms, from 0 to 100,000" }

pub const opening = Kind<Opening?> {
  read: read_opening,
  takes: "whole kilograms, from −100,000,000 to 100,000,000",
}

pub const price = Kind<Price> { read: read_price, takes: "whole krónur, from 0 to 100,000" }

pub const factor = Kind<Factor> {
  read: read_decimal<Factor>,
  takes: "a number from 0.25 to 4, with up to 3 decimals",
}

pub const rate = Kind<Rate> {
  read: read_decimal<Rate>,
  takes: "a number from 0.01 to 20, with up to 2 decimals",
}

pub const percent = Kind<Percent> {
  read: read_decimal<Percent>,
  takes: "a number from 0 to 100, with up to 1 decimal",
}

fn read_weight(text: Str) -> Kg? {
  if text.is_empty() { 0 } else { Kg.of(try whole_number(text)) }
}

fn read_lot(text: Str) -> Lot? { Lot.of(try read_weight(text)) }

// A blank is taken, and means that no figure is typed.
fn read_opening(text: Str) -> Opening?? {
  if text.is_empty() { some(none) } else { some(try Opening.of(try signed_whole(text))) }
}

fn read_price(text: Str) -> Price? { Price.of(try signed_whole(text)) }

type Thousandths = Decimal(3)

// A Decimal that has a range can't be read from text, but it can be decoded, which checks the
// range. Both steps turn down a figure with too many decimals, and neither rounds it.
fn read_decimal<T: Json + Owned>(text: Str) -> T? {
  json.try_decode<T>(try Thousandths.read(text.replace(",", "."))?.text())
}

// The page itself writes a minus as "−", so that's taken too.
fn signed_whole(text: Str) -> Int? {
  if (text.strip_prefix("-") else text.strip_prefix("−")) is some(digits) {
    return -(try whole_number(digits))
  }

  whole_number(text.strip_prefix("+") else text)
}
