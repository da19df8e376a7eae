// A weight as people write it. Weights are whole kilograms, so a mark before three digits can only
// group thousands, and "4,200", the Icelandic "4.200" and "4 200" are all the same.
import ./rules/weights { Kg }

pub data TypedWeight { kg: Kg }

pub TypedWeight is Shown {
  fn text(self) -> Text { "{@kg}" }
}

pub TypedWeight is FromText {
  misfit = "must be whole kilograms, such as 4200"

  fn read(text: Str) -> TypedWeight? { TypedWeight { kg: try Kg.of(try whole_number(text)) } }
}

// Reads digits whose thousands may be grouped, with no sign.
pub fn whole_number(text: Str) -> Int? { ungrouped(text.trim()).parse_digits(10) }

// Returns the text without its marks if they group it in threes, and otherwise as it is.
fn ungrouped(text: Str) -> Text {
  for mark in [",", ".", " ", "\u{a0}"] {
    groups = text.split_text(mark).list()
    starts_well = 1 <= groups[0].size <= 3 and not groups[0].starts_with("0")
    if groups.size > 1 and starts_well and groups[1..].all(group => group.size == 3) {
      return text.replace(mark, "")
    }
  }

  text
}

// A field shows no weight as a blank.
pub fn typed(kg: Kg) -> TypedWeight? {
  if kg == 0 { none } else { TypedWeight { kg } }
}

pub fn weight_of(entry: TypedWeight?) -> Kg { entry?.kg else 0 }
