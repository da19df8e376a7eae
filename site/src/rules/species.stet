// The species that a boat can hold quota for, and a count of kilograms for each.
import json { Json }

// These are the quota species that come up on lines and in nets off Iceland.
pub table Species   | label: Str          | icelandic: Str {
  cod               | "Cod"               | "Þorskur"
  haddock           | "Haddock"           | "Ýsa"
  ling              | "Ling"              | "Langa"
  tusk              | "Tusk"              | "Keila"
  saithe            | "Saithe"            | "Ufsi"
  wolffish          | "Wolffish"          | "Steinbítur"
  spotted_wolffish  | "Spotted wolffish"  | "Hlýri"
  redfish           | "Redfish"           | "Gullkarfi"
  blue_ling         | "Blue ling"         | "Blálanga"
  greenland_halibut | "Greenland halibut" | "Grálúða"
  monkfish          | "Monkfish"          | "Skötuselur"
  plaice            | "Plaice"            | "Skarkoli"
}

pub Species is Json

pub fn Species.in_sentence(self) -> Text {
  if self == :greenland_halibut { @label } else { @label.lower_ascii() }
}

const species_count = 12

// Kilograms for every species, so that none can be left out of a sum.
pub type Tally { kilograms: [Int; species_count] }

pub fn Tally.zero() -> Tally {
  claim every species: Species { result.of(species) == 0 }

  Tally { kilograms: [0; species_count] }
}

pub fn Tally.by(kilograms_of: pure fn(Species) -> Int) -> Tally {
  claim every species: Species { result.of(species) == kilograms_of(species) }

  var tally = Tally.zero()
  for species in Species.all { tally.kilograms[Int(species)] = kilograms_of(species) }
  tally
}

pub fn Tally.of(self, species: Species) -> Int { @kilograms[Int(species)] }

pub fn Tally.total(self) -> Int { Species.all.sum(species => @of(species)) }

expect Species.all.size == species_count
expect Tally.by(species => Int(species)).of(:tusk) == 3
expect Tally.by(_ => 2).total() == 24
