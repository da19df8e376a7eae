// A trip's landing, and the fishing year that it falls in.
import json { Json }
import time { Date }
import ./species { Species }
import ./weights { Landed }

pub data Trip { date: Date, ground: Text = "", landings: Map<Species, Landed> = Map() }
pub Trip is Json

// The claims about what's charged read a trip through this.
pub fn Trip.landed(self, species: Species) -> Landed {
  claim if @landings.has(species) { result == @landings[species] }
  claim if not @landings.has(species) { result.gutted == 0 and result.whole == 0 }

  @landings.get(species) else Landed {}
}

pub fn Trip.set_landed(edit self, species: Species, landed: Landed) {
  claim @landed(species) == landed and @date == old @date and @ground == old @ground
  claim every other: Species {
    other == species or @landed(other) == (old self).landed(other)
  }

  if landed.is_empty() {
    @landings.retain((other, _) => other != species)
  } else {
    @landings[species] = landed
  }
}

pub fn Trip.is_empty(self) -> Bool {
  claim result
    == every species: Species { @landed(species).gutted == 0 and @landed(species).whole == 0 }

  @landings.all((_, landed) => landed.is_empty())
}

// Iceland's fishing year runs from 1 September to 31 August, and is known by the year it starts in.
pub fn fishing_year(date: Date) -> Int {
  claim (Int(date.year) == result and date.month >= 9)
    or (Int(date.year) == result + 1 and date.month <= 8)

  if date.month >= 9 { date.year } else { Int(date.year) - 1 }
}

pub fn first_day(year: Int) -> Date {
  claim every date: Date { (date >= result) == (fishing_year(date) >= year) }

  Date.of(year, 9, 1) else panic("no book has such a year")
}

pub fn last_day(year: Int) -> Date {
  claim every date: Date { (date <= result) == (fishing_year(date) <= year) }

  Date.of(year + 1, 8, 31) else panic("no book has such a year")
}

pub fn year_label(year: Int) -> Text { "{year}/{(year + 1).floor_mod(100).zero_pad(2)}" }

expect year_label(2026) == "2026/27"
expect year_label(2099) == "2099/00"
