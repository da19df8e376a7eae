// A trip's landing, and the fishing year that it falls in.
import json { Json }
import time { Date }
import ./species { Species }
import ./weights { Landed }

pub data Trip { date: Date, ground: Text = "", landings: Map<Species, Landed> = Map() }
pub Trip is Json

// The claims about what's charged read a trip through this.
pub fn Trip.landed(self, species: Species) -> Landed {
  claim if @landings.has(species) { result == @landings[species] }
  claim if not @landings.has(species) { result.gutted == 0 and result.whole == 0 }

  @landings.get(species) else Landed {}
}

pub fn Trip.set_landed(edit self, species: Species, landed: Landed) {
  claim @landed(species) == landed and @date == old @date and @ground == old @ground
  claim every other: Species {
    other == species or @landed(other) == (old self).landed(other)
  }

  if landed.is_empty() {
    @landings.retain((other, _) => other != species)
  } else {
    @landings[species] = landed
  }
}

pub fn Trip.is_empty(self) -> Bool {
  claim result
    == every species: Species { @landed(species).gutted == 0 and @landed(species).whole == 0 }

  @landings.all((_, landed) => landed.is_empty())
}

pub fn Trip.has_weights_of(self, other: Trip) -> Bool {
  claim result == every species: Species {
    @landed(species).gutted == other.landed(species).gutted
      and @landed(species).whole == other.landed(species).whole
  }

  Species.all.all(species => @landed(species) == other.landed(species))
}

// Twins have the same date and weights, whatever their grounds.
pub fn Trip.is_twin_of(self, other: Trip) -> Bool { @date == other.date and @has_weights_of(other) }

// Returns this trip with just the cells changed that differ between `seen` and `typed`. Another tab
// may have corrected the rest since it was seen.
pub fn Trip.amended(self, seen: Trip, typed: Trip) -> Trip {
  claim result.is_amended(self, seen, typed)
  claim if self == seen { identical(result, typed) }

  if self == seen { return typed }
  var trip = Trip {
    date: if typed.date == seen.date { @date } else { typed.date },
    ground: if typed.ground == seen.ground { @ground } else { typed.ground },
  }

  for species in Species.all {
    (saved, was, now) = (@landed(species), seen.landed(species), typed.landed(species))
    trip.set_landed(species, Landed {
      gutted: if now.gutted == was.gutted { saved.gutted } else { now.gutted },
      whole: if now.whole == was.whole { saved.whole } else { now.whole },
    })
  }

  trip
}

pub spec fn Trip.is_amended(self, saved: Trip, seen: Trip, typed: Trip) -> Bool {
  takes_change(@date, saved.date, seen.date, typed.date)
    and takes_change(@ground, saved.ground, seen.ground, typed.ground)
    and every it: Species {
      (now, before, from, to) = (@landed(it), saved.landed(it), seen.landed(it), typed.landed(it))
      takes_change(now.gutted, before.gutted, from.gutted, to.gutted)
        and takes_change(now.whole, before.whole, from.whole, to.whole)
    }
}

// A cell that was changed has what was typed, and any other stays as it was saved.
spec fn takes_change<T: Equal>(now: T, saved: T, seen: T, typed: T) -> Bool {
  if typed != seen { now == typed } else { now == saved }
}

// Iceland's fishing year runs from 1 September to 31 August, and is known by the year it starts in.
pub fn fishing_year(date: Date) -> Int {
  claim (Int(date.year) == result and date.month >= 9)
    or (Int(date.year) == result + 1 and date.month <= 8)

  if date.month >= 9 { date.year } else { Int(date.year) - 1 }
}

pub fn last_day(year: Int) -> Date {
  claim every date: Date { (date <= result) == (fishing_year(date) <= year) }

  Date.of(year + 1, 8, 31) else panic("no book has such a year")
}

pub fn year_label(year: Int) -> Text { "{year}/{(year + 1).floor_mod(100).zero_pad(2)}" }

expect year_label(2026) == "2026/27"
expect year_label(2099) == "2099/00"
