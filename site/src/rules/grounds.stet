// What each fishing ground has yielded, from the trips that were logged there.
import unicode
import ./book { Book }
import ./ledger { charges }
import ./species { Species, Tally }
import ./trips { Trip, fishing_year }

pub type TripCount = Int where it >= 1

// The quota that some trips used between them.
pub data Mix { trips: TripCount, caught: Tally }
  where Species.all.all(species => caught.of(species) >= 0)

// Returns what `count` more trips like these would use. It rounds up, which errs on the safe side.
pub fn Mix.over(self, count: Size) -> Tally {
  claim every species: Species {
    0 <= result.of(species) * @trips - @caught.of(species) * count < @trips
  }

  claim if count == @trips {
    every species: Species { result.of(species) == @caught.of(species) }
  }

  Tally.by(species => (@caught.of(species) * count).ceil_div(@trips))
}

// Spellings that differ only in case or spacing share a key.
pub data Ground { key key: Text, name: Text, mix: Mix }

pub const unnamed = "Unnamed ground"

// Returns the grounds that were fished up to the end of `year`, with the most visited first.
pub fn known_by(book: Book, year: Int) -> List<Ground> {
  var visits = Map<Text, List<Trip>>()
  for trip in history(book, year) {
    visits.get_or_insert(unicode.name_key(trip.ground), []).push(trip)
  }

  var found = List<Ground>()
  for key, trips in visits {
    mix = mix_of(book, trips) else panic("a ground is known by its trips")
    name = if key.is_empty() { unnamed } else { unicode.trim(trips[0].ground) }
    found.push(Ground { key, name, mix })
  }

  found.sorted_by(ground => (-ground.mix.trips, ground.key))
}

// Returns the mix of the year's trips so far, or before the first of them, that of earlier years.
pub fn usual_mix(book: Book, year: Int) -> Mix? {
  trips = history(book, year)
  mix_of(book, trips.filter(trip => fishing_year(trip.date) == year)) else mix_of(book, trips)
}

// A trip without weights hasn't been filled in yet, so it says nothing about its ground.
fn history(book: Book, year: Int) -> List<Trip> {
  book.trips.values()
    .filter(trip => fishing_year(trip.date) <= year and not trip.is_empty())
    .sorted_by(trip => (trip.date, trip.ground))
}

fn mix_of(book: Book, trips: [Trip]) -> Mix? {
  each = trips.map(trip => charges(trip, book.terms(fishing_year(trip.date))))
  Mix {
    trips: try TripCount.of(trips.size),
    caught: Tally.by(species => each.sum(charged => charged.of(species))),
  }
}
