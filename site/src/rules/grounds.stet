// What each fishing ground has yielded, from the trips that were logged there.
import unicode
import ./book { Book }
import ./ledger { charges, cost }
import ./species { Species, Tally }
import ./trips { Trip, fishing_year }

pub type TripCount = Int where it >= 1

// The quota that some trips used between them.
pub data Mix { trips: TripCount, caught: Tally }
  where Species.all.all(species => caught.of(species) >= 0)

// Returns what `count` more trips like these would use. It rounds up, which errs on the safe side.
pub fn Mix.over(self, count: Size) -> Tally {
  claim every species: Species {
    0 <= result.of(species) * @trips - @caught.of(species) * count < @trips
  }

  claim if count == @trips {
    every species: Species { result.of(species) == @caught.of(species) }
  }

  Tally.by(species => (@caught.of(species) * count).ceil_div(@trips))
}

// Whether this is the mix of just the book's trips that `is_in` picks, each at its own year's
// factors.
spec fn Mix.is_of(self, book: Book, is_in: fn(Trip) -> Bool) -> Bool {
  @trips == book.trips.values().count(is_in) and every species: Species {
    @caught.of(species)
      == book.trips.values().sum(trip => if is_in(trip) { cost(book, trip, species) } else { 0 })
  }
}

// A trip without weights hasn't been filled in yet, so it says nothing about its ground.
spec fn is_known(trip: Trip, year: Int) -> Bool {
  fishing_year(trip.date) <= year and not trip.is_empty()
}

pub data Ground { key key: Text, name: Text, mix: Mix }

// Spellings that differ only in case or in the blanks round their words share a key.
pub fn key_of(name: Str) -> Text {
  spaced = name.replace("\u{a0}", " ").replace("\t", " ")
  unicode.name_key(spaced.split(' ').list().filter(word => not word.is_empty()).join(" "))
}

pub const unnamed = "Unnamed ground"

// Returns the grounds that were fished up to the end of `year`, with the most visited first.
pub fn known_by(book: Book, year: Int) -> List<Ground> {
  // Each trip is in just one ground's mix, which is the one that it names.
  claim result.all_distinct(ground => ground.key)
  claim every trip in book.trips.values() {
    if is_known(trip, year) {
      any ground in result { ground.key == key_of(trip.ground) }
    }
  }

  claim every ground in result { is_ground(ground, book, year) }

  known = history(book, year)
  visits = known.group_by(trip => key_of(trip.ground))
  var found = List<Ground>()
  for key, trips in visits {
    invariant every ground in found { is_ground(ground, book, year) and not _rest.has(ground.key) }
    invariant every other, _ in visits {
      _rest.has(other) or any ground in found { ground.key == other }
    }

    mix = mix_of(book, trips) else panic("a ground is known by its trips")
    proof part_of_history(book, year, known, trip => key_of(trip.ground) == key, trips, mix)
    name = if key.is_empty() { unnamed } else { unicode.trim(trips[0].ground) }
    found.push(Ground { key, name, mix })
  }

  prove every trip in book.trips.values() {
    if is_known(trip, year) { known.has(trip) and visits.has(key_of(trip.ground)) }
  }

  found.sorted_by(ground => (-ground.mix.trips, ground.key))
}

spec fn is_ground(ground: Ground, book: Book, year: Int) -> Bool {
  opaque

  ground.mix.is_of(book, trip => is_known(trip, year) and key_of(trip.ground) == ground.key)
}

// Returns the mix of the year's trips so far, or before the first of them, that of earlier years.
pub fn usual_mix(book: Book, year: Int) -> Mix? {
  spec has_fished = any trip in book.trips.values() {
    is_known(trip, year) and fishing_year(trip.date) == year
  }

  claim (result is none) == every trip in book.trips.values() { not is_known(trip, year) }
  claim if result is some(mix) {
    mix.is_of(
      book,
      trip => is_known(trip, year) and (fishing_year(trip.date) == year or not has_fished),
    )
  }

  trips = history(book, year)
  this_year = trips.filter(trip => fishing_year(trip.date) == year)
  if mix_of(book, this_year) is some(mix) {
    proof part_of_history(
      book,
      year,
      trips,
      trip => fishing_year(trip.date) == year,
      this_year,
      mix,
    )
    prove has_fished
    return mix
  }

  prove not has_fished
  mix = try mix_of(book, trips)
  proof part_of_history(book, year, trips, _ => true, trips, mix)
  mix
}

fn history(book: Book, year: Int) -> List<Trip> {
  claim is_permutation(result, book.trips.values().filter(trip => is_known(trip, year)))

  book.trips.values()
    .filter(trip => fishing_year(trip.date) <= year and not trip.is_empty())
    .sorted_by(trip => (trip.date, trip.ground))
}

fn mix_of(book: Book, trips: [Trip]) -> Mix? {
  claim (result is none) == trips.is_empty()
  claim if result is some(mix) {
    mix.trips == trips.size and every species: Species {
      mix.caught.of(species) == trips.sum(trip => cost(book, trip, species))
    }
  }

  each = trips.map(trip => charges(trip, book.terms(fishing_year(trip.date))))
  prove every species: Species {
    each.sum(charged => charged.of(species)) == trips.sum(trip => cost(book, trip, species))
  }

  Mix {
    trips: try TripCount.of(trips.size),
    caught: Tally.by(species => each.sum(charged => charged.of(species))),
  }
}

// Sorting the trips first makes no difference to the mix of some of them.
proof fn part_of_history(
  book: Book,
  year: Int,
  known: [Trip],
  picks: fn(Trip) -> Bool,
  picked: [Trip],
  mix: Mix,
) {
  all = book.trips.values()

  require is_permutation(known, all.filter(trip => is_known(trip, year)))
  require identical(picked, known.filter(picks)) and mix.trips == picked.size
  require every species: Species {
    mix.caught.of(species) == picked.sum(trip => cost(book, trip, species))
  }

  claim mix.is_of(book, trip => is_known(trip, year) and picks(trip))

  prove every species: Species {
    mix.caught.of(species) == all.sum(trip => if is_known(trip, year) and picks(trip) {
      cost(book, trip, species)
    } else {
      0
    })
  } by {
    filter_sum(known, picks, trip => cost(book, trip, species))
    permutation_sum(known, all.filter(trip => is_known(trip, year)), trip => if picks(trip) {
      cost(book, trip, species)
    } else {
      0
    })

    filter_sum(
      all,
      trip => is_known(trip, year),
      trip => if picks(trip) { cost(book, trip, species) } else { 0 },
    )
  }
}
