// Finds which of a spreadsheet's trips the book already has, and which it may have.
import ./book { Book }
import ./grounds
import ./trips { Trip }

pub table Kind  | label: Str {
  to_check      | "To check"
  new           | "New"
  already_there | "Already there"
}

// `kinds` has one for each of the sheet's trips. `unmatched` has the book's trips that none of them
// matches.
pub data Matching { kinds: List<Kind>, unmatched: Map<Int, Trip> }

pub spec fn twins(trips: [Trip], trip: Trip) -> Int {
  trips.count(other => other.date == trip.date and other.has_weights_of(trip))
}

// Whether a saved trip is on the same day, or has the same weights and no line to match it.
pub spec fn is_like_one_of(saved: [Trip], sheet: [Trip], trip: Trip) -> Bool {
  any other in saved {
    other.date == trip.date
      or (other.has_weights_of(trip) and twins(saved, other) > twins(sheet, other))
  }
}

// The three kinds, by counting. Each saved trip matches only once, so a line is already there while
// the book has more of its twins than the lines above it do.
pub spec fn kind_of(saved: [Trip], sheet: [Trip], index: Int) -> Kind {
  require 0 <= index < sheet.size

  trip = sheet[index]
  if twins(sheet[..index], trip) < twins(saved, trip) {
    :already_there
  } else if is_like_one_of(saved, sheet, trip) or twins(sheet[..index], trip) > 0 {
    :to_check
  } else {
    :new
  }
}

// Whether `rest` is what's left of the book's trips once each line has taken a twin, if it can.
pub spec fn is_left_over(rest: Map<Int, Trip>, book: Book, sheet: [Trip]) -> Bool {
  (every id, trip in rest { identical(book.trips.get(id), some(trip)) }) and every trip: Trip {
    twins(rest.values(), trip) == max(0, twins(book.trips.values(), trip) - twins(sheet, trip))
  }
}

pub fn of(book: Book, sheet: [Trip]) -> Matching {
  claim result.kinds.size == sheet.size
  claim every index, kind in result.kinds { kind == kind_of(book.trips.values(), sheet, index) }
  claim is_left_over(result.unmatched, book, sheet)

  var unmatched = copy book.trips, is_matched = List<Bool>()
  for index, trip in sheet {
    invariant is_left_over(unmatched, book, sheet[..index]) and is_matched.size == index
    invariant every at, it in is_matched {
      it == (twins(sheet[..at], sheet[at]) < twins(book.trips.values(), sheet[at]))
    }

    found = twin_among(unmatched, trip)
    if found is some(id) { _ = unmatched.swap_remove(id) }
    is_matched.push(found is not none)
  }

  var kinds = List<Kind>()
  for index in 0..sheet.size {
    invariant kinds.size == index
      and every at, kind in kinds { kind == kind_of(book.trips.values(), sheet, at) }

    kinds.push(
      if is_matched[index] {
        :already_there
      } else if is_in_doubt(book, unmatched, sheet, index) {
        :to_check
      } else {
        :new
      }
    )
  }

  Matching { kinds, unmatched }
}

// A twin on the same ground goes first, so that it isn't the one that's left to be replaced.
fn twin_among(saved: Map<Int, Trip>, trip: Trip) -> Int? {
  claim if result is some(id) {
    saved.has(id) and saved[id].is_twin_of(trip)
  } else {
    twins(saved.values(), trip) == 0
  }

  var first: Int? = none
  for id, other in saved {
    if not other.is_twin_of(trip) { continue }
    if grounds.key_of(other.ground) == grounds.key_of(trip.ground) { return id }
    if first is none { first = id }
  }

  first
}

fn is_in_doubt(book: Book, unmatched: Map<Int, Trip>, sheet: [Trip], index: Size) -> Bool {
  proved require index < sheet.size and is_left_over(unmatched, book, sheet)
  claim result
    == (is_like_one_of(book.trips.values(), sheet, sheet[index])
      or twins(sheet[..index], sheet[index]) > 0)

  trip = sheet[index]
  prove every other in book.trips.values() {
    (twins(book.trips.values(), other) > twins(sheet, other))
      == (twins(unmatched.values(), other) > 0)
  }

  prove every _, other in unmatched {
    twins(unmatched.values(), other) > 0 and twins(book.trips.values(), other) > twins(sheet, other)
  }

  prove every other in book.trips.values() {
    if other.has_weights_of(trip) and twins(unmatched.values(), other) > 0 {
      any _, it in unmatched { it.has_weights_of(trip) }
    }
  }

  book.trips.any((_, saved) => saved.date == trip.date)
    or unmatched.any((_, saved) => saved.has_weights_of(trip))
    or sheet[..index].any(other => other.is_twin_of(trip))
}
