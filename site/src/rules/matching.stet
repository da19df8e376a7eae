// Finds which of a spreadsheet's trips the book already has, and which it may have.
import ./book { Book }
import ./grounds
import ./trips { Trip }

pub table Kind  | label: Str {
  to_check      | "To check"
  new           | "New"
  already_there | "Already there"
}

// `kinds` has one for each of the sheet's trips. `unmatched` has the book's trips that none of them
// matches.
pub data Matching { kinds: List<Kind>, unmatched: Map<Int, Trip> }

pub fn of(book: Book, sheet: [Trip]) -> Matching {
  var unmatched = copy book.trips, is_matched = List<Bool>()
  for trip in sheet {
    found = twin_among(unmatched, trip)
    if found is some(id) { unmatched.retain((other, _) => other != id) }
    is_matched.push(found is not none)
  }

  var kinds = List<Kind>()
  for index, trip in sheet {
    kinds.push(
      if is_matched[index] {
        :already_there
      } else if is_in_doubt(book, unmatched, sheet[..index], trip) {
        :to_check
      } else {
        :new
      }
    )
  }

  Matching { kinds, unmatched }
}

// A twin on the same ground goes first, so that it isn't the one that's left to be replaced.
fn twin_among(saved: Map<Int, Trip>, trip: Trip) -> Int? {
  var first: Int? = none
  for id, other in saved {
    if not other.is_twin_of(trip) { continue }
    if grounds.key_of(other.ground) == grounds.key_of(trip.ground) { return id }
    if first is none { first = id }
  }

  first
}

fn is_in_doubt(book: Book, unmatched: Map<Int, Trip>, earlier: [Trip], trip: Trip) -> Bool {
  book.trips.any((_, saved) => saved.date == trip.date)
    or unmatched.any((_, saved) => saved.has_weights_of(trip))
    or earlier.any(other => other.is_twin_of(trip))
}
