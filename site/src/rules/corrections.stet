// Proves that correcting an old trip leaves no trace of the mistake. The page doesn't run this.
import ./book { Book }
import ./trips { Trip }

// One skipper types `wrong`, logs the `later` trips, and then corrects it. Another types `right` to
// begin with. They end with the very same book. Every balance and forecast is a pure function of
// the book, so those are the same too.
pub fn corrected_and_typed_right(
  book: Book,
  wrong: Trip,
  right: Trip,
  later: [Trip],
) -> (Book, Book) {
  claim if succeeds { identical(result.0, result.1) }

  proof maps_go_by_entries()
  var corrected = copy book, typed_right = copy book
  id = corrected.log(wrong)
  typed_right.log(right)
  for trip in later {
    invariant differ_only_at(corrected, typed_right, id)
      and identical(typed_right.trips.get(id), some(right))

    corrected.log(trip)
    typed_right.log(trip)
  }

  corrected.correct(id, right)
  (corrected, typed_right)
}

spec fn differ_only_at(a: Book, b: Book, id: Int) -> Bool {
  identical(
    (a.boat, a.first_year, a.years, a.openings, a.next_id),
    (b.boat, b.first_year, b.years, b.openings, b.next_id),
  )
    and a.trips.keys() == b.trips.keys()
    and every other: Int {
      other == id or identical(a.trips.get(other), b.trips.get(other))
    }
}
