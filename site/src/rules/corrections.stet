// Proves that correcting an old trip leaves no trace of the mistake. The page doesn't run this.
import time { Date }
import ./book { Book }
import ./species { Species }
import ./terms { Rate, YearTerms }
import ./trips { Trip, fishing_year }
import ./weights { Factor }

// Every kind of change that the page makes to a book, short of replacing it. An import is a run of
// `enter` and `amend`.
pub type Change =
  | enter(trip: Trip, today: Date)
  | amend(id: Int, seen: Trip, typed: Trip, today: Date)
  | remove(id: Int)
  | set_up(Setup)

pub type Setup =
  | set_terms(year: Int, terms: YearTerms)
  | start_next_year
  | drop_last_year
  | add_species(species: Species, factor: Factor, rate: Rate)
  | drop_species(Species)
  | rename(Text)

// One skipper types `wrong`, makes the `later` changes, and then corrects the trip. Another types
// `right` to begin with, and makes the same changes. They end with the very same book. Every
// balance and forecast is a pure function of the book, so those are the same too. Either version
// may be dated after `today`, the day of the correction, as a trip in an older book can be.
pub fn corrected_and_typed_right(
  book: Book,
  wrong: Trip,
  right: Trip,
  later: [Change],
  today: Date,
) -> (Book, Book) {
  spec has_years =
    book.has_year(fishing_year(wrong.date)) and book.has_year(fishing_year(right.date))
  claim if right.date <= today { succeeds == has_years }
  claim if succeeds { identical(result.0, result.1) }

  var corrected = copy book, typed_right = copy book
  id = corrected.log(wrong)
  typed_right.log(right)
  for change in later {
    invariant differ_only_at(corrected, typed_right, id)
      and identical(typed_right.trips.get(id), some(right))

    change_both(edit corrected, edit typed_right, id, change)
  }

  corrected.amend(id, copy corrected.trips[id], right, today)
  proof maps_go_by_entries()
  (corrected, typed_right)
}

fn change_both(edit mistaken: Book, edit typed_right: Book, id: Int, change: Change) {
  claim keep_step(old mistaken, old typed_right, mistaken, typed_right, id)

  match change {
    :enter(trip, today) => enter_in_both(edit mistaken, edit typed_right, id, trip, today)

    // The first skipper may get the trip wrong again, but doesn't delete it.
    :amend(other, seen, typed, today) =>
      amend_in_both(edit mistaken, edit typed_right, id, other, seen, typed, today)
    :remove(other) => remove_from_both(edit mistaken, edit typed_right, id, other)
    :set_up(step) => set_up_both(edit mistaken, edit typed_right, id, step)
  }
}

fn enter_in_both(edit a: Book, edit b: Book, id: Int, trip: Trip, today: Date) {
  claim keep_step(old a, old b, a, b, id)

  _ = a.enter(trip, today) catch _ {}
  _ = b.enter(trip, today) catch _ {}
}

fn amend_in_both(
  edit a: Book,
  edit b: Book,
  id: Int,
  other: Int,
  seen: Trip,
  typed: Trip,
  today: Date,
) {
  claim keep_step(old a, old b, a, b, id)

  _ = a.amend(other, seen, typed, today) catch _ {}
  if other != id {
    _ = b.amend(other, seen, typed, today) catch _ {}
  }
}

fn remove_from_both(edit a: Book, edit b: Book, id: Int, other: Int) {
  claim keep_step(old a, old b, a, b, id)

  if other == id { return }
  a.remove(other)
  b.remove(other)
}

fn set_up_both(edit a: Book, edit b: Book, id: Int, step: Setup) {
  claim keep_step(old a, old b, a, b, id)

  match step {
    :set_terms(year, terms) => if a.has_year(year) and b.has_year(year) {
      a.set_terms(year, terms)
      b.set_terms(year, terms)
    }
    :rename(boat) => {
      a.boat = boat
      b.boat = boat
    }
    :start_next_year => {
      a.start_next_year()
      b.start_next_year()
    }
    :add_species(species, factor, rate) => {
      a.add_species(species, factor, rate)
      b.add_species(species, factor, rate)
    }

    // The page offers to remove a year or a species only while no trip needs it. If just one
    // version of this trip does, the two skippers can't both make that change.
    :drop_last_year => if a.can_drop_last_year() and b.can_drop_last_year() {
      a.drop_last_year()
      b.drop_last_year()
    }
    :drop_species(species) => if a.can_drop(species) and b.can_drop(species) {
      a.drop_species(species)
      b.drop_species(species)
    }
  }
}

// Two books that differed only in one trip still do, and the second still has that trip as it was.
spec fn keep_step(was_a: Book, was_b: Book, a: Book, b: Book, id: Int) -> Bool {
  if differ_only_at(was_a, was_b, id) {
    differ_only_at(a, b, id) and identical(b.trips.get(id), was_b.trips.get(id))
  } else {
    true
  }
}

spec fn differ_only_at(a: Book, b: Book, id: Int) -> Bool {
  identical((a.boat, a.first_year, a.years, a.next_id), (b.boat, b.first_year, b.years, b.next_id))
    and a.trips.has(id)
    and a.trips.keys() == b.trips.keys()
    and every other: Int {
      other == id or identical(a.trips.get(other), b.trips.get(other))
    }
}
