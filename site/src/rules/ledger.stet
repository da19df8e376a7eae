// Works out every year's accounts from the book. Each year starts from what the last one left,
// unless the skipper has typed another figure.
import ./accounts { Settlement, settle }
import ./book { Book }
import ./forecast { Season }
import ./same_swaps { only_the_uncovered_changes }
import ./species { Species, Tally }
import ./terms { YearTerms }
import ./trips { Trip, fishing_year }
import ./weights { whole_weight }

part same_balances

// The quota that a trip uses, at the factor of the year that it was landed in. A book has the year
// of each of its own trips.
pub spec fn cost(book: Book, trip: Trip, species: Species) -> Int {
  terms = book.years.get(fishing_year(trip.date) - book.first_year) else return 0
  trip.landed(species).whole + whole_weight(trip.landed(species).gutted, terms.of(species).factor)
}

spec fn cost_in_year(book: Book, trip: Trip, species: Species, index: Int) -> Int {
  if fishing_year(trip.date) == book.first_year + index { cost(book, trip, species) } else { 0 }
}

// Returns the quota that one trip uses. `terms` are those of its year.
pub fn charges(trip: Trip, terms: YearTerms) -> Tally {
  claim every species: Species {
    result.of(species) == trip.landed(species).charge(terms.of(species).factor)
  }

  Tally.by(species => trip.landed(species).charge(terms.of(species).factor))
}

fn used_in_year(book: Book, index: Size, species: Species) -> Int {
  proved require index < book.years.size
  claim result == book.trips.values().sum(trip => cost_in_year(book, trip, species, index))

  factor = book.years[index].of(species).factor
  trips = book.trips.values()
  var used = 0
  for at, trip in trips {
    invariant used == trips[..at].sum(it => cost_in_year(book, it, species, index))

    if fishing_year(trip.date) == book.first_year + index {
      used += trip.landed(species).charge(factor)
    }
  }

  used
}

spec fn is_settled(book: Book, years: [Settlement], index: Int) -> Bool {
  require 0 <= index < years.size <= book.years.size

  years[index].is_sound(book.years[index]) and every species: Species {
    account = years[index].of(species)
    left = if index == 0 {
      0
    } else {
      years[index - 1].of(species).carried_out - years[index - 1].of(species).borrowed
    }

    account.carried_in == (book.years[index].of(species).opening else left)
      and account.used == book.trips.values().sum(trip => cost_in_year(book, trip, species, index))
  }
}

// Returns what the last of the `earlier` years left, which is nothing if there are none.
pub fn left_by(earlier: [Settlement]) -> Tally {
  Tally.by(species => earlier.last()?.of(species).into_next_year() else 0)
}

// Returns a settlement for each of the book's years, in order.
pub fn settle_all(book: Book) -> List<Settlement> {
  claim result.size == book.years.size
  claim every index in 0..result.size { is_settled(book, result, index) }

  // Once the skipper has typed From last year, no earlier year can give him quota or take it away.
  claim every index, year in book.years {
    every species: Species {
      terms = year.of(species)
      if terms.opening is some(typed) {
        result[index].of(species).allowance()
          == terms.quota + typed + terms.leased_in - terms.leased_out
      }
    }
  }

  var years = List<Settlement>()
  for index, terms in book.years {
    invariant years.size == index

    left = left_by(years)
    carried_in = Tally.by(species => terms.of(species).opening else left.of(species))
    used = Tally.by(species => used_in_year(book, index, species))
    years.push(settle(terms, carried_in, used))
  }

  years
}

// Over all the years, a species is charged just what its landings convert to.
pub proof fn each_kilogram_is_charged_once(book: Book, species: Species) {
  years = settle_all(book)
  claim range_list(0, years.size).sum(index => years[index].of(species).used)
    == book.trips.values().sum(trip => cost(book, trip, species))

  prove every trip in book.trips.values() {
    cost(book, trip, species)
      == range_list(0, years.size).sum(index => cost_in_year(book, trip, species, index))
  } by {
    in_one_year(book, trip, species, years.size)
  }

  sum_by_rows_or_columns(
    range_list(0, years.size),
    book.trips.values(),
    (index, trip) => cost_in_year(book, trip, species, index),
    index => years[index].of(species).used,
    trip => cost(book, trip, species),
  )
}

proof fn in_one_year(book: Book, trip: Trip, species: Species, count: Int) {
  require count >= 0
  decreases count
  claim range_list(0, count).sum(index => cost_in_year(book, trip, species, index))
    == (if fishing_year(trip.date) - book.first_year < count {
      cost(book, trip, species)
    } else {
      0
    })

  if count > 0 { in_one_year(book, trip, species, count - 1) }
}
