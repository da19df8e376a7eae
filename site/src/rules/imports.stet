// An import before it's saved: the sheet's trips, and what the skipper has chosen to do with each.
import time { Date }
import ./book { Book }
import ./ledger
import ./matching { Kind, is_left_over, kind_of, twins }
import ./species { Species, Tally }
import ./trips { Trip, fishing_year }

part repeated_imports

// `replace` has the id of a trip in the book.
pub type Choice = skip | add | replace(Int)

pub data BookChanged {}

// `book` is the book as it was when the sheet was read. Each trip has a kind and a choice.
pub type Preview {
  pub readonly book: Book,
  pub readonly trips: List<Trip>,
  pub readonly kinds: List<Kind>,
  pub readonly choices: List<Choice>,
  pub readonly unmatched: Map<Int, Trip>,
}
  claim @kinds.size == @trips.size and @choices.size == @trips.size
  claim every index, kind in @kinds { kind == kind_of(@book.trips.values(), @trips, index) }
  claim is_left_over(@unmatched, @book, @trips)
  // Only a trip that's to check leaves any choice.
  claim every index, kind in @kinds {
    (kind != :new or @choices[index] == :add)
      and (kind != :already_there or @choices[index] == :skip)
  }
  // A line replaces only a trip that's beside it, and that nothing else matches or replaces.
  claim every index, choice in @choices {
    if choice is :replace(id) {
      @unmatched.has(id)
        and (@unmatched[id].date == @trips[index].date
          or @unmatched[id].has_weights_of(@trips[index]))
        and every at, other in @choices { at == index or other != choice }
    }
  }

pub fn Preview.new(book: Book, trips: [Trip]) -> Preview {
  claim identical(result.book, book) and identical(result.trips, trips)
  claim result.is_untouched()

  found = matching.of(book, trips)
  choices = found.kinds.map(kind => if kind == :new { Choice.add } else { Choice.skip })
  Preview { book, trips, kinds: found.kinds, choices, unmatched: found.unmatched }
}

// Whether no choice has been made.
spec fn Preview.is_untouched(self) -> Bool {
  every index, kind in @kinds { kind == :new or @choices[index] == :skip }
}

// Whether the book's trip `id` is one of those that put the sheet's trip at `index` in doubt.
pub fn Preview.is_beside(self, index: Size, id: Int) -> Bool {
  saved = @book.trips.get(id) else return false
  saved.date == @trips[index].date or (@unmatched.has(id) and saved.has_weights_of(@trips[index]))
}

// Returns the places of the sheet's earlier trips that have this one's date and weights.
pub fn Preview.earlier_twins(self, index: Size) -> List<Int> {
  List.filled_by(index, at => at).filter(at => @trips[at].is_twin_of(@trips[index]))
}

pub fn Preview.can_choose(self, index: Size, choice: Choice) -> Bool {
  @kinds[index] == :to_check and match choice {
    :skip | :add => true
    :replace(id) => @is_beside(index, id)
      and @unmatched.has(id)
      and (@choices[index] == choice or not @choices.has(choice))
  }
}

// It does nothing if the choice isn't open.
pub fn Preview.choose(edit self, index: Size, choice: Choice) {
  claim identical(self, Preview { ..old self, choices: @choices })
  claim every at, it in @choices {
    it
      == (if at == index and (old self).can_choose(index, choice) {
        choice
      } else {
        (old @choices)[at]
      })
  }

  if @can_choose(index, choice) { @choices[index] = choice }
}

// The trips that are to be added, among the sheet's first `count`.
spec fn Preview.added(self, count: Int) -> [Trip] {
  require 0 <= count <= @trips.size

  range_list(0, count).filter(index => @choices[index] == :add).map(index => @trips[index])
}

// Whether `after` is the book with just the first `count` choices carried out.
spec fn Preview.is_done_in(self, after: Book, count: Int) -> Bool {
  require 0 <= count <= @trips.size

  size = @book.trips.size
  after.has_setup_of(@book)
    and after.trips.size >= size
    and after.trips.keys()[..size] == @book.trips.keys()
    and identical(after.trips.values()[size..], @added(count))
    and (every id, saved in @book.trips {
      after.trips.has(id)
        and (@choices[..count].has(:replace(id)) or identical(after.trips[id], saved))
    })
    and every index in 0..count {
      if @choices[index] is :replace(id) {
        (now, line) = (after.trips[id], @trips[index])
        now.is_twin_of(line)
          and now.ground == (if line.ground == "" { @book.trips[id].ground } else { line.ground })
      }
    }
}

spec fn Preview.has_sound_dates(self, today: Date) -> Bool {
  every trip in @trips {
    @book.has_year(fishing_year(trip.date)) and trip.date <= today
  }
}

// Returns the book with each chosen trip logged or corrected, as the skipper would by typing it.
fn Preview.outcome(self, today: Date) -> Book {
  claim if @has_sound_dates(today) { succeeds }
  claim if succeeds { @is_done_in(result, @trips.size) }
  claim if every it in @choices { it == :skip } { succeeds and identical(result, @book) }

  var book = copy @book
  for index, choice in @choices {
    invariant @is_done_in(book, index)
    invariant identical(book, @book) or any it in @choices { it != :skip }

    match choice {
      :skip => {}
      :add => @add_to(edit book, index, today)
      :replace(id) => @replace_in(edit book, index, id, today)
    }
  }

  book
}

fn Preview.add_to(self, edit book: Book, index: Size, today: Date) {
  proved require index < @trips.size and @choices[index] == :add and @is_done_in(book, index)
  claim if @has_sound_dates(today) { succeeds }
  claim if succeeds { @is_done_in(book, index + 1) }

  book.enter(@trips[index], today)
  prove identical(@added(index + 1), @added(index) + [@trips[index]])
}

fn Preview.replace_in(self, edit book: Book, index: Size, id: Int, today: Date) {
  proved require index < @trips.size
    and @choices[index] == :replace(id)
    and @is_done_in(book, index)
  claim if @has_sound_dates(today) { succeeds }
  claim if succeeds { @is_done_in(book, index + 1) }

  saved = @book.trips[id]
  prove not @choices[..index].has(:replace(id)) and identical(book.trips[id], saved)
  book.amend(id, saved, in_place_of(saved, @trips[index]), today)
  prove identical(@added(index + 1), @added(index))
  prove every at in @book.trips.size..book.trips.size {
    book.trips.keys()[at] != id
      and identical(book.trips.values()[at], (old book).trips.values()[at])
  }
}

fn in_place_of(saved: Trip, trip: Trip) -> Trip {
  if trip.ground.is_empty() { Trip { ..trip, ground: saved.ground } } else { trip }
}

// Returns how much more quota each of the book's years would use.
pub fn Preview.change_in_use(self, today: Date) -> List<Tally> {
  claim if succeeds {
    @outcome(today) returns after
      and result.size == @book.years.size
      and every year, change in result {
        every species: Species {
          change.of(species)
            == ledger.settle_all(after)[year].of(species).used
              - ledger.settle_all(@book)[year].of(species).used
        }
      }
  }

  (before, after) = (ledger.settle_all(@book), ledger.settle_all(@outcome(today)))
  List.filled_by(
    before.size,
    year => Tally.by(species => after[year].of(species).used - before[year].of(species).used),
  )
}

pub fn Preview.save_to(self, edit book: Book, today: Date) {
  claim if old book != @book { fails } else if @has_sound_dates(today) { succeeds }
  claim if fails { identical(book, old book) } else { @is_done_in(book, @trips.size) }
  claim if succeeds { @outcome(today) returns shown and identical(book, shown) }

  if book != @book { fail BookChanged {} }
  book = @outcome(today)
}
