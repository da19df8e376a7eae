// An import before it's saved: the sheet's trips, and what the skipper has chosen to do with each.
import time { Date }
import ./book { Book }
import ./ledger
import ./matching { Kind }
import ./species { Tally }
import ./trips { Trip }

// `replace` has the id of a trip in the book.
pub type Choice = skip | add | replace(Int)

pub data BookChanged {}

// `book` is the book as it was when the sheet was read. Each trip has a kind and a choice.
pub type Preview {
  pub readonly book: Book,
  pub readonly trips: List<Trip>,
  pub readonly kinds: List<Kind>,
  pub readonly choices: List<Choice>,
  pub readonly unmatched: Map<Int, Trip>,
}

pub fn Preview.new(book: Book, trips: [Trip]) -> Preview {
  found = matching.of(book, trips)
  choices = found.kinds.map(kind => if kind == :new { Choice.add } else { Choice.skip })
  Preview { book, trips, kinds: found.kinds, choices, unmatched: found.unmatched }
}

// Whether the book's trip `id` is one of those that put the sheet's trip at `index` in doubt.
pub fn Preview.is_beside(self, index: Size, id: Int) -> Bool {
  saved = @book.trips.get(id) else return false
  saved.date == @trips[index].date or (@unmatched.has(id) and saved.has_weights_of(@trips[index]))
}

// Returns the places of the sheet's earlier trips that have this one's date and weights.
pub fn Preview.earlier_twins(self, index: Size) -> List<Int> {
  List.filled_by(index, at => at).filter(at => @trips[at].is_twin_of(@trips[index]))
}

pub fn Preview.can_choose(self, index: Size, choice: Choice) -> Bool {
  @kinds[index] == :to_check and match choice {
    :skip | :add => true
    :replace(id) => @is_beside(index, id)
      and @unmatched.has(id)
      and (@choices[index] == choice or not @choices.has(choice))
  }
}

// It does nothing if the choice isn't open.
pub fn Preview.choose(edit self, index: Size, choice: Choice) {
  if @can_choose(index, choice) { @choices[index] = choice }
}

// Returns the book with each chosen trip logged or corrected, as the skipper would by typing it.
fn Preview.outcome(self, today: Date) -> Book {
  var book = copy @book
  for index, trip in @trips {
    match @choices[index] {
      :skip => {}
      :add => book.enter(trip, today)
      :replace(id) => {
        saved = @book.trips[id]
        book.amend(id, saved, in_place_of(saved, trip), today)
      }
    }
  }

  book
}

fn in_place_of(saved: Trip, trip: Trip) -> Trip {
  if trip.ground.is_empty() { Trip { ..trip, ground: saved.ground } } else { trip }
}

// Returns how much more quota each of the book's years would use.
pub fn Preview.change_in_use(self, today: Date) -> List<Tally> {
  (before, after) = (ledger.settle_all(@book), ledger.settle_all(@outcome(today)))
  List.filled_by(
    before.size,
    year => Tally.by(species => after[year].of(species).used - before[year].of(species).used),
  )
}

pub fn Preview.save_to(self, edit book: Book, today: Date) {
  if book != @book { fail BookChanged {} }
  book = @outcome(today)
}
