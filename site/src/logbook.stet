// The page's state: the saved book, its history for Undo, and the year that's being looked at.
import json { Json }
import locale
import storage
import time { Date }
import extra/undo
import ./example { example_book }
import ./rules/book { Book }
import ./rules/ledger
import ./rules/species { Species }
import ./rules/terms { Terms, YearTerms }
import ./rules/trips { fishing_year }

data Saved { book: Book, is_example: Bool }
Saved is Json { is_saved = true }

// Undo would erase what another tab has saved, so such a save ends the history.
live store = storage.slot(
  "landing-grid",
  Saved { book: example_book(), is_example: true },
  area: :unsent,  // This area outlasts a browser that's killed just after a save.
  on.outside_change: @history.clear(),
)

var history = undo.History<Saved>.new(max_steps: 100)

pub var today = local_today()
var chosen_year: Int? = none

pub live book = @store.value.book
pub live is_example = @store.value.is_example
pub live is_unreadable = @store.is_unreadable
pub live has_failed_to_save = @store.has_failed
pub live can_undo = @history.can_undo()
pub live can_redo = @history.can_redo()

pub live year = (@chosen_year else fishing_year(@today)).clamp(@book.first_year, @book.last_year())
pub live terms = copy @book.terms(@year)
pub live species = @book.species()
live settlements = ledger.settle_all(@book)
pub live settled = copy @settlements[@year - @book.first_year]

// From last year as it's worked out, even where a typed figure takes its place.
pub live worked_out = ledger.left_by(@settlements[..@year - @book.first_year])

fn local_today() -> Date {
  locale.local_date(Clock.now()) else panic("the clock has no date")
}

// `today` can be a minute behind the clock, which is too much for judging a trip's date.
pub fn refresh_today() -> ignorable Date {
  @today = local_today()
  @today
}

// A wheelhouse may keep the page open for weeks.
task follow_the_date {
  loop {
    await sleep(1m)
    refresh_today()
  }
}

pub fn show_year(year: Int) { @chosen_year = year }

// Saves a change as one step of the history. If it fails, nothing is changed.
pub fn change<E>(make_change: pure fn(edit Book) fails E) fails E {
  before = @store.change(saved => {
    unchanged = copy saved
    make_change(edit saved.book)
    unchanged
  })

  if before != @store.value { @history.record(before) }
}

// Changes the terms of the year that's shown.
pub fn change_year<E>(make_change: pure fn(edit YearTerms) fails E) fails E {
  change_given_year(@year, make_change)
}

pub fn change_given_year<E>(given: Int, make_change: pure fn(edit YearTerms) fails E) fails E {
  change(book => {
    if not book.has_year(given) { return }
    var changed = copy book.terms(given)
    make_change(edit changed)
    book.set_terms(given, changed)
  })
}

pub fn change_terms<E>(species: Species, make_change: pure fn(edit Terms) fails E) fails E {
  change_year(year => {
    var changed = copy year.of(species)
    make_change(edit changed)
    year.set(species, changed)
  })
}

// Puts another book in this one's place, as a step that can be undone.
pub fn replace_book(other: Book) {
  @history.record(copy @store.value)
  @store.set(Saved { book: @book.replaced_by(other), is_example: false })
  @chosen_year = none
}

pub fn start_next_year() {
  change(book => book.start_next_year())
  show_year(@book.last_year())
}

pub fn step_back() {
  var saved = copy @store.value
  if @history.undo(edit saved) { return_to(saved) }
}

pub fn step_forward() {
  var saved = copy @store.value
  if @history.redo(edit saved) { return_to(saved) }
}

fn return_to(saved: Saved) {
  @store.set(Saved { ..saved, book: @book.undone_to(saved.book) })
}
