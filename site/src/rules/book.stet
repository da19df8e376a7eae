// All that the skipper has entered. It holds no balances: those are worked out from it afresh.
import json { Json }
import time { Date }
import ./species { Species }
import ./terms { Opening, Rate, Terms, YearTerms }
import ./trips { Trip, fishing_year }
import ./weights { Factor }

pub type StartYear = Int where 1990 <= it <= 2200, "must be a year from 1990 to 2200"

pub type Refusal = outside_years(Int) | after_today(Date) | no_such_trip

pub type Book {
  pub boat: Text,
  pub readonly first_year: StartYear,
  pub readonly years: List<YearTerms>,
  pub readonly trips: Map<Int, Trip> = Map(),
  pub readonly next_id: Int = 1,
}
  claim @years.size > 0
  // Every trip has a year to be charged to.
  claim every _, trip in @trips { 0 <= fishing_year(trip.date) - @first_year < @years.size }
  claim every id, _ in @trips { id < @next_id }
  // These three cover any method that's added later, too.
  claim every method { @first_year == old @first_year and @next_id >= old @next_id }
  claim every method except [log, enter, correct, amend, remove] { identical(@trips, old @trips) }
  claim every method except [
    set_terms,
    start_next_year,
    drop_last_year,
    add_species,
    drop_species,
  ] { identical(@years, old @years) }

// A backup is a Book by itself, so this is marked as saved even though the page's slot holds one.
pub Book is Json {
  is_saved = true
  version = 2

  fn upgrade(take old: BookV1) -> Book {
    var years = copy old.years
    for species, opening in old.openings {
      years[0].set(species, Terms { ..years[0].of(species), opening })
    }

    Book {
      boat: old.boat,
      first_year: old.first_year,
      years,
      trips: old.trips,
      next_id: old.next_id,
    }
  }
}

// Older books and backups keep the first year's From last year apart from its terms.
type BookV1 {
  boat: Text,
  first_year: StartYear,
  years: List<YearTerms>,
  openings: Map<Species, Opening> = Map(),
  trips: Map<Int, Trip> = Map(),
  next_id: Int = 1,
}
  claim @years.size > 0
  claim every _, trip in @trips { 0 <= fishing_year(trip.date) - @first_year < @years.size }
  claim every id, _ in @trips { id < @next_id }

pub BookV1 is Json

pub fn Book.new(boat: Str, first_year: StartYear, terms: YearTerms) -> Book {
  Book { boat, first_year, years: [terms] }
}

// Returns another version of this book from its history. Another tab may still be editing a trip,
// which it knows by its id, so no id that has been given is ever free again.
pub fn Book.undone_to(self, version: Book) -> Book {
  claim result.next_id >= @next_id
  claim identical(result.trips, version.trips) and result.has_setup_of(version)

  Book { ..version, next_id: max(@next_id, version.next_id) }
}

// Returns `other`, with ids for its trips that this book has never given.
pub fn Book.replaced_by(self, other: Book) -> Book {
  claim result.next_id >= @next_id and every id, _ in result.trips { id >= @next_id }
  claim result.trips.values() == other.trips.values() and result.has_setup_of(other)

  var book = Book { ..other, trips: Map(), next_id: @next_id }
  trips = other.trips.values()
  for done, trip in trips {
    invariant book.trips.values() == trips[..done] and book.has_setup_of(other)
    invariant book.next_id >= @next_id and every id, _ in book.trips { id >= @next_id }

    book.log(trip) catch _ { panic("a book has the year of each of its trips") }
  }

  book
}

pub spec fn Book.has_setup_of(self, other: Book) -> Bool {
  identical((@boat, @first_year, @years), (other.boat, other.first_year, other.years))
}

pub fn Book.last_year(self) -> Int { @first_year + @years.size - 1 }

pub fn Book.has_year(self, year: Int) -> Bool { @first_year <= year <= @last_year() }

pub fn Book.terms(self, year: Int) -> read YearTerms {
  require @has_year(year)
  claim identical(result, @years[year - @first_year])

  @years[year - @first_year]
}

// Returns a year's trips, with the earliest first.
pub fn Book.trips_in(self, year: Int) -> List<Trip> {
  claim is_permutation(result, @trips.values().filter(trip => fishing_year(trip.date) == year))
  claim every i in 1..result.size { result[i - 1].date <= result[i].date }

  @trips.values().filter(trip => fishing_year(trip.date) == year).sorted_by(trip => trip.date)
}

// Logs a trip that the skipper has typed.
pub fn Book.enter(edit self, trip: Trip, today: Date) {
  claim succeeds == ((old self).has_year(fishing_year(trip.date)) and trip.date <= today)
  claim if fails { identical(self, old self) }
  claim if succeeds { identical(@trips.values(), (old @trips).values() + [trip]) }
  claim every id, it in old @trips { identical(@trips.get(id), some(it)) }
  claim @gains_no_future_date(old self, today)

  @check_new_date(trip, today)
  @log(trip)
}

// Every trip is still there, and one is dated after today only if it already had that date.
spec fn Book.gains_no_future_date(self, before: Book, today: Date) -> Bool {
  (every id, _ in before.trips { @trips.has(id) }) and every id, trip in @trips {
    trip.date <= today or (before.trips.has(id) and before.trips[id].date == trip.date)
  }
}

// Returns the trip's id. It takes any day of the book's years, as a backup's trips need.
pub fn Book.log(edit self, trip: Trip) -> ignorable Int {
  claim succeeds == (old self).has_year(fishing_year(trip.date))
  claim if fails { identical(self, old self) }
  claim if succeeds { not (old @trips).has(result) and @trips.get(result) == trip }
  claim if succeeds { @trips.values() == (old @trips).values() + [trip] }

  @check_year_of(trip)
  @trips[@next_id] = trip
  @next_id += 1
  @next_id - 1
}

fn Book.correct(edit self, id: Int, trip: Trip) {
  claim succeeds == ((old @trips).has(id) and (old self).has_year(fishing_year(trip.date)))
  claim if fails { identical(self, old self) } else { @trips.get(id) == trip }
  claim every other: Int {
    other == id or identical(@trips.get(other), (old @trips).get(other))
  }

  if not @trips.has(id) { fail Refusal.no_such_trip }
  @check_year_of(trip)
  @trips[id] = trip
}

// Corrects just the cells of a trip that differ between `seen` and `typed`. So a trip that's
// already dated after today can be corrected with its date left alone.
pub fn Book.amend(edit self, id: Int, seen: Trip, typed: Trip, today: Date) {
  claim succeeds
    == ((old @trips).has(id)
      and (typed.date == seen.date
        or ((old self).has_year(fishing_year(typed.date)) and typed.date <= today)))
  claim @gains_no_future_date(old self, today)
  claim if fails {
    identical(self, old self)
  } else {
    @trips[id].is_amended((old @trips)[id], seen, typed)
  }

  claim every other: Int {
    other == id or identical(@trips.get(other), (old @trips).get(other))
  }

  claim @trips.keys() == (old @trips).keys()
  claim if succeeds { identical(@trips[id], (old @trips)[id].amended(seen, typed)) }

  saved = @trips.get(id) else fail Refusal.no_such_trip
  if typed.date != seen.date { @check_new_date(typed, today) }
  @correct(id, saved.amended(seen, typed))
}

pub fn Book.remove(edit self, id: Int) {
  claim not @trips.has(id) and @trips.keys() == (old @trips).keys().filter(other => other != id)
  claim every other: Int {
    other == id or identical(@trips.get(other), (old @trips).get(other))
  }

  @trips.retain((other, _) => other != id)
}

fn Book.check_year_of(self, trip: Trip) {
  year = fishing_year(trip.date)
  if not @has_year(year) { fail Refusal.outside_years(year) }
}

pub fn Book.check_new_date(self, trip: Trip, today: Date) {
  @check_year_of(trip)
  if trip.date > today { fail Refusal.after_today(trip.date) }
}

pub fn Book.set_terms(edit self, year: Int, terms: YearTerms) {
  require @has_year(year)
  claim @years.size == (old @years).size
  claim every index, it in @years {
    identical(it, if @first_year + index == year { terms } else { (old @years)[index] })
  }

  @years[year - @first_year] = terms
}

pub fn Book.start_next_year(edit self) {
  claim identical(@years, old @years + [(old @years)[(old @years).size - 1].renewed()])

  @years.push(@years[@years.size - 1].renewed())
}

pub fn Book.can_drop_last_year(self) -> Bool {
  @years.size > 1 and @trips.all((_, trip) => fishing_year(trip.date) != @last_year())
}

// It does nothing if that year has trips, or is the only one.
pub fn Book.drop_last_year(edit self) {
  spec last = (old @years).size - 1
  spec has_trips = any _, trip in old @trips { fishing_year(trip.date) == old @first_year + last }
  claim identical(@years, if last == 0 or has_trips { old @years } else { (old @years)[..last] })

  if @can_drop_last_year() { @years.truncate(@years.size - 1) }
}

// Returns the species that have a column: cod, and any other with terms or figures in some year.
pub fn Book.species(self) -> List<Species> {
  claim every species: Species { result.has(species) or not @has_landed(species) }

  // Nor is any quota hidden, which could still be swapped or count toward the caps.
  claim every species: Species {
    result.has(species) or every year in @years {
      terms = year.of(species)
      terms.quota == 0 and terms.leased_in == 0 and terms.leased_out == 0 and terms.opening is none
    }
  }

  Species.all.filter(species => {
    has_terms = @years.any(year => year.by_species.has(species))
    species == :cod or has_terms or @has_landed(species)
  })
}

pub fn Book.has_landed(self, species: Species) -> Bool {
  claim result == any _, trip in @trips {
    trip.landed(species).gutted > 0 or trip.landed(species).whole > 0
  }

  @trips.any((_, trip) => not trip.landed(species).is_empty())
}

// Gives a species a column, with this factor and cod equivalent in every year.
pub fn Book.add_species(edit self, species: Species, factor: Factor, rate: Rate) {
  claim @years.size == (old @years).size
  claim every index, year in @years {
    year.by_species.has(species)
      and year.of(species) == Terms { ..(old @years)[index].of(species), factor, rate }
      and year.differs_only_in(species, (old @years)[index])
  }

  claim identical(@years, listing(old @years, species, factor, rate))

  @years = listing(@years, species, factor, rate)
}

fn listing(years: [YearTerms], species: Species, factor: Factor, rate: Rate) -> List<YearTerms> {
  claim result.size == years.size
  claim every index, year in result {
    year.by_species.has(species)
      and year.of(species) == Terms { ..years[index].of(species), factor, rate }
      and year.differs_only_in(species, years[index])
  }

  var changed: List<YearTerms> = years
  for edit year in changed {
    year.set(species, Terms { ..year.of(species), factor, rate })
  }

  changed
}

pub fn Book.can_drop(self, species: Species) -> Bool {
  species != :cod and not @has_landed(species)
}

// Forgets a species' terms in every year. It does nothing if any of it has been landed.
pub fn Book.drop_species(edit self, species: Species) {
  claim if species == :cod or (old self).has_landed(species) {
    identical(self, old self)
  } else {
    every year in @years { not year.by_species.has(species) }
  }

  claim @years.size == (old @years).size
  claim every index, year in @years { year.differs_only_in(species, (old @years)[index]) }
  claim if (old self).can_drop(species) { identical(@years, forgetting(old @years, species)) }

  if not @can_drop(species) { return }
  @years = forgetting(@years, species)
}

fn forgetting(years: [YearTerms], species: Species) -> List<YearTerms> {
  claim result.size == years.size
  claim every index, year in result {
    not year.by_species.has(species) and year.differs_only_in(species, years[index])
  }

  var changed: List<YearTerms> = years
  for edit year in changed { year.by_species.retain((other, _) => other != species) }
  changed
}
