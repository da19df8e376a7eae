// Proves what a year's balances don't depend on.
part of ledger

// Whether the books have the same trips, in any order and under any ids, and start in the same
// year.
spec fn have_same_landings(a: Book, b: Book) -> Bool {
  a.first_year == b.first_year and is_permutation(a.trips.values(), b.trips.values())
}

// So deleting a trip and typing it again changes nothing. Nor do a later year's limits, or any
// year's lot.
pub proof fn lots_and_order_of_trips_are_ignored(a: Book, b: Book, index: Size) {
  require have_same_landings(a, b) and index < min(a.years.size, b.years.size)
  require every i in 0..=index { b.years[i].differs_only_in_lot(a.years[i]) }
  claim if settle_all(a) returns first and settle_all(b) returns second {
    first[index].swaps == second[index].swaps
      and every species: Species { first[index].of(species) == second[index].of(species) }
  }

  if settle_all(a) returns first and settle_all(b) returns second {
    same_start(a, first, b, second, index)
    prove is_settled(a, first, index) and is_settled(b, second, index)
    only_the_uncovered_changes(first[index], a.years[index], second[index], b.years[index])
  }
}

// A lease that's entered in the book gives just the season that the claims about leases speak of.
pub proof fn entering_a_lease_only_adds_it(before: Book, lease: Tally, after: Book, index: Size) {
  require have_same_landings(before, after) and index < min(before.years.size, after.years.size)
  require every i in 0..index { identical(before.years[i], after.years[i]) }
  require after.years[index].adds_lease(before.years[index], lease)

  (was, now) = (settle_all(before), settle_all(after))
  claim Season { terms: after.years[index], now: now[index] }.adds_lease(
    Season { terms: before.years[index], now: was[index] },
    lease,
  )

  same_start(before, was, after, now, index)
}

proof fn same_start(a: Book, first: [Settlement], b: Book, second: [Settlement], index: Int) {
  require first.size == a.years.size and every i in 0..first.size { is_settled(a, first, i) }
  require second.size == b.years.size and every i in 0..second.size { is_settled(b, second, i) }
  require have_same_landings(a, b) and 0 <= index < min(a.years.size, b.years.size)
  require every i in 0..index { b.years[i].differs_only_in_lot(a.years[i]) }
  require b.years[index].has_limits_of(a.years[index])
  decreases index
  claim every species: Species {
    first[index].of(species).carried_in == second[index].of(species).carried_in
      and first[index].of(species).used == second[index].of(species).used
  }

  prove every species: Species {
    first[index].of(species).used == second[index].of(species).used
  } by {
    same_use(a, b, species, index)
  }

  if index > 0 {
    same_start(a, first, b, second, index - 1)
    only_the_uncovered_changes(
      first[index - 1],
      a.years[index - 1],
      second[index - 1],
      b.years[index - 1],
    )
  }
}

proof fn same_use(a: Book, b: Book, species: Species, index: Int) {
  require have_same_landings(a, b) and 0 <= index < min(a.years.size, b.years.size)
  require a.years[index].of(species).factor == b.years[index].of(species).factor
  claim a.trips.values().sum(trip => cost_in_year(a, trip, species, index))
    == b.trips.values().sum(trip => cost_in_year(b, trip, species, index))
}
