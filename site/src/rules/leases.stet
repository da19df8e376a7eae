// Finds the lease that covers every trip of a forecast, and its cost. The lemmas that its proofs
// use are in lease_proofs.stet.
part of forecast

// Returns what to lease so that nothing stops the boat on any of `trips` more trips, in whole lots
// if the year has a lot. Rounding up isn't always enough: what a lot leaves spare can be swapped,
// and may use up a cap that another species needed.
pub fn Season.lease_for(self, mix: Mix, trips: Size) -> Tally {
  spec to_the_kilogram = @exact_lease_for(mix, trips)
  spec just_rounded = in_whole_lots(to_the_kilogram, @terms.lot)
  claim every species: Species { is_whole_lots(result.of(species), @terms.lot) }
  claim @is_covered_by(result, mix, trips) and @is_covered_once_entered(result, mix, trips)
  claim if @terms.lot == 0 { identical(result, to_the_kilogram) }

  // It's never less than with no lot, and is just that rounded up wherever that will do.
  claim every species: Species { result.of(species) >= to_the_kilogram.of(species) }
  claim if @is_covered_by(just_rounded, mix, trips) { identical(result, just_rounded) }

  // Otherwise it's still less than a lot over what would be needed without any swaps.
  claim is_in_bounds(result, @after(mix.over(trips)), @terms, @terms.lot)
  claim terminates

  exact = @exact_lease_for(mix, trips)
  rounded = in_whole_lots(exact, @terms.lot)
  if rounded == exact { return exact }
  end = @after(mix.over(trips))
  @grown_to_cover(rounded, @terms.lot, mix, trips, proof_only(end))
}

// Returns the lease that would be advised with no lot. That's usually what the last trip leaves
// uncovered. But the order in which species give changes as they're caught, so an earlier trip may
// be short of more.
pub fn Season.exact_lease_for(self, mix: Mix, trips: Size) -> Tally {
  spec last = @after(mix.over(trips))
  claim @is_covered_by(result, mix, trips) and @is_covered_once_entered(result, mix, trips)

  // Where the last trip's lease will do, it's just that, and no smaller one would cover that trip.
  claim if @is_covered_by(last.uncovered(), mix, trips) { identical(result, last.uncovered()) }

  // For what's been landed, it always will.
  claim if trips == 0 { identical(result, last.uncovered()) }

  // Otherwise it's still no more than would be needed without any swaps.
  claim is_in_bounds(result, last, @terms, 0)
  claim terminates

  end = @after(mix.over(trips))
  @grown_to_cover(end.uncovered(), 0, mix, trips, proof_only(end))
}

// Tops a lease up until it covers every trip.
fn Season.grown_to_cover(
  self,
  start: Tally,
  lot: Lot,
  mix: Mix,
  trips: Size,
  last: ProofOnly<Settlement>,
) -> Tally {
  proved require @leads_to(last, mix, trips) and is_in_bounds(start, last, @terms, lot)
  claim @is_covered_by(result, mix, trips) and @is_covered_once_entered(result, mix, trips)
  claim if @is_covered_by(start, mix, trips) { identical(result, start) }
  claim if trips == 0 and is_shortfall(start, last) { identical(result, start) }
  claim every species: Species { result.of(species) >= start.of(species) }
  claim is_in_bounds(result, last, @terms, lot)
  claim terminates

  var lease = start
  loop {
    // Each round adds at least a kilogram, and the lease never passes its upper bound.
    invariant is_in_bounds(lease, last, @terms, lot)
    decreases room_to_grow(lease, last, @terms)

    lease = @topped_up(lease, lot, mix, trips, last) else return lease
  }
}

// Adds the most that any of the trips still leaves uncovered, in whole lots, or returns none if
// `lease` will do.
fn Season.topped_up(
  self,
  lease: Tally,
  lot: Lot,
  mix: Mix,
  trips: Size,
  last: ProofOnly<Settlement>,
) -> Tally? {
  proved require @leads_to(last, mix, trips) and is_in_bounds(lease, last, @terms, lot)
  claim (result is none) == @is_covered_by(lease, mix, trips)
  claim if trips == 0 and is_shortfall(lease, last) { result is none }
  claim if result is none { @is_covered_once_entered(lease, mix, trips) }
  claim if result is some(larger) {
    is_in_bounds(larger, last, @terms, lot)
      and 0 <= room_to_grow(larger, last, @terms) < room_to_grow(lease, last, @terms)
      and every species: Species { larger.of(species) >= lease.of(species) }
  }

  supposed = @with_more(lease)
  ahead = supposed.forecast(mix, trips)
  proof shortfall_covers_what_is_landed(self, lease, supposed, mix, ahead.steps[0], last, trips)
  choke = ahead.choke() else {
    proof covers_once_entered(self, lease, supposed, ahead, mix, trips)
    return none
  }

  prove every count in 0..=trips {
    every it: Species {
      0
        <= ahead.steps[count].of(it).uncovered
        <= max(most_to_lease(last, @terms, it) - lease.of(it), 0)
    }
  } by {
    within_most_to_lease(self, lease, supposed, mix, ahead.steps[count], count, last, trips, it)
  }

  needed = Tally.by(species => lease.of(species) + ahead.most_uncovered(species))
  larger = in_whole_lots(needed, lot)
  proof less_room_to_grow(lease, larger, last, @terms, choke.species)
  larger
}

spec fn Season.is_covered_by(self, lease: Tally, mix: Mix, trips: Size) -> Bool {
  every step in @with_more(lease).forecast(mix, trips).steps { step.is_covered() }
}

// With `lease` entered under Limits, none of the trips leaves anything uncovered.
spec fn Season.is_covered_once_entered(self, lease: Tally, mix: Mix, trips: Size) -> Bool {
  every leased: Season {
    every count in 0..=trips {
      if leased.adds_lease(self, lease) and leased.after(mix.over(count)) returns step {
        step.is_covered()
      }
    }
  }
}

// It's in whole lots, and less than one lot over what would be needed without any swaps.
spec fn is_in_bounds(lease: Tally, last: Settlement, terms: YearTerms, lot: Lot) -> Bool {
  every species: Species {
    most = most_to_lease(last, terms, species)
    is_whole_lots(lease.of(species), lot)
      and 0 <= last.of(species).uncovered <= lease.of(species) < most + max(lot, 1)
  }
}

// A species' overrun, less what it may borrow.
spec fn most_to_lease(settled: Settlement, terms: YearTerms, species: Species) -> Int {
  may_borrow = terms.of(species).quota * terms.of(species).borrow_cap.units / 1000
  max(-settled.before_swaps.of(species) - may_borrow, 0)
}

// A lease adds to an allowance without moving a cap, just as carry-over does.
fn Season.with_more(self, allowance: Tally) -> Season {
  claim result.carries_more(self, allowance)

  now = settle(
    @terms,
    Tally.by(species => @now.of(species).carried_in + allowance.of(species)),
    Tally.by(species => @now.of(species).used),
  )
  Season { terms: @terms, now }
}

fn Forecast.most_uncovered(self, species: Species) -> Int {
  claim every step in @steps { step.of(species).uncovered <= result }
  claim any step in @steps { step.of(species).uncovered == result }

  @steps.map(step => step.of(species).uncovered).max() else panic("a forecast has a step for today")
}

// Returns what a lease costs, or none if some of it has no price yet.
pub fn lease_cost(lease: Tally, terms: YearTerms) -> Int? {
  claim (result is none)
    == any species: Species { lease.of(species) > 0 and terms.of(species).price == 0 }
  claim if result is some(cost) {
    cost == Species.all.sum(it => max(lease.of(it), 0) * terms.of(it).price)
  }

  var total = 0
  for done, species in Species.all {
    invariant total == Species.all[..done].sum(it => max(lease.of(it), 0) * terms.of(it).price)

    if lease.of(species) <= 0 { continue }
    if terms.of(species).price == 0 { return none }
    total += lease.of(species) * terms.of(species).price
  }

  total
}
