// Plays the rest of a year forward, a trip at a time, and settles it after each.
import ./accounts { Settlement, settle }
import ./grounds { Mix }
import ./lots { in_whole_lots, is_whole_lots }
import ./same_swaps { only_the_uncovered_changes }
import ./species { Species, Tally }
import ./terms { Lot, YearTerms }

part leases

// No forecast looks further ahead than a trip on every day of a year.
pub const most_trips = 365

// Where a year stands now.
pub data Season { terms: YearTerms, now: Settlement }

// Returns the year's accounts if `extra` were caught as well.
pub fn Season.after(self, extra: Tally) -> Settlement {
  claim result.is_sound(@terms)
  claim every species: Species {
    result.of(species).used == @now.of(species).used + extra.of(species)
      and result.of(species).carried_in == @now.of(species).carried_in
  }

  settle(
    @terms,
    Tally.by(species => @now.of(species).carried_in),
    Tally.by(species => @now.of(species).used + extra.of(species)),
  )
}

// Returns how many whole trips the cod has room for, up to `most_trips`.
pub fn Season.trips_of_cod(self, mix: Mix) -> Size {
  spec cod = @now.of(:cod)
  spec room = cod.quota + cod.carried_in + cod.leased - cod.used
  claim result <= 365
  claim every count in 1..=365 {
    (count <= result) == (mix.caught.of(:cod) * count <= room * mix.trips)
  }

  (left, caught) = (@now.of(:cod).left(), mix.caught.of(:cod))
  if left < 0 { return 0 }
  if caught <= 0 { most_trips } else { min(left * mix.trips / caught, most_trips) }
}

// Whether `step` is the year's accounts after `count` more trips, with the catch rounded up.
pub spec fn Season.leads_to(self, step: Settlement, mix: Mix, count: Int) -> Bool {
  step.is_sound(@terms) and every species: Species {
    extra = step.of(species).used - @now.of(species).used
    step.of(species).carried_in == @now.of(species).carried_in
      and 0 <= extra * mix.trips - mix.caught.of(species) * count < mix.trips
  }
}

// `steps` has the accounts as they are now, and then after each further trip.
pub type Forecast { pub readonly steps: List<Settlement>, pub readonly mix: Mix }
  claim @steps.size > 0

pub fn Season.forecast(self, mix: Mix, trips: Size) -> Forecast {
  claim result.steps.size == trips + 1 and identical(result.mix, mix)
  claim every count in 0..=trips { identical(result.steps[count], @after(mix.over(count))) }
  claim every count in 0..=trips { @leads_to(result.steps[count], mix, count) }

  Forecast { steps: List.filled_by(trips + 1, count => @after(mix.over(count))), mix }
}

pub fn Season.until_cod_is_gone(self, mix: Mix) -> Forecast {
  claim result.steps.size == @trips_of_cod(mix) + 1
  claim every count, step in result.steps { @leads_to(step, mix, count) }

  // None of its trips goes past the cod allowance, so it never advises leasing cod for them.
  claim if @now.is_sound(@terms) {
    every count in 1..result.steps.size {
      result.steps[count].before_swaps.of(:cod) >= 0 and result.steps[count].of(:cod).uncovered == 0
    }
  }

  ahead = @forecast(mix, @trips_of_cod(mix))
  prove every count in 1..ahead.steps.size {
    ahead.steps[count].of(:cod).used
      <= @now.of(:cod).quota + @now.of(:cod).carried_in + @now.of(:cod).leased
  } by {
    prove @leads_to(ahead.steps[count], mix, count)
  }

  ahead
}

pub fn Forecast.trips(self) -> Size { @steps.size - 1 }

pub fn Forecast.end(self) -> read Settlement {
  claim identical(result, @steps[@steps.size - 1])

  @steps[@trips()]
}

// Whether it ends within the cod allowance, but with less than one more trip would take.
pub fn Forecast.uses_up_cod(self) -> Bool { 0 <= @end().of(:cod).left() < @mix.over(1).of(:cod) }

// On trip number `trip`, `species` goes past all that can be swapped or borrowed. If that's 0, it
// already has.
pub data Choke { species: Species, trip: Size }

pub fn Choke.safe_trips(self) -> Size { max(@trip - 1, 0) }

// Returns what would stop the boat first, or none if every trip is covered.
pub fn Forecast.choke(self) -> Choke? {
  claim (result is none) == every step in @steps { step.is_covered() }
  claim if result is some(choke) {
    choke.trip < @steps.size
      and @steps[choke.trip].of(choke.species).uncovered != 0
      and every earlier in 0..choke.trip { @steps[earlier].is_covered() }
  }

  trip = try @steps.find_where(step => not step.is_covered())
  step = @steps[trip]

  // If two run out on one trip, the first was the one that's over by more trips' worth.
  species = Species.all
      .filter(it => step.of(it).uncovered != 0)
      .max_by(it => step.of(it).uncovered * 1000 / max(@mix.caught.of(it).ceil_div(@mix.trips), 1))
    else panic("the step isn't covered")
  Choke { species, trip }
}

// Returns the trip on which a species passes its own allowance, before any swap or borrowing.
pub fn Forecast.runs_out_on(self, species: Species) -> Size? {
  claim every count, step in @steps {
    account = step.of(species)
    is_over = account.used > account.quota + account.carried_in + account.leased
    if count <= (result else @steps.size) { is_over == (result == count) }
  }

  claim (result else 0) < @steps.size

  @steps.find_where(step => step.of(species).left() < 0)
}

// Returns the cod that would be left uncaught if the boat tied up before the choke's trip.
pub fn Forecast.stranded_cod(self, choke: Choke) -> Int {
  require choke.trip < @steps.size

  spec cod = @steps[if choke.trip == 0 { 0 } else { choke.trip - 1 }].of(:cod)
  claim result >= 0 and cod.used + result == max(cod.quota + cod.carried_in + cod.leased, cod.used)

  max(@steps[choke.safe_trips()].of(:cod).left(), 0)
}

// Returns what to lease so that nothing stops the boat on any of `trips` more trips, in whole lots
// if the year has a lot. Rounding up isn't always enough: what a lot leaves spare can be swapped,
// and may use up a cap that another species needed.
pub fn Season.lease_for(self, mix: Mix, trips: Size) -> Tally {
  spec to_the_kilogram = @exact_lease_for(mix, trips)
  spec just_rounded = in_whole_lots(to_the_kilogram, @terms.lot)
  claim every species: Species { is_whole_lots(result.of(species), @terms.lot) }
  claim @is_covered_by(result, mix, trips) and @is_covered_once_entered(result, mix, trips)
  claim if @terms.lot == 0 { identical(result, to_the_kilogram) }

  // It's never less than with no lot, and is just that rounded up wherever that will do.
  claim every species: Species { result.of(species) >= to_the_kilogram.of(species) }
  claim if @is_covered_by(just_rounded, mix, trips) { identical(result, just_rounded) }

  // Otherwise it's still less than a lot over what would be needed without any swaps.
  claim is_in_bounds(result, @after(mix.over(trips)), @terms, @terms.lot)
  claim terminates

  exact = @exact_lease_for(mix, trips)
  rounded = in_whole_lots(exact, @terms.lot)
  if rounded == exact { return exact }
  end = @after(mix.over(trips))
  @grown_to_cover(rounded, @terms.lot, mix, trips, proof_only(end))
}

// Returns the lease that would be advised with no lot. That's usually what the last trip leaves
// uncovered. But the order in which species give changes as they're caught, so an earlier trip may
// be short of more.
pub fn Season.exact_lease_for(self, mix: Mix, trips: Size) -> Tally {
  spec last = @after(mix.over(trips))
  claim @is_covered_by(result, mix, trips) and @is_covered_once_entered(result, mix, trips)

  // Where the last trip's lease will do, it's just that, and no smaller one would cover that trip.
  claim if @is_covered_by(last.uncovered(), mix, trips) { identical(result, last.uncovered()) }

  // For what's been landed, it always will.
  claim if trips == 0 { identical(result, last.uncovered()) }

  // Otherwise it's still no more than would be needed without any swaps.
  claim is_in_bounds(result, last, @terms, 0)
  claim terminates

  end = @after(mix.over(trips))
  @grown_to_cover(end.uncovered(), 0, mix, trips, proof_only(end))
}

// Tops a lease up until it covers every trip.
fn Season.grown_to_cover(
  self,
  start: Tally,
  lot: Lot,
  mix: Mix,
  trips: Size,
  last: ProofOnly<Settlement>,
) -> Tally {
  proved require @leads_to(last, mix, trips) and is_in_bounds(start, last, @terms, lot)
  claim @is_covered_by(result, mix, trips) and @is_covered_once_entered(result, mix, trips)
  claim if @is_covered_by(start, mix, trips) { identical(result, start) }
  claim if trips == 0 and is_shortfall(start, last) { identical(result, start) }
  claim every species: Species { result.of(species) >= start.of(species) }
  claim is_in_bounds(result, last, @terms, lot)
  claim terminates

  var lease = start
  loop {
    // Each round adds at least a kilogram, and the lease never passes its upper bound.
    invariant is_in_bounds(lease, last, @terms, lot)
    decreases room_to_grow(lease, last, @terms)

    lease = @topped_up(lease, lot, mix, trips, last) else return lease
  }
}

// Adds the most that any of the trips still leaves uncovered, in whole lots, or returns none if
// `lease` will do.
fn Season.topped_up(
  self,
  lease: Tally,
  lot: Lot,
  mix: Mix,
  trips: Size,
  last: ProofOnly<Settlement>,
) -> Tally? {
  proved require @leads_to(last, mix, trips) and is_in_bounds(lease, last, @terms, lot)
  claim (result is none) == @is_covered_by(lease, mix, trips)
  claim if trips == 0 and is_shortfall(lease, last) { result is none }
  claim if result is none { @is_covered_once_entered(lease, mix, trips) }
  claim if result is some(larger) {
    is_in_bounds(larger, last, @terms, lot)
      and 0 <= room_to_grow(larger, last, @terms) < room_to_grow(lease, last, @terms)
      and every species: Species { larger.of(species) >= lease.of(species) }
  }

  supposed = @with_more(lease)
  ahead = supposed.forecast(mix, trips)
  proof shortfall_covers_what_is_landed(self, lease, supposed, mix, ahead.steps[0], last, trips)
  choke = ahead.choke() else {
    proof covers_once_entered(self, lease, supposed, ahead, mix, trips)
    return none
  }

  prove every count in 0..=trips {
    every it: Species {
      0
        <= ahead.steps[count].of(it).uncovered
        <= max(most_to_lease(last, @terms, it) - lease.of(it), 0)
    }
  } by {
    within_most_to_lease(self, lease, supposed, mix, ahead.steps[count], count, last, trips, it)
  }

  needed = Tally.by(species => lease.of(species) + ahead.most_uncovered(species))
  larger = in_whole_lots(needed, lot)
  proof less_room_to_grow(lease, larger, last, @terms, choke.species)
  larger
}

spec fn Season.is_covered_by(self, lease: Tally, mix: Mix, trips: Size) -> Bool {
  every step in @with_more(lease).forecast(mix, trips).steps { step.is_covered() }
}

// With `lease` entered under Limits, none of the trips leaves anything uncovered.
spec fn Season.is_covered_once_entered(self, lease: Tally, mix: Mix, trips: Size) -> Bool {
  every leased: Season {
    every count in 0..=trips {
      if leased.adds_lease(self, lease) and leased.after(mix.over(count)) returns step {
        step.is_covered()
      }
    }
  }
}

// It's in whole lots, and less than one lot over what would be needed without any swaps.
spec fn is_in_bounds(lease: Tally, last: Settlement, terms: YearTerms, lot: Lot) -> Bool {
  every species: Species {
    most = most_to_lease(last, terms, species)
    is_whole_lots(lease.of(species), lot)
      and 0 <= last.of(species).uncovered <= lease.of(species) < most + max(lot, 1)
  }
}

// A species' overrun, less what it may borrow.
spec fn most_to_lease(settled: Settlement, terms: YearTerms, species: Species) -> Int {
  may_borrow = terms.of(species).quota * terms.of(species).borrow_cap.units / 1000
  max(-settled.before_swaps.of(species) - may_borrow, 0)
}

// A lease adds to an allowance without moving a cap, just as carry-over does.
fn Season.with_more(self, allowance: Tally) -> Season {
  claim result.carries_more(self, allowance)

  now = settle(
    @terms,
    Tally.by(species => @now.of(species).carried_in + allowance.of(species)),
    Tally.by(species => @now.of(species).used),
  )
  Season { terms: @terms, now }
}

fn Forecast.most_uncovered(self, species: Species) -> Int {
  claim every step in @steps { step.of(species).uncovered <= result }
  claim any step in @steps { step.of(species).uncovered == result }

  @steps.map(step => step.of(species).uncovered).max() else panic("a forecast has a step for today")
}

// Returns what a lease costs, or none if some of it has no price yet.
pub fn lease_cost(lease: Tally, terms: YearTerms) -> Int? {
  claim (result is none)
    == any species: Species { lease.of(species) > 0 and terms.of(species).price == 0 }
  claim if result is some(cost) {
    cost == Species.all.sum(it => max(lease.of(it), 0) * terms.of(it).price)
  }

  var total = 0
  for done, species in Species.all {
    invariant total == Species.all[..done].sum(it => max(lease.of(it), 0) * terms.of(it).price)

    if lease.of(species) <= 0 { continue }
    if terms.of(species).price == 0 { return none }
    total += lease.of(species) * terms.of(species).price
  }

  total
}
