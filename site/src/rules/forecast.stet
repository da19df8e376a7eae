// Plays the rest of a year forward, a trip at a time, and settles it after each. What to lease for
// those trips is in leases.stet.
import ./accounts { Settlement, settle }
import ./grounds { Mix }
import ./lots { in_whole_lots, is_whole_lots }
import ./same_swaps { only_the_uncovered_changes }
import ./species { Species, Tally }
import ./terms { Lot, YearTerms }

part leases, lease_proofs

// No forecast looks further ahead than a trip on every day of a year.
pub const most_trips = 365

// Where a year stands now.
pub data Season { terms: YearTerms, now: Settlement }

// Returns the year's accounts if `extra` were caught as well.
pub fn Season.after(self, extra: Tally) -> Settlement {
  claim result.is_sound(@terms)
  claim every species: Species {
    result.of(species).used == @now.of(species).used + extra.of(species)
      and result.of(species).carried_in == @now.of(species).carried_in
  }

  settle(
    @terms,
    Tally.by(species => @now.of(species).carried_in),
    Tally.by(species => @now.of(species).used + extra.of(species)),
  )
}

// Returns how many whole trips the cod has room for, up to `most_trips`.
pub fn Season.trips_of_cod(self, mix: Mix) -> Size {
  spec cod = @now.of(:cod)
  spec room = cod.quota + cod.carried_in + cod.leased - cod.used
  claim result <= 365
  claim every count in 1..=365 {
    (count <= result) == (mix.caught.of(:cod) * count <= room * mix.trips)
  }

  (left, caught) = (@now.of(:cod).left(), mix.caught.of(:cod))
  if left < 0 { return 0 }
  if caught <= 0 { most_trips } else { min(left * mix.trips / caught, most_trips) }
}

// Whether `step` is the year's accounts after `count` more trips, with the catch rounded up.
pub spec fn Season.leads_to(self, step: Settlement, mix: Mix, count: Int) -> Bool {
  step.is_sound(@terms) and every species: Species {
    extra = step.of(species).used - @now.of(species).used
    step.of(species).carried_in == @now.of(species).carried_in
      and 0 <= extra * mix.trips - mix.caught.of(species) * count < mix.trips
  }
}

// `steps` has the accounts as they are now, and then after each further trip.
pub type Forecast { pub readonly steps: List<Settlement>, pub readonly mix: Mix }
  claim @steps.size > 0

pub fn Season.forecast(self, mix: Mix, trips: Size) -> Forecast {
  claim result.steps.size == trips + 1 and identical(result.mix, mix)
  claim every count in 0..=trips { identical(result.steps[count], @after(mix.over(count))) }
  claim every count in 0..=trips { @leads_to(result.steps[count], mix, count) }

  Forecast { steps: List.filled_by(trips + 1, count => @after(mix.over(count))), mix }
}

pub fn Season.until_cod_is_gone(self, mix: Mix) -> Forecast {
  claim result.steps.size == @trips_of_cod(mix) + 1
  claim every count, step in result.steps { @leads_to(step, mix, count) }

  // None of its trips goes past the cod allowance, so it never advises leasing cod for them.
  claim if @now.is_sound(@terms) {
    every count in 1..result.steps.size {
      result.steps[count].before_swaps.of(:cod) >= 0 and result.steps[count].of(:cod).uncovered == 0
    }
  }

  ahead = @forecast(mix, @trips_of_cod(mix))
  prove every count in 1..ahead.steps.size {
    ahead.steps[count].of(:cod).used
      <= @now.of(:cod).quota + @now.of(:cod).carried_in + @now.of(:cod).leased
  } by {
    prove @leads_to(ahead.steps[count], mix, count)
  }

  ahead
}

pub fn Forecast.trips(self) -> Size { @steps.size - 1 }

pub fn Forecast.end(self) -> read Settlement {
  claim identical(result, @steps[@steps.size - 1])

  @steps[@trips()]
}

// Whether it ends with less cod than one more trip would take. A boat that's past its allowance has
// no cod left either, even if swaps or borrowing cover that.
pub fn Forecast.is_cod_gone(self) -> Bool { @end().of(:cod).left() < @mix.over(1).of(:cod) }

// Whether it fishes the cod out, and no further. The cod doesn't last for a plan that goes past the
// allowance, so that doesn't count.
pub fn Forecast.uses_up_cod(self) -> Bool { @is_cod_gone() and @end().of(:cod).left() >= 0 }

// On trip number `trip`, `species` goes past all that can be swapped or borrowed. If that's 0, it
// already has.
pub data Choke { species: Species, trip: Size }

pub fn Choke.safe_trips(self) -> Size { max(@trip - 1, 0) }

// Returns what would stop the boat first, or none if every trip is covered.
pub fn Forecast.choke(self) -> Choke? {
  claim (result is none) == every step in @steps { step.is_covered() }
  claim if result is some(choke) {
    choke.trip < @steps.size
      and @steps[choke.trip].of(choke.species).uncovered != 0
      and every earlier in 0..choke.trip { @steps[earlier].is_covered() }
  }

  trip = try @steps.find_where(step => not step.is_covered())
  step = @steps[trip]

  // If two run out on one trip, the first was the one that's over by more trips' worth.
  species = Species.all
      .filter(it => step.of(it).uncovered != 0)
      .max_by(it => step.of(it).uncovered * 1000 / max(@mix.caught.of(it).ceil_div(@mix.trips), 1))
    else panic("the step isn't covered")
  Choke { species, trip }
}

// Returns the trip on which a species passes its own allowance, before any swap or borrowing.
pub fn Forecast.runs_out_on(self, species: Species) -> Size? {
  claim every count, step in @steps {
    account = step.of(species)
    is_over = account.used > account.quota + account.carried_in + account.leased
    if count <= (result else @steps.size) { is_over == (result == count) }
  }

  claim (result else 0) < @steps.size

  @steps.find_where(step => step.of(species).left() < 0)
}

// Returns the cod that would be left uncaught if the boat tied up before the choke's trip.
pub fn Forecast.stranded_cod(self, choke: Choke) -> Int {
  require choke.trip < @steps.size

  spec cod = @steps[if choke.trip == 0 { 0 } else { choke.trip - 1 }].of(:cod)
  claim result >= 0 and cod.used + result == max(cod.quota + cod.carried_in + cod.leased, cod.used)

  max(@steps[choke.safe_trips()].of(:cod).left(), 0)
}
