// Plays the rest of a year forward, a trip at a time, and settles it after each.
import ./accounts { Settlement, settle }
import ./grounds { Mix }
import ./species { Species, Tally }
import ./terms { YearTerms }

// No forecast looks further ahead than a trip on every day of a year.
pub const most_trips = 365

// Where a year stands now.
pub data Season { terms: YearTerms, now: Settlement }

// Returns the year's accounts if `extra` were caught as well.
pub fn Season.after(self, extra: Tally) -> Settlement {
  claim result.is_sound(@terms)
  claim every species: Species {
    result.of(species).used == @now.of(species).used + extra.of(species)
      and result.of(species).carried_in == @now.of(species).carried_in
  }

  settle(
    @terms,
    Tally.by(species => @now.of(species).carried_in),
    Tally.by(species => @now.of(species).used + extra.of(species)),
  )
}

// Returns how many whole trips the cod has room for, up to `most_trips`.
pub fn Season.trips_of_cod(self, mix: Mix) -> Size {
  (left, caught) = (@now.of(:cod).left(), mix.caught.of(:cod))
  if left < 0 { return 0 }
  if caught <= 0 { most_trips } else { min(left * mix.trips / caught, most_trips) }
}

// `steps` has the accounts as they are now, and then after each further trip.
pub type Forecast { pub readonly steps: List<Settlement>, pub readonly mix: Mix }
  claim @steps.size > 0

pub fn Season.forecast(self, mix: Mix, trips: Size) -> Forecast {
  claim result.steps.size == trips + 1
  claim every count in 0..=trips { identical(result.steps[count], @after(mix.over(count))) }

  Forecast { steps: List.filled_by(trips + 1, count => @after(mix.over(count))), mix }
}

pub fn Season.until_cod_is_gone(self, mix: Mix) -> Forecast { @forecast(mix, @trips_of_cod(mix)) }

pub fn Forecast.trips(self) -> Size { @steps.size - 1 }

pub fn Forecast.end(self) -> read Settlement { @steps[@trips()] }

// Whether it ends within the cod allowance, but with less than one more trip would take.
pub fn Forecast.uses_up_cod(self) -> Bool { 0 <= @end().of(:cod).left() < @mix.over(1).of(:cod) }

// On trip number `trip`, `species` goes past all that can be swapped or borrowed. If that's 0, it
// already has.
pub data Choke { species: Species, trip: Size }

pub fn Choke.safe_trips(self) -> Size { max(@trip - 1, 0) }

// Returns what would stop the boat first, or none if every trip is covered.
pub fn Forecast.choke(self) -> Choke? {
  claim (result is none) == every step in @steps { step.is_covered() }
  claim if result is some(choke) {
    choke.trip < @steps.size
      and @steps[choke.trip].of(choke.species).uncovered != 0
      and every earlier in 0..choke.trip { @steps[earlier].is_covered() }
  }

  trip = try @steps.find_where(step => not step.is_covered())
  step = @steps[trip]

  // If two run out on one trip, the first was the one that's over by more trips' worth.
  species = Species.all
      .filter(it => step.of(it).uncovered != 0)
      .max_by(it => step.of(it).uncovered * 1000 / max(@mix.caught.of(it).ceil_div(@mix.trips), 1))
    else panic("the step isn't covered")
  Choke { species, trip }
}

// Returns the trip on which a species passes its own allowance, before any swap or borrowing.
pub fn Forecast.runs_out_on(self, species: Species) -> Size? {
  @steps.find_where(step => step.of(species).left() < 0)
}

// Returns the cod that would be left uncaught if the boat tied up before the choke's trip.
pub fn Forecast.stranded_cod(self, choke: Choke) -> Int {
  max(@steps[choke.safe_trips()].of(:cod).left(), 0)
}

// Returns what to lease so that nothing stops the boat on any of `trips` more trips. That's usually
// what the last one leaves uncovered. But the order in which species give changes as they're
// caught, so an earlier trip may be short of more.
pub fn Season.lease_for(self, mix: Mix, trips: Size) -> Tally {
  claim every step in @with_more(result).forecast(mix, trips).steps { step.is_covered() }

  var lease = @after(mix.over(trips)).uncovered()

  // Each round adds to a species that's over its allowance, so this ends.
  loop {
    ahead = @with_more(lease).forecast(mix, trips)
    if ahead.choke() is none { return lease }
    lease = Tally.by(species => lease.of(species) + ahead.most_uncovered(species))
  }
}

// A lease adds to an allowance without moving a cap, just as carry-over does.
fn Season.with_more(self, allowance: Tally) -> Season {
  now = settle(
    @terms,
    Tally.by(species => @now.of(species).carried_in + allowance.of(species)),
    Tally.by(species => @now.of(species).used),
  )
  Season { terms: @terms, now }
}

fn Forecast.most_uncovered(self, species: Species) -> Int {
  @steps.map(step => step.of(species).uncovered).max() else panic("a forecast has a step for today")
}

// Returns what a lease costs, or none if some of it has no price yet.
pub fn lease_cost(lease: Tally, terms: YearTerms) -> Int? {
  short = Species.all.filter(species => lease.of(species) > 0)
  if short.any(species => terms.of(species).price == 0) { return none }
  short.sum(species => lease.of(species) * terms.of(species).price)
}
