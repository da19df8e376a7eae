// Shares the remaining trips among the grounds. `counts` has a number of trips for each of `mixes`.
import ./forecast { Season, most_trips }
import ./grounds { Mix, TripCount }
import ./species { Species, Tally }

pub fn catch_of(mixes: [Mix], counts: [Size]) -> Tally {
  require mixes.size == counts.size
  claim every species: Species { result.of(species) == planned(mixes, counts, species).sum() }

  each = List.filled_by(mixes.size, i => mixes[i].over(counts[i]))
  prove every species: Species {
    each.sum(caught => caught.of(species)) == planned(mixes, counts, species).sum()
  } by {
    prove every i in 0..mixes.size { each[i].of(species) == planned(mixes, counts, species)[i] }
    prove each.map(caught => caught.of(species)) == planned(mixes, counts, species)
  }

  Tally.by(species => each.sum(caught => caught.of(species)))
}

// What the plan catches on each ground, rounded up.
spec fn planned(mixes: [Mix], counts: [Size], species: Species) -> [Int] {
  require mixes.size == counts.size

  range_list(0, mixes.size)
    .map(i => (mixes[i].caught.of(species) * counts[i]).ceil_div(mixes[i].trips))
}

// Returns a plan's trips as one mix, as if they were evenly shuffled, or none if there are none.
pub fn blend(mixes: [Mix], counts: [Size]) -> Mix? {
  require mixes.size == counts.size
  claim (result is none) == (counts.sum() == 0)

  // A plan's forecast ends with just the catch that `suggest` judged it by.
  claim if result is some(mix) {
    mix.trips == counts.sum() and identical(mix.caught, catch_of(mixes, counts))
  }

  Mix { trips: try TripCount.of(counts.sum()), caught: catch_of(mixes, counts) }
}

// It has at most a year of trips, keeps within the cod allowance, and ends with nothing to lease.
spec fn needs_no_lease(season: Season, mixes: [Mix], counts: [Size]) -> Bool {
  require mixes.size == counts.size

  counts.sum() <= 365
    and catch_of(mixes, counts).of(:cod) <= season.now.of(:cod).left()
    and season.after(catch_of(mixes, counts)).is_covered()
}

// Returns the cod that a plan lands, or none if it needs a lease or goes over the cod allowance.
fn cod_without_leasing(season: Season, mixes: [Mix], counts: [Size]) -> Int? {
  require mixes.size == counts.size
  claim (result is not none) == needs_no_lease(season, mixes, counts)

  if counts.sum() > most_trips { return none }
  caught = catch_of(mixes, counts)
  if caught.of(:cod) > season.now.of(:cod).left() { return none }
  if season.after(caught).is_covered() { caught.of(:cod) } else { none }
}

// Returns a plan that lands much cod without a lease, or none if the year is already over its
// limits. It climbs from one plan to a better one nearby, so there may be a better one further off.
pub fn suggest(season: Season, mixes: [Mix]) -> List<Size>? {
  claim if result is some(counts) {
    counts.size == mixes.size and needs_no_lease(season, mixes, counts)
  }

  // The plan's own forecast never stops the boat.
  claim if result is some(counts) and blend(mixes, counts) is some(mix) {
    every step in season.forecast(mix, mix.trips).steps { step.is_covered() }
  }

  claim (result is none) == not needs_no_lease(season, mixes, List.filled(mixes.size, Size(0)))

  var best = List.filled(mixes.size, Size(0))
  var most_cod = try cod_without_leasing(season, mixes, best)
  loop {
    (best, most_cod) = neighbors(season, mixes, best)
        .first_where(((plan, cod)) => cod > most_cod and can_be_followed(season, mixes, plan))
      else return best
  }
}

// A plan that ends with nothing to lease may still be short on the way, since the swaps change as
// the fish are caught.
fn can_be_followed(season: Season, mixes: [Mix], counts: [Size]) -> Bool {
  require mixes.size == counts.size

  if cod_without_leasing(season, mixes, counts) is none { return false }
  mix = blend(mixes, counts) else return true
  season.forecast(mix, mix.trips).choke() is none
}

// Giving up a few trips on one ground may make room for many on another.
const most_given_up = 3

// Returns the plans nearby with the cod that each lands, and the best first.
fn neighbors(season: Season, mixes: [Mix], counts: [Size]) -> List<(List<Size>, Int)> {
  var starts: List<List<Size>> = [counts]
  for ground, count in counts {
    for given_up in 1..=min(count, most_given_up) {
      var fewer: List<Size> = counts
      fewer[ground] = count - given_up
      starts.push(fewer)
    }
  }

  var plans = List<(List<Size>, Int)>()
  for start in starts {
    for ground in 0..mixes.size {
      if filled(season, mixes, start, ground) is some(plan) { plans.push(plan) }
    }
  }

  plans.sorted_by(((plan, cod)) => (-cod, plan.sum()))
}

// Adds trips to one ground for as long as they fit, and returns none if not even one does.
fn filled(season: Season, mixes: [Mix], start: [Size], ground: Size) -> (List<Size>, Int)? {
  if mixes[ground].caught.of(:cod) == 0 { return none }
  var counts: List<Size> = start, most_cod: Int? = none
  loop {
    counts[ground] += 1
    most_cod = cod_without_leasing(season, mixes, counts) else break
  }

  counts[ground] -= 1
  (counts, try most_cod)
}
