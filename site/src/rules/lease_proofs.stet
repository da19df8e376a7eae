// Proves that the leases which a forecast advises do their job once they're entered under Limits.
part of forecast

// Whether this is the season `before`, with `lease` entered.
pub spec fn Season.adds_lease(self, before: Season, lease: Tally) -> Bool {
  @terms.adds_lease(before.terms, lease) and every species: Species {
    @now.of(species).carried_in == before.now.of(species).carried_in
      and @now.of(species).used == before.now.of(species).used
  }
}

// Leasing what a catch leaves uncovered settles the year, and each kilogram less leaves one
// uncovered.
pub proof fn each_leased_kilogram_covers_one(
  season: Season,
  lease: Tally,
  leased: Season,
  extra: Tally,
) {
  require leased.adds_lease(season, lease)

  (before, after) = (season.after(extra), leased.after(extra))

  require every species: Species { 0 <= lease.of(species) <= before.of(species).uncovered }

  claim every species: Species {
    after.of(species).uncovered == before.of(species).uncovered - lease.of(species)
  }

  only_the_uncovered_changes(before, season.terms, after, leased.terms)
}

spec fn Season.carries_more(self, before: Season, allowance: Tally) -> Bool {
  identical(@terms, before.terms) and every species: Species {
    @now.of(species).carried_in == before.now.of(species).carried_in + allowance.of(species)
      and @now.of(species).used == before.now.of(species).used
  }
}

// `with_more` counts a lease as carry-over, which gives the same swaps and leaves the same
// uncovered.
proof fn carry_over_stands_for_a_lease(
  season: Season,
  lease: Tally,
  supposed: Season,
  leased: Season,
  extra: Tally,
) {
  require supposed.carries_more(season, lease) and leased.adds_lease(season, lease)

  (as_supposed, as_entered) = (supposed.after(extra), leased.after(extra))
  claim as_entered.swaps == as_supposed.swaps
  claim every species: Species {
    as_entered.of(species).uncovered == as_supposed.of(species).uncovered
  }

  only_the_uncovered_changes(as_supposed, season.terms, as_entered, leased.terms)
}

spec fn is_shortfall(lease: Tally, settled: Settlement) -> Bool {
  every species: Species { lease.of(species) == settled.of(species).uncovered }
}

// With no more trips, leasing just what's uncovered is enough.
proof fn shortfall_covers_what_is_landed(
  season: Season,
  lease: Tally,
  supposed: Season,
  mix: Mix,
  step: Settlement,
  last: Settlement,
  trips: Size,
) {
  require supposed.carries_more(season, lease)
  require supposed.leads_to(step, mix, 0) and season.leads_to(last, mix, trips)
  claim if trips == 0 and is_shortfall(lease, last) { step.is_covered() }

  if trips > 0 or not is_shortfall(lease, last) { return }

  // The settlement without the lease has no more catch than has been landed.
  prove every it: Species { last.of(it).used == season.now.of(it).used }

  // Nor has the one with it, so they differ only by the lease.
  prove every it: Species { step.of(it).used == season.now.of(it).used }
  only_the_uncovered_changes(last, season.terms, step, season.terms)
}

// No trip is short of more than the last would be without any swaps.
proof fn within_most_to_lease(
  season: Season,
  lease: Tally,
  supposed: Season,
  mix: Mix,
  step: Settlement,
  count: Size,
  last: Settlement,
  trips: Size,
  species: Species,
) {
  require supposed.carries_more(season, lease) and count <= trips
  require supposed.leads_to(step, mix, count) and season.leads_to(last, mix, trips)
  require 0 <= lease.of(species)
  claim 0
    <= step.of(species).uncovered
    <= max(most_to_lease(last, season.terms, species) - lease.of(species), 0)

  prove step.of(species).used <= last.of(species).used
}

proof fn covers_once_entered(
  season: Season,
  lease: Tally,
  supposed: Season,
  ahead: Forecast,
  mix: Mix,
  trips: Size,
) {
  require supposed.carries_more(season, lease) and identical(ahead, supposed.forecast(mix, trips))
  require every step in ahead.steps { step.is_covered() }
  claim season.is_covered_once_entered(lease, mix, trips)

  prove every leased: Season {
    every count in 0..=trips {
      if leased.adds_lease(season, lease) and leased.after(mix.over(count)) returns step {
        step.is_covered()
      }
    }
  } by {
    prove ahead.steps[count].is_covered()
    carry_over_stands_for_a_lease(season, lease, supposed, leased, mix.over(count))
  }
}

spec fn room_to_grow(lease: Tally, last: Settlement, terms: YearTerms) -> Int {
  opaque

  Species.all.sum(species => max(most_to_lease(last, terms, species) - lease.of(species), 0))
}

proof fn less_room_to_grow(
  lease: Tally,
  larger: Tally,
  last: Settlement,
  terms: YearTerms,
  grown: Species,
) {
  require every it: Species { lease.of(it) <= larger.of(it) }
  require lease.of(grown) < min(larger.of(grown), most_to_lease(last, terms, grown))
  claim 0 <= room_to_grow(larger, last, terms) < room_to_grow(lease, last, terms)
}
