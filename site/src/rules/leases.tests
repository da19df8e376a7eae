import random
import ./helpers { each_trip, season_without_swaps, small_year, tally }
import ./terms { Direction, Terms }

test "a lease is priced by species" {
  var terms = season_without_swaps(tally()).terms
  terms.set(:ling, Terms { price: 120 })
  terms.set(:tusk, Terms { price: 45 })
  expect lease_cost(tally(ling: 10, tusk: 100), terms) == 5700
  expect lease_cost(tally(haddock: 9000, ling: 10), terms) is none
}

// About one season in fifty needs more than its last trip leaves uncovered.
test "the lease for some trips covers each of them, and is the last one's whenever that will do" {
  var rng = random.new(each(0..500))
  (terms, used, mix, trips) = contested_season(edit rng)
  season = Season { terms, now: settle(terms, tally(), used) }
  lease = season.lease_for(mix, trips)
  expect is_enough(lease, terms, used, mix, trips)
  at_the_end = season.forecast(mix, trips).end().uncovered()
  expect lease == at_the_end or not is_enough(at_the_end, terms, used, mix, trips)
}

test "a lease in lots covers each trip, and is the exact one rounded up whenever that will do" {
  var rng = random.new(each(0..500))
  (without_lot, used, mix, trips) = contested_season(edit rng)
  terms = YearTerms { ..without_lot, lot: each(1, 70, 500, 100_000) }
  season = Season { terms, now: settle(terms, tally(), used) }
  lease = season.lease_for(mix, trips)
  expect Species.all.all(it => lease.of(it) % terms.lot == 0)
  expect is_enough(lease, terms, used, mix, trips)

  exact = Season { ..season, terms: without_lot }.lease_for(mix, trips)
  expect season.exact_lease_for(mix, trips) == exact
  rounded = Tally.by(it => exact.of(it) + (-exact.of(it)).floor_mod(terms.lot))
  expect lease == rounded or not is_enough(rounded, terms, used, mix, trips)
}

// Swaps can cover 126 kg of cod's worth, and cod gives all that to ling, which is 210 kg over. Only
// tusk may cover haddock, so haddock borrows its 100 kg. A lot of tusk would cover those first,
// which leaves ling 133 kg short, of which it may borrow 50.
test "lots are added where a rounded lease would take another species' swaps" {
  var terms = YearTerms { ..small_year(), total_swap_cap: 1, lot: 500 }
  for from in [Species.cod, :ling] { terms.set_allowed(Direction { from, to: :haddock }, false) }
  used = tally(haddock: 2100, ling: 1210, tusk: 1060)
  season = Season { terms, now: settle(terms, tally(), used) }
  expect season.exact_lease_for(each_trip(), 0) == tally(tusk: 10)
  expect not is_enough(tally(tusk: 500), terms, used, each_trip(), 0)
  expect season.lease_for(each_trip(), 0) == tally(ling: 500, tusk: 500)
}

// Returns a year's terms, what it has used, and the mix and number of its further trips.
fn contested_season(edit rng: random.Rng) -> (YearTerms, Tally, Mix, Size) {
  var terms = YearTerms { ..small_year(), total_swap_cap: 2, swap_in_cap: 2 }
  terms.set(:saithe, Terms { quota: 1000, rate: 0.5 })
  for _ in 0..rng.below(7) {
    (from, to) = (Species.all[rng.below(5)], Species.all[rng.below(5)])
    terms.set_allowed(Direction { from, to }, false)
  }

  landed = List.filled_by(5, _ => rng.below(2200))
  caught = List.filled_by(5, _ => rng.below(2) * rng.below(600))
  used = Tally.by(species => landed.get(Int(species)) else 0)
  mix = Mix { trips: 3, caught: Tally.by(species => caught.get(Int(species)) else 0) }
  (terms, used, mix, rng.below(12))
}

fn is_enough(lease: Tally, terms: YearTerms, used: Tally, mix: Mix, trips: Size) -> Bool {
  var leased = copy terms
  leased.lease_in(lease)
  season = Season { terms: leased, now: settle(leased, tally(), used) }
  season.forecast(mix, trips).choke() is none
}
