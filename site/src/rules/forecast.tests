import ./helpers { each_trip, season_without_swaps, small_year, tally }

test "tusk stops the boat once borrowing is used up, and the rest of it is to lease" {
  season = season_without_swaps(tally(cod: 1500, tusk: 440))
  ahead = season.until_cod_is_gone(each_trip(cod: 1000, ling: 50, tusk: 150))
  expect ahead.trips() == 8
  expect ahead.runs_out_on(:tusk) == 4 and ahead.runs_out_on(:ling) is none
  expect ahead.choke() == Choke { species: :tusk, trip: 5 }
  expect ahead.stranded_cod(Choke { species: :tusk, trip: 5 }) == 4500
  expect ahead.end().of(:tusk).uncovered == 440 + 8 * 150 - 1050
}

test "swaps put the choke off" {
  terms = YearTerms { ..small_year(), swap_in_cap: 1 }
  season = Season { terms, now: settle(terms, tally(), tally(cod: 1500, tusk: 440)) }
  expect season.until_cod_is_gone(each_trip(cod: 1000, tusk: 150)).choke()?.trip == 7
}

test "of two that run out on one trip, the choke is the one that does so earlier in it" {
  season = season_without_swaps(tally(haddock: 1300, tusk: 1040))
  ahead = season.until_cod_is_gone(each_trip(cod: 1000, haddock: 1000, tusk: 50))
  expect ahead.choke() == Choke { species: :tusk, trip: 1 }
}

test "a clean ground lasts as long as the cod, to the last kilogram" {
  ahead = season_without_swaps(tally()).until_cod_is_gone(each_trip(cod: 2500, tusk: 10))
  expect ahead.trips() == 4 and ahead.choke() is none
}

test "a year that's already over its limits chokes now" {
  season = season_without_swaps(tally(cod: 10_001, ling: 1051))
  ahead = season.until_cod_is_gone(each_trip(cod: 100))
  expect ahead.trips() == 0 and ahead.choke() == Choke { species: :ling, trip: 0 }
}

test "a ground without cod is followed for a year of trips" {
  ahead = season_without_swaps(tally()).until_cod_is_gone(each_trip(ling: 100))
  expect ahead.trips() == 365 and ahead.choke() == Choke { species: :ling, trip: 11 }
}

test "the cod is gone once one more trip wouldn't fit, but used up only within its allowance" {
  season = season_without_swaps(tally())
  ahead = [3, 4, 5].map(trips => season.forecast(each_trip(cod: 2500), trips))
  expect ahead.map(it => it.is_cod_gone()) == [false, true, true]
  expect ahead.map(it => it.uses_up_cod()) == [false, true, false]
}
