import ./helpers { season_without_swaps, tally }

fn ground(cod: Int, ling: Int = 0, tusk: Int = 0) -> Mix {
  Mix { trips: 1, caught: tally(cod, 0, ling, tusk) }
}

test "two grounds with different bycatch land more cod together than either alone" {
  mixes = [ground(1000, tusk: 200), ground(1000, ling: 250)]
  expect suggest(season_without_swaps(tally()), mixes) == [5, 4]
}

test "a rich ground is given up where a cleaner one lands more in the end" {
  mixes = [ground(3000, tusk: 500), ground(500, tusk: 50), ground(0, ling: 1)]
  expect suggest(season_without_swaps(tally()), mixes) == [0, 20, 0]
}

test "a year that's already over has no plan, and one without grounds has an empty one" {
  expect suggest(season_without_swaps(tally(tusk: 1051)), [ground(1000)]) is none
  expect suggest(season_without_swaps(tally()), []) == []
}

test "a suggestion lands at least as much cod as staying on any one ground" (
  yields: [(u8, u8, u8); 3],
) {
  season = season_without_swaps(tally())
  mixes = yields.map(((cod, ling, tusk)) => ground(500 + Int(cod) * 10, ling, tusk))
  suggested = catch_of(mixes, suggest(season, mixes) else panic("nothing has been landed"))
  expect suggested.of(:cod) <= 10_000
  for mix in mixes {
    ahead = season.until_cod_is_gone(mix)
    expect suggested.of(:cod) >= mix.over(ahead.choke()?.safe_trips() else ahead.trips()).of(:cod)
  }
}

expect blend([ground(100), ground(10, tusk: 1)], [2, 3])
  == Mix { trips: 5, caught: tally(cod: 230, tusk: 3) }

expect blend([ground(100)], [0]) is none
