import ./helpers { small_year, tally }
import ./terms { Direction, Percent, Rate, Terms }

test "an overrun is covered at the two species' rates, rounded against the giver" {
  expect work_out(small_year(), tally(ling: 500, tusk: -100))
    == [Swap { from: :ling, to: :tusk, given: 67, received: 100 }]
}

test "the most spare gives first and cod last, each up to its cap or its spare" {
  expect work_out(small_year(), tally(cod: 9000, haddock: 100, ling: 500, tusk: -1000)) == [
    Swap { from: :ling, to: :tusk, given: 300, received: 450 },
    Swap { from: :haddock, to: :tusk, given: 100, received: 200 },
    Swap { from: :cod, to: :tusk, given: 140, received: 350 },
  ]
}

test "the cap on one species stops at 126 kg of cod, which is 315 kg of tusk" {
  year = YearTerms { ..small_year(), swap_in_cap: 1 }
  expect work_out(year, tally(cod: 9000, tusk: -1000))
    == [Swap { from: :cod, to: :tusk, given: 126, received: 315 }]
}

test "two overruns share the total cap of 252 kg of cod" {
  year = YearTerms { ..small_year(), total_swap_cap: 2 }
  expect work_out(year, tally(cod: 9000, ling: -300, tusk: -1000)) == [
    Swap { from: :cod, to: :ling, given: 180, received: 300 },
    Swap { from: :cod, to: :tusk, given: 72, received: 180 },
  ]
}

test "a forbidden direction isn't taken, even by way of a third species" {
  var year = small_year()
  expect work_out(year, tally(cod: -100, ling: 500)).is_empty()
  year.set_allowed(Direction { from: :ling, to: :tusk }, false)
  expect work_out(year, tally(haddock: 0, ling: 500, tusk: -100)).is_empty()
}

data Sample { quota: u16, balance: i16, rate: Rate, swap_out_cap: Percent }

test "an overrun is left only when not one more kilogram could be swapped" (
  samples: [Sample; 4],
  total_swap_cap: Percent,
  swap_in_cap: Percent,
) {
  var year = YearTerms { total_swap_cap, swap_in_cap }
  for i, it in samples {
    year.set(Species.all[i], Terms {
      quota: it.quota,
      rate: it.rate,
      swap_out_cap: it.swap_out_cap,
    })
  }

  balances = Tally.by(species => samples.get(Int(species))?.balance else 0)
  swaps = work_out(year, balances)
  for from in Species.all {
    for to in Species.all {
      expect not fits_another_kilogram(swaps, year, balances, from, to)
    }
  }
}

fn fits_another_kilogram(
  swaps: [Swap],
  year: YearTerms,
  balances: Tally,
  from: Species,
  to: Species,
) -> Bool {
  (giver, taker) = (year.of(from), year.of(to))
  cost = taker.rate.units.ceil_div(giver.rate.units)
  (given, received) = (given_by(swaps, from) + cost, received_by(swaps, to) + 1)
  value = value_given(swaps, year) + cost * giver.rate.units
  year.allows(from, to)
    and given <= balances.of(from)
    and received <= -balances.of(to)
    and given * 1000 <= giver.quota * giver.swap_out_cap.units
    and received * taker.rate.units * 1000 <= year.quota_value() * year.swap_in_cap.units
    and value * 1000 <= year.quota_value() * year.total_swap_cap.units
}

// The claims give the order in terms of this list, so reordering it would change old balances.
expect Species.all.map(it => it.name).join(" ")
  == "cod haddock ling tusk saithe wolffish spotted_wolffish redfish blue_ling greenland_halibut monkfish plaice"
