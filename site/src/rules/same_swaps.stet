// Proves that the claims about swaps leave just one answer, and that leasing what's uncovered
// doesn't change it. The page doesn't run this.
import ./accounts { Settlement }
import ./species { Species, Tally }
import ./swap_order { are_all_made, gives_before, has_room, is_next }
import ./swaps { Swap, do_no_harm, into, keep_limits, out_of, worth }
import ./terms { YearTerms }

// Where a species has more to begin with, by no more than it had uncovered, just that much less is
// uncovered. Nothing else changes. It doesn't matter whether a lease or carry-over adds it.
pub proof fn only_the_uncovered_changes(
  before: Settlement,
  year: YearTerms,
  after: Settlement,
  leased_year: YearTerms,
) {
  require before.is_sound(year) and after.is_sound(leased_year) and leased_year.has_limits_of(year)
  require every species: Species {
    0
      <= after.before_swaps.of(species) - before.before_swaps.of(species)
      <= before.of(species).uncovered
  }

  claim after.swaps == before.swaps
  claim every species: Species {
    (was, now) = (before.of(species), after.of(species))
    now.uncovered
        == was.uncovered - (after.before_swaps.of(species) - before.before_swaps.of(species))
      and (now.carried_out, now.expiring, now.borrowed)
        == (was.carried_out, was.expiring, was.borrowed)
  }

  agree_from(
    0,
    before.swaps,
    year,
    before.before_swaps,
    after.swaps,
    leased_year,
    after.before_swaps,
  )
}

spec fn are_right(swaps: [Swap], year: YearTerms, balances: Tally) -> Bool {
  keep_limits(swaps, year)
    and do_no_harm(swaps, year, balances)
    and are_all_made(swaps, year, balances)
}

// Each overrun is no larger in `eased`, and still has room for all that `swaps` gave it.
spec fn is_eased(eased: Tally, balances: Tally, swaps: [Swap]) -> Bool {
  every species: Species {
    eased.of(species) == balances.of(species)
      or balances.of(species) <= eased.of(species) <= -into(swaps, species)
  }
}

proof fn agree_from(
  count: Int,
  first: [Swap],
  year: YearTerms,
  balances: Tally,
  second: [Swap],
  leased_year: YearTerms,
  eased: Tally,
) {
  require are_right(first, year, balances) and are_right(second, leased_year, eased)
  require leased_year.has_limits_of(year) and is_eased(eased, balances, first)
  require 0 <= count <= min(first.size, second.size) and first[..count] == second[..count]
  decreases first.size - count
  claim first == second

  earlier = first[..count]
  if count == first.size {
    if count < second.size {
      swap = second[count]
      less_fits_too(earlier, leased_year, eased, swap.from, swap.to, 1, swap.received)
      same_room(earlier, year, balances, leased_year, eased, swap.from, swap.to, 1)
    }

    return
  }

  swap = first[count]
  is_still_next(earlier, year, balances, leased_year, eased, swap)
  less_fits_too(earlier, leased_year, eased, swap.from, swap.to, 1, swap.received)
  only_one_is_next(earlier, leased_year, eased, swap, second[count])
  prove swap == second[count]
  agree_from(count + 1, first, year, balances, second, leased_year, eased)
}

proof fn is_still_next(
  earlier: [Swap],
  year: YearTerms,
  balances: Tally,
  leased_year: YearTerms,
  eased: Tally,
  swap: Swap,
) {
  require leased_year.has_limits_of(year) and is_no_worse(eased, balances)
  require every it in earlier { it.given >= 0 }
  require is_next(earlier, year, balances, swap) and swap.received > 0
  require into(earlier, swap.to) + swap.received <= -eased.of(swap.to)
  claim is_next(earlier, leased_year, eased, swap)

  same_room(earlier, year, balances, leased_year, eased, swap.from, swap.to, swap.received)
  same_room(earlier, year, balances, leased_year, eased, swap.from, swap.to, swap.received + 1)
  prove every from: Species {
    gives_before(year, balances, from, swap.from)
      == gives_before(leased_year, eased, from, swap.from)
  }

  prove every from: Species {
    every to: Species {
      has_room(earlier, year, balances, from, to, 1)
        or not has_room(earlier, leased_year, eased, from, to, 1)
    }
  } by {
    same_room(earlier, year, balances, leased_year, eased, from, to, 1)
  }
}

// Every species has the same to spare, and no overrun is larger.
spec fn is_no_worse(eased: Tally, balances: Tally) -> Bool {
  every species: Species {
    eased.of(species) == balances.of(species) or balances.of(species) <= eased.of(species) <= 0
  }
}

proof fn same_room(
  earlier: [Swap],
  year: YearTerms,
  balances: Tally,
  leased_year: YearTerms,
  eased: Tally,
  from: Species,
  to: Species,
  received: Int,
) {
  require leased_year.has_limits_of(year) and is_no_worse(eased, balances)
  require received > 0 and every it in earlier { it.given >= 0 }
  claim has_room(earlier, leased_year, eased, from, to, received)
    == (has_room(earlier, year, balances, from, to, received)
      and into(earlier, to) + received <= -eased.of(to))

  prove every it: Species {
    leased_year.of(it).rate == year.of(it).rate and leased_year.of(it).quota == year.of(it).quota
  }

  prove worth(earlier, leased_year) == worth(earlier, year)
  prove leased_year.issued_worth() == year.issued_worth()
  prove out_of(earlier, from) >= 0
  prove (received * year.of(to).rate.units).ceil_div(year.of(from).rate.units) > 0
}

proof fn only_one_is_next(earlier: [Swap], year: YearTerms, balances: Tally, a: Swap, b: Swap) {
  require is_next(earlier, year, balances, a) and a.received > 0
  require is_next(earlier, year, balances, b) and b.received > 0
  claim (a.from, a.to, a.received) == (b.from, b.to, b.received)

  less_fits_too(earlier, year, balances, a.from, a.to, 1, a.received)
  less_fits_too(earlier, year, balances, b.from, b.to, 1, b.received)
  if a.received < b.received {
    less_fits_too(earlier, year, balances, a.from, a.to, a.received + 1, b.received)
  } else if b.received < a.received {
    less_fits_too(earlier, year, balances, a.from, a.to, b.received + 1, a.received)
  }
}

proof fn less_fits_too(
  earlier: [Swap],
  year: YearTerms,
  balances: Tally,
  from: Species,
  to: Species,
  less: Int,
  more: Int,
) {
  require 0 < less <= more and has_room(earlier, year, balances, from, to, more)
  claim has_room(earlier, year, balances, from, to, less)
}
