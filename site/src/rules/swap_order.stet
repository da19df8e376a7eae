// Says which swaps a year has to make, and in what order. Only the claims use this.
import ./species { Species, Tally }
import ./swaps { Swap, do_no_harm, into, out_of, worth }
import ./terms { YearTerms }

// Whether one more swap could cover `received` kilograms of `to` and keep every limit.
pub spec fn has_room(
  swaps: [Swap],
  year: YearTerms,
  balances: Tally,
  from: Species,
  to: Species,
  received: Int,
) -> Bool {
  opaque

  (giver, taker) = (year.of(from), year.of(to))
  given = (received * taker.rate.units).ceil_div(giver.rate.units)
  (all_given, all_received) = (out_of(swaps, from) + given, into(swaps, to) + received)
  year.allows(from, to)
    and all_given <= balances.of(from)
    and all_received <= -balances.of(to)
    and all_given * 1000 <= giver.quota * giver.swap_out_cap.units
    and all_received * taker.rate.units * 1000 <= year.issued_worth() * year.swap_in_cap.units
    and (worth(swaps, year) + given * giver.rate.units) * 1000
      <= year.issued_worth() * year.total_swap_cap.units
}

// Not one more kilogram could be swapped, in any direction.
pub spec fn leave_no_room(swaps: [Swap], year: YearTerms, balances: Tally) -> Bool {
  every from: Species {
    every to: Species { not has_room(swaps, year, balances, from, to, 1) }
  }
}

// Cod gives last, and of the others, the one whose spare quota is worth most gives first. A tie
// goes by the list of species.
pub spec fn gives_before(year: YearTerms, balances: Tally, a: Species, b: Species) -> Bool {
  a_spare = max(balances.of(a), 0) * year.of(a).rate.units
  b_spare = max(balances.of(b), 0) * year.of(b).rate.units
  a != :cod and (b == :cod or a_spare > b_spare or (a_spare == b_spare and Int(a) < Int(b)))
}

// After `earlier`, `swap` is the first in the order that has any room, and it takes all of that.
pub spec fn is_next(earlier: [Swap], year: YearTerms, balances: Tally, swap: Swap) -> Bool {
  has_room(earlier, year, balances, swap.from, swap.to, swap.received)
    and not has_room(earlier, year, balances, swap.from, swap.to, swap.received + 1)
    and are_full_before(earlier, year, balances, swap.from, swap.to)
}

// Overruns take their turns in the order of `Species`.
pub spec fn are_full_before(
  swaps: [Swap],
  year: YearTerms,
  balances: Tally,
  from: Species,
  to: Species,
) -> Bool {
  every giver: Species {
    every taker: Species {
      if Int(taker) < Int(to) or (taker == to and gives_before(year, balances, giver, from)) {
        not has_room(swaps, year, balances, giver, taker, 1)
      }
    }
  }
}

pub spec fn are_in_order(swaps: [Swap], year: YearTerms, balances: Tally) -> Bool {
  every i in 0..swaps.size { is_next(swaps[..i], year, balances, swaps[i]) }
}

pub spec fn are_all_made(swaps: [Swap], year: YearTerms, balances: Tally) -> Bool {
  opaque

  are_in_order(swaps, year, balances) and leave_no_room(swaps, year, balances)
}

// Swaps only ever use room up.
pub proof fn room_shrinks(earlier: [Swap], swap: Swap, year: YearTerms, balances: Tally) {
  require swap.given >= 0 and swap.received >= 0
  claim every from: Species {
    every to: Species {
      has_room(earlier, year, balances, from, to, 1)
        or not has_room(earlier + [swap], year, balances, from, to, 1)
    }
  }

  prove every species: Species {
    out_of(earlier + [swap], species) >= out_of(earlier, species)
  }

  prove every species: Species { into(earlier + [swap], species) >= into(earlier, species) }
  prove worth(earlier + [swap], year) >= worth(earlier, year)
}

// If one kilogram fitted after a swap, that swap could have been a kilogram larger.
pub proof fn largest_leaves_no_room(earlier: [Swap], swap: Swap, year: YearTerms, balances: Tally) {
  (from, to) = (swap.from, swap.to)

  require swap.received * year.of(to).rate.units <= swap.given * year.of(from).rate.units
  require swap.received >= 0
  require not has_room(earlier, year, balances, from, to, swap.received + 1)

  claim not has_room(earlier + [swap], year, balances, from, to, 1)

  (from_rate, to_rate) = (year.of(from).rate.units, year.of(to).rate.units)
  prove out_of(earlier + [swap], from) == out_of(earlier, from) + swap.given
  prove into(earlier + [swap], to) == into(earlier, to) + swap.received
  prove worth(earlier + [swap], year) == worth(earlier, year) + swap.given * from_rate
  (for_one, for_all) =
    (to_rate.ceil_div(from_rate), ((swap.received + 1) * to_rate).ceil_div(from_rate))
  prove for_all <= swap.given + for_one
}

// The first `count` species can be covered no further.
pub spec fn are_full_up_to(swaps: [Swap], year: YearTerms, balances: Tally, count: Int) -> Bool {
  every from: Species {
    every to: Species {
      Int(to) >= count or not has_room(swaps, year, balances, from, to, 1)
    }
  }
}

pub proof fn room_needs_spare_and_overrun(swaps: [Swap], year: YearTerms, balances: Tally) {
  require do_no_harm(swaps, year, balances)
  claim every from: Species {
    every to: Species {
      if has_room(swaps, year, balances, from, to, 1) { balances.of(to) < 0 < balances.of(from) }
    }
  }
}
