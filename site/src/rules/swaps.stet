// Covers one species' overrun with another's spare quota, as far as the year's limits allow.
// `balances` is always what each species has left before any swap, which is negative if it's over.
import ./species { Species, Tally }
import ./terms { Rate, YearTerms, share }

// `given` kilograms of `from` cover `received` kilograms of `to`.
pub data Swap { from: Species, to: Species, given: Int, received: Int }

// The claims add up swaps with these three, which share nothing with the code that makes them.
pub spec fn out_of(swaps: [Swap], species: Species) -> Int {
  swaps.sum(swap => if swap.from == species { swap.given } else { 0 })
}

pub spec fn into(swaps: [Swap], species: Species) -> Int {
  swaps.sum(swap => if swap.to == species { swap.received } else { 0 })
}

pub spec fn worth(swaps: [Swap], year: YearTerms) -> Int {
  swaps.sum(swap => swap.given * year.of(swap.from).rate.units)
}

// The limits, in the terms that the skipper entered them. A percent's units are thousandths.
pub spec fn keep_limits(swaps: [Swap], year: YearTerms) -> Bool {
  directions = every swap in swaps {
    swap.from != swap.to and year.allows(swap.from, swap.to) and swap.received > 0
  }

  out_caps = every species: Species {
    terms = year.of(species)
    out_of(swaps, species) * 1000 <= terms.quota * terms.swap_out_cap.units
  }

  in_caps = every species: Species {
    into(swaps, species) * year.of(species).rate.units * 1000
      <= year.issued_worth() * year.swap_in_cap.units
  }

  total_cap = worth(swaps, year) * 1000 <= year.issued_worth() * year.total_swap_cap.units
  directions and out_caps and in_caps and total_cap
}

// No swap makes quota out of nothing or costs a kilogram more than it has to, none puts a species
// over its allowance, and none covers fish that weren't caught.
pub spec fn do_no_harm(swaps: [Swap], year: YearTerms, balances: Tally) -> Bool {
  are_fair = every swap in swaps {
    (from_rate, to_rate) = (year.of(swap.from).rate.units, year.of(swap.to).rate.units)
    (swap.given - 1) * from_rate < swap.received * to_rate <= swap.given * from_rate
  }

  are_covered = every species: Species {
    0 <= out_of(swaps, species) <= max(balances.of(species), 0)
      and 0 <= into(swaps, species) <= max(-balances.of(species), 0)
  }

  are_fair and are_covered
}

// Returns the swaps that cover the year's overruns. Those are taken in the order of `Species`.
pub fn work_out(year: YearTerms, balances: Tally) -> List<Swap> {
  claim keep_limits(result, year)
  claim do_no_harm(result, year, balances)

  var swaps = List<Swap>()
  if Species.all.all(species => balances.of(species) >= 0) { return swaps }

  donors = donors_in_order(year, balances)
  for to in Species.all {
    if balances.of(to) >= 0 { continue }
    for from in donors { add_largest(edit swaps, year, balances, from, to) }
  }

  swaps
}

// The species with the most to spare gives first. Cod is what the boat fishes for, so it gives
// last.
fn donors_in_order(year: YearTerms, balances: Tally) -> List<Species> {
  Species.all
    .filter(species => balances.of(species) > 0)
    .sorted_by(species => (species == :cod, -year.value_of(species, balances.of(species))))
}

fn add_largest(
  edit swaps: List<Swap>,
  year: YearTerms,
  balances: Tally,
  from: Species,
  to: Species,
) {
  proved require keep_limits(swaps, year) and do_no_harm(swaps, year, balances)
  claim keep_limits(swaps, year)
  claim do_no_harm(swaps, year, balances)

  if not year.allows(from, to) { return }
  (given, received) = largest_trade(
    room_to_give(swaps, year, balances, from),
    year.of(from).rate,
    room_to_receive(swaps, year, balances, to),
    year.of(to).rate,
  ) else return

  // Only this swap's two species and the total change, and each had room for it.
  spec before = swaps
  swaps.push(Swap { from, to, given, received })
  prove every species: Species {
    out_of(swaps, species) == out_of(before, species) + (if species == from { given } else { 0 })
  }

  prove every species: Species {
    into(swaps, species) == into(before, species) + (if species == to { received } else { 0 })
  }

  prove worth(swaps, year) == worth(before, year) + given * year.of(from).rate.units
  prove worth(swaps, year) * 1000 <= year.issued_worth() * year.total_swap_cap.units
  prove into(swaps, to) * year.of(to).rate.units * 1000
    <= year.issued_worth() * year.swap_in_cap.units
}

// Returns the kilograms given and received, or none if there isn't room to receive one.
fn largest_trade(can_give: Int, from_rate: Rate, can_receive: Int, to_rate: Rate) -> (Int, Int)? {
  claim if result is some((given, received)) {
    0 < given <= can_give
      and 0 < received <= can_receive
      and (given - 1) * from_rate.units < received * to_rate.units <= given * from_rate.units
  }

  received = min(can_receive, can_give * from_rate.units / to_rate.units)
  if received <= 0 { return none }
  ((received * to_rate.units).ceil_div(from_rate.units), received)
}

fn room_to_give(swaps: [Swap], year: YearTerms, balances: Tally, from: Species) -> Int {
  terms = year.of(from)
  own_room = min(balances.of(from), share(terms.quota, terms.swap_out_cap)) - given_by(swaps, from)
  total_room = share(year.quota_value(), year.total_swap_cap) - value_given(swaps, year)
  min(own_room, total_room / terms.rate.units)
}

fn room_to_receive(swaps: [Swap], year: YearTerms, balances: Tally, to: Species) -> Int {
  min(-balances.of(to), most_swapped_in(year, to)) - received_by(swaps, to)
}

// Returns the cap on swaps into a species, in its own kilograms.
pub fn most_swapped_in(year: YearTerms, species: Species) -> Int {
  share(year.quota_value(), year.swap_in_cap) / year.of(species).rate.units
}

pub fn given_by(swaps: [Swap], species: Species) -> Int {
  claim result == out_of(swaps, species)

  swaps.sum(swap => if swap.from == species { swap.given } else { 0 })
}

pub fn received_by(swaps: [Swap], species: Species) -> Int {
  claim result == into(swaps, species)

  swaps.sum(swap => if swap.to == species { swap.received } else { 0 })
}

pub fn value_given(swaps: [Swap], year: YearTerms) -> Int {
  claim result == worth(swaps, year)

  swaps.sum(swap => year.value_of(swap.from, swap.given))
}
