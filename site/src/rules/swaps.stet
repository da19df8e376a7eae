// Covers one species' overrun with another's spare quota, as far as the year's limits allow.
// `balances` is always what each species has left before any swap, which is negative if it's over.
import ./species { Species, Tally }
import ./swap_order {
  are_all_made, are_full_before, are_full_up_to, are_in_order, gives_before, has_room, is_next,
}
import ./terms { Rate, YearTerms, share }

// `given` kilograms of `from` cover `received` kilograms of `to`.
pub data Swap { from: Species, to: Species, given: Int, received: Int }

// The claims add up swaps with these three, which share nothing with the code that makes them.
pub spec fn out_of(swaps: [Swap], species: Species) -> Int {
  swaps.sum(swap => if swap.from == species { swap.given } else { 0 })
}

pub spec fn into(swaps: [Swap], species: Species) -> Int {
  swaps.sum(swap => if swap.to == species { swap.received } else { 0 })
}

pub spec fn worth(swaps: [Swap], year: YearTerms) -> Int {
  swaps.sum(swap => swap.given * year.of(swap.from).rate.units)
}

// The limits, in the terms that the skipper entered them. A percent's units are thousandths.
pub spec fn keep_limits(swaps: [Swap], year: YearTerms) -> Bool {
  directions = every swap in swaps {
    swap.from != swap.to and year.allows(swap.from, swap.to) and swap.received > 0
  }

  out_caps = every species: Species {
    terms = year.of(species)
    out_of(swaps, species) * 1000 <= terms.quota * terms.swap_out_cap.units
  }

  in_caps = every species: Species {
    into(swaps, species) * year.of(species).rate.units * 1000
      <= year.issued_worth() * year.swap_in_cap.units
  }

  total_cap = worth(swaps, year) * 1000 <= year.issued_worth() * year.total_swap_cap.units
  directions and out_caps and in_caps and total_cap
}

// No swap makes quota out of nothing or costs a kilogram more than it has to, none puts a species
// over its allowance, and none covers more than the overrun.
pub spec fn do_no_harm(swaps: [Swap], year: YearTerms, balances: Tally) -> Bool {
  are_fair = every swap in swaps {
    (from_rate, to_rate) = (year.of(swap.from).rate.units, year.of(swap.to).rate.units)
    (swap.given - 1) * from_rate < swap.received * to_rate <= swap.given * from_rate
  }

  are_covered = every species: Species {
    0 <= out_of(swaps, species) <= max(balances.of(species), 0)
      and 0 <= into(swaps, species) <= max(-balances.of(species), 0)
  }

  are_fair and are_covered
}

// Returns the swaps that cover the year's overruns.
pub fn work_out(year: YearTerms, balances: Tally) -> List<Swap> {
  claim keep_limits(result, year)
  claim do_no_harm(result, year, balances)
  claim are_all_made(result, year, balances)

  var swaps = List<Swap>()
  if Species.all.all(species => balances.of(species) >= 0) { return swaps }

  donors = donors_in_order(year, balances)
  for done, to in Species.all {
    invariant keep_limits(swaps, year) and do_no_harm(swaps, year, balances)
    invariant are_in_order(swaps, year, balances) and are_full_up_to(swaps, year, balances, done)

    proof swap_order.room_needs_spare_and_overrun(swaps, year, balances)
    if balances.of(to) < 0 { cover(edit swaps, year, balances, donors, to) }
  }

  swaps
}

fn cover(edit swaps: List<Swap>, year: YearTerms, balances: Tally, donors: [Species], to: Species) {
  proved require keep_limits(swaps, year) and do_no_harm(swaps, year, balances)
  proved require are_in_order(swaps, year, balances)
    and are_full_up_to(swaps, year, balances, Int(to))
  proved require are_the_donors(donors, year, balances)
  claim keep_limits(swaps, year) and do_no_harm(swaps, year, balances)
  claim are_in_order(swaps, year, balances) and are_full_up_to(swaps, year, balances, Int(to) + 1)

  for asked, from in donors {
    invariant are_in_order(swaps, year, balances) and are_full_up_to(swaps, year, balances, Int(to))
    invariant every i in 0..asked { not has_room(swaps, year, balances, donors[i], to, 1) }

    proof swap_order.room_needs_spare_and_overrun(swaps, year, balances)
    prove every i in asked..donors.size { not gives_before(year, balances, donors[i], from) }
    add_largest(edit swaps, year, balances, from, to)
  }

  proof swap_order.room_needs_spare_and_overrun(swaps, year, balances)
}

spec fn are_the_donors(donors: [Species], year: YearTerms, balances: Tally) -> Bool {
  are_all = every species: Species { donors.has(species) == (balances.of(species) > 0) }
  are_all and every later in 0..donors.size {
    every earlier in 0..later { gives_before(year, balances, donors[earlier], donors[later]) }
  }
}

// Cod is what the boat fishes for, so it gives last.
fn donors_in_order(year: YearTerms, balances: Tally) -> List<Species> {
  claim are_the_donors(result, year, balances)

  spare = Tally.by(species => year.value_of(species, max(balances.of(species), 0)))
  prove every it: Species {
    spare.of(it) == max(balances.of(it), 0) * year.of(it).rate.units
  }

  prove every it: Species { (spare.of(it) > 0) == (balances.of(it) > 0) }
  ranked_by(spare)
}

fn ranked_by(spare: Tally) -> List<Species> {
  claim every species: Species { result.has(species) == (spare.of(species) > 0) }
  claim every later in 0..result.size {
    every earlier in 0..later {
      (a, b) = (result[earlier], result[later])
      a != :cod and (b == :cod or (spare.of(a), Int(b)) > (spare.of(b), Int(a)))
    }
  }

  unsorted = Species.all.filter(species => spare.of(species) > 0)
  spec before = unsorted
  prove before.all_distinct(it => it)
  donors = unsorted.sorted_by(species => (species == :cod, -spare.of(species), Int(species)))

  prove every it in donors { spare.of(it) > 0 }
  donors
}

fn add_largest(
  edit swaps: List<Swap>,
  year: YearTerms,
  balances: Tally,
  from: Species,
  to: Species,
) {
  proved require keep_limits(swaps, year) and do_no_harm(swaps, year, balances)
  proved require are_in_order(swaps, year, balances)
  proved require are_full_before(swaps, year, balances, from, to)
  claim keep_limits(swaps, year)
  claim do_no_harm(swaps, year, balances)
  claim are_in_order(swaps, year, balances)
  claim not has_room(swaps, year, balances, from, to, 1)
  claim every giver: Species {
    every taker: Species {
      has_room(old swaps, year, balances, giver, taker, 1)
        or not has_room(swaps, year, balances, giver, taker, 1)
    }
  }

  if not year.allows(from, to) { return }
  can_give = room_to_give(swaps, year, balances, from)
  can_receive = room_to_receive(swaps, year, balances, to)
  proof room_is_exact(swaps, year, balances, from, to, 1)
  (given, received) =
    largest_trade(can_give, year.of(from).rate, can_receive, year.of(to).rate) else return
  proof room_is_exact(swaps, year, balances, from, to, received)
  proof room_is_exact(swaps, year, balances, from, to, received + 1)
  proof swap_order.room_shrinks(swaps, Swap { from, to, given, received }, year, balances)
  proof swap_order.largest_leaves_no_room(swaps, Swap { from, to, given, received }, year, balances)

  // Only this swap's two species and the total change, and each had room for it.
  spec before = swaps
  swaps.push(Swap { from, to, given, received })
  prove every species: Species {
    out_of(swaps, species) == out_of(before, species) + (if species == from { given } else { 0 })
  }

  prove every species: Species {
    into(swaps, species) == into(before, species) + (if species == to { received } else { 0 })
  }

  prove worth(swaps, year) == worth(before, year) + given * year.of(from).rate.units
  prove worth(swaps, year) * 1000 <= year.issued_worth() * year.total_swap_cap.units
  prove into(swaps, to) * year.of(to).rate.units * 1000
    <= year.issued_worth() * year.swap_in_cap.units
}

// The room that the code works out is just what the limits leave.
proof fn room_is_exact(
  swaps: [Swap],
  year: YearTerms,
  balances: Tally,
  from: Species,
  to: Species,
  received: Int,
) {
  require received > 0

  (from_rate, to_rate) = (year.of(from).rate.units, year.of(to).rate.units)
  can_give = room_to_give(swaps, year, balances, from)
  claim has_room(swaps, year, balances, from, to, received)
    == (year.allows(from, to)
      and received <= room_to_receive(swaps, year, balances, to)
      and received * to_rate <= can_give * from_rate)

  given = (received * to_rate).ceil_div(from_rate)
  prove given > 0 and (given <= can_give) == (received * to_rate <= can_give * from_rate)
  total_room = share(year.quota_value(), year.total_swap_cap) - worth(swaps, year)
  prove (given <= total_room / from_rate) == (given * from_rate <= total_room)
  all_received = into(swaps, to) + received
  prove (all_received <= most_swapped_in(year, to))
    == (all_received * to_rate * 1000 <= year.issued_worth() * year.swap_in_cap.units)
}

// Returns the kilograms given and received, or none if there isn't room to receive one.
fn largest_trade(can_give: Int, from_rate: Rate, can_receive: Int, to_rate: Rate) -> (Int, Int)? {
  claim if result is some((given, received)) {
    0 < given <= can_give
      and 0 < received <= can_receive
      and (given - 1) * from_rate.units < received * to_rate.units <= given * from_rate.units
  }

  claim (result?.1 else 0) >= can_receive
    or ((result?.1 else 0) + 1) * to_rate.units > can_give * from_rate.units

  received = min(can_receive, can_give * from_rate.units / to_rate.units)
  if received <= 0 { return none }
  ((received * to_rate.units).ceil_div(from_rate.units), received)
}

fn room_to_give(swaps: [Swap], year: YearTerms, balances: Tally, from: Species) -> Int {
  terms = year.of(from)
  own_room = min(balances.of(from), share(terms.quota, terms.swap_out_cap)) - given_by(swaps, from)
  total_room = share(year.quota_value(), year.total_swap_cap) - value_given(swaps, year)
  min(own_room, total_room / terms.rate.units)
}

fn room_to_receive(swaps: [Swap], year: YearTerms, balances: Tally, to: Species) -> Int {
  min(-balances.of(to), most_swapped_in(year, to)) - received_by(swaps, to)
}

// Returns the cap on swaps into a species, in its own kilograms.
pub fn most_swapped_in(year: YearTerms, species: Species) -> Int {
  share(year.quota_value(), year.swap_in_cap) / year.of(species).rate.units
}

pub fn given_by(swaps: [Swap], species: Species) -> Int {
  claim result == out_of(swaps, species)

  swaps.sum(swap => if swap.from == species { swap.given } else { 0 })
}

pub fn received_by(swaps: [Swap], species: Species) -> Int {
  claim result == into(swaps, species)

  swaps.sum(swap => if swap.to == species { swap.received } else { 0 })
}

pub fn value_given(swaps: [Swap], year: YearTerms) -> Int {
  claim result == worth(swaps, year)

  swaps.sum(swap => year.value_of(swap.from, swap.given))
}
