// Settles a fishing year as if it ended now. Swaps come first. What's still over is then borrowed
// from next year, and what's still spare is carried over, each up to its cap.
import ./species { Species, Tally }
import ./swap_order { are_all_made }
import ./swaps { Swap }
import ./terms { Terms, YearTerms, share }

// One species' year, in kilograms of whole fish.
pub data Account {
  species: Species,
  quota: Int,
  carried_in: Int,  // This is negative if last year borrowed from this one.
  leased: Int,      // This is negative if more was leased out than in.
  used: Int,
  swapped_in: Int,
  swapped_out: Int,
  carried_out: Int,
  expiring: Int,
  borrowed: Int,
  uncovered: Int,  // Nothing covers this, so it has to be leased.
}

pub fn Account.allowance(self) -> Int { @quota + @carried_in + @leased }

// Returns what's left before any swap, which is negative for an overrun.
pub fn Account.left(self) -> Int { @allowance() - @used }

pub fn Account.balance(self) -> Int { @left() + @swapped_in - @swapped_out }

pub fn Account.into_next_year(self) -> Int { @carried_out - @borrowed }

// Every kilogram held or caught ends up in exactly one place, and no cap is passed. Nothing expires
// that could be carried over, and nothing is left to lease that could be borrowed.
pub spec fn Account.is_sound(self, terms: Terms) -> Bool {
  (spare, short) = (@carried_out + @expiring, @borrowed + @uncovered)
  adds_up = @quota + @carried_in + @leased + @swapped_in - @swapped_out - @used == spare - short
  is_as_entered = @quota == terms.quota and @leased == terms.leased_in - terms.leased_out
  is_one_sided = (spare == 0 or short == 0) and @expiring >= 0 and @uncovered >= 0
  (carry_cap, borrow_cap) = (@quota * terms.carry_cap.units, @quota * terms.borrow_cap.units)
  keeps_caps = 0 <= @carried_out * 1000 <= carry_cap and 0 <= @borrowed * 1000 <= borrow_cap
  uses_caps = (@expiring == 0 or (@carried_out + 1) * 1000 > carry_cap)
    and (@uncovered == 0 or (@borrowed + 1) * 1000 > borrow_cap)
  adds_up and is_as_entered and is_one_sided and keeps_caps and uses_caps
}

pub type Settlement {
  pub readonly accounts: List<Account>,
  pub readonly swaps: List<Swap>,
  pub readonly before_swaps: Tally,  // What each species had left, which the swaps were made from.
}
  claim @accounts.size == Species.all.size

pub fn Settlement.of(self, species: Species) -> Account { @accounts[Int(species)] }

pub fn Settlement.is_covered(self) -> Bool {
  claim result == every species: Species { @of(species).uncovered == 0 }

  Species.all.all(species => @of(species).uncovered == 0)
}

pub fn Settlement.uncovered(self) -> Tally {
  claim every species: Species { result.of(species) == @of(species).uncovered }

  Tally.by(species => @of(species).uncovered)
}

// The swaps keep the year's limits and are all that they allow. Each account is sound, and shows
// just those swaps.
pub spec fn Settlement.is_sound(self, year: YearTerms) -> Bool {
  are_right = swaps.keep_limits(@swaps, year)
    and swaps.do_no_harm(@swaps, year, @before_swaps)
    and are_all_made(@swaps, year, @before_swaps)
  are_right and every species: Species {
    account = @of(species)
    account.species == species
      and @before_swaps.of(species)
        == account.quota + account.carried_in + account.leased - account.used
      and account.is_sound(year.of(species))
      and account.swapped_in == swaps.into(@swaps, species)
      and account.swapped_out == swaps.out_of(@swaps, species)
  }
}

pub fn settle(year: YearTerms, carried_in: Tally, used: Tally) -> Settlement {
  claim result.is_sound(year)
  claim every species: Species {
    result.of(species).used == used.of(species)
      and result.of(species).carried_in == carried_in.of(species)
  }

  // A species that kept within its own allowance is never left owing because of another.
  claim every species: Species {
    account = result.of(species)
    if account.quota + account.carried_in + account.leased >= account.used {
      account.borrowed == 0 and account.uncovered == 0
    }
  }

  balances = Tally.by(species => {
    terms = year.of(species)
    terms.quota + carried_in.of(species) + terms.leased_in - terms.leased_out - used.of(species)
  })

  made = swaps.work_out(year, balances)
  accounts = Species.all.map(species => {
    close(species, year.of(species), carried_in.of(species), used.of(species), made)
  })

  Settlement { accounts, swaps: made, before_swaps: balances }
}

fn close(species: Species, terms: Terms, carried_in: Int, used: Int, made: [Swap]) -> Account {
  claim result.is_sound(terms)

  leased = Int(terms.leased_in) - terms.leased_out
  (swapped_in, swapped_out) = (swaps.received_by(made, species), swaps.given_by(made, species))
  balance = terms.quota + carried_in + leased + swapped_in - swapped_out - used
  (spare, short) = (max(balance, 0), max(-balance, 0))
  carried_out = min(spare, share(terms.quota, terms.carry_cap))
  borrowed = min(short, share(terms.quota, terms.borrow_cap))
  Account {
    species,
    quota: terms.quota,
    carried_in,
    leased,
    used,
    swapped_in,
    swapped_out,
    carried_out,
    expiring: spare - carried_out,
    borrowed,
    uncovered: short - borrowed,
  }
}
