// The quota, factors and limits that the skipper enters for one fishing year.
import json { Json }
import ./species { Species, Tally }
import ./weights { Factor, Kg }

pub type Percent = Decimal(1) where 0 <= it <= 100, "must be from 0 to 100"

// How many kilograms of cod one kilogram of a species is worth in a swap.
pub type Rate = Decimal(2) where 0.01 <= it <= 20, "must be from 0.01 to 20"

// Krónur for one leased kilogram.
pub type Price = Int where 0 <= it <= 100_000, "must be whole krónur, from 0 to 100,000"

// Quota is leased in multiples of this many kilograms. With 0, there's no lot.
pub type Lot = Int where 0 <= it <= 100_000, "must be whole kilograms, from 0 to 100,000"

// What the year before carried over, or as a negative number, what it borrowed.
pub type Opening = Int
  where -100_000_000 <= it <= 100_000_000, "must be whole kilograms, up to 100,000,000 either way"

// One species' terms. Each of the caps is a share of `quota`, so leases and carry-over don't move
// it.
pub data Terms {
  quota: Kg = 0,
  opening: Opening? = none,  // From last year, if the skipper has typed it.
  leased_in: Kg = 0,
  leased_out: Kg = 0,
  price: Price = 0,
  factor: Factor = 0.84,
  rate: Rate = 1,
  swap_out_cap: Percent = 30,
  carry_cap: Percent = 15,
  borrow_cap: Percent = 5,
}

pub Terms is Json

pub data TooMuch {}

// Spare quota of `from` covers a catch of `to`.
pub data Direction { from: Species, to: Species }
pub Direction is Json

// The two caps here are shares of what all the year's quota is worth in cod.
pub data YearTerms {
  by_species: Map<Species, Terms> = Map(),
  total_swap_cap: Percent = 5,
  swap_in_cap: Percent = 1.5,
  forbidden: List<Direction> = Species.all.map(from => Direction { from, to: :cod }),
  lot: Lot = 0,
}

pub YearTerms is Json

// Nearly every claim reads a species' terms through this.
pub fn YearTerms.of(self, species: Species) -> Terms {
  claim if @by_species.has(species) { result == @by_species[species] }
  claim if not @by_species.has(species) {
    result.quota == 0
      and result.leased_in == 0
      and result.leased_out == 0
      and result.opening is none
  }

  @by_species.get(species) else Terms {}
}

// Whether the limits on swaps that aren't any one species' own are the same.
pub spec fn YearTerms.has_swap_rules_of(self, other: YearTerms) -> Bool {
  @total_swap_cap == other.total_swap_cap
    and @swap_in_cap == other.swap_in_cap
    and @forbidden == other.forbidden
}

pub spec fn YearTerms.differs_only_in(self, species: Species, before: YearTerms) -> Bool {
  @has_swap_rules_of(before) and @lot == before.lot and every other: Species {
    other == species or @by_species.get(other) == before.by_species.get(other)
  }
}

pub fn YearTerms.set(edit self, species: Species, terms: Terms) {
  claim @of(species) == terms and @differs_only_in(species, old self)

  @by_species[species] = terms
}

// Whether all but the leases and their lot is the same.
pub spec fn YearTerms.has_limits_of(self, other: YearTerms) -> Bool {
  @has_swap_rules_of(other) and every species: Species {
    Terms { ..@of(species), leased_in: 0, leased_out: 0 }
      == Terms { ..other.of(species), leased_in: 0, leased_out: 0 }
  }
}

pub spec fn YearTerms.differs_only_in_lot(self, other: YearTerms) -> Bool {
  identical(self, YearTerms { ..other, lot: @lot })
}

// Whether these are the terms `before`, with `lease` added to what's leased in.
pub spec fn YearTerms.adds_lease(self, before: YearTerms, lease: Tally) -> Bool {
  @has_limits_of(before) and every species: Species {
    @of(species).leased_in == before.of(species).leased_in + lease.of(species)
      and @of(species).leased_out == before.of(species).leased_out
  }
}

// Fails, and may have added part of the lease, if a total is more than can be entered.
pub fn YearTerms.lease_in(edit self, lease: Tally) {
  claim succeeds == every species: Species {
    0 <= (old self).of(species).leased_in + lease.of(species) <= 100_000_000
  }

  claim if succeeds { @adds_lease(old self, lease) }
  claim @lot == old @lot

  for done, species in Species.all {
    invariant @has_swap_rules_of(old self) and every it: Species {
      before = (old self).of(it)
      @of(it) == Terms { ..before, leased_in: @of(it).leased_in }
        and @of(it).leased_in == before.leased_in + (if Int(it) < done { lease.of(it) } else { 0 })
    }

    if lease.of(species) == 0 { continue }
    leased_in = Kg.of(@of(species).leased_in + lease.of(species)) else fail TooMuch {}
    @set(species, Terms { ..@of(species), leased_in })
  }
}

pub fn YearTerms.allows(self, from: Species, to: Species) -> Bool {
  claim result == (from != to and not @forbidden.has(Direction { from, to }))

  from != to and not @forbidden.any(it => it.from == from and it.to == to)
}

pub fn YearTerms.set_allowed(edit self, direction: Direction, is_allowed: Bool) {
  claim @forbidden.has(direction) == not is_allowed
  claim every other: Direction {
    other == direction or @forbidden.has(other) == (old @forbidden).has(other)
  }

  claim identical(self, YearTerms { ..old self, forbidden: @forbidden })

  @forbidden.retain(other => other != direction)
  if not is_allowed { @forbidden.push(direction) }
}

// Values are counted in hundredths of a kilogram of cod, which keeps them exact.
pub fn YearTerms.value_of(self, species: Species, kilograms: Int) -> Int {
  kilograms * @of(species).rate.units
}

// What the issued quota is worth, which two of the caps are shares of. Leases don't count. The
// claims go by this, and not by the code's own sum.
pub spec fn YearTerms.issued_worth(self) -> Int {
  Species.all.sum(species => @of(species).quota * @of(species).rate.units)
}

pub fn YearTerms.quota_value(self) -> Int {
  claim result == @issued_worth()
  claim result >= 0

  Species.all.sum(species => @value_of(species, @of(species).quota))
}

// A new year begins with the same quota, limits and lot. Leases and a typed From last year
// belong to their own year alone.
pub fn YearTerms.renewed(self) -> YearTerms {
  claim result.has_swap_rules_of(self) and result.lot == @lot
  claim every species: Species {
    result.of(species) == Terms { ..@of(species), opening: none, leased_in: 0, leased_out: 0 }
      and result.by_species.has(species) == @by_species.has(species)
  }

  var next = copy self
  for species, terms in @by_species {
    invariant every it: Species {
      next.by_species.has(it) == @by_species.has(it)
        and (_rest.has(it)
          or next.of(it) == Terms { ..@of(it), opening: none, leased_in: 0, leased_out: 0 })
    }

    next.set(species, Terms { ..terms, opening: none, leased_in: 0, leased_out: 0 })
  }

  next
}

// It rounds down, so that a cap is never overstated.
pub fn share(amount: Int, percent: Percent) -> Int {
  require amount >= 0
  claim result * 1000 <= amount * percent.units < (result + 1) * 1000
  claim 0 <= result <= amount

  amount * percent.units / 1000
}
