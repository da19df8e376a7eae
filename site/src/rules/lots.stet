// Rounds a lease to the lots that it can be bought in.
import ./species { Species, Tally }
import ./terms { Lot }

// Without a lot, any number of kilograms can be leased.
pub spec fn is_whole_lots(kilograms: Int, lot: Lot) -> Bool { lot == 0 or kilograms % lot == 0 }

// Returns each species' kilograms, rounded up to whole lots.
pub fn in_whole_lots(lease: Tally, lot: Lot) -> Tally {
  claim if lot == 0 { identical(result, lease) }
  claim every species: Species {
    is_whole_lots(result.of(species), lot)
      and 0 <= result.of(species) - lease.of(species) < max(lot, 1)
  }

  if lot == 0 { lease } else { Tally.by(species => lease.of(species).ceil_div(lot) * lot) }
}
