// What the tests of the rules share.
import ./species { Tally }
import ./terms { Terms, YearTerms }

pub fn tally(cod: Int = 0, haddock: Int = 0, ling: Int = 0, tusk: Int = 0) -> Tally {
  Tally.by(species => [cod, haddock, ling, tusk].get(Int(species)) else 0)
}

// The quota is worth 10,000 + 1,600 + 600 + 400 = 12,600 kg of cod.
pub fn small_year() -> YearTerms {
  var year = YearTerms { total_swap_cap: 100, swap_in_cap: 100 }
  year.set(:cod, Terms { quota: 10_000 })
  year.set(:haddock, Terms { quota: 2000, rate: 0.8 })
  year.set(:ling, Terms { quota: 1000, rate: 0.6, factor: 0.8 })
  year.set(:tusk, Terms { quota: 1000, rate: 0.4, factor: 0.9 })
  year
}
