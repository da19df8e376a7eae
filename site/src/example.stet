// A made-up boat, which the page shows until the skipper starts a book of his own.
import time { Date }
import ./rules/book { Book }
import ./rules/species { Species }
import ./rules/terms { Terms, YearTerms }
import ./rules/trips { Trip }
import ./rules/weights { Kg, Landed }

const kollual = "Kolluáll"
const flakinn = "Flákinn"
const jokuldjup = "Jökuldjúp"
const latragrunn = "Látragrunn"

// The weights are gutted and then whole, for cod, haddock, ling and tusk in turn.
const landings: List<(Str, Str, [Kg; 8])> = [
  ("2025-09-04", latragrunn, [5730, 1205, 0, 2155, 80, 0, 0, 510]),
  ("2025-09-14", flakinn, [6255, 0, 2900, 865, 125, 0, 0, 75]),
  ("2025-09-26", kollual, [6040, 0, 655, 0, 535, 0, 840, 0]),
  ("2025-10-07", jokuldjup, [6785, 0, 0, 860, 1580, 0, 0, 420]),
  ("2025-10-17", latragrunn, [4595, 965, 0, 1950, 0, 110, 0, 400]),
  ("2025-10-29", flakinn, [6655, 0, 3785, 0, 115, 0, 0, 75]),
  ("2025-11-09", flakinn, [3950, 410, 0, 4445, 105, 0, 0, 70]),
  ("2025-11-22", latragrunn, [8045, 0, 1320, 0, 75, 0, 0, 510]),
  ("2025-12-06", kollual, [6090, 630, 370, 110, 385, 0, 1070, 0]),
  ("2025-12-19", jokuldjup, [6920, 0, 0, 890, 1390, 0, 0, 320]),
  ("2026-01-02", latragrunn, [6485, 0, 1490, 0, 0, 115, 0, 435]),
  ("2026-01-12", flakinn, [5650, 1185, 2960, 880, 100, 0, 0, 65]),
  ("2026-01-22", jokuldjup, [5380, 0, 0, 770, 2065, 0, 335, 0]),
  ("2026-02-05", latragrunn, [8165, 0, 0, 1775, 0, 115, 0, 500]),
  ("2026-02-17", latragrunn, [6410, 1345, 0, 1715, 75, 0, 370, 0]),
  ("2026-02-27", kollual, [7640, 0, 595, 0, 550, 0, 0, 1170]),
  ("2026-03-11", flakinn, [5555, 0, 2985, 0, 105, 0, 65, 0]),
  ("2026-03-22", jokuldjup, [6715, 0, 715, 210, 0, 2145, 275, 0]),
  ("2026-04-05", latragrunn, [6390, 0, 1500, 445, 80, 0, 0, 425]),
  ("2026-04-16", flakinn, [4990, 0, 0, 3695, 95, 0, 0, 95]),
  ("2026-04-27", jokuldjup, [3930, 825, 670, 0, 2070, 0, 0, 300]),
  ("2026-05-07", latragrunn, [5480, 0, 1445, 0, 80, 0, 0, 365]),
  ("2026-05-20", kollual, [7200, 0, 0, 710, 505, 0, 950, 0]),
  ("2026-05-30", flakinn, [4580, 0, 2365, 705, 115, 0, 0, 85]),
  ("2026-06-10", latragrunn, [6635, 1395, 1780, 0, 65, 0, 310, 0]),
  ("2026-06-20", jokuldjup, [4485, 940, 660, 0, 1515, 0, 0, 415]),
  ("2026-06-30", latragrunn, [6630, 1395, 1325, 395, 90, 0, 0, 490]),
  ("2026-07-11", flakinn, [5995, 0, 0, 3050, 110, 0, 0, 75]),
  ("2026-09-05", kollual, [7685, 0, 710, 0, 425, 0, 0, 1225]),
  ("2026-09-16", latragrunn, [6900, 1450, 0, 1855, 0, 120, 0, 485]),
  ("2026-09-27", kollual, [5865, 605, 0, 750, 375, 0, 0, 975]),
  ("2026-10-09", flakinn, [4030, 415, 3410, 0, 100, 0, 0, 85]),
  ("2026-10-18", jokuldjup, [4965, 0, 0, 845, 1840, 0, 0, 385]),
  ("2026-10-29", kollual, [6520, 675, 0, 755, 415, 0, 0, 915]),
  ("2026-11-10", kollual, [4990, 0, 0, 630, 0, 530, 905, 0]),
  ("2026-11-19", latragrunn, [6730, 0, 1140, 340, 90, 0, 405, 0]),
  ("2026-12-02", flakinn, [3790, 795, 3550, 0, 140, 0, 80, 0]),
  ("2026-12-13", kollual, [6195, 640, 515, 155, 440, 0, 0, 1080]),
  ("2026-12-25", jokuldjup, [5925, 0, 770, 0, 2055, 0, 255, 0]),
  ("2027-01-06", kollual, [4685, 485, 385, 115, 0, 635, 0, 1255]),
]

// A new book starts with the four usual species, and with factors and rates that are typical of
// them.
pub fn starting_terms() -> YearTerms {
  var year = YearTerms {}
  year.set(:cod, Terms {})
  year.set(:haddock, Terms { rate: 0.75 })
  year.set(:ling, Terms { factor: 0.8, rate: 0.6 })
  year.set(:tusk, Terms { factor: 0.9, rate: 0.4 })
  year
}

pub fn example_book() -> Book {
  var year = YearTerms { swap_in_cap: 1 }
  year.set(:cod, Terms { quota: 224_000, price: 420 })
  year.set(:haddock, Terms { quota: 54_000, leased_in: 3000, price: 210, rate: 0.75 })
  year.set(:ling, Terms { quota: 18_000, price: 130, factor: 0.8, rate: 0.6 })
  year.set(:tusk, Terms { quota: 7000, leased_in: 2500, price: 70, factor: 0.9, rate: 0.4 })

  var book = Book("Sæborg SH 88", 2025, year)
  book.start_next_year()
  for (date, ground, weights) in landings {
    var trip = Trip { date: Date.parse(date) else panic("the example has a bad date"), ground }
    for i in 0..4 {
      trip.set_landed(Species.all[i], Landed { gutted: weights[2 * i], whole: weights[2 * i + 1] })
    }

    book.log(trip) catch _ { panic("the example has a trip outside its years") }
  }

  book
}
