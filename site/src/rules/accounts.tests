import ./helpers { small_year, tally }

test "spare quota is carried over up to its cap, and the rest expires" {
  settled = settle(small_year(), tally(cod: 500), tally(cod: 8000, ling: 900))
  expect (settled.of(:cod).carried_out, settled.of(:cod).expiring) == (1500, 1000)
  expect (settled.of(:ling).carried_out, settled.of(:ling).expiring) == (100, 0)
  expect settled.is_covered()
}

test "an overrun is swapped first, then borrowed, and the rest is to lease" {
  settled = settle(YearTerms { ..small_year(), swap_in_cap: 1 }, tally(), tally(tusk: 1500))
  tusk = settled.of(:tusk)
  expect (tusk.left(), tusk.swapped_in, tusk.borrowed, tusk.uncovered) == (-500, 315, 50, 135)
  expect tusk.into_next_year() == -50
  expect settled.of(:haddock).balance() == 2000 - 158
  expect not settled.is_covered()
}

test "leases change the allowance, but not the caps" {
  var year = small_year()
  year.set(:cod, Terms { quota: 10_000, leased_in: 5000, leased_out: 1000 })
  cod = settle(year, tally(cod: -200), tally()).of(:cod)
  expect (cod.allowance(), cod.carried_out) == (13_800, 1500)
}

test "a species without any quota can still be covered by a swap" {
  used = Tally.by(species => if species == :wolffish { 40 } else { 0 })
  expect settle(small_year(), tally(), used).of(:wolffish).swapped_in == 40
}

test "leasing what's uncovered settles the year, and a kilogram less doesn't" (used: [u16; 4]) {
  year = YearTerms { ..small_year(), total_swap_cap: 5, swap_in_cap: 3 }
  caught = tally(used[0], used[1], used[2], used[3])
  settled = settle(year, tally(), caught)
  expect settle(year, Tally.by(it => settled.of(it).uncovered), caught).is_covered()
  for short in Species.all.filter(it => settled.of(it).uncovered > 0) {
    nearly = Tally.by(it => settled.of(it).uncovered - (if it == short { 1 } else { 0 }))
    expect settle(year, nearly, caught).of(short).uncovered == 1
  }
}
