import ./helpers { day, small_year, trip, two_years }
import ./ledger { settle_all }
import ./species { Species }
import ./terms { Terms }
import ./weights { Landed }

const today = day("2027-08-31")

data Sample { days_in: Int where 0 <= it < 730, weights: [(u16, u8); 4] }

fn Sample.trip(self) -> Trip {
  var made = Trip { date: day("2025-09-01").plus_days(@days_in) else panic("that's a date") }
  for i, (gutted, whole) in @weights {
    made.set_landed(Species.all[i], Landed { gutted: gutted / 16, whole })
  }

  made
}

test "a correction to last year moves what this year starts with" {
  (corrected, _) = corrected_and_typed_right(
    two_years(),
    trip("2026-05-01", cod: 950),
    trip("2026-05-01", cod: 9500),
    [:enter(trip("2026-10-01", cod: 2000), today)],
    today,
  )
  expect settle_all(corrected).map(year => year.of(:cod).left()) == [500, 8500]
}

test "correcting a trip, typing it right and retyping it last all give the same accounts" (
  wrong: Sample,
  right: Sample,
  samples: List<Sample>,
) {
  later = samples.map(sample => sample.trip())
  (corrected, typed_right) = corrected_and_typed_right(
    two_years(),
    wrong.trip(),
    right.trip(),
    later.map(it => Change.enter(it, today)),
    today,
  )

  var retyped = two_years()
  id = retyped.log(wrong.trip())
  for it in later.reversed() { retyped.log(it) }
  retyped.remove(id)
  retyped.log(right.trip())

  expect settle_all(corrected) == settle_all(typed_right)
  expect settle_all(retyped) == settle_all(typed_right)
}

// The proof would hold if the changes were never made, so this shows that each of them is.
test "a correction outlasts every other kind of change" {
  (wrong, again) = (trip("2026-05-01", cod: 950), trip("2026-10-01", tusk: 95))
  (right, other) = (trip("2026-05-01", cod: 9500), trip("2026-10-01", cod: 2000))
  var smaller = small_year(), opened = small_year()
  opened.set(:cod, Terms { quota: 10_000, opening: 100 })
  smaller.set(:cod, Terms { quota: 9000 })
  (corrected, typed_right) = corrected_and_typed_right(
    two_years(),
    wrong,
    right,
    [
      :enter(other, today),
      :enter(trip("2026-10-02", cod: 1), today),
      :remove(3),
      :amend(2, other, trip("2026-10-01", cod: 3000), today),
      :amend(1, wrong, again, today),
      :set_up(:set_terms(2026, smaller)),
      :set_up(:set_terms(2025, opened)),
      :set_up(:start_next_year),
      :set_up(:start_next_year),
      :set_up(:drop_last_year),
      :set_up(:add_species(:plaice, 0.92, 1.2)),
      :set_up(:drop_species(:ling)),
      :set_up(:rename("Dröfn")),
    ],
    today,
  )
  expect corrected == typed_right and corrected.boat == "Dröfn"
  expect corrected.species() == [:cod, :haddock, :tusk, :plaice]
  expect settle_all(corrected).map(year => year.of(:cod).left()) == [600, 6600, 10_350]
}
