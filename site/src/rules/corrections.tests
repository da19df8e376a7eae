import ./helpers { day, trip, two_years }
import ./ledger { settle_all }
import ./species { Species }
import ./weights { Landed }

data Sample { days_in: Int where 0 <= it < 730, weights: [(u16, u8); 4] }

fn Sample.trip(self) -> Trip {
  var made = Trip { date: day("2025-09-01").plus_days(@days_in) else panic("that's a date") }
  for i, (gutted, whole) in @weights {
    made.set_landed(Species.all[i], Landed { gutted: gutted / 16, whole })
  }

  made
}

test "a correction to last year moves what this year starts with" {
  (corrected, _) = corrected_and_typed_right(
    two_years(),
    trip("2026-05-01", cod: 950),
    trip("2026-05-01", cod: 9500),
    [trip("2026-10-01", cod: 2000)],
  )
  expect settle_all(corrected).map(year => year.of(:cod).left()) == [500, 8500]
}

test "correcting a trip, typing it right and retyping it last all give the same accounts" (
  wrong: Sample,
  right: Sample,
  samples: List<Sample>,
) {
  later = samples.map(sample => sample.trip())
  (corrected, typed_right) =
    corrected_and_typed_right(two_years(), wrong.trip(), right.trip(), later)

  var retyped = two_years()
  id = retyped.log(wrong.trip())
  for it in later.reversed() { retyped.log(it) }
  retyped.remove(id)
  retyped.log(right.trip())

  expect settle_all(corrected) == settle_all(typed_right)
  expect settle_all(retyped) == settle_all(typed_right)
}
