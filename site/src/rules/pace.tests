import ./helpers { day, trip }

test "the pace is the average gap, counted on from today or from a later landing" {
  pace =
    of([trip("2026-09-16"), trip("2026-09-01"), trip("2026-09-11")]) else panic("it has a pace")
  expect pace.days_a_trip() == 8
  expect pace.date_after(2, day("2026-10-01")) == day("2026-10-16")
  expect pace.date_after(2, day("2026-09-01")) == day("2026-10-01")
}

test "one day's landings give no pace" {
  expect of([]) is none and of([trip("2026-09-16"), trip("2026-09-16")]) is none
}

test "trips fit by the exact pace, and not by the rounded one that's shown" {
  pace =
    of([trip("2026-09-16"), trip("2026-09-01"), trip("2026-09-11")]) else panic("it has a pace")
  expect pace.trips_by(day("2027-08-31"), day("2027-08-16")) == 2
  expect pace.trips_by(day("2027-08-31"), day("2027-08-17")) == 1
  expect pace.trips_by(day("2027-08-31"), day("2027-09-20")) == 0
  expect pace.trips_by(day("2026-10-01"), day("2026-09-01")) == 2
}
