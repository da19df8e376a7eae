test "a factor below one divides, and any other multiplies" {
  expect whole_weight(4200, 0.84) == 5000
  expect whole_weight(4200, 1.19) == 4998
  expect whole_weight(4200, 1) == 4200
}

test "the result is the nearest kilogram, and a half rounds up" {
  expect whole_weight(100, 0.84) == 119
  expect whole_weight(2, 0.8) == 3
  expect whole_weight(2, 1.25) == 3
  expect whole_weight(0, 0.84) == 0
  expect whole_weight(100_000_000, 0.25) == 400_000_000
}

test "only the gutted part of a landing is converted" {
  expect Landed { gutted: 840, whole: 300 }.charge(0.84) == 1300
}
