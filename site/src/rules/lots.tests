import ./helpers { tally }

test "each species is rounded up by itself, and a whole number of lots stays as it is" {
  expect in_whole_lots(tally(0, 1, 1000, 1300), 500) == tally(0, 500, 1000, 1500)
  expect in_whole_lots(tally(0, 1, 1000, 1300), each(0, 1)) == tally(0, 1, 1000, 1300)
}
