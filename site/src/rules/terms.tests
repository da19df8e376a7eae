test "at first any swap is allowed, except into cod" {
  year = YearTerms {}
  expect year.allows(:cod, :tusk) and year.allows(:ling, :tusk)
  expect not year.allows(:tusk, :cod) and not year.allows(:tusk, :tusk)
}

test "forbidding a direction leaves the opposite one open" {
  var year = YearTerms {}
  year.set_allowed(Direction { from: :ling, to: :tusk }, false)
  expect not year.allows(:ling, :tusk) and year.allows(:tusk, :ling)
}

test "the quota's value weighs each species by its rate" {
  var year = YearTerms {}
  year.set(:cod, Terms { quota: 1000 })
  year.set(:tusk, Terms { quota: 500, rate: 0.4, leased_in: 900 })
  expect year.quota_value() == 1200_00
}

test "a new year keeps the quota and drops the leases and a typed From last year" {
  var year = YearTerms { total_swap_cap: 4 }
  year.set(:ling, Terms { quota: 700, opening: 9, leased_in: 50, leased_out: 20, factor: 0.8 })
  expect year.renewed().of(:ling) == Terms { quota: 700, factor: 0.8 }
  expect year.renewed().total_swap_cap == 4
}

expect share(999, 1.5) == 14
