import ../wording { figure }

test "a decimal reads back as it's shown, and with a comma" (a: Factor, b: Rate, c: Percent) {
  for mark in [".", ","] {
    expect (factor.read)("{a}".replace(".", mark)) == a
    expect (rate.read)("{b}".replace(".", mark)) == b
    expect (percent.read)("{c}".replace(".", mark)) == c
  }
}

test "an opening balance reads back as the page writes it" (kilograms: Opening) {
  expect read_opening("{kilograms}") == some(some(kilograms))
  expect read_opening(figure(kilograms)) == some(some(kilograms))
}

test "a decimal's mark never groups thousands, and zeros at its end don't count" {
  expect (percent.read)("1,000") == 1 and (rate.read)("1.200") == 1.2
  expect (factor.read)(",85") == 0.85 and (percent.read)("7") == 7
}

test "a blank is zero for a weight, clears From last year, and is turned down for anything else" {
  expect read_weight("") == 0 and read_opening("") is some(none)
  expect read_price("") is none and (factor.read)("") is none and (percent.read)("") is none
}

test "a whole figure has at most one sign" {
  expect read_opening("+4.200") is some(some(4200)) and read_price("+70") == 70
  for text in ["-", "--5", "+-5", "-+5", "5-", "-0.500"] { expect read_opening(text) is none }
}
