test "thousands may be grouped in any one way" {
  for text in ["1234567", "1,234,567", "1.234.567", " 1 234 567 ", "1\u{a0}234\u{a0}567"] {
    expect TypedWeight.read(text)?.kg == 1_234_567
  }
}

test "anything that could be a fraction is refused" {
  for text in [
    "12.5", "12,50", "0.500", "1234.567", "1,234.567", "4.2000", ".500", "-5", "", "100.000.001",
  ] {
    expect TypedWeight.read(text) is none
  }
}

test "a weight reads back as the page writes it" (kg: Kg) {
  expect TypedWeight.read(kg.with_commas())?.kg == kg
}
