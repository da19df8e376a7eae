import test_tabs { css }
import ../fixture { open_book, overfished_book, small_book }
import ../rules/terms { Terms }

with test_tabs

test "the statement accounts for every kilogram" {
  tab = open_book("/balances", overfished_book())
  expect tab.texts(css(".statement tr")) == [
    "Kilograms Cod Haddock Ling Tusk",
    "Quota 10,000 2,000 1,000 1,000",
    "From last year 500 0 0 0",
    "Leased in, less out 0 0 0 0",
    "Allowance 10,500 2,000 1,000 1,000",
    "Landed whole −1,100 −100 0 −1,500",
    "Landed gutted −756 0 −80 0",
    "Added for gutting −144 0 −20 0",
    "Quota used −2,000 −100 −100 −1,500",
    "Swapped in 0 0 0 315",
    "Swapped out 0 −158 0 0",
    "Balance 8,500 1,742 900 −185",
    "Carried over to next year 1,500 300 150 0",
    "Expires unless it's caught 7,000 1,442 750 0",
    "Borrowed from next year 0 0 0 50",
    "To lease 0 0 0 135",
  ]
}

test "each swap shows its sum, and how much of each cap it uses" {
  tab = open_book("/balances", overfished_book())
  expect tab.texts(css(".swaps li"))
    == ["Haddock 158 kg covers Tusk 315 kg 315 × 0.4 ÷ 0.8, rounded up"]
  expect tab.texts(css(".cap")) == [
    "All swaps, in kilograms of cod 126 of 630 kg",
    "Out of haddock 158 of 600 kg",
    "Into tusk 315 of 315 kg",
  ]
  tab.type("Fishing year", "2025/26")
  expect tab.count(css(".swaps li, .cap")) == 0
}

test "leases are netted into the allowance" {
  var book = small_book(), year = copy book.terms(2026)
  year.set(:ling, Terms { quota: 1000, leased_in: 70, leased_out: 20 })
  book.set_terms(2026, year)
  expect open_book("/balances", book).texts(css(".statement tr"))[3..5]
    == ["Leased in, less out 0 0 50 0", "Allowance 10,500 2,000 1,050 1,000"]
}

test "the caps that are shown don't move with leases or carry-over" {
  var book = overfished_book(), year = copy book.terms(2026)
  year.set(:haddock, Terms { ..year.of(:haddock), leased_in: 900 })
  book.set_terms(2026, year)
  expect open_book("/balances", book).texts(css(".cap")) == [
    "All swaps, in kilograms of cod 126 of 630 kg",
    "Out of haddock 158 of 600 kg",
    "Into tusk 315 of 315 kg",
  ]
}
