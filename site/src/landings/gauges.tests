import test_tabs { css }
import ../fixture { open_book, overfished_book }
import ../steps { correct_trip }

with test_tabs

test "each gauge says what's left, counting what last year carried over" {
  tab = open_book()
  expect tab.texts(css(".gauge")) == [
    "Cod Þorskur 8,500 kg left 2,000 used of 10,500 kg",
    "Haddock Ýsa 1,900 kg left 100 used of 2,000 kg",
    "Ling Langa 900 kg left 100 used of 1,000 kg",
    "Tusk Keila 680 kg left 320 used of 1,000 kg",
  ]
  expect tab.attribute(css(".gauge[data-species=tusk] .within"), "style") == "width: 32%;"
}

test "an overrun shows how it's covered, and what isn't" {
  tab = open_book(book: overfished_book())
  expect tab.texts(css(".gauge .left"))[3] == "500 kg over"
  expect tab.texts(css(".gauge .badge"))
    == ["158 kg of it swapped out", "315 kg swapped in", "50 kg borrowed", "135 kg to lease"]
  expect tab.attribute(css(".gauge[data-species=tusk] .excess"), "style") == "width: 33.3%;"
}

test "correcting last year's trip changes this year's allowance" {
  tab = open_book()
  tab.type("Fishing year", "2025/26")
  correct_trip(tab, "1 Mar 2026", [("Cod, whole", "10200")])
  tab.type("Fishing year", "2026/27")
  expect tab.texts(css(".gauge .used"))[0] == "2,000 used of 9,800 kg"
}
