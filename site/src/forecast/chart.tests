import test_tabs { css }
import ../fixture { open_book, small_book }
import ../rules/helpers { trip }
import ../rules/species { Species }
import ../rules/weights { Landed }

with test_tabs

// There are 2 trips behind and 8 ahead. Tusk goes from 30% to 32%, and on by 16 points a trip to
// 160%, so the chart's top is 175%.
test "the lines follow the trips, and the lease begins after the last covered one" {
  tab = open_book("/forecast")
  expect tab.texts(css(".legend li")) == ["Cod 95%", "Haddock 25%", "Ling 50%", "Tusk 160%"]
  expect tab.attribute(css("g[data-species=tusk] .past"), "points") == "0,100 10,82.86 20,81.71"
  ahead = tab.attribute(css("g[data-species=tusk] .ahead"), "points") else ""
  expect ahead.starts_with("20,81.71 30,72.57 ") and ahead.ends_with(" 100,8.57")
  expect tab.attribute(css(".level.full"), "style") == "top: 42.86%;"
  expect tab.attribute(css(".now"), "style") == "left: 20%;"
  expect tab.attribute(css(".lease-zone"), "style") == "left: 80%;"
  tab.click(css(".scenarios button", text: "Bank"))
  expect tab.count(css(".lease-zone")) == 0
}

test "a species that has no allowance has no line" {
  var book = small_book(), stray = trip("2026-10-01")
  stray.set_landed(Species.plaice, Landed { whole: 5 })
  book.log(stray)
  expect open_book("/forecast", book).count(css(".chart g")) == 4
}
