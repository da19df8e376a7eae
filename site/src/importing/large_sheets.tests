// A sheet of 1,000 trips, on a phone and against a large book.
import test_tabs { css }
import ../fixture { large_book, open_book, saved_book }
import ../rules/book { Book }
import ../rules/helpers { days_into, trip }
import ../rules/species { Species }
import ../rules/terms { YearTerms }
import ./import_steps { choose_file, counts }

with test_tabs

// A trip a day from 1 September 2022, with 16 weights that no other trip has. The large book has a
// trip on each of a year's first 200 days, which is 600 of these.
fn large_sheet() -> Text {
  var text = "Landed;Ground"
  for species in Species.all[..8] { text.add(";{species.label} gutted;{species.label} whole") }
  for number in 0..1000 {
    date = days_into(2022, number)
    text.add("\n{date.day}.{date.month}.{date.year};Ground {number % 15}")
    for column in 0..16 { text.add(";{1 + number + column}") }
  }

  text
}

test "1,000 trips are previewed on a phone, a page at a time, and imported once" {
  set_time_limit(120s)
  tab = open_book(book: large_book())
  tab.resize(360, 760)
  choose_file(tab, large_sheet().bytes)
  expect counts(tab) == "600 400 0" and not tab.overflows_horizontally(css("dialog"))
  button = tab.bounding_box("Import")
  expect 0.0 <= button.y <= 760.0 - button.height

  tab.click("Add line 2")
  tab.click(css(".kind-to_check [aria-label='Next page']"))
  tab.click("Replace the trip of 26 Sep 2022 with line 27")
  tab.click(css(".kind-to_check [aria-label='Previous page']"))
  expect tab.is_checked("Add line 2")
  tab.click("Import")
  book = saved_book(tab)
  expect book.trips.size == 850 + 401 and book.trips[26].landed(:cod).gutted == 26

  choose_file(tab, large_sheet().bytes)
  expect counts(tab) == "598 0 402"
}

test "a line with 1,000 trips beside it shows the nearest few, and the rest when asked" {
  set_time_limit(120s)
  var book = Book("Jöfn", 2020, YearTerms {}), text = "Landed,Cod whole"
  for _ in 0..6 { book.start_next_year() }
  for number in 0..2000 {
    date = days_into(2020, number)
    if number < 1000 { book.log(trip("{date}", cod: 700)) } else { text.add("\n{date},700") }
  }

  tab = open_book(book: book)
  choose_file(tab, text.bytes)
  expect counts(tab) == "1,000 0 0" and tab.count(css(".beside input")) == 25 * 5
  expect tab.texts(css(".beside .trip-heading"))[0] == "28 May 2023 In the book"
  tab.click("Show all 1,000 trips beside line 2")
  tab.click("Replace the trip of 1 Sep 2020 with line 2")
  tab.click(css("[aria-label='Next page']"))
  tab.click(css("[aria-label='Previous page']"))
  expect tab.is_checked("Replace the trip of 1 Sep 2020 with line 2")
  tab.click("Import")
  expect "{saved_book(tab).trips[1].date}" == "2023-05-29"
}
