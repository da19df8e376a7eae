import test_tabs { css }
import ../fixture { open_book, saved_book }
import ../landings/grid_steps { cell, landed, paste_block }
import ../rules/book { Book }
import ../rules/helpers { day, trip }
import ../rules/terms { YearTerms }
import ../rules/trips { fishing_year }
import ../steps { let_days_pass }

expect meanings("6.1.27", day("2027-03-01")) == [day("2027-01-06")]
expect meanings("6.12", day("2027-03-01")) == [day("2027-12-06"), day("2026-12-06")]

const spellings = [
  "6.1.2027|06/01/27|2027-01-06|2027/1/6|27-01-26|6. 1. 2027.|6 1 2027|6,1,2027|6–1–2027|(6.1.'27)",
  "6.1.99|6.1.00|6.1.47|6.1.7|6.1.027|006.1.2027|1/13/2027|31.2.2027|0.1.2027|6.2027.1|6.1.2027.1",
  "6 Jan 2027|6-JAN-27|6jan27|Jan 6, 2027|2027 Jan 6|6th of January 2027|6 sept 26|6 ja 2027",
  "6. janúar 2027|6. mars 2026|6 ju 2026|6 j 2027|6 Jan Feb 2027|Jan 2027|27 Jan 6|1 6 Jan",
  "Wed 6 Jan 2027|Wednesday, 6.1.27|Mon 6 Jan 2027|Wed 6.1|Sat 6.1|Tue 6.1|Sun 6.12",
  "6.1|Jan 6|6.12|1.9|31.8|28.2|29.2|1.13|6|2026|46000|today|Total|6:1:2027|6.1.2027 14:00",
]

// The second day is in December, when a date without a year can be nearer to the next one.
test "each spelling gives the date that the grid saves, or neither takes it" with test_tabs {
  set_time_limit(120s)
  (group, days_on) = (each(0..spellings.size), each(0, 290))
  var book = Book("Alda", 1998, YearTerms {})
  for _ in 0..30 { book.start_next_year() }
  book.log(trip("2027-02-02", cod: 1))

  let_days_pass(days_on)
  today = day("2027-03-01").plus_days(days_on) else panic("that's a date")
  tab = open_book(book: book)
  tab.click("Log a trip")
  expect tab.value("Landed on") == "{today}"
  tab.click("Cancel")
  tab.type("Fishing year", "2026/27")
  for written in spellings[group].split('|') {
    tab.click(cell(1, landed))
    paste_block(tab, written)
    saved = saved_book(tab).trips[1].date
    read = if meanings(written, today) is [date]
        and book.has_year(fishing_year(date))
        and date <= today {
      date
    } else {
      day("2027-02-02")
    }

    expect "{written}: {saved}" == "{written}: {read}"
    if tab.is_enabled("Undo") { tab.click("Undo") }
    while tab.count(css(".toast")) > 0 { tab.click("Dismiss") }
  }
}

test "no text makes it panic" (text: Text) { expect meanings(text, day("2027-03-01")).size <= 2 }
