import ./book { Refusal }
import ./helpers { day, trip }
import ./matching { Few, Sketch, book_of }
import ./species { Species }

const today = day("2027-03-01")

fn imported(preview: Preview) -> Book {
  var book = copy preview.book
  preview.save_to(edit book, today)
  book
}

test "a new trip is added, and the others are skipped unless they're chosen" {
  saved = trip("2027-01-01", "Deep", cod: 700)
  (doubtful, new) = (trip("2027-01-01", cod: 5), trip("2027-01-02", cod: 6))
  var preview = Preview(book_of([saved]), [saved, doubtful, new])
  preview.choose(0, :add)
  preview.choose(2, :skip)
  expect imported(preview).trips.values() == [saved, new]
  preview.choose(1, :add)
  expect imported(preview).trips.values() == [saved, doubtful, new]
}

test "a replaced trip takes the date and all the weights, and the ground unless that's blank" {
  book =
    book_of([trip("2026-03-01", "Deep", cod: 700), trip("2027-01-02", "Deep", cod: 1, ling: 9)])
  var preview = Preview(book, [trip("2027-01-01", "Bank", cod: 700), trip("2027-01-02", tusk: 30)])
  preview.choose(0, :replace(1))
  preview.choose(1, :replace(2))
  expect imported(preview).trips.values()
    == [trip("2027-01-01", "Bank", cod: 700), trip("2027-01-02", "Deep", tusk: 30)]
  expect preview.change_in_use(today).map(year => Species.all[..4].map(it => year.of(it)))
    == [[-700, 0, 0, 0], [699, 0, -9, 30]]
}

test "a trip can't be replaced if it's matched, already replaced or not beside the line" {
  matched = trip("2027-01-01", cod: 1)
  book = book_of([matched, trip("2027-01-01", cod: 2), trip("2027-01-02", cod: 3)])
  var preview = Preview(book, [trip("2027-01-01", cod: 4), trip("2027-01-01", cod: 5), matched])
  expect [1, 2, 3, 4].map(id => preview.is_beside(0, id)) == [true, true, false, false]
  expect [1, 2, 3, 4].map(id => preview.can_choose(0, :replace(id))) == [false, true, false, false]
  preview.choose(0, :replace(2))
  expect preview.can_choose(0, :replace(2)) and not preview.can_choose(1, :replace(2))
  preview.choose(0, :skip)
  expect preview.can_choose(1, :replace(2))
}

test "nothing is saved if the book has changed, or if one trip is refused" {
  preview = Preview(book_of([]), [trip("2027-01-01", cod: 1), trip("2027-03-01", cod: 2)])
  var book = copy preview.book
  expect preview.save_to(edit book, day("2027-02-28")) fails Refusal.after_today(today)
  expect book == preview.book
  book.boat = "Dröfn"
  expect preview.save_to(edit book, today) fails BookChanged {}
  expect book.trips.is_empty()
}

test "importing twice is importing once" (saved: List<Sketch>, sheet: List<Sketch>, count: Few) {
  trips = sheet.map(it => it.made())
  once = imported(Preview(book_of(saved[..min(count, saved.size)].map(it => it.made())), trips))
  expect imported(Preview(once, trips)) == once
}
