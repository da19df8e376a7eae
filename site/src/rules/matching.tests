import ./helpers { trip, two_years }

// With so few of each, trips often share a day, a ground or their weights.
pub type Few = Int where 0 <= it <= 2
pub data Sketch { day: Few, ground: Few, catch_size: Few }

pub fn Sketch.made(self) -> Trip {
  trip(
    ["2026-03-01", "2027-01-01", "2027-01-31"][@day],
    ["", "Deep", "Bank"][@ground],
    cod: [700, 700, 300][@catch_size],
    tusk: [0, 20, 0][@catch_size],
  )
}

pub fn book_of(trips: [Trip]) -> Book {
  var book = two_years()
  for it in trips { book.log(it) }
  book
}

// README.md's rules for Already there, To check and New, word for word.
fn model(saved: [Sketch], sheet: [Sketch]) -> List<Kind> {
  var taken = List<Int>(), found = List<Int>()
  for line, it in sheet {
    for at, other in saved {
      is_same = (other.day, other.catch_size) == (it.day, it.catch_size)
      if is_same and not taken.has(at) and not found.has(line) {
        taken.push(at)
        found.push(line)
      }
    }
  }

  var kinds = List<Kind>()
  for line, it in sheet {
    var kind = Kind.new
    for at, other in saved {
      if other.day == it.day { kind = :to_check }
      if other.catch_size == it.catch_size and not taken.has(at) { kind = :to_check }
    }

    for other in sheet[..line] {
      if (other.day, other.catch_size) == (it.day, it.catch_size) { kind = :to_check }
    }

    kinds.push(if found.has(line) { :already_there } else { kind })
  }

  kinds
}

test "the kinds agree with a plain model" (saved: List<Sketch>, sheet: List<Sketch>) {
  for count in 0..=min(saved.size, 6) {
    book = book_of(saved[..count].map(it => it.made()))
    expect of(book, sheet.map(it => it.made())).kinds == model(saved[..count], sheet)
  }
}

test "the same weights on another day are in doubt only if no line matches that trip" {
  (saved, later) = (trip("2027-01-01", cod: 700), trip("2027-01-31", cod: 700))
  expect of(book_of([saved]), [later]).kinds == [:to_check]
  expect of(book_of([saved]), [later, saved]).kinds == [:new, :already_there]
  expect of(book_of([saved, saved]), [later, saved]).kinds == [:to_check, :already_there]
}

test "of two twins, the one on the sheet's ground is matched" {
  book = book_of([trip("2027-01-01", "Deep", cod: 700), trip("2027-01-01", "Bank", cod: 700)])
  expect of(book, [trip("2027-01-01", "BANK", cod: 700)]).unmatched.keys() == [1]
  expect of(book, [trip("2027-01-01", "", cod: 700)]).unmatched.keys() == [2]
}
