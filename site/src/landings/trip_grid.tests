import random
import test_tabs { BrowserTab, css, open_tab }
import time { Date }
import ../example { example_book }
import ../fixture { open_book, saved_book }
import ../rules/book { Book }
import ../rules/helpers { trip }
import ../rules/terms { YearTerms }
import ../rules/weights { Kg, Landed }
import ./grid_steps {
  cell, correct_cell, is_in_sight, open_cell, paste_block, totals, trip_rows, type_in_cell,
}

with test_tabs

const bank = "20 Sep 2026 Bank 1,000 100 20 1,120"
const deep = "10 Sep 2026 Deep 756 ÷ 0.84 = 900 100 80 ÷ 0.8 = 100 300 1,400"

test "each of the year's trips shows its weights, their conversion and the quota used" {
  tab = open_book()
  expect trip_rows(tab) == [bank, deep]
  tab.type("Fishing year", "2025/26")
  expect trip_rows(tab) == ["1 Mar 2026 Edge 9,500 2,000 1,000 1,000 13,500"]
}

test "a corrected cell is converted, saved, undone and redone" {
  tab = open_book()
  correct_cell(tab, 1, 9, "90")
  corrected = "20 Sep 2026 Bank 1,000 100 90 ÷ 0.9 = 100 20 1,220"
  expect trip_rows(tab) == [corrected, deep]
  tab.press("ctrl+z")
  expect trip_rows(tab) == [bank, deep] and tab.is_disabled("Undo")
  tab.click("Redo")
  tab.reload()
  expect trip_rows(tab) == [corrected, deep]
}

test "a weight that isn't whole kilograms is turned down" {
  for mistake in ["-5", "12.5", "lots", "100000001"] {
    tab = open_book()
    correct_cell(tab, 1, 4, mistake)
    expect tab.has_text(css(".toast"), "whole kilograms")
    tab.press("escape")
    expect trip_rows(tab) == [bank, deep]
  }
}

test "thousands can be typed as the page shows them, or the Icelandic way" {
  tab = open_book()
  correct_cell(tab, 1, 4, "4,000")
  correct_cell(tab, 2, 4, "2.100")
  expect totals(tab) == ["4,120", "3,400"]
}

test "a block from a spreadsheet is pasted as one step, and Delete clears a cell" {
  tab = open_book()
  tab.click(cell(1, 3))
  paste_block(tab, "84\t1\n\t2")
  expect totals(tab) == ["221", "402"]
  tab.click("Undo")
  tab.click(cell(2, 10))
  tab.press("delete")
  expect totals(tab) == ["1,120", "1,100"]
}

test "a new date moves a trip to its year, unless the book hasn't that year" {
  tab = open_book()
  correct_cell(tab, 1, 1, "2019-09-20")
  expect tab.is_visible("That's in the fishing year 2019/20, which this book doesn't have.")
  expect trip_rows(tab) == [bank, deep]
  correct_cell(tab, 1, 1, "2026-08-31")
  expect trip_rows(tab) == [deep]
  expect tab.is_visible("The trip of 31 Aug 2026 has moved to 2025/26.")
}

test "two tabs keep each other's corrections, and neither can undo the other's" {
  (first, second) = (open_book(), open_tab("/"))
  correct_cell(first, 1, 4, "2000")
  correct_cell(second, 2, 10, "1")
  expect totals(first) == ["2,120", "1,101"]
  expect first.is_disabled("Undo") and second.is_enabled("Undo")
}

test "pressing a cell doesn't scroll it away, in a grid that runs off the screen" {
  tab = open_tab("/")
  tab.resize(1280, 600)
  tab.double_click(cell(1, 4))
  expect tab.value(open_cell()) == "485"
  tab.press("escape")
  tab.click("Open the trip of 6 Jan 2027")
  expect tab.value("Landed on") == "2027-01-06"
  tab.click("Cancel")
  tab.type("Fishing year", "2025/26")
  tab.scroll_by(css(".trip-grid"), 0.0, 2000.0)
  tab.click("Open the trip of 4 Sep 2025")
  expect tab.value("Landed on") == "2025-09-04"
}

test "a cell that's being typed in doesn't undo another tab's correction of the same trip" {
  (first, second) = (open_book(), open_tab("/"))
  type_in_cell(first, 1, 4, "2000")
  correct_cell(second, 1, 10, "21")
  first.press("enter")
  expect trip_rows(second) == ["20 Sep 2026 Bank 2,000 100 21 2,121", deep]
}

// The grid sets a field by its name, which no claim can follow.
test "each of a trip's 24 weights is corrected alone" {
  set_time_limit(120s)
  var book = Book("Dröfn", 2026, YearTerms {}), made = trip("2026-10-01", `null, "Deep"`)
  var weights = List.filled_by(24, i => Kg(100 + i))
  for i, species in Species.all {
    made.set_landed(species, Landed { gutted: weights[2 * i], whole: weights[2 * i + 1] })
  }

  book.log(made)
  book.log(trip("2026-09-01", "Bank", cod: 7))
  tab = open_book(book: book)
  for column in 0..24 {
    correct_cell(tab, 1, column + 3, "{200 + column}")
    weights[column] = Kg(200 + column)
    saved = saved_book(tab)
    expect saved.trips.keys() == [1, 2] and saved.trips[2] == book.trips[2]
    expect (saved.trips[1].date, saved.trips[1].ground) == (made.date, made.ground)
    expect Species.all.map(it => saved.trips[1].landed(it)).flat_map(it => [it.gutted, it.whole])
      == weights
  }
}

test "a pasted 03/09/2026 is the third of September" {
  tab = open_book(language: "is")
  tab.click(cell(1, 1))
  paste_block(tab, "03/09/2026")
  expect "{saved_book(tab).trips[3].date}" == "2026-09-03"
}

// Each of these would be another of the book's days if its month came first.
test "a date is saved as the day that was meant, in any spelling and language" {
  set_time_limit(120s)
  var rng = random.new(1)
  tab = open_book(language: each("is", "en-US"))
  for mark in ["/", ".", "-"] {
    for width in 1..=2 {
      (day, month) = (7 + rng.below(6), 1 + rng.below(6))
      written = [day.zero_pad(width), month.zero_pad(width), ["26", "2026"][width - 1]]
      correct_cell(tab, 1, 1, written.join(mark))
      expect saved_book(tab).trips[3].date == Date.of(2026, month, day)
      tab.click("Undo")
    }
  }
}

test "a paste that's turned down says so where it can be seen" {
  tab = open_tab("/")
  tab.resize(1280, 720)
  tab.click(cell(1, 3))
  paste_block(tab, "5000\t12.5\n6000\t7")
  expect tab.is_disabled("Undo") and is_in_sight(tab, "must be whole kilograms", 720.0)
}

// An empty block stands for the Delete key. Each is tried twice, since the words are the same then.
test "whatever the grid turns down, it gives its reason in sight each time" {
  set_time_limit(120s)
  (column, block, reason) = each(
    (3, "1\t2.5", "must be whole kilograms"),
    (3, "1\n".repeat(13), "doesn't fit"),
    (10, "1\t2\t3", "doesn't fit"),
    (11, "1", "can't be edited"),
    (1, "soon", "isn't in the right format"),
    (1, "", "can't be blank"),
    (1, "2019-01-01", "which this book doesn't have"),
  )

  tab = open_tab("/")
  tab.resize(1280, 720)
  for _ in 0..2 {
    tab.click(cell(1, column))
    if block.is_empty() { tab.press("delete") } else { paste_block(tab, block) }
    expect tab.is_disabled("Undo") and is_in_sight(tab, reason, 720.0)
    expect not tab.has_text(css("main"), "Changed 1")
    tab.click("Dismiss")
  }

  tab.click(cell(1, 3))
  paste_block(tab, "1")
  expect tab.has_text(css("main"), "Changed 1 cell") and tab.count(css(".toast")) == 0
}

test "a paste whose ditto marks would run its rows together is turned down, in sight" {
  block = each("Deep\t1000\n\"\t2000\n\"\t4000", "Deep\n\"\n\"")
  tab = open_tab("/")
  tab.resize(1280, 720)
  tab.click(cell(1, 2))
  paste_block(tab, block)
  expect tab.is_disabled("Undo") and is_in_sight(tab, "over a line's end", 720.0)

  paste_block(tab, block.replace("\"", "Bank"))
  expect [1, 2, 3].flat_map(row => tab.texts(cell(row, 2))) == ["Deep", "Bank", "Bank"]
}

test "each pasted line corrects its own trip, or else nothing is pasted and the reason is in sight" {
  set_time_limit(120s)
  var rng = random.new(2), refusals = 0
  (marks, before) = ([`"`, `"`, `"Reef`, `12"`, "Bank"], example_book())
  tab = open_book(book: before)
  tab.click(cell(1, 2))
  for _ in 0..30 {
    grounds = List.filled_by(2 + rng.below(3), _ => Text(marks[rng.below(marks.size)]))
    (after_ground, ending) = (["", "\t1"][rng.below(2)], ["\n", "\r\n", "\r"][rng.below(3)])
    tab.press("ctrl+home")
    tab.press("right")
    paste_block(tab, grounds.map(it => it + after_ground).join(ending))
    if tab.is_enabled("Undo") {
      expect saved_book(tab).trips.values().reversed()[..grounds.size].map(it => it.ground)
        == grounds
      tab.press("ctrl+z")
    } else {
      expect is_in_sight(tab, "Nothing was", 800.0)
      tab.click("Dismiss")
      refusals += 1
    }
  }

  expect 5 <= refusals <= 25
}

test "a lone ditto mark is pasted as text, and two lines in an open cell are one entry" {
  tab = open_tab("/")
  tab.click(cell(1, 2))
  paste_block(tab, "Deep\n\"")
  expect [1, 2].flat_map(row => tab.texts(cell(row, 2))) == ["Deep", `"`]
  expect tab.count(css(".toast")) == 0

  tab.double_click(cell(2, 4))
  tab.paste(open_cell(), "485\n640")
  tab.press("enter")
  expect [2, 3].flat_map(row => tab.texts(cell(row, 4))) == ["485,640", "640"]
}

fn is_toast_in_upper_half(tab: BrowserTab, window_height: F64) -> Bool {
  tab.bounding_box(css(".toast")).y < window_height / 2.0
}

test "a toast keeps to the top of the window while the import is open, clear of its buttons" {
  tab = open_tab("/")
  tab.resize(1280, 900)
  tab.click(cell(1, 3))
  paste_block(tab, "12.5")
  expect not is_toast_in_upper_half(tab, 900.0)
  tab.click("Import landings")
  expect is_toast_in_upper_half(tab, 900.0)
  tab.click("Cancel")
  expect not is_toast_in_upper_half(tab, 900.0)
}
