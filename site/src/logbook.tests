import json
import test_tabs { BrowserTab, open_tab }
import ./fixture { open_book, saved_book }
import ./landings/grid_steps { cod_whole, type_in_cell }
import ./rules/helpers { trip, two_years }
import ./steps { log_trip, restore_backup }

with test_tabs

// Each way in which a whole book takes the place of the saved one.
type Replacement = undo | new_book | backup

type LateStep = delete_trip | save_form | save_cell

fn replace_the_book(tab: BrowserTab, how: Replacement) {
  tab.click("Book")
  match how {
    :undo => tab.click("Undo")
    :new_book => {
      tab.click("Start a new book")
      tab.click("Start, and enter quota")
    }
    :backup => {
      var other = two_years()
      other.log(trip("2026-10-01", "Elsewhere", ling: 9))
      restore_backup(tab, json.encode(other).bytes)
    }
  }
}

test "an edit whose trip has gone never lands on another trip" {
  set_time_limit(120s)
  (how, step) = (each(Replacement.all), each(LateStep.all))
  (late, other) = (open_book(book: two_years()), open_tab("/"))
  log_trip(other, [("Tusk, whole", "77")])
  if step == :save_cell {
    type_in_cell(late, 1, cod_whole, "2000")
  } else {
    late.click("Open the trip of 1 Mar 2027")
    late.type("Cod, whole", "2000")
  }

  replace_the_book(other, how)
  other.click("Landings")
  log_trip(other, [("Tusk, whole", "500")])
  before = saved_book(other)
  if step == :delete_trip { late.click("Delete trip") } else { late.press("enter") }
  expect saved_book(other) == before
}
