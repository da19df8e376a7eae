// Each kind of entry is left in each way, in cells that are drawn at random, and a second one is
// typed. The saved book is then held against one in which just those trips were changed, by number.
import random
import test_tabs { BrowserTab, css, open_tab, wait }
import ../example { example_book }
import ../fixture { open_book, saved_book }
import ../rules/helpers { day }
import ../rules/species { Species }
import ../rules/trips { Trip, fishing_year }
import ../rules/weights { Kg }
import ../steps { delete_trip }
import ./grid_steps {
  cell, cod_gutted, ground, hold_click, is_in_sight, landed, open_cell, paste_block, pencil, swipe,
  type_keys,
}

with test_tabs

type Entry = weight | new_ground | date_in_year | date_in_last_year
type Way = click | held_click | double_click | pencil | enter | tab | tap | tapped_pencil | swipe

data Typed { row: Int, column: Int, text: Text }

// The made-up boat's 40 trips are numbered by date.
fn trip_in(row: Int) -> Int { 41 - row }

// The weights are large enough to change what the panel above the grid says.
fn draw(entry: Entry, edit rng: random.Rng) -> Typed {
  (column, text) = match entry {
    :weight => (cod_gutted + rng.below(7), "{20_000 + rng.below(70_000)}")
    :new_ground => (ground, "Shelf")
    :date_in_year => (landed, "2026-{10 + rng.below(3)}-{10 + rng.below(19)}")
    :date_in_last_year => (landed, "2026-08-{10 + rng.below(19)}")
  }

  Typed { row: 1 + rng.below(3), column, text }
}

fn write(edit trips: Map<Int, Trip>, typed: Typed) {
  edit trip = trips[trip_in(typed.row)]
  if typed.column == landed {
    trip.date = day(typed.text)
  } else if typed.column == ground {
    trip.ground = typed.text
  } else {
    place = typed.column - cod_gutted
    (species, kg) = (Species.all[place / 2], Kg(typed.text.to_int() else panic("that's a weight")))
    var weights = trip.landed(species)
    if place % 2 == 0 { weights.gutted = kg } else { weights.whole = kg }
    trip.set_landed(species, weights)
  }
}

// Leaves the open cell, and returns what's to be typed next, and where it's meant to go.
fn leave(tab: BrowserTab, open: Typed, way: Way, edit rng: random.Rng) -> Typed {
  (row, column) = (1 + (open.row + rng.below(3)) % 4, cod_gutted + rng.below(8))
  match way {
    :click => hold_click(tab, cell(row, column), 0ms)
    :held_click => hold_click(tab, cell(row, column))
    :double_click => {
      tab.double_click(cell(row, column))
      tab.press("ctrl+a")
    }
    :tap => tab.tap(cell(row, column))
    :pencil | :tapped_pencil => {
      if way == :pencil { hold_click(tab, pencil(row)) } else { tab.tap(pencil(row)) }
      tab.press_in("Cod, gutted", "ctrl+a")
      return Typed { row, column: cod_gutted, text: "42" }
    }
    :enter | :swipe => {
      if way == :swipe { swipe(tab, cell(row, column)) }
      tab.press("enter")
      text = if open.column == landed { "2026-09-01" } else { "42" }
      return Typed { ..open, row: open.row + 1, text }
    }
    :tab => {
      tab.press("tab")
      return Typed { ..open, column: open.column + 1, text: "42" }
    }
  }

  Typed { row, column, text: "42" }
}

test "what's typed changes just the trip and the cell that were picked" {
  set_time_limit(120s)
  (entry, way) = (each(Entry.all), each(Way.all))
  var rng = random.new(100 * Int(entry) + Int(way)), expected = copy example_book().trips
  tab = open_book(book: example_book())
  tab.resize(1280, 900)

  first = draw(entry, edit rng)
  if way is :tap | :tapped_pencil | :swipe {
    // Scrolling mustn't move the pick, either.
    tab.tap(cell(first.row, first.column))
    swipe(tab, cell(4, ground))
  } else {
    tab.click(cell(first.row, first.column))
  }

  type_keys(tab, first.text)
  second = leave(tab, first, way, edit rng)
  write(edit expected, first)
  expect saved_book(tab).trips == expected

  type_keys(tab, "{second.text}\n")
  if fishing_year(expected[trip_in(second.row)].date) == 2026 { write(edit expected, second) }
  expect saved_book(tab).trips == expected
}

// The ways that the picked trip can go from the grid.
type Loss = tab | enter_in_last_row | own_cell | paste | undo | form | other_tab

fn lose_picked_trip(tab: BrowserTab, loss: Loss) {
  tab.click(cell(if loss == :enter_in_last_row { 12 } else { 1 }, landed))
  match loss {
    :tab => type_keys(tab, "20.8.2026\t")
    :enter_in_last_row => type_keys(tab, "20.8.2026\n")
    :own_cell => {
      type_keys(tab, "20.8.2026")
      hold_click(tab, cell(1, cod_gutted))
    }
    :paste => paste_block(tab, "20.8.2026")
    :undo => {
      tab.click("Log a trip")
      tab.type("Cod, whole", "1")
      tab.press("enter")
      tab.click(cell(1, cod_gutted))
      tab.press("ctrl+z")
    }
    :form | :other_tab => {
      deleter = if loss == :form { tab } else { open_tab("/") }
      delete_trip(deleter, "6 Jan 2027")
    }
  }
}

test "however the picked trip leaves the grid, no key or paste changes another until it's picked" {
  set_time_limit(120s)
  tab = open_book(book: example_book())
  lose_picked_trip(tab, each(Loss.all))
  before = saved_book(tab)
  for text in ["42\n", "1.9.2026\n", "\n42\n"] {
    type_keys(tab, text)
    paste_block(tab, text)
    tab.press("delete")
    expect saved_book(tab) == before and tab.count(css("dialog, .trip-grid input")) == 0
  }

  if each("click", "keys") == "click" {
    tab.click(cell(1, ground))
  } else {
    tab.press("ctrl+home")
    tab.press("right")
  }

  type_keys(tab, "Shelf\n")
  expect tab.texts(cell(1, ground)) == ["Shelf"]
}

const mistakes: List<(Int, Str, Str)> = [
  (cod_gutted, "12.5", "must be whole kilograms"),
  (landed, "soon", "isn't in the right format"),
  (landed, "2.3.2027", "after today"),
]

test "however a mistake is left, its reason is in sight and no trip changes" {
  set_time_limit(120s)
  way = each(Way.all)
  var rng = random.new(Int(way))
  tab = open_book(book: example_book())
  for (column, text, reason) in mistakes {
    open = Typed { row: 1 + rng.below(3), column, text }
    tab.tap(cell(open.row, column))
    type_keys(tab, text)
    _ = leave(tab, open, way, edit rng)
    expect is_in_sight(tab, reason, 800.0) and saved_book(tab) == example_book()
    tab.reload()
  }
}

test "a reason that has faded is given again at the next try to leave the cell" {
  set_time_limit(120s)
  tab = open_book(book: example_book())
  tab.click(cell(1, cod_gutted))
  type_keys(tab, "12.5\n")
  for target in ["enter", "tab", css("h1"), open_cell(), cell(2, ground)] {
    wait(6s)
    expect tab.count(css(".toast")) == 0
    if target is "enter" | "tab" { tab.press(target) } else { tab.click(target) }
    expected = if target == open_cell() { 0 } else { 1 }
    expect tab.count(css(".toast"), showing: "must be whole kilograms") == expected
  }
}

test "a correction whose trip is deleted in another tab is turned down in sight" {
  (tab, other) = (open_book(book: example_book()), open_tab("/"))
  tab.click(cell(1, cod_gutted))
  type_keys(tab, "4000")
  delete_trip(other, "6 Jan 2027")
  expect is_in_sight(tab, "“4000” wasn't kept. Its cell is no longer in the grid.", 800.0)
}
