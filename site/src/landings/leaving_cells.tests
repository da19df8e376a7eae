// A cell is typed in and then left for another, in the made-up boat. Its latest trips are on 6 Jan,
// 25 Dec, 13 Dec, 2 Dec and 19 Nov.
import test_tabs { BrowserTab, css, open_blank_tab, open_tab }
import ../example { example_book }
import ../fixture { open_book, saved_book }
import ../rules/helpers { day }
import ./grid_steps {
  cell, cod_gutted, ground, hold_click, is_in_sight, landed, open_cell, paste_block, swipe,
  trip_rows, tusk_whole, type_keys,
}

with test_tabs

fn typing_in(column: Int, text: Str) -> BrowserTab {
  tab = open_tab("/")
  tab.resize(1280, 900)
  tab.click(cell(1, column))
  type_keys(tab, text)
  tab
}

// A column's first rows, without their conversions.
fn top_of(tab: BrowserTab, column: Int, count: Int = 3) -> List<Text> {
  List.filled_by(count, i => Text(tab.texts(cell(i + 1, column))[0].cut_text(" ÷").0))
}

test "a click picks the weight that was pressed, though saving the last makes the panel grow" {
  tab = typing_in(tusk_whole, "12550")
  hold_click(tab, cell(3, tusk_whole), each(0ms, 100ms))
  type_keys(tab, "42\n")
  expect top_of(tab, tusk_whole) == ["12,550", "", "42"]
  tab.click("Undo")
  expect top_of(tab, tusk_whole) == ["12,550", "", "1,080"]
  tab.click("Undo")
  expect top_of(tab, tusk_whole) == ["1,255", "", "1,080"]
}

test "a click picks the trip that was pressed, though a new date changes the order" {
  tab = typing_in(landed, "20.12.2026")
  hold_click(tab, cell(2, cod_gutted), each(0ms, 100ms))
  type_keys(tab, "42\n")
  expect top_of(tab, landed, 2) == ["25 Dec 2026", "20 Dec 2026"]
  expect top_of(tab, cod_gutted, 2) == ["42", "4,685"]
}

test "a click picks the trip that was pressed, though a new date takes one out of the year" {
  tab = typing_in(landed, "20.8.2026")
  hold_click(tab, cell(3, cod_gutted), each(0ms, 100ms))
  type_keys(tab, "42\n")
  expect top_of(tab, landed, 2) == ["25 Dec 2026", "13 Dec 2026"]
  expect top_of(tab, cod_gutted, 4) == ["5,925", "42", "3,790", "6,730"]
}

test "a click at the window's edge picks that cell, though the grid scrolls it into view" {
  tab = open_tab("/")
  tab.resize(1280, 720)
  (page, box) = (css("body"), tab.bounding_box(cell(1, cod_gutted)))
  expect box.y < 716.0 and box.y + box.height > 720.0

  // To point at the cell itself would scroll it into view first.
  tab.point_at(page, box.x + 40.0, 716.0)
  tab.pointer_down()

  // The hand shakes by a pixel, however far the page has scrolled.
  tab.point_at(page, box.x + 41.0, 716.0 - tab.bounding_box(page).y)
  tab.pointer_up()
  type_keys(tab, "42\n")
  expect top_of(tab, cod_gutted) == ["42", "5,925", "6,195"]
}

test "a drag selects a block, whether or not it closes a cell" {
  tab = typing_in(tusk_whole, each("", "12550"))
  tab.drag(cell(2, cod_gutted), cell(3, cod_gutted + 1))
  expect tab.count(css(".trip-grid td[aria-selected=true]")) == 4
  tab.press("delete")
  expect top_of(tab, cod_gutted, 4) == ["4,685", "", "", "3,790"]
}

test "the rows stay where they are until the button is let go, and show what was typed" {
  tab = typing_in(tusk_whole, "12550")
  before = tab.bounding_box(cell(3, tusk_whole))
  tab.hover(cell(3, tusk_whole))
  tab.pointer_down()
  expect tab.bounding_box(cell(3, tusk_whole)) == before
  expect top_of(tab, tusk_whole, 1) == ["12,550"]

  // A key doesn't wait for a release that may never be heard.
  tab.press("escape")
  expect tab.is_enabled("Undo")
}

test "a trip's pencil opens its form on the correction that was being typed" {
  tab = typing_in(tusk_whole, "12550")
  tab.click("Open the trip of 6 Jan 2027")
  expect tab.value("Tusk, whole") == "12550"
}

test "Tab follows a trip to its new date, and keeps it in sight" {
  tab = typing_in(landed, "2.9.2026\t")
  box = tab.bounding_box(cell(12, ground))
  expect 0.0 <= box.y <= 900.0 - box.height
  type_keys(tab, "Shelf\n")
  expect tab.texts(cell(12, ground)) == ["Shelf"] and tab.texts(cell(12, landed)) == ["2 Sep 2026"]
}

test "typing changes nothing once Tab has stayed in a trip that left the year" {
  tab = typing_in(landed, "20.8.2026\tShelf\n")
  var expected = copy example_book().trips
  expected[40].date = day("2026-08-20")
  expect saved_book(tab).trips == expected
  expect tab.count(css(".toast"), showing: "No cell is picked") == 1
}

test "a paste or Delete with no cell picked says why it does nothing" {
  tab = typing_in(landed, "")
  paste_block(tab, "20.8.2026")
  expect tab.count(css(".toast")) == 1 and tab.has_text(css(".toast"), "has moved to 2025/26")
  if each("paste", "delete") == "paste" { paste_block(tab, "1") } else { tab.press("delete") }

  expect tab.count(css(".toast"), showing: "No cell is picked") == 1
}

fn open_phone() -> BrowserTab {
  tab = open_blank_tab()
  tab.add_touch_screen()
  tab.resize(390, 800)
  tab.visit("/")
  tab
}

// A test can't double-tap, and a mouse's double click would hide what a tap leaves behind. So this
// opens the cell by a key.
fn typing_on_phone(column: Int, text: Str) -> BrowserTab {
  tab = open_phone()
  tab.tap(cell(3, column))
  tab.tap(cell(1, column))
  type_keys(tab, text)
  tab
}

test "a tap on another cell saves the open one, and picks that" {
  tab = typing_on_phone(cod_gutted, "4000")
  tab.tap(cell(2, cod_gutted))
  expect top_of(tab, cod_gutted, 1) == ["4,000"] and top_of(tab, 11, 1) == ["7,710"]
  expect tab.texts(css(".trip-grid td[aria-selected=true]")) == ["5,925 ÷ 0.84 = 7,054"]
}

test "a tap on another trip's pencil saves the open cell, and opens that trip" {
  tab = typing_on_phone(cod_gutted, "4000")
  tab.tap("Open the trip of 25 Dec 2026")
  expect tab.value("Landed on") == "2026-12-25"
  expect saved_book(tab).trips[40].landed(:cod).gutted == 4000
}

test "a swipe leaves a cell open, and Escape then drops it" {
  tab = typing_on_phone(cod_gutted, "4000")
  swipe(tab, cell(3, cod_gutted))
  expect tab.value(open_cell()) == "4000"
  tab.press("escape")
  expect top_of(tab, cod_gutted, 1) == ["4,685"] and tab.is_disabled("Undo")
}

fn typing_mid_window(column: Int, text: Str) -> BrowserTab {
  tab = open_tab("/")
  tab.resize(1280, 720)
  tab.scroll_by(css("h1"), 0.0, 370.0)
  tab.click(cell(1, column))
  type_keys(tab, text)
  tab
}

test "a cell that can't be read gives its reason in sight as it's left, and the next is picked" {
  (column, text, reason) = each(
    (cod_gutted, "5685 kg", "Cod gutted: must be whole kilograms"),
    (cod_gutted, "5685,5", "Cod gutted: must be whole kilograms"),
    (landed, "32.12.2026", "Landed: This isn't in the right format"),
  )

  is_phone = each(false, true)
  tab = if is_phone { typing_on_phone(column, text) } else { typing_mid_window(column, text) }
  if is_phone { tab.tap(cell(2, cod_gutted)) } else { hold_click(tab, cell(2, cod_gutted)) }
  expect tab.count(css(".toast")) == 1
  expect is_in_sight(tab, reason, if is_phone { 800.0 } else { 720.0 })
  type_keys(tab, "42\n")
  expect top_of(tab, cod_gutted, 2) == ["4,685", "42"] and top_of(tab, landed, 1) == ["6 Jan 2027"]
}

test "a dragged block outlasts the new date that it saves, unless that trip lands inside it" {
  (date, selected) = each(("20.8.2026", 4), ("2.9.2026", 4), ("20.12.2026", 1))
  tab = typing_in(landed, date)
  corners = [cell(2, cod_gutted), cell(3, cod_gutted + 1)]
  start = each(0, 1)
  tab.drag(corners[start], corners[1 - start])
  expect tab.count(css(".trip-grid td[aria-selected=true]")) == selected
  tab.press("delete")
  (trips, before) = (saved_book(tab).trips, example_book().trips)
  cleared = trips.keys().filter(id => trips[id].landings != before[id].landings)
  expect cleared == if selected == 4 { [38, 39] } else { [38 + start] }
}

test "the keys go back to a trip's row when its form is closed" {
  tab = open_tab("/")
  tab.click("Open the trip of 25 Dec 2026")
  tab.press("escape")
  tab.press("right")
  expect tab.texts(css(".trip-grid td[aria-selected=true]")) == ["Jökuldjúp"]
}

test "Tab follows a trip that its new ground sorts to the last row" {
  tab = open_book(book: example_book())
  tab.click(css(".trip-grid th button", text: "Ground"))
  expect top_of(tab, ground) == ["Flákinn", "Flákinn", "Jökuldjúp"]
  expect tab.texts(cell(5, landed)) == ["6 Jan 2027"]
  tab.click(cell(5, ground))
  type_keys(tab, "Shelf\t42\n")
  expect trip_rows(tab).last()
    == "6 Jan 2027 Shelf 42 ÷ 0.84 = 50 485 385 ÷ 0.84 = 458 115 635 1,255 2,998"
  expect tab.texts(css(".gauge .used"))[0].starts_with("80,824 used")
  (trips, before) = (saved_book(tab).trips, example_book().trips)
  expect trips.keys().filter(id => trips[id] != before[id]) == [40] and trips.size == 40
}

test "no cell is picked in another year until it's clicked, and Undo stays on the year shown" {
  tab = typing_in(cod_gutted, "")
  tab.type("Fishing year", "2025/26")
  tab.focus(css("[role=grid]"))
  type_keys(tab, "42\n")
  expect tab.count(css(".toast"), showing: "No cell is picked") == 1 and tab.is_disabled("Undo")

  expect top_of(tab, cod_gutted, 1) == ["5,995"]
  tab.click(cell(1, cod_gutted))
  type_keys(tab, "42\n")
  tab.type("Fishing year", "2026/27")
  expect tab.texts(css(".gauge .used"))[0] == "86,351 used of 241,619 kg"
  tab.click("Undo")
  expect tab.value("Fishing year") == "2026"
  expect tab.texts(css(".gauge .used"))[0] == "86,351 used of 234,532 kg"
}
