// How the page's tests find, type in and read the grid of trips.
import test_tabs { BrowserTab, css, wait }

// These are the columns of a book that has cod, haddock, ling and tusk.
pub const landed = 1
pub const ground = 2
pub const cod_gutted = 3
pub const cod_whole = 4
pub const tusk_whole = 10

// Rows and columns count from 1. The first row is the latest trip.
pub fn cell(row: Int, column: Int) -> Text {
  css(".trip-grid tr[aria-rowindex='{row + 1}'] > :nth-child({column})")
}

pub fn pencil(row: Int) -> Text { css(".trip-grid tr[aria-rowindex='{row + 1}'] .open-trip") }

pub fn open_cell() -> Text { css(".trip-grid input") }

pub fn trip_rows(tab: BrowserTab) -> List<Text> { tab.texts(css(".trip-grid tbody tr")) }

// The quota that each trip uses.
pub fn totals(tab: BrowserTab) -> List<Text> { tab.texts(css(".trip-grid td strong")) }

// This leaves the cell open.
pub fn type_in_cell(tab: BrowserTab, row: Int, column: Int, text: Str) {
  tab.double_click(cell(row, column))
  tab.type(open_cell(), text)
}

pub fn correct_cell(tab: BrowserTab, row: Int, column: Int, text: Str) {
  type_in_cell(tab, row, column, text)
  tab.press("enter")
}

// The block goes to whichever cell is picked.
pub fn paste_block(tab: BrowserTab, block: Str) { tab.paste(css("[role=grid]"), block) }

// The keys go wherever the page has put the focus.
pub fn type_keys(tab: BrowserTab, text: Str) {
  for key in text.chars {
    tab.press(match key {
      '\n' => "enter"
      '\t' => "tab"
      ' ' => "space"
      else => "{key}"
    })
  }
}

pub fn hold_click(tab: BrowserTab, target: Str, time: Duration = 100ms) {
  tab.hover(target)
  tab.pointer_down()
  wait(time)
  tab.pointer_up()
}

pub fn swipe(tab: BrowserTab, target: Str) {
  tab.finger_down(target, 20.0, 20.0)
  tab.finger_move(target, 20.0, -60.0)
  tab.finger_up()
}

// Whether `words` are in the window, where the skipper is looking, and not somewhere below it.
pub fn is_in_sight(tab: BrowserTab, words: Str, window_height: F64) -> Bool {
  messages = css(":is(.toast, [role=status]):not(:empty)", showing: words)
  tab.bounding_boxes(messages).any(box => 0.0 <= box.y <= window_height - box.height)
}
