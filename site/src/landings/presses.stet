// Keeps a click or a tap with the cell that was pressed. The grid goes by what's under the pointer,
// so it would take a cell that slid there for a drag, or for the second half of a double click.
import browser
import extra/data_table/grid
import ./rows { TripRow }

// How many pixels a hand may shake without meaning to drag.
const shake = 8.0

// A cell, and the point in the window at which it was pressed.
data Press { cell: Element, x: F64, y: F64 }

// `on.press` runs just before the grid hears of a press on a cell.
pub helper presses(cursor: grid.cursor<TripRow>, on.press) {
  // While this is true, nothing should be saved, since that would move the page.
  pub var is_down = false

  // It's none if the latest press wasn't on a cell.
  var latest: Press? = none

  // These hear the whole window, since anything may be under the pointer by then.
  task listen {
    window.on_mousedown(event => press(event), capture: true)
    window.on_pointerenter(event => if is_false_drag(event) { swallow(event) }, capture: true)
    window.on_click(event => if is_stray_repeat(event) { swallow(event) }, capture: true)
    window.on_dblclick(event => open_if_stray(event), capture: true)
    window.on_mouseup(_ => release())

    // The page may never hear of the release, as when a menu has opened.
    window.on_contextmenu(_ => release())
    window.on_blur(_ => release())
    window.on_keydown(event => if event.key != "Shift" { release() }, capture: true)
  }

  fn press(event: MouseEvent) {
    if is_stray_repeat(event) { return swallow(event) }
    @latest = press_of(event)
    @is_down = @latest is not none
    if @is_down { on.press() }
  }

  // The grid ends a drag at pointerup, but a tap's mousedown comes after that. The next touch would
  // then go on with the drag, and drop whatever had been typed.
  fn release() {
    @is_down = false
    cursor.end_drag()
  }

  fn is_false_drag(event: MouseEvent) -> Bool {
    @latest is some(it) and event.buttons != 0 and it.is_near(event) and it.is_displaced()
  }

  // Whether a double click's second half has missed the cell that its first half picked.
  fn is_stray_repeat(event: MouseEvent) -> Bool {
    event.detail > 1 and @latest is some(it) and it.is_displaced()
  }

  fn open_if_stray(event: MouseEvent) {
    if not is_stray_repeat(event) { return }
    swallow(event)
    cursor.open()
  }
}

// The open cell and the pencils deal with their own presses.
fn press_of(event: MouseEvent) -> Press? {
  target = try event.target?.as<Element>()
  if target.closest("button") is not none { return none }
  cell = try target.closest(".trip-grid td:not(:has(input))")
  Press { cell, x: event.client_x, y: event.client_y }
}

// Whether something else is at that point now, since the cell has moved or a toast has covered it.
fn Press.is_displaced(self) -> Bool { not @cell.contains(document.element_from_point(@x, @y)) }

fn Press.is_near(self, event: MouseEvent) -> Bool {
  (event.client_x - @x).abs() <= shake and (event.client_y - @y).abs() <= shake
}

pub fn swallow(event: Event) {
  event.stop_propagation()
  event.prevent_default()
}
