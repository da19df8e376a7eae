// Has the grid's cursor, and keeps what's picked with its trips, as rows move or go.
import browser
import page
import extra/data_table
import extra/data_table/cells { Block, Cell }
import extra/data_table/grid
import ./rows { TripRow }

// A block, the corner of it that has the cursor, and the ids of its rows.
data Selection { block: Block, cell: Cell, ids: List<Text> }

// The handlers are the cursor's, and run only while a cell is picked.
pub helper picks(
  table: data_table.table<TripRow>,
  on.edit: List<grid.Edit<TripRow>>,
  on.open: TripRow,
) {
  // When the cursor's trip or species goes, the grid puts it on another, which nobody has picked.
  pub var is_picked = true

  pub live cursor = grid.cursor(
    table,
    can_edit: (_, field) => @is_picked and field != "total",
    on.edit: on.edit(value),
    on.open: if @is_picked { on.open(value) },
  )

  // The row's id and the column's field, which stay the same as rows and columns move.
  live place = @cursor.cell.map(it => (@ids[it.line], table.visible_columns[it.column].field))
  live ids = @cursor.lines.filter_map(line => table.id_at(try line.position()))
  var last_place = @place
  var before_save: Selection? = none

  task notice_loss {
    restart on @place

    (id, field) = replace(edit @last_place, @place) else return
    if not @ids.has(id) or table.column_for(field) is none { @is_picked = false }
  }

  // Call this when the skipper moves the cursor himself.
  pub fn take_cursor() { @is_picked = true }

  // This listener runs just before the grid's own.
  pub fn listen(box: HTMLElement) {
    box.on_keydown(
      event => if cells.move_for(event.key, false, false) is not none { take_cursor() },
      capture: true,
    )
  }

  pub fn pick_date(trip: Int) {
    line = @ids.find("{trip}") else return
    @cursor.go_to(Cell { line, column: 0 })
  }

  // Call this just before a save, to have the same cells selected and in sight after it.
  pub fn hold() {
    (block, cell) = (@cursor.block else return, @cursor.cell else return)
    @before_save = Selection { block, cell, ids: @ids[block.top..=block.bottom] }
  }

  task restore {
    run while @before_save is some(held)

    await next_draw()
    @before_save = none
    cell = @cursor.cell else return
    if @cursor.editing is not none or not page.exists(".trip-grid :focus") { return }
    Window.reveal_row(@cursor.id, @cursor.key_of(@cursor.lines[cell.line]))

    // The grid lets go of a block whose rows have moved, even if they're still together.
    top = cell.line - (held.cell.line - held.block.top)
    bottom = top + held.ids.size - 1
    is_together = 0 <= top and bottom < @ids.size and @ids[top..=bottom] == held.ids
    if is_together and top != held.block.top {
      column = held.block.left + held.block.right - cell.column
      @cursor.go_to(Cell { line: top + bottom - cell.line, column })
      @cursor.go_to(cell, extend: true)
    }
  }
}
