// The grid of trips and species, whose cells are edited as in a spreadsheet.
import browser
import icons { Icon }
import extra/data_table
import extra/data_table/grid
import ../leaving { AskBeforeLeaving }
import ../logbook
import ../rules/ledger { charges }
import ../rules/species { Species }
import ../rules/weights { Condition, whole_weight }
import ../wording { conversion, figure }
import ./picks { picks }
import ./presses { presses }
import ./refusals { refusals }
import ./rows { TripRow }
import ./saves { saves }

// `on.open` is given a trip's number.
pub view TripGrid(trips: List<TripRow>, on.open: Int) {
  live table = data_table.table(trips, row => "{row.id}", columns(logbook.species), is_paged: false)

  // These helpers' tasks run in this order. So the pick sees where Enter or a click has gone before
  // a save moves the rows, and a refusal knows whether the pick is lost.
  live pick = picks(@table, on.edit: @saving.add(value), on.open: on.open(value.id))
  live pointer = presses(@pick.cursor, on.press: pick_another())
  live saving = saves(
    @pick,
    is_pressing: @pointer.is_down,
    on.save: @refusing.hear_of_save(),
    on.refuse: @refusing.announce(:refused_by_book(value)),
  )

  live refusing = refusals(@pick)

  fn pick_another() {
    @pick.take_cursor()
    @refusing.close_open_cell()
  }

  // The form has to open on what the open cell has saved, so it waits for that.
  action open_form(id: Int) {
    skip if running

    pick_another()
    @pick.pick_date(id)

    // The form gives the focus back to whatever had it, and the cursor takes it too late for that.
    document.query_selector(".trip-grid table")?.focus(prevent_scroll: true)
    await next_draw()
    on.open(id)
  }

  <grid.Grid
    table={@table}
    cursor={@pick.cursor}
    label="Trips"
    class="trip-grid pin-first"
    class.hides-news={@refusing.is_refusal_shown_as_change or not @pick.is_picked}
    class.has-no-pick={not @pick.is_picked}
    on.mount={
      @pick.listen(element)
      @refusing.listen(element)
    }
    on.paste={@refusing.check_block()}
    on.keyup={if event.key is "Delete" | "Backspace" { @refusing.check_block() }}
  >
    view cell(row, field) {
      <Cell row={@saving.waiting_row(row.id) else row} field={field}/>
      if field == "date" {
        // The grid mustn't hear the press, or the button may move away before the release.
        <button
          class="ghost icon small open-trip"
          tabindex="-1"
          aria-label="Open the trip of {wording.day(row.date)}"
          on.mousedown.prevent={event.stop_propagation()}
          on.click={open_form(row.id)}
        >
          <Icon name={icons.pencil}/>
        </button>
      }
    }
  </grid.Grid>
  if @pick.cursor.editing is not none { <AskBeforeLeaving/> }
}

fn columns(shown: [Species]) -> List<data_table.Column> {
  weights = shown.flat_map(species => Condition.all.map(it => weight_column(species, it)))
  [
    data_table.column("date", "Landed", width: 136),
    data_table.column("ground", "Ground", width: 104),
  ]
    + weights
    + [data_table.column("total", "Quota used", width: 96, numeric: true, has_data: false)]
}

fn weight_column(species: Species, condition: Condition) -> data_table.Column {
  data_table.column(
    rows.field_for(species, condition),
    "{species.label}\n{condition.name}",
    sortable: false,  // A typed weight would sort as text.
    width: if condition == :gutted { 116 } else { 92 },
    numeric: true,
    cell_class: if condition == :gutted { "gutted" } else { "whole" },
  )
}

view Cell(row: TripRow, field: Str) {
  match rows.read_field(field) {
    some((species, :whole)) => if row.landed(species).whole > 0 {
      {figure(row.landed(species).whole)}
    }
    some((species, :gutted)) => if row.landed(species).gutted > 0 {
      (gutted, factor) = (row.landed(species).gutted, logbook.terms.of(species).factor)
      {figure(gutted)}
      <small>"{conversion(factor)} = {figure(whole_weight(gutted, factor))}"</small>
    }
    none => match field {
      "date" => "{wording.day(row.date)}"
      "ground" => "{row.ground}"
      else => <strong>{figure(charges(row.trip(), logbook.terms).total())}</strong>
    }
  }
}
