// The grid of trips and species, whose cells are edited as in a spreadsheet.
import browser
import icons { Icon }
import extra/data_table
import extra/data_table/cells
import extra/data_table/clipboard_text
import extra/data_table/grid
import widgets/toasts
import ../leaving { AskBeforeLeaving }
import ../logbook
import ../rules/ledger { charges }
import ../rules/species { Species }
import ../rules/trips { fishing_year, year_label }
import ../rules/weights { whole_weight }
import ../wording { conversion, explain, figure }
import ./picks
import ./presses { swallow }
import ./rows { Condition, TripRow }

// `on.open` is given a trip's number.
pub view TripGrid(trips: List<TripRow>, on.open: Int) {
  var unsaved = List<grid.Edit<TripRow>>()
  var was_refused = false

  // When its trip goes, the cursor is put on another, which nobody has picked.
  var is_picked = true
  live table = data_table.table(trips, row => "{row.id}", columns(logbook.species), is_paged: false)
  live cursor = grid.cursor(
    @table,
    can_edit: (_, field) => @is_picked and field != "total",
    on.edit: @unsaved += value,
    on.open: if @is_picked { on.open(value.id) },
  )

  live pointer = presses.presses(@cursor, on.press: pick_another())

  // This comes before `save`, so that it sees where Enter or a click has gone before the rows move.
  live pick = picks.picks(@table, @cursor, on.lose: @is_picked = false)
  live problem = @cursor.editing?.problem

  // The grid takes every edit for saved, even one that the book turns down.
  live is_news_false = @was_refused and @cursor.news.starts_with("Changed")

  // This runs just before the cursor moves, which would drop a mistake without giving its reason.
  fn pick_another() {
    @is_picked = true
    if @cursor.editing is none or @cursor.keep() { return }
    if @problem is some(reason) { toasts.show(reason, kind: :warning) }
    @cursor.cancel()
  }

  // These listeners run just before the grid's own.
  fn listen(box: HTMLElement) {
    box.on_keydown(event => hear_key(event), capture: true)
    box.on_blur(_ => announce_problem.restart(), capture: true)
    box.on_paste(event => check_paste(event), capture: true)
  }

  fn hear_key(event: KeyboardEvent) {
    if cells.move_for(event.key, false, false) is not none { @is_picked = true }
    if event.key is "Enter" | "Tab" { announce_problem.restart() }
    is_typing = event.key.char_count() == 1 and not event.ctrl_key and not event.meta_key
    if is_typing and not @is_picked { ask_for_pick() }
  }

  // Two ditto marks would be read as the quotes round one cell, and the rows between them lost.
  fn check_paste(event: ClipboardEvent) {
    if @cursor.editing is not none { return }
    block = clipboard_text.read(event.clipboard_data?.get_data("text/plain") else return)
    if not block.any(row => row.any(text => text.has('\n') or text.has('\r'))) { return }
    swallow(event)
    @was_refused = true
    toasts.show(
      "Nothing was pasted, since a cell would run over a line's end. Look for a ditto mark, or a quote that isn't closed.",
      kind: :warning,
      duration: 10s,
    )
  }

  // One toast is enough for a whole word.
  action ask_for_pick() {
    skip if running

    toasts.show("No cell is picked, so nothing was changed. Pick one first.", kind: :warning)
    await sleep(5s)
  }

  // A save can move the grid and reorder its rows, so it waits until the next cell has been picked.
  task save {
    run while not @unsaved.is_empty() and not @pointer.is_down

    @pick.hold()
    @was_refused = not correct(replace(edit @unsaved, []))
  }

  // The form has to open on what the open cell has saved, so it waits for that.
  action open_form(id: Int) {
    skip if running

    pick_another()
    @pick.pick_date(id)

    // The form gives the focus back to whatever had it, and the cursor takes it too late for that.
    document.query_selector(".trip-grid table")?.focus(prevent_scroll: true)
    await next_draw()
    on.open(id)
  }

  // The grid gives its reason under its last row, which may be off the screen. Each try at
  // leaving the cell restarts this, since the last toast may have faded.
  task announce_problem {
    restart on @problem

    if @problem is some(reason) { toasts.show(reason, kind: :warning) }
  }

  // The same goes for an open cell that's taken away, as by another tab.
  task announce_dropped {
    restart on @cursor.news

    if not @cursor.news.ends_with("wasn't kept.") { return }
    why = if @is_picked { "" } else { " Its cell is no longer in the grid." }
    toasts.show(@cursor.news + why, kind: :warning)
  }

  // The same goes for a paste or a Delete. This runs just after the grid has dealt with one.
  fn announce_refusal() {
    news = @cursor.news
    is_refusal = news.starts_with("Nothing was") or news.ends_with("can't be edited.")
    if not is_refusal or @cursor.editing is not none { return }
    if @is_picked { toasts.show(news, kind: :warning, duration: 10s) } else { ask_for_pick() }
  }

  <grid.Grid
    table={@table}
    cursor={@cursor}
    label="Trips"
    class="trip-grid pin-first"
    class.hides-news={@is_news_false or not @is_picked}
    class.has-no-pick={not @is_picked}
    on.mount={listen(element)}
    on.paste={announce_refusal()}
    on.keyup={if event.key is "Delete" | "Backspace" { announce_refusal() }}
  >
    view cell(row, field) {
      <Cell row={@unsaved.last_where(it => it.after.id == row.id)?.after else row} field={field}/>
      if field == "date" {
        // The grid mustn't hear the press, or the button may move away before the release.
        <button
          class="ghost icon small open-trip"
          tabindex="-1"
          aria-label="Open the trip of {wording.day(row.date)}"
          on.mousedown.prevent={event.stop_propagation()}
          on.click={open_form(row.id)}
        >
          <Icon name={icons.pencil}/>
        </button>
      }
    }
  </grid.Grid>
  if @cursor.editing is not none { <AskBeforeLeaving/> }
}

fn columns(shown: [Species]) -> List<data_table.Column> {
  weights = shown.flat_map(species => Condition.all.map(it => weight_column(species, it)))
  [
    data_table.column("date", "Landed", width: 136),
    data_table.column("ground", "Ground", width: 104),
  ]
    + weights
    + [data_table.column("total", "Quota used", width: 96, numeric: true, has_data: false)]
}

fn weight_column(species: Species, condition: Condition) -> data_table.Column {
  data_table.column(
    rows.field_for(species, condition),
    "{species.label}\n{condition.name}",
    sortable: false,  // A typed weight would sort as text.
    width: if condition == :gutted { 116 } else { 92 },
    numeric: true,
    cell_class: if condition == :gutted { "gutted" } else { "whole" },
  )
}

// A paste changes several trips at once, and either all of them are corrected or none is.
// Returns whether they are.
fn correct(edits: List<grid.Edit<TripRow>>) -> Bool {
  today = logbook.refresh_today()
  logbook.change(
    book => for it in edits { rows.correct(edit book, it.before, it.after, today) }
  ) catch refusal {
    toasts.show(explain(refusal), kind: :error)
    return false
  }

  for it in edits {
    year = fishing_year(it.after.date)
    if year != fishing_year(it.before.date) {
      toasts.show("The trip of {wording.day(it.after.date)} has moved to {year_label(year)}.")
    }
  }

  true
}

view Cell(row: TripRow, field: Str) {
  match rows.read_field(field) {
    some((species, :whole)) => if row.landed(species).whole > 0 {
      {figure(row.landed(species).whole)}
    }
    some((species, :gutted)) => if row.landed(species).gutted > 0 {
      (gutted, factor) = (row.landed(species).gutted, logbook.terms.of(species).factor)
      {figure(gutted)}
      <small>"{conversion(factor)} = {figure(whole_weight(gutted, factor))}"</small>
    }
    none => match field {
      "date" => "{wording.day(row.date)}"
      "ground" => "{row.ground}"
      else => <strong>{figure(charges(row.trip(), logbook.terms).total())}</strong>
    }
  }
}
