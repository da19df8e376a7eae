// The grid of trips and species, whose cells are edited as in a spreadsheet.
import icons { Icon }
import extra/data_table
import extra/data_table/grid
import widgets/toasts
import ../leaving { AskBeforeLeaving }
import ../logbook
import ../rules/ledger { charges }
import ../rules/species { Species }
import ../rules/trips { fishing_year, year_label }
import ../rules/weights { whole_weight }
import ../wording { conversion, explain, figure }
import ./rows { Condition, TripRow }

pub view TripGrid(trips: List<TripRow>, on.open: TripRow) {
  var was_refused = false
  live table = data_table.table(trips, row => "{row.id}", columns(logbook.species), is_paged: false)
  live cursor = grid.cursor(
    @table,
    can_edit: (_, field) => field != "total",
    on.edit: @was_refused = not correct(value),
    on.open: on.open(value),
  )

  live problem = @cursor.editing?.problem

  // The grid takes every edit for saved, even one that the book turns down.
  live is_news_false = @was_refused and @cursor.news.starts_with("Changed")

  // The grid gives its reason under its last row, which may be off the screen.
  task announce_problem {
    restart on @problem

    if @problem is some(reason) { toasts.show(reason, kind: :warning) }
  }

  // The same goes for a paste or a Delete. This runs just after the grid has dealt with one.
  fn announce_refusal() {
    news = @cursor.news
    is_refusal = news.starts_with("Nothing was") or news.ends_with("can't be edited.")
    if is_refusal and @cursor.editing is none { toasts.show(news, kind: :warning, duration: 10s) }
  }

  <grid.Grid
    table={@table}
    cursor={@cursor}
    label="Trips"
    class="trip-grid pin-first"
    class.hides-news={@is_news_false}
    on.paste={announce_refusal()}
    on.keyup={if event.key is "Delete" | "Backspace" { announce_refusal() }}
  >
    view cell(row, field) {
      <Cell row={row} field={field}/>
      if field == "date" {
        // The grid mustn't hear the press, or it may scroll the button away before the release.
        <button
          class="ghost icon small open-trip"
          tabindex="-1"
          aria-label="Open the trip of {wording.day(row.date)}"
          on.pointerdown={event.stop_propagation()}
          on.click={on.open(row)}
        >
          <Icon name={icons.pencil}/>
        </button>
      }
    }
  </grid.Grid>
  if @cursor.editing is not none { <AskBeforeLeaving/> }
}

fn columns(shown: [Species]) -> List<data_table.Column> {
  weights = shown.flat_map(species => Condition.all.map(it => weight_column(species, it)))
  [
    data_table.column("date", "Landed", width: 136),
    data_table.column("ground", "Ground", width: 104),
  ]
    + weights
    + [data_table.column("total", "Quota used", width: 96, numeric: true, has_data: false)]
}

fn weight_column(species: Species, condition: Condition) -> data_table.Column {
  data_table.column(
    rows.field_for(species, condition),
    "{species.label}\n{condition.name}",
    sortable: false,  // A typed weight would sort as text.
    width: if condition == :gutted { 116 } else { 92 },
    numeric: true,
    cell_class: if condition == :gutted { "gutted" } else { "whole" },
  )
}

// A paste changes several trips at once, and either all of them are corrected or none is.
// Returns whether they are.
fn correct(edits: List<grid.Edit<TripRow>>) -> Bool {
  today = logbook.refresh_today()
  logbook.change(
    book => for it in edits { rows.correct(edit book, it.before, it.after, today) }
  ) catch refusal {
    toasts.show(explain(refusal), kind: :error)
    return false
  }

  for it in edits {
    year = fishing_year(it.after.date)
    if year != fishing_year(it.before.date) {
      toasts.show("The trip of {wording.day(it.after.date)} has moved to {year_label(year)}.")
    }
  }

  true
}

view Cell(row: TripRow, field: Str) {
  match rows.read_field(field) {
    some((species, :whole)) => if row.landed(species).whole > 0 {
      {figure(row.landed(species).whole)}
    }
    some((species, :gutted)) => if row.landed(species).gutted > 0 {
      (gutted, factor) = (row.landed(species).gutted, logbook.terms.of(species).factor)
      {figure(gutted)}
      <small>"{conversion(factor)} = {figure(whole_weight(gutted, factor))}"</small>
    }
    none => match field {
      "date" => "{wording.day(row.date)}"
      "ground" => "{row.ground}"
      else => <strong>{figure(charges(row.trip(), logbook.terms).total())}</strong>
    }
  }
}
