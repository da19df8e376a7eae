// Saves the grid's edits in the book.
import extra/data_table/grid
import widgets/toasts
import ../logbook
import ../rules/book { Refusal }
import ../rules/trips { fishing_year, year_label }
import ../wording
import ./picks { picks }
import ./rows { TripRow }

// A save can move the grid and reorder its rows. So while `is_pressing`, edits wait until the next
// cell has been picked.
pub helper saves(pick: picks, is_pressing: Bool, on.save, on.refuse: Refusal) {
  var waiting = List<grid.Edit<TripRow>>()

  pub fn add(edits: List<grid.Edit<TripRow>>) { @waiting += edits }

  // Returns a trip's row as it will be saved, if an edit of it is waiting.
  pub fn waiting_row(trip: Int) -> TripRow? {
    @waiting.last_where(it => it.after.id == trip)?.after
  }

  task save {
    run while not @waiting.is_empty() and not is_pressing

    pick.hold()
    edits = replace(edit @waiting, [])
    correct(edits) catch refusal { return on.refuse(refusal) }
    announce_moves(edits)
    on.save()
  }
}

// A paste changes several trips at once, and either all of them are corrected or none is.
fn correct(edits: [grid.Edit<TripRow>]) {
  today = logbook.refresh_today()
  logbook.change(book => for it in edits { rows.correct(edit book, it.before, it.after, today) })
}

fn announce_moves(edits: [grid.Edit<TripRow>]) {
  for it in edits {
    year = fishing_year(it.after.date)
    if year != fishing_year(it.before.date) {
      toasts.show("The trip of {wording.day(it.after.date)} has moved to {year_label(year)}.")
    }
  }
}
