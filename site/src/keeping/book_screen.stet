// The screen for the book as a whole: its boat, its years and its files.
import widgets/dialog
import widgets/toasts
import ../leaving { EntryField }
import ../logbook
import ../rules/trips { year_label }
import ./backups { Backups }
import ./new_book { NewBookDialog }

pub view BookScreen() {
  <title>"Book · Landing Grid"</title>
  <header>
    <hgroup>
      <h1>"Your book"</h1>
      <p>"It's saved in this browser as you go, and is never sent anywhere."</p>
    </hgroup>
  </header>
  <div class="cards">
    <Boat/>
    <Years/>
    <Backups/>
  </div>
}

view Boat() {
  var is_starting = false

  <section class="card stack">
    <h2>"Boat"</h2>
    <label>
      "Name"
      <EntryField
        shown={logbook.book.boat}
        on.enter={logbook.change(book => book.boat = value.trim())}
      />
    </label>
    <div class="row"><button on.click={@is_starting = true}>"Start a new book"</button></div>
  </section>
  if @is_starting { <NewBookDialog on.close={@is_starting = false}/> }
}

view Years() {
  last = logbook.book.last_year()

  <section class="card stack">
    <h2>"Fishing years"</h2>
    <ul class="list years">
      for year in logbook.book.first_year..=last {
        <li>
          <div>{year_label(year)}</div>{logbook.book.trips_in(year).size.with_noun("trip", "trips")}
        </li>
      }
    </ul>
    <p class="muted">
      "A new year starts with the same quota and limits, and with what the last one carries over or borrows."
    </p>
    <div class="row">
      <button on.click={logbook.start_next_year()}>"Start {year_label(last + 1)}"</button>
      if logbook.book.can_drop_last_year() {
        <button class="ghost danger" on.click={remove_last_year()}>
          "Remove {year_label(last)}"
        </button>
      }
    </div>
  </section>
}

action remove_last_year() {
  skip if running

  seen = copy logbook.book
  is_confirmed = await dialog.confirm(
    "Remove {year_label(seen.last_year())}?",
    detail: "The year's quota and leases go with it, along with its limits and any From last year that you typed.",
    accept: "Remove",
    is_destructive: true,
  )
  if not is_confirmed { return }

  // Another tab may have changed which year is the last while the question was open.
  if logbook.book != seen {
    return toasts.show("The book changed meanwhile, so nothing was removed.", kind: :warning)
  }

  logbook.change(book => book.drop_last_year())
}
