// The form that starts an empty book.
import router
import widgets/dialog
import ../example { example_book, starting_terms }
import ../logbook
import ../rules/book { Book, StartYear }
import ../rules/trips { fishing_year, year_label }

pub view NewBookDialog(on.close) {
  var boat = ""
  var first_year = fishing_year(logbook.today)

  fn start() {
    year = StartYear.of(@first_year) else panic("the clock is centuries out")
    logbook.replace_book(Book(@boat.trim(), year, starting_terms()))
    logbook.show_year(year)
    on.close()
    router.push("/limits")
  }

  <dialog.AlertDialog aria-label="Start a new book" on.close={on.close()}>
    <form on.submit={start()}>
      <h2>"Start a new book"</h2>
      if logbook.book != example_book() {
        <p class="alert warning">
          "This replaces the book that you have now. Save a backup first if you want to keep it."
        </p>
      }
      <label>"Boat" <input value={edit @boat}/></label>
      <label>
        "First fishing year"
        <select aria-label="First fishing year" value={edit @first_year}>
          for years_ago in 0..6 {
            year = fishing_year(logbook.today) - years_ago
            <option value="{year}">{year_label(year)}</option>
          }
        </select>
        <small>
          "Earlier years can't be added later. Start further back if you'll enter old trips, which teach the forecast your grounds."
        </small>
      </label>
      <footer>
        <button type="button" on.click={on.close()}>"Cancel"</button>
        <button class="primary">"Start, and enter quota"</button>
      </footer>
    </form>
  </dialog.AlertDialog>
}
