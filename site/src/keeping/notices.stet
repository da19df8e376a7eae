// What the skipper has to know about the book itself, on whichever screen he is.
import ../logbook
import ../rules/trips { fishing_year, year_label }
import ./new_book { NewBookDialog }

pub view Notices() {
  var is_starting = false

  if logbook.is_unreadable {
    <p class="alert danger" role="alert">
      "The book that this browser saved can't be read, so the example is shown. If you have a backup, restore it under Book."
    </p>
  }
  if logbook.is_example {
    <p class="notice">
      <span>"This is a made-up boat. Change anything you like."</span>
      <button class="small" on.click={@is_starting = true}>"Start my own book"</button>
    </p>
  } else if logbook.book.last_year() < fishing_year(logbook.today) {
    <p class="notice">
      <span>"This book ends with {year_label(logbook.book.last_year())}, which is over."</span>
      <button class="small" on.click={logbook.start_next_year()}>
        "Carry over to {year_label(logbook.book.last_year() + 1)}"
      </button>
    </p>
  }
  if @is_starting { <NewBookDialog on.close={@is_starting = false}/> }
}
