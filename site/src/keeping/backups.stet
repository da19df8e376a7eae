// Saves the book to a file, and reads one back.
import browser
import icons { Icon }
import json
import uploads
import widgets/dialog
import widgets/toasts
import ../logbook
import ../rules/book { Book }
import ./spreadsheet { landings_csv }

pub view Backups() {
  var offered: Book? = none

  action open(file: File) {
    restart if running

    @offered = json.try_decode<Book>(await Files.read_text(file) else "")
    if @offered is none {
      toasts.show("That file isn't a Landing Grid backup, or it's damaged.", kind: :error)
    }
  }

  <section class="card stack">
    <h2>"Files"</h2>
    <p class="muted">
      "Clearing this browser's data erases the book, so save a backup now and then. A backup also moves it to another device."
    </p>
    <div class="row">
      <button on.click={download(json.encode(logbook.book), "json")}>
        <Icon name={icons.download}/>"Save a backup"
      </button>
      <uploads.FileButton
        accept=".json"
        multiple={false}
        on.files={for file in value { open(file) }}
      >
        <Icon name={icons.upload}/>"Restore a backup"
      </uploads.FileButton>
      <button on.click={download(landings_csv(logbook.book), "csv")}>
        <Icon name={icons.sheet}/>"Landings as CSV"
      </button>
    </div>
  </section>
  if @offered is some(backup) {
    <RestoreQuestion backup={backup} on.close={@offered = none}/>
  }
}

fn download(text: Str, extension: Str) {
  Files.download(File([text], "landing-grid-{logbook.today}.{extension}"))
}

view RestoreQuestion(backup: Book, on.close) {
  fn restore() {
    logbook.replace_book(backup)
    toasts.show("The backup is restored.", kind: :success)
    on.close()
  }

  <dialog.AlertDialog aria-label="Restore a backup" on.close={on.close()}>
    <form on.submit={restore()}>
      <h2>"Replace your book with this backup?"</h2>
      <p>
        "The backup has {backup.trips.size.with_noun("trip", "trips")}, and your book has {logbook.book.trips.size}."
      </p>
      <footer>
        <button type="button" on.click={on.close()}>"Cancel"</button>
        <button class="danger">"Replace"</button>
      </footer>
    </form>
  </dialog.AlertDialog>
}
