// Import landings: takes a file or pasted rows, and saves them once their preview is accepted.
import widgets/dialog
import widgets/toasts
import ../leaving { AskBeforeLeaving }
import ../logbook
import ../rules/book { Refusal }
import ../rules/imports { BookChanged, Preview }
import ../wording { explain }
import ./preview_panel { PreviewPanel }
import ./sheet { Fault, Sheet }
import ./source_form { Faults, SourceForm }

pub view ImportDialog(on.close) {
  var pasted = ""
  var text = ""  // The file or the paste that was last read.
  var read_on = logbook.today
  var faults = List<Fault>()
  var found = Sheet {}
  var preview: Preview? = none
  var notice: Text? = none

  fn read_sheet(given: Str) {
    (@text, @faults, @preview, @notice) = (given, [], none, none)
    @read_on = logbook.refresh_today()
    @found = sheet.read(@text, logbook.book, @read_on) catch faulty {
      @faults = faulty.faults
      return Window.focus("import-faults")
    }

    @preview = Preview(logbook.book, @found.trips.map(it => it.trip))
    Window.focus("import-title")
  }

  fn start_afresh(reason: Str) {
    read_sheet(copy @text)
    @notice = "{reason} Nothing was imported, and the sheet has been read afresh."
    Window.scroll_into_view("import-title")
  }

  task follow_the_book {
    restart on logbook.book

    if @preview is some(shown) and shown.book != logbook.book { start_afresh(book_changed) }
  }

  fn accept() {
    accepted = copy @preview else return
    today = logbook.refresh_today()

    // Another tab's save may be too recent for this one to have heard of it.
    logbook.change(book => accepted.save_to(edit book, today)) catch failure {
      return start_afresh(match failure {
        BookChanged(_) => book_changed
        Refusal(refusal) => explain(refusal)
      })
    }

    // If the browser had no room, the page's own notice says so.
    if not logbook.has_failed_to_save { toasts.show(summary(accepted)) }
    on.close()
  }

  <dialog.AlertDialog class="import-dialog" aria-label="Import landings" on.close={on.close()}>
    <h2 id="import-title" tabindex="-1">
      if @preview is none { "Import landings" } else { "Preview of the import" }
    </h2>
    if @notice is some(message) { <p class="alert warning" role="alert">{message}</p> }
    if @preview is some(shown) {
      <PreviewPanel
        found={@found}
        preview={shown}
        read_on={@read_on}
        on.choose={if edit @preview is some(open) { open.choose(value.index, value.choice) }}
      />
    } else {
      if not @faults.is_empty() { <Faults faults={@faults}/> }
      <SourceForm pasted={edit @pasted} on.read={read_sheet(value)}/>
    }
    <footer>
      <button type="button" on.click={on.close()}>"Cancel"</button>
      if @preview is not none {
        <button type="button" class="primary" on.click={accept()}>"Import"</button>
      }
    </footer>
  </dialog.AlertDialog>
  if @preview is not none or @pasted != "" { <AskBeforeLeaving/> }
}

const book_changed = "The book changed while the preview was open."

fn summary(accepted: Preview) -> Text {
  added = accepted.choices.count(it => it == :add).with_noun("trip", "trips")
  match (accepted.choices.has(:add), accepted.choices.count(it => it is :replace(_))) {
    (false, 0) => "There was nothing to import, so the book is as it was."
    (true, 0) => "Added {added}. Undo takes the import back."
    (false, replaced) =>
      "Replaced {replaced.with_noun("trip", "trips")}. Undo takes the import back."
    (true, replaced) => "Added {added} and replaced {replaced}. Undo takes the import back."
  }
}
