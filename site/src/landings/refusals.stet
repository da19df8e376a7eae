// Says why a correction changed nothing. The grid gives its reasons under its last row, which may
// be off the screen, so each one is given in a toast.
import browser
import widgets/toasts
import ../rules/book { Refusal }
import ../wording { explain }
import ./grid_news
import ./pastes
import ./picks { picks }
import ./presses { swallow }

// The cases that hold a text have it in the grid's words.
pub type Reason =
  | no_pick
  | unreadable_entry(Text)
  | dropped_entry(Text)
  | refused_block(Text)
  | rows_run_together
  | refused_by_book(Refusal)

pub helper refusals(pick: picks) {
  // Whether the page has turned down a paste or a save since the last one that went through. The
  // grid doesn't hear of that.
  var has_overruled_grid = false

  pub live is_refusal_shown_as_change =
    @has_overruled_grid and grid_news.tells_of_change(pick.cursor.news)

  live problem = pick.cursor.editing?.problem

  pub fn announce(reason: Reason) {
    if reason is :rows_run_together | :refused_by_book(_) { @has_overruled_grid = true }
    match reason {
      :no_pick => ask_for_pick()
      :unreadable_entry(problem) => toasts.show(problem, kind: :warning)
      :dropped_entry(news) => {
        why = if pick.is_picked { "" } else { " Its cell is no longer in the grid." }
        toasts.show(news + why, kind: :warning)
      }
      :refused_block(news) => toasts.show(news, kind: :warning, duration: 10s)
      :rows_run_together => toasts.show(
        "Nothing was pasted, since a cell would run over a line's end. Look for a ditto mark, or a quote that isn't closed.",
        kind: :warning,
        duration: 10s,
      )
      :refused_by_book(refusal) => toasts.show(explain(refusal), kind: :error)
    }
  }

  pub fn hear_of_save() { @has_overruled_grid = false }

  // One toast is enough for a whole word.
  action ask_for_pick() {
    skip if running

    toasts.show("No cell is picked, so nothing was changed. Pick one first.", kind: :warning)
    await sleep(5s)
  }

  // Call this just before the cursor moves, which would drop a mistake without giving its reason.
  pub fn close_open_cell() {
    if pick.cursor.editing is none or pick.cursor.keep() { return }
    if @problem is some(problem) { announce(:unreadable_entry(problem)) }
    pick.cursor.cancel()
  }

  // These listeners run just before the grid's own.
  pub fn listen(box: HTMLElement) {
    box.on_keydown(event => check_key(event), capture: true)
    box.on_blur(_ => watch_open_cell.restart(), capture: true)
    box.on_paste(event => check_paste(event), capture: true)
  }

  fn check_key(event: KeyboardEvent) {
    if event.key is "Enter" | "Tab" { watch_open_cell.restart() }
    is_typing = event.key.char_count() == 1 and not event.ctrl_key and not event.meta_key
    if is_typing and not pick.is_picked { announce(:no_pick) }
  }

  fn check_paste(event: ClipboardEvent) {
    if pick.cursor.editing is not none { return }
    pasted = event.clipboard_data?.get_data("text/plain") else return
    if not pastes.runs_rows_together(pasted) { return }
    swallow(event)
    announce(:rows_run_together)
  }

  // Call this just after the grid has dealt with a paste or a Delete. `watch_news` would miss a
  // refusal that's in the same words as the last.
  pub fn check_block() {
    if not grid_news.tells_of_refusal(pick.cursor.news) or pick.cursor.editing is not none {
      return
    }

    announce(if pick.is_picked { :refused_block(pick.cursor.news) } else { :no_pick })
  }

  // Each try at leaving the cell restarts this, since the last toast may have faded.
  task watch_open_cell {
    restart on @problem

    if @problem is some(problem) { announce(:unreadable_entry(problem)) }
  }

  // An open cell can be taken away at any time, as by another tab.
  task watch_news {
    restart on pick.cursor.news

    if grid_news.tells_of_dropped_entry(pick.cursor.news) {
      announce(:dropped_entry(pick.cursor.news))
    }
  }
}
