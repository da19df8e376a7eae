// What's round every screen: the way between them, the choice of year, and Undo.
import icons { Icon }
import router
import widgets/dialog
import widgets/shortcuts
import widgets/toasts
import widgets/tooltips
import ./keeping/notices { Notices }
import ./logbook
import ./rules/trips { year_label }

type Step = back | forward

const commands = [
  shortcuts.Command { id: Step.back, label: "Undo", keys: "mod+z" },
  shortcuts.Command { id: Step.forward, label: "Redo", keys: "mod+shift+z" },
]

pub view Frame(children: view()) {
  var listener = shortcuts.Listener()

  <div
    class="shell"
    on.keydown={match @listener.press(event, commands) else return {
      :back => logbook.step_back()
      :forward => logbook.step_forward()
    }}
  >
    <header class="dark">
      <a class="brand" href="/" aria-label="Landing Grid">
        <Icon name={icons.fish}/><span class="wide-only">"Landing Grid"</span>
      </a>
      <nav>
        <a href="/" aria-current={current("")}><Icon name={icons.table}/>"Landings"</a>
        <a href="/forecast" aria-current={current("forecast")}>
          <Icon name={icons.chart_line}/>"Forecast"
        </a>
        <a href="/balances" aria-current={current("balances")}>
          <Icon name={icons.scale}/>"Balances"
        </a>
        <a href="/limits" aria-current={current("limits")}>
          <Icon name={icons.sliders_horizontal}/>"Limits"
        </a>
        <a href="/book" aria-current={current("book")}><Icon name={icons.book_open}/>"Book"</a>
      </nav>
      <div class="row"><History/><YearChoice/></div>
    </header>
    <main class="flow">
      <Notices/>
      children()
    </main>
    <dialog.ConfirmDialog/>
    <toasts.ToastList/>
    <tooltips.Tooltips/>
  </div>
}

fn current(screen: Str) -> Literal? {
  if (router.segments().first() else "") == screen { "page" } else { none }
}

view History() {
  <button
    class="ghost icon"
    aria-label="Undo"
    data-tip="Undo"
    disabled={not logbook.can_undo}
    on.click={logbook.step_back()}
  >
    <Icon name={icons.undo_2}/>
  </button>
  <button
    class="ghost icon"
    aria-label="Redo"
    data-tip="Redo"
    disabled={not logbook.can_redo}
    on.click={logbook.step_forward()}
  >
    <Icon name={icons.redo_2}/>
  </button>
}

view YearChoice() {
  <select aria-label="Fishing year" value={logbook.year} on.change={logbook.show_year(value)}>
    for year in logbook.book.first_year..=logbook.book.last_year() {
      <option value="{year}">{year_label(year)}</option>
    }
  </select>
}
