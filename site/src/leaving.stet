// Back, a reload or closing the tab would drop what's typed and not yet saved, so the page asks.
import router

// It's drawn for as long as there's something to lose.
pub view AskBeforeLeaving() {
  task ask {
    await router.ask_before_leaving("Leave without saving what you've typed?")
  }
}

// A field whose text is handed over at Enter, or when it's left. It then goes back to `shown`.
pub view EntryField(shown: Text, on.enter: Text, ...input) {
  var draft: Text? = none

  <input
    value={@draft else shown}
    on.input={@draft = value}
    on.blur={@draft = none}
    on.change={
      @draft = none
      on.enter(value)
    }
    ...
  />
  if @draft is some(typed) and typed != shown { <AskBeforeLeaving/> }
}
