// The field that each figure under Limits is typed in.
import widgets/toasts
import ../leaving { EntryField }
import ./figures { Misfit, Written, explain }

// It's tied to text, since a field that's tied to a number reads it by the browser's language, and
// turns it down without saying why. `save` is given what was typed.
pub view FigureField(label: Str, figure: Written, save: later nonblocking fn(Text) fails Misfit) {
  <EntryField
    aria-label={label}
    inputmode={figure.keyboard}
    placeholder={figure.blank}
    shown={figure.text}
    on.enter={save(value) catch _ {
      toasts.show(explain(label, figure.takes), kind: :warning, duration: 10s)
    }}
  />
}
