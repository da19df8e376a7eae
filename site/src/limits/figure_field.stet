// The field that each figure under Limits is typed in.
import unicode
import widgets/toasts
import ../leaving { EntryField }
import ./figures { Kind }

// It's tied to text, since a field that's tied to a number reads it by the browser's language, and
// turns it down without saying why.
pub view FigureField<T: Copy>(label: Str, kind: Kind<T>, shown: Text, on.set: T, ...input) {
  <EntryField
    aria-label={label}
    shown={shown}
    on.enter={match (kind.read)(unicode.trim(value)) {
      some(figure) => on.set(figure)
      none => toasts.show("{label} takes {kind.takes}.", kind: :warning, duration: 10s)
    }}
    ...
  />
}
