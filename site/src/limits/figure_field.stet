// The field that each figure under Limits is typed in.
import widgets/toasts
import ../leaving { EntryField }
import ./figures { Kind }

// It's tied to text, since a field that's tied to a number reads it by the browser's language, and
// turns it down without saying why.
pub view FigureField<T: Copy + Owned>(label: Str, kind: Kind<T>, shown: Text, on.set: T, ...input) {
  <EntryField
    aria-label={label}
    shown={shown}
    on.enter={match kind.parse(value) {
      some(figure) => on.set(figure)
      none => toasts.show(kind.explain(label), kind: :warning, duration: 10s)
    }}
    ...
  />
}
