// What an import would do: its trips by kind, what it leaves out, and the quota that it would use.
import time { Date }
import ../parts { SpeciesTable, drawn_column }
import ../rules/imports { Preview }
import ../rules/matching { Kind }
import ../rules/trips { year_label }
import ../wording { figure, listed }
import ./sheet { Sheet }
import ./trip_tables { Chosen, TripTable }

// `read_on` is the day on which the sheet's dates were checked.
pub view PreviewPanel(found: Sheet, preview: Preview, read_on: Date, on.choose: Chosen) {
  live lines = found.trips.map(it => it.line)

  <dl class="stats kinds">
    for kind in Kind.all {
      <div><dt>{kind.label}</dt><dd>{figure(preview.kinds.count(it => it == kind))}</dd></div>
    }
  </dl>
  <p class="muted left-out">{left_out(found)}</p>
  <ChangeInUse preview={preview} read_on={read_on}/>
  for kind in Kind.all if preview.kinds.has(kind) {
    <section class="kind-{kind.name}">
      <hgroup><h3>{kind.label}</h3><p>{meaning(kind)}</p></hgroup>
      <TripTable preview={preview} lines={@lines} kind={kind} on.choose={on.choose(value)}/>
    </section>
  }
}

table meaning(kind: Kind) -> Str {
  :to_check      => "Each may be a trip that you already have, so it's skipped unless you choose Add or Replace."
  :new           => "These will be added."
  :already_there => "The book has these dates and weights, so they're skipped."
}

view ChangeInUse(preview: Preview, read_on: Date) {
  live changes = preview.change_in_use(read_on) catch _ { panic("the sheet's dates were checked") }
  live columns = List.filled_by(
    @changes.size,
    index => drawn_column("{index}", year_label(preview.book.first_year + index)),
  )

  <section>
    <h3>"Change in quota used, in kilograms"</h3>
    <SpeciesTable
      class="change-in-use"
      label="Change in quota used"
      shown={preview.book.species()}
      columns={@columns}
      cards={false}
    >
      view content(species, field) {
        change = @changes.get(field.to_int() else return)?.of(species) else return
        <span class.muted={change == 0}>
          if change > 0 { "+" }{figure(change)}
        </span>
      }
    </SpeciesTable>
  </section>
}

fn left_out(found: Sheet) -> Text {
  names = found.columns_left_out
  columns = match names.size {
    0 => "No column is left out."
    1 => "The column {names[0]} is left out."
    else => "The columns {listed(names)} are left out."
  }

  rows = match found.rows_left_out {
    0 => "No row is left out."
    count => "{count.with_noun("row without weights is", "rows without weights are")} left out."
  }

  "{columns} {rows}"
}
