// What an import would do: its trips by kind, and what it leaves out.
import ../rules/imports { Preview }
import ../rules/matching { Kind }
import ../wording { figure, listed }
import ./sheet { Sheet }

pub view PreviewPanel(found: Sheet, preview: Preview) {
  <dl class="stats kinds">
    for kind in Kind.all {
      <div><dt>{kind.label}</dt><dd>{figure(preview.kinds.count(it => it == kind))}</dd></div>
    }
  </dl>
  <p class="muted left-out">{left_out(found)}</p>
}

fn left_out(found: Sheet) -> Text {
  names = found.columns_left_out
  columns = match names.size {
    0 => "No column is left out."
    1 => "The column {names[0]} is left out."
    else => "The columns {listed(names)} are left out."
  }

  rows = match found.rows_left_out {
    0 => "No row is left out."
    count => "{count.with_noun("row without weights is", "rows without weights are")} left out."
  }

  "{columns} {rows}"
}
