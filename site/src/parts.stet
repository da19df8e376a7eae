// Small views that several screens share.
import fields
import extra/data_table
import ./logbook
import ./rules/species { Species }
import ./wording { figure }

// The style sheet gives each species its color, as `--species`.
pub view SpeciesName(species: Species) {
  <span class="species-name" data-species={species}>{species.label}</span>
}

// Goes under a species' From last year, in the year that's shown.
pub view WorkedOut(species: Species) {
  <small class="worked-out">
    if logbook.terms.of(species).opening is not none { <strong>"Typed."</strong>" " }
    "Worked out: {figure(logbook.worked_out.of(species))}"
  </small>
}

// A bar that fills up to `limit`. Past that it's rescaled, and the excess is striped.
pub view Meter(used: Int, limit: Int) {
  within = min(used, max(limit, 0))
  scale = F64(max(max(used, limit), 1))

  <div class="meter" aria-hidden="true">
    <span class="within" style.width="{(100.0 * F64(within) / scale).round_to(1)}%"></span>
    <span class="excess" style.width="{(100.0 * F64(used - within) / scale).round_to(1)}%"></span>
  </div>
}

// A column whose cells the screen draws by itself.
pub fn drawn_column(name: Str, label: Str, is_numeric: Bool = true) -> data_table.Column {
  data_table.column(name, label, numeric: is_numeric, has_data: false)
}

pub fn species_columns(shown: [Species]) -> List<data_table.Column> {
  shown.map(species => drawn_column(species.name, species.label))
}

// A row of a table that has one for each species.
pub data SpeciesRow { species: Species }
pub SpeciesRow is fields.Fields

// `content` draws all but the first column, which names the species.
pub view SpeciesTable(
  shown: [Species],
  columns: [data_table.Column],
  label: Str,
  heading: Str = "Species",
  cards: Bool = true,
  content: view(Species, Text),
  ...div,
) {
  live table = data_table.table(
    shown.map(species => SpeciesRow { species }),
    row => row.species.name,
    [drawn_column("name", heading, is_numeric: false)] + columns,
  )

  <div ...>
    <data_table.Table table={@table} label={label} cards={cards}>
      view cell(row, field) {
        if field == "name" {
          <SpeciesName species={row.species}/>
        } else {
          content(row.species, field)
        }
      }
    </data_table.Table>
  </div>
}
