// Small views that several screens share.
import extra/data_table
import ./rules/species { Species }

// The style sheet gives each species its color, as `--species`.
pub view SpeciesName(species: Species) {
  <span class="species-name" data-species={species}>{species.label}</span>
}

// A bar that fills up to `limit`. Past that it's rescaled, and the excess is striped.
pub view Meter(used: Int, limit: Int) {
  within = min(used, max(limit, 0))
  scale = F64(max(max(used, limit), 1))

  <div class="meter" aria-hidden="true">
    <span class="within" style.width="{(100.0 * F64(within) / scale).round_to(1)}%"></span>
    <span class="excess" style.width="{(100.0 * F64(used - within) / scale).round_to(1)}%"></span>
  </div>
}

// A column whose cells the screen draws by itself.
pub fn drawn_column(name: Str, label: Str, is_numeric: Bool = true) -> data_table.Column {
  data_table.column(name, label, numeric: is_numeric, has_data: false)
}

pub fn species_columns(shown: [Species]) -> List<data_table.Column> {
  shown.map(species => drawn_column(species.name, species.label))
}
