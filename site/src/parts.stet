// Small views that several screens share.
import ./rules/species { Species }

// The style sheet gives each species its color, as `--species`.
pub view SpeciesName(species: Species) {
  <span class="species-name" data-species={species}>{species.label}</span>
}
