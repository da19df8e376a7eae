// The caps on the year's swaps, and the directions that they may run in.
import ../logbook
import ../parts { SpeciesTable, species_columns }
import ../rules/species { Species }
import ../rules/terms { Direction, Percent, share }
import ../wording { kg }
import ./figure_field { FigureField }
import ./figures

pub view SwapLimits() {
  <section>
    <hgroup>
      <h2>"Swaps between species"</h2>
      <p>
        "Tick where a row's spare quota may cover a column's overrun. All your quota is worth {kg(logbook.terms.quota_value() / 100)} of cod, and these two caps are shares of that."
      </p>
    </hgroup>
    <div class="with-side" key={logbook.year}>
      <SpeciesTable
        class="directions"
        label="Directions"
        heading="From ↓ to →"
        cards={false}
        shown={logbook.species}
        columns={species_columns(logbook.species)}
      >
        view content(from, field) {
          if Species.from_name(field) is some(to) and to != from {
            <Permission direction={Direction { from, to }}/>
          }
        }
      </SpeciesTable>
      <div class="stack">
        <Cap
          label="All swaps together (%)"
          cap={logbook.terms.total_swap_cap}
          on.set={logbook.change_year(year => year.total_swap_cap = value)}
        />
        <Cap
          label="Into any one species (%)"
          cap={logbook.terms.swap_in_cap}
          on.set={logbook.change_year(year => year.swap_in_cap = value)}
        />
      </div>
    </div>
  </section>
}

view Permission(direction: Direction) {
  <input
    type="checkbox"
    aria-label="{direction.from.label} may cover {direction.to.in_sentence()}"
    checked={logbook.terms.allows(direction.from, direction.to)}
    on.change={logbook.change_year(year => year.set_allowed(direction, checked))}
  />
}

view Cap(label: Str, cap: Percent, on.set: Percent) {
  <label>
    {label}
    <FigureField
      label={label}
      figure={figures.percent.written(cap)}
      save={typed => on.set(figures.percent.figure_in(typed))}
    />
    <small>"At most {kg(share(logbook.terms.quota_value(), cap) / 100)} of cod."</small>
  </label>
}
