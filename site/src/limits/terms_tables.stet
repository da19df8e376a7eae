// The two tables in which each species' quota, factors and caps are entered.
import ../logbook
import ../parts { SpeciesTable, WorkedOut, drawn_column }
import ../rules/species { Species }
import ../rules/terms { Terms }
import ../wording { figure }
import ./figure_field { FigureField }
import ./figures { Written }

// These are the fields of `Terms`. So `opening` is just the From last year that's typed, and not an
// account's `carried_in`, which is the figure that applies.
pub table Entry | label: Str {
  quota         | "Quota (kg)"
  opening       | "From last year (kg)"
  leased_in     | "Leased in (kg)"
  leased_out    | "Leased out (kg)"
  price         | "Lease price (kr/kg)"
  factor        | "Gutting factor"
  rate          | "Cod equivalent"
  swap_out_cap  | "Swap out (%)"
  carry_cap     | "Carry over (%)"
  borrow_cap    | "Borrow (%)"
}

pub view TermsTable(label: Str, entries: [Entry]) {
  <SpeciesTable
    class="terms"
    label={label}
    shown={logbook.species}
    columns={entries.map(entry => drawn_column(entry.name, entry.label))}
    key={logbook.year}
  >
    view content(species, field) {
      match Entry.from_name(field) {
        some(:opening) => <div>
          <Field species={species} entry={:opening}/>
          <WorkedOut species={species}/>
        </div>
        some(entry) => <Field species={species} entry={entry}/>
        none => {}
      }
    }
  </SpeciesTable>
}

view Field(species: Species, entry: Entry) {
  <FigureField
    label="{species.label}: {entry.label}"
    figure={entry.written_for(species)}
    save={typed => logbook.change_terms(species, terms => entry.set(edit terms, typed))}
  />
}

fn Entry.written_for(self, species: Species) -> Written {
  terms = logbook.terms.of(species)
  match self {
    :quota => figures.weight.written(terms.quota)
    :opening => Written {
      ..figures.opening.written(terms.opening),
      blank: figure(logbook.worked_out.of(species)),
    }
    :leased_in => figures.weight.written(terms.leased_in)
    :leased_out => figures.weight.written(terms.leased_out)
    :price => figures.price.written(terms.price)
    :factor => figures.factor.written(terms.factor)
    :rate => figures.rate.written(terms.rate)
    :swap_out_cap => figures.percent.written(terms.swap_out_cap)
    :carry_cap => figures.percent.written(terms.carry_cap)
    :borrow_cap => figures.percent.written(terms.borrow_cap)
  }
}

fn Entry.set(self, edit terms: Terms, typed: Str) {
  match self {
    :quota => terms.quota = figures.weight.figure_in(typed)
    :opening => terms.opening = figures.opening.figure_in(typed)
    :leased_in => terms.leased_in = figures.weight.figure_in(typed)
    :leased_out => terms.leased_out = figures.weight.figure_in(typed)
    :price => terms.price = figures.price.figure_in(typed)
    :factor => terms.factor = figures.factor.figure_in(typed)
    :rate => terms.rate = figures.rate.figure_in(typed)
    :swap_out_cap => terms.swap_out_cap = figures.percent.figure_in(typed)
    :carry_cap => terms.carry_cap = figures.percent.figure_in(typed)
    :borrow_cap => terms.borrow_cap = figures.percent.figure_in(typed)
  }
}
