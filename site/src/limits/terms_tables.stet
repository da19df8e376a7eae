// The two tables in which each species' quota, factors and caps are entered.
import ../logbook
import ../parts { SpeciesTable, WorkedOut, drawn_column }
import ../rules/species { Species }
import ../rules/weights { Kg }
import ../wording { figure }
import ./figure_field { FigureField }
import ./figures

pub table Entry | label: Str {
  quota         | "Quota (kg)"
  opening       | "From last year (kg)"
  leased_in     | "Leased in (kg)"
  leased_out    | "Leased out (kg)"
  price         | "Lease price (kr/kg)"
  factor        | "Gutting factor"
  rate          | "Cod equivalent"
  swap_out_cap  | "Swap out (%)"
  carry_cap     | "Carry over (%)"
  borrow_cap    | "Borrow (%)"
}

pub view TermsTable(label: Str, entries: [Entry]) {
  <SpeciesTable
    class="terms"
    label={label}
    shown={logbook.species}
    columns={entries.map(entry => drawn_column(entry.name, entry.label))}
    key={logbook.year}
  >
    view content(species, field) {
      if Entry.from_name(field) is some(entry) { <Field species={species} entry={entry}/> }
    }
  </SpeciesTable>
}

view Field(species: Species, entry: Entry) {
  live terms = logbook.terms.of(species)
  live label = "{species.label}: {entry.label}"

  match entry {
    :quota => <Amount
      label={@label}
      amount={@terms.quota}
      on.set={logbook.change_terms(species, it => it.quota = value)}
    />
    :opening => <CarriedIn species={species} label={@label}/>
    :leased_in => <Amount
      label={@label}
      amount={@terms.leased_in}
      on.set={logbook.change_terms(species, it => it.leased_in = value)}
    />
    :leased_out => <Amount
      label={@label}
      amount={@terms.leased_out}
      on.set={logbook.change_terms(species, it => it.leased_out = value)}
    />
    :price => <FigureField
      inputmode="numeric"
      label={@label}
      kind={figures.price}
      shown="{@terms.price}"
      on.set={logbook.change_terms(species, it => it.price = value)}
    />
    :factor => <FigureField
      inputmode="decimal"
      label={@label}
      kind={figures.factor}
      shown="{@terms.factor}"
      on.set={logbook.change_terms(species, it => it.factor = value)}
    />
    :rate => <FigureField
      inputmode="decimal"
      label={@label}
      kind={figures.rate}
      shown="{@terms.rate}"
      on.set={logbook.change_terms(species, it => it.rate = value)}
    />
    :swap_out_cap => <FigureField
      inputmode="decimal"
      label={@label}
      kind={figures.percent}
      shown="{@terms.swap_out_cap}"
      on.set={logbook.change_terms(species, it => it.swap_out_cap = value)}
    />
    :carry_cap => <FigureField
      inputmode="decimal"
      label={@label}
      kind={figures.percent}
      shown="{@terms.carry_cap}"
      on.set={logbook.change_terms(species, it => it.carry_cap = value)}
    />
    :borrow_cap => <FigureField
      inputmode="decimal"
      label={@label}
      kind={figures.percent}
      shown="{@terms.borrow_cap}"
      on.set={logbook.change_terms(species, it => it.borrow_cap = value)}
    />
  }
}

// A field for kilograms, in which a blank is zero.
view Amount(label: Str, amount: Kg, on.set: Kg) {
  <FigureField
    inputmode="numeric"
    placeholder="0"
    label={label}
    kind={figures.weight}
    shown={if amount == 0 { "" } else { "{amount}" }}
    on.set={on.set(value)}
  />
}

// A blank field leaves the figure that's worked out.
view CarriedIn(species: Species, label: Str) {
  <div>
    <FigureField
      placeholder={figure(logbook.worked_out.of(species))}
      label={label}
      kind={figures.opening}
      shown={logbook.terms.of(species).opening.map(it => "{it}") else ""}
      on.set={logbook.change_terms(species, it => it.opening = value)}
    />
    <WorkedOut species={species}/>
  </div>
}
