// The year's statement, with the swaps that it has made and how much of each cap they use.
import fields
import extra/data_table
import ../logbook
import ../parts { Meter, SpeciesName, WorkedOut, drawn_column, species_columns }
import ../rules/species { Species }
import ../rules/swaps { Swap }
import ../rules/terms { share }
import ../rules/trips { year_label }
import ../wording { figure, kg, trimmed }
import ./statement { Line }

data StatementRow { line: Line }
StatementRow is fields.Fields

pub view Balances() {
  <title>"Balances · Landing Grid"</title>
  <header>
    <hgroup>
      <h1>"Balances"</h1>
      <p>
        "How {year_label(logbook.year)} settles if nothing more is landed, in kilograms of whole fish."
      </p>
    </hgroup>
  </header>
  <div class="with-side">
    <Statement/>
    <Swaps/>
  </div>
}

view Statement() {
  live table = data_table.table(
    Line.all.map(line => StatementRow { line }),
    row => row.line.name,
    [drawn_column("line", "Kilograms", is_numeric: false)] + species_columns(logbook.species),
  )

  <data_table.Table table={@table} label="Statement" cards={false} class="statement pin-first">
    view cell(row, field) {
      if Species.from_name(field) is some(species) {
        amount = statement.amount(row.line, logbook.settled.of(species), logbook.book, logbook.year)
        <span class.muted={amount == 0} class.danger={row.line == :uncovered and amount > 0}>
          {figure(amount)}
        </span>
        if row.line == :carried_in and logbook.terms.of(species).opening is not none {
          <WorkedOut species={species}/>
        }
      } else {
        <span class.total={row.line.is_total}>{row.line.label}</span>
      }
    }
  </data_table.Table>
}

view Swaps() {
  <section class="card stack">
    <h2>"Swaps"</h2>
    if logbook.settled.swaps.is_empty() {
      <p class="muted">
        "There are none. When a species goes over, spare quota of another covers it, as far as your limits allow."
      </p>
    } else {
      <ul class="list swaps">
        for swap in logbook.settled.swaps key (swap.from, swap.to) { <SwapLine swap={swap}/> }
      </ul>
      <h3>"Caps"</h3>
      <Caps/>
    }
  </section>
}

view SwapLine(swap: Swap) {
  (from, to) = (logbook.terms.of(swap.from).rate, logbook.terms.of(swap.to).rate)

  <li>
    <div>
      <SpeciesName species={swap.from}/>
      " {kg(swap.given)} covers "
      <SpeciesName species={swap.to}/>
      " {kg(swap.received)}"
      <small>
        "{figure(swap.received)} × {trimmed(to.text())} ÷ {trimmed(from.text())}, rounded up"
      </small>
    </div>
  </li>
}

view Caps() {
  year = logbook.terms

  <Cap
    label="All swaps, in kilograms of cod"
    used={swaps.value_given(logbook.settled.swaps, year) / 100}
    limit={share(year.quota_value(), year.total_swap_cap) / 100}
  />
  for species in logbook.species {
    (account, terms) = (logbook.settled.of(species), year.of(species))
    if account.swapped_in > 0 {
      <Cap
        label="Into {species.in_sentence()}"
        used={account.swapped_in}
        limit={swaps.most_swapped_in(year, species)}
        data-species={species}
      />
    }
    if account.swapped_out > 0 {
      <Cap
        label="Out of {species.in_sentence()}"
        used={account.swapped_out}
        limit={share(terms.quota, terms.swap_out_cap)}
        data-species={species}
      />
    }
  }
}

view Cap(label: Str, used: Int, limit: Int, ...div) {
  <div class="cap" ...>
    <span>{label}</span>
    <span class="muted">"{figure(used)} of {kg(limit)}"</span>
    <Meter used={used} limit={limit}/>
  </div>
}
