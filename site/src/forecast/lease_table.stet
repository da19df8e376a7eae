// Where each species stands at the end of a forecast, and a button to record the leases it needs.
import widgets/dialog
import widgets/toasts
import ../logbook
import ../outlook
import ../parts { SpeciesTable, drawn_column }
import ../rules/forecast { Forecast }
import ../rules/lots { in_whole_lots }
import ../rules/species { Species, Tally }
import ../wording { figure, more_trips }
import ./verdict

const columns = [
  drawn_column("each", "Each trip"),
  drawn_column("lasts", "Own allowance"),
  drawn_column("left", "Left at the end"),
  drawn_column("swapped", "Swapped"),
  drawn_column("borrowed", "Borrowed"),
  drawn_column("lease", "To lease"),
]

pub view LeaseTable(ahead: Forecast) {
  live needed = outlook.season.lease_for(ahead.mix, ahead.trips())
  live exact = if logbook.terms.lot == 0 {
    @needed
  } else {
    outlook.season.exact_lease_for(ahead.mix, ahead.trips())
  }

  <section>
    <header>
      <hgroup>
        <h2>"After {more_trips(ahead.trips())}"</h2>
        <p>
          "How the year would settle, in kilograms."
          if @exact != ahead.end().uncovered() {
            " An earlier trip is short of more than the last, so the lease covers that too."
          }
          if @needed != in_whole_lots(@exact, logbook.terms.lot) {
            " What the lots leave spare would change the swaps, so it takes more than rounding up."
          }
        </p>
      </hgroup>
      if @needed != Tally.zero() {
        <button on.click={record_leases(ahead, @needed)}>"Record these leases"</button>
      }
    </header>
    <SpeciesTable class="leases" label="Leases" shown={logbook.species} columns={columns}>
      view content(species, field) {
        <Cell
          ahead={ahead}
          species={species}
          lease={@needed.of(species)}
          exact={@exact.of(species)}
          field={field}
        />
      }
    </SpeciesTable>
  </section>
}

view Cell(ahead: Forecast, species: Species, lease: Int, exact: Int, field: Str) {
  account = ahead.end().of(species)

  match field {
    "each" => "{figure(ahead.mix.over(1).of(species))}"
    "lasts" => match ahead.runs_out_on(species) {
      some(0) => "Gone already"
      some(trip) => "Gone on trip {trip}"
      none => "Lasts"
    }
    "left" => "{figure(account.left())}"
    "swapped" => "{figure(account.swapped_in - account.swapped_out)}"
    "borrowed" => "{figure(account.borrowed)}"
    else => <div>
      <strong class.danger={lease > 0}>{figure(lease)}</strong>
      if lease != exact { <small>"{figure(exact)} with no lot"</small> }
    </div>
  }
}

action record_leases(ahead: Forecast, needed: Tally) {
  skip if running

  seen = copy logbook.book
  year = logbook.year  // The next one may begin while the question is open.
  effect = verdict.effect_of_recording(ahead, outlook.time_left, outlook.season)
  is_confirmed = await dialog.confirm(
    "Have you leased {verdict.leases(needed, logbook.terms)}?",
    detail: "{effect} You can change it under Limits.",
    accept: "Record",
  )
  if not is_confirmed { return }

  // Another tab may have recorded the same leases while the question was open.
  if logbook.book != seen {
    return toasts.show("The book changed meanwhile, so nothing was recorded.", kind: :warning)
  }

  logbook.change_given_year(year, terms => terms.lease_in(needed)) catch _ {
    toasts.show("That's more than can be entered as a lease.", kind: :error)
  }
}
