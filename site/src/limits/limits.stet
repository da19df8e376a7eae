// The screen for all that the skipper enters besides his trips.
import icons { Icon }
import widgets/dialog
import widgets/menus
import ../logbook
import ../rules/species { Species }
import ../rules/trips { year_label }
import ./figure_field { FigureField }
import ./figures
import ./new_species { NewSpeciesDialog }
import ./swap_limits { SwapLimits }
import ./terms_tables { TermsTable }

pub view Limits() {
  <title>"Limits · Landing Grid"</title>
  <header>
    <hgroup>
      <h1>"Quota and limits"</h1>
      <p>
        "These are for {year_label(logbook.year)} alone. The figures that the page starts with aren't official, so check them against this year's regulations."
      </p>
    </hgroup>
  </header>
  <section>
    <hgroup>
      <h2>"Allowances"</h2>
      <p>
        "All weights are of whole fish. "
        if logbook.year == logbook.book.first_year {
          "Enter what last year carried over, or with a minus sign, what it borrowed."
        } else {
          "From last year is worked out from that year's trips. If some aren't in the book, type what was really carried over, or with a minus sign, what was borrowed. Clear it to go back to the worked-out figure."
        }
      </p>
    </hgroup>
    <TermsTable label="Allowances" entries={[:quota, :opening, :leased_in, :leased_out, :price]}/>
    <SpeciesChoice/>
    <LeaseLot key={logbook.year}/>
  </section>
  <section>
    <hgroup>
      <h2>"Factors and caps"</h2>
      <p>
        "A gutted weight is divided by a factor such as 0.84, or multiplied by one such as 1.19. The cod equivalent is what a kilogram is worth in a swap. Each cap is a share of that species' quota."
      </p>
    </hgroup>
    <TermsTable
      label="Factors and caps"
      entries={[:factor, :rate, :swap_out_cap, :carry_cap, :borrow_cap]}
    />
  </section>
  <SwapLimits/>
}

view LeaseLot() {
  <label class="lease-lot">
    "Lease lot (kg)"
    <FigureField
      label="Lease lot (kg)"
      figure={figures.lot.written(logbook.terms.lot)}
      save={typed => logbook.change_year(year => year.lot = figures.lot.figure_in(typed))}
    />
    <small>
      "If you can lease only in lots, the forecast advises whole lots of each species. What you've already leased isn't rounded."
    </small>
  </label>
}

view SpeciesChoice() {
  var adding: Species? = none
  live others = Species.all.filter(it => not logbook.species.has(it))

  <div class="row">
    if not @others.is_empty() {
      <menus.Menu>
        view label() { <Icon name={icons.plus}/>"Add a species" }
        for species in @others {
          <menus.MenuItem on.click={@adding = species}>{species.label}</menus.MenuItem>
        }
      </menus.Menu>
    }
    for species in logbook.species if logbook.book.can_drop(species) {
      <button class="ghost" on.click={remove(species)}>
        <Icon name={icons.x}/>"Remove {species.in_sentence()}"
      </button>
    }
  </div>
  if @adding is some(species) {
    <NewSpeciesDialog species={species} on.close={@adding = none}/>
  }
}

action remove(species: Species) {
  skip if running

  if await dialog.confirm(
    "Remove {species.in_sentence()}?",
    detail: "Its quota and limits go from every year, along with any swaps that it has made.",
    accept: "Remove",
    is_destructive: true,
  ) {
    logbook.change(book => book.drop_species(species))
  }
}
