// The form that adds a species. No factor or cod equivalent would suit them all, so it asks for
// both.
import widgets/dialog
import ../leaving { AskBeforeLeaving }
import ../logbook
import ../rules/species { Species }
import ./figures

pub view NewSpeciesDialog(species: Species, on.close) {
  var factor_text = ""
  var rate_text = ""
  var problem: Text? = none

  fn add() {
    match (figures.factor.parse(@factor_text), figures.rate.parse(@rate_text)) {
      (none, _) => @problem = figures.explain("Gutting factor", figures.factor.takes)
      (_, none) => @problem = figures.explain("Cod equivalent", figures.rate.takes)
      (some(factor), some(rate)) => {
        added = species
        logbook.change(book => book.add_species(added, factor, rate))
        on.close()
      }
    }
  }

  <dialog.AlertDialog aria-label="Add {species.in_sentence()}" on.close={on.close()}>
    <form on.submit={add()} on.input={@problem = none}>
      <h2>"Add {species.in_sentence()}"</h2>
      <p>"These go into every year of the book, and can then be changed for each."</p>
      <label>
        "Gutting factor"
        <input
          inputmode={figures.factor.keyboard}
          aria-label="Gutting factor"
          value={edit @factor_text}
        />
        <small>"A gutted weight is divided by one below 1, and multiplied by any other."</small>
      </label>
      <label>
        "Cod equivalent"
        <input
          inputmode={figures.rate.keyboard}
          aria-label="Cod equivalent"
          value={edit @rate_text}
        />
        <small>"How many kilograms of cod a kilogram is worth in a swap."</small>
      </label>
      if @problem is some(message) { <p class="alert danger" role="alert">{message}</p> }
      <footer>
        <button type="button" on.click={on.close()}>"Cancel"</button>
        <button class="primary">"Add"</button>
      </footer>
    </form>
  </dialog.AlertDialog>
  if @factor_text != "" or @rate_text != "" { <AskBeforeLeaving/> }
}
