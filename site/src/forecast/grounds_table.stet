// Compares the grounds, each as if every trip from now on went there.
import fields
import extra/data_table
import ../logbook
import ../outlook
import ../parts { SpeciesName, drawn_column }
import ../rules/forecast { lease_cost }
import ../rules/grounds { Ground, Mix }
import ../rules/species { Species }
import ../wording { brief_amounts, kg, kronur }
import ./verdict

data GroundRow {
  key: Text,
  name: Text,
  logged: Int,
  first_out: Species?,
  lasts: Int,
  stranded: Int,
  lease: Text,
  time_left: Text?,
  cost: Int?,
}

GroundRow is fields.Fields { writes_null = true }

const columns = [
  data_table.column("name", "Ground"),
  data_table.column("logged", "Trips logged"),
  drawn_column("mix", "Catch mix", is_numeric: false),
  data_table.column("first_out", "Runs out first"),
  data_table.column("lasts", "Trips until then"),
  data_table.column("stranded", "Cod uncaught"),
  data_table.column("lease", "Lease to fish it out", sortable: false, cell_class: "wrap"),
  data_table.column("cost", "Cost"),
]

fn row_for(ground: Ground) -> GroundRow {
  ahead = outlook.season.until_cod_is_gone(ground.mix)
  choke = ahead.choke()
  needed = outlook.season.lease_for(ground.mix, ahead.trips())
  GroundRow {
    key: ground.key,
    name: ground.name,
    logged: ground.mix.trips,
    first_out: if choke is none and ahead.is_cod_gone() { :cod } else { choke?.species },
    lasts: choke?.safe_trips() else ahead.trips(),
    stranded: choke.map(it => ahead.stranded_cod(it)) else max(ahead.end().of(:cod).left(), 0),
    lease: brief_amounts(needed),
    time_left: verdict.trips_that_fit(ahead, outlook.time_left),
    cost: lease_cost(needed, logbook.terms),
  }
}

pub view GroundsTable() {
  live table = data_table.table(
    outlook.known_grounds.map(ground => row_for(ground)),
    row => row.key,
    columns,
    default_sort: "-lasts",
  )

  <section>
    <hgroup>
      <h2>"Ground by ground"</h2>
      <p>
        "Each row supposes that every trip from now on goes there. A species runs out when its allowance, swaps and borrowing are all used."
      </p>
    </hgroup>
    <data_table.Table table={@table} label="Grounds" class="grounds">
      view cell(row, field) { <Cell row={row} field={field}/> }
    </data_table.Table>
    if @table.page_count > 1 { <data_table.Footer table={@table}/> }
  </section>
}

view Cell(row: GroundRow, field: Str) {
  match field {
    "name" => <strong>{row.name}</strong>
    "logged" => "{row.logged}"
    "mix" => if outlook.known_grounds.first_where(it => it.key == row.key) is some(ground) {
      <MixBar mix={ground.mix}/>
    }
    "first_out" => if row.first_out is some(species) {
      <SpeciesName species={species}/>
    } else {
      "Nothing"
    }
    "lasts" => "{row.lasts}"
    "stranded" => "{kg(row.stranded)}"
    "lease" => <div>
      if row.lease.is_empty() { "Nothing" } else { "{row.lease}" }
      if row.time_left is some(time_left) { <small class="time-left warning">{time_left}</small> }
    </div>
    else => if row.cost is some(cost) {
      "{kronur(cost)}"
    } else {
      <span class="muted">"No price"</span>
    }
  }
}

view MixBar(mix: Mix) {
  caught = Species.all.filter(species => mix.caught.of(species) > 0)
  average = brief_amounts(mix.over(1))

  <span
    class="mix"
    role="img"
    tabindex="0"
    aria-label="A trip brings {average}"
    data-tip="A trip brings {average}"
  >
    for species in caught {
      <span data-species={species} style.flex-grow={mix.caught.of(species)}></span>
    }
  </span>
}
