// The preview's tables of trips, with each gutted weight's conversion and the skipper's choices.
import fields
import time
import extra/data_table
import ../parts { SpeciesName }
import ../rules/book { Book }
import ../rules/imports { Choice, Preview }
import ../rules/matching { Kind }
import ../rules/species { Species }
import ../rules/trips { Trip, fishing_year }
import ../rules/weights { whole_weight }
import ../wording { conversion, figure }

// `index` is the trip's place in the preview.
data Row { index: Size, line: Int }
Row is fields.Fields

pub data Chosen { index: Size, choice: Choice }

// `lines` has the line that each of the preview's trips starts on.
pub view TripTable(preview: Preview, lines: [Int], kind: Kind, on.choose: Chosen) {
  live table = data_table.table(
    List
      .filled_by(lines.size, index => Row { index, line: lines[index] })
      .filter(row => preview.kinds[row.index] == kind),
    row => "{row.line}",
    columns(kind),
  )

  <data_table.Table table={@table} label={kind.label} class="sheet-trips">
    view cell(row, field) {
      trip = preview.trips.get(row.index) else return
      match field {
        "trip" => {
          <Heading place="Line {row.line}" trip={trip}/>
          if kind == :to_check { <Weights book={preview.book} trip={trip}/> }
        }
        "weights" => <Weights book={preview.book} trip={trip}/>
        "beside" => <Beside preview={preview} lines={lines} row={row} on.choose={on.choose(value)}/>
        else => <div class="choices">
          <Option preview={preview} row={row} choice={:skip} on.choose={on.choose(value)}/>
          <Option preview={preview} row={row} choice={:add} on.choose={on.choose(value)}/>
        </div>
      }
    }
  </data_table.Table>
  if @table.page_count > 1 {
    <data_table.Footer table={@table} label="Pages of {kind.label}"/>
  }
}

fn columns(kind: Kind) -> List<data_table.Column> {
  named: List<(Str, Str)> = if kind == :to_check {
    [("trip", "In the sheet"), ("beside", "Beside"), ("choice", "Choice")]
  } else {
    [("trip", "In the sheet"), ("weights", "Kilograms")]
  }

  named.map(((name, label)) => data_table.column(name, label, cell_class: "wrap", has_data: false))
}

view Heading(place: Str, trip: Trip) {
  <div class="trip-heading">
    <span>
      <strong>"{wording.day(trip.date)}"</strong>
      if not trip.ground.is_empty() { ", {trip.ground}" }
    </span>
    " "<small>{place}</small>
  </div>
}

view Weights(book: Book, trip: Trip) {
  terms = book.terms(fishing_year(trip.date))

  <ul class="trip-weights">
    for species in Species.all if not trip.landed(species).is_empty() {
      (landed, factor) = (trip.landed(species), terms.of(species).factor)
      <li>
        <SpeciesName species={species}/>" "
        if landed.gutted > 0 {
          "{figure(landed.gutted)} {conversion(factor)} = {figure(whole_weight(landed.gutted, factor))}"
          if landed.whole > 0 { ", and " }
        }
        if landed.whole > 0 { "{figure(landed.whole)} whole" }
      </li>
    }
  </ul>
}

// A boat that often lands the same weight can have hundreds of trips beside each line.
const shown_at_first = 5

// The trips that put a line in doubt, with the nearest day first. Its earlier twins in the sheet
// are all alike, so the first stands for them.
view Beside(preview: Preview, lines: [Int], row: Row, on.choose: Chosen) {
  var shows_all = false
  live date = preview.trips[row.index].date
  live ids = preview.book.trips.keys()
    .filter(id => preview.is_beside(row.index, id))
    .sorted_by(id => time.days_between(@date, preview.book.trips[id].date).abs())
  live nearest = @ids[..min(@ids.size, shown_at_first)]
  live shown =
    @ids.filter(id => @shows_all or @nearest.has(id) or preview.choices[row.index] == :replace(id))
  live twins = preview.earlier_twins(row.index)

  <div class="beside">
    for id in @shown {
      saved = preview.book.trips.get(id) else continue
      <div>
        <Heading place="In the book" trip={saved}/>
        <Weights book={preview.book} trip={saved}/>
        if preview.unmatched.has(id) {
          <Option preview={preview} row={row} choice={:replace(id)} on.choose={on.choose(value)}/>
        } else {
          <small>"Another line matches it."</small>
        }
      </div>
    }
    if @shown.size < @ids.size {
      <button type="button" class="small" on.click={@shows_all = true}>
        "Show all {figure(@ids.size)} trips beside line {row.line}"
      </button>
    }
    if @twins.first() is some(first) {
      more = if @twins.size > 1 { ", and {@twins.size - 1} more like it" } else { "" }
      <div>
        <Heading place="Line {lines[first]}{more}" trip={preview.trips[first]}/>
        <Weights book={preview.book} trip={preview.trips[first]}/>
      </div>
    }
  </div>
}

view Option(preview: Preview, row: Row, choice: Choice, on.choose: Chosen) {
  live is_open = preview.can_choose(row.index, choice)

  <label>
    <input
      type="radio"
      name="line-{row.line}"
      aria-label={match choice {
        :skip => "Skip line {row.line}"
        :add => "Add line {row.line}"
        :replace(id) =>
          "Replace the trip of {wording.day(preview.book.trips[id].date)} with line {row.line}"
      }}
      checked={preview.choices[row.index] == choice}
      disabled={not @is_open}
      on.change={on.choose(Chosen { index: row.index, choice })}
    />
    match choice {
      :skip => "Skip"
      :add => "Add"
      :replace(_) => if @is_open { "Replace" } else { "Another line replaces it" }
    }
  </label>
}
