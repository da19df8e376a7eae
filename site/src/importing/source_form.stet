// The first step of an import, which asks for the sheet and lists any faults in it.
import browser
import icons { Icon }
import uploads
import ./lines
import ./sheet { Fault }

pub view SourceForm(edit pasted: Text, on.read: Text) {
  var is_unreadable = false

  action open(file: File) {
    restart if running

    contents = await Files.read_bytes(file)
    @is_unreadable = contents is none
    if contents is some(bytes) { await on.read(lines.text_of(bytes)) }
  }

  <form on.submit={on.read(@pasted)}>
    <div class="row">
      <uploads.FileButton
        accept=".csv,.tsv,.txt"
        multiple={false}
        on.files={for file in value { open(file) }}
      >
        <Icon name={icons.upload}/>"Choose a CSV file"
      </uploads.FileButton>
    </div>
    if @is_unreadable {
      <p class="alert danger" role="alert">"That file couldn't be opened. Choose it again."</p>
    }
    <label>
      "Or paste rows, with their headings"
      <textarea wrap="off" spellcheck="false" value={edit @pasted}></textarea>
    </label>

    // In the footer, a double click would go on to press Import.
    <div class="row"><button class="primary" disabled={@pasted.is_blank()}>"Preview"</button></div>
    <Layouts/>
  </form>
}

pub const row_per_trip = """
  Landed,Ground,Cod gutted,Tusk whole
  6.1.2027,Deep,4200,150
  9.1.2027,Bank,3800,
  """

pub const row_per_species = """
  Landed,Ground,Species,Gutted kg,Whole kg,Trip
  6.1.2027,Deep,Cod,4200,,1
  6.1.2027,Deep,Tusk,,150,1
  """

view Layouts() {
  <div class="layouts">
    <figure>
      <figcaption>"A row per trip"</figcaption>
      <pre>{row_per_trip}</pre>
    </figure>
    <figure>
      <figcaption>"A row per species, as in Landings as CSV"</figcaption>
      <pre>{row_per_species}</pre>
    </figure>
  </div>
  <p class="muted">
    "The headings can be in any order, and Ground and Trip can be left out. Commas, semicolons or tabs separate the cells. Species go by their English or Icelandic names. Rows with the same date, ground and Trip are one trip."
  </p>
}

pub view Faults(faults: [Fault]) {
  <section id="import-faults" class="faults" tabindex="-1">
    <p class="alert danger" role="alert">
      "Nothing can be imported, since {faults.size.with_noun("line is", "lines are")} faulty. Correct the sheet and try again."
    </p>
    <ul>
      for fault in faults {
        <li><strong>"Line {fault.line}: "</strong>{fault.reasons.join(" ")}</li>
      }
    </ul>
  </section>
}
