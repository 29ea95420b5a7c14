// The log of her traverse, with a row for each station.
import fields
import router
import extra/data_table { Query }
import ../district/catalog
import ../drawing/hatching { Swatch }
import ../links
import ../notebook
import ../rules/correlation { evidence_at_each }
import ../rules/evidence { Evidence }
import ../rules/notes { Notes }
import ../rules/traverse { max_stations }
import ../wording
import ./caveats { Caveats }
import ./focus { return_focus_to }
import ./printable { Printable }
import ./storage_trouble { StorageTrouble }

pub view LogScreen() {
  <Printable>
    <title>"Traverse log · Outcrop Identification Register"</title>
    <article>
      <header>
        <p class="eyebrow">"Geological Survey of the Wyndrow District"</p>
        <h1 tabindex="-1" autofocus>"Traverse log"</h1>
        <p class="muted">
          "{notebook.traverse.stations.size.with_noun("station", "stations")}. Positions don't allow for faults."
        </p>
        <StorageTrouble/>
      </header>
      <Entries/>
    </article>
  </Printable>
}

// A table's rows have to be Fields, which Evidence isn't. The table never reads `evidence`, since
// the cells are drawn below, so it's skipped. A skipped field needs a default, which no row uses.
data Entry {
  number: Int,
  label: Text,
  position: Text,
  evidence: Evidence = Evidence { notes: Notes() },
}

Entry is fields.Fields { skip evidence }

view Entries() {
  live stations = notebook.traverse.stations
  live evidence = evidence_at_each(catalog.units, @stations)
  live entries = List.filled_by(@stations.size, at => Entry {
    number: @stations[at].number,
    label: @stations[at].label,
    position: if at == 0 {
      "First station"
    } else {
      wording.lie(@stations[at].position, @stations[at - 1].number)
    },
    evidence: @evidence[at],
  })

  live columns = [
    data_table.column("station", "Station", cell_class: "wrap", has_data: false),
    data_table.column("position", "Position", sortable: false, cell_class: "wrap"),
    data_table.column("surface", "Surface", has_data: false),
    data_table.column("observations", "Observations", cell_class: "wrap", has_data: false),
    data_table.column("result", "Result", cell_class: "wrap", has_data: false),
  ]

  // Every row is drawn, so that all of them print.
  live table = data_table.table(@entries, entry => "{entry.number}", @columns, Query {
    page_size: max_stations,
  })

  <data_table.Table table={@table} label="Stations" class="log">
    view cell(entry, field) {
      match field {
        "station" => <StationName number={entry.number} label={entry.label}/>
        "position" => "{entry.position}"
        "surface" => "{entry.evidence.notes.surface.label}"
        "observations" => <Readings evidence={entry.evidence}/>
        else => <Finding evidence={entry.evidence}/>
      }
    }
  </data_table.Table>
}

view StationName(number: Int, label: Str) {
  <div>
    <button class="link row-link" on.click={go_to_station(number)}>"Station {number}"</button>
    <span class="label">{label}</span>
  </div>
}

// Leaves the log for the register, with the focus on that station's heading.
fn go_to_station(number: Int) {
  notebook.open_station(number)
  return_focus_to("#open-station")
  router.return_to(links.register())
}

view Readings(evidence: Evidence) {
  <div class="readings">
    if evidence.notes.readings.is_empty() { <div class="muted">"Nothing noted"</div> }
    for reading in evidence.notes.readings.sorted_by(reading => Int(reading)) {
      <div>{wording.noted(reading)}</div>
    }
  </div>
}

view Finding(evidence: Evidence) {
  live units = evidence.candidates(catalog.units)

  <div class="finding">
    match @units {
      [] => <strong class="danger">"Nothing fits"</strong>
      [unit] => {
        <Swatch unit={unit}/>
        <div>
          <strong>{unit.name}</strong>
          if evidence.is_settled_by_position(catalog.units) { " by position" }
          <Caveats unit={unit} notes={evidence.notes}/>
        </div>
      }
      else => "{@units.size} units: {@units.map(unit => unit.code).join(", ")}"
    }
  </div>
}
