// The advice when no unit fits: which observations to look at again.
import ../drawing/hatching { Swatch }
import ../findings
import ../notebook
import ../rules/evidence { Observation }
import ../rules/field_tests { method }
import ../rules/recheck { Recheck }
import ../wording
import ./sheet_link { SheetLink }

pub view NothingFits() {
  <p class="eyebrow">"Nothing fits"</p>
  <h2>"Take a second look"</h2>
  <p>"Your observations are kept. These are the smallest changes that would let a unit fit."</p>
  for recheck in findings.rechecks key wording.subjects(recheck.observations) {
    <Suspect recheck={recheck}/>
  }
}

view Suspect(recheck: Recheck) {
  live noted = recheck.observations.map(as_noted).join(" and ")

  <div class="recheck">
    <h3>"Recheck {wording.subjects(recheck.observations)}"</h3>
    if recheck.observations is [only] { <p class="muted">{how_to_check(only)}</p> }
    <ul>
      for unit in recheck.units {
        <li>
          <Swatch unit={unit}/>
          <div>
            <strong><SheetLink unit={unit} place={:advice}>{unit.name}</SheetLink></strong>
            for observation in recheck.observations key wording.subject(observation) {
              <small>{wording.reason(unit, observation)}</small>
            }
          </div>
        </li>
      }
    </ul>
    <div class="row">
      <button class="small" on.click={notebook.withdraw(recheck.observations)}>
        "Withdraw {@noted} ({recheck.units.size})"
      </button>
      if recheck.observations is [:reading(only)] and only.test == :color {
        <button class="small" on.click={notebook.choose(:surface(:weathered))}>
          "It's weathered ({findings.count_after(:surface(:weathered))})"
        </button>
      }
    </div>
  </div>
}

fn as_noted(observation: Observation) -> Text {
  match observation {
    :reading(reading) => "“{reading.label}”"
    :position(_) => wording.subject(observation)
  }
}

fn how_to_check(observation: Observation) -> Text {
  match observation {
    :reading(reading) => method(reading.test)
    :position(tie) => "Check which way the beds dip between stations {tie.previous} and {tie.station}, and look for a fault."
  }
}
