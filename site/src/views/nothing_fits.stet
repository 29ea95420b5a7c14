// The advice when no unit fits: which observations to look at again.
import ../drawing/hatching { Swatch }
import ../notebook
import ../rules/field_tests { method }
import ../rules/recheck { Recheck }
import ../wording
import ./sheet_link { SheetLink }

pub view NothingFits() {
  <p class="eyebrow">"Nothing fits"</p>
  <h2>"Take a second look"</h2>
  <p>"Your observations are kept. These are the smallest changes that would let a unit fit."</p>
  for recheck in notebook.rechecks key wording.tests_of(recheck.readings) {
    <Suspect recheck={recheck}/>
  }
}

view Suspect(recheck: Recheck) {
  live noted = recheck.readings.map(reading => "“{reading.label}”").join(" and ")

  <div class="recheck">
    <h3>"Recheck {wording.tests_of(recheck.readings)}"</h3>
    if recheck.readings is [reading] { <p class="muted">{method(reading.test)}</p> }
    <ul>
      for unit in recheck.units {
        <li>
          <Swatch unit={unit}/>
          <div>
            <strong><SheetLink unit={unit} place={:advice}>{unit.name}</SheetLink></strong>
            for reading in recheck.readings {
              <small>{wording.recorded(unit, reading.test)}</small>
            }
          </div>
        </li>
      }
    </ul>
    <div class="row">
      <button class="small" on.click={notebook.withdraw(recheck.readings)}>
        "Withdraw {@noted} ({recheck.units.size})"
      </button>
      if recheck.readings is [only] and only.test == :color {
        <button class="small" on.click={notebook.choose(:surface(:weathered))}>
          "It's weathered ({notebook.count_after(:surface(:weathered))})"
        </button>
      }
    </div>
  </div>
}
