// The units that still fit, and why each of the others doesn't.
import ../district/catalog
import ../drawing/hatching { Swatch }
import ../findings
import ../notebook
import ../rules/unit { Unit }
import ../wording
import ./caveats { Caveats }
import ./sheet_link { SheetLink }

pub view Candidates() {
  live ruled_out = catalog.units.filter(unit => not findings.evidence.fits(unit))

  <section id="candidates" aria-label="Candidates" tabindex="-1">
    <header class="ruled-heading">
      <h2 id="tally" aria-live="polite">
        {wording.tally(findings.candidates.size, catalog.units.size)}
      </h2>
    </header>
    if findings.candidates.is_empty() {
      <p class="none muted">"No unit in the district matches all of your observations."</p>
    }
    <ul>
      for unit in findings.candidates { <Candidate unit={unit}/> }
    </ul>
    if not @ruled_out.is_empty() {
      <details>
        <summary>"{@ruled_out.size} ruled out, and why"</summary>
        <ul>
          for unit in @ruled_out { <RuledOut unit={unit}/> }
        </ul>
      </details>
    }
  </section>
}

view Candidate(unit: Unit) {
  <Entry unit={unit} class="candidate">
    <small>"{unit.profile.color.text()} · {unit.profile.grain.text()}"</small>
    <Caveats unit={unit} notes={notebook.notes} lead="Kept"/>
  </Entry>
}

view RuledOut(unit: Unit) {
  <Entry unit={unit} class="ruled-out">
    for observation in findings.evidence.reasons_against(unit) key wording.subject(observation) {
      <small>{wording.reason(unit, observation)}</small>
    }
  </Entry>
}

view Entry(unit: Unit, children: view(), ...li) {
  <li ...>
    <Swatch unit={unit}/>
    <div>
      <SheetLink unit={unit} place={:list} class="unit-name">{unit.name}</SheetLink>
      children()
    </div>
    <span class="code">{unit.code}</span>
  </li>
}
