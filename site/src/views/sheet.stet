// A unit's survey sheet.
import ../district/catalog
import ../drawing/column { Column }
import ../findings
import ../notebook
import ../rules/doubts { doubts_about }
import ../rules/lookalike { closest_lookalike }
import ../rules/unit { Unit }
import ../wording
import ./caveats { Caveats }
import ./comparison { Comparison }
import ./printable { Printable }

pub view SheetScreen(code: Str) {
  <Printable>
    if catalog.find(code) is some(unit) {
      <Sheet unit={unit}/>
    } else {
      <title>"No such unit"</title>
      <h1>"The register has no unit with that symbol."</h1>
    }
  </Printable>
}

view Sheet(unit: Unit) {
  live outcrop = notebook.station.map(station => "Station {station.number}") else "Your outcrop"

  <title>"{unit.name} · Outcrop Identification Register"</title>
  <article>
    <header>
      <div>
        <p class="eyebrow">"Geological Survey of the Wyndrow District · Unit sheet"</p>
        <h1 tabindex="-1" autofocus>{unit.name}</h1>
      </div>
      <p class="symbol">{unit.code}</p>
    </header>
    <dl>
      <Fact term="Age">{unit.period.label}</Fact>
      <Fact term="Thickness">"{unit.meters} m"</Fact>
      <Fact term="Type locality">{unit.locality}</Fact>
      <Fact term={@outcrop}><Verdict unit={unit}/></Fact>
    </dl>
    <div class="body">
      <section>
        <h2>"Position in the column"</h2>
        <Column unit={unit}/>
      </section>
      <div class="account">
        <section>
          <h2>"Description"</h2>
          <p class="prose">"{unit.description} {unit.field_mark}"</p>
        </section>
        if closest_lookalike(catalog.units, unit) is some(other) {
          <Comparison unit={unit} other={other}/>
        }
      </div>
    </div>
  </article>
}

view Fact(term: Str, children: view()) {
  <div><dt class="eyebrow">{term}</dt><dd>children()</dd></div>
}

view Verdict(unit: Unit) {
  live reasons = findings.evidence.reasons_against(unit)

  if findings.evidence.observations().is_empty() {
    "Nothing observed yet"
  } else if @reasons.is_empty() {
    <span class.success={doubts_about(unit, notebook.notes).is_empty()}>
      "Fits your observations"
      if findings.is_settled_by_position { ", singled out by position" }
    </span>
    <Caveats unit={unit} notes={notebook.notes}/>
  } else {
    <span class="danger">"Ruled out by {wording.subjects(@reasons)}"</span>
  }
}
