// What to do next, given how many units still fit.
import ../drawing/hatching { Swatch }
import ../findings
import ../notebook
import ../rules/field_tests { FieldTest, Reading }
import ../rules/narrowing { candidates }
import ../rules/next_test { best_test, missed_test, most_left }
import ../rules/unit { Unit }
import ./caveats { Caveats }
import ./hint { Hint }
import ./nothing_fits { NothingFits }
import ./practice { Sighting }
import ./sheet_link { SheetLink }

pub view Advice() {
  <section
    id="advice"
    class="advice"
    class.stuck={findings.candidates.is_empty()}
    aria-label="Advice"
    tabindex="-1"
  >
    match findings.candidates {
      [] => <NothingFits/>
      [unit] => <Identified unit={unit}/>
      else => <Undecided/>
    }
  </section>
}

view Identified(unit: Unit) {
  <p class="eyebrow">
    "One unit fits"
    if findings.is_settled_by_position { ", by position" }
  </p>
  <div class="identified"><Swatch unit={unit}/><h2>{unit.name}</h2></div>
  <Caveats unit={unit} notes={notebook.notes}/>
  <p>{unit.description}</p>
  <p><strong>"To confirm it: "</strong>{unit.field_mark}</p>
  <SheetLink unit={unit} place={:advice} class="button primary">"Open its survey sheet"</SheetLink>
}

view Undecided() {
  if best_test(findings.placed, notebook.notes, notebook.kit) is some(test) {
    <Suggestion test={test}/>
  } else {
    <p class="eyebrow">"No test left"</p>
    <h2>"Nothing you can try separates these {findings.candidates.size}"</h2>
    <p>"Look for each one's field mark, or walk to a contact and identify the unit next to it."</p>
    if notebook.station is not none {
      <p>"You can note the next outcrop as a station, with how it lies against the one before."</p>
    }
    for unit in findings.candidates {
      <p class="field-mark">
        <strong><SheetLink unit={unit} place={:advice}>{unit.name}</SheetLink>": "</strong>
        {unit.field_mark}
        <Caveats unit={unit} notes={notebook.notes}/>
      </p>
    }
  }
  if missed_test(findings.placed, notebook.notes, notebook.kit) is some(test)
      and test.tool is some(tool) {
    <p class="missed">"With {tool.phrase}, the {test.label.lower_ascii()} test would do better."</p>
  }
}

view Suggestion(test: FieldTest) {
  live most = most_left(findings.placed, notebook.notes, test)
  live remaining = findings.candidates.size

  <p class="eyebrow">"Best next test · {test.label}"</p>
  <h2>{test.prompt}</h2>
  <p class="promise">
    if @most < @remaining {
      "Whatever you find, at most {@most} of the {@remaining} will remain."
    } else {
      "No test you can make is sure to narrow these {@remaining}, but this one may."
    }
  </p>
  <p class="muted">{field_tests.method(test)}</p>
  if notebook.practice is some(outcrop) { <Sighting outcrop={outcrop} test={test}/> }
  <div class="outcomes" role="group" aria-label="Record what you find">
    for reading in test.readings() { <Outcome reading={reading}/> }
  </div>
}

view Outcome(reading: Reading) {
  live left = candidates(findings.placed, notebook.notes.after(:reading(reading)))

  <button class="plain outcome" on.click={notebook.choose(:reading(reading))}>
    <span class="result"><span class="name">{reading.label}</span><Hint reading={reading}/></span>
    <span class="tiles">
      for unit in @left { <Swatch unit={unit}/> }
    </span>
    <span class="count">"{@left.size}"</span>
  </button>
}
