// An outcrop to identify, for anyone who has none to hand.
import widgets/tabs
import ../district/sightings { setting, sighting }
import ../findings
import ../notebook
import ../rules/field_tests { FieldTest }
import ../rules/outcrop { Outcrop }
import ./sheet_link { SheetLink }

pub fn visit_new_outcrop() { notebook.go_to_outcrop(u32(Random.below(1_000_000))) }

pub view Practice(outcrop: Outcrop) {
  var test = FieldTest.color
  var is_revealed = false

  <section id="practice" aria-label="Practice outcrop">
    <header>
      <h2>"Practice outcrop"</h2>
      <p class="setting">{setting(outcrop.surface)}</p>
      <div class="row">
        <button class="small" on.click={@is_revealed = not @is_revealed}>
          if @is_revealed { "Hide the answer" } else { "Show the answer" }
        </button>
        <button class="small" on.click={notebook.go_to_outcrop(none)}>"End practice"</button>
      </div>
    </header>
    <tabs.Tabs
      id="trial"
      aria-label="Test to try"
      items={FieldTest.all}
      selected={@test}
      on.select={@test = value}
    >
      view label(tab) { {tab.label} }
    </tabs.Tabs>
    <tabs.Panel id="trial"><Sighting outcrop={outcrop} test={@test}/></tabs.Panel>
    if @is_revealed { <Answer outcrop={outcrop}/> }
  </section>
}

pub view Sighting(outcrop: Outcrop, test: FieldTest) {
  <p class="sighting">
    if test.tool is some(tool) and not notebook.kit.has(tool) {
      "You can't tell without {tool.phrase}."
    } else {
      {sighting(outcrop.reading(test))}
    }
  </p>
}

view Answer(outcrop: Outcrop) {
  <div class="answer" role="status">
    <p>
      "It's the "
      <SheetLink unit={outcrop.unit} place={:answer}>{outcrop.unit.name}</SheetLink> ". "
      if findings.candidates == [outcrop.unit] {
        "Your notes single it out."
      } else if findings.candidates.has(outcrop.unit) {
        "It's one of your {findings.candidates.size} candidates."
      } else {
        "Your notes ruled it out."
      }
    </p>
    for noted in outcrop.misreadings(notebook.notes) {
      <p>
        "{noted.test.label}: you noted “{noted.label}”, but it was “{outcrop.reading(noted.test).label}”."
      </p>
    }
    if notebook.notes.surface != outcrop.surface {
      match outcrop.surface {
        :fresh => <p>"The surface was fresh, so its color could be trusted."</p>
        :weathered => <p>"The surface was weathered, so its color couldn't be trusted."</p>
      }
    }
  </div>
}
