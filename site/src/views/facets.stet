// The choices for each test, with how many units each would leave.
import ../notebook
import ../rules/evidence { readings_among }
import ../rules/field_tests { FieldTest }
import ../rules/notes { Choice, Surface }
import ./hint { Hint }

pub view Facets() {
  <section id="observations" aria-label="Observations" tabindex="-1">
    <header class="ruled-heading">
      <h2>
        "What you observe"
        if notebook.station is some(station) { " at station {station.number}" }
      </h2>
      <small class="muted">"Units left by each choice"</small>
    </header>
    <div class="facets">
      <fieldset id="facet-surface" class="surface">
        <legend>"Surface"</legend>
        for surface in Surface.all {
          <Option group="surface" choice={:surface(surface)} label={surface.label}/>
        }
      </fieldset>
      for test in FieldTest.all { <Facet test={test}/> }
    </div>
  </section>
}

view Facet(test: FieldTest) {
  live is_ignored = not notebook.notes.trusts(test)
  live is_suspect = notebook.rechecks.any(
    recheck => readings_among(recheck.observations).any(reading => reading.test == test)
  )

  <fieldset id="facet-{test.name}" class.ignored={@is_ignored} class.suspect={@is_suspect}>
    <legend>
      {test.label}
      if @is_suspect {
        <small class="remark">"recheck"</small>
      } else if @is_ignored {
        <small class="remark">"ignored: weathered"</small>
      } else if test.tool is some(tool) and not notebook.kit.has(tool) {
        <small class="remark">"needs {tool.phrase}"</small>
      }
    </legend>
    <Option group="facet-{test.name}" choice={:untried(test)} label="Not tried"/>
    for reading in test.readings() {
      <Option group="facet-{test.name}" choice={:reading(reading)} label={reading.label}/>
    }
  </fieldset>
}

// A choice that leaves nothing can still be made, since it may be just what she saw.
view Option(group: HtmlName, choice: Choice, label: Str) {
  live count = notebook.count_after(choice)

  <label class="option" class.untried={choice is :untried(_)} class.dead-end={@count == 0}>
    <input
      type="radio"
      aria-label="{label}, leaves {@count.with_noun("unit", "units")}"
      name={group}
      checked={notebook.notes.has_chosen(choice)}
      on.change={notebook.choose(choice)}
    />
    <span class="name">{label}</span>
    if choice is :reading(reading) { <Hint reading={reading} class="hint"/> }
    <span class="count">"{@count}"</span>
  </label>
}
