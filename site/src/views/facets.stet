// The choices for each test, with how many units each would leave.
import ../findings
import ../notebook
import ../rules/evidence { readings_among }
import ../rules/field_tests { FieldTest }
import ../rules/notes { Choice, Surface }
import ../rules/position { Position }
import ../rules/traverse { Station }
import ./hint { Hint }

pub view Facets() {
  <section id="observations" aria-label="Observations" tabindex="-1">
    <header class="ruled-heading">
      <h2>
        "What you observe"
        if notebook.station is some(station) { " at station {station.number}" }
      </h2>
      <small class="muted">"Units left by each choice"</small>
    </header>
    <div class="facets">
      <fieldset id="facet-surface" class="across">
        <legend>"Surface"</legend>
        for surface in Surface.all {
          <NoteOption group="surface" choice={:surface(surface)} label={surface.label}/>
        }
      </fieldset>
      if notebook.station is some(station) and notebook.previous_number is some(previous) {
        <PositionFacet station={station} previous={previous}/>
      }
      for test in FieldTest.all { <Facet test={test}/> }
    </div>
  </section>
}

view PositionFacet(station: Station, previous: Int) {
  live counts = findings.position_counts()
  live is_suspect = findings.rechecks
    .flat_map(recheck => recheck.observations)
    .any(observation => observation is :position(tie) and tie.station == station.number)

  <fieldset
    id="facet-position"
    class="across"
    class.suspect={@is_suspect}
    aria-describedby="position-help"
  >
    <legend>
      "Position"
      if @is_suspect { <small class="remark">"recheck"</small> }
    </legend>
    <small id="position-help" class="muted">
      "How this outcrop lies against station {previous}. Faults aren't allowed for."
    </small>
    for position in Position.all {
      <Option
        group="position"
        label={position.label}
        count={@counts[Int(position)]}
        is_chosen={station.position == position}
        is_blank={position == :unknown}
        on.choose={notebook.set_position(position, previous)}
      />
    }
  </fieldset>
}

view Facet(test: FieldTest) {
  live is_ignored = not notebook.notes.trusts(test)
  live is_suspect = findings.rechecks.any(
    recheck => readings_among(recheck.observations).any(reading => reading.test == test)
  )

  <fieldset id="facet-{test.name}" class.ignored={@is_ignored} class.suspect={@is_suspect}>
    <legend>
      {test.label}
      if @is_suspect {
        <small class="remark">"recheck"</small>
      } else if @is_ignored {
        <small class="remark">"ignored: weathered"</small>
      } else if test.tool is some(tool) and not notebook.kit.has(tool) {
        <small class="remark">"needs {tool.phrase}"</small>
      }
    </legend>
    <NoteOption group="facet-{test.name}" choice={:untried(test)} label="Not tried"/>
    for reading in test.readings() {
      <NoteOption group="facet-{test.name}" choice={:reading(reading)} label={reading.label}/>
    }
  </fieldset>
}

view NoteOption(group: HtmlName, choice: Choice, label: Str) {
  <Option
    group={group}
    label={label}
    count={findings.count_after(choice)}
    is_chosen={notebook.notes.has_chosen(choice)}
    is_blank={choice is :untried(_)}
    on.choose={notebook.choose(choice)}
  >
    if choice is :reading(reading) { <Hint reading={reading} class="hint"/> }
  </Option>
}

// A choice that leaves nothing can still be made, since it may be just what she saw.
view Option(
  group: HtmlName,
  label: Str,
  count: Int,
  is_chosen: Bool,
  is_blank: Bool,
  children: view(),
  on.choose,
) {
  <label class="option" class.untried={is_blank} class.dead-end={count == 0}>
    <input
      type="radio"
      aria-label="{label}, leaves {count.with_noun("unit", "units")}"
      name={group}
      checked={is_chosen}
      on.change={on.choose()}
    />
    <span class="name">{label}</span>
    children()
    <span class="count">"{count}"</span>
  </label>
}
