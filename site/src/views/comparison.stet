// The part of a sheet that sets a unit beside its closest lookalike.
import fields
import extra/data_table
import ../district/catalog
import ../links
import ../notebook
import ../rules/field_tests { FieldTest }
import ../rules/lookalike { decisive_tests, is_decisive }
import ../rules/narrowing { rules_out }
import ../rules/unit { Unit }

pub view Comparison(unit: Unit, other: Unit) {
  <section class="lookalike">
    <h2>"To tell it from the " <a href={links.sheet(other)}>{other.name}</a></h2>
    for test in decisive_tests(unit, other) {
      <p class="prose tell">
        <strong>"{test.prompt}. "</strong>
        "This unit: {result_of(unit, test).lower_ascii()}. "
        "The lookalike: {result_of(other, test).lower_ascii()}."
      </p>
    }
    <p class="prose whereabouts">
      "The {other.name} lies {whereabouts(unit, other)}, and has a mark of its own. {other.field_mark}"
    </p>
  </section>
  <section>
    <h2>"Field characters"</h2>
    <Characters unit={unit} other={other}/>
  </section>
}

fn result_of(unit: Unit, test: FieldTest) -> Text { unit.profile.record(test).text() }

fn whereabouts(unit: Unit, other: Unit) -> Text {
  offset = catalog.meters_above(other) - catalog.meters_above(unit)
  (side, gap) = if offset > 0 {
    ("below", offset - unit.meters)
  } else {
    ("above", -offset - other.meters)
  }

  if gap == 0 { "directly {side}" } else { "{gap.with_commas()} m {side}" }
}

data Character { test: FieldTest, own: Text, other: Text }
Character is fields.Fields

view Characters(unit: Unit, other: Unit) {
  live rows = FieldTest.all.map(test => Character {
    test,
    own: result_of(unit, test),
    other: result_of(other, test),
  })

  live columns = [
    data_table.column("test", "Test", sortable: false),
    data_table.column("own", "This unit", sortable: false, cell_class: "wrap"),
    data_table.column("other", other.name, sortable: false, cell_class: "wrap"),
  ]
  live table = data_table.table(@rows, row => row.test.name, @columns)

  <data_table.Table table={@table} label="Field characters" cards={false} class="characters">
    view cell(row, field) {
      decides = is_decisive(row.test, unit, other)
      match field {
        "own" => {
          <span class="own" class.decisive={decides}>{row.own}</span>
          <Noted unit={unit} test={row.test}/>
        }
        "other" => <span class="other" class.decisive={decides}>{row.other}</span>
        else => "{row.test.label}"
      }
    }
  </data_table.Table>
}

view Noted(unit: Unit, test: FieldTest) {
  reading = notebook.notes.reading_for(test) else return
  label = reading.label.lower_ascii()

  if rules_out(reading, unit, notebook.notes) {
    <small class="noted danger">"But you noted: {label}"</small>
  } else if notebook.notes.trusts(test) {
    <small class="noted muted">"You noted: {label}"</small>
  } else {
    <small class="noted muted">"You noted: {label}, weathered"</small>
  }
}
