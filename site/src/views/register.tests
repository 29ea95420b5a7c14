// Reads back every figure and list on the register, and compares it with the plain model.
import json
import test_tabs { BrowserTab, css, open_tab }
import ../model { Bound, Mistakes, Model, Stop, can_give, model_at, placing, record_of, results_of }
import ../rules/field_tests { FieldTest, Reading, Tool }
import ../rules/notes { Surface }
import ../rules/samples { codes }
import ../steps { saved_traverse, shown, store_traverse, ticked }
import ../walks { out_of_order, traverse_of, walk }
import ../rules/position { Position }

with test_tabs

// With many more, nothing would ever fit.
type Observations = List<Reading> where it.size <= 8

test "the register agrees with the model" (
  readings: Observations,
  surface: Surface,
  lacking: List<Tool>,
) {
  expect_register(readings, surface, Tool.all.filter(tool => not lacking.has(tool)))
}

// Generated observations seldom have None found and leave just a few units.
test "the register agrees with the model when she finds no fossils at each unit" {
  set_time_limit(120s)
  unit = catalog.units[each(0..catalog.units.size)]
  tried: List<FieldTest> = [:color, :bedding, :fracture, :magnetism]
  seen = tried.filter_map(test => results_of(test).first_where(reading => can_give(unit, reading)))
  expect_register(seen + [:barren], :fresh, [])
}

test "the register agrees with the model at a station of a traverse" {
  set_time_limit(120s)
  seed = each(0..60)
  expect_station(out_of_order(walk(u32(seed), 5), u32(seed)), seed % 5, Tool.all[..seed % 6])
}

fn expect_register(readings: [Reading], surface: Surface, kit: List<Tool>) {
  var model = Model { surface }
  for reading in readings { model = model.noting(reading) }
  expect_station([Stop { number: 1, notes: model }], 0, kit)
}

fn expect_station(stops: [Stop], at: Int, kit: List<Tool>) {
  model = model_at(stops, at)
  tab = open_tab("/")
  tab.store(:local, "kit", json.encode(kit))
  store_traverse(tab, traverse_of(stops, open: stops[at].number))

  expect_units(tab, model)
  expect_caveats(tab, model, kit)
  expect_facets(tab, stops, at)
  expect_suggestion(tab, model, kit)
  expect_missed_tool(tab, model, kit)
  expect_rechecks(tab, model, at)
  expect_withdrawal(tab, stops, at)
}

fn expect_units(tab: BrowserTab, model: Model) {
  left = codes(model.left())
  expect shown(tab) == left
  expect tab.texts(css(".band:not(.faded) text")) == left.reversed()
  verb = if left.size == 1 { "fits" } else { "fit" }
  expect tab.texts(css("#tally")) == ["{left.size} of 24 units {verb}"]

  ruled_out = catalog.units.filter(unit => not left.has(unit.code))
  if not ruled_out.is_empty() { tab.click("{ruled_out.size} ruled out, and why") }
  expect tab.texts(css(".ruled-out .code")) == codes(ruled_out)
  reasons = ruled_out.flat_map(
    unit => model.tests_against(unit)
        .map(test => "{test.label} on record: {record_of(unit, test).text().lower_ascii()}")
      + model.barring(unit).map(reason_from)
  )
  expect tab.texts(css(".ruled-out small")) == reasons
}

fn reason_from(bound: Bound) -> Text {
  lie = if bound.position == :same { "same unit as" } else { bound.position.label.lower_ascii() }
  "Station {bound.station}'s position: {lie} station {bound.previous}"
}

// Each warning has to follow the name of its own unit.
fn expect_caveats(tab: BrowserTab, model: Model, kit: [Tool]) {
  var listed = List<Text>(), advised = List<Text>()
  left = model.left()
  for unit in left {
    listed.push(unit.name)
    listed += model.doubts(unit).map(doubt => "Kept: {doubt}")
    advised.push(if left.size == 1 { unit.name } else { "{unit.name}:" })
    advised += model.doubts(unit).map(doubt => "In doubt: {doubt}")
  }

  if model.suggestion(kit) is not none { advised.clear() }
  expect tab.texts(css(".candidate a, #candidates .caveat")) == listed
  expect tab.texts(css(".identified h2, .field-mark strong, #advice .caveat")) == advised
}

fn expect_facets(tab: BrowserTab, stops: [Stop], at: Int) {
  model = model_at(stops, at)
  var counts: List<Int> = Surface.all.map(surface => Model { ..model, surface }.left().size)
  if at > 0 {
    for position in Position.all {
      counts.push(model_at(placing(stops, at, position), at).left().size)
    }
  }

  for test in FieldTest.all {
    counts.push(model.forgetting([test]).left().size)
    counts += model.counts(test)
  }

  expect tab.texts(css(".option .count")) == counts.map(count => "{count}")

  noted = Reading.all.filter(reading => model.readings.has(reading))
  var setting: List<Text> = [model.surface.label]
  if stops[at].position != :unknown { setting.push(stops[at].position.label) }
  expect ticked(tab) == setting + noted.map(reading => "{reading.label}")
}

fn expect_suggestion(tab: BrowserTab, model: Model, kit: [Tool]) {
  test = model.suggestion(kit) else {
    alone = Model { ..model, bounds: [] }.left().size
    expect tab.texts(css("#advice .eyebrow")) == [without_a_test(model.left().size, alone)]
    return
  }

  expect tab.texts(css("#advice .eyebrow")) == ["Best next test · {test.label}"]
  expect tab.texts(css(".outcome .count")) == model.counts(test).map(count => "{count}")
  expect tab.count(css(".outcome .swatch")) == model.counts(test).sum()
  (worst, remaining) = (model.worst(test), model.left().size)
  promise = if worst == remaining {
    "No test you can make is sure to narrow these {remaining}, but this one may."
  } else {
    "Whatever you find, at most {worst} of the {remaining} will remain."
  }

  expect tab.texts(css(".promise")) == [promise]
}

table without_a_test(remaining: Int, without_positions: Int) -> Str {
  0 | _ => "Nothing fits"
  1 | 1 => "One unit fits"
  1 | _ => "One unit fits, by position"
  _ | _ => "No test left"
}

fn expect_missed_tool(tab: BrowserTab, model: Model, kit: [Tool]) {
  var hints = List<Text>()
  to_beat = model.suggestion(kit).map(test => model.worst(test)) else Int.max_value()
  if model.suggestion(Tool.all) is some(ideal)
      and model.worst(ideal) < to_beat
      and ideal.tool is some(tool) {
    hints.push("With {tool.phrase}, the {ideal.label.lower_ascii()} test would do better.")
  }

  expect tab.texts(css(".missed")) == hints
}

fn expect_rechecks(tab: BrowserTab, model: Model, at: Int) {
  rechecks = model.rechecks()
  suspects = FieldTest.all.filter(test => rechecks.any(recheck => recheck.tests.has(test)))
  expect FieldTest.all.filter(test => tab.count(css("#facet-{test.name}.suspect")) > 0) == suspects
  expect tab.is_visible(css("#facet-position.suspect"))
    == rechecks.any(recheck => recheck.owners.has(at))

  buttons = rechecks.map(recheck => withdraw_button(model, recheck))
  expect tab.texts(css(".recheck button:first-child")).sorted() == buttons.sorted()
  var excuses = List<Text>()
  if rechecks.has(Mistakes { tests: [:color] }) {
    excuses.push("It's weathered ({model.forgetting([:color]).left().size})")
  }

  expect tab.texts(css(".recheck button + button")) == excuses
}

// Presses the last Withdraw button, which has to change nothing but what it names.
fn expect_withdrawal(tab: BrowserTab, stops: [Stop], at: Int) {
  model = model_at(stops, at)
  recheck = model.rechecks().last() else return
  tab.click(withdraw_button(model, recheck))
  expect shown(tab) == codes(model.mending(recheck).left())

  var mended: List<Stop> = stops
  mended[at].notes = stops[at].notes.forgetting(recheck.tests)
  for owner in recheck.owners { mended = placing(mended, owner, :unknown) }
  expect_facets(tab, mended, at)
  expect saved_traverse(tab) == traverse_of(mended, open: stops[at].number)
}

fn withdraw_button(model: Model, recheck: Mistakes) -> Text {
  misread = model.readings.filter(reading => recheck.tests.has(reading.test))
  misplaced = model.bounds.filter(bound => recheck.owners.has(bound.owner))
  names = misread.map(reading => "“{reading.label}”")
    + misplaced.map(bound => "station {bound.station}'s position")
  "Withdraw {names.join(" and ")} ({model.mending(recheck).left().size})"
}
