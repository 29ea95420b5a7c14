// Reads back every figure and list on the register, and compares it with the plain model.
import json
import test_tabs { BrowserTab, css, open_tab }
import ../model { Model, can_give, record_of, results_of }
import ../rules/field_tests { FieldTest, Reading, Tool }
import ../rules/notes { Surface }
import ../rules/samples { codes, noting }
import ../steps { shown, ticked }

with test_tabs

// With many more, nothing would ever fit.
type Observations = List<Reading> where it.size <= 8

test "the register agrees with the model" (
  readings: Observations,
  surface: Surface,
  lacking: List<Tool>,
) {
  expect_register(readings, surface, Tool.all.filter(tool => not lacking.has(tool)))
}

// Generated observations seldom have None found and leave just a few units.
test "the register agrees with the model when she finds no fossils at each unit" {
  set_time_limit(120s)
  unit = catalog.units[each(0..catalog.units.size)]
  tried: List<FieldTest> = [:color, :bedding, :fracture, :magnetism]
  seen = tried.filter_map(test => results_of(test).first_where(reading => can_give(unit, reading)))
  expect_register(seen + [:barren], :fresh, [])
}

fn expect_register(readings: [Reading], surface: Surface, kit: List<Tool>) {
  var model = Model { surface }
  for reading in readings { model = model.noting(reading) }
  tab = open_tab("/")
  tab.store(:local, "kit", json.encode(kit))
  tab.store(:local, "notes", json.encode(noting(model.readings).after(:surface(surface))))

  expect_units(tab, model)
  expect_caveats(tab, model, kit)
  expect_facets(tab, model)
  expect_suggestion(tab, model, kit)
  expect_missed_tool(tab, model, kit)
  expect_rechecks(tab, model)
}

fn expect_units(tab: BrowserTab, model: Model) {
  left = codes(model.left())
  expect shown(tab) == left
  expect tab.texts(css(".band:not(.faded) text")) == left.reversed()
  verb = if left.size == 1 { "fits" } else { "fit" }
  expect tab.texts(css("#tally")) == ["{left.size} of 24 units {verb}"]

  ruled_out = catalog.units.filter(unit => not left.has(unit.code))
  if not ruled_out.is_empty() { tab.click("{ruled_out.size} ruled out, and why") }
  expect tab.texts(css(".ruled-out .code")) == codes(ruled_out)
  reasons = ruled_out.flat_map(
    unit => model.against(unit)
      .map(test => "{test.label} on record: {record_of(unit, test).text().lower_ascii()}")
  )
  expect tab.texts(css(".ruled-out small")) == reasons
}

// Each warning has to follow the name of its own unit.
fn expect_caveats(tab: BrowserTab, model: Model, kit: [Tool]) {
  var listed = List<Text>(), advised = List<Text>()
  left = model.left()
  for unit in left {
    listed.push(unit.name)
    listed += model.caveats(unit).map(caveat => "Kept: {caveat}")
    advised.push(if left.size == 1 { unit.name } else { "{unit.name}:" })
    advised += model.caveats(unit).map(caveat => "In doubt: {caveat}")
  }

  if model.suggestion(kit) is not none { advised.clear() }
  expect tab.texts(css(".candidate a, #candidates .caveat")) == listed
  expect tab.texts(css(".identified h2, .field-mark strong, #advice .caveat")) == advised
}

fn expect_facets(tab: BrowserTab, model: Model) {
  var counts: List<Int> = Surface.all.map(surface => Model { ..model, surface }.left().size)
  for test in FieldTest.all {
    counts.push(model.forgetting([test]).left().size)
    counts += model.counts(test)
  }

  expect tab.texts(css(".option .count")) == counts.map(count => "{count}")

  noted = Reading.all.filter(reading => model.readings.has(reading))
  expect ticked(tab) == ["{model.surface.label}"] + noted.map(reading => "{reading.label}")
}

fn expect_suggestion(tab: BrowserTab, model: Model, kit: [Tool]) {
  test = model.suggestion(kit) else {
    expect tab.texts(css("#advice .eyebrow")) == [without_a_test(model.left().size)]
    return
  }

  expect tab.texts(css("#advice .eyebrow")) == ["Best next test · {test.label}"]
  expect tab.texts(css(".outcome .count")) == model.counts(test).map(count => "{count}")
  expect tab.count(css(".outcome .swatch")) == model.counts(test).sum()
  (worst, remaining) = (model.worst(test), model.left().size)
  promise = if worst == remaining {
    "No test you can make is sure to narrow these {remaining}, but this one may."
  } else {
    "Whatever you find, at most {worst} of the {remaining} will remain."
  }

  expect tab.texts(css(".promise")) == [promise]
}

table without_a_test(remaining: Int) -> Str {
  0    => "Nothing fits"
  1    => "One unit fits"
  else => "No test left"
}

fn expect_missed_tool(tab: BrowserTab, model: Model, kit: [Tool]) {
  var hints = List<Text>()
  to_beat = model.suggestion(kit).map(test => model.worst(test)) else Int.max_value()
  if model.suggestion(Tool.all) is some(ideal)
      and model.worst(ideal) < to_beat
      and ideal.tool is some(tool) {
    hints.push("With {tool.phrase}, the {ideal.label.lower_ascii()} test would do better.")
  }

  expect tab.texts(css(".missed")) == hints
}

// This ends by pressing the last Withdraw button.
fn expect_rechecks(tab: BrowserTab, model: Model) {
  doubts = model.doubts()
  suspects = FieldTest.all.filter(test => doubts.any(doubt => doubt.has(test)))
  expect FieldTest.all.filter(test => tab.count(css("#facet-{test.name}.suspect")) > 0) == suspects

  buttons = doubts.map(doubt => withdraw_button(model, doubt))
  expect tab.texts(css(".recheck button:first-child")).sorted() == buttons.sorted()
  var excuses = List<Text>()
  if doubts.has([:color]) {
    excuses.push("It's weathered ({model.forgetting([:color]).left().size})")
  }

  expect tab.texts(css(".recheck button + button")) == excuses

  doubt = doubts.last() else return
  tab.click(withdraw_button(model, doubt))
  expect shown(tab) == codes(model.forgetting(doubt).left())
  expect_facets(tab, model.forgetting(doubt))
}

fn withdraw_button(model: Model, doubt: [FieldTest]) -> Text {
  doubted = model.readings.filter(reading => doubt.has(reading.test))
  names = doubted.map(reading => "“{reading.label}”").join(" and ")
  "Withdraw {names} ({model.forgetting(doubt).left().size})"
}
