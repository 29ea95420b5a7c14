// The choices for the surface and each test. position.tests has those for Position.
import test_tabs { css, open_tab }
import ../rules/field_tests { FieldTest, Reading }
import ../steps { observe, pick, shown, ticked }

with test_tabs

test "the count beside every choice is the number of rows that choosing it shows" {
  set_time_limit(120s)
  tab = open_tab("/")
  start: List<Reading> = [:gray, :very_fine, :firm]
  facets: List<Text> = FieldTest.all.map(test => "{test.name}") + ["surface"]
  for facet in facets {
    observe(tab, start)
    for i, label in reverse tab.texts(css("#facet-{facet} .name")) {
      promised = tab.texts(css("#facet-{facet} .count"))[i]
      pick(tab, facet, label)
      expect "{shown(tab).size}" == promised
    }
  }
}

test "a screen reader is given each choice's own count" {
  tab = open_tab("/")
  tab.click("Pebbly, leaves 3 units")
  tab.click("Crumbly, leaves 1 unit")
  expect shown(tab) == ["Dc"]
}

test "a weathered surface stops color from ruling anything out" {
  tab = open_tab("/")
  observe(tab, [:red, :very_fine])
  expect shown(tab) == ["Pm", "Or"]
  pick(tab, "surface", "Weathered")
  expect shown(tab).size == 16 and tab.is_visible("ignored: weathered")
  expect tab.texts(css("#facet-color .count")).join(" ") == "16 16 16 16 16 16 16"
  pick(tab, "surface", "Fresh")
  expect shown(tab) == ["Pm", "Or"]
}

test "None found rules out no unit, and is saved and withdrawn like any observation" {
  tab = open_tab("/")
  tab.click("None found, leaves 24 units")
  tab.reload()
  expect shown(tab).size == 24 and ticked(tab) == ["Fresh", "None found"]
  tab.click("Withdraw Fossils: none found")
  expect ticked(tab) == ["Fresh"]
  tab.click("Shells, leaves 5 units")
  expect shown(tab) == ["Pd", "Cs", "Ch", "Sk", "Oq"]
}
