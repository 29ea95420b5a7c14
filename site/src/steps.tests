// Steps and questions that the page tests share.
import test_tabs { BrowserTab, css }
import ./rules/field_tests { Reading }

pub fn pick(tab: BrowserTab, facet: Str, label: Str) {
  tab.click(css("#facet-{facet} .name", text: label))
}

pub fn observe(tab: BrowserTab, readings: [Reading]) {
  for reading in readings { pick(tab, reading.test.name, reading.label) }
}

pub fn shown(tab: BrowserTab) -> List<Text> { tab.texts(css(".candidate .code")) }

// Follows each link in the advice and comes back, and gives the heading of the sheet that it
// opened.
pub fn sheets_linked_from_advice(tab: BrowserTab) -> List<Text> {
  var headings = List<Text>()
  for name in tab.texts(css("#advice a")) {
    tab.click(css("#advice a", text: name))
    headings += tab.texts(css("h1"))
    tab.back()
  }

  headings
}

pub fn ticked(tab: BrowserTab) -> List<Text> {
  tab.texts(css(".option:not(.untried) input:checked + .name"))
}

pub fn open_station(tab: BrowserTab, number: Int) { tab.type("Open station", "{number}") }

pub fn add_station(tab: BrowserTab, position: Str, readings: [Reading]) {
  tab.click("Next station")
  pick(tab, "position", position)
  observe(tab, readings)
}
