// Steps and questions that the page tests share.
import json
import test_tabs { BrowserTab, css, open_blank_tab, open_tab }
import ./rules/field_tests { Reading }
import ./rules/traverse { Traverse }

pub fn pick(tab: BrowserTab, facet: Str, label: Str) {
  tab.click(css("#facet-{facet} .name", text: label))
}

pub fn observe(tab: BrowserTab, readings: [Reading]) {
  for reading in readings { pick(tab, reading.test.name, reading.label) }
}

pub fn shown(tab: BrowserTab) -> List<Text> { tab.texts(css(".candidate .code")) }

pub fn shown_names(tab: BrowserTab) -> List<Text> { tab.texts(css(".candidate a")) }

pub fn advice_heading(tab: BrowserTab) -> Text { tab.texts(css("#advice h2")).join("") }

// Follows each link in the advice and comes back, and gives the heading of the sheet that it
// opened.
pub fn sheets_linked_from_advice(tab: BrowserTab) -> List<Text> {
  var headings = List<Text>()
  for name in tab.texts(css("#advice a")) {
    tab.click(css("#advice a", text: name))
    headings += tab.texts(css("h1"))
    tab.back()
  }

  headings
}

pub fn ticked(tab: BrowserTab) -> List<Text> {
  tab.texts(css(".option:not(.untried) input:checked + .name"))
}

pub fn lies_against(tab: BrowserTab, number: Int) -> Bool {
  tab.has_text(css("#position-help"), "against station {number}.")
}

pub fn position_counts(tab: BrowserTab) -> Text {
  tab.texts(css("#facet-position .count")).join(" ")
}

pub fn open_station(tab: BrowserTab, number: Int) { tab.type("Open station", "{number}") }

pub fn add_station(tab: BrowserTab, position: Str, readings: [Reading]) {
  tab.click("Next station")
  pick(tab, "position", position)
  observe(tab, readings)
}

// The stations' names, with their labels.
pub fn listed(tab: BrowserTab) -> List<Text> { tab.texts(css("#stations option")) }

// The stations' numbers, in the order of their list.
pub fn order(tab: BrowserTab) -> Text { listed(tab).map(name => name.words().list()[1]).join(" ") }

pub fn is_open(tab: BrowserTab, number: Int) -> Bool {
  tab.texts(css("#stations h2")) == ["Station {number}"] and tab.value("Open station") == "{number}"
}

// Gives a tab that's at station 3, the Sootwell Coal. Station 2 is the Lantern Shale, by position.
pub fn three_stations() -> BrowserTab {
  tab = open_tab("/")
  observe(tab, [:coarse, :buff])
  add_station(tab, "Directly below", [])
  add_station(tab, "Not known", [:black, :plants])
  tab
}

// Presses a button, and accepts if it asks first.
pub fn insist(tab: BrowserTab, button: Str) {
  tab.click(button)
  if tab.is_visible("Clear the traverse") { tab.click("Clear the traverse") }
}

pub fn notice(tab: BrowserTab) -> Text { tab.texts(css(".toast")).join(" | ") }

// Gives each row of the log. From the register, this goes to the log and comes back.
pub fn read_log(tab: BrowserTab) -> List<Text> {
  is_at_register = tab.is_visible(css("#stations"))
  if is_at_register { tab.click("Traverse log") }
  rows = tab.texts(css("td")).chunks(5).map(cells => cells.join(" | "))
  if is_at_register { tab.click("Back to the register") }
  rows
}

// Saves a traverse as another tab would. A tab that's frozen doesn't hear of it.
pub fn store_traverse(tab: BrowserTab, traverse: Traverse, is_heard: Bool = true) {
  tab.store(:local, "traverse", json.encode(traverse), is_heard: is_heard)
}

pub fn saved_traverse(tab: BrowserTab) -> Traverse {
  text = tab.stored(:local, "traverse") else panic("nothing was saved")
  traverse = json.decode<Traverse>(text)
  expect json.encode(traverse) == text  // So equal traverses were saved as equal texts.
  traverse
}

pub fn open_with(traverse: Traverse, address: Str = "/") -> BrowserTab {
  tab = open_blank_tab()
  store_traverse(tab, traverse)
  tab.visit(address)
  tab
}

pub fn press_if_shown(tab: BrowserTab, button: Str) {
  if tab.is_visible(button) { tab.click(button) }
}

// This seed gives a coarse, thick-bedded graywacke that has weathered red.
pub fn at_the_red_crag() -> BrowserTab {
  tab = open_tab("/")
  tab.store(:local, "practice", "7")
  tab
}

// The buttons that can take her observations off the screen, in practice or on the way to it.
pub const clearings: List<Text> = [
  "Start over",
  "Try a practice outcrop",
  "Another practice outcrop",
  "End practice",
]
