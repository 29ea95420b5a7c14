// Steps and questions that the page tests share.
import test_tabs { BrowserTab, css }
import ./rules/field_tests { Reading }

pub fn pick(tab: BrowserTab, facet: Str, label: Str) {
  tab.click(css("#facet-{facet} .name", text: label))
}

pub fn observe(tab: BrowserTab, readings: [Reading]) {
  for reading in readings { pick(tab, reading.test.name, reading.label) }
}

pub fn shown(tab: BrowserTab) -> List<Text> { tab.texts(css(".candidate .code")) }

pub fn ticked(tab: BrowserTab) -> List<Text> {
  tab.texts(css(".option:not(.untried) input:checked + .name"))
}
