import test_tabs { BrowserTab, css, open_tab }
import ../steps { add_station, advice_heading, observe, read_log, shown }

with test_tabs

const missed = "its fossils may have been missed, so look for"

// For the one unit that fits. This ends on its sheet.
fn expect_everywhere(tab: BrowserTab, reasons: [Text]) {
  warnings = reasons.map(reason => "In doubt: {reason}")
  expect tab.texts(css("#candidates .caveat")) == reasons.map(reason => "Kept: {reason}")
  expect tab.is_visible("One unit fits") and tab.texts(css("#advice .caveat")) == warnings
  tab.click("Open its survey sheet")
  expect tab.is_visible("Fits your observations") and tab.texts(css("dd .caveat")) == warnings
  expect tab.is_visible(css("dd .success")) == reasons.is_empty()
}

test "None found puts in doubt the units whose records lack it, until it's withdrawn" {
  tab = open_tab("/")
  observe(tab, [:barren])
  expect tab.texts(css(".candidate:has(.caveat) .code")) == ["Pd", "Cc", "Ch", "Sp", "Sk", "Oq"]
  expect tab.texts(css(".caveat")) == [
    "Kept: {missed} shells",
    "Kept: {missed} plants",
    "Kept: {missed} shells or crinoids",
    "Kept: {missed} graptolites",
    "Kept: {missed} shells or crinoids",
    "Kept: no record for fossils",
  ]
  tab.click("Withdraw Fossils: none found")
  expect tab.count(css(".caveat")) == 0
}

test "fossils that may have been missed are named in the list, the advice and the sheet" {
  tab = open_tab("/")
  observe(tab, [:coarse, :brisk_fizz, :barren])
  expect shown(tab) == ["Ch"]
  expect_everywhere(tab, ["{missed} shells or crinoids"])
}

test "a unit that's kept by two gaps in its record names both" {
  tab = open_tab("/")
  observe(tab, [:graptolites, :strong_pull])
  expect shown(tab) == ["Oq"]
  expect_everywhere(tab, ["no record for fossils", "no record for magnetism"])
}

test "a unit with both kinds of doubt gives both" {
  tab = open_tab("/")
  observe(tab, [:fine, :medium_beds, :brisk_fizz, :barren, :no_pull])
  expect shown(tab) == ["Sk"]
  expect_everywhere(tab, ["no record for magnetism", "{missed} shells or crinoids"])
}

test "with no test left, the advice says which fossils to look for, and finding them ends the doubt" {
  tab = open_tab("/")
  observe(tab, [:platy, :soft, :black, :no_fizz, :barren])
  expect tab.is_visible("No test left")
  expect tab.texts(css(".field-mark:has(.caveat) strong")) == ["Pencil Gill Shale:"]
  expect tab.texts(css("#advice .caveat")) == ["In doubt: {missed} graptolites"]
  observe(tab, [:graptolites])
  expect shown(tab) == ["Sp"]
  expect_everywhere(tab, [])
}

test "a unit that's ruled out gets no warning" {
  tab = open_tab("/")
  observe(tab, [:coarse, :brisk_fizz, :barren, :hard])
  tab.click("24 ruled out, and why")
  expect tab.count(css(".caveat")) == 0
  tab.visit("/?unit={each("Ch", "Oq")}")
  expect tab.is_visible(css("dd .danger")) and tab.count(css(".caveat")) == 0
}

test "a doubt doesn't pass along a position" {
  tab = open_tab("/")
  observe(tab, [:laminated, :brisk_fizz])
  add_station(tab, "Directly below", [])
  expect tab.is_visible("One unit fits, by position") and advice_heading(tab) == "Pencil Gill Shale"
  expect tab.count(css(".caveat")) == 0
  expect read_log(tab) == [
    "Station 1 | First station | Fresh | Bedding: laminated Acid: brisk fizz | Withen Siltstone In doubt: no record for acid",
    "Station 2 | Directly below station 1 | Fresh | Nothing noted | Pencil Gill Shale by position",
  ]
}
