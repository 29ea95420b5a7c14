import test_tabs { BrowserTab, css, open_tab }
import ../steps {
  add_station, advice_heading, observe, open_station, pick, sheets_linked_from_advice, shown,
  ticked,
}

with test_tabs

test "following the suggestions tells the gray, fine units apart" {
  tab = open_tab("/")
  observe(tab, [:gray, :very_fine])
  expect advice_heading(tab) == "Break off a piece"
  expect tab.is_visible("Whatever you find, at most 5 of the 13 will remain.")
  expect tab.texts(css(".outcome .count")) == ["1", "3", "5", "5"]
  expect tab.count(css(".outcome:nth-child(2) .swatch")) == 3
  tab.click(css(".outcome .name", text: "Conchoidal"))
  expect shown(tab) == ["Ct", "Cd", "Cm", "Or", "Ot"]
  expect advice_heading(tab) == "Try a drop of acid"
  tab.click(css(".outcome .name", text: "Brisk fizz"))
  expect advice_heading(tab) == "Dovecote Limestone"
  expect ticked(tab) == ["Fresh", "Gray", "Very fine", "Brisk fizz", "Conchoidal"]
  tab.click("Open its survey sheet")
  expect tab.texts(css("h1")) == ["Dovecote Limestone"]
}

test "tests are skipped as the kit empties, and the kit outlasts a reload" {
  tab = open_tab("/")
  observe(tab, [:gray, :very_fine, :conchoidal])
  tab.click("Dilute acid")
  expect advice_heading(tab) == "See if it scratches steel"
  expect tab.texts(css("#facet-acid .remark")) == ["needs dilute acid"]
  observe(tab, [:firm])
  expect tab.is_visible("No test you can make is sure to narrow these 2, but this one may.")
  observe(tab, [:medium_beds, :no_pull])
  tab.reload()
  expect advice_heading(tab) == "Nothing you can try separates these 2"
  expect tab.texts(css(".field-mark")) == [
    "Dovecote Limestone: Clear specks of calcite, called bird's eyes, dot the rock.",
    "Millbeck Cementstone: The tops of beds are crazed with mud cracks. In doubt: no record for magnetism",
  ]
  expect tab.texts(css(".missed")) == ["With dilute acid, the acid test would do better."]
  tab.click("Dilute acid")
  expect advice_heading(tab) == "Try a drop of acid" and tab.count(css(".missed")) == 0
}

test "putting a tool away keeps what was observed with it" {
  tab = open_tab("/")
  observe(tab, [:pebbly])
  tab.click("Hand lens")
  expect shown(tab) == ["Pb", "Cg", "Dc"]
}

test "color isn't suggested on a weathered surface" {
  tab = open_tab("/")
  observe(tab, [:soft, :crumbly])
  expect advice_heading(tab) == "Note the fresh color"
  pick(tab, "surface", "Weathered")
  expect advice_heading(tab) == "Try a drop of acid"
}

// The Quernby Grit is never red, so it's counted only while the surface is weathered.
test "the suggested test's counts and its promise ignore a weathered color" {
  tab = open_tab("/")
  observe(tab, [:red, :pebbly])
  expect advice_heading(tab) == "Try a drop of acid"
  expect tab.texts(css(".outcome .count")) == ["1", "0", "1", "1"]
  expect tab.is_visible("Whatever you find, at most 1 of the 2 will remain.")
  pick(tab, "surface", "Weathered")
  expect tab.texts(css(".outcome .count")) == ["2", "0", "1", "1"]
  expect tab.is_visible("Whatever you find, at most 2 of the 3 will remain.")
  tab.click(css(".outcome .name", text: "No fizz"))
  expect shown(tab) == ["Cg", "Dc"]
}

test "a double click on a result records just that result" {
  tab = open_tab("/")
  observe(tab, [:gray, :very_fine])
  tab.double_click(css(".outcome .name", text: "Blocky"))
  expect ticked(tab) == ["Fresh", "Gray", "Very fine", "Blocky"]
}

test "missing the Knoll Limestone's fossils doesn't name another unit" {
  tab = open_tab("/")
  observe(tab, [:blocky, :thin_beds, :barren])
  expect shown(tab) == ["Cc", "Sw", "Sk"]
  expect tab.texts(css(".candidate:has(.caveat) .code")) == ["Cc", "Sk"]
  expect advice_heading(tab) == "Note the fresh color"
  expect tab.is_visible("Whatever you find, at most 2 of the 3 will remain.")
}

test "two shales that differ only in fossils stay undecided until she finds some" {
  tab = open_tab("/")
  observe(tab, [:platy, :soft, :black, :no_fizz])
  expect advice_heading(tab) == "Search for fossils"
  expect tab.is_visible("No test you can make is sure to narrow these 2, but this one may.")
  tab.click(css(".outcome .name", text: "None found"))
  expect tab.is_visible("No test left") and shown(tab) == ["Cs", "Sp"]
  expect sheets_linked_from_advice(tab) == ["Lantern Shale", "Pencil Gill Shale"]
  observe(tab, [:graptolites])
  expect advice_heading(tab) == "Pencil Gill Shale"
  tab.click("Open its survey sheet")
  expect tab.texts(css(".lookalike a")) == ["Lantern Shale"]
  expect tab.texts(css(".tell strong")) == ["Search for fossils."]
}

test "with no test left she's told that she can note another station, except in practice" {
  is_practice = each(false, true)
  tab = open_tab("/")
  if is_practice { tab.click("Try a practice outcrop") }
  observe(tab, [:platy, :soft, :black, :no_fizz, :barren])
  expect tab.is_visible("No test left")
  expect tab.has_text(css("#advice"), "note the next outcrop as a station") != is_practice
}

// What the advice and the sheet say of the one unit that fits.
fn verdicts(tab: BrowserTab) -> List<Text> {
  advised = tab.texts(css("#advice :is(.eyebrow, h2)"))
  tab.click("Open its survey sheet")
  verdict = tab.texts(css("dl > :last-child dd"))
  tab.back()
  advised + verdict
}

test "the advice and the sheet say by position, until the station's own observations would do" {
  set_time_limit(120s)
  tab = open_tab("/")
  observe(tab, [:platy, :soft, :black, :no_fizz, :barren])
  add_station(tab, "Directly above", [:coarse])
  (advised, verdict) =
    ("One unit fits, by position", "Fits your observations, singled out by position")
  expect verdicts(tab) == [advised, "Quernby Grit", verdict]
  open_station(tab, 1)
  expect verdicts(tab) == [advised, "Lantern Shale", verdict]
  observe(tab, [:shells])
  expect verdicts(tab) == ["One unit fits", "Lantern Shale", "Fits your observations"]
}
