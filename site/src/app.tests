import test_tabs { css, open_tab, wait }
import ./steps { add_station, advice_heading, observe, pick, read_log, shown, three_stations }

with test_tabs

test "the example in README.md runs as shown" {
  tab = open_tab("/")
  observe(tab, [:gray, :very_fine])
  expect shown(tab).size == 13 and advice_heading(tab) == "Break off a piece"
  tab.click(css(".outcome .name", text: "Conchoidal"))
  expect shown(tab).size == 5 and advice_heading(tab) == "Try a drop of acid"
  tab.click(css(".outcome .name", text: "Brisk fizz"))
  expect tab.is_visible("One unit fits") and advice_heading(tab) == "Dovecote Limestone"
  add_station(tab, "Directly below", [])
  expect tab.is_visible("One unit fits, by position")
  expect advice_heading(tab) == "Millbeck Cementstone"
  expect read_log(tab) == [
    "Station 1 | First station | Fresh | Color: gray Grain size: very fine Acid: brisk fizz Fracture: conchoidal | Dovecote Limestone",
    "Station 2 | Directly below station 1 | Fresh | Nothing noted | Millbeck Cementstone by position",
  ]
}

test "observations narrow the catalog to one unit" {
  tab = open_tab("/")
  expect tab.is_visible("24 of 24 units fit")
  observe(tab, [:gray, :very_fine])
  expect shown(tab).join(" ") == "Pd Cf Cs Ct Cd Cm Df Db Sw Sk Or Ot Os"
  expect tab.texts(css("#facet-acid .count")) == ["13", "8", "4", "4", "3"]
  observe(tab, [:brisk_fizz, :conchoidal])
  expect shown(tab) == ["Cd"] and tab.is_visible("1 of 24 units fits")
}

test "a unit with no record is kept, and says so" {
  tab = open_tab("/")
  observe(tab, [:powder_fizz])
  expect shown(tab) == ["Pd", "Cs", "Cm", "Ds", "Sw"]  // It is inside the range of Cs and Ds.
  expect tab.texts(css(".caveat")) == ["Kept: no record for acid"]
}

test "a unit that's ruled out says what's on record against it" {
  tab = open_tab("/")
  observe(tab, [:gray, :very_fine, :hard])
  tab.click("20 ruled out, and why")
  expect tab.texts(css(".ruled-out:first-child small"))
    == ["Color on record: red or green", "Hardness on record: fingernail marks it"]
}

test "a weathered color isn't given as a reason, and a unit that it spares isn't listed" {
  tab = open_tab("/")
  observe(tab, [:black, :very_fine, :hard])
  tab.click("22 ruled out, and why")
  reasons = css(".ruled-out:first-child small")
  expect tab.texts(reasons)
    == ["Color on record: red or green", "Hardness on record: fingernail marks it"]
  pick(tab, "surface", "Weathered")
  expect tab.texts(reasons) == ["Hardness on record: fingernail marks it"]
  expect tab.is_visible("20 ruled out, and why") and tab.count(css(".ruled-out")) == 20
}

test "the section keeps just the candidates in color, each with its own hatching" {
  tab = open_tab("/")
  observe(tab, [:gray, :very_fine, :hard])
  expect tab.texts(css(".band:not(.faded) text")) == ["Ot", "Or", "Db", "Ct"]
  expect tab.count(css(".band.faded")) == 20
  observe(tab, [:crinoids])
  expect tab.attribute(css(".band:not(.faded) .outline"), "fill") == "url(#hatch-chert)"
}

test "an address opens a sheet before the log, and otherwise the register" {
  tab = three_stations()
  for (address, heading) in [
    ("/?unit=Cs&page=log", "Lantern Shale"),
    ("/?page=map", "Outcrop Identification Register"),
    ("/?unit=cs", "The register has no unit with that symbol."),
  ] {
    tab.visit(address)
    expect tab.texts(css("h1")) == [heading]
  }
}

test "the register and a sheet fit the window" {
  tab = open_tab("/")
  tab.resize(each(340, 800, 1130), 700)
  tab.click("Try a practice outcrop")
  expect not tab.overflows_horizontally(css("html"))
  observe(tab, [:black, :pebbly, :graptolites, :powder_fizz, :soft])
  expect not tab.overflows_horizontally(css("html"))
  expect not tab.overflows_horizontally(css("#advice"))
  tab.visit("/?unit=Db")
  expect not tab.overflows_horizontally(css("html"))
}

test "on a phone, the bar has the tally and leads to the candidates" {
  tab = open_tab("/")
  tab.resize(390, 700)
  observe(tab, [:gray])
  tab.click(css(".jump-bar button", text: "18 of 24 units fit"))
  wait(1s)
  expect 0 <= tab.bounding_box(css("#candidates")).y < 100
}

test "a button of the bar moves the focus to the part that it shows, and Tab goes on from there" {
  (button, part, first) = each(
    ("Observe", "#observations", "#facet-surface input:checked"),
    ("Advice", "#advice", ".outcome:first-child"),
    ("24 of 24 units fit", "#candidates", ".candidate:first-child a"),
  )
  tab = open_tab("/")
  tab.resize(390, 700)
  tab.press_in(css(".jump-bar button", text: button), "enter")
  wait(1s)
  expect tab.is_focused(css(part)) and 0 <= tab.bounding_box(css(part)).y < 100
  tab.press("tab")
  expect tab.is_focused(css(first))
}

test "random use never breaks the page" {
  set_time_limit(120s)
  tab = open_tab("/")
  tab.run_random_steps(60)
}
