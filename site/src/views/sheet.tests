import test_tabs { BrowserTab, css, open_tab, role }
import ../model { Model, Stop }
import ../rules/field_tests { Reading }
import ../steps { add_station, observe, open_with, pick, shown }
import ../walks { traverse_of }

with test_tabs

test "a candidate opens as a sheet, whose neighbors open too, and the notes are there on return" {
  tab = open_tab("/")
  observe(tab, [:conchoidal, :powder_fizz])
  tab.click(css(".candidate a"))
  expect tab.texts(css("h1")) == ["Millbeck Cementstone"]
  expect tab.texts(css("dd"))
    == ["Carboniferous", "55 m", "Millbeck weir", "Fits your observations"]
  expect tab.texts(css(".above text")) == ["Above · 45 m", "Dovecote Limestone"]
  expect tab.texts(css(".below text")) == ["Below · 70 m", "Thrushgill Flags"]
  expect tab.texts(css(".contact-label")) == ["Gradational contact", "Unconformity"]
  tab.click(css(".above a"))
  expect tab.is_visible("Ruled out by acid")
  tab.click("Back to the register")
  expect shown(tab) == ["Cm"]
}

fn verdict_on(tab: BrowserTab, code: Str) -> Text {
  tab.visit("/?unit={code}")
  tab.texts(css("dl > :last-child dd")).join("")
}

test "the verdict names each test that counts against the unit, but not a weathered color" {
  tab = open_tab("/")
  expect verdict_on(tab, "Cg") == "Nothing observed yet"
  tab.visit("/")
  observe(tab, [:red, :pebbly])
  expect verdict_on(tab, "Cg") == "Ruled out by color"
  expect verdict_on(tab, "Cd") == "Ruled out by color and grain size"
  tab.visit("/")
  pick(tab, "surface", "Weathered")
  expect verdict_on(tab, "Cg") == "Fits your observations"
  expect verdict_on(tab, "Cd") == "Ruled out by grain size"
}

test "the column is drawn from the unit's rock, grain, contacts and depth" {
  tab = open_tab("/?unit=Pb")
  expect tab.attribute(css(".above .outline"), "fill") == "url(#hatch-sandstone)"
  expect tab.attribute(css(".subject .outline"), "fill") == "url(#hatch-breccia)"
  expect tab.attribute(css(".below .outline"), "fill") == "url(#hatch-coal)"
  expect tab.attribute(css(".subject .top.gradational"), "d") == "M108 120h120"
  expect tab.attribute(css(".below .base.sharp"), "d") == "M108 410h60"
  expect tab.attribute(css(".subject .base.unconformity"), "d")
    == "M108 300" + "q3.75 -6 7.5 0t7.5 0".repeat(8)
  expect tab.attribute(css(".subject g > path:first-child"), "fill") == "#edb79c"
  expect tab.attribute(css(".below g > path:first-child"), "fill") == "#a9c9d8"

  // It lies from 205 m to 230 m down, in a column of 1,849 m that's drawn from 10 to 410.
  expect tab.attribute(css(".enlargement"), "d") == "M72 54.3L108 120V300L72 59.8z"
}

test "the ends of the column say why there's no neighbor" {
  tab = open_tab("/?unit=Pm")
  expect tab.count(css(".above")) == 0 and tab.is_visible("Top removed by erosion")
  tab.visit("/?unit=Oq")
  expect tab.count(css(".below")) == 0 and tab.is_visible("Base not seen")
}

test "an unknown symbol gets a sentence and a way back" {
  tab = open_tab("/?unit=Zz")
  expect tab.is_visible("The register has no unit with that symbol.")
  tab.click("Back to the register")
  expect shown(tab).size == 24
}

test "a sheet opens at its top, and Back returns to the same place in the list" {
  tab = open_tab("/")
  tab.resize(1280, 500)
  tab.click(css(".candidate:last-child a"))
  expect tab.bounding_box("Back to the register").y >= 0
  tab.click("Back to the register")
  expect 0 <= tab.bounding_box(css(".candidate:last-child a")).y < 500
}

test "Back from a unit that's ruled out returns to it in the list" {
  tab = open_tab("/")
  tab.resize(1280, 500)
  observe(tab, [:pebbly])
  tab.click("21 ruled out, and why")
  tab.click(css(".ruled-out:last-child a"))
  tab.click("Back to the register")
  expect tab.is_visible("Hoarstone Quartzite")
  expect 0 <= tab.bounding_box(css(".ruled-out:last-child a")).y < 500
}

test "however a sheet is opened and left, the whole register is as it was" {
  tab = open_tab("/")
  tab.click("Try a practice outcrop")
  observe(tab, [:conchoidal, :powder_fizz])
  tab.click(role(:tab, "Magnetism"))
  tab.click("Show the answer")
  tab.click("23 ruled out, and why")
  before = (tab.title(), tab.screen())
  link = each(
    ".candidate a",
    ".ruled-out:last-child a",
    "#advice a",
    ".answer a",
    ".band:not(.faded) text",
  )
  tab.click(css(link))
  expect tab.texts(css("h1")).size == 1 and not tab.is_visible("What you observe")
  expect tab.title() == "{tab.texts(css("h1"))[0]} · Outcrop Identification Register"
  if each(false, true) { tab.back() } else { tab.click("Back to the register") }
  expect (tab.title(), tab.screen()) == before
}

test "a printed sheet fits one page, with its column beside its text and nothing else" {
  tab = open_tab("/?unit={each("Cc", "Cm")}")
  tab.resize(718, 980)  // This is inside the margins of both A4 and Letter.
  expect tab.is_visible("Print")
  tab.set_printing(true)
  expect not tab.is_visible("Print") and tab.texts(css("h1")).size == 1
  expect not tab.overflows_horizontally(css("html"))
  expect tab.bounding_box(css("article")).height <= 980
  column = tab.bounding_box(css("article figure"))
  expect column.x + column.width <= tab.bounding_box(css(".account")).x
}

test "every sheet gives the model's doubts, and still prints on one page" {
  set_time_limit(120s)
  model = Model { readings: [:barren, :no_pull] }
  tab = open_tab("/")
  observe(tab, model.readings)
  tab.resize(718, 980)
  tab.set_printing(true)
  for unit in catalog.units {
    tab.visit("/?unit={unit.code}")
    doubts = if model.left().has(unit) { model.doubts(unit) } else { [] }
    expect tab.texts(css("dd .caveat")) == doubts.map(doubt => "In doubt: {doubt}")
    expect tab.bounding_box(css("article")).height <= 980
  }
}

test "a sheet with both doubts and every test noted prints on one page" {
  tab = open_tab("/")
  observe(tab, [:gray, :fine, :medium_beds, :barren, :brisk_fizz, :firm, :blocky, :no_pull])
  tab.visit("/?unit=Sk")
  tab.resize(718, 980)
  tab.set_printing(true)
  expect tab.count(css("dd .caveat")) == 2 and tab.bounding_box(css("article")).height <= 980
}

test "a sheet that's singled out by position, and in doubt, prints on one page" {
  tab = open_tab("/")
  observe(
    tab,
    if each(false, true) { [Reading.black, :plants] } else { [Reading.conchoidal, :powder_fizz] },
  )
  add_station(tab, "Same unit", [:very_fine, :barren, :no_pull])
  tab.click("Open its survey sheet")
  tab.resize(718, 980)
  tab.set_printing(true)
  expect tab.has_text(css("dl"), "by position") and tab.is_visible(css("dd .caveat"))
  expect tab.bounding_box(css("article")).height <= 980
}

test "a sheet that's ruled out by both positions and several readings prints on one page" {
  set_time_limit(120s)
  coal = Model {
    readings: [:black, :very_fine, :thin_beds, :plants, :no_fizz, :firm, :blocky, :no_pull],
  }

  followers = List.filled_by(2, at => Stop { number: at + 2, notes: coal, position: :same })
  tab = open_with(traverse_of([Stop { number: 1, notes: coal }] + followers, open: 2))
  tab.resize(718, 980)
  tab.set_printing(true)
  for unit in catalog.units.filter(unit => unit.code != "Cc") {
    expect verdict_on(tab, unit.code).ends_with("station 2's position and station 3's position")
    expect tab.bounding_box(css("article")).height <= 980
  }
}

test "a unit opens from the section too" {
  tab = open_tab("/")
  tab.click(css(".band text", text: "Sg"))
  expect tab.texts(css("h1")) == ["Brannock Graywacke"]
}
