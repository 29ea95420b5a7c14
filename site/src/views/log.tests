import test_tabs { BrowserTab, css, open_tab }
import ../model { Stop, model_at }
import ../rules/samples { codes }
import ../steps {
  add_station, observe, open_station, open_with, pick, position_counts, read_log, shown, ticked,
}
import ../walks { out_of_order, traverse_of, walk }

with test_tabs

fn results(tab: BrowserTab) -> List<Text> { tab.texts(css(".finding")) }

test "narrowing passes back along the traverse, and the log says which units are by position" {
  tab = open_tab("/")
  tab.click("Next station")
  expect position_counts(tab) == "24 24 23 23 24 24"
  pick(tab, "position", "Directly above")
  tab.type("Label", "Ford")
  pick(tab, "surface", "Weathered")
  add_station(tab, "Directly above", [:coarse, :buff])
  tab.click("Traverse log")
  expect read_log(tab) == [
    "Station 1 | First station | Fresh | Nothing noted | Tindle Chert by position",
    "Station 2 Ford | Directly above station 1 | Weathered | Nothing noted | Lantern Shale by position",
    "Station 3 | Directly above station 2 | Fresh | Color: buff Grain size: coarse | Quernby Grit",
  ]
  expect tab.attribute(css("tr:last-child .swatch .outline"), "fill") == "url(#hatch-grit)"
}

test "the log follows another tab's removal of a station" {
  tab = open_tab("/")
  observe(tab, [:coarse, :brisk_fizz])
  add_station(tab, "Somewhere above", [])
  add_station(tab, "Somewhere above", [:black, :plants])
  open_station(tab, 2)
  log = open_tab("/?page=log")
  expect results(log)[1] == "6 units: Cc, Cf, Cg, Cs, Ct, Ch"
  observe(tab, [:platy])
  expect results(log)[1] == "Lantern Shale by position"
  tab.click("Remove station")
  expect log.texts(css("td:nth-child(-n + 2)"))
    == ["Station 1", "First station", "Station 3", "Not known"]
}

test "a station's doubts and surface are its own" {
  missed = "its fossils may have been missed, so look for plants"
  tab = open_tab("/")
  observe(tab, [:black, :plants])
  add_station(tab, "Same unit", [:barren])
  expect tab.texts(css(".caveat")) == ["In doubt: {missed}", "Kept: {missed}"]
  tab.visit("/?unit=Cc")
  expect tab.texts(css(".caveat")) == ["In doubt: {missed}"]
  tab.visit("/?page=log")
  expect results(tab) == ["Sootwell Coal", "Sootwell Coal by position In doubt: {missed}"]
  tab.click(css(".row-link", text: "Station 1"))
  expect shown(tab) == ["Cc"] and tab.count(css(".caveat")) == 0
  pick(tab, "surface", "Weathered")
  expect shown(tab).join(" ") == "Cc Cf Cg Df Ds Oq"
  open_station(tab, 2)
  expect shown(tab).join(" ") == "Cc Cf Cg Df Ds Oq"
  expect ticked(tab) == ["Fresh", "Same unit", "None found"]
}

test "the log's results are the model's" {
  seed = u32(each(0..12))
  stops = out_of_order(walk(seed, 10), seed)
  expected = List.filled_by(stops.size, at => match model_at(stops, at).left() {
    [] => "Nothing fits"
    [unit] => unit.name
      + (if stops[at].notes.left().size > 1 { " by position" } else { "" })
      + stops[at].notes.doubts(unit).map(doubt => " In doubt: {doubt}").join("")
    several => "{several.size} units: {codes(several).join(", ")}"
  })

  tab = open_with(traverse_of(stops), "/?page=log")
  expect results(tab) == expected
  expect tab.texts(css(".row-link")) == stops.map(stop => "Station {stop.number}")
}

test "by keyboard, Back returns to the log's link, and a row opens its station" {
  tab = open_with(traverse_of(walk(3, 3)))
  tab.press_in("Traverse log", "enter")
  tab.press_in("Back to the register", "enter")
  expect tab.is_focused("Traverse log") and tab.value("Open station") == "3"
  tab.press("enter")
  tab.press_in(css(".row-link", text: "Station 1"), "tab")
  tab.press("enter")
  expect tab.is_focused(css("#stations h2", text: "Station 2"))
}

test "a row opens its station even during practice" {
  tab = open_with(traverse_of(walk(3, 3)))
  tab.click("Try a practice outcrop")
  tab.visit("/?page=log")
  tab.click(css(".row-link", text: "Station 2"))
  expect tab.value("Open station") == "2" and tab.count(css("#practice")) == 0
}

test "the stations' controls and the log fit the window, and all of a row opens its station" {
  tab = open_with(traverse_of(walk(3, 9)))
  tab.resize(each(340, 700, 800), 700)
  tab.paste("Label", "Weir".repeat(40))
  expect not tab.overflows_horizontally(css("html"))
  tab.click("Traverse log")
  expect not tab.overflows_horizontally(css("html")) and not tab.overflows_horizontally(css(".log"))
  tab.hover(css("tbody tr:nth-child(8)"))
  tab.pointer_down()
  tab.pointer_up()
  expect tab.value("Open station") == "8" and 0 <= tab.bounding_box("Open station").y < 700
}

test "a traverse stops at 100 stations, and its log prints them all" {
  set_time_limit(120s)
  followers = List.filled_by(98, at => Stop { number: at + 2, position: :same })
  tab = open_with(traverse_of([Stop { number: 1 }] + followers))
  add_station(tab, "Same unit", [])
  tab.click("Next station")
  expect tab.is_visible(
    "A traverse holds at most 100 stations. Remove one, or begin a new traverse."
  )
  expect tab.value("Open station") == "100"
  observe(tab, [:black, :plants])
  tab.click("Traverse log")
  tab.resize(718, 980)
  tab.set_printing(true)
  expect results(tab) == List<Text>.filled(99, "Sootwell Coal by position") + ["Sootwell Coal"]
  expect not tab.is_visible("Print") and not tab.is_visible(css(".toast"))
  expect not tab.overflows_horizontally(css("html"))
}
