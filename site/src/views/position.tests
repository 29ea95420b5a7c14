// Worked examples of the Position facet, and of what a position does to both of its stations.
import test_tabs { BrowserTab, css, open_tab }
import ../steps {
  add_station, lies_against, listed, observe, open_station, pick, position_counts, shown, ticked,
}

with test_tabs

fn rechecks(tab: BrowserTab) -> List<Text> {
  List.filled_by(tab.count(css(".recheck")), i => {
    tab.texts(css(".recheck:nth-of-type({i + 1}) :is(h3, a)")).join(", ")
  })
}

test "the grit that lies on a shale tells which shale it is" {
  tab = open_tab("/")
  observe(tab, [:platy, :soft, :black, :no_fizz, :barren])
  expect shown(tab) == ["Cs", "Sp"] and tab.count(css("#facet-position")) == 0
  tab.click("Next station")
  expect shown(tab).size == 24 and position_counts(tab) == "24 2 5 2 19 17"
  expect tab.is_visible("How this outcrop lies against station 1. Faults aren't allowed for.")
  pick(tab, "position", "Directly above")
  expect shown(tab) == ["Pb", "Cg", "Cm", "Dc", "Sw"]
  expect tab.is_visible("Best next test · Fracture")
  expect tab.is_visible("Whatever you find, at most 3 of the 5 will remain.")
  tab.click("Coarse, leaves 1 unit")
  expect shown(tab) == ["Cg"]
  open_station(tab, 1)
  expect shown(tab) == ["Cs"]
  tab.visit("/?unit=Sp")
  expect tab.texts(css("dl > :last-child > *"))
    == ["Station 1", "Ruled out by station 2's position"]
  expect tab.count(css(".caveat")) == 0
}

test "a station is narrowed from both sides, and its removal forgets the position against it" {
  tab = open_tab("/")
  observe(tab, [:coarse, :brisk_fizz])
  add_station(tab, "Somewhere above", [])
  add_station(tab, "Somewhere above", [:black, :plants])
  open_station(tab, 2)
  expect shown(tab) == ["Cc", "Cf", "Cg", "Cs", "Ct", "Ch"]
  observe(tab, [:platy])
  expect shown(tab) == ["Cs"]
  tab.click("Remove station")
  open_station(tab, 3)
  expect ticked(tab) == ["Fresh", "Black", "Plants"]
  expect lies_against(tab, 1)
  tab.click("Next station")
  expect listed(tab) == ["Station 1", "Station 3", "Station 4"]
}

test "a position that can't hold is to be rechecked at both stations, and withdrawn at either" {
  tab = open_tab("/")
  observe(tab, [:coarse, :buff])
  add_station(tab, "Not known", [:coarse, :brisk_fizz])
  expect position_counts(tab) == "1 0 0 0 0 1"
  pick(tab, "position", "Somewhere above")
  expect shown(tab).is_empty()
    and ticked(tab) == ["Fresh", "Somewhere above", "Coarse", "Brisk fizz"]
  expect rechecks(tab) == [
    "Recheck acid, Ember Sandstone, Quernby Grit",
    "Recheck grain size, Gallow Breccia",
    "Recheck station 2's position, Highscar Limestone",
  ]
  open_station(tab, 1)
  expect shown(tab).is_empty() and ticked(tab) == ["Fresh", "Buff", "Coarse"]
  expect rechecks(tab) == [
    "Recheck grain size, Millbeck Cementstone, Foxen Sandstone, Kettle Conglomerate",
    "Recheck color, Highscar Limestone, Brannock Graywacke",
    "Recheck station 2's position, Quernby Grit",
  ]
  open_station(tab, each(1, 2))
  tab.click("Withdraw station 2's position (1)")
  open_station(tab, 1)
  expect shown(tab) == ["Cg"]
  open_station(tab, 2)
  expect shown(tab) == ["Ch"] and ticked(tab) == ["Fresh", "Coarse", "Brisk fizz"]
}

test "a station whose own readings fit nothing rules out nothing at its neighbors" {
  tab = open_tab("/")
  observe(tab, [:coarse, :buff])
  add_station(tab, "Somewhere above", [:coarse, :brisk_fizz, :hard])
  add_station(tab, "Somewhere above", [])
  expect shown(tab).size == 24
  open_station(tab, 2)
  expect rechecks(tab) == ["Recheck acid, Ember Sandstone, Quernby Grit"]
  open_station(tab, 1)
  expect shown(tab) == ["Cg"]
}

test "a position is among what's noted, and clearing it leaves the following station's" {
  tab = open_tab("/")
  add_station(tab, "Same unit", [])
  add_station(tab, "Directly below", [])
  open_station(tab, 2)
  tab.click(each("Start over", "Withdraw Position: same unit as station 1"))
  expect ticked(tab) == ["Fresh"] and not tab.is_visible("Start over")
  open_station(tab, 3)
  expect ticked(tab) == ["Fresh", "Directly below"]
}
