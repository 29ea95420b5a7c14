import test_tabs { css, open_tab }
import ../steps { is_open, listed, observe, open_station, pick, ticked }

with test_tabs

test "each station has its own observations, surface and label, and is named by its number" {
  tab = open_tab("/")
  observe(tab, [:gray])
  pick(tab, "surface", "Weathered")
  tab.type("Label", "Below the weir")
  tab.click("Next station")
  expect is_open(tab, 2) and tab.is_visible("What you observe at station 2")
  expect ticked(tab) == ["Fresh"] and tab.value("Label") == ""
  observe(tab, [:pebbly])
  tab.click(css(".candidate:first-child a"))
  expect tab.texts(css("dl > :last-child dt")) == ["Station 2"]
  tab.back()
  expect listed(tab) == ["Station 1 · Below the weir", "Station 2"]
  open_station(tab, 1)
  expect ticked(tab) == ["Weathered", "Gray"] and tab.value("Label") == "Below the weir"
  tab.click("Next station")
  expect is_open(tab, 3)
}

test "a station is removed unless it's alone, and a double click removes just one" {
  tab = open_tab("/")
  expect tab.is_disabled("Remove station")
  for _ in 0..3 { tab.click("Next station") }
  open_station(tab, 3)
  observe(tab, [:red])
  tab.double_click("Remove station")
  expect listed(tab) == ["Station 1", "Station 2", "Station 4"] and is_open(tab, 2)
}

test "the keyboard adds, opens and removes stations, and keeps its place" {
  tab = open_tab("/")
  tab.press_in("Next station", "enter")
  tab.press("enter")
  for _ in 0..2 { tab.press("tab") }
  tab.press("enter")
  expect listed(tab) == ["Station 1", "Station 2"] and tab.is_focused(css("#stations h2"))
  tab.press("tab")
  tab.press("up")
  expect is_open(tab, 1) and tab.is_focused("Open station")
}

test "Start over clears just the open station, and keeps its label" {
  tab = open_tab("/")
  observe(tab, [:gray])
  tab.click("Next station")
  tab.type("Label", "Ford")
  observe(tab, [:red])
  tab.click("Start over")
  expect ticked(tab) == ["Fresh"] and tab.value("Label") == "Ford"
  open_station(tab, 1)
  expect ticked(tab) == ["Fresh", "Gray"]
}
