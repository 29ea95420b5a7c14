import test_tabs { BrowserTab, css, open_blank_tab, open_tab }
import ../steps { add_station, insist, is_open, listed, observe, open_station, pick, shown, ticked }

with test_tabs

fn trouble(tab: BrowserTab) -> Text { tab.texts(css(".register .alert")).join("") }

test "each station has its own observations, surface and label, and is named by its number" {
  tab = open_tab("/")
  observe(tab, [:gray])
  pick(tab, "surface", "Weathered")
  tab.type("Label", "Below the weir")
  tab.click("Next station")
  expect is_open(tab, 2) and tab.is_visible("What you observe at station 2")
  expect ticked(tab) == ["Fresh"] and tab.value("Label") == ""
  observe(tab, [:pebbly])
  tab.click(css(".candidate:first-child a"))
  expect tab.texts(css("dl > :last-child dt")) == ["Station 2"]
  tab.back()
  expect listed(tab) == ["Station 1 · Below the weir", "Station 2"]
  open_station(tab, 1)
  expect ticked(tab) == ["Weathered", "Gray"] and tab.value("Label") == "Below the weir"
  tab.click("Next station")
  expect is_open(tab, 3)
}

test "a station is removed unless it's alone, and a double click removes just one" {
  tab = open_tab("/")
  expect tab.is_disabled("Remove station")
  for _ in 0..3 { tab.click("Next station") }
  open_station(tab, 3)
  observe(tab, [:red])
  tab.double_click("Remove station")
  expect listed(tab) == ["Station 1", "Station 2", "Station 4"] and is_open(tab, 2)
}

test "the keyboard adds, opens and removes stations, and keeps its place" {
  tab = open_tab("/")
  tab.press_in("Next station", "enter")
  tab.press("enter")
  for _ in 0..2 { tab.press("tab") }
  tab.press("enter")
  expect listed(tab) == ["Station 1", "Station 2"] and tab.is_focused(css("#stations h2"))
  tab.press("tab")
  tab.press("up")
  expect is_open(tab, 1) and tab.is_focused("Open station")
}

test "Start over clears just the open station, and keeps its label" {
  tab = open_tab("/")
  observe(tab, [:gray])
  tab.click("Next station")
  tab.type("Label", "Ford")
  observe(tab, [:red])
  tab.click("Start over")
  expect ticked(tab) == ["Fresh"] and tab.value("Label") == "Ford"
  open_station(tab, 1)
  expect ticked(tab) == ["Fresh", "Gray"]
}

test "two tabs share the traverse and its open station" {
  (first, second) = (open_tab("/"), open_tab("/"))
  first.click("Next station")
  observe(second, [:red])
  expect is_open(second, 2) and ticked(first) == ["Fresh", "Red"]
  open_station(second, 1)
  expect is_open(first, 1) and ticked(first) == ["Fresh"]
}

test "the page says so for as long as the traverse can't be saved, and goes on working" {
  tab = open_tab("/")
  tab.set_storage_full(true)
  observe(tab, [:gray])
  tab.click("Next station")
  expect trouble(tab).starts_with("The traverse couldn't be saved") and is_open(tab, 2)
  tab.set_storage_full(false)
  open_station(tab, 1)
  expect trouble(tab) == ""
  tab.reload()
  expect listed(tab).size == 2 and ticked(tab) == ["Fresh", "Gray"]
}

test "the page says so if what's saved can't be read, and doesn't pass off older notes as hers" {
  tab = open_blank_tab()
  tab.store(:local, "notes", `{"readings":["gray"],"surface":"fresh"}`)
  (key, kept_as) = each(("traverse", "traverse.unread"), ("notes", "notes"))
  tab.store(:local, key, `{"stations":[`)
  tab.visit("/")
  expect trouble(tab).contains("can't be read") and ticked(tab) == ["Fresh"]
  observe(tab, [:red])
  expect trouble(tab) == "" and ticked(tab) == ["Fresh", "Red"]
  expect tab.stored(:local, kept_as) == `{"stations":[`
}

test "the notes that an earlier version saved are station 1, and practice changes no station" {
  tab = open_blank_tab()
  tab.store(:local, "notes", `{"readings":["gray","brisk_fizz"],"surface":"weathered"}`)
  tab.visit("/")
  expect is_open(tab, 1) and ticked(tab) == ["Weathered", "Gray", "Brisk fizz"]
  tab.type("Label", "Below the weir")
  add_station(tab, "Somewhere below", [])
  expect shown(tab).size == 21

  tab.click("Try a practice outcrop")
  expect tab.count(css("#stations, #facet-position")) == 0 and shown(tab).size == 24
  observe(tab, [:platy])
  tab.click("End practice")
  tab.reload()
  if each(false, true) {
    insist(tab, "New traverse")
    expect listed(tab) == ["Station 1"] and ticked(tab) == ["Fresh"]
    tab.click("Undo")
  }

  expect is_open(tab, 2) and ticked(tab) == ["Fresh", "Somewhere below"]
  open_station(tab, 1)
  expect ticked(tab) == ["Weathered", "Gray", "Brisk fizz"]
    and tab.value("Label") == "Below the weir"
}

// This is the text that the page saved before stations could be inserted.
const earlier_traverse = `{"stations":[`
  + `{"number":2,"label":"Below the weir","notes":{"readings":["coarse","buff"],"surface":"fresh"},"position":"unknown"},`
  + `{"number":4,"label":"","notes":{"readings":[],"surface":"weathered"},"position":"unknown"},`
  + `{"number":5,"label":"","notes":{"readings":["platy"],"surface":"fresh"},"position":"directly_below"}`
  + `],"open_index":1}`

test "a traverse that an earlier version saved opens as she left it" {
  tab = open_blank_tab()
  tab.store(:local, "traverse", earlier_traverse)
  tab.visit("/")
  expect trouble(tab) == "" and is_open(tab, 4) and ticked(tab) == ["Weathered"]
  expect listed(tab) == ["Station 2 · Below the weir", "Station 4", "Station 5"]
  open_station(tab, 2)
  expect ticked(tab) == ["Fresh", "Buff", "Coarse"]
  open_station(tab, 5)
  expect ticked(tab) == ["Fresh", "Directly below", "Platy"]
  open_station(tab, 4)
  expect tab.stored(:local, "traverse") == earlier_traverse
}
