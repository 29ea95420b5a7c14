// Inserting a station that she missed, as the page shows it.
import test_tabs { BrowserTab, css, open_tab }
import ../model { Stop }
import ../steps {
  add_station, is_open, lies_against, observe, open_station, order, pick, position_counts, read_log,
  saved_traverse, shown, shown_names, store_traverse, ticked,
}
import ../walks { traverse_of }

with test_tabs

test "an inserted station lies against the one before, and the following one against it" {
  tab = open_tab("/")
  observe(tab, [:coarse, :buff])
  add_station(tab, "Not known", [:black, :plants])
  tab.click("Insert station")
  expect tab.is_visible("Station 3 inserted before station 2")
  expect order(tab) == "1 3 2" and is_open(tab, 3) and ticked(tab) == ["Fresh"]
  expect lies_against(tab, 1) and position_counts(tab) == "24 1 2 1 7 18"
  pick(tab, "position", "Directly above")
  expect shown_names(tab) == ["Gallow Breccia", "Crocker Fireclay"]
  open_station(tab, 2)
  expect lies_against(tab, 3) and position_counts(tab) == "1 0 1 1 1 1"
  pick(tab, "position", "Directly above")
  expect read_log(tab) == [
    "Station 1 | First station | Fresh | Color: buff Grain size: coarse | Quernby Grit",
    "Station 3 | Directly above station 1 | Fresh | Nothing noted | Crocker Fireclay by position",
    "Station 2 | Directly above station 3 | Fresh | Color: black Fossils: plants | Sootwell Coal",
  ]
}

test "a station that's inserted before the first is now the first" {
  tab = open_tab("/")
  observe(tab, [:coarse, :brisk_fizz])
  tab.type("Label", "Below the weir")
  tab.click("Insert station")
  expect order(tab) == "2 1" and is_open(tab, 2)
  expect tab.value("Label") == "" and tab.count(css("#facet-position")) == 0
  expect read_log(tab)[0]
    .starts_with("Station 2 | First station | Fresh | Nothing noted | 24 units")
  open_station(tab, 1)
  expect tab.value("Label") == "Below the weir" and ticked(tab) == ["Fresh", "Coarse", "Brisk fizz"]
  expect lies_against(tab, 2)
  pick(tab, "position", "Directly below")
  open_station(tab, 2)
  expect shown_names(tab) == ["Gallow Breccia", "Tindle Chert"]
}

test "nothing is renumbered, and the order outlasts a reload and is the same in another tab" {
  tab = open_tab("/")
  for _ in 0..2 { tab.click("Next station") }
  open_station(tab, 2)
  for _ in 0..2 { tab.click("Insert station") }
  expect order(tab) == "1 5 4 2 3"
  tab.click("Next station")
  expect order(tab) == "1 5 4 2 3 6"
  open_station(tab, 4)
  tab.click("Remove station")
  expect order(tab) == "1 5 2 3 6" and is_open(tab, 5)
  tab.reload()
  for each_tab in [tab, open_tab("/")] {
    expect order(each_tab) == "1 5 2 3 6" and is_open(each_tab, 5)
  }
}

test "the position of a following station with a lower number can be rechecked and withdrawn" {
  tab = open_tab("/")
  observe(tab, [:coarse, :brisk_fizz])
  tab.click("Insert station")
  observe(tab, [:coarse, :buff])
  open_station(tab, 1)
  pick(tab, "position", "Somewhere above")
  expect shown(tab).is_empty()
  open_station(tab, 2)
  expect shown(tab).is_empty()
  expect tab.texts(css(".recheck h3, .recheck strong"))
    .join(" | ")
    .contains("Recheck station 1's position | Quernby Grit")
  tab.click("Withdraw station 1's position (1)")
  expect shown_names(tab) == ["Quernby Grit"]
  open_station(tab, 1)
  expect shown_names(tab) == ["Highscar Limestone"]
}

test "the hundredth station can be inserted, and then both buttons refuse and change nothing" {
  set_time_limit(120s)
  tab = open_tab("/")
  stops = List.filled_by(99, at => Stop { number: at + 1 })
  store_traverse(tab, traverse_of(stops))
  open_station(tab, 50)
  tab.click("Insert station")
  expect order(tab).contains(" 49 100 50 ") and is_open(tab, 100)
  saved = saved_traverse(tab)
  tab.click(each("Insert station", "Next station"))
  expect tab.is_visible(
    "A traverse holds at most 100 stations. Remove one, or begin a new traverse."
  )
  expect saved_traverse(tab) == saved
}

test "a position that the new station comes between is cleared, and the notice says so" {
  tab = open_tab("/")
  observe(tab, [:coarse, :buff])
  add_station(tab, "Directly below", [:platy])
  tab.click("Insert station")
  expect tab.is_visible("Station 3 inserted before station 2, whose position is now Not known")
  expect shown(tab).size == 24
  open_station(tab, 2)
  expect ticked(tab) == ["Fresh", "Platy"] and lies_against(tab, 3) and shown(tab).size == 4
}

test "practice has no Insert station" {
  tab = open_tab("/")
  expect tab.is_visible("Insert station")
  tab.click("Try a practice outcrop")
  expect not tab.is_visible("Insert station")
}

test "on a phone, Insert station is beside Next station, and the buttons fill their last row" {
  tab = open_tab("/")
  tab.resize(each(340, 600), 700)
  (next, insert) = (tab.bounding_box("Next station"), tab.bounding_box("Insert station"))
  expect insert.y == next.y and insert.x > next.x + next.width and insert.height >= 40
  (last, label) = (tab.bounding_box("Traverse log"), tab.bounding_box("Label"))
  expect (last.x + last.width - label.x - label.width).abs() < 1
}
