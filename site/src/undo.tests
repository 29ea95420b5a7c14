// Undo, after several presses in a row.
import test_tabs { css, wait }
import ./steps { is_open, notice, observe, open_station, order, three_stations, ticked }

with test_tabs

test "a double click on Insert station says what it cleared, and both insertions can be undone" {
  tab = three_stations()
  open_station(tab, 2)
  tab.double_click("Insert station")
  expect order(tab) == "1 5 4 2 3"
  expect tab.is_visible(
    "Station 5 inserted before station 4. After an earlier insertion, station 2's position is now Not known"
  )
  tab.click("Undo")
  expect order(tab) == "1 4 2 3" and is_open(tab, 4)
  expect tab.is_visible("Station 4 inserted before station 2, whose position is now Not known")
  tab.click("Undo")
  expect order(tab) == "1 2 3" and is_open(tab, 2) and ticked(tab) == ["Fresh", "Directly below"]
  expect tab.texts(css("#advice :is(.eyebrow, h2)"))
    == ["One unit fits, by position", "Lantern Shale"]
  expect notice(tab) == ""
}

test "an observation ends the offer of the removal before" {
  tab = three_stations()
  tab.click("Remove station")
  wait(3s)
  tab.click("Remove station")
  expect order(tab) == "1"
  tab.click("Undo")
  expect order(tab) == "1 2" and is_open(tab, 2)
  expect tab.is_visible("Station 3 removed") and tab.is_visible("Undo")
  observe(tab, [:gray])
  expect not tab.is_visible("Undo") and ticked(tab) == ["Fresh", "Directly below", "Gray"]
}

test "Undo doesn't erase what another tab noted while this one was frozen" {
  tab = three_stations()
  tab.click("Remove station")
  saved = tab.stored(:local, "traverse") else panic("nothing was saved")
  noted = saved.replace(`"label":""`, `"label":"Ford"`)
  tab.store(:local, "traverse", noted, is_heard: false)
  tab.click("Undo")
  expect tab.stored(:local, "traverse") == noted and tab.value("Label") == "Ford"
  expect not tab.is_visible("Undo")
}
