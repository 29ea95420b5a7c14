// Undo, after several presses in a row.
import random
import test_tabs { BrowserTab, css, open_tab, wait }
import ./rules/traverse { Traverse }
import ./steps {
  insist, is_open, notice, observe, open_station, order, saved_traverse, store_traverse,
  three_stations, ticked,
}
import ./walks { traverse_of, walk }

with test_tabs

test "a double click on Insert station says what it cleared, and both insertions can be undone" {
  tab = three_stations()
  open_station(tab, 2)
  tab.double_click("Insert station")
  expect order(tab) == "1 5 4 2 3"
  expect tab.is_visible(
    "Station 5 inserted before station 4. After an earlier insertion, station 2's position is now Not known"
  )
  tab.click("Undo")
  expect order(tab) == "1 4 2 3" and is_open(tab, 4)
  expect tab.is_visible("Station 4 inserted before station 2, whose position is now Not known")
  tab.click("Undo")
  expect order(tab) == "1 2 3" and is_open(tab, 2) and ticked(tab) == ["Fresh", "Directly below"]
  expect tab.texts(css("#advice :is(.eyebrow, h2)"))
    == ["One unit fits, by position", "Lantern Shale"]
  expect notice(tab) == ""
}

test "the notice lists every position that the earlier insertions cleared" {
  tab = open_tab("/")
  for _ in 0..3 { steps.add_station(tab, "Same unit", []) }
  for number in [2, 1, 4, 3] {
    open_station(tab, number)
    tab.click("Insert station")
  }

  tab.click("Remove station")
  expect tab.is_visible(
    "Station 8 removed. After earlier insertions, station 2's, station 4's and station 3's positions are now Not known"
  )
}

test "an observation ends the offer of the removal before" {
  tab = three_stations()
  tab.click("Remove station")
  wait(3s)
  tab.click("Remove station")
  expect order(tab) == "1"
  tab.click("Undo")
  expect order(tab) == "1 2" and is_open(tab, 2)
  expect tab.is_visible("Station 3 removed") and tab.is_visible("Undo")
  observe(tab, [:gray])
  expect not tab.is_visible("Undo") and ticked(tab) == ["Fresh", "Directly below", "Gray"]
}

test "Undo doesn't erase what another tab noted while this one was frozen" {
  tab = three_stations()
  tab.click("Remove station")
  var noted = saved_traverse(tab)
  for number in [1, 2] { noted.set_label(number, "Ford") }
  store_traverse(tab, noted, is_heard: false)
  tab.click("Undo")
  expect saved_traverse(tab) == noted and tab.value("Label") == "Ford"
  expect not tab.is_visible("Undo")
}

// Presses one of the four buttons, if it's there to press, and gives its label.
fn press_any(tab: BrowserTab, edit dice: random.Rng) -> Text {
  var buttons: List<Text> = ["Insert station", "Insert station", "New traverse"]
  if tab.is_enabled("Remove station") { buttons.push("Remove station") }
  if tab.is_visible("Start over") { buttons.push("Start over") }
  button = buttons[dice.below(buttons.size)]
  insist(tab, button)
  button
}

// A press that she should be able to undo, and the station whose position it cleared by inserting.
data Owed { before: Traverse, cleared: Int? }

test "Undo goes back through any run of presses, and tells of each position that one cleared" {
  set_time_limit(120s)
  seed = u32(each(0..8))
  var dice = random.new(seed), owed = List<Owed>()
  tab = open_tab("/")
  store_traverse(tab, traverse_of(walk(seed, 5)))
  for turn in 0..24 {
    // Each offer has ten seconds of its own, and outlasts a look at another station.
    stations = saved_traverse(tab).stations
    open_station(tab, stations[dice.below(stations.size)].number)
    before = saved_traverse(tab)
    if turn < 12 and dice.below(4) > 0 {
      is_insertion = press_any(tab, edit dice) == "Insert station"
      was_open = before.open_station()
      cleared = if is_insertion and was_open.position != :unknown {
        some(was_open.number)
      } else {
        none
      }

      if saved_traverse(tab) == before { continue }
      owed.push(Owed { before, cleared })
    } else if owed.pop() is some(newest) {
      tab.click("Undo")
      expect saved_traverse(tab) == newest.before
    } else if turn >= 12 {
      break
    }

    wait(9s)
    expect tab.is_visible("Undo") == not owed.is_empty()
    cleared_numbers = owed.filter_map(press => press.cleared)
    expect notice(tab).contains("now Not known") == not cleared_numbers.is_empty()
    for number in cleared_numbers {
      expect notice(tab).contains("station {number}'s")
        or notice(tab).contains("station {number}, whose position")
    }
  }

  expect owed.is_empty()
}

type Ending =
  | observation
  | label
  | next_station
  | dismissal
  | delay
  | reload
  | other_tab_notes
  | other_tab_opens
  | missed_change

test "whatever ends the offer ends it for every press, and a later press doesn't bring them back" {
  set_time_limit(120s)
  ending = each(Ending.all)
  tab = three_stations()
  for button in ["Start over", "Insert station", "Remove station"] { tab.click(button) }
  tab.click("Undo")
  match ending {
    :observation => observe(tab, [:gray])
    :label => tab.type("Label", "Ford")
    :next_station => tab.click("Next station")
    :dismissal => tab.click("Dismiss")
    :delay => {
      tab.hover("Label")  // A notice stays while the pointer is on it.
      wait(11s)
    }
    :reload => tab.reload()
    :other_tab_notes => observe(open_tab("/"), [:gray])
    :other_tab_opens => open_station(open_tab("/"), 1)
    :missed_change => {
      var changed = saved_traverse(tab)
      changed.set_label(1, "Ford")
      store_traverse(tab, changed, is_heard: false)
    }
  }

  expect tab.is_visible("Undo") == (ending == :missed_change)
  kept = saved_traverse(tab)
  tab.click("Insert station")
  tab.click("Undo")
  expect saved_traverse(tab) == kept and not tab.is_visible("Undo")
}

test "Start over in practice is among the presses, but leaving practice isn't" {
  has_started_over = each(false, true)
  tab = three_stations()
  tab.click("Try a practice outcrop")
  observe(tab, [:red])
  if has_started_over { tab.click("Start over") }
  tab.click("End practice")
  tab.click("Remove station")
  tab.click("Undo")
  expect order(tab) == "1 2 3" and tab.is_visible("Undo") == has_started_over
  if has_started_over {
    tab.click("Undo")
    expect tab.is_visible("End practice") and ticked(tab) == ["Fresh", "Red"]
  }
}

test "Undo doesn't erase practice notes that another tab made while this one was frozen" {
  tab = open_tab("/")
  tab.click("Try a practice outcrop")
  observe(tab, [:red])
  tab.click("Start over")
  tab.store(:local, "practice-notes", `{"readings":["gray"],"surface":"fresh"}`, is_heard: false)
  tab.click("Undo")
  expect ticked(tab) == ["Fresh", "Gray"]
}
