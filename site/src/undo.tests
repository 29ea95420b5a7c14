// Undo: what it takes back, what its notice says, and what ends its offer.
import random
import test_tabs { BrowserTab, css, open_tab, wait }
import ./district/catalog
import ./model { Stop }
import ./rules/samples { codes }
import ./rules/traverse { Traverse }
import ./steps {
  add_station, advice_heading, at_the_red_crag, clearings, insist, is_open, lies_against, listed,
  notice, observe, open_station, open_with, order, pick, press_if_shown, read_log, saved_traverse,
  shown, shown_names, store_traverse, three_stations, ticked,
}
import ./walks { traverse_of, walk }

with test_tabs

// One press.

test "Undo brings back a station that a double click removed, and opens it" {
  tab = open_tab("/")
  for _ in 0..3 { tab.click("Next station") }
  open_station(tab, 3)
  observe(tab, [:red])
  tab.double_click("Remove station")
  tab.click("Undo")
  expect listed(tab).size == 4 and is_open(tab, 3) and ticked(tab) == ["Fresh", "Red"]
}

test "Undo of a removal brings back both of the station's positions" {
  tab = open_tab("/")
  observe(tab, [:coarse, :brisk_fizz])
  add_station(tab, "Somewhere above", [:platy])
  add_station(tab, "Somewhere above", [:black, :plants])
  open_station(tab, 2)
  tab.click("Remove station")
  open_station(tab, 3)
  tab.click("Undo")
  expect ticked(tab) == ["Fresh", "Somewhere above", "Platy"]
  open_station(tab, 3)
  expect ticked(tab) == ["Fresh", "Somewhere above", "Black", "Plants"]
}

test "Undo goes back to the station that was cleared, and not to the one that's open" {
  tab = open_tab("/")
  observe(tab, [:gray])
  add_station(tab, "Not known", [:red])
  tab.click("Start over")
  open_station(tab, 1)
  tab.click("Undo")
  expect is_open(tab, 2) and ticked(tab) == ["Fresh", "Red"]
  open_station(tab, 1)
  expect ticked(tab) == ["Fresh", "Gray"]
}

test "starting over clears the notes but not the kit, and can be undone" {
  tab = open_tab("/")
  observe(tab, [:gray, :hard])
  pick(tab, "surface", "Weathered")
  tab.click("Magnet")
  tab.click("Start over")
  expect ticked(tab) == ["Fresh"] and shown(tab).size == 24 and not tab.is_checked("Magnet")
  tab.click("Undo")
  expect ticked(tab) == ["Weathered", "Gray", "Scratches steel"]
}

test "New traverse can be undone, even after a second press" {
  tab = open_tab("/")
  tab.type("Label", "Ford")
  tab.click("Next station")
  for _ in 0..2 { insist(tab, "New traverse") }
  expect listed(tab) == ["Station 1"] and tab.value("Label") == ""
  tab.click("Undo")
  expect listed(tab) == ["Station 1 · Ford", "Station 2"] and is_open(tab, 2)
}

test "wherever a station is inserted, Undo leaves the traverse exactly as it was" {
  seed = each(0..8)
  var traverse = traverse_of(walk(u32(seed), 4), open: seed % 4 + 1)
  traverse.set_label(seed % 4 + 1, "Ford")
  tab = open_tab("/")
  store_traverse(tab, traverse)
  tab.click("Insert station")
  expect is_open(tab, 5)
  tab.click("Undo")
  expect saved_traverse(tab) == traverse
}

test "Undo brings back the position that an insertion cleared" {
  tab = open_tab("/")
  observe(tab, [:coarse, :buff])
  add_station(tab, "Directly below", [:platy])
  tab.click("Insert station")
  open_station(tab, 2)
  tab.click("Undo")
  expect ticked(tab) == ["Fresh", "Directly below", "Platy"] and lies_against(tab, 1)
  expect shown_names(tab) == ["Lantern Shale"]
}

test "the other stations keep their positions, and Undo lasts through a look at the log" {
  tab = open_tab("/")
  observe(tab, [:coarse, :buff])
  add_station(tab, "Directly below", [])
  add_station(tab, "Not known", [:black, :plants])
  add_station(tab, "Same unit", [])
  open_station(tab, 3)
  saved = saved_traverse(tab)
  tab.click("Insert station")
  expect read_log(tab) == [
    "Station 1 | First station | Fresh | Color: buff Grain size: coarse | Quernby Grit",
    "Station 2 | Directly below station 1 | Fresh | Nothing noted | Lantern Shale by position",
    "Station 5 | Not known | Fresh | Nothing noted | 24 units: {codes(catalog.units).join(", ")}",
    "Station 3 | Not known | Fresh | Color: black Fossils: plants | Sootwell Coal",
    "Station 4 | Same unit as station 3 | Fresh | Nothing noted | Sootwell Coal by position",
  ]

  tab.click("Undo")
  expect order(tab) == "1 2 3 4" and is_open(tab, 3) and saved_traverse(tab) == saved
}

test "Undo brings a position back, until she notes another" {
  tab = open_tab("/")
  add_station(tab, "Same unit", [])
  tab.click("Start over")
  tab.click("Undo")
  expect ticked(tab) == ["Fresh", "Same unit"]
  tab.click("Start over")
  pick(tab, "position", "Directly above")
  expect not tab.is_visible("Undo")
}

test "the keyboard inserts a station and undoes that, and keeps its place" {
  tab = open_tab("/")
  tab.press_in("Next station", "tab")
  tab.press("enter")
  expect order(tab) == "2 1" and tab.is_focused("Insert station")
  tab.press("f8")
  tab.press("enter")
  expect order(tab) == "1" and tab.is_focused("Insert station")
}

// Several presses in a row.

test "a double click on Insert station says what it cleared, and both insertions can be undone" {
  tab = three_stations()
  open_station(tab, 2)
  tab.double_click("Insert station")
  expect order(tab) == "1 5 4 2 3"
  expect tab.is_visible(
    "Station 5 inserted before station 4. After an earlier insertion, station 2's position is now Not known"
  )
  tab.click("Undo")
  expect order(tab) == "1 4 2 3" and is_open(tab, 4)
  expect tab.is_visible("Station 4 inserted before station 2, whose position is now Not known")
  tab.click("Undo")
  expect order(tab) == "1 2 3" and is_open(tab, 2) and ticked(tab) == ["Fresh", "Directly below"]
  expect tab.texts(css("#advice :is(.eyebrow, h2)"))
    == ["One unit fits, by position", "Lantern Shale"]
  expect notice(tab) == ""
}

test "the notice lists every position that the earlier insertions cleared" {
  tab = open_tab("/")
  for _ in 0..3 { add_station(tab, "Same unit", []) }
  for number in [2, 1, 4, 3] {
    open_station(tab, number)
    tab.click("Insert station")
  }

  tab.click("Remove station")
  expect tab.is_visible(
    "Station 8 removed. After earlier insertions, station 2's, station 4's and station 3's positions are now Not known"
  )
}

test "removing an inserted station leaves the position cleared, until both presses are undone" {
  tab = three_stations()
  open_station(tab, 2)
  tab.click("Insert station")
  tab.click("Remove station")
  expect order(tab) == "1 2 3" and is_open(tab, 1)
  expect tab.is_visible(
    "Station 4 removed. After an earlier insertion, station 2's position is now Not known"
  )
  open_station(tab, 2)
  expect shown(tab).size == 24
  tab.click("Undo")
  expect order(tab) == "1 4 2 3" and is_open(tab, 4)
  tab.click("Undo")
  expect order(tab) == "1 2 3" and is_open(tab, 2)
  expect tab.is_visible("One unit fits, by position") and advice_heading(tab) == "Lantern Shale"
}

test "accepting clears the traverse, which can be undone even after an insertion" {
  tab = three_stations()
  tab.click("New traverse")
  tab.click("Clear the traverse")
  tab.click("Insert station")
  expect order(tab) == "2 1"
  tab.click("Undo")
  expect order(tab) == "1" and ticked(tab) == ["Fresh"]
  tab.click("Undo")
  expect order(tab) == "1 2 3" and is_open(tab, 3)
  expect advice_heading(tab) == "Sootwell Coal" and not tab.is_visible("Undo")
}

// Presses one of the four buttons, if it's there to press, and gives its label.
fn press_any(tab: BrowserTab, edit dice: random.Rng) -> Text {
  var buttons: List<Text> = ["Insert station", "Insert station", "New traverse"]
  if tab.is_enabled("Remove station") { buttons.push("Remove station") }
  if tab.is_visible("Start over") { buttons.push("Start over") }
  button = buttons[dice.below(buttons.size)]
  insist(tab, button)
  button
}

// A press that she should be able to undo, and the station whose position it cleared by inserting.
data Owed { before: Traverse, cleared: Int? }

test "Undo goes back through any run of presses, and tells of each position that one cleared" {
  set_time_limit(120s)
  seed = u32(each(0..8))
  var dice = random.new(seed), owed = List<Owed>()
  tab = open_tab("/")
  store_traverse(tab, traverse_of(walk(seed, 5)))
  for turn in 0..24 {
    // Each offer has ten seconds of its own, and outlasts a look at another station.
    stations = saved_traverse(tab).stations
    open_station(tab, stations[dice.below(stations.size)].number)
    before = saved_traverse(tab)
    if turn < 12 and dice.below(4) > 0 {
      is_insertion = press_any(tab, edit dice) == "Insert station"
      was_open = before.open_station()
      cleared = if is_insertion and was_open.position != :unknown {
        some(was_open.number)
      } else {
        none
      }

      if saved_traverse(tab) == before { continue }
      owed.push(Owed { before, cleared })
    } else if owed.pop() is some(newest) {
      tab.click("Undo")
      expect saved_traverse(tab) == newest.before
    } else if turn >= 12 {
      break
    }

    wait(9s)
    expect tab.is_visible("Undo") == not owed.is_empty()
    cleared_numbers = owed.filter_map(press => press.cleared)
    expect notice(tab).contains("now Not known") == not cleared_numbers.is_empty()
    for number in cleared_numbers {
      expect notice(tab).contains("station {number}'s")
        or notice(tab).contains("station {number}, whose position")
    }
  }

  expect owed.is_empty()
}

// What ends the offer.

test "an observation ends the offer of the removal before" {
  tab = three_stations()
  tab.click("Remove station")
  wait(3s)
  tab.click("Remove station")
  expect order(tab) == "1"
  tab.click("Undo")
  expect order(tab) == "1 2" and is_open(tab, 2)
  expect tab.is_visible("Station 3 removed") and tab.is_visible("Undo")
  observe(tab, [:gray])
  expect not tab.is_visible("Undo") and ticked(tab) == ["Fresh", "Directly below", "Gray"]
}

test "an observation ends the offer of an insertion" {
  tab = open_tab("/")
  tab.click("Insert station")
  expect tab.is_visible("Undo")
  observe(tab, [:coarse, :buff])
  expect not tab.is_visible("Undo")
}

test "Next station ends the offer of a removal, and takes the removed station's number" {
  tab = three_stations()
  tab.click("Remove station")
  expect tab.is_visible("Undo")
  tab.click("Next station")
  expect is_open(tab, 3) and shown(tab).size == 24 and not tab.is_visible("Undo")
  tab.type("Label", "   ")
  expect listed(tab) == ["Station 1", "Station 2", "Station 3"]
}

test "a Withdraw button ends the offer" {
  tab = three_stations()
  observe(tab, [:pebbly])
  expect shown(tab).is_empty()
  tab.click("Insert station")
  open_station(tab, 3)
  expect tab.is_visible("Undo")
  tab.click("Withdraw “Pebbly” (1)")
  expect is_open(tab, 3) and advice_heading(tab) == "Sootwell Coal" and order(tab) == "1 2 4 3"
  expect notice(tab) == "" and not tab.is_visible("Undo")
}

test "Undo goes away once it would erase a new observation, from this tab or another" {
  (tab, other) = (open_tab("/"), open_tab("/"))
  observe(tab, [:gray])
  tab.click("Start over")
  expect tab.is_visible("Undo")
  observe(tab, [:red])
  expect not tab.is_visible("Undo")
  tab.click("Start over")
  observe(other, [:green])
  expect not tab.is_visible("Undo") and ticked(tab) == ["Fresh", "Green"]
}

test "Undo goes away once it would erase a new station or label, from this tab or another" {
  tabs = [open_tab("/"), open_tab("/")]
  tabs[0].click("Next station")
  insist(tabs[0], each("Insert station", "Remove station", "New traverse"))
  expect tabs[0].is_visible("Undo")
  writer = tabs[each(0, 1)]
  if each(false, true) { writer.click("Next station") } else { writer.type("Label", "Ford") }
  expect not tabs[0].is_visible("Undo")
}

type Ending =
  | observation
  | label
  | next_station
  | dismissal
  | delay
  | reload
  | other_tab_notes
  | other_tab_opens
  | missed_change

test "whatever ends the offer ends it for every press, and a later press doesn't bring them back" {
  set_time_limit(120s)
  ending = each(Ending.all)
  tab = three_stations()
  for button in ["Start over", "Insert station", "Remove station"] { tab.click(button) }
  tab.click("Undo")
  match ending {
    :observation => observe(tab, [:gray])
    :label => tab.type("Label", "Ford")
    :next_station => tab.click("Next station")
    :dismissal => tab.click("Dismiss")
    :delay => {
      tab.hover("Label")  // A notice stays while the pointer is on it.
      wait(11s)
    }
    :reload => tab.reload()
    :other_tab_notes => observe(open_tab("/"), [:gray])
    :other_tab_opens => open_station(open_tab("/"), 1)
    :missed_change => {
      var changed = saved_traverse(tab)
      changed.set_label(1, "Ford")
      store_traverse(tab, changed, is_heard: false)
    }
  }

  expect tab.is_visible("Undo") == (ending == :missed_change)
  kept = saved_traverse(tab)
  tab.click("Insert station")
  tab.click("Undo")
  expect saved_traverse(tab) == kept and not tab.is_visible("Undo")
}

test "declining leaves an earlier offer of Undo standing" {
  tab = three_stations()
  tab.click("Remove station")
  tab.click("New traverse")
  tab.press("escape")
  tab.click("Undo")
  expect order(tab) == "1 2 3"
}

test "a station that's refused leaves the offer standing" {
  set_time_limit(120s)
  tab = open_with(traverse_of(List.filled_by(99, at => Stop { number: at + 1 }), open: 50))
  tab.click("Insert station")
  tab.click(each("Insert station", "Next station"))
  tab.click("Undo")
  expect order(tab).contains(" 49 50 ") and is_open(tab, 50)
}

// Other tabs.

test "two tabs that both insert get different numbers, and neither can undo the other's" {
  (first, second) = (open_tab("/"), open_tab("/"))
  first.click("Insert station")
  second.click("Insert station")
  expect order(first) == "3 2 1" and not first.is_visible("Undo")
  second.click("Undo")
  expect order(first) == "2 1" and is_open(first, 2)
}

test "Undo doesn't erase what another tab noted while this one was frozen" {
  tab = three_stations()
  tab.click("Remove station")
  var noted = saved_traverse(tab)
  for number in [1, 2] { noted.set_label(number, "Ford") }
  store_traverse(tab, noted, is_heard: false)
  tab.click("Undo")
  expect saved_traverse(tab) == noted and tab.value("Label") == "Ford"
  expect not tab.is_visible("Undo")
}

test "Undo goes away once it would end another tab's practice" {
  (tab, other) = (open_tab("/"), open_tab("/"))
  observe(tab, [:gray])
  tab.click("Start over")
  expect tab.is_visible("Undo")
  other.click("Try a practice outcrop")
  expect not tab.is_visible("Undo") and tab.count(css("#practice")) == 1
}

test "Undo says why it does nothing, if this tab didn't hear of another's label" {
  tab = three_stations()
  tab.click("Remove station")
  var labeled = saved_traverse(tab)
  labeled.set_label(1, "Ford")
  store_traverse(tab, labeled, is_heard: false)
  tab.click("Undo")
  expect tab.is_visible("Nothing was undone, since another tab has noted something.")
  expect listed(tab) == ["Station 1 · Ford", "Station 2"]
}

test "Undo doesn't erase practice notes that another tab made while this one was frozen" {
  tab = open_tab("/")
  tab.click("Try a practice outcrop")
  observe(tab, [:red])
  tab.click("Start over")
  tab.store(:local, "practice-notes", `{"readings":["gray"],"surface":"fresh"}`, is_heard: false)
  tab.click("Undo")
  expect ticked(tab) == ["Fresh", "Gray"]
}

// Practice.

// What's ticked, and which practice outcrop it's about, if any.
fn ticks_and_outcrop(tab: BrowserTab) -> (List<Text>, Text?) {
  (ticked(tab), if tab.is_visible("End practice") { tab.stored(:local, "practice") } else { none })
}

test "whatever buttons clear her observations, Undo brings them back with their outcrop" {
  is_practice = each(false, true)
  tab = open_tab("/")
  if is_practice { tab.click("Try a practice outcrop") }
  observe(tab, [:pebbly])
  before = ticks_and_outcrop(tab)
  for _ in 0..each(1..=4) {
    offered = clearings.filter(button => tab.is_visible(button))
    tab.click(offered[each(0..offered.size)])
  }

  if is_practice or tab.is_visible("Undo") {
    tab.click("Undo")
  } else {
    // Practice only sets her own aside, so there's nothing to undo.
    press_if_shown(tab, "End practice")
  }

  expect ticks_and_outcrop(tab) == before
}

test "a double click on Another practice outcrop can still be undone" {
  tab = at_the_red_crag()
  observe(tab, [:coarse, :blocky])
  tab.double_click("Another practice outcrop")
  expect tab.is_visible("Undo")
  tab.click("Undo")
  expect ticked(tab) == ["Fresh", "Coarse", "Blocky"]
  tab.click("Show the answer")
  expect tab.texts(css(".answer a")) == ["Brannock Graywacke"]
}

test "Start over in practice is among the presses, but leaving practice isn't" {
  has_started_over = each(false, true)
  tab = three_stations()
  tab.click("Try a practice outcrop")
  observe(tab, [:red])
  if has_started_over { tab.click("Start over") }
  tab.click("End practice")
  tab.click("Remove station")
  tab.click("Undo")
  expect order(tab) == "1 2 3" and tab.is_visible("Undo") == has_started_over
  if has_started_over {
    tab.click("Undo")
    expect tab.is_visible("End practice") and ticked(tab) == ["Fresh", "Red"]
  }
}

test "the offer outlasts a change of kit and the start of practice, which Undo then ends" {
  tab = three_stations()
  for button in ["Remove station", "Magnet", "Try a practice outcrop"] { tab.click(button) }
  expect tab.is_visible("Station 3 removed") and tab.is_visible("End practice")
  tab.click("Undo")
  expect not tab.is_visible("End practice") and not tab.is_checked("Magnet")
  expect is_open(tab, 3) and advice_heading(tab) == "Sootwell Coal"
}

test "Start over in practice drops out of the run with the rest, if the tab missed a change" {
  tab = three_stations()
  tab.click("Try a practice outcrop")
  observe(tab, [:red])
  for button in ["Start over", "End practice"] { tab.click(button) }
  if each(false, true) { tab.click("Remove station") }
  var labeled = saved_traverse(tab)
  labeled.set_label(1, "Ford")
  store_traverse(tab, labeled, is_heard: false)
  tab.click("Insert station")
  tab.click("Undo")
  expect saved_traverse(tab) == labeled and notice(tab) == ""
}

test "undoing cleared practice goes no further back, since she noted something there" {
  tab = three_stations()
  tab.click("Remove station")
  tab.click("Try a practice outcrop")
  observe(tab, [:red])
  tab.click(each("Start over", "End practice"))
  expect tab.is_visible("Practice observations cleared")
  tab.click("Undo")
  expect ticked(tab) == ["Fresh", "Red"] and notice(tab) == ""
  expect saved_traverse(tab).stations.size == 2
}
