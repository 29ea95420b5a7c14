// The question that New traverse asks.
import test_tabs { BrowserTab, css, open_tab, wait }
import ../steps { is_open, observe, order, pick, saved_traverse, store_traverse, three_stations }

with test_tabs

fn question(tab: BrowserTab) -> Text { tab.texts(css("dialog")).join("") }

test "New traverse asks first, and declining changes nothing" {
  tab = three_stations()
  saved = saved_traverse(tab)
  tab.click("New traverse")
  expect order(tab) == "1 2 3" and question(tab).contains("3 stations would go")
  wait(1m)
  if each(false, true) { tab.press("escape") } else { tab.click("Cancel") }
  expect question(tab) == "" and saved_traverse(tab) == saved
  expect is_open(tab, 3) and tab.is_focused("New traverse") and not tab.is_visible("Undo")
}

test "it asks unless the traverse is just an empty station 1" {
  tab = open_tab("/")
  tab.click("New traverse")
  expect question(tab) == "" and not tab.is_visible("Undo")
  match each(0..4) {
    0 => observe(tab, [:gray])
    1 => pick(tab, "surface", "Weathered")
    2 => tab.type("Label", "Ford")
    else => {
      tab.click("Insert station")
      steps.open_station(tab, 1)
      tab.click("Remove station")
    }
  }

  expect question(tab) == ""
  tab.click("New traverse")
  expect question(tab).contains("1 station would go")
}

test "the question follows another tab's changes, and goes once there's nothing to clear" {
  (tab, other) = (three_stations(), open_tab("/"))
  tab.click("New traverse")
  other.click("Next station")
  expect question(tab).contains("4 stations would go")
  if each(false, true) {
    steps.insist(other, "New traverse")
  } else {
    other.click("Try a practice outcrop")
  }

  expect question(tab) == ""
}

test "no one press of any button takes more than one station" {
  set_time_limit(120s)
  tab = three_stations()
  saved = saved_traverse(tab)
  for button in tab.texts(css("button")) {
    tab.click(css("button", text: button))
    tab.store(:local, "practice", none)
    tab.visit("/")
    expect order(tab).starts_with("1 2")
    store_traverse(tab, saved)
  }
}
