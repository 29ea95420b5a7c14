// A browser that's killed may lose its latest saves to the :local area, but none to :unsent.
import test_tabs { BrowserTab, css, open_blank_tab, open_tab }
import ./steps { insist, observe, open_station, order, pick, read_log, three_stations, ticked }

with test_tabs

fn on_disk(tab: BrowserTab) -> Map<Text, Text?> {
  Map.of(tab.stored_keys(:local), key => (key, tab.stored(:local, key)))
}

// Gives the tab that she opens afterward.
fn kill(tab: BrowserTab, written: Map<Text, Text?>) -> BrowserTab {
  for key in tab.stored_keys(:local) { tab.store(:local, key, none, is_heard: false) }
  for key, text in written { tab.store(:local, key, text, is_heard: false) }
  tab.close()
  open_tab("/")
}

// The open station, and the whole log.
fn work(tab: BrowserTab) -> List<Text> { tab.texts(css("#stations h2")) + read_log(tab) }

type Change = reading | surface | position | label | withdrawal | opening | undo | button(Text)

test "every kind of change outlasts a killed browser, in each tab and through a second crash" {
  set_time_limit(120s)
  change: Change = each(
    :reading,
    :surface,
    :position,
    :label,
    :withdrawal,
    :opening,
    :undo,
    :button("Next station"),
    :button("Insert station"),
    :button("Remove station"),
    :button("Start over"),
    :button("New traverse"),
  )
  tab = three_stations()
  if change == :withdrawal { observe(tab, [:pebbly]) }
  if change == :undo { tab.click("Remove station") }
  (written, before) = (on_disk(tab), work(tab))
  match change {
    :reading => observe(tab, [:platy])
    :surface => pick(tab, "surface", "Weathered")
    :position => pick(tab, "position", "Somewhere above")
    :label => tab.type("Label", "Ford")
    :withdrawal => tab.click(css(".recheck button", showing: "Pebbly"))
    :opening => open_station(tab, 1)
    :undo => tab.click("Undo")
    :button(label) => insist(tab, label)
  }

  after = work(tab)
  expect after != before
  reopened = kill(kill(tab, written), written)
  expect work(reopened) == after and work(open_tab("/")) == after
}

test "the first changes to what an earlier version saved outlast a killed browser" {
  tab = open_blank_tab()
  notes = `{"readings":["gray"],"surface":"fresh"}`
  if each(false, true) {
    tab.store(:local, "notes", notes)
  } else {
    tab.store(
      :local,
      "traverse",
      `{"stations":[{"number":1,"notes":` + notes + `}],"open_index":0}`,
    )
  }

  tab.visit("/")
  written = on_disk(tab)
  observe(tab, [:platy])
  expect ticked(kill(tab, written)) == ["Fresh", "Gray", "Platy"]
}

test "a tab that still runs an earlier version shares the traverse, and its changes are kept" {
  tab = three_stations()
  saved = tab.stored(:local, "traverse") else panic("an earlier version looks for it there")
  tab.close()
  earlier = open_blank_tab()
  earlier.store(:local, "traverse", saved.replace(`"number":3`, `"number":7`))
  expect order(open_tab("/")) == "1 2 7"
}

test "a press in the moment before a crash's losses come back doesn't replace them" {
  tab = three_stations()
  (written, stale) = (on_disk(tab), tab.stored(:unsent, "spare"))
  tab.click("Next station")
  latest = tab.stored(:unsent, "spare")
  tab.store(:unsent, "spare", stale)
  reopened = kill(tab, written)
  for _ in 0..each(0..3) { reopened.click("Insert station") }
  reopened.store(:unsent, "spare", latest)
  expect order(reopened) == "1 2 3 4" and not reopened.is_visible("Undo")
}
