// Saving: what outlasts a reload or a crash, what tabs share, and what earlier versions left.
import test_tabs { BrowserTab, css, open_blank_tab, open_tab }
import ./steps {
  add_station, insist, is_open, listed, observe, open_station, order, pick, read_log, shown,
  three_stations, ticked,
}

with test_tabs

// Reloads and other tabs.

test "observations outlast a reload, and two tabs add to the same ones" {
  (first, second) = (open_tab("/"), open_tab("/"))
  observe(first, [:gray])
  observe(second, [:hard])
  first.reload()
  expect ticked(first) == ["Fresh", "Gray", "Scratches steel"]
  expect ticked(second) == ticked(first)
}

test "two tabs share the traverse and its open station" {
  (first, second) = (open_tab("/"), open_tab("/"))
  first.click("Next station")
  observe(second, [:red])
  expect is_open(second, 2) and ticked(first) == ["Fresh", "Red"]
  open_station(second, 1)
  expect is_open(first, 1) and ticked(first) == ["Fresh"]
}

// Storage that's full, or can't be read.

fn trouble(tab: BrowserTab) -> Text { tab.texts(css(".register .alert")).join("") }

test "the page says so for as long as the traverse can't be saved, and goes on working" {
  tab = open_tab("/")
  tab.set_storage_full(true)
  observe(tab, [:gray])
  tab.click("Next station")
  expect trouble(tab).starts_with("The traverse couldn't be saved") and is_open(tab, 2)
  tab.set_storage_full(false)
  open_station(tab, 1)
  expect trouble(tab) == ""
  tab.reload()
  expect listed(tab).size == 2 and ticked(tab) == ["Fresh", "Gray"]
}

test "what's ticked and what's shown agree even when nothing can be saved" {
  tab = open_tab("/")
  tab.set_storage_full(true)
  observe(tab, [:pebbly, :hard])
  expect ticked(tab) == ["Fresh", "Pebbly", "Scratches steel"]
  expect shown(tab) == ["Cg", "Dc"]
}

test "practice and her own observations stay apart even when nothing can be saved" {
  tab = open_tab("/")
  observe(tab, [:gray])
  tab.set_storage_full(true)
  tab.click("Try a practice outcrop")
  observe(tab, [:red, :hard])
  tab.click("End practice")
  tab.click("Undo")
  expect ticked(tab) == ["Fresh", "Red", "Scratches steel"]
  tab.click("End practice")
  expect ticked(tab) == ["Fresh", "Gray"]
}

test "the page says so if what's saved can't be read, and doesn't pass off older notes as hers" {
  tab = open_blank_tab()
  tab.store(:local, "notes", `{"readings":["gray"],"surface":"fresh"}`)
  (key, kept_as) = each(("traverse", "traverse.unread"), ("notes", "notes"))
  tab.store(:local, key, `{"stations":[`)
  tab.visit("/")
  expect trouble(tab).contains("can't be read") and ticked(tab) == ["Fresh"]
  observe(tab, [:red])
  expect trouble(tab) == "" and ticked(tab) == ["Fresh", "Red"]
  expect tab.stored(:local, kept_as) == `{"stations":[`
}

test "the log says so too if the traverse can't be saved" {
  tab = three_stations()
  tab.set_storage_full(true)
  tab.click("Next station")
  tab.click("Traverse log")
  expect read_log(tab).size == 4
  expect tab.has_text(css("article .alert"), "The traverse couldn't be saved in this browser")
}

test "the log says so too if what's saved can't be read" {
  tab = open_blank_tab()
  tab.store(:local, "traverse", `{"stations":[`)
  tab.visit("/?page=log")
  expect tab.texts(css("article .alert"))
    == ["The traverse that was saved in this browser can't be read, so this is a new one."]
  rows = read_log(tab)
  expect rows.size == 1
  expect rows[0].starts_with("Station 1 | First station | Fresh | Nothing noted | 24 units")
}

test "saved notes with two readings for one test are set aside" {
  tab = open_tab("/")
  tab.store(:local, "notes", `{"readings":["gray","hard"],"surface":"fresh"}`)
  expect ticked(tab) == ["Fresh", "Gray", "Scratches steel"]
  tab.store(:local, "notes", `{"readings":["gray","red"],"surface":"fresh"}`)
  tab.reload()
  expect ticked(tab) == ["Fresh"] and shown(tab).size == 24
}

// Earlier versions.

test "the notes that an earlier version saved are station 1, and practice changes no station" {
  tab = open_blank_tab()
  tab.store(:local, "notes", `{"readings":["gray","brisk_fizz"],"surface":"weathered"}`)
  tab.visit("/")
  expect is_open(tab, 1) and ticked(tab) == ["Weathered", "Gray", "Brisk fizz"]
  tab.type("Label", "Below the weir")
  add_station(tab, "Somewhere below", [])
  expect shown(tab).size == 21

  tab.click("Try a practice outcrop")
  expect tab.count(css("#stations, #facet-position")) == 0 and shown(tab).size == 24
  observe(tab, [:platy])
  tab.click("End practice")
  tab.reload()
  if each(false, true) {
    insist(tab, "New traverse")
    expect listed(tab) == ["Station 1"] and ticked(tab) == ["Fresh"]
    tab.click("Undo")
  }

  expect is_open(tab, 2) and ticked(tab) == ["Fresh", "Somewhere below"]
  open_station(tab, 1)
  expect ticked(tab) == ["Weathered", "Gray", "Brisk fizz"]
    and tab.value("Label") == "Below the weir"
}

// This is the text that the page saved before stations could be inserted.
const earlier_traverse = `{"stations":[`
  + `{"number":2,"label":"Below the weir","notes":{"readings":["coarse","buff"],"surface":"fresh"},"position":"unknown"},`
  + `{"number":4,"label":"","notes":{"readings":[],"surface":"weathered"},"position":"unknown"},`
  + `{"number":5,"label":"","notes":{"readings":["platy"],"surface":"fresh"},"position":"directly_below"}`
  + `],"open_index":1}`

test "a traverse that an earlier version saved opens as she left it" {
  tab = open_blank_tab()
  tab.store(:local, "traverse", earlier_traverse)
  tab.visit("/")
  expect trouble(tab) == "" and is_open(tab, 4) and ticked(tab) == ["Weathered"]
  expect listed(tab) == ["Station 2 · Below the weir", "Station 4", "Station 5"]
  open_station(tab, 2)
  expect ticked(tab) == ["Fresh", "Buff", "Coarse"]
  open_station(tab, 5)
  expect ticked(tab) == ["Fresh", "Directly below", "Platy"]
  open_station(tab, 4)
  expect tab.stored(:local, "traverse") == earlier_traverse
}

test "a tab that still runs an earlier version shares the traverse, and its changes are kept" {
  tab = three_stations()
  saved = tab.stored(:local, "traverse") else panic("an earlier version looks for it there")
  tab.close()
  earlier = open_blank_tab()
  earlier.store(:local, "traverse", saved.replace(`"number":3`, `"number":7`))
  expect order(open_tab("/")) == "1 2 7"
}

// Crashes. A killed browser may lose its latest saves to the :local area, but none to :unsent.

fn on_disk(tab: BrowserTab) -> Map<Text, Text?> {
  Map.of(tab.stored_keys(:local), key => (key, tab.stored(:local, key)))
}

// Gives the tab that she opens afterward.
fn kill(tab: BrowserTab, written: Map<Text, Text?>) -> BrowserTab {
  for key in tab.stored_keys(:local) { tab.store(:local, key, none, is_heard: false) }
  for key, text in written { tab.store(:local, key, text, is_heard: false) }
  tab.close()
  open_tab("/")
}

// The open station, and the whole log.
fn work(tab: BrowserTab) -> List<Text> { tab.texts(css("#stations h2")) + read_log(tab) }

type Change = reading | surface | position | label | withdrawal | opening | undo | button(Text)

test "every kind of change outlasts a killed browser, in each tab and through a second crash" {
  set_time_limit(120s)
  change: Change = each(
    :reading,
    :surface,
    :position,
    :label,
    :withdrawal,
    :opening,
    :undo,
    :button("Next station"),
    :button("Insert station"),
    :button("Remove station"),
    :button("Start over"),
    :button("New traverse"),
  )
  tab = three_stations()
  if change == :withdrawal { observe(tab, [:pebbly]) }
  if change == :undo { tab.click("Remove station") }
  (written, before) = (on_disk(tab), work(tab))
  match change {
    :reading => observe(tab, [:platy])
    :surface => pick(tab, "surface", "Weathered")
    :position => pick(tab, "position", "Somewhere above")
    :label => tab.type("Label", "Ford")
    :withdrawal => tab.click(css(".recheck button", showing: "Pebbly"))
    :opening => open_station(tab, 1)
    :undo => tab.click("Undo")
    :button(label) => insist(tab, label)
  }

  after = work(tab)
  expect after != before
  reopened = kill(kill(tab, written), written)
  expect work(reopened) == after and work(open_tab("/")) == after
}

test "the first changes to what an earlier version saved outlast a killed browser" {
  tab = open_blank_tab()
  notes = `{"readings":["gray"],"surface":"fresh"}`
  if each(false, true) {
    tab.store(:local, "notes", notes)
  } else {
    tab.store(
      :local,
      "traverse",
      `{"stations":[{"number":1,"notes":` + notes + `}],"open_index":0}`,
    )
  }

  tab.visit("/")
  written = on_disk(tab)
  observe(tab, [:platy])
  expect ticked(kill(tab, written)) == ["Fresh", "Gray", "Platy"]
}

test "a press in the moment before a crash's losses come back doesn't replace them" {
  tab = three_stations()
  (written, stale) = (on_disk(tab), tab.stored(:unsent, "spare"))
  tab.click("Next station")
  latest = tab.stored(:unsent, "spare")
  tab.store(:unsent, "spare", stale)
  reopened = kill(tab, written)
  for _ in 0..each(0..3) { reopened.click("Insert station") }
  reopened.store(:unsent, "spare", latest)
  expect order(reopened) == "1 2 3 4" and not reopened.is_visible("Undo")
}
