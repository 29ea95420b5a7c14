import test_tabs { css, open_tab }
import ../steps { observe, pick, shown, ticked }

with test_tabs

test "each observation is listed, and can be withdrawn alone" {
  tab = open_tab("/")
  observe(tab, [:hard, :gray, :red])
  expect tab.texts(css(".note")) == ["Hardness: scratches steel", "Color: red"]
  tab.click("Withdraw Hardness: scratches steel")
  expect ticked(tab) == ["Fresh", "Red"]
}

test "only a weathered color is marked as ignored" {
  tab = open_tab("/")
  observe(tab, [:hard, :red])
  expect tab.count(css(".note.ignored")) == 0
  pick(tab, "surface", "Weathered")
  expect tab.texts(css(".note.ignored")) == ["Color: red"]
}

test "starting over clears the notes but not the kit, and can be undone" {
  tab = open_tab("/")
  observe(tab, [:gray, :hard])
  pick(tab, "surface", "Weathered")
  tab.click("Magnet")
  tab.click("Start over")
  expect ticked(tab) == ["Fresh"] and shown(tab).size == 24 and not tab.is_checked("Magnet")
  tab.click("Undo")
  expect ticked(tab) == ["Weathered", "Gray", "Scratches steel"]
}

test "Undo goes away once it would erase a new observation, from this tab or another" {
  (tab, other) = (open_tab("/"), open_tab("/"))
  observe(tab, [:gray])
  tab.click("Start over")
  expect tab.is_visible("Undo")
  observe(tab, [:red])
  expect not tab.is_visible("Undo")
  tab.click("Start over")
  observe(other, [:green])
  expect not tab.is_visible("Undo") and ticked(tab) == ["Fresh", "Green"]
}

test "Undo goes away once it would end another tab's practice" {
  (tab, other) = (open_tab("/"), open_tab("/"))
  observe(tab, [:gray])
  tab.click("Start over")
  expect tab.is_visible("Undo")
  other.click("Try a practice outcrop")
  expect not tab.is_visible("Undo") and tab.count(css("#practice")) == 1
}
