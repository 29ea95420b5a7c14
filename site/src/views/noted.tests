import test_tabs { css, open_tab }
import ../steps { observe, pick, ticked }

with test_tabs

test "each observation is listed, and can be withdrawn alone" {
  tab = open_tab("/")
  observe(tab, [:hard, :gray, :red])
  expect tab.texts(css(".note")) == ["Hardness: scratches steel", "Color: red"]
  tab.click("Withdraw Hardness: scratches steel")
  expect ticked(tab) == ["Fresh", "Red"]
}

test "only a weathered color is marked as ignored" {
  tab = open_tab("/")
  observe(tab, [:hard, :red])
  expect tab.count(css(".note.ignored")) == 0
  pick(tab, "surface", "Weathered")
  expect tab.texts(css(".note.ignored")) == ["Color: red"]
}
