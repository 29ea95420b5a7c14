import test_tabs { BrowserTab, css, open_tab }
import ../steps { observe }

with test_tabs

fn go_back(tab: BrowserTab) { tab.press_in("Back to the register", "enter") }

test "after Back, the focus is on the link in the list, and Tab goes on from there" {
  tab = open_tab("/")
  expect not tab.is_focused(css("#advice"))
  tab.press_in("Dovecote Limestone", "enter")
  if each(false, true) { tab.back() } else { go_back(tab) }
  expect tab.is_focused(css(".candidate a", text: "Dovecote Limestone"))
  tab.press("tab")
  expect tab.is_focused(css(".candidate a", text: "Millbeck Cementstone"))
}

fn expect_return_to(tab: BrowserTab, link: Str) {
  tab.press_in(css(link), "enter")
  go_back(tab)
  expect tab.is_focused(css(link))
}

test "of a unit's several links, the focus returns to the one that she followed" {
  set_time_limit(120s)
  tab = open_tab("/")
  tab.store(:local, "practice", "7")
  tab.click("Show the answer")
  observe(tab, [:platy, :soft, :black, :no_fizz, :barren])
  tab.click("22 ruled out, and why")
  expect_return_to(tab, ".field-mark:last-child a")
  expect_return_to(tab, ".candidate:last-child a")
  observe(tab, [:graptolites])
  expect_return_to(tab, "#advice a.button")
  observe(tab, [:pebbly])
  expect_return_to(tab, ".recheck a")
  expect_return_to(tab, ".ruled-out:last-child a")
  expect_return_to(tab, ".answer a")
}

test "after going on from sheet to sheet, the focus returns to the link by which she left" {
  tab = open_tab("/")
  tab.resize(390, 700)
  tab.press_in("Dovecote Limestone", "enter")
  tab.press_in(css(".lookalike a"), "enter")
  go_back(tab)
  expect tab.is_focused("Dovecote Limestone")
  expect 0 <= tab.bounding_box("Dovecote Limestone").y < 700
}

test "the focus goes to the advice if the link has gone, or is now in a list that's shut" {
  (tab, other) = (open_tab("/"), open_tab("/"))
  observe(tab, [:conchoidal, :brisk_fizz])
  tab.press_in(css(each("#advice a", ".candidate a")), "enter")
  observe(other, [:no_fizz])
  go_back(tab)
  expect tab.is_focused(css("#advice"))
}

test "the focus goes to the advice if no link opened the sheet" {
  tab = open_tab("/?unit=Cd")
  go_back(tab)
  expect tab.is_focused(css("#advice"))
  expect_return_to(tab, ".candidate:first-child a")

  // The advice is out of sight in this window, and the section has to stay where she left it.
  tab.resize(1280, 250)
  tab.click(css(".band text", text: "Sg"))
  go_back(tab)
  expect tab.is_focused(css("#advice"))
  expect 0 <= tab.bounding_box(css(".band text", text: "Sg")).y < 250
}
