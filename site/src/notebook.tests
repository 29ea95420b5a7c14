// Runs of presses, none of which may cost her any observations.
import random
import test_tabs { BrowserTab, open_tab, wait }
import ./rules/field_tests { Reading }
import ./steps { observe, pick, saved_traverse, ticked }

with test_tabs

const clearings: List<Text> = [
  "Start over",
  "Try a practice outcrop",
  "Another practice outcrop",
  "End practice",
]

fn press_if_shown(tab: BrowserTab, button: Str) {
  if tab.is_visible(button) { tab.click(button) }
}

// What's ticked, and which practice outcrop it's about, if any.
fn work(tab: BrowserTab) -> (List<Text>, Text?) {
  (ticked(tab), if tab.is_visible("End practice") { tab.stored(:local, "practice") } else { none })
}

test "whatever buttons clear her observations, Undo brings them back with their outcrop" {
  is_practice = each(false, true)
  tab = open_tab("/")
  if is_practice { tab.click("Try a practice outcrop") }
  observe(tab, [:pebbly])
  before = work(tab)
  for _ in 0..each(1..=4) {
    offered = clearings.filter(button => tab.is_visible(button))
    tab.click(offered[each(0..offered.size)])
  }

  if is_practice or tab.is_visible("Undo") {
    tab.click("Undo")
  } else {
    // Practice only sets her own aside, so there's nothing to undo.
    press_if_shown(tab, "End practice")
  }

  expect work(tab) == before
}

type Step = note | weather | clear | undo | linger | reload | change_tabs

// A few long runs cost far less than the 200 that a parameter would get.
test "nothing that she does in practice changes her own observations" {
  set_time_limit(120s)
  var dice = random.new(each(0..8))
  tabs = [open_tab("/"), open_tab("/")]
  var current = 0
  steps.add_station(tabs[current], "Same unit", [:gray, :hard])
  saved = saved_traverse(tabs[current])
  tabs[current].click("Try a practice outcrop")
  for _ in 0..25 {
    tab = tabs[current]
    match Step.all[dice.below(Step.all.size)] {
      :note => observe(tab, dice.sample(Reading.all, 1))
      :weather => pick(tab, "surface", "Weathered")
      :clear => press_if_shown(tab, clearings[dice.below(clearings.size)])
      :undo => press_if_shown(tab, "Undo")
      :linger => wait(11s)
      :reload => tab.reload()
      :change_tabs => current = 1 - current
    }

    press_if_shown(tab, "Try a practice outcrop")
  }

  tabs[current].click("End practice")
  for tab in tabs {
    expect ticked(tab) == ["Fresh", "Same unit", "Gray", "Scratches steel"]
  }

  expect saved_traverse(tabs[current]) == saved
}
