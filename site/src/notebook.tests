// Generated runs of presses, none of which may cost her any observations.
import test_tabs { BrowserTab, css, open_tab }
import ./steps { observe, pick, ticked }

with test_tabs

table Clearing | button: Str {
  start_over   | "Start over"
  begin        | "Try a practice outcrop"
  another      | "Another practice outcrop"
  end          | "End practice"
}

type Clearings = List<Clearing> where it.size <= 5

fn press_if_shown(tab: BrowserTab, button: Str) {
  if tab.is_visible(button) { tab.click(button) }
}

// What's ticked, and which practice outcrop it's about, if any.
fn work(tab: BrowserTab) -> (List<Text>, Text?) {
  (ticked(tab), if tab.is_visible("End practice") { tab.stored(:local, "practice") } else { none })
}

test "whatever buttons clear her observations, Undo brings them back with their outcrop" (
  is_practice: Bool,
  presses: Clearings,
) {
  tab = open_tab("/")
  if is_practice { tab.click("Try a practice outcrop") }
  observe(tab, [:pebbly])
  before = work(tab)
  for press in presses { press_if_shown(tab, press.button) }
  press_if_shown(tab, "Undo")
  expect work(tab) == before
}
