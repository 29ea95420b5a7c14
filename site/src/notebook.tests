// Generated runs of presses, none of which may cost her any observations.
import test_tabs { BrowserTab, open_tab, wait }
import ./rules/field_tests { Reading }
import ./steps { observe, pick, ticked }

with test_tabs

table Clearing | button: Str {
  start_over   | "Start over"
  begin        | "Try a practice outcrop"
  another      | "Another practice outcrop"
  end          | "End practice"
}

type Clearings = List<Clearing> where it.size <= 5

fn press_if_shown(tab: BrowserTab, button: Str) {
  if tab.is_visible(button) { tab.click(button) }
}

// What's ticked, and which practice outcrop it's about, if any.
fn work(tab: BrowserTab) -> (List<Text>, Text?) {
  (ticked(tab), if tab.is_visible("End practice") { tab.stored(:local, "practice") } else { none })
}

test "whatever buttons clear her observations, Undo brings them back with their outcrop" (
  is_practice: Bool,
  presses: Clearings,
) {
  tab = open_tab("/")
  if is_practice { tab.click("Try a practice outcrop") }
  observe(tab, [:pebbly])
  before = work(tab)
  for press in presses { press_if_shown(tab, press.button) }
  is_undone = tab.is_visible("Undo")
  press_if_shown(tab, "Undo")

  // Beginning practice only sets her own aside, so there's nothing for Undo to do.
  if not is_practice and not is_undone { press_if_shown(tab, "End practice") }
  expect work(tab) == before
}

type Step = note(Reading) | weather | press(Clearing) | undo | linger | reload | change_tabs
type Steps = List<Step> where it.size <= 8

test "nothing that she does in practice changes her own observations" (steps: Steps) {
  tabs = [open_tab("/"), open_tab("/")]
  var current = 0
  observe(tabs[current], [:gray, :hard])
  tabs[current].click("Try a practice outcrop")
  for step in steps {
    tab = tabs[current]
    match step {
      :note(reading) => observe(tab, [reading])
      :weather => pick(tab, "surface", "Weathered")
      :press(clearing) => press_if_shown(tab, clearing.button)
      :undo => press_if_shown(tab, "Undo")
      :linger => wait(11s)
      :reload => tab.reload()
      :change_tabs => current = 1 - current
    }

    press_if_shown(tab, "Try a practice outcrop")
  }

  tabs[current].click("End practice")
  for tab in tabs { expect ticked(tab) == ["Fresh", "Gray", "Scratches steel"] }
}
