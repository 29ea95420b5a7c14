// The student's observations and kit, which the browser keeps between visits.
import storage
import widgets/toasts
import ./district/catalog
import ./rules/field_tests { Tool }
import ./rules/narrowing
import ./rules/notes { Choice, Notes }
import ./rules/recheck

live saved_notes = storage.slot("notes", Notes(), on.outside_change: start_over.stop())
live saved_kit = storage.slot<List<Tool>>("kit", Tool.all)

pub live notes = @saved_notes.value
pub live kit = @saved_kit.value
pub live candidates = narrowing.candidates(catalog.units, @notes)
pub live rechecks = recheck.rechecks(catalog.units, @notes)

pub fn choose(choice: Choice) {
  start_over.stop()  // Its Undo would now erase this choice.
  @saved_notes.change(it => it = it.after(choice))
}

pub action start_over() {
  restart if running

  cleared = copy @notes
  @saved_notes.set(Notes())
  if cleared == Notes() { return }
  if await toasts.show_with_button("Observations cleared", "Undo") { @saved_notes.set(cleared) }
}

pub fn count_after(choice: Choice) -> Size { narrowing.count_after(catalog.units, @notes, choice) }

pub fn set_packed(tool: Tool, is_packed: Bool) {
  @saved_kit.change(tools => {
    tools.retain(other => other != tool)
    if is_packed { tools.push(tool) }
  })
}
