// The student's observations and kit, which the browser keeps between visits.
import storage
import ./district/catalog
import ./rules/field_tests { Tool }
import ./rules/narrowing
import ./rules/notes { Choice, Notes }
import ./rules/recheck

live saved_notes = storage.slot("notes", Notes())
live saved_kit = storage.slot<List<Tool>>("kit", Tool.all)

pub live notes = @saved_notes.value
pub live kit = @saved_kit.value
pub live candidates = narrowing.candidates(catalog.units, @notes)
pub live rechecks = recheck.rechecks(catalog.units, @notes)

pub fn choose(choice: Choice) { @saved_notes.change(it => it = it.after(choice)) }

pub fn count_after(choice: Choice) -> Size { narrowing.count_after(catalog.units, @notes, choice) }

pub fn set_packed(tool: Tool, is_packed: Bool) {
  @saved_kit.change(tools => {
    tools.retain(other => other != tool)
    if is_packed { tools.push(tool) }
  })
}
