// The student's observations and kit, which the browser keeps between visits.
import storage
import widgets/toasts
import ./district/catalog
import ./rules/field_tests { Reading, Tool }
import ./rules/narrowing
import ./rules/notes { Choice, Notes }
import ./rules/outcrop { invent }
import ./rules/recheck

live saved_notes = storage.slot("notes", Notes(), on.outside_change: offer_undo.stop())
live saved_kit = storage.slot<List<Tool>>("kit", Tool.all)
live saved_seed = storage.slot<u32?>("practice", none, on.outside_change: offer_undo.stop())

pub live notes = @saved_notes.value
pub live kit = @saved_kit.value
pub live practice_seed = @saved_seed.value
pub live practice = @practice_seed.map(seed => invent(catalog.units, seed))
pub live candidates = narrowing.candidates(catalog.units, @notes)
pub live rechecks = recheck.rechecks(catalog.units, @notes)

pub fn choose(choice: Choice) {
  offer_undo.stop()  // Its Undo would now erase this choice.
  @saved_notes.change(it => it = it.after(choice))
}

pub fn withdraw(readings: [Reading]) {
  offer_undo.stop()
  @saved_notes.change(it => it = it.without(readings))
}

// Clears the notes, for the practice outcrop with that seed, or with none for an outcrop of her
// own.
pub fn start_over(seed: u32?) {
  if @notes != Notes() { offer_undo(copy @notes, @practice_seed) }
  @saved_notes.set(Notes())
  @saved_seed.set(seed)
}

action offer_undo(cleared: Notes, seed: u32?) {
  restart if running

  if await toasts.show_with_button("Observations cleared", "Undo") {
    @saved_notes.set(cleared)
    @saved_seed.set(seed)
  }
}

pub fn count_after(choice: Choice) -> Size { narrowing.count_after(catalog.units, @notes, choice) }

pub fn set_packed(tool: Tool, is_packed: Bool) {
  @saved_kit.change(tools => {
    tools.retain(other => other != tool)
    if is_packed { tools.push(tool) }
  })
}
