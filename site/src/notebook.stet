// The student's observations and kit, which the browser keeps between visits.
import storage
import widgets/toasts
import ./district/catalog
import ./rules/field_tests { Reading, Tool }
import ./rules/narrowing
import ./rules/notes { Choice, Notes }
import ./rules/outcrop { invent }
import ./rules/recheck

// Practice has notes of its own, so that it can't write over what she saw in the field.
live own_notes = storage.slot("notes", Notes(), on.outside_change: offer_undo.stop())
live practice_notes = storage.slot("practice-notes", Notes(), on.outside_change: offer_undo.stop())
live saved_kit = storage.slot<List<Tool>>("kit", Tool.all)
live saved_seed = storage.slot<u32?>("practice", none, on.outside_change: offer_undo.stop())

pub live notes = if @practice_seed is none { @own_notes.value } else { @practice_notes.value }
pub live kit = @saved_kit.value
pub live practice_seed = @saved_seed.value
pub live practice = @practice_seed.map(seed => invent(catalog.units, seed))
pub live candidates = narrowing.candidates(catalog.units, @notes)
pub live rechecks = recheck.rechecks(catalog.units, @notes)

pub fn choose(choice: Choice) {
  offer_undo.stop()  // Undo would now erase this choice.
  change_notes(it => it = it.after(choice))
}

pub fn withdraw(readings: [Reading]) {
  offer_undo.stop()
  change_notes(it => it = it.without(readings))
}

pub fn start_over() {
  if @notes == Notes() { return }
  offer_undo(copy @notes, @practice_seed)
  change_notes(it => it = Notes())
}

// Goes to the practice outcrop with that seed, or with none back to her own.
pub fn go_to_outcrop(seed: u32?) {
  if @practice_seed is not none { start_over() } else { @practice_notes.set(Notes()) }
  @saved_seed.set(seed)
}

action offer_undo(cleared: Notes, seed: u32?) {
  restart if running

  notice = if seed is none { "Observations cleared" } else { "Practice observations cleared" }
  if await toasts.show_with_button(notice, "Undo") {
    @saved_seed.set(seed)
    change_notes(it => it = copy cleared)
  }
}

// Changes the notes of the outcrop that she's at.
fn change_notes(change: pure fn(edit Notes)) {
  if @practice_seed is none { @own_notes.change(change) } else { @practice_notes.change(change) }
}

pub fn count_after(choice: Choice) -> Size { narrowing.count_after(catalog.units, @notes, choice) }

pub fn set_packed(tool: Tool, is_packed: Bool) {
  @saved_kit.change(tools => {
    tools.retain(other => other != tool)
    if is_packed { tools.push(tool) }
  })
}
