// The student's observations, which the browser keeps between visits.
import storage
import ./district/catalog
import ./rules/narrowing
import ./rules/notes { Choice, Notes }

live saved_notes = storage.slot("notes", Notes())

pub live notes = @saved_notes.value
pub live candidates = narrowing.candidates(catalog.units, @notes)

pub fn choose(choice: Choice) { @saved_notes.change(it => it = it.after(choice)) }

pub fn count_after(choice: Choice) -> Size { narrowing.count_after(catalog.units, @notes, choice) }
