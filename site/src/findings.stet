// What the rules make of the notes that are showing, at the open station or in practice.
import ./district/catalog
import ./notebook
import ./rules/correlation { evidence_at }
import ./rules/evidence { Evidence }
import ./rules/narrowing
import ./rules/notes { Choice }
import ./rules/recheck

pub live evidence = if notebook.practice_seed is none {
  evidence_at(catalog.units, notebook.traverse.stations, notebook.traverse.open_index)
} else {
  Evidence { notes: notebook.notes }
}

pub live placed = @evidence.placed(catalog.units)
pub live candidates = @evidence.candidates(catalog.units)
pub live is_settled_by_position = @evidence.is_settled_by_position(catalog.units)
pub live rechecks = recheck.rechecks(catalog.units, @evidence)

pub fn count_after(choice: Choice) -> Size {
  narrowing.count_after(@placed, notebook.notes, choice)
}

pub fn position_counts() -> List<Int> {
  correlation.position_counts(
    catalog.units, notebook.traverse.stations, notebook.traverse.open_index,
  )
}
