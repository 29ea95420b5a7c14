// A second copy of the traverse, which outlasts a killed browser. The first stays where earlier
// versions keep it, since a tab may still be running one.
import json { Json }
import storage
import ./notebook
import ./rules/traverse { Traverse }

data Spare { revision: Int, traverse: Traverse }
Spare is Json

live spare = storage.slot<Spare?>("spare", none, area: :unsent, on.outside_change: recover())

// This is saved with the first copy, so a crash takes both back together.
live saved_revision = storage.slot("revision", 0)

// That of the spare which this tab last wrote, or else 0.
var own_revision = 0

pub live has_failed = @spare.has_failed

// Call this once the first copy has been saved.
pub fn keep(traverse: Traverse) {
  revision = @saved_revision.change(it => {
    it += 1
    it
  })

  @spare.set(Spare { revision, traverse })
  @own_revision = if @spare.has_failed { 0 } else { revision }
}

task recover_at_start { recover() }

// A tab raises the revision before it writes the spare, so only a crash leaves the spare ahead.
// What a crash took comes back a moment after the page opens, and may find its revision used again.
fn recover() {
  found = @spare.value else return
  @saved_revision.read_again()
  if found.revision > @saved_revision.value or found.revision <= @own_revision {
    notebook.restore(found.traverse)
    @saved_revision.set(found.revision)
    @own_revision = 0
  }
}
