// All that the browser keeps between visits, and how the traverse comes back after a crash.
//
// The traverse is saved twice. The first copy is the one that the page shows. It stays where
// earlier versions keep it, since a tab may still be running one, but a killed browser can lose its
// latest changes. The spare outlasts a crash, and is only read to put those changes back.
import json { Json }
import storage
import ./rules/field_tests { Tool }
import ./rules/notes { Notes }
import ./rules/traverse { Traverse }

// A revision counts the changes to the traverse, and each copy is saved with its own.
data Spare { revision: Int, traverse: Traverse }
Spare is Json

// `on.outside_change` runs when the traverse or practice is changed by another tab, or by recovery.
pub helper saved_work(on.outside_change) {
  live first_copy =
    storage.slot<Traverse?>("traverse", none, on.outside_change: on.outside_change())

  // A crash takes this back together with the first copy.
  live first_copy_revision = storage.slot("revision", 0)
  live spare = storage.slot<Spare?>("spare", none, area: :unsent, on.outside_change: recover())

  // The revision of the spare that this tab last wrote, unless that failed or has been replaced.
  var written_revision: Int? = none

  // The page saved just this before it had stations. It's station 1 until a traverse is saved.
  live lone_notes = storage.slot("notes", Notes())

  // Practice has notes of its own, so that it can't write over what she saw in the field.
  pub live practice_notes =
    storage.slot("practice-notes", Notes(), on.outside_change: on.outside_change())

  pub live practice_seed =
    storage.slot<u32?>("practice", none, on.outside_change: on.outside_change())

  pub live kit = storage.slot<List<Tool>>("kit", Tool.all)

  pub live traverse = @first_copy.value
    else Traverse(if @first_copy.is_unreadable { Notes() } else { @lone_notes.value })

  pub live is_unreadable =
    @first_copy.is_unreadable or (@first_copy.value is none and @lone_notes.is_unreadable)

  pub live is_unsaved = @first_copy.has_failed or @spare.has_failed

  // The change is made to the newest saved traverse. If this tab hadn't heard of that one,
  // `on.outside_change` has run by the time that this returns.
  pub fn change_traverse<R: Owned>(change: pure fn(edit Traverse) -> R) -> R {
    shown = copy @traverse
    answer = @first_copy.change(saved => {
      var newest = saved.take() else shown
      outcome = change(edit newest)
      saved = newest
      outcome
    })

    if not @first_copy.has_failed { write_spare() }
    answer
  }

  fn write_spare() {
    revision = @first_copy_revision.change(it => {
      it += 1
      it
    })

    @spare.set(Spare { revision, traverse: @traverse })
    @written_revision = if @spare.has_failed { none } else { some(revision) }
  }

  task recover_at_start { recover() }

  // After a crash, the latest spare may only arrive a moment after the page has opened.
  fn recover() {
    found = @spare.value else return
    @first_copy_revision.read_again()

    // A tab raises the first copy's revision before it writes the spare, so only a crash leaves the
    // spare ahead.
    is_first_copy_behind = found.revision > @first_copy_revision.value

    // Changes that she made before the spare arrived may have caught up with its revision. Another
    // tab's spare would be newer than this tab's last, so one that isn't is from before the crash.
    is_revision_reused = @written_revision is some(written) and found.revision <= written

    if is_first_copy_behind or is_revision_reused {
      on.outside_change()
      @first_copy.set(copy found.traverse)
      @first_copy_revision.set(found.revision)
      @written_revision = none
    }
  }
}
