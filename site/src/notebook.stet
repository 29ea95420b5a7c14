// The student's traverse, kit and practice, and each change that she can make to them. saving.stet
// keeps them, and findings.stet says what they show.
import widgets/toasts
import ./district/catalog
import ./rules/evidence { Observation, readings_among }
import ./rules/field_tests { Tool }
import ./rules/history { PracticeStep, Press, Step, TraverseStep }
import ./rules/notes { Choice, Notes }
import ./rules/outcrop { invent }
import ./rules/position { Position }
import ./rules/traverse { Traverse, max_stations }
import ./saving
import ./undo

// Undo would erase a change that came from another tab, or from recovery.
live saved = saving.saved_work(on.outside_change: undo.end_offer())

pub live traverse = @saved.traverse
pub live is_unreadable = @saved.is_unreadable
pub live is_unsaved = @saved.is_unsaved
live open_number = @traverse.open_station().number

// The station that the register speaks of. In practice there's none.
pub live station = if @practice_seed is none { some(@traverse.open_station()) } else { none }

pub live previous_number = if @practice_seed is none {
  @traverse.stations.get(@traverse.open_index - 1)?.number
} else {
  none
}

pub live notes = @station?.notes else @saved.practice_notes.value
pub live kit = @saved.kit.value
pub live practice_seed = @saved.practice_seed.value
pub live practice = @practice_seed.map(seed => invent(catalog.units, seed))

// Noting something. Undo would erase the note, so these end its offer.

pub fn choose(choice: Choice) {
  if @practice_seed is none {
    note_at_station((it, number) => it.choose(number, choice))
  } else {
    note_in_practice(it => it.after(choice))
  }
}

pub fn withdraw(withdrawn: [Observation]) {
  if @practice_seed is none {
    note_at_station((it, number) => it.withdraw(number, withdrawn))
  } else {
    note_in_practice(it => it.without(readings_among(withdrawn)))
  }
}

pub fn set_position(position: Position, previous: Int) {
  note_at_station((it, number) => it.set_position(number, previous, position))
}

pub fn set_label(label: Text) { note_at_station((it, number) => it.set_label(number, label)) }

// A station that's refused changes nothing, so the offer stands.
pub fn add_station() {
  is_added = @saved.change_traverse(it => it.add_station())
  if is_added { undo.end_offer() } else { say_traverse_is_full() }
}

// The change is given the number of the station that this tab has open.
fn note_at_station(change: pure fn(edit Traverse, Int)) {
  undo.end_offer()
  number = @open_number
  @saved.change_traverse(it => change(edit it, number))
}

fn note_in_practice(change: pure fn(Notes) -> Notes) {
  undo.end_offer()
  @saved.practice_notes.change(it => it = change(it))
}

// Presses that can be undone. One that changes nothing leaves any earlier offer standing.

pub fn insert_station() {
  number = @open_number
  (before, insertion) = change_with_snapshot(it => it.insert_before(number))
  match insertion {
    :inserted(new_number, has_cleared_position) =>
      offer_undo(:insertion(new_number, number, has_cleared_position), before)
    :full => say_traverse_is_full()
    :no_such_station => {}
  }
}

pub fn remove_station() {
  number = @open_number
  clear(:removal(number), it => it.remove(number))
}

pub fn new_traverse() { clear(:new_traverse, it => it = Traverse(Notes())) }

pub fn start_over() {
  if @practice_seed is some(seed) {
    clear_practice(:practice_started_over(PracticeStep { seed, notes: @notes }))
  } else {
    number = @open_number
    clear(:start_over, it => it.start_over(number))
  }
}

// Goes to the practice outcrop with that seed, or with none back to her own.
pub fn go_to_outcrop(seed: u32?) {
  if @practice_seed is some(left) {
    clear_practice(:practice_left(PracticeStep { seed: left, notes: @notes }))
  } else {
    @saved.practice_notes.set(Notes())
  }

  @saved.practice_seed.set(seed)
}

fn clear(press: Press, change: pure fn(edit Traverse)) {
  (before, _) = change_with_snapshot(change)
  if @traverse != before { offer_undo(press, before) }
}

fn clear_practice(step: Step) {
  if @notes == Notes() { return }
  @saved.practice_notes.set(Notes())
  undo.add_to_offer(@saved, step)
}

// Also gives the traverse as the change found it, which may be newer than the one that was shown.
fn change_with_snapshot<R: Owned>(change: pure fn(edit Traverse) -> R) -> (Traverse, R) {
  @saved.change_traverse(it => {
    before = copy it
    (before, change(edit it))
  })
}

fn offer_undo(press: Press, before: Traverse) {
  undo.add_to_offer(@saved, :on_traverse(TraverseStep { press, before, after: @traverse }))
}

fn say_traverse_is_full() {
  toasts.show(
    "A traverse holds at most {max_stations} stations. Remove one, or begin a new traverse.",
    kind: :warning,
  )
}

// Changes that note nothing on the traverse, and so leave the offer of Undo standing.

// The log can be reached by its address during practice, so this may have to end that.
pub fn open_station(number: Int) {
  if @practice_seed is not none { go_to_outcrop(none) }
  @saved.change_traverse(it => it.open(number))
}

pub fn set_packed(tool: Tool, is_packed: Bool) {
  @saved.kit.change(tools => {
    tools.retain(other => other != tool)
    if is_packed { tools.push(tool) }
  })
}
