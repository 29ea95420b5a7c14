// The student's traverse and kit, which the browser keeps between visits.
import widgets/toasts
import ./district/catalog
import ./rules/correlation { evidence_at }
import ./rules/evidence { Evidence, Observation, readings_among }
import ./rules/field_tests { Tool }
import ./rules/history { History, Press }
import ./rules/narrowing
import ./rules/notes { Choice, Notes }
import ./rules/outcrop { invent }
import ./rules/position { Position }
import ./rules/recheck
import ./rules/traverse { Traverse, max_stations }
import ./saving
import ./wording

live saved = saving.saved_work(on.outside_change: offer_undo.stop())

pub live traverse = @saved.traverse
pub live is_unreadable = @saved.is_unreadable
pub live is_unsaved = @saved.is_unsaved
live open_number = @traverse.open_station().number

// The station that the register speaks of. In practice there's none.
pub live station = if @practice_seed is none { some(@traverse.open_station()) } else { none }

pub live previous_number = if @practice_seed is none {
  @traverse.stations.get(@traverse.open_index - 1)?.number
} else {
  none
}

pub live notes = @station?.notes else @saved.practice_notes.value
pub live kit = @saved.kit.value
pub live practice_seed = @saved.practice_seed.value
pub live practice = @practice_seed.map(seed => invent(catalog.units, seed))

pub live evidence = if @practice_seed is none {
  evidence_at(catalog.units, @traverse.stations, @traverse.open_index)
} else {
  Evidence { notes: @notes }
}

pub live placed = @evidence.placed(catalog.units)
pub live candidates = @evidence.candidates(catalog.units)
pub live is_settled_by_position = @evidence.is_settled_by_position(catalog.units)
pub live rechecks = recheck.rechecks(catalog.units, @evidence)

pub fn choose(choice: Choice) {
  offer_undo.stop()  // Undo would now erase this choice.
  if @station?.number is some(number) {
    @saved.change_traverse(it => it.choose(number, choice))
  } else {
    @saved.practice_notes.change(it => it = it.after(choice))
  }
}

pub fn withdraw(doubted: [Observation]) {
  offer_undo.stop()
  if @station?.number is some(number) {
    @saved.change_traverse(it => it.withdraw(number, doubted))
  } else {
    @saved.practice_notes.change(it => it = it.without(readings_among(doubted)))
  }
}

pub fn set_position(position: Position, against: Int) {
  offer_undo.stop()
  number = @open_number
  @saved.change_traverse(it => it.set_position(number, against, position))
}

pub fn set_label(label: Text) {
  offer_undo.stop()
  number = @open_number
  @saved.change_traverse(it => it.set_label(number, label))
}

// The log can be reached by its address during practice, so this may have to end that.
pub fn open_station(number: Int) {
  if @practice_seed is not none { go_to_outcrop(none) }
  @saved.change_traverse(it => it.open(number))
}

pub fn add_station() {
  if @saved.change_traverse(it => it.add_station()) {
    offer_undo.stop()
  } else {
    say_traverse_is_full()
  }
}

pub fn insert_station() {
  number = @open_number
  (before, insertion) = @saved.change_traverse(it => {
    was = copy it
    (was, it.insert_before(number))
  })

  match insertion {
    :inserted(new_number, has_cleared_position) =>
      add_to_offer(:insertion(new_number, number, has_cleared_position), before)
    :full => say_traverse_is_full()
    :no_such_station => {}
  }
}

fn say_traverse_is_full() {
  toasts.show(
    "A traverse holds at most {max_stations} stations. Remove one, or begin a new traverse.",
    kind: :warning,
  )
}

pub fn remove_station() {
  number = @open_number
  clear(:removal(number), it => it.remove(number))
}

pub fn new_traverse() { clear(:new_traverse, it => it = Traverse(Notes())) }

pub fn start_over() {
  if @practice_seed is some(seed) {
    clear_practice(seed, is_leaving: false)
  } else {
    number = @open_number
    clear(:start_over, it => it.start_over(number))
  }
}

// Goes to the practice outcrop with that seed, or with none back to her own.
pub fn go_to_outcrop(seed: u32?) {
  if @practice_seed is some(left) {
    clear_practice(left, is_leaving: true)
  } else {
    @saved.practice_notes.set(Notes())
  }

  @saved.practice_seed.set(seed)
}

// A press that clears nothing leaves any earlier offer of Undo standing.
fn clear(press: Press, change: pure fn(edit Traverse)) {
  before = @saved.change_traverse(it => {
    was = copy it
    change(edit it)
    was
  })

  if @traverse != before { add_to_offer(press, before) }
}

fn clear_practice(seed: u32, is_leaving: Bool) {
  if @notes == Notes() { return }
  @undoable = History()
  @cleared_practice = ClearedPractice { seed, notes: @notes, is_leaving }
  @saved.practice_notes.set(Notes())
  offer_undo()
}

data ClearedPractice { seed: u32, notes: Notes, is_leaving: Bool }

// These are what Undo takes back, for as long as offer_undo runs. Cleared practice is always the
// oldest, since whatever she noted there ended the offer before.
var undoable = History()
var cleared_practice: ClearedPractice? = none

fn add_to_offer(press: Press, before: Traverse) {
  if not offer_undo.running { @undoable = History() }
  if not offer_undo.running or @cleared_practice?.is_leaving == true { @cleared_practice = none }
  @undoable.record(history.Step { press, before, after: @traverse })
  offer_undo()
}

action offer_undo() {
  restart if running

  while not @undoable.steps.is_empty() {
    if not await toasts.show_with_button(wording.undoable(@undoable.steps), "Undo") { return }
    step = @undoable.pop() else panic("each change to the history restarts the offer")
    if has_new_practice_notes() or not @saved.change_traverse(it => step.undo(edit it)) {
      return say_undo_is_too_late()
    }

    @saved.practice_seed.set(none)
  }

  cleared = @cleared_practice else return
  if not await toasts.show_with_button("Practice observations cleared", "Undo") { return }
  if has_new_practice_notes() { return say_undo_is_too_late() }
  @saved.practice_seed.set(cleared.seed)
  @saved.practice_notes.set(cleared.notes)
}

// A tab that was frozen may not have heard of another's.
fn has_new_practice_notes() -> Bool {
  @saved.practice_seed.read_again()
  @saved.practice_notes.read_again()
  @practice_seed is not none and @notes != Notes()
}

fn say_undo_is_too_late() {
  toasts.show("Nothing was undone, since another tab has noted something.", kind: :warning)
}

pub fn count_after(choice: Choice) -> Size { narrowing.count_after(@placed, @notes, choice) }

pub fn position_counts() -> List<Int> {
  correlation.position_counts(catalog.units, @traverse.stations, @traverse.open_index)
}

pub fn set_packed(tool: Tool, is_packed: Bool) {
  @saved.kit.change(tools => {
    tools.retain(other => other != tool)
    if is_packed { tools.push(tool) }
  })
}
