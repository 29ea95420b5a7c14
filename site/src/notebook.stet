// The student's traverse and kit, which the browser keeps between visits.
import storage
import widgets/toasts
import ./district/catalog
import ./rules/correlation { evidence_at }
import ./rules/evidence { Evidence, Observation, readings_among }
import ./rules/field_tests { Tool }
import ./rules/history { History, Press }
import ./rules/narrowing
import ./rules/notes { Choice, Notes }
import ./rules/outcrop { invent }
import ./rules/position { Position }
import ./rules/recheck
import ./rules/traverse { Traverse, max_stations }
import ./spare
import ./wording

live saved_traverse =
  storage.slot<Traverse?>("traverse", none, on.outside_change: offer_undo.stop())

// The page saved just this before it had stations. It's station 1 until a traverse is saved.
live lone_notes = storage.slot("notes", Notes())

// Practice has notes of its own, so that it can't write over what she saw in the field.
live practice_notes = storage.slot("practice-notes", Notes(), on.outside_change: offer_undo.stop())
live saved_kit = storage.slot<List<Tool>>("kit", Tool.all)
live saved_seed = storage.slot<u32?>("practice", none, on.outside_change: offer_undo.stop())

pub live traverse = @saved_traverse.value
  else Traverse(if @saved_traverse.is_unreadable { Notes() } else { @lone_notes.value })

pub live is_unreadable =
  @saved_traverse.is_unreadable or (@saved_traverse.value is none and @lone_notes.is_unreadable)

pub live is_unsaved = @saved_traverse.has_failed or spare.has_failed
live open_number = @traverse.open_station().number

// The station that the register speaks of. In practice there's none.
pub live station = if @practice_seed is none { some(@traverse.open_station()) } else { none }

pub live previous_number = if @practice_seed is none {
  @traverse.stations.get(@traverse.open_index - 1)?.number
} else {
  none
}

pub live notes = @station?.notes else @practice_notes.value
pub live kit = @saved_kit.value
pub live practice_seed = @saved_seed.value
pub live practice = @practice_seed.map(seed => invent(catalog.units, seed))

pub live evidence = if @practice_seed is none {
  evidence_at(catalog.units, @traverse.stations, @traverse.open_index)
} else {
  Evidence { notes: @notes }
}

pub live placed = @evidence.placed(catalog.units)
pub live candidates = @evidence.candidates(catalog.units)
pub live is_settled_by_position = @evidence.is_settled_by_position(catalog.units)
pub live rechecks = recheck.rechecks(catalog.units, @evidence)

pub fn choose(choice: Choice) {
  offer_undo.stop()  // Undo would now erase this choice.
  if @station?.number is some(number) {
    change_traverse(it => it.choose(number, choice))
  } else {
    @practice_notes.change(it => it = it.after(choice))
  }
}

pub fn withdraw(doubted: [Observation]) {
  offer_undo.stop()
  if @station?.number is some(number) {
    change_traverse(it => it.withdraw(number, doubted))
  } else {
    @practice_notes.change(it => it = it.without(readings_among(doubted)))
  }
}

pub fn set_position(position: Position, against: Int) {
  offer_undo.stop()
  number = @open_number
  change_traverse(it => it.set_position(number, against, position))
}

pub fn set_label(label: Text) {
  offer_undo.stop()
  number = @open_number
  change_traverse(it => it.set_label(number, label))
}

// The log can be reached by its address during practice, so this may have to end that.
pub fn open_station(number: Int) {
  if @practice_seed is not none { go_to_outcrop(none) }
  change_traverse(it => it.open(number))
}

pub fn add_station() {
  if change_traverse(it => it.add_station()) { offer_undo.stop() } else { say_traverse_is_full() }
}

pub fn insert_station() {
  number = @open_number
  (before, insertion) = change_traverse(it => {
    was = copy it
    (was, it.insert_before(number))
  })

  match insertion {
    :inserted(new_number, has_cleared_position) =>
      add_to_offer(:insertion(new_number, number, has_cleared_position), before)
    :full => say_traverse_is_full()
    :no_such_station => {}
  }
}

fn say_traverse_is_full() {
  toasts.show(
    "A traverse holds at most {max_stations} stations. Remove one, or begin a new traverse.",
    kind: :warning,
  )
}

pub fn remove_station() {
  number = @open_number
  clear(:removal(number), it => it.remove(number))
}

pub fn new_traverse() { clear(:new_traverse, it => it = Traverse(Notes())) }

pub fn start_over() {
  if @practice_seed is some(seed) {
    clear_practice(seed, is_leaving: false)
  } else {
    number = @open_number
    clear(:start_over, it => it.start_over(number))
  }
}

// Goes to the practice outcrop with that seed, or with none back to her own.
pub fn go_to_outcrop(seed: u32?) {
  if @practice_seed is some(left) {
    clear_practice(left, is_leaving: true)
  } else {
    @practice_notes.set(Notes())
  }

  @saved_seed.set(seed)
}

// A press that clears nothing leaves any earlier offer of Undo standing.
fn clear(press: Press, change: pure fn(edit Traverse)) {
  before = change_traverse(it => {
    was = copy it
    change(edit it)
    was
  })

  if @traverse != before { add_to_offer(press, before) }
}

fn clear_practice(seed: u32, is_leaving: Bool) {
  if @notes == Notes() { return }
  @undoable = History()
  @cleared_practice = ClearedPractice { seed, notes: @notes, is_leaving }
  @practice_notes.set(Notes())
  offer_undo()
}

data ClearedPractice { seed: u32, notes: Notes, is_leaving: Bool }

// These are what Undo takes back, for as long as offer_undo runs. Cleared practice is always the
// oldest, since whatever she noted there ended the offer before.
var undoable = History()
var cleared_practice: ClearedPractice? = none

fn add_to_offer(press: Press, before: Traverse) {
  if not offer_undo.running { @undoable = History() }
  if not offer_undo.running or @cleared_practice?.is_leaving == true { @cleared_practice = none }
  @undoable.record(history.Step { press, before, after: @traverse })
  offer_undo()
}

action offer_undo() {
  restart if running

  while not @undoable.steps.is_empty() {
    if not await toasts.show_with_button(wording.undoable(@undoable.steps), "Undo") { return }
    step = @undoable.pop() else panic("each change to the history restarts the offer")
    if has_new_practice_notes() or not change_traverse(it => step.undo(edit it)) {
      return say_undo_is_too_late()
    }

    @saved_seed.set(none)
  }

  cleared = @cleared_practice else return
  if not await toasts.show_with_button("Practice observations cleared", "Undo") { return }
  if has_new_practice_notes() { return say_undo_is_too_late() }
  @saved_seed.set(cleared.seed)
  @practice_notes.set(cleared.notes)
}

// A tab that was frozen may not have heard of another's.
fn has_new_practice_notes() -> Bool {
  @saved_seed.read_again()
  @practice_notes.read_again()
  @practice_seed is not none and @notes != Notes()
}

fn say_undo_is_too_late() {
  toasts.show("Nothing was undone, since another tab has noted something.", kind: :warning)
}

fn change_traverse<R: Owned>(change: pure fn(edit Traverse) -> R) -> R {
  shown = copy @traverse
  answer = @saved_traverse.change(saved => {
    var newest = saved.take() else shown
    outcome = change(edit newest)
    saved = newest
    outcome
  })

  if not @saved_traverse.has_failed { spare.keep(@traverse) }
  answer
}

// Puts back what a crash took.
pub fn restore(recovered: Traverse) {
  offer_undo.stop()
  @saved_traverse.set(copy recovered)
}

pub fn count_after(choice: Choice) -> Size { narrowing.count_after(@placed, @notes, choice) }

pub fn position_counts() -> List<Int> {
  correlation.position_counts(catalog.units, @traverse.stations, @traverse.open_index)
}

pub fn set_packed(tool: Tool, is_packed: Bool) {
  @saved_kit.change(tools => {
    tools.retain(other => other != tool)
    if is_packed { tools.push(tool) }
  })
}
