// The offer of Undo, and its notice. rules/history.stet says which presses make one run.
//
// The offer ends when its notice runs out or is closed, or once Undo would erase something newer.
// notebook.stet sees that coming, and calls `end_offer`.
import widgets/toasts
import ./rules/history { History, Step }
import ./rules/notes { Notes }
import ./saving { saved_work }

// This is what Undo takes back, for as long as `offer` runs.
var undoable = History()

pub fn add_to_offer(saved: saved_work, step: Step) {
  if not offer.running { @undoable = History() }
  @undoable.record(step)
  offer(saved)
}

pub fn end_offer() { offer.stop() }

action offer(saved: saved_work) {
  restart if running

  while not @undoable.steps.is_empty() {
    if not await toasts.show_with_button(notice_of(@undoable.steps), "Undo") { return }
    step = @undoable.pop() else panic("each change to the history restarts the offer")
    if not take_back(saved, step) {
      toasts.show("Nothing was undone, since another tab has noted something.", kind: :warning)
      return
    }
  }
}

// Returns false if another tab has noted something, which a tab that was frozen may not have heard.
fn take_back(saved: saved_work, step: Step) -> Bool {
  saved.practice_seed.read_again()
  saved.practice_notes.read_again()
  if saved.practice_seed.value is not none and saved.practice_notes.value != Notes() {
    return false
  }

  match step {
    :on_traverse(change) => {
      if not saved.change_traverse(it => change.undo(edit it)) { return false }
      saved.practice_seed.set(none)  // This shows her what has come back.
    }
    :practice_started_over(practice) | :practice_left(practice) => {
      saved.practice_seed.set(practice.seed)
      saved.practice_notes.set(practice.notes)
    }
  }

  true
}

// Tells of the newest press, and also names each position that an earlier insertion cleared.
fn notice_of(steps: [Step]) -> Text {
  newest = outcome(steps[steps.size - 1])
  owners = steps[..steps.size - 1].filter_map(step => {
    if step is :on_traverse(change) and change.press is :insertion(_, following, true) {
      some("station {following}'s")
    } else {
      none
    }
  })

  match owners {
    [] => newest
    [owner] => "{newest}. After an earlier insertion, {owner} position is now Not known"
    else => {
      last = owners.size - 1
      listed = "{owners[..last].join(", ")} and {owners[last]}"
      "{newest}. After earlier insertions, {listed} positions are now Not known"
    }
  }
}

fn outcome(step: Step) -> Text {
  :on_traverse(change) = step else return "Practice observations cleared"
  match change.press {
    :insertion(number, following, has_cleared_position) => {
      loss = if has_cleared_position { ", whose position is now Not known" } else { "" }
      "Station {number} inserted before station {following}{loss}"
    }
    :removal(number) => "Station {number} removed"
    :start_over => "Observations cleared"
    :new_traverse => "Traverse cleared"
  }
}
