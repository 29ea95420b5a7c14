// The presses that Undo can take back.
import ./traverse { Traverse }

pub type Press =
  | insertion(number: Int, following: Int, has_cleared_position: Bool)
  | removal(number: Int)
  | start_over
  | new_traverse

pub data Step { press: Press, before: Traverse, after: Traverse }

// Puts back the traverse and its open station. Returns false if anything has been noted since,
// which this tab may not have heard of.
pub fn Step.undo(self, edit traverse: Traverse) -> Bool {
  claim result == ((old traverse).stations == @after.stations)
  claim traverse == if result { @before } else { old traverse }

  if traverse.stations != @after.stations { return false }
  traverse = @before
  true
}

// The oldest step is first.
pub type History { pub readonly steps: List<Step> }
  // Nothing was noted between one press and the next.
  claim every i in 1..@steps.size { @steps[i - 1].after.stations == @steps[i].before.stations }

pub fn History.new() -> History { History { steps: [] } }

// If anything has been noted since the last press, the earlier ones can no longer be undone.
pub fn History.record(edit self, step: Step) {
  spec earlier = old @steps
  spec follows_on = earlier.last() is some(last) and last.after.stations == step.before.stations
  claim @steps == if follows_on { earlier + [step] } else { [step] }

  if @steps.last() is some(last) and last.after.stations != step.before.stations { @steps.clear() }
  @steps.push(step)
}

pub fn History.pop(edit self) -> Step? {
  spec earlier = old @steps
  claim result == earlier.last()
  claim @steps == earlier[..max(earlier.size - 1, 0)]

  @steps.pop()
}

spec fn undone(step: Step, traverse: Traverse, looked_at: Int) -> Traverse {
  var current = traverse
  current.open(looked_at)
  _ = step.undo(edit current)
  current
}

// The harm would be for Undo to stick partway back. Whichever station she looks at meanwhile, what
// one step puts back is a traverse that the step before can undo.
pub proof fn each_undo_leads_to_the_next(history: History, at: Int, looked_at: Int) {
  require 1 <= at < history.steps.size

  spec earlier = history.steps[at - 1]
  claim undone(earlier, history.steps[at].before, looked_at) == earlier.before
}
