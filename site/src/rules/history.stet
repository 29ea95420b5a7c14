// The presses that Undo can take back.
import ./notes { Notes }
import ./traverse { Traverse }

pub type Press =
  | insertion(number: Int, following: Int, has_cleared_position: Bool)
  | removal(number: Int)
  | start_over
  | new_traverse

pub data TraverseStep { press: Press, before: Traverse, after: Traverse }

// A practice outcrop, and the notes that she had there.
pub data PracticeStep { seed: u32, notes: Notes }

// What one press of Undo takes back.
pub type Step =
  | on_traverse(TraverseStep)
  | practice_started_over(PracticeStep)
  | practice_left(PracticeStep)

// Puts back the traverse and its open station. Returns false if anything has been noted since,
// which this tab may not have heard of.
pub fn TraverseStep.undo(self, edit traverse: Traverse) -> Bool {
  claim result == ((old traverse).stations == @after.stations)
  claim traverse == if result { @before } else { old traverse }

  if traverse.stations != @after.stations { return false }
  traverse = @before
  true
}

// A run of presses, with the oldest first.
pub type History { pub readonly steps: List<Step> }
  claim every i in 1..@steps.size { follows_on(@steps[i - 1], @steps[i]) }

// Nothing was noted between one press and the next, and the first didn't leave a practice outcrop.
spec fn follows_on(earlier: Step, later: Step) -> Bool {
  later is :on_traverse(next)
    and (earlier is :practice_started_over(_)
      or (earlier is :on_traverse(last) and last.after.stations == next.before.stations))
}

pub fn History.new() -> History { History { steps: [] } }

// A step that doesn't continue the run begins a new one, and the old one can no longer be undone.
pub fn History.record(edit self, step: Step) {
  spec earlier = old @steps
  spec is_same_run = earlier.last() is some(last) and follows_on(last, step)
  claim @steps == if is_same_run { earlier + [step] } else { [step] }

  if @steps.last() is some(last) and not continues_run(last, step) { @steps.clear() }
  @steps.push(step)
}

fn continues_run(last: Step, step: Step) -> Bool {
  // If there were practice notes to clear, she has noted something since any earlier press.
  :on_traverse(next) = step else return false
  match last {
    :on_traverse(earlier) => earlier.after.stations == next.before.stations
    :practice_started_over(_) => true
    :practice_left(_) => false
  }
}

pub fn History.pop(edit self) -> Step? {
  spec earlier = old @steps
  claim result == earlier.last()
  claim @steps == earlier[..max(earlier.size - 1, 0)]

  @steps.pop()
}

spec fn undone(step: TraverseStep, traverse: Traverse, looked_at: Int) -> Traverse {
  var current = traverse
  current.open(looked_at)
  _ = step.undo(edit current)
  current
}

// The harm would be for Undo to stick partway back. Whichever station she looks at meanwhile, what
// one step puts back is a traverse that the step before can undo.
pub proof fn each_undo_leads_to_the_next(history: History, at: Int, looked_at: Int) {
  require 1 <= at < history.steps.size

  claim if history.steps[at - 1] is :on_traverse(earlier) {
    history.steps[at] is :on_traverse(later)
      and undone(earlier, later.before, looked_at) == earlier.before
  }
}
