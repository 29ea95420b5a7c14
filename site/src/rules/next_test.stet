// Which test to make next.
import ./field_tests { FieldTest, Reading, Tool }
import ./narrowing { candidates, count_after, fits }
import ./notes { Notes }
import ./unit { Unit }

// How many candidates the least helpful result of a test would leave.
pub fn most_left(units: [Unit], notes: Notes, test: FieldTest) -> Int {
  claim every reading in test.readings() { count_after(units, notes, :reading(reading)) <= result }
  claim any reading in test.readings() { count_after(units, notes, :reading(reading)) == result }

  counts(units, notes, test).max() else panic("every test has readings")
}

fn counts(units: [Unit], notes: Notes, test: FieldTest) -> List<Int> {
  test.readings().map(reading => count_after(units, notes, :reading(reading)))
}

// Whether some result of the test would rule out one candidate and keep another.
pub fn can_split(units: [Unit], notes: Notes, test: FieldTest) -> Bool {
  claim result == (any reading in test.readings() {
    0 < candidates(units, notes.after(:reading(reading))).size < candidates(units, notes).size
  })

  remaining = units.count(unit => fits(unit, notes))
  test.readings().any(reading => 0 < count_after(units, notes, :reading(reading)) < remaining)
}

// The average number left, in thousandths. A result weighs as much as the candidates that give it.
fn typically_left(units: [Unit], notes: Notes, test: FieldTest) -> Int {
  left = counts(units, notes, test)
  total = left.sum()
  if total == 0 { 0 } else { 1000 * left.sum(count => count * count) / total }
}

// The best test is the one whose least helpful result leaves the fewest. A tie goes to the one that
// leaves fewer on average, and then to the one that's listed first.
pub fn best_test(units: [Unit], notes: Notes, kit: [Tool]) -> FieldTest? {
  claim if result is some(best) { is_worth_making(units, notes, kit, best) }
  claim every other: FieldTest {
    if is_worth_making(units, notes, kit, other) {
      result is some(best) and most_left(units, notes, best) <= most_left(units, notes, other)
    }
  }

  useful = FieldTest.all.filter(test => is_worth_making(units, notes, kit, test))
  prove every test: FieldTest { useful.has(test) == is_worth_making(units, notes, kit, test) }
  useful.min_by(test => (most_left(units, notes, test), typically_left(units, notes, test)))
}

fn is_worth_making(units: [Unit], notes: Notes, kit: [Tool], test: FieldTest) -> Bool {
  spec is_untried = every reading in notes.readings { reading.test != test }
  spec lacks_kit = test.tool is some(tool) and not kit.has(tool)
  spec is_weathered_color = test == :color and notes.surface == :weathered
  claim result
    == (is_untried and not lacks_kit and not is_weathered_color and can_split(units, notes, test))

  is_open = not notes.has_tried(test) and notes.trusts(test) and test.is_possible_with(kit)
  is_open and can_split(units, notes, test)
}

// A test that she lacks the kit for, if it would surely do better than any that she can make.
pub fn missed_test(units: [Unit], notes: Notes, kit: [Tool]) -> FieldTest? {
  claim if result is some(missed) { beats_her_kit(units, notes, kit, missed) }
  claim if result is none {
    every test: FieldTest { not beats_her_kit(units, notes, kit, test) }
  }

  // She's never told that she needs a tool that she has with her.
  claim if result is some(missed) { missed.tool is some(tool) and not kit.has(tool) }

  ideal = try best_test(units, notes, Tool.all)
  possible = best_test(units, notes, kit) else return ideal
  if most_left(units, notes, ideal) < most_left(units, notes, possible) { ideal } else { none }
}

spec fn beats_her_kit(units: [Unit], notes: Notes, kit: [Tool], test: FieldTest) -> Bool {
  is_worth_making(units, notes, Tool.all, test) and every other: FieldTest {
    if is_worth_making(units, notes, kit, other) {
      most_left(units, notes, test) < most_left(units, notes, other)
    }
  }
}
