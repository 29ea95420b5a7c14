// Which unit is most easily mistaken for another, and how to tell the two apart.
import ./field_tests { FieldTest, Reading }
import ./unit { Unit }

// Whether every result of the test would rule out at least one of the two.
pub fn is_decisive(test: FieldTest, a: Unit, b: Unit) -> Bool {
  claim result == (every reading: Reading {
    if reading.test == test {
      not a.profile.allows(reading) or not b.profile.allows(reading)
    }
  })

  not test.readings().any(reading => a.profile.allows(reading) and b.profile.allows(reading))
}

pub fn decisive_tests(a: Unit, b: Unit) -> List<FieldTest> {
  claim every test in FieldTest.all { result.has(test) == is_decisive(test, a, b) }
  claim result.all_distinct(test => test)  // Their number is what picks the lookalike.

  FieldTest.all.filter(test => is_decisive(test, a, b))
}

// The other unit that the fewest tests tell from this one. A tie goes to one that could pass for it
// at a glance, and then to the one that differs on the fewest readings.
pub fn closest_lookalike(units: [Unit], unit: Unit) -> Unit? {
  claim if result is some(closest) { units.has(closest) and closest.code != unit.code }
  claim every other in units {
    if other.code != unit.code {
      result is some(closest)
        and decisive_tests(unit, closest).size <= decisive_tests(unit, other).size
    }
  }

  others = units.filter(other => other.code != unit.code)
  others.min_by(
    other => (
      decisive_tests(unit, other).size,
      differs_at_a_glance(unit, other),
      differing_readings(unit, other),
    )
  )
}

fn differs_at_a_glance(a: Unit, b: Unit) -> Bool {
  is_decisive(:color, a, b) or is_decisive(:grain, a, b)
}

fn differing_readings(a: Unit, b: Unit) -> Int {
  Reading.all.count(reading => a.profile.allows(reading) != b.profile.allows(reading))
}
