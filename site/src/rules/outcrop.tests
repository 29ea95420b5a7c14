import ../district/catalog
import ./field_tests { Tool }
import ./narrowing { candidates }
import ./next_test { best_test }

fn follow_the_advice(outcrop: Outcrop, kit: [Tool]) -> Notes {
  var notes = Notes().after(:surface(outcrop.surface))
  while best_test(catalog.units, notes, kit) is some(test) {
    notes = notes.after(:reading(outcrop.reading(test)))
  }

  notes
}

test "with a full kit, the advice singles out the unit of any outcrop" (seed: u32) {
  outcrop = invent(catalog.units, seed)
  expect candidates(catalog.units, follow_the_advice(outcrop, Tool.all)) == [outcrop.unit]
}

// Follows the advice through every result that some candidate can give, and lists where it ends.
fn endings(notes: Notes) -> List<List<Unit>> {
  left = candidates(catalog.units, notes)
  test = best_test(catalog.units, notes, Tool.all) else return [left]
  results = test.readings().filter(reading => left.any(unit => unit.profile.allows(reading)))
  results.flat_map(reading => endings(notes.after(:reading(reading))))
}

test "with a full kit, every path through the advice ends at one unit, and each unit has a path" {
  ends = endings(Notes().after(:surface(each(Surface.fresh, Surface.weathered))))
  expect ends.all(left => left.size == 1)
  expect catalog.units.all(unit => ends.has([unit]))
}

test "with any kit, the advice never loses it" (seed: u32, kit: List<Tool>) {
  outcrop = invent(catalog.units, seed)
  expect candidates(catalog.units, follow_the_advice(outcrop, kit)).has(outcrop.unit)
}

test "every unit turns up, both fresh and weathered" {
  outcrops = List.filled_by(600, seed => invent(catalog.units, u32(seed)))
  expect Set.of(outcrops.map(outcrop => (outcrop.unit.code, outcrop.surface))).size == 48
}
