import ../district/catalog
import ./field_tests { Tool }
import ./narrowing { candidates }
import ./next_test { best_test }

fn follow_the_advice(outcrop: Outcrop, kit: [Tool]) -> Notes {
  var notes = Notes().after(:surface(outcrop.surface))
  while best_test(catalog.units, notes, kit) is some(test) {
    notes = notes.after(:reading(outcrop.reading(test)))
  }

  notes
}

test "with a full kit, the advice singles out an outcrop's unit, but for fossils she may have missed" (
  seed: u32,
) {
  outcrop = invent(catalog.units, seed)
  notes = follow_the_advice(outcrop, Tool.all)
  expect left_unless_missed(notes) == [outcrop.unit]
}

// The candidates, apart from any that she could be at only by having missed its fossils.
fn left_unless_missed(notes: Notes) -> List<Unit> {
  candidates(catalog.units, notes)
    .filter(unit => not notes.readings.has(:barren) or unit.profile.allows(:barren))
}

// Follows the advice through every result that keeps some candidate, and lists where it ends.
fn endings(notes: Notes) -> List<Notes> {
  test = best_test(catalog.units, notes, Tool.all) else return [notes]
  results = test.readings().map(reading => notes.after(:reading(reading)))
  results.filter(next => not candidates(catalog.units, next).is_empty()).flat_map(endings)
}

test "with a full kit, only None found leaves the advice undecided, and each unit has a path" {
  ends = endings(Notes().after(:surface(each(Surface.fresh, Surface.weathered))))
  for notes in ends {
    expect candidates(catalog.units, notes).size == 1 or notes.readings.has(:barren)
    expect left_unless_missed(notes).size <= 1
  }

  expect catalog.units.all(unit => ends.any(notes => candidates(catalog.units, notes) == [unit]))
}

test "an outcrop of the Knoll Limestone always shows its fossils" {
  outcrops = List.filled_by(600, seed => invent(catalog.units, u32(seed)))
  knolls = outcrops.filter(outcrop => outcrop.unit.code == "Sk")
  expect not knolls.is_empty()
  expect knolls.all(outcrop => outcrop.reading(:fossils) is :shells | :crinoids)
}

test "with any kit, the advice never loses it" (seed: u32, kit: List<Tool>) {
  outcrop = invent(catalog.units, seed)
  expect candidates(catalog.units, follow_the_advice(outcrop, kit)).has(outcrop.unit)
}

test "every unit turns up, both fresh and weathered" {
  outcrops = List.filled_by(600, seed => invent(catalog.units, u32(seed)))
  expect Set.of(outcrops.map(outcrop => (outcrop.unit.code, outcrop.surface))).size == 48
}
