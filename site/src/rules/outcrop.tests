import ../district/catalog
import ./field_tests { Tool }
import ./narrowing { candidates }
import ./next_test { best_test }

fn follow_the_advice(outcrop: Outcrop, kit: [Tool]) -> Notes {
  var notes = Notes().after(:surface(outcrop.surface))
  while best_test(catalog.units, notes, kit) is some(test) {
    notes = notes.after(:reading(outcrop.reading(test)))
  }

  notes
}

test "with a full kit, the advice singles out the unit of any outcrop" (seed: u32) {
  outcrop = invent(catalog.units, seed)
  expect candidates(catalog.units, follow_the_advice(outcrop, Tool.all)) == [outcrop.unit]
}

test "with any kit, the advice never loses it" (seed: u32, kit: List<Tool>) {
  outcrop = invent(catalog.units, seed)
  expect candidates(catalog.units, follow_the_advice(outcrop, kit)).has(outcrop.unit)
}

test "every unit turns up, both fresh and weathered" {
  outcrops = List.filled_by(600, seed => invent(catalog.units, u32(seed)))
  expect Set.of(outcrops.map(outcrop => (outcrop.unit.code, outcrop.surface))).size == 48
}
