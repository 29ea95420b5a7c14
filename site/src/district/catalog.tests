import ../rules/lookalike { decisive_tests }
import ../rules/field_tests { FieldTest }

test "every record is filed under its own test" {
  expect units.filter(unit => not unit.profile.is_well_formed()).is_empty()
}

// A range of colors would match whichever happen to be listed between its ends.
test "no unit has a range for a test that has no scale" {
  test = each(FieldTest.color, FieldTest.fossils, FieldTest.fracture)
  expect not units.any(unit => unit.profile.record(test) is :between(_, _))
}

test "no two units share a code or a name" {
  expect Set.of(units.map(unit => unit.code)).size == units.size
  expect Set.of(units.map(unit => unit.name)).size == units.size
}

test "any two units can be told apart, even on a weathered face" {
  for i, a in units {
    for b in units[..i] { expect decisive_tests(a, b).any(test => test != :color) }
  }
}

test "a unit's neighbors are the next younger and the next older" {
  chert = find("Ct") else panic("the chert is missing")
  expect above(chert)?.name == "Lantern Shale"
  expect below(chert)?.name == "Highscar Limestone"
  expect above(units[0]) is none and below(units[units.size - 1]) is none
}
