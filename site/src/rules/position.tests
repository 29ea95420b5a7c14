import ../district/catalog

// The units that can lie that way against the one with this code.
fn lying(position: Position, code: Str) -> Text {
  other = catalog.units.find_where(unit => unit.code == code) else panic("no such unit")
  var found = List<Text>()
  for level, unit in catalog.units {
    if position.holds(catalog.units, level, other) { found.push(unit.code) }
  }

  found.join(" ")
}

test "a unit rests on the next one down, or on any below if its base is an unconformity" {
  expect lying(:directly_below, "Cg") == "Cs"
  expect lying(:directly_below, "Sk") == "Or Ot Os Oq"
  expect lying(:directly_above, "Sp") == "Pb Cm Dc Sw"
  expect lying(:directly_above, "Pb") == "Ps"
}

test "nothing lies directly beyond either end of the column" {
  expect lying(:directly_above, "Pm") == "" and lying(:directly_below, "Oq") == ""
}

test "somewhere above or below includes the same unit" {
  expect lying(:same, "Ps") == "Ps"
  expect lying(:somewhere_above, "Ps") == "Pm Pd Ps"
  expect lying(:somewhere_below, "Ot") == "Ot Os Oq"
}
