// Why withdrawing a near miss's conflicts lets in the units that share them, and no others.
part of recheck

proof fn withdrawing_lets_in_just_the_group(units: [Unit], notes: Notes, miss: Unit) {
  require near_misses(units, notes).has(miss)
  claim candidates(units, notes.without(conflicts(miss, notes)))
    == near_misses(units, notes).filter(unit => conflicts(unit, notes) == conflicts(miss, notes))

  doubted = conflicts(miss, notes)
  prove every unit in units {
    fits(unit, notes.without(doubted)) == (conflicts(unit, notes) == doubted)
  } by {
    fits_only_with_the_same_conflicts(notes, miss, unit)
  }

  prove candidates(units, notes.without(doubted))
    == units.filter(unit => conflicts(unit, notes) == doubted)
  filter_twice(
    units,
    unit => is_near_miss(units, notes, unit),
    unit => conflicts(unit, notes) == doubted,
  )
}

// A unit that fits once the miss's conflicts are withdrawn has no conflicts but those. It can't
// have fewer of them, so it has them all.
proof fn fits_only_with_the_same_conflicts(notes: Notes, miss: Unit, unit: Unit) {
  require conflicts(miss, notes).size <= conflicts(unit, notes).size
  claim fits(unit, notes.without(conflicts(miss, notes)))
    == (conflicts(unit, notes) == conflicts(miss, notes))

  filter_within(
    notes.readings,
    reading => rules_out(reading, unit, notes),
    reading => rules_out(reading, miss, notes),
  )
  if fits(unit, notes.without(conflicts(miss, notes))) {
    prove every reading in notes.readings {
      rules_out(reading, miss, notes) or not rules_out(reading, unit, notes)
    }
  }
}

proof fn filter_twice(units: [Unit], wide: fn(Unit) -> Bool, narrow: fn(Unit) -> Bool) {
  require every unit in units { wide(unit) or not narrow(unit) }
  claim units.filter(wide).filter(narrow) == units.filter(narrow)
}

proof fn filter_within(
  readings: [Reading],
  narrow: fn(Reading) -> Bool,
  wide: fn(Reading) -> Bool,
) {
  claim if every reading in readings { wide(reading) or not narrow(reading) } {
    readings.filter(narrow).size < readings.filter(wide).size
      or readings.filter(narrow) == readings.filter(wide)
  }
}
