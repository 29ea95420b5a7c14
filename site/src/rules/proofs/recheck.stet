// Why withdrawing a near miss's conflicts lets in the units that share them, and no others.
part of recheck

proof fn withdrawing_lets_in_just_the_group(units: [Unit], evidence: Evidence, miss: Unit) {
  require near_misses(units, evidence).has(miss)
  claim evidence.without(evidence.against(miss)).candidates(units)
    == near_misses(units, evidence).filter(unit => evidence.against(unit) == evidence.against(miss))

  doubted = evidence.against(miss)
  prove every unit in units {
    evidence.without(doubted).fits(unit) == (evidence.against(unit) == doubted)
  } by {
    fits_only_with_the_same_conflicts(evidence, miss, unit)
  }

  prove evidence.without(doubted).candidates(units)
    == units.filter(unit => evidence.against(unit) == doubted)
  filter_twice(
    units,
    unit => is_near_miss(units, evidence, unit),
    unit => evidence.against(unit) == doubted,
  )
}

// A unit that fits once the miss's conflicts are withdrawn has no conflicts but those. It can't
// have fewer of them, so it has them all.
proof fn fits_only_with_the_same_conflicts(evidence: Evidence, miss: Unit, unit: Unit) {
  require evidence.against(miss).size <= evidence.against(unit).size
  claim evidence.without(evidence.against(miss)).fits(unit)
    == (evidence.against(unit) == evidence.against(miss))

  filter_within(
    evidence.observations(),
    observation => evidence.rules_out(observation, unit),
    observation => evidence.rules_out(observation, miss),
  )
  if evidence.without(evidence.against(miss)).fits(unit) {
    prove every observation in evidence.observations() {
      evidence.rules_out(observation, miss) or not evidence.rules_out(observation, unit)
    } by {
      what_is_not_withdrawn_still_counts(evidence, evidence.against(miss), observation, unit)
    }
  }
}

proof fn what_is_not_withdrawn_still_counts(
  evidence: Evidence,
  doubted: [Observation],
  kept: Observation,
  unit: Unit,
) {
  require evidence.observations().has(kept) and evidence.without(doubted).fits(unit)
  claim doubted.has(kept) or not evidence.rules_out(kept, unit)
}

proof fn filter_twice(units: [Unit], wide: fn(Unit) -> Bool, narrow: fn(Unit) -> Bool) {
  require every unit in units { wide(unit) or not narrow(unit) }
  claim units.filter(wide).filter(narrow) == units.filter(narrow)
}

proof fn filter_within(
  observations: [Observation],
  narrow: fn(Observation) -> Bool,
  wide: fn(Observation) -> Bool,
) {
  claim if every observation in observations { wide(observation) or not narrow(observation) } {
    observations.filter(narrow).size < observations.filter(wide).size
      or observations.filter(narrow) == observations.filter(wide)
  }
}
