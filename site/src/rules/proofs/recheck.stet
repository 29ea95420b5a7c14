// Why withdrawing the reasons against a near miss lets in just the units that share them.
part of recheck

proof fn withdrawing_lets_in_just_the_group(units: [Unit], evidence: Evidence, miss: Unit) {
  require near_misses(units, evidence).has(miss)
  claim evidence.without(evidence.reasons_against(miss)).candidates(units)
    == near_misses(units, evidence)
      .filter(unit => evidence.reasons_against(unit) == evidence.reasons_against(miss))

  withdrawn = evidence.reasons_against(miss)
  prove every unit in units {
    evidence.without(withdrawn).fits(unit) == (evidence.reasons_against(unit) == withdrawn)
  } by {
    fits_only_with_the_same_reasons(evidence, miss, unit)
  }

  prove evidence.without(withdrawn).candidates(units)
    == units.filter(unit => evidence.reasons_against(unit) == withdrawn)
  filter_twice(
    units,
    unit => is_near_miss(units, evidence, unit),
    unit => evidence.reasons_against(unit) == withdrawn,
  )
}

// A unit that fits once the reasons against the miss are withdrawn has no other reason against it.
// It can't have fewer of them, so it has them all.
proof fn fits_only_with_the_same_reasons(evidence: Evidence, miss: Unit, unit: Unit) {
  require evidence.reasons_against(miss).size <= evidence.reasons_against(unit).size
  claim evidence.without(evidence.reasons_against(miss)).fits(unit)
    == (evidence.reasons_against(unit) == evidence.reasons_against(miss))

  filter_within(
    evidence.observations(),
    observation => evidence.rules_out(observation, unit),
    observation => evidence.rules_out(observation, miss),
  )
  if evidence.without(evidence.reasons_against(miss)).fits(unit) {
    prove every observation in evidence.observations() {
      evidence.rules_out(observation, miss) or not evidence.rules_out(observation, unit)
    } by {
      what_is_not_withdrawn_still_counts(
        evidence,
        evidence.reasons_against(miss),
        observation,
        unit,
      )
    }
  }
}

proof fn what_is_not_withdrawn_still_counts(
  evidence: Evidence,
  withdrawn: [Observation],
  kept: Observation,
  unit: Unit,
) {
  require evidence.observations().has(kept) and evidence.without(withdrawn).fits(unit)
  claim withdrawn.has(kept) or not evidence.rules_out(kept, unit)
}

proof fn filter_twice(units: [Unit], wide: fn(Unit) -> Bool, narrow: fn(Unit) -> Bool) {
  require every unit in units { wide(unit) or not narrow(unit) }
  claim units.filter(wide).filter(narrow) == units.filter(narrow)
}

proof fn filter_within(
  observations: [Observation],
  narrow: fn(Observation) -> Bool,
  wide: fn(Observation) -> Bool,
) {
  claim if every observation in observations { wide(observation) or not narrow(observation) } {
    observations.filter(narrow).size < observations.filter(wide).size
      or observations.filter(narrow) == observations.filter(wide)
  }
}
