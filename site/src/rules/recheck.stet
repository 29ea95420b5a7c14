// Which observations to recheck when nothing fits.
import ./evidence { Evidence, Observation }
import ./unit { Unit }

part proofs/recheck

// The units that the fewest observations count against, or no units if any fits outright.
pub fn near_misses(units: [Unit], evidence: Evidence) -> List<Unit> {
  claim result.is_empty() == (units.is_empty() or not evidence.candidates(units).is_empty())
  claim every miss in result { units.has(miss) and evidence.reasons_against(miss).size > 0 }
  claim every miss in result {
    every unit in units {
      evidence.reasons_against(miss).size <= evidence.reasons_against(unit).size
    }
  }

  // None of the nearest is left out or repeated.
  claim result == units.filter(unit => is_near_miss(units, evidence, unit))

  nearest = units.min_by(unit => evidence.reasons_against(unit).size) else return []
  fewest = evidence.reasons_against(nearest).size

  // Being no farther than any other unit is being as near as the nearest.
  prove every unit in units {
    is_near_miss(units, evidence, unit)
      == (fewest > 0 and evidence.reasons_against(unit).size == fewest)
  }

  if fewest == 0 { return [] }
  prove every unit in units { not evidence.fits(unit) }
  units.filter(unit => evidence.reasons_against(unit).size == fewest)
}

spec fn is_near_miss(units: [Unit], evidence: Evidence, unit: Unit) -> Bool {
  count = evidence.reasons_against(unit).size
  count > 0 and units.all(other => count <= evidence.reasons_against(other).size)
}

// Without these observations, these units would fit.
pub data Recheck { observations: List<Observation>, units: List<Unit> }

// The smallest sets of observations that could be at fault. Those that bar the most units come
// first.
pub fn rechecks(units: [Unit], evidence: Evidence) -> List<Recheck> {
  claim result.is_empty() == (units.is_empty() or not evidence.candidates(units).is_empty())

  // A Withdraw button shows just the units that it promised, and never leaves her with none.
  claim every recheck in result {
    recheck.units == evidence.without(recheck.observations).candidates(units)
  }

  claim every recheck in result { not recheck.units.is_empty() }

  // No innocent observation is blamed. She noted each, and it rules out every unit that's listed.
  claim every recheck in result {
    every unit in recheck.units { evidence.reasons_against(unit) == recheck.observations }
  }

  // No unit could be let in by withdrawing fewer, and every unit that's as near is offered.
  claim every recheck in result {
    every unit in units {
      recheck.observations.size <= evidence.reasons_against(unit).size
    }
  }

  claim every miss in near_misses(units, evidence) {
    any recheck in result { recheck.units.has(miss) }
  }

  claim result.all_distinct(recheck => recheck.observations)
  claim every i in 1..result.size { result[i - 1].units.size >= result[i].units.size }

  groups = grouped_by_reasons(near_misses(units, evidence), evidence)
  prove every group in groups {
    group.units == evidence.without(group.observations).candidates(units)
  } by {
    withdrawing_lets_in_just_the_group(units, evidence, group.units[0])
  }

  prove every group in groups {
    every unit in units {
      group.observations.size <= evidence.reasons_against(unit).size
    }
  } by {
    prove near_misses(units, evidence).has(group.units[0])
  }

  groups.sorted_by(recheck => -recheck.units.size)
}

fn grouped_by_reasons(misses: [Unit], evidence: Evidence) -> List<Recheck> {
  claim every group in result {
    not group.units.is_empty()
      and group.units == misses.filter(miss => evidence.reasons_against(miss) == group.observations)
  }

  claim every miss in misses {
    any group in result { group.observations == evidence.reasons_against(miss) }
  }

  claim result.all_distinct(group => group.observations)

  var barred = Map<List<Observation>, List<Unit>>()
  for at, miss in misses {
    invariant every seen in misses[..at] { barred.has(evidence.reasons_against(seen)) }
    invariant every observations, group in barred {
      not group.is_empty()
        and group == misses[..at].filter(seen => evidence.reasons_against(seen) == observations)
    }

    barred.get_or_insert(evidence.reasons_against(miss), []).push(miss)
  }

  barred.map((observations, units) => Recheck { observations, units })
}
