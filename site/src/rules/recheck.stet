// Which observations to doubt when nothing fits.
import ./field_tests { Reading }
import ./narrowing { candidates, conflicts, fits, rules_out }
import ./notes { Notes }
import ./unit { Unit }

part proofs/recheck

// The units that the fewest observations count against, or no units if any fits outright.
pub fn near_misses(units: [Unit], notes: Notes) -> List<Unit> {
  claim result.is_empty() == (units.is_empty() or not candidates(units, notes).is_empty())
  claim every miss in result { units.has(miss) and conflicts(miss, notes).size > 0 }
  claim every miss in result {
    every unit in units { conflicts(miss, notes).size <= conflicts(unit, notes).size }
  }

  // None of the nearest is left out or repeated.
  claim result == units.filter(unit => is_near_miss(units, notes, unit))

  nearest = units.min_by(unit => conflicts(unit, notes).size) else return []
  fewest = conflicts(nearest, notes).size
  prove every unit in units {
    is_near_miss(units, notes, unit) == (fewest > 0 and conflicts(unit, notes).size == fewest)
  }

  if fewest == 0 { return [] }
  prove every unit in units { not fits(unit, notes) }
  units.filter(unit => conflicts(unit, notes).size == fewest)
}

spec fn is_near_miss(units: [Unit], notes: Notes, unit: Unit) -> Bool {
  against = conflicts(unit, notes).size
  against > 0 and units.all(other => against <= conflicts(other, notes).size)
}

// Without these readings, these units would fit.
pub data Recheck { readings: List<Reading>, units: List<Unit> }

// The smallest sets of readings that could be at fault. Those that bar the most units come first.
pub fn rechecks(units: [Unit], notes: Notes) -> List<Recheck> {
  claim result.is_empty() == (units.is_empty() or not candidates(units, notes).is_empty())

  // A Withdraw button shows just the units that it promised, and never leaves her with none.
  claim every recheck in result {
    recheck.units == candidates(units, notes.without(recheck.readings))
  }

  claim every recheck in result { not recheck.units.is_empty() }

  // No innocent reading is blamed. She noted each, and it rules out every unit that's listed.
  claim every recheck in result {
    every unit in recheck.units { conflicts(unit, notes) == recheck.readings }
  }

  // No unit could be let in by doubting fewer, and every unit that's as near is offered.
  claim every recheck in result {
    every unit in units { recheck.readings.size <= conflicts(unit, notes).size }
  }

  claim every miss in near_misses(units, notes) {
    any recheck in result { recheck.units.has(miss) }
  }

  claim result.all_distinct(recheck => recheck.readings)
  claim every i in 1..result.size { result[i - 1].units.size >= result[i].units.size }

  groups = grouped_by_conflicts(near_misses(units, notes), notes)
  prove every group in groups {
    group.units == candidates(units, notes.without(group.readings))
  } by {
    withdrawing_lets_in_just_the_group(units, notes, group.units[0])
  }

  prove every group in groups {
    every unit in units { group.readings.size <= conflicts(unit, notes).size }
  } by {
    prove near_misses(units, notes).has(group.units[0])
  }

  groups.sorted_by(recheck => -recheck.units.size)
}

fn grouped_by_conflicts(misses: [Unit], notes: Notes) -> List<Recheck> {
  claim every group in result {
    not group.units.is_empty()
      and group.units == misses.filter(miss => conflicts(miss, notes) == group.readings)
  }

  claim every miss in misses {
    any group in result { group.readings == conflicts(miss, notes) }
  }

  claim result.all_distinct(group => group.readings)

  var barred = Map<List<Reading>, List<Unit>>()
  for at, miss in misses {
    invariant every seen in misses[..at] { barred.has(conflicts(seen, notes)) }
    invariant every readings, group in barred {
      not group.is_empty()
        and group == misses[..at].filter(seen => conflicts(seen, notes) == readings)
    }

    barred.get_or_insert(conflicts(miss, notes), []).push(miss)
  }

  barred.map((readings, units) => Recheck { readings, units })
}
