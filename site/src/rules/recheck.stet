// Which observations to doubt when nothing fits.
import ./field_tests { Reading }
import ./narrowing { candidates, conflicts }
import ./notes { Notes }
import ./unit { Unit }

// The units that the fewest observations count against, or no units if any fits outright.
pub fn near_misses(units: [Unit], notes: Notes) -> List<Unit> {
  claim result.is_empty() == (units.is_empty() or not candidates(units, notes).is_empty())
  claim every miss in result { units.has(miss) and conflicts(miss, notes).size > 0 }
  claim every miss in result {
    every unit in units { conflicts(miss, notes).size <= conflicts(unit, notes).size }
  }

  nearest = units.min_by(unit => conflicts(unit, notes).size) else return []
  fewest = conflicts(nearest, notes).size
  if fewest == 0 { return [] }
  units.filter(unit => conflicts(unit, notes).size == fewest)
}

// Without these readings, these units would fit.
pub data Recheck { readings: List<Reading>, units: List<Unit> }

// The smallest sets of readings that could be at fault. Those that bar the most units come first.
pub fn rechecks(units: [Unit], notes: Notes) -> List<Recheck> {
  var barred = Map<List<Reading>, List<Unit>>()
  for miss in near_misses(units, notes) {
    barred.get_or_insert(conflicts(miss, notes), []).push(miss)
  }

  barred
    .map((readings, misses) => Recheck { readings, units: misses })
    .sorted_by(recheck => -recheck.units.size)
}
