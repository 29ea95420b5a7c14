// Which units fit the observations.
import ./field_tests { Reading }
import ./notes { Choice, Notes }
import ./unit { Unit }

pub fn rules_out(reading: Reading, unit: Unit, notes: Notes) -> Bool {
  spec is_weathered_color = reading.test == :color and notes.surface == :weathered
  spec disagrees = match unit.profile.record(reading.test) {
    :unrecorded => false
    :always(only) => reading != only
    :between(low, high) => Int(reading) < Int(low) or Int(reading) > Int(high)
    :one_of(readings) => every listed in readings { listed != reading }
  }

  claim result == (disagrees and not is_weathered_color and reading != :barren)

  // Fossils are easily missed, so finding none counts against no unit.
  reading != :barren and notes.trusts(reading.test) and not unit.profile.allows(reading)
}

pub fn fits(unit: Unit, notes: Notes) -> Bool {
  not notes.readings.any(reading => rules_out(reading, unit, notes))
}

pub fn candidates(units: [Unit], notes: Notes) -> List<Unit> {
  claim every unit in units {
    result.has(unit) == (every reading in notes.readings { not rules_out(reading, unit, notes) })
  }

  claim every unit in result { units.has(unit) }

  // They keep the order of the column, and none is listed twice, which would swell every count.
  claim result
    == units.filter(unit => notes.readings.all(reading => not rules_out(reading, unit, notes)))
  claim if units.all_distinct(unit => unit.code) { result.all_distinct(unit => unit.code) }

  units.filter(unit => fits(unit, notes))
}

// The number that's printed beside a choice.
pub fn count_after(units: [Unit], notes: Notes, choice: Choice) -> Size {
  claim result == candidates(units, notes.after(choice)).size

  chosen = notes.after(choice)
  units.count(unit => fits(unit, chosen))
}

// The worst harm would be to lose the unit that she's standing on. That can't come of writing down
// a reading that the unit can give, a test that the survey never made on it, a weathered color, or
// that she found no fossils.
pub proof fn an_honest_reading_keeps_the_unit(
  units: [Unit],
  notes: Notes,
  unit: Unit,
  reading: Reading,
) {
  require candidates(units, notes).has(unit)
  require unit.profile.allows(reading)
    or unit.profile.record(reading.test) is :unrecorded
    or (reading.test == :color and notes.surface == :weathered)
    or reading == :barren
  claim candidates(units, notes.after(:reading(reading))).has(unit)
}

// Nor can it come of withdrawing a reading, or of marking the surface as weathered.
pub proof fn withdrawing_or_weathering_keeps_the_unit(
  units: [Unit],
  notes: Notes,
  unit: Unit,
  choice: Choice,
) {
  require candidates(units, notes).has(unit)
  require choice is :untried(_) | :surface(:weathered)
  claim candidates(units, notes.after(choice)).has(unit)
}

pub proof fn finding_no_fossils_is_like_not_looking(units: [Unit], notes: Notes) {
  claim candidates(units, notes.after(:reading(:barren)))
    == candidates(units, notes.after(:untried(:fossils)))
}
