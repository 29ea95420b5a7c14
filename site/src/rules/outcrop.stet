// A made-up exposure of one unit, to practice on.
import random
import ./field_tests { FieldTest, Reading }
import ./notes { Notes, Surface }
import ./unit { Unit }

pub data Outcrop { unit: Unit, surface: Surface, readings: List<Reading> }

const stains: List<Reading> = [:white, :green, :buff, :red]

// A seed always gives the same outcrop, so it's all that has to be saved.
pub fn invent(units: [Unit], seed: u32) -> Outcrop {
  require not units.is_empty()
  claim units.has(result.unit)

  // Every test has a reading, and only one.
  claim result.readings.size == FieldTest.all.size
  claim every i, reading in result.readings { reading.test == FieldTest.all[i] }

  // Practice is fair: only a stain can differ from what's on record for the unit.
  claim every reading in result.readings {
    result.unit.profile.allows(reading) or (reading.test == :color and result.surface == :weathered)
  }

  var dice = random.new(seed)
  unit = units[dice.below(units.size)]
  surface = if dice.below(3) == 0 { Surface.weathered } else { Surface.fresh }
  var readings = List<Reading>()
  for test in FieldTest.all {
    possible = possible_readings(unit, surface, test)
    readings.push(possible[dice.below(possible.size)])
  }

  Outcrop { unit, surface, readings }
}

fn possible_readings(unit: Unit, surface: Surface, test: FieldTest) -> List<Reading> {
  if test == :color and surface == :weathered { return stains }

  // The survey would have noticed anything striking, so a gap gets the bottom of the scale.
  if unit.profile.record(test) is :unrecorded { return test.readings()[..1] }
  test.readings().filter(reading => unit.profile.allows(reading))
}

pub fn Outcrop.reading(self, test: FieldTest) -> Reading {
  @readings.first_where(reading => reading.test == test) else panic("every test has a reading")
}

// The readings in the notes that aren't what the outcrop shows.
pub fn Outcrop.misreadings(self, notes: Notes) -> List<Reading> {
  notes.readings.filter(reading => not @readings.has(reading))
}
