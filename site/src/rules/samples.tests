// Small units and notes for the tests of the rules.
import ./field_tests { Reading }
import ./notes { Notes }
import ./profile { Profile }
import ./unit { Unit }

pub fn sample(code: Str, profile: Profile) -> Unit {
  Unit {
    code,
    name: code,
    period: :silurian,
    rock: :shale,
    meters: 10,
    base: :sharp,
    profile,
    locality: "",
    description: "",
    field_mark: "",
  }
}

pub fn noting(readings: [Reading]) -> Notes {
  var notes = Notes()
  for reading in readings { notes = notes.after(:reading(reading)) }
  notes
}

pub fn codes(units: [Unit]) -> List<Text> { units.map(unit => unit.code) }
