// All that bears on which unit an outcrop is: her notes there, and how it lies against its
// neighbors.
import ./field_tests { Reading }
import ./narrowing
import ./notes { Notes }
import ./position { Position }
import ./unit { Unit }

// The position of a station against the previous one, by their numbers, as it bears on one of the
// two.
pub data Tie { station: Int, previous: Int, position: Position, allowed_codes: List<Text> }

pub fn Tie.allows(self, unit: Unit) -> Bool { @allowed_codes.has(unit.code) }

pub type Observation = reading(Reading) | position(Tie)

pub data Evidence { notes: Notes, ties: List<Tie> = [] }

// The units that the positions leave for her readings to choose among.
pub fn Evidence.placed(self, units: [Unit]) -> List<Unit> {
  units.filter(unit => @ties.all(tie => tie.allows(unit)))
}

pub fn Evidence.fits(self, unit: Unit) -> Bool {
  @ties.all(tie => tie.allows(unit)) and narrowing.fits(unit, @notes)
}

pub fn Evidence.candidates(self, units: [Unit]) -> List<Unit> {
  // So the rules about readings, such as their counts and the next test, apply to the placed units.
  claim result == narrowing.candidates(@placed(units), @notes)

  units.filter(unit => @fits(unit))
}

// Whether one unit fits, though the outcrop's own observations would leave more.
pub fn Evidence.is_settled_by_position(self, units: [Unit]) -> Bool {
  @candidates(units).size == 1 and narrowing.candidates(units, @notes).size > 1
}

pub fn Evidence.observations(self) -> List<Observation> {
  @notes.readings.map(reading => Observation.reading(reading))
    + @ties.map(tie => Observation.position(tie))
}

pub fn Evidence.rules_out(self, observation: Observation, unit: Unit) -> Bool {
  match observation {
    :reading(reading) => narrowing.rules_out(reading, unit, @notes)
    :position(tie) => not tie.allows(unit)
  }
}

// The observations that count against a unit.
pub fn Evidence.reasons_against(self, unit: Unit) -> List<Observation> {
  claim result.is_empty() == @fits(unit)
  claim every reading: Reading {
    result.has(:reading(reading))
      == (@notes.readings.has(reading) and narrowing.rules_out(reading, unit, @notes))
  }

  claim every tie: Tie {
    result.has(:position(tie)) == (@ties.has(tie) and not tie.allows(unit))
  }

  claim not result.has(:reading(:barren))

  // Each is there once, since their number is how near the unit comes to fitting.
  claim if @ties.all_distinct(tie => tie.station) {
    result.all_distinct(observation => observation)
  }

  @observations().filter(observation => @rules_out(observation, unit))
}

// What would be left if she withdrew those observations.
pub fn Evidence.without(self, withdrawn: [Observation]) -> Evidence {
  Evidence {
    notes: @notes.without(readings_among(withdrawn)),
    ties: @ties.filter(tie => not withdrawn.has(:position(tie))),
  }
}

pub fn readings_among(observations: [Observation]) -> List<Reading> {
  claim every reading: Reading { result.has(reading) == observations.has(:reading(reading)) }

  var readings = List<Reading>()
  for observation in observations {
    if observation is :reading(reading) { readings.push(reading) }
  }

  readings
}
