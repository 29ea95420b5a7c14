// Phrases that several views share.
import ./rules/evidence { Observation }
import ./rules/field_tests { Reading }
import ./rules/position { Position }
import ./rules/unit { Unit }

pub fn tally(fitting: Int, total: Int) -> Text {
  verb = if fitting == 1 { "fits" } else { "fit" }
  "{fitting} of {total} units {verb}"
}

pub fn noted(reading: Reading) -> Text { "{reading.test.label}: {reading.label.lower_ascii()}" }

// Why an observation counts against a unit.
pub fn reason(unit: Unit, observation: Observation) -> Text {
  match observation {
    :reading(reading) =>
      "{reading.test.label} on record: {unit.profile.record(reading.test).text().lower_ascii()}"
    :position(tie) =>
      "Station {tie.station}'s position: {lie(tie.position, tie.previous).lower_ascii()}"
  }
}

// A position against the station with that number.
pub fn lie(position: Position, previous: Int) -> Text {
  match position {
    :unknown => position.label
    :same => "Same unit as station {previous}"
    else => "{position.label} station {previous}"
  }
}

pub fn subject(observation: Observation) -> Text {
  match observation {
    :reading(reading) => reading.test.label.lower_ascii()
    :position(tie) => "station {tie.station}'s position"
  }
}

pub fn subjects(observations: [Observation]) -> Text { observations.map(subject).join(" and ") }
