// What the survey has recorded about how a rock answers each test.
import ./field_tests { FieldTest, Reading }

pub type Record =
  | unrecorded
  | always(Reading)
  | between(low: Reading, high: Reading)  // Both ends are included.
  | one_of(List<Reading>)                 // This suits a test with no scale, such as fossils.

// Whether a rock with this record could give the reading.
pub fn Record.allows(self, reading: Reading) -> Bool {
  match self {
    :unrecorded => true
    :always(only) => reading == only
    :between(low, high) => Int(low) <= Int(reading) <= Int(high)
    :one_of(readings) => readings.has(reading)
  }
}

pub fn Record.text(self) -> Text {
  match self {
    :unrecorded => "Not recorded"
    :always(only) => only.label
    // These labels are whole clauses, so they need quotes.
    :between(low, high) if low.test == :hardness =>
      "From “{low.label.lower_ascii()}” to “{high.label.lower_ascii()}”"
    :between(low, high) => "{low.label} to {high.label.lower_ascii()}"
    :one_of(readings) => {
      var text = ""
      for i, reading in readings {
        if i > 0 {
          text.add(if i == readings.size - 1 { " or " } else { ", " })
        }

        text.add(if i == 0 { reading.label } else { reading.label.lower_ascii() })
      }

      text
    }
  }
}

fn Record.is_about(self, test: FieldTest) -> Bool {
  match self {
    :unrecorded => true
    :always(only) => only.test == test
    :between(low, high) => low.test == test and high.test == test and Int(low) < Int(high)
    :one_of(readings) => readings.size > 1 and readings.all(reading => reading.test == test)
  }
}

pub data Profile {
  color: Record = :unrecorded,
  grain: Record = :unrecorded,
  bedding: Record = :unrecorded,
  fossils: Record = :unrecorded,
  acid: Record = :unrecorded,
  hardness: Record = :unrecorded,
  fracture: Record = :unrecorded,
  magnetism: Record = :unrecorded,
}

pub fn Profile.record(self, test: FieldTest) -> read Record {
  // The other claims all look records up here. The fields are in the order of the tests.
  claim result
    == [@color, @grain, @bedding, @fossils, @acid, @hardness, @fracture, @magnetism][Int(test)]

  match test {
    :color => @color
    :grain => @grain
    :bedding => @bedding
    :fossils => @fossils
    :acid => @acid
    :hardness => @hardness
    :fracture => @fracture
    :magnetism => @magnetism
  }
}

pub fn Profile.allows(self, reading: Reading) -> Bool { @record(reading.test).allows(reading) }

// A backward range, or a reading filed under the wrong test, would match nothing at all.
pub fn Profile.is_well_formed(self) -> Bool {
  FieldTest.all.all(test => @record(test).is_about(test))
}
