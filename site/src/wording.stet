// Phrases that several views share.
import ./rules/field_tests { FieldTest, Reading }
import ./rules/unit { Unit }

pub fn tally(fitting: Int, total: Int) -> Text {
  verb = if fitting == 1 { "fits" } else { "fit" }
  "{fitting} of {total} units {verb}"
}

pub fn recorded(unit: Unit, test: FieldTest) -> Text {
  "{test.label} on record: {unit.profile.record(test).text().lower_ascii()}"
}

pub fn tests_of(readings: [Reading]) -> Text {
  readings.map(reading => reading.test.label.lower_ascii()).join(" and ")
}
