// Why a unit that fits the observations may still be the wrong one.
import ./field_tests { FieldTest, Reading }
import ./narrowing { fits }
import ./notes { Notes }
import ./profile { Record }
import ./unit { Unit }

pub type Doubt =
  | no_record(FieldTest)
  | missed_fossils(Record)  // The record says which to look for.

pub fn doubts_about(unit: Unit, notes: Notes) -> List<Doubt> {
  claim every doubt: Doubt {
    result.has(doubt) == (fits(unit, notes) and applies(doubt, unit, notes))
  }

  claim result.all_distinct(doubt => doubt)

  if not fits(unit, notes) { return [] }
  gaps = notes.readings.filter(reading => unit.profile.record(reading.test) is :unrecorded)
  var doubts = gaps.map(reading => Doubt.no_record(reading.test))
  if notes.readings.has(:barren) and not unit.profile.allows(:barren) {
    doubts.push(:missed_fossils(unit.profile.fossils))
  }

  doubts
}

spec fn applies(doubt: Doubt, unit: Unit, notes: Notes) -> Bool {
  match doubt {
    :no_record(test) =>
      unit.profile.record(test) is :unrecorded and notes.readings.any(noted => noted.test == test)
    :missed_fossils(record) => record == unit.profile.fossils
      and notes.readings.has(:barren)
      and record is not :unrecorded
      and not names(record, :barren)
  }
}

spec fn names(record: Record, reading: Reading) -> Bool {
  match record {
    :unrecorded => false
    :always(only) => reading == only
    :between(low, high) => Int(low) <= Int(reading) <= Int(high)
    :one_of(listed) => listed.has(reading)
  }
}

// The harm would be to name a unit with no warning, when its record doesn't bear out what she saw.
pub proof fn an_undoubted_fit_is_on_record(unit: Unit, notes: Notes, reading: Reading) {
  require fits(unit, notes) and doubts_about(unit, notes).is_empty()
  require notes.readings.has(reading)
  claim names(unit.profile.record(reading.test), reading)
    or (reading.test == :color and notes.surface == :weathered)
}
