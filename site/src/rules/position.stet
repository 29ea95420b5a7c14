// How an outcrop lies against the station before it. A unit's level is its index in the column,
// which has the youngest first, so a higher unit has a lower level.
import json { Json }
import ./unit { Unit }

pub table Position | label: Str {
  unknown          | "Not known"
  same             | "Same unit"
  directly_above   | "Directly above"
  directly_below   | "Directly below"
  somewhere_above  | "Somewhere above"
  somewhere_below  | "Somewhere below"
}

pub Position is Json

// Whether the unit at one level can lie this way against the unit at the other.
pub fn Position.holds(self, units: [Unit], level: Int, other: Int) -> Bool {
  // Whatever the contacts, the column is never turned upside down.
  claim if result and level < other { self is :unknown | :directly_above | :somewhere_above }
  claim if result and level > other { self is :unknown | :directly_below | :somewhere_below }

  match self {
    :unknown => true
    :same => level == other
    :directly_above => rests_on(units, level, other)
    :directly_below => rests_on(units, other, level)
    :somewhere_above => level <= other
    :somewhere_below => level >= other
  }
}

fn rests_on(units: [Unit], upper: Int, lower: Int) -> Bool {
  upper < lower and (lower - 1 == upper or units.get(upper)?.base == :unconformity)
}

// The same position, as it's seen from the other station.
pub table converse(position: Position) -> Position {
  :unknown         => :unknown
  :same            => :same
  :directly_above  => :directly_below
  :directly_below  => :directly_above
  :somewhere_above => :somewhere_below
  :somewhere_below => :somewhere_above
}

pub proof fn a_position_reads_both_ways(units: [Unit], position: Position, level: Int, other: Int) {
  claim converse(position).holds(units, other, level) == position.holds(units, level, other)
}
