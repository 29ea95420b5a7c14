// Made-up traverses, for the model and for the page.
import random
import ./district/catalog
import ./model { Model, Stop, can_give, can_lie }
import ./rules/field_tests { Reading }
import ./rules/notes { Notes }
import ./rules/position { Position }
import ./rules/traverse { Traverse }

// Most of what's noted is true of a walk up and down the column, or nothing would ever fit.
pub fn walk(seed: u32, length: Int) -> List<Stop> {
  var dice = random.new(seed)
  var stops = List<Stop>(), level = dice.below(24)
  for at in 0..length {
    earlier = catalog.units[level]
    level = if dice.below(3) == 0 { dice.below(24) } else { (level + 23 + dice.below(3)) % 24 }
    unit = catalog.units[level]
    var notes = Model { surface: if dice.below(4) == 0 { :weathered } else { :fresh } }
    for _ in 0..dice.below(6) {
      is_misread = dice.below(8) == 0
      readings = Reading.all.filter(reading => is_misread or can_give(unit, reading))
      notes = notes.noting(readings[dice.below(readings.size)])
    }

    is_misplaced = dice.below(4) == 0
    positions = Position.all.filter(position => is_misplaced or can_lie(unit, position, earlier))
    position = if at == 0 { Position.unknown } else { positions[dice.below(positions.size)] }
    stops.push(Stop { notes, position })
  }

  stops
}

// The stations are numbered from 1, and the last is open.
pub fn traverse_of(stops: [Stop]) -> Traverse {
  var traverse = Traverse(Notes())
  for at, stop in stops {
    if at > 0 { expect traverse.add_station() }
    traverse.choose(at + 1, :surface(stop.notes.surface))
    for reading in stop.notes.readings { traverse.choose(at + 1, :reading(reading)) }
    traverse.set_position(at + 1, at, stop.position)
  }

  traverse
}
