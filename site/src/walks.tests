// Made-up traverses, for the model and for the page.
import random
import ./district/catalog
import ./model { Model, Stop, can_give, can_lie }
import ./rules/field_tests { Reading }
import ./rules/notes { Notes }
import ./rules/position { Position }
import ./rules/traverse { Traverse }

// Most of what's noted is true of a walk up and down the column, or nothing would ever fit.
pub fn walk(seed: u32, length: Int) -> List<Stop> {
  var dice = random.new(seed)
  var stops = List<Stop>(), level = dice.below(24)
  for at in 0..length {
    earlier = catalog.units[level]
    level = if dice.below(3) == 0 { dice.below(24) } else { (level + 23 + dice.below(3)) % 24 }
    unit = catalog.units[level]
    var notes = Model { surface: if dice.below(4) == 0 { :weathered } else { :fresh } }
    for _ in 0..dice.below(6) {
      is_misread = dice.below(8) == 0
      readings = Reading.all.filter(reading => is_misread or can_give(unit, reading))
      notes = notes.noting(readings[dice.below(readings.size)])
    }

    is_misplaced = dice.below(4) == 0
    positions = Position.all.filter(position => is_misplaced or can_lie(unit, position, earlier))
    position = if at == 0 { Position.unknown } else { positions[dice.below(positions.size)] }
    stops.push(Stop { number: at + 1, notes, position })
  }

  stops
}

// The same stops, as if she had come upon them in another order.
pub fn out_of_order(take stops: List<Stop>, seed: u32) -> List<Stop> {
  var dice = random.new(seed), numbers = stops.map(stop => stop.number)
  dice.shuffle(edit numbers)
  for at, number in numbers { stops[at].number = number }
  stops
}

// Makes the stations in the order of their numbers, which run from 1. The highest is left open,
// unless `open` is the number of another.
pub fn traverse_of(stops: [Stop], open: Int? = none) -> Traverse {
  var traverse = Traverse(Notes())
  for number in 2..=stops.size {
    at = stops.find_where(stop => stop.number == number) else panic("a number is missing")
    if stops[at..].first_where(stop => stop.number < number) is some(following) {
      expect traverse.insert_before(following.number) == :inserted(number, false)
    } else {
      expect traverse.add_station()
    }
  }

  for at, stop in stops {
    traverse.choose(stop.number, :surface(stop.notes.surface))
    for reading in stop.notes.readings { traverse.choose(stop.number, :reading(reading)) }
    if at > 0 {
      traverse.set_position(stop.number, stops[at - 1].number, stop.position)
    }
  }

  if open is some(number) { traverse.open(number) }
  traverse
}
