// The outcrops that she has visited, in their order along the ground, which needn't be that of
// their numbers. A change names its station by number, since another tab may have opened or removed
// one meanwhile, and does nothing if that station has gone.
import json { Json }
import ./evidence { Observation, readings_among }
import ./notes { Choice, Notes }
import ./position { Position }

pub const max_stations = 100

pub data Station {
  key number: Int,
  label: Text = "",
  notes: Notes,
  position: Position = :unknown,  // This is against the station before.
}

pub type Traverse { pub readonly stations: List<Station>, pub readonly open_index: Int }
  claim 0 <= @open_index < @stations.size <= max_stations
  claim @stations[0].position == :unknown
  claim every station in @stations { station.number >= 1 }
  // allow(slow-guard): a list of over 100 has been refused by now.
  claim every later in 0..@stations.size {
    every earlier in 0..later { @stations[earlier].number != @stations[later].number }
  }

pub Traverse is Json

pub fn Traverse.new(notes: Notes) -> Traverse {
  claim result.stations == [Station { number: 1, notes }]

  Traverse { stations: [Station { number: 1, notes }], open_index: 0 }
}

pub fn Traverse.open_station(self) -> read Station { @stations[@open_index] }

fn Traverse.index_of(self, number: Int) -> Int? {
  @stations.find_where(station => station.number == number)
}

pub fn Traverse.open(edit self, number: Int) {
  claim @stations == old @stations
  claim every i, station in @stations { station.number != number or @open_index == i }

  @open_index = @index_of(number) else return
}

fn Traverse.next_number(self) -> Int {
  (@stations.map(station => station.number).max() else panic("a traverse is never empty")) + 1
}

spec fn is_one_above_the_highest(number: Int, stations: [Station]) -> Bool {
  (every station in stations { station.number < number })
    and any station in stations { station.number == number - 1 }
}

// Returns false if the traverse is full.
pub fn Traverse.add_station(edit self) -> Bool {
  spec before = old @stations
  claim result == (before.size < 100)
  claim if not result { self == old self }
  claim if result {
    @stations == before + [Station { number: @open_station().number, notes: Notes() }]
      and is_one_above_the_highest(@open_station().number, before)
  }

  if @stations.size == max_stations { return false }
  @stations.push(Station { number: @next_number(), notes: Notes() })
  @open_index = @stations.size - 1
  true
}

pub type Insertion = inserted(number: Int, has_cleared_position: Bool) | full | no_such_station

// Adds an empty station just before that one, and opens it. The one that's pushed along loses its
// position, since she didn't note that against the new station.
pub fn Traverse.insert_before(edit self, number: Int) -> Insertion {
  spec before = old @stations
  claim (result == :full) == (before.size == 100)
  claim if result is not :inserted(_, _) { self == old self }
  claim if before.all(station => station.number != number) { self == old self }
  claim every place, pushed in before {
    if pushed.number == number and before.size < 100 {
      @open_index == place
        and @stations.size == before.size + 1
        and is_one_above_the_highest(@stations[place].number, before)
        and result == :inserted(@stations[place].number, pushed.position != :unknown)
        and @stations[place] == Station { number: @stations[place].number, notes: Notes() }
        and @stations[place + 1] == Station { ..pushed, position: :unknown }
        and every i, was in before {
          i == place or @stations[if i < place { i } else { i + 1 }] == was
        }
    }
  }

  claim no_position_strays(before, @stations)

  if @stations.size == max_stations { return :full }
  at = @index_of(number) else return :no_such_station
  new_number = @next_number()
  had_position = @stations[at].position != :unknown
  @stations[at].position = :unknown
  @stations.insert(at, Station { number: new_number, notes: Notes() })
  @open_index = at
  :inserted(new_number, had_position)
}

// The harm would be for a position to come to lie against a station that it wasn't noted against.
spec fn no_position_strays(before: [Station], after: [Station]) -> Bool {
  every i in 1..after.size {
    after[i].position == :unknown or any was in 1..before.size {
      before[was] == after[i] and before[was - 1].number == after[i - 1].number
    }
  }
}

// Opens the station before the one that's removed, or else the first.
pub fn Traverse.remove(edit self, number: Int) {
  spec before = old @stations
  claim if before.size == 1 or before.all(station => station.number != number) { self == old self }
  claim every gone, removed in before {
    if removed.number == number and before.size > 1 {
      @stations.size == before.size - 1 and every i, station in @stations {
        station
          == if i == gone {
            Station { ..before[i + 1], position: :unknown }
          } else {
            before[if i < gone { i } else { i + 1 }]
          }
      }
    }
  }

  claim no_position_strays(before, @stations)

  at = @index_of(number) else return
  if @stations.size == 1 { return }
  _ = @stations.remove(at)
  if at < @stations.size { @stations[at].position = :unknown }
  @open_index = max(at - 1, 0)
}

pub fn Traverse.choose(edit self, number: Int, choice: Choice) {
  claim changes_only(old self, self, number, it => Station { ..it, notes: it.notes.after(choice) })

  at = @index_of(number) else return
  @stations[at].notes = @stations[at].notes.after(choice)
}

// Withdraws readings that were made at that station, and positions that bear on it.
pub fn Traverse.withdraw(edit self, number: Int, withdrawn: [Observation]) {
  claim is_withdrawal(old self, self, number, withdrawn)

  for observation in withdrawn {
    if observation is :position(tie) { @set_position(tie.station, tie.previous, :unknown) }
  }

  at = @index_of(number) else return
  @stations[at].notes = @stations[at].notes.without(readings_among(withdrawn))
}

pub spec fn is_withdrawal(
  before: Traverse,
  after: Traverse,
  number: Int,
  withdrawn: [Observation],
) -> Bool {
  after.open_index == before.open_index
    and after.stations.size == before.stations.size
    and withdrawn.size <= Size.max_items()
    and every i, was in before.stations {
      after.stations[i] == Station {
        ..was,
        notes: if was.number == number {
          was.notes.without(readings_among(withdrawn))
        } else {
          was.notes
        },
        position: if i > 0 and names_position(withdrawn, was, before.stations[i - 1]) {
          :unknown
        } else {
          was.position
        },
      }
    }
}

spec fn names_position(observations: [Observation], later: Station, earlier: Station) -> Bool {
  any observation in observations {
    observation is :position(tie) and tie.station == later.number and tie.previous == earlier.number
  }
}

// This does nothing unless `previous` is still the number of the station before.
pub fn Traverse.set_position(edit self, number: Int, previous: Int, position: Position) {
  spec before = old @stations
  spec are_neighbors = any i in 1..before.size {
    before[i].number == number and before[i - 1].number == previous
  }

  claim if are_neighbors {
    changes_only(old self, self, number, it => Station { ..it, position })
  } else {
    self == old self
  }

  at = @index_of(number) else return
  if at > 0 and @stations[at - 1].number == previous { @stations[at].position = position }
}

pub fn Traverse.set_label(edit self, number: Int, label: Text) {
  claim changes_only(old self, self, number, it => Station { ..it, label })

  at = @index_of(number) else return
  @stations[at].label = label
}

pub fn Traverse.start_over(edit self, number: Int) {
  claim changes_only(old self, self, number, it => Station {
    number,
    label: it.label,
    notes: Notes(),
  })

  at = @index_of(number) else return
  @stations[at].notes = Notes()
  @stations[at].position = :unknown
}

// The station with that number has had the change, and all else is as it was.
pub spec fn changes_only(
  before: Traverse,
  after: Traverse,
  number: Int,
  change: fn(Station) -> Station,
) -> Bool {
  after.open_index == before.open_index
    and after.stations.size == before.stations.size
    and every i, station in before.stations {
      after.stations[i] == if station.number == number { change(station) } else { station }
    }
}
