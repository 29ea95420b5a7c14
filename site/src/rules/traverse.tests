import ./samples { noting }

// Each station after the first is directly above the one before.
fn climb(stations: Int) -> Traverse {
  var traverse = Traverse(noting([:gray]))
  for number in 2..=stations {
    expect traverse.add_station()
    traverse.set_position(number, number - 1, :directly_above)
  }

  traverse
}

fn outline(traverse: Traverse) -> List<(Int, Position)> {
  traverse.stations.map(station => (station.number, station.position))
}

test "removal keeps the other numbers, and forgets just the following position" {
  var traverse = climb(4)
  traverse.remove(2)
  expect outline(traverse) == [(1, :unknown), (3, :unknown), (4, :directly_above)]
  expect traverse.open_station().number == 1
  expect traverse.add_station() and traverse.open_station().number == 5
}

test "the first station can be removed, but not the only one" {
  var traverse = climb(2)
  traverse.remove(1)
  traverse.remove(2)
  expect outline(traverse) == [(2, :unknown)] and traverse.open_station().number == 2
}

test "the limit is on how many stations there are, and not on their numbers" {
  var traverse = climb(100)
  expect not traverse.add_station()
  traverse.remove(50)
  expect traverse.add_station() and traverse.open_station().number == 101
}

test "a tab that hasn't heard of a removal can't note anything at the wrong station" {
  var traverse = climb(3)
  traverse.remove(2)
  before = copy traverse
  traverse.choose(2, :reading(:red))
  traverse.set_position(3, 2, :same)
  traverse.set_position(1, 0, :same)
  traverse.start_over(2)
  traverse.remove(2)
  expect traverse == before
}

test "insertion keeps the other numbers, and forgets just the position that it comes between" {
  var traverse = climb(4)
  expect traverse.insert_before(3) == :inserted(5, true) and traverse.open_station().number == 5
  expect outline(traverse)
    == [(1, :unknown), (2, :directly_above), (5, :unknown), (3, :unknown), (4, :directly_above)]
  expect traverse.insert_before(1) == :inserted(6, false) and traverse.open_index == 0
  expect traverse.stations[1..3] == climb(2).stations
}

test "insertion is refused at 100 stations, and changes nothing" {
  var traverse = climb(100)
  expect traverse.insert_before(50) == :full and traverse == climb(100)
}

test "a tab that hasn't heard of a change can't insert or note a position at the wrong place" {
  var traverse = climb(3)
  traverse.remove(3)
  expect traverse.insert_before(3) == :no_such_station and traverse.stations == climb(2).stations
  expect traverse.insert_before(2) == :inserted(3, true)
  before = copy traverse
  traverse.set_position(2, 1, :same)
  expect traverse == before
}

test "a saved traverse reads back, unless it breaks a rule" {
  saved = json.encode(climb(2))
  expect json.try_decode<Traverse>(saved) == climb(2)
  (good, bad) = each(
    (`"number":2`, `"number":1`),
    (`"number":2`, `"number":0`),
    (`"open_index":1`, `"open_index":2`),
    (`"unknown"`, `"same"`),
    (`["gray"]`, `["gray","red"]`),
  )
  expect json.try_decode<Traverse>(saved.replace(good, bad)) is none
}

test "numbers needn't rise, and the next is one more than the highest" {
  saved = json.encode(climb(3)).replace(`"number":2`, `"number":7`)
  var traverse = json.decode<Traverse>(saved)
  expect traverse.add_station()
  expect traverse.stations.map(station => station.number) == [1, 7, 3, 8]
  expect json.try_decode<Traverse>(saved.replace(`"number":3`, `"number":1`)) is none
}
