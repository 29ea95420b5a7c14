// How the stations of a traverse narrow each other. What reaches a station from one side doesn't
// depend on the other side, so one sweep each way does for them all.
import ./evidence { Evidence, Tie }
import ./narrowing { fits }
import ./notes { Notes }
import ./position { Position, converse }
import ./traverse { Station }
import ./unit { Unit }

// For each station, the levels of some of its units.
type Sweep = List<List<Int>>

pub fn evidence_at(units: [Unit], stations: [Station], at: Int) -> Evidence {
  require 0 <= at < stations.size

  gather(units, stations, sweep_forward(units, stations), sweep_back(units, stations), at)
}

pub fn evidence_at_each(units: [Unit], stations: [Station]) -> List<Evidence> {
  (forward, back) = (sweep_forward(units, stations), sweep_back(units, stations))
  List.filled_by(stations.size, at => gather(units, stations, forward, back, at))
}

// The number that's printed beside each choice of position, in the order of Position.all.
pub fn position_counts(units: [Unit], stations: [Station], at: Int) -> List<Int> {
  require 0 <= at < stations.size

  (forward, back) = (sweep_forward(units, stations), sweep_back(units, stations))
  var supposed: List<Station> = stations
  var counts = List<Int>()
  for position in Position.all {
    supposed[at].position = position
    counts.push(gather(units, supposed, forward, back, at).candidates(units).size)
  }

  counts
}

fn gather(units: [Unit], stations: [Station], forward: Sweep, back: Sweep, at: Int) -> Evidence {
  here = stations[at]
  var ties = List<Tie>()
  if at > 0 and here.position != :unknown {
    ties.push(tie(here, stations[at - 1], allowed_codes(units, here.position, forward[at - 1])))
  }

  if stations.get(at + 1) is some(next) and next.position != :unknown {
    ties.push(tie(next, here, allowed_codes(units, converse(next.position), back[at + 1])))
  }

  Evidence { notes: here.notes, ties }
}

fn tie(later: Station, earlier: Station, take codes: List<Text>) -> Tie {
  Tie {
    station: later.number,
    against: earlier.number,
    position: later.position,
    allowed_codes: codes,
  }
}

// The candidates that each station would have if the following station's position were Not known.
fn sweep_forward(units: [Unit], stations: [Station]) -> Sweep {
  var left: Sweep = []
  for station in stations {
    left.push(levels_left(units, station.notes, station.position, left.last() else []))
  }

  left
}

// The candidates that each station would have if its own position were Not known.
fn sweep_back(units: [Unit], stations: [Station]) -> Sweep {
  var left: Sweep = List.filled(stations.size, List<Int>())
  for at, station in reverse stations {
    left[at] = if stations.get(at + 1) is some(next) {
      levels_left(units, station.notes, converse(next.position), left[at + 1])
    } else {
      levels_left(units, station.notes, :unknown, [])
    }
  }

  left
}

fn levels_left(units: [Unit], notes: Notes, position: Position, others: [Int]) -> List<Int> {
  var levels = List<Int>()
  for level, unit in units {
    if fits(unit, notes) and allows(units, position, others, level) { levels.push(level) }
  }

  levels
}

fn allowed_codes(units: [Unit], position: Position, others: [Int]) -> List<Text> {
  var codes = List<Text>()
  for level, unit in units {
    if allows(units, position, others, level) { codes.push(unit.code) }
  }

  codes
}

// If nothing fits at the other station, the fault is there, so it rules out nothing here.
fn allows(units: [Unit], position: Position, others: [Int], level: Int) -> Bool {
  others.is_empty() or others.any(other => position.holds(units, level, other))
}
