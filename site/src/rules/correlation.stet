// How the stations of a traverse narrow each other. What reaches a station from one side doesn't
// depend on the other side, so one sweep each way does for them all.
import ./evidence { Evidence, Observation, Tie }
import ./narrowing { count_after, fits }
import ./notes { Choice, Notes }
import ./position { Position, converse }
import ./traverse { Station, Traverse, changes_only, is_withdrawal }
import ./unit { Unit }

part proofs/correlation

// For each station, the levels of some of its units.
type Sweep = List<List<Int>>

// Whether the levels give each station a unit that fits its observations, with all positions
// holding.
spec fn is_assignment(units: [Unit], stations: [Station], levels: [Int]) -> Bool {
  levels.size == stations.size
    and (every at, level in levels {
      0 <= level < units.size and fits(units[level], stations[at].notes)
    })
    and every at in 1..levels.size {
      stations[at].position.holds(units, levels[at], levels[at - 1])
    }
}

// The worst harm would be for true positions to rule out the unit that she stood on.
pub proof fn every_assignment_is_kept(units: [Unit], stations: [Station], levels: [Int], at: Int) {
  require is_assignment(units, stations, levels) and 0 <= at < stations.size
  require units.all_distinct(unit => unit.code)
  claim evidence_at(units, stations, at).candidates(units).has(units[levels[at]])

  an_assignment_fits_earlier(units, stations, levels, at)
  an_assignment_fits_later(units, stations, levels, at)
}

// By the last claim, something fits at every station if there's an assignment, and by this one,
// only then.
pub proof fn every_candidate_has_an_assignment(
  units: [Unit],
  stations: [Station],
  at: Int,
  level: Int,
) {
  require 0 <= at < stations.size and 0 <= level < units.size
  require units.all_distinct(unit => unit.code)
  require every i in 0..stations.size {
    not evidence_at(units, stations, i).candidates(units).is_empty()
  }

  require evidence_at(units, stations, at).candidates(units).has(units[level])

  spec levels = assignment_through(units, stations, at, level)
  claim is_assignment(units, stations, levels) and levels[at] == level

  prove every i in 0..stations.size {
    any_fits_earlier(units, stations, i) and any_fits_later(units, stations, i)
  } by {
    prove units.has(evidence_at(units, stations, i).candidates(units)[0])
  }

  the_way_back_holds(units, stations, at, level)
  the_way_on_holds(units, stations, at, level)
}

// Each count is worked out before the press. These say that it's what the traverse gives afterward.
pub proof fn a_choice_shows_its_count(
  units: [Unit],
  before: Traverse,
  after: Traverse,
  choice: Choice,
) {
  spec at = before.open_index

  require changes_only(before, after, before.stations[at].number, it => Station {
    ..it,
    notes: it.notes.after(choice),
  })

  spec evidence = evidence_at(units, before.stations, at)
  claim count_after(evidence.placed(units), evidence.notes, choice)
    == evidence_at(units, after.stations, at).candidates(units).size

  what_reaches_a_station_stays(units, before.stations, after.stations, at)
}

pub proof fn a_position_shows_its_count(
  units: [Unit],
  before: Traverse,
  after: Traverse,
  position: Position,
) {
  spec at = before.open_index

  require changes_only(before, after, before.stations[at].number, it => Station { ..it, position })

  claim position_counts(units, before.stations, at)[Int(position)]
    == evidence_at(units, after.stations, at).candidates(units).size

  what_reaches_a_station_stays(units, before.stations, after.stations, at)
  prove after.stations == supposing(before.stations, at, position)
}

pub proof fn a_withdrawal_shows_its_units(
  units: [Unit],
  before: Traverse,
  after: Traverse,
  withdrawn: [Observation],
) {
  spec at = before.open_index
  spec evidence = evidence_at(units, before.stations, at)

  require every observation in withdrawn { evidence.observations().has(observation) }
  require is_withdrawal(before, after, before.stations[at].number, withdrawn)

  claim evidence.without(withdrawn) == evidence_at(units, after.stations, at)

  what_reaches_a_station_stays(units, before.stations, after.stations, at)
  (forward, back) = (sweep_forward(units, before.stations), sweep_back(units, before.stations))
  prove evidence_at(units, after.stations, at) == gather(units, after.stations, forward, back, at)
  withdrawn_positions_leave_no_ties(
    units, before.stations, after.stations, forward, back, at, withdrawn,
  )
}

pub fn evidence_at(units: [Unit], stations: [Station], at: Int) -> Evidence {
  require 0 <= at < stations.size
  claim is_evidence_at(units, stations, at, result)
  claim result.notes == stations[at].notes

  // Only its own position and the following station's bear on it, and neither counts twice.
  claim every tie in result.ties {
    any i in max(at, 1)..min(at + 2, stations.size) {
      tie.station == stations[i].number
        and tie.previous == stations[i - 1].number
        and tie.position == stations[i].position
    }
  }

  claim if stations.all_distinct(station => station.number) {
    result.ties.all_distinct(tie => tie.station)
  }

  (forward, back) = (sweep_forward(units, stations), sweep_back(units, stations))
  evidence = gather(units, stations, forward, back, at)

  // The two sweeps meet here: a unit fits just when both of them keep it.
  prove every level, unit in units {
    if units.all_distinct(other => other.code) {
      evidence.fits(unit)
        == (fits_earlier(units, stations, at, level) and fits_later(units, stations, at, level))
    }
  } by {
    the_sweeps_meet(units, stations, forward, back, at, level)
  }

  evidence
}

pub fn evidence_at_each(units: [Unit], stations: [Station]) -> List<Evidence> {
  claim result.size == stations.size
  claim every at, evidence in result { evidence == evidence_at(units, stations, at) }

  (forward, back) = (sweep_forward(units, stations), sweep_back(units, stations))
  List.filled_by(stations.size, at => gather(units, stations, forward, back, at))
}

// The number that's printed beside each choice of position, in the order of Position.all.
pub fn position_counts(units: [Unit], stations: [Station], at: Int) -> List<Int> {
  require 0 <= at < stations.size

  (forward, back) = (sweep_forward(units, stations), sweep_back(units, stations))
  Position.all.map(
    position => gather(units, supposing(copy stations, at, position), forward, back, at)
      .candidates(units).size
  )
}

fn supposing(take stations: List<Station>, at: Int, position: Position) -> List<Station> {
  stations[at].position = position
  stations
}

fn gather(units: [Unit], stations: [Station], forward: Sweep, back: Sweep, at: Int) -> Evidence {
  require 0 <= at < stations.size and forward.size == stations.size and back.size == stations.size
  claim if units.all_distinct(unit => unit.code) {
    every level, unit in units {
      result.fits(unit)
        == (fits(unit, stations[at].notes)
          and (at == 0 or allows(units, stations[at].position, forward[at - 1], level))
          and (at + 1 == stations.size
            or allows(units, converse(stations[at + 1].position), back[at + 1], level)))
    }
  }

  here = stations[at]
  var ties = List<Tie>()
  if at > 0 and here.position != :unknown {
    ties.push(tie(here, stations[at - 1], allowed_codes(units, here.position, forward[at - 1])))
  }

  if stations.get(at + 1) is some(next) and next.position != :unknown {
    ties.push(tie(next, here, allowed_codes(units, converse(next.position), back[at + 1])))
  }

  Evidence { notes: here.notes, ties }
}

fn tie(later: Station, earlier: Station, take codes: List<Text>) -> Tie {
  Tie {
    station: later.number,
    previous: earlier.number,
    position: later.position,
    allowed_codes: codes,
  }
}

// The candidates that each station would have if the following station's position were Not known.
fn sweep_forward(units: [Unit], stations: [Station]) -> Sweep {
  claim result.size == stations.size
  claim every at, levels in result { lists_earlier_fits(units, stations, at, levels) }
  claim every at, station in stations {
    result[at] == levels_left(units, station.notes, station.position, result.get(at - 1) else [])
  }

  var left: Sweep = []
  for at, station in stations {
    invariant left.size == at
    invariant every i, levels in left { lists_earlier_fits(units, stations, i, levels) }

    left.push(levels_left(units, station.notes, station.position, left.last() else []))
  }

  left
}

// The candidates that each station would have if its own position were Not known.
fn sweep_back(units: [Unit], stations: [Station]) -> Sweep {
  claim result.size == stations.size
  claim every at, levels in result { lists_later_fits(units, stations, at, levels) }
  claim every at, station in stations {
    result[at]
      == if stations.get(at + 1) is some(next) {
        levels_left(units, station.notes, converse(next.position), result[at + 1])
      } else {
        levels_left(units, station.notes, :unknown, [])
      }
  }

  var left: Sweep = List.filled(stations.size, List<Int>())
  for at, station in reverse stations {
    invariant every i in at + 1..left.size { lists_later_fits(units, stations, i, left[i]) }

    left[at] = if stations.get(at + 1) is some(next) {
      levels_left(units, station.notes, converse(next.position), left[at + 1])
    } else {
      levels_left(units, station.notes, :unknown, [])
    }
  }

  left
}

fn levels_left(units: [Unit], notes: Notes, position: Position, others: [Int]) -> List<Int> {
  claim every level: Int {
    result.has(level)
      == (0 <= level < units.size
        and fits(units[level], notes)
        and allows(units, position, others, level))
  }

  var levels = List<Int>()
  for level, unit in units {
    if fits(unit, notes) and allows(units, position, others, level) { levels.push(level) }
  }

  levels
}

fn allowed_codes(units: [Unit], position: Position, others: [Int]) -> List<Text> {
  claim if units.all_distinct(unit => unit.code) {
    every level, unit in units {
      result.has(unit.code) == allows(units, position, others, level)
    }
  }

  var codes = List<Text>()
  for level, unit in units {
    if allows(units, position, others, level) { codes.push(unit.code) }
  }

  codes
}

// If nothing fits at the other station, the fault is there, so it rules out nothing here.
fn allows(units: [Unit], position: Position, others: [Int], level: Int) -> Bool {
  others.is_empty() or others.any(other => position.holds(units, level, other))
}
