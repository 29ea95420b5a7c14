// What the two sweeps find, and why that's just the units that some assignment gives.
part of correlation

// Whether the unit at a level would be a candidate if the following position were Not known.
spec fn fits_earlier(units: [Unit], stations: [Station], at: Int, level: Int) -> Bool {
  if not (0 <= at < stations.size and 0 <= level < units.size) { return false }
  fits(units[level], stations[at].notes)
    and ((every other in 0..units.size { not fits_earlier(units, stations, at - 1, other) })
      or any other in 0..units.size {
        fits_earlier(units, stations, at - 1, other)
          and stations[at].position.holds(units, level, other)
      })
}

// Whether it would be one if the station's own position were Not known.
spec fn fits_later(units: [Unit], stations: [Station], at: Int, level: Int) -> Bool {
  if not (0 <= at < stations.size and 0 <= level < units.size) { return false }
  fits(units[level], stations[at].notes)
    and (at + 1 == stations.size
      or (every other in 0..units.size { not fits_later(units, stations, at + 1, other) })
      or any other in 0..units.size {
        fits_later(units, stations, at + 1, other)
          and stations[at + 1].position.holds(units, other, level)
      })
}

spec fn any_fits_earlier(units: [Unit], stations: [Station], at: Int) -> Bool {
  any level in 0..units.size { fits_earlier(units, stations, at, level) }
}

spec fn any_fits_later(units: [Unit], stations: [Station], at: Int) -> Bool {
  any level in 0..units.size { fits_later(units, stations, at, level) }
}

spec fn lists_earlier_fits(units: [Unit], stations: [Station], at: Int, levels: [Int]) -> Bool {
  every level: Int {
    levels.has(level) == fits_earlier(units, stations, at, level)
  }
}

spec fn lists_later_fits(units: [Unit], stations: [Station], at: Int, levels: [Int]) -> Bool {
  every level: Int { levels.has(level) == fits_later(units, stations, at, level) }
}

spec fn is_evidence_at(units: [Unit], stations: [Station], at: Int, evidence: Evidence) -> Bool {
  not units.all_distinct(unit => unit.code) or every level, unit in units {
    evidence.fits(unit)
      == (fits_earlier(units, stations, at, level) and fits_later(units, stations, at, level))
  }
}

proof fn the_sweeps_meet(
  units: [Unit],
  stations: [Station],
  forward: Sweep,
  back: Sweep,
  at: Int,
  level: Int,
) {
  require 0 <= at < stations.size and 0 <= level < units.size
  require forward.size == stations.size and back.size == stations.size
  require at == 0 or lists_earlier_fits(units, stations, at - 1, forward[at - 1])
  require at + 1 == stations.size or lists_later_fits(units, stations, at + 1, back[at + 1])

  spec fits_notes = fits(units[level], stations[at].notes)
  claim fits_earlier(units, stations, at, level)
    == (fits_notes and (at == 0 or allows(units, stations[at].position, forward[at - 1], level)))
  claim fits_later(units, stations, at, level)
    == (fits_notes
      and (at + 1 == stations.size
        or allows(units, converse(stations[at + 1].position), back[at + 1], level)))
}

proof fn an_assignment_fits_earlier(units: [Unit], stations: [Station], levels: [Int], at: Int) {
  require is_assignment(units, stations, levels) and 0 <= at < stations.size
  claim fits_earlier(units, stations, at, levels[at])

  if at > 0 { an_assignment_fits_earlier(units, stations, levels, at - 1) }
}

proof fn an_assignment_fits_later(units: [Unit], stations: [Station], levels: [Int], at: Int) {
  require is_assignment(units, stations, levels) and 0 <= at < stations.size
  claim fits_later(units, stations, at, levels[at])

  if at + 1 < stations.size { an_assignment_fits_later(units, stations, levels, at + 1) }
}

// Works outward from one station's level, and gives each neighbor some level that will do.
spec fn assignment_through(units: [Unit], stations: [Station], at: Int, level: Int) -> [Int] {
  range_list(0, stations.size).map(i => if i < at {
    way_back(units, stations, at, level, i)
  } else {
    way_on(units, stations, at, level, i)
  })
}

spec fn way_back(units: [Unit], stations: [Station], at: Int, level: Int, i: Int) -> Int {
  if i >= at {
    level
  } else {
    step_back(units, stations, i, way_back(units, stations, at, level, i + 1))
  }
}

spec fn way_on(units: [Unit], stations: [Station], at: Int, level: Int, i: Int) -> Int {
  decreases max(i - at, 0)

  if i <= at {
    level
  } else {
    step_on(units, stations, i, way_on(units, stations, at, level, i - 1))
  }
}

spec fn holds_at(units: [Unit], stations: [Station], at: Int, level: Int, earlier: Int) -> Bool {
  0 <= at < stations.size
    and 0 <= level < units.size
    and 0 <= earlier < units.size <= Size.max_items()
    and stations[at].position.holds(units, level, earlier)
}

spec fn step_back(units: [Unit], stations: [Station], to: Int, later: Int) -> Int {
  claim if any_fits_earlier(units, stations, to) and fits_earlier(units, stations, to + 1, later) {
    fits_earlier(units, stations, to, result) and holds_at(units, stations, to + 1, later, result)
  }

  last_below(
    units.size,
    level => fits_earlier(units, stations, to, level)
      and holds_at(units, stations, to + 1, later, level),
  )
}

spec fn step_on(units: [Unit], stations: [Station], to: Int, earlier: Int) -> Int {
  claim if any_fits_later(units, stations, to) and fits_later(units, stations, to - 1, earlier) {
    fits_later(units, stations, to, result) and holds_at(units, stations, to, result, earlier)
  }

  last_below(
    units.size,
    level => fits_later(units, stations, to, level)
      and holds_at(units, stations, to, level, earlier),
  )
}

spec fn last_below(end: Int, will_do: fn(Int) -> Bool) -> Int {
  claim every level in 0..end { will_do(result) or not will_do(level) }

  if end <= 0 { 0 } else if will_do(end - 1) { end - 1 } else { last_below(end - 1, will_do) }
}

proof fn the_way_back_holds(units: [Unit], stations: [Station], at: Int, level: Int) {
  require every i in 0..stations.size { any_fits_earlier(units, stations, i) }
  require fits_earlier(units, stations, at, level)
  claim every i in 0..=at {
    fits_earlier(units, stations, i, way_back(units, stations, at, level, i))
  }
}

proof fn the_way_on_holds(units: [Unit], stations: [Station], at: Int, level: Int) {
  require every i in 0..stations.size { any_fits_later(units, stations, i) }
  require fits_later(units, stations, at, level)
  claim every i in at..stations.size {
    fits_later(units, stations, i, way_on(units, stations, at, level, i))
  }
}

// What the sweeps bring to a station depends on neither its notes nor the two positions beside it.
proof fn what_reaches_a_station_stays(units: [Unit], before: [Station], after: [Station], at: Int) {
  require 0 <= at < before.size and after.size == before.size
  require every i in 0..at { after[i] == before[i] }
  require every i in at + 1..before.size {
    after[i].notes == before[i].notes and (i == at + 1 or after[i].position == before[i].position)
  }

  claim at == 0 or sweep_forward(units, after)[at - 1] == sweep_forward(units, before)[at - 1]
  claim at + 1 == before.size
    or sweep_back(units, after)[at + 1] == sweep_back(units, before)[at + 1]

  prove every i in 0..at {
    sweep_forward(units, after)[i] == sweep_forward(units, before)[i]
  }

  prove every i in at + 1..before.size {
    sweep_back(units, after)[i] == sweep_back(units, before)[i]
  }
}

proof fn withdrawn_positions_leave_no_ties(
  units: [Unit],
  before: [Station],
  after: [Station],
  forward: Sweep,
  back: Sweep,
  at: Int,
  withdrawn: [Observation],
) {
  require 0 <= at < before.size and after.size == before.size
  require forward.size == before.size and back.size == before.size
  require every i, was in before {
    after[i].number == was.number
      and (after[i].position == was.position or after[i].position == :unknown)
  }

  require at + 1 == before.size or before[at].number != before[at + 1].number

  spec evidence = gather(units, before, forward, back, at)

  require every tie in evidence.ties {
    withdrawn.has(:position(tie))
      == (after[if tie.station == before[at].number { at } else { at + 1 }].position == :unknown)
  }

  claim gather(units, after, forward, back, at).ties == evidence.without(withdrawn).ties
}
