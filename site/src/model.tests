// A slow, plain version of the rules, from SPEC.md and README.md. It shares only the catalog and
// the tables with the page, so keep it apart from the code in rules/.
import ./district/catalog
import ./rules/field_tests { FieldTest, Reading, Tool }
import ./rules/notes { Surface }
import ./rules/position { Position }
import ./rules/profile { Record }
import ./rules/unit { Unit }

// The position of the stop with index `owner`, and the units that it keeps at this outcrop.
// `station` and `previous` are the numbers of that stop and of the one before it.
pub data Bound { owner: Int, station: Int, previous: Int, position: Position, kept: List<Unit> }

pub data Model { readings: List<Reading> = [], surface: Surface = :fresh, bounds: List<Bound> = [] }

pub fn record_of(unit: Unit, test: FieldTest) -> Record {
  match test {
    :color => unit.profile.color
    :grain => unit.profile.grain
    :bedding => unit.profile.bedding
    :fossils => unit.profile.fossils
    :acid => unit.profile.acid
    :hardness => unit.profile.hardness
    :fracture => unit.profile.fracture
    :magnetism => unit.profile.magnetism
  }
}

pub fn results_of(test: FieldTest) -> List<Reading> {
  Reading.all.filter(reading => reading.test == test)
}

pub fn can_give(unit: Unit, reading: Reading) -> Bool {
  match record_of(unit, reading.test) {
    :unrecorded => true
    :always(only) => only == reading
    :between(low, high) => Reading.all[Int(low)..Int(high) + 1].has(reading)
    :one_of(listed) => listed.has(reading)
  }
}

pub fn Model.forgetting(self, tests: [FieldTest]) -> Model {
  Model { ..self, readings: @readings.filter(reading => not tests.has(reading.test)) }
}

pub fn Model.noting(self, reading: Reading) -> Model {
  if @readings.has(reading) { return self }
  Model { ..self, readings: @forgetting([reading.test]).readings + [reading] }
}

// The tests whose readings count against a unit.
pub fn Model.tests_against(self, unit: Unit) -> List<FieldTest> {
  believed = if @surface == :weathered { @forgetting([:color]).readings } else { @readings }
  telling = believed.filter(reading => reading != :barren)
  telling.filter(reading => not can_give(unit, reading)).map(reading => reading.test)
}

pub fn Model.barring(self, unit: Unit) -> List<Bound> {
  @bounds.filter(bound => not bound.kept.has(unit))
}

pub fn Model.left(self) -> List<Unit> {
  catalog.units.filter(unit => @tests_against(unit).is_empty() and @barring(unit).is_empty())
}

// Why a candidate's fit is in doubt, in the page's words.
pub fn Model.doubts(self, unit: Unit) -> List<Text> {
  var doubts = List<Text>()
  for reading in @readings {
    if record_of(unit, reading.test) is :unrecorded {
      doubts.push("no record for {reading.test.label.lower_ascii()}")
    }
  }

  kinds = results_of(:fossils).filter(reading => can_give(unit, reading))
  if @readings.has(:barren) and not kinds.has(:barren) {
    names = kinds.map(kind => kind.label.lower_ascii()).join(" or ")
    doubts.push("its fossils may have been missed, so look for {names}")
  }

  doubts
}

pub fn Model.counts(self, test: FieldTest) -> List<Int> {
  results_of(test).map(reading => @noting(reading).left().size)
}

pub fn Model.worst(self, test: FieldTest) -> Int { @counts(test).max() else panic("no results") }

fn Model.average(self, test: FieldTest) -> F64 {
  counts = @counts(test)
  F64(counts.sum(count => count * count)) / F64(counts.sum())
}

pub fn Model.suggestion(self, kit: [Tool]) -> FieldTest? {
  remaining = @left().size
  var best: FieldTest? = none
  for test in FieldTest.all {
    if @readings.any(reading => reading.test == test) { continue }
    if test.tool is some(tool) and not kit.has(tool) { continue }
    if not @counts(test).any(count => 0 < count < remaining) { continue }
    if best is some(rival) {
      if @worst(rival) < @worst(test) { continue }
      if @worst(rival) == @worst(test) and @average(rival) <= @average(test) { continue }
    }

    best = test
  }

  best
}

pub data Mistakes { tests: List<FieldTest> = [], owners: List<Int> = [] }

pub fn Model.mending(self, mistakes: Mistakes) -> Model {
  bounds = @bounds.filter(bound => not mistakes.owners.has(bound.owner))
  Model { ..@forgetting(mistakes.tests), bounds }
}

// The fewest observations to forget for a unit to fit, found by forgetting every set in turn.
pub fn Model.rechecks(self) -> List<Mistakes> {
  if not @left().is_empty() { return [] }
  var sets: List<Mistakes> = [Mistakes {}]
  for reading in @readings {
    sets += sets.map(set => Mistakes { ..set, tests: set.tests + [reading.test] })
  }

  for bound in @bounds {
    sets += sets.map(set => Mistakes { ..set, owners: set.owners + [bound.owner] })
  }

  enough = sets.filter(set => not @mending(set).left().is_empty())
  fewest = enough.map(set => set.tests.size + set.owners.size).min()
  enough.filter(set => set.tests.size + set.owners.size == fewest)
}

pub fn tests_that_part(a: Unit, b: Unit) -> List<FieldTest> {
  shared = Reading.all.filter(reading => can_give(a, reading) and can_give(b, reading))
  FieldTest.all.filter(test => shared.all(reading => reading.test != test))
}

pub fn lookalike_of(unit: Unit) -> Unit {
  ranked = catalog.units.filter(other => other != unit).sorted_by(other => {
    parting = tests_that_part(unit, other)
    alike = Reading.all.count(reading => can_give(unit, reading) == can_give(other, reading))
    (parting.size, parting.has(:color) or parting.has(:grain), -alike)
  })

  ranked[0]
}

pub data Stop { number: Int, notes: Model = Model {}, position: Position = :unknown }

fn depth(unit: Unit) -> Int {
  catalog.units.find_where(listed => listed.code == unit.code) else panic("no such unit")
}

pub fn can_lie(unit: Unit, position: Position, earlier: Unit) -> Bool {
  rise = depth(earlier) - depth(unit)
  match position {
    :unknown => true
    :same => rise == 0
    :directly_above => rise == 1 or (rise > 1 and unit.base == :unconformity)
    :directly_below => rise == -1 or (rise < -1 and earlier.base == :unconformity)
    :somewhere_above => rise >= 0
    :somewhere_below => rise <= 0
  }
}

pub fn placing(stops: [Stop], at: Int, position: Position) -> List<Stop> {
  var changed: List<Stop> = stops
  changed[at].position = position
  changed
}

// What the position of stop `owner` keeps at stop `at`, which is that one or the one before.
fn kept_by(stops: [Stop], owner: Int, at: Int) -> List<Unit> {
  position = stops[owner].position
  others =
    model_at(placing(stops, owner, :unknown), if at == owner { at - 1 } else { owner }).left()
  if others.is_empty() { return catalog.units }
  catalog.units.filter(unit => others.any(other => {
    if at == owner { can_lie(unit, position, other) } else { can_lie(other, position, unit) }
  }))
}

pub fn model_at(stops: [Stop], at: Int) -> Model {
  var model = stops[at].notes
  for owner, stop in stops {
    if (owner == at or owner == at + 1) and stop.position != :unknown {
      model.bounds.push(Bound {
        owner,
        station: stop.number,
        previous: stops[owner - 1].number,
        position: stop.position,
        kept: kept_by(stops, owner, at),
      })
    }
  }

  model
}
