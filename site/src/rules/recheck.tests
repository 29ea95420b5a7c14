import ./evidence { Tie, readings_among }
import ./field_tests { Reading }
import ./narrowing { candidates }
import ./notes { Notes }
import ./profile { Profile }
import ./samples { codes, noting, sample }

fn rock(code: Str, color: Reading, grain: Reading, acid: Reading) -> Unit {
  sample(code, Profile { color: :always(color), grain: :always(grain), acid: :always(acid) })
}

const units: List<Unit> = [
  rock("lime", :gray, :very_fine, :brisk_fizz),
  rock("grit", :gray, :coarse, :no_fizz),
  rock("wacke", :gray, :coarse, :no_fizz),
  rock("sand", :red, :medium, :no_fizz),
]

fn advice(notes: Notes) -> List<(List<Reading>, List<Text>)> {
  rechecks(units, Evidence { notes })
    .map(recheck => (readings_among(recheck.observations), codes(recheck.units)))
}

test "either side of a contradiction may be wrong, but an innocent reading isn't blamed" {
  expect advice(noting([:gray, :coarse, :brisk_fizz]))
    == [([:brisk_fizz], ["grit", "wacke"]), ([:coarse], ["lime"])]
}

test "two readings are named together when neither alone is to blame" {
  notes = noting([:green, :medium, :weak_fizz])
  expect advice(notes) == [([:green, :weak_fizz], ["sand"])]
  expect advice(notes.after(:surface(:weathered))) == [([:weak_fizz], ["sand"])]
}

test "an empty catalog gives nothing to recheck" {
  expect rechecks([], Evidence { notes: noting([:gray]) }).is_empty()
}

test "there's advice just when nothing fits, and following it shows the units promised" (
  readings: List<Reading>,
) {
  notes = noting(readings)
  expect rechecks(units, Evidence { notes }).is_empty() != candidates(units, notes).is_empty()
  for recheck in rechecks(units, Evidence { notes }) {
    withdrawn = readings_among(recheck.observations)
    rest = noting(notes.readings.filter(reading => not withdrawn.has(reading)))
    expect candidates(units, rest) == recheck.units
    expect notes.without(withdrawn) == rest
  }
}

test "each of a station's two positions counts as one observation" {
  own = Tie { station: 2, previous: 1, position: :same, allowed_codes: ["lime"] }
  next = Tie { station: 3, previous: 2, position: :same, allowed_codes: ["grit", "wacke"] }
  found = rechecks(units, Evidence { notes: noting([:red]), ties: [own, next] })
  expect found.map(recheck => codes(recheck.units)) == [["grit", "wacke"], ["lime"], ["sand"]]
  expect found.map(recheck => recheck.observations) == [
    [:reading(:red), :position(own)],
    [:reading(:red), :position(next)],
    [:position(own), :position(next)],
  ]
}
