import ./profile { Profile }
import ./samples { codes, noting, sample }

fn rock(code: Str, color: Reading, grain: Reading, acid: Reading) -> Unit {
  sample(code, Profile { color: :always(color), grain: :always(grain), acid: :always(acid) })
}

const units: List<Unit> = [
  rock("lime", :gray, :very_fine, :brisk_fizz),
  rock("grit", :gray, :coarse, :no_fizz),
  rock("wacke", :gray, :coarse, :no_fizz),
  rock("sand", :red, :medium, :no_fizz),
]

fn advice(notes: Notes) -> List<(List<Reading>, List<Text>)> {
  rechecks(units, notes).map(recheck => (recheck.readings, codes(recheck.units)))
}

test "either side of a contradiction may be wrong, but an innocent reading isn't blamed" {
  expect advice(noting([:gray, :coarse, :brisk_fizz]))
    == [([:brisk_fizz], ["grit", "wacke"]), ([:coarse], ["lime"])]
}

test "two readings are named together when neither alone is to blame" {
  notes = noting([:green, :medium, :weak_fizz])
  expect advice(notes) == [([:green, :weak_fizz], ["sand"])]
  expect advice(notes.after(:surface(:weathered))) == [([:weak_fizz], ["sand"])]
}

test "an empty catalog gives nothing to recheck" { expect rechecks([], noting([:gray])).is_empty() }

test "there's advice just when nothing fits, and following it shows the units promised" (
  readings: List<Reading>,
) {
  notes = noting(readings)
  expect rechecks(units, notes).is_empty() != candidates(units, notes).is_empty()
  for recheck in rechecks(units, notes) {
    rest = noting(notes.readings.filter(reading => not recheck.readings.has(reading)))
    expect candidates(units, rest) == recheck.units
    expect notes.without(recheck.readings) == rest
  }
}
