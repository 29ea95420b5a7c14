import ../district/catalog
import ../model { Stop, can_lie, model_at }
import ../walks { traverse_of, walk }
import ./samples { codes }

fn results(stops: [Stop]) -> List<List<Text>> {
  evidence_at_each(catalog.units, traverse_of(stops).stations)
    .map(evidence => codes(evidence.candidates(catalog.units)))
}

test "each station's candidates are the model's, whether or not everything fits" {
  var stuck = 0, narrowed = 0
  for seed in 0..200 {
    stops = walk(u32(seed), 1 + seed % 7)
    for at, left in results(stops) {
      expect left == codes(model_at(stops, at).left())
      if left.is_empty() {
        stuck += 1
      } else if left.size < stops[at].notes.left().size {
        narrowed += 1
      }
    }
  }

  expect stuck > 100 and narrowed > 100
}

test "three stations' candidates are the units that they have in some assignment" (seed: u32) {
  stops = walk(seed, 3)
  fitting = stops.map(stop => stop.notes.left())
  var used = Set<(Int, Text)>()
  for second in fitting[1] {
    firsts = fitting[0].filter(first => can_lie(second, stops[1].position, first))
    thirds = fitting[2].filter(third => can_lie(third, stops[2].position, second))
    if firsts.is_empty() or thirds.is_empty() { continue }
    for first in firsts { used.add((0, first.code)) }
    used.add((1, second.code))
    for third in thirds { used.add((2, third.code)) }
  }

  if used.is_empty() {
    expect results(stops).any(left => left.is_empty())
  } else {
    for at, left in results(stops) {
      expect left == codes(catalog.units).filter(code => used.has((at, code)))
    }
  }
}
