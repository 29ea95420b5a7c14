import ./profile { Profile }
import ./samples { noting, sample }

fn rock(code: Str, color: Reading, acid: Reading, hardness: Reading) -> Unit {
  sample(code, Profile { color: :always(color), acid: :always(acid), hardness: :always(hardness) })
}

// At worst, color leaves four of these, hardness three and acid two.
const units: List<Unit> = [
  rock("limestone", :gray, :brisk_fizz, :firm),
  rock("dolostone", :gray, :powder_fizz, :firm),
  rock("marl", :gray, :weak_fizz, :firm),
  rock("chert", :gray, :no_fizz, :hard),
  rock("jasper", :red, :no_fizz, :hard),
]

test "the best test is the one whose worst result leaves the fewest" {
  expect best_test(units, Notes(), Tool.all) == :acid
  expect [FieldTest.color, :hardness, :acid].map(test => most_left(units, Notes(), test))
    == [4, 3, 2]
  expect missed_test(units, Notes(), Tool.all) is none
}

test "a test is skipped without its kit, and mentioned if it would have done better" {
  expect best_test(units, Notes(), [:blade]) == :hardness
  expect best_test(units, Notes(), []) == :color
  expect missed_test(units, Notes(), [:blade]) == :acid
  expect best_test(units, noting([:firm]), [:blade]) is none
  expect missed_test(units, noting([:firm]), [:blade]) == :acid
}

test "only the remaining candidates count, and a weathered color can't split them" {
  expect best_test(units, noting([:hard]), Tool.all) == :color
  expect best_test(units, noting([:hard]).after(:surface(:weathered)), Tool.all) is none
}

test "there's nothing to suggest for one candidate, or for none" {
  expect best_test(units, noting([:red]), Tool.all) is none
  expect best_test(units, noting([:green]), Tool.all) is none
  expect best_test([], Notes(), Tool.all) is none
}

test "a test that only might help is still suggested, and the likelier one wins the tie" {
  pair = [
    sample("a", Profile { color: :one_of([:gray, :red]), grain: :between(:very_fine, :fine) }),
    sample("b", Profile { color: :always(:gray), grain: :between(:fine, :coarse) }),
  ]
  expect best_test(pair, Notes(), Tool.all) == :grain
  expect most_left(pair, Notes(), :grain) == 2
}

test "a unit with no record stays in every outcome" {
  expect most_left(units + [sample("unknown", Profile {})], Notes(), :acid) == 3
}
