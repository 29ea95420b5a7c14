import ./profile { Profile }
import ./samples { codes, noting, sample }

const units: List<Unit> = [
  sample("lime", Profile {
    color: :always(:gray),
    grain: :always(:very_fine),
    acid: :always(:brisk_fizz),
  }),
  sample("sand", Profile {
    color: :always(:red),
    grain: :between(:fine, :coarse),
    acid: :always(:no_fizz),
  }),
  sample("ash", Profile { color: :one_of([:gray, :green]), grain: :always(:fine) }),
]

fn left_by(notes: Notes) -> List<Text> { codes(candidates(units, notes)) }

test "a unit has to fit every observation" {
  expect left_by(Notes()) == ["lime", "sand", "ash"]
  expect left_by(noting([:gray])) == ["lime", "ash"]
  expect left_by(noting([:gray, :fine])) == ["ash"]
  expect left_by(noting([:medium])) == ["sand"]
}

test "a unit with no acid result survives any acid reading" {
  expect left_by(noting([:brisk_fizz])) == ["lime", "ash"]
  expect left_by(noting([:weak_fizz])) == ["ash"]
}

test "weathering sets color aside, and only color, until the surface is fresh again" {
  weathered = noting([:red, :fine]).after(:surface(:weathered))
  expect left_by(weathered) == ["sand", "ash"]
  expect left_by(weathered.after(:surface(:fresh))) == ["sand"]
}

test "a count is for replacing that test's reading, and not for adding to it" {
  notes = noting([:gray, :fine])
  expect count_after(units, notes, :reading(:red)) == 1
  expect count_after(units, notes, :reading(:black)) == 0
  expect count_after(units, notes, :untried(:grain)) == 2
  expect count_after(units, notes, :surface(:weathered)) == 2
}

test "observations that nothing fits are all kept" {
  notes = noting([:gray, :coarse, :no_fizz])
  expect left_by(notes).is_empty()
  expect notes.readings == [:gray, :coarse, :no_fizz]
}
