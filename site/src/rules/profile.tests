fn allowed(profile: Profile, test: FieldTest) -> List<Reading> {
  test.readings().filter(reading => profile.allows(reading))
}

test "a range allows both its ends and all between, and a list only what it names" {
  profile = Profile {
    grain: :between(:fine, :coarse),
    color: :one_of([:white, :black]),
    acid: :always(:weak_fizz),
  }

  expect allowed(profile, :grain) == [:fine, :medium, :coarse]
  expect allowed(profile, :color) == [:white, :black]
  expect allowed(profile, :acid) == [:weak_fizz]
}

test "a test with no record allows every reading" (reading: Reading) {
  expect Profile {}.allows(reading)
}

test "a record reads as a phrase" {
  expect Record.unrecorded.text() == "Not recorded"
  expect Record.always(:hard).text() == "Scratches steel"
  expect Record.between(:very_fine, :medium).text() == "Very fine to medium"
  expect Record.between(:firm, :hard).text() == "From “only steel marks it” to “scratches steel”"
  expect Record.one_of([:gray, :buff]).text() == "Gray or buff"
  expect Record.one_of([:gray, :green, :buff]).text() == "Gray, green or buff"
}

test "a misfiled, backward or empty record is noticed" {
  expect Profile { grain: :between(:fine, :coarse) }.is_well_formed()
  expect not Profile { grain: :between(:coarse, :fine) }.is_well_formed()
  expect not Profile { bedding: :always(:medium) }.is_well_formed()
  expect not Profile { color: :one_of([]) }.is_well_formed()
}
