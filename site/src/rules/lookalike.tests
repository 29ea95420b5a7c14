import ./profile { Profile }
import ./samples { sample }

const chert = sample("chert", Profile {
  grain: :always(:very_fine),
  acid: :always(:no_fizz),
  hardness: :always(:hard),
})

const lime = sample("lime", Profile {
  grain: :always(:very_fine),
  acid: :always(:brisk_fizz),
  hardness: :always(:firm),
})

const silt =
  sample("silt", Profile { grain: :between(:very_fine, :fine), hardness: :always(:firm) })

const slate = sample("slate", Profile {
  grain: :always(:very_fine),
  acid: :always(:no_fizz),
  hardness: :always(:firm),
})

test "neither an overlapping range nor a missing record is decisive" {
  expect decisive_tests(chert, lime) == [:acid, :hardness]
  expect decisive_tests(chert, silt) == [:hardness]
  expect decisive_tests(lime, silt).is_empty()
}

test "the lookalike has the fewest decisive tests, and then the most alike readings" {
  expect closest_lookalike([chert, lime, silt], chert) == silt
  expect closest_lookalike([chert, lime, silt, slate], chert) == slate
  expect closest_lookalike([chert], chert) is none
}

test "a unit that differs in grain is less of a lookalike than one that differs in acid" {
  marl = sample("marl", Profile { ..slate.profile, acid: :between(:weak_fizz, :brisk_fizz) })
  grit = sample("grit", Profile { ..slate.profile, grain: :always(:coarse) })
  expect closest_lookalike([grit, marl, slate], slate) == marl
}
