import ../rules/profile { Profile }
import ../rules/samples { sample }

test "the older unit lies to the west, a thicker one is wider, and a harder one stands higher" {
  clay = Unit { ..sample("clay", Profile { hardness: :always(:soft) }), meters: 30 }
  grit = Unit { ..sample("grit", Profile { hardness: :always(:hard) }), meters: 230 }
  laid = bands([clay, grit])
  expect laid.map(band => (band.unit.code, band.west.x, band.east.x))
    == [("grit", 0, 975), ("clay", 975, 1300)]
  expect laid[0].east == laid[1].west
  expect laid[0].crest.y < laid[0].west.y and laid[1].crest.y > laid[1].west.y
}

expect bands([]).is_empty()
