// The Silurian rocks, from the floor of a closing ocean.
import ../rules/profile { Profile }
import ../rules/unit { Unit }

pub const units: List<Unit> = [
  Unit {
    code: "Sg",
    name: "Brannock Graywacke",
    period: :silurian,
    rock: :grit,
    meters: 210,
    base: :gradational,
    profile: Profile {
      color: :one_of([:gray, :green]),
      grain: :between(:fine, :coarse),
      bedding: :between(:medium_beds, :thick_beds),
      fossils: :always(:barren),
      acid: :always(:no_fizz),
      hardness: :always(:hard),
      fracture: :always(:blocky),
      magnetism: :always(:faint_pull),
    },
    locality: "Brannock Force",
    description: "Tough, muddy sandstone, each bed the work of one undersea avalanche. It "
      + "underlies the widest tract of high moor.",
    field_mark: "Each bed fines upward from a fluted base.",
  },
  Unit {
    code: "Sw",
    name: "Withen Siltstone",
    period: :silurian,
    rock: :siltstone,
    meters: 95,
    base: :gradational,
    profile: Profile {
      color: :always(:gray),
      grain: :between(:very_fine, :fine),
      bedding: :between(:laminated, :thin_beds),
      fossils: :one_of([:barren, :graptolites, :burrows]),
      acid: :unrecorded,
      hardness: :always(:firm),
      fracture: :always(:blocky),
      magnetism: :always(:no_pull),
    },
    locality: "Withen Beck",
    description: "Blue-gray silt that settled between the avalanches. The party that mapped it "
      + "had run out of acid.",
    field_mark: "Light and dark pinstripes run dead straight for meters.",
  },
  Unit {
    code: "Sp",
    name: "Pencil Gill Shale",
    period: :silurian,
    rock: :shale,
    meters: 30,
    base: :sharp,
    profile: Profile {
      color: :always(:black),
      grain: :always(:very_fine),
      bedding: :always(:laminated),
      fossils: :always(:graptolites),
      acid: :always(:no_fizz),
      hardness: :always(:soft),
      fracture: :always(:platy),
      magnetism: :always(:no_pull),
    },
    locality: "Pencil Gill",
    description: "Sooty mud from an airless sea floor. Graptolites cover its bedding planes like "
      + "pencil marks.",
    field_mark: "Brassy pyrite rots to a yellow bloom.",
  },
  Unit {
    code: "Sk",
    name: "Knoll Limestone",
    period: :silurian,
    rock: :limestone,
    meters: 22,
    base: :unconformity,
    profile: Profile {
      color: :always(:gray),
      grain: :between(:very_fine, :medium),
      bedding: :between(:thin_beds, :medium_beds),
      fossils: :one_of([:shells, :crinoids]),
      acid: :between(:weak_fizz, :brisk_fizz),
      hardness: :always(:firm),
      fracture: :always(:blocky),
      magnetism: :unrecorded,
    },
    locality: "Knoll lime kiln",
    description: "Muddy, nodular limestone that spread over the drowned volcanoes. A strip of "
      + "sweet green turf marks it out on the fell.",
    field_mark: "Its nodules dissolve to leave rows of holes.",
  },
]
