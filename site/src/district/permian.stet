// The Permian rocks, laid down in a desert and along the edge of a salty sea.
import ../rules/profile { Profile }
import ../rules/unit { Unit }

pub const units: List<Unit> = [
  Unit {
    code: "Pm",
    name: "Saltcote Marl",
    period: :permian,
    rock: :mudstone,
    meters: 60,
    base: :gradational,
    profile: Profile {
      color: :one_of([:red, :green]),
      grain: :always(:very_fine),
      bedding: :between(:thick_beds, :massive),
      fossils: :always(:barren),
      acid: :always(:weak_fizz),
      hardness: :always(:soft),
      fracture: :always(:crumbly),
      magnetism: :unrecorded,
    },
    locality: "Saltcote brick pit",
    description: "Brick-red limy mudstone with green blotches, the dust of a dried-up lake. It "
      + "makes heavy, wet farmland and is seldom exposed.",
    field_mark: "Veins of silky white gypsum cross the face.",
  },
  Unit {
    code: "Pd",
    name: "Hobthorn Dolostone",
    period: :permian,
    rock: :dolostone,
    meters: 35,
    base: :sharp,
    profile: Profile {
      color: :one_of([:gray, :buff]),
      grain: :between(:very_fine, :fine),
      bedding: :between(:medium_beds, :thick_beds),
      fossils: :always(:shells),
      acid: :always(:powder_fizz),
      hardness: :always(:firm),
      fracture: :always(:blocky),
      magnetism: :always(:no_pull),
    },
    locality: "Hobthorn Quarry",
    description: "Pale, even-bedded dolostone from a shallow and salty sea. Stunted shells crowd "
      + "every bed. It forms a low wooded scarp and built most of the district's "
      + "churches.",
    field_mark: "Walnut-sized cavities are lined with crystals.",
  },
  Unit {
    code: "Ps",
    name: "Ember Sandstone",
    period: :permian,
    rock: :sandstone,
    meters: 110,
    base: :gradational,
    profile: Profile {
      color: :always(:red),
      grain: :between(:medium, :coarse),
      bedding: :always(:thick_beds),
      fossils: :always(:barren),
      acid: :always(:no_fizz),
      hardness: :always(:hard),
      fracture: :always(:crumbly),
      magnetism: :always(:no_pull),
    },
    locality: "Ember railway cutting",
    description: "Weakly cemented dune sand, in sweeping cross-beds up to four meters high. Sand "
      + "martins nest in its softer faces.",
    field_mark: "The grains are frosted, and as round as millet seed.",
  },
  Unit {
    code: "Pb",
    name: "Gallow Breccia",
    period: :permian,
    rock: :breccia,
    meters: 25,
    base: :unconformity,
    profile: Profile {
      color: :one_of([:gray, :red]),
      grain: :always(:pebbly),
      bedding: :between(:thick_beds, :massive),
      fossils: :one_of([:barren, :crinoids]),
      acid: :between(:weak_fizz, :brisk_fizz),
      hardness: :always(:firm),
      fracture: :always(:blocky),
      magnetism: :unrecorded,
    },
    locality: "Gallow Bridge",
    description: "Flash-flood rubble, shed from hills of limestone into a desert basin. Any "
      + "fossils came in with the fragments.",
    field_mark: "Sharp gray fragments sit in a red, sandy paste.",
  },
]
