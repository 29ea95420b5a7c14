// The Carboniferous rocks, from a clear tropical sea that a delta slowly filled.
import ../rules/profile { Profile }
import ../rules/unit { Unit }

pub const units: List<Unit> = [
  Unit {
    code: "Cc",
    name: "Sootwell Coal",
    period: :carboniferous,
    rock: :coal,
    meters: 3,
    base: :sharp,
    profile: Profile {
      color: :always(:black),
      grain: :always(:very_fine),
      bedding: :between(:laminated, :thin_beds),
      fossils: :always(:plants),
      acid: :always(:no_fizz),
      hardness: :between(:soft, :firm),
      fracture: :one_of([:blocky, :conchoidal]),
      magnetism: :always(:no_pull),
    },
    locality: "Sootwell Drift",
    description: "The district's one workable seam, with bright and dull bands. Old bell pits "
      + "trace its outcrop across the common.",
    field_mark: "It is light in the hand and blackens the fingers.",
  },
  Unit {
    code: "Cf",
    name: "Crocker Fireclay",
    period: :carboniferous,
    rock: :mudstone,
    meters: 6,
    base: :gradational,
    profile: Profile {
      color: :one_of([:white, :gray]),
      grain: :always(:very_fine),
      bedding: :always(:massive),
      fossils: :one_of([:barren, :plants]),
      acid: :always(:no_fizz),
      hardness: :always(:soft),
      fracture: :always(:crumbly),
      magnetism: :unrecorded,
    },
    locality: "Crocker's pottery pit",
    description: "The leached soil in which the coal forest grew. Roots have destroyed all of "
      + "its bedding.",
    field_mark: "It feels soapy, and is threaded with black rootlets.",
  },
  Unit {
    code: "Cg",
    name: "Quernby Grit",
    period: :carboniferous,
    rock: :grit,
    meters: 120,
    base: :sharp,
    profile: Profile {
      color: :one_of([:gray, :buff]),
      grain: :between(:coarse, :pebbly),
      bedding: :between(:thick_beds, :massive),
      fossils: :one_of([:barren, :plants]),
      acid: :always(:no_fizz),
      hardness: :always(:hard),
      fracture: :always(:blocky),
      magnetism: :always(:no_pull),
    },
    locality: "Quernby Edge",
    description: "Coarse river sand with scattered quartz pebbles. It stands in long edges above "
      + "the moor, where half-cut millstones still lie.",
    field_mark: "Chalky pink feldspar shows among the quartz.",
  },
  Unit {
    code: "Cs",
    name: "Lantern Shale",
    period: :carboniferous,
    rock: :shale,
    meters: 85,
    base: :sharp,
    profile: Profile {
      color: :one_of([:gray, :black]),
      grain: :always(:very_fine),
      bedding: :always(:laminated),
      fossils: :one_of([:barren, :shells]),
      acid: :between(:no_fizz, :weak_fizz),
      hardness: :always(:soft),
      fracture: :always(:platy),
      magnetism: :always(:no_pull),
    },
    locality: "Lantern Clough",
    description: "Papery mud from the deep water ahead of the delta. It slips readily, and rusty "
      + "springs rise along its top.",
    field_mark: "A fresh flake smells faintly of oil.",
  },
  Unit {
    code: "Ct",
    name: "Tindle Chert",
    period: :carboniferous,
    rock: :chert,
    meters: 18,
    base: :gradational,
    profile: Profile {
      color: :one_of([:white, :gray, :black]),
      grain: :always(:very_fine),
      bedding: :between(:thin_beds, :medium_beds),
      fossils: :one_of([:barren, :crinoids]),
      acid: :always(:no_fizz),
      hardness: :always(:hard),
      fracture: :always(:conchoidal),
      magnetism: :always(:no_pull),
    },
    locality: "Tindle Scar",
    description: "Splintery silica, made from the spines of sponges, in wavy beds that pinch and "
      + "swell. Its crinoids are hollow molds.",
    field_mark: "It has a waxy luster, and thin edges let light through.",
  },
  Unit {
    code: "Ch",
    name: "Highscar Limestone",
    period: :carboniferous,
    rock: :limestone,
    meters: 140,
    base: :gradational,
    profile: Profile {
      color: :one_of([:white, :gray]),
      grain: :between(:medium, :coarse),
      bedding: :between(:thick_beds, :massive),
      fossils: :one_of([:shells, :crinoids]),
      acid: :always(:brisk_fizz),
      hardness: :always(:firm),
      fracture: :always(:blocky),
      magnetism: :always(:no_pull),
    },
    locality: "Highscar Cove",
    description: "Shell sand from a clear, warm shoal. It makes the district's tallest cliffs, "
      + "its bare pavements and all of its caves.",
    field_mark: "Broken crinoid plates glint on a fresh face.",
  },
  Unit {
    code: "Cd",
    name: "Dovecote Limestone",
    period: :carboniferous,
    rock: :limestone,
    meters: 45,
    base: :gradational,
    profile: Profile {
      color: :always(:gray),
      grain: :always(:very_fine),
      bedding: :between(:medium_beds, :thick_beds),
      fossils: :one_of([:barren, :burrows]),
      acid: :always(:brisk_fizz),
      hardness: :always(:firm),
      fracture: :always(:conchoidal),
      magnetism: :always(:no_pull),
    },
    locality: "Dovecote Gill",
    description: "Lime mud from a still lagoon, as smooth as porcelain. It weathers almost "
      + "white, and clinks under the hammer.",
    field_mark: "Clear specks of calcite, called bird's eyes, dot the rock.",
  },
  Unit {
    code: "Cm",
    name: "Millbeck Cementstone",
    period: :carboniferous,
    rock: :dolostone,
    meters: 55,
    base: :unconformity,
    profile: Profile {
      color: :one_of([:gray, :buff]),
      grain: :between(:very_fine, :fine),
      bedding: :between(:thin_beds, :medium_beds),
      fossils: :one_of([:barren, :burrows]),
      acid: :always(:powder_fizz),
      hardness: :always(:firm),
      fracture: :always(:conchoidal),
      magnetism: :unrecorded,
    },
    locality: "Millbeck weir",
    description: "Ribs of muddy dolostone from a coastal flat, which step the streams into small "
      + "falls. The gray rock soon grows an ocher rind.",
    field_mark: "The tops of beds are crazed with mud cracks.",
  },
]
