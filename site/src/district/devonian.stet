// The Devonian rocks, left by rivers, a lake and a volcano among young mountains.
import ../rules/profile { Profile }
import ../rules/unit { Unit }

pub const units: List<Unit> = [
  Unit {
    code: "Df",
    name: "Thrushgill Flags",
    period: :devonian,
    rock: :siltstone,
    meters: 70,
    base: :gradational,
    profile: Profile {
      color: :one_of([:gray, :green]),
      grain: :between(:very_fine, :fine),
      bedding: :between(:laminated, :thin_beds),
      fossils: :one_of([:barren, :plants]),
      acid: :always(:weak_fizz),
      hardness: :always(:firm),
      fracture: :always(:platy),
      magnetism: :always(:no_pull),
    },
    locality: "Thrushgill flag quarry",
    description: "Limy lake silt that lifts in slabs the size of a door. It paves every farmyard "
      + "in the dale.",
    field_mark: "Its slabs are rippled, and sparkle with mica.",
  },
  Unit {
    code: "Ds",
    name: "Foxen Sandstone",
    period: :devonian,
    rock: :sandstone,
    meters: 130,
    base: :sharp,
    profile: Profile {
      color: :one_of([:buff, :red]),
      grain: :between(:fine, :medium),
      bedding: :between(:medium_beds, :thick_beds),
      fossils: :one_of([:barren, :plants]),
      acid: :between(:no_fizz, :weak_fizz),
      hardness: :always(:hard),
      fracture: :always(:blocky),
      magnetism: :always(:no_pull),
    },
    locality: "Foxen Gorge",
    description: "Well-cemented river sand in stacked channels. Old soils between them have left "
      + "a little lime.",
    field_mark: "Flakes of red mudstone line the base of each channel.",
  },
  Unit {
    code: "Db",
    name: "Corbie Basalt",
    period: :devonian,
    rock: :lava,
    meters: 65,
    base: :sharp,
    profile: Profile {
      color: :one_of([:gray, :black]),
      grain: :between(:very_fine, :fine),
      bedding: :always(:massive),
      fossils: :always(:barren),
      acid: :always(:no_fizz),
      hardness: :between(:firm, :hard),
      fracture: :always(:blocky),
      magnetism: :between(:faint_pull, :strong_pull),
    },
    locality: "Corbie Crag",
    description: "Five lava flows, each with a slaggy top and rough columns below. A compass "
      + "can't be trusted near the crag.",
    field_mark: "Gas bubbles are filled with green chlorite or agate.",
  },
  Unit {
    code: "Dc",
    name: "Kettle Conglomerate",
    period: :devonian,
    rock: :conglomerate,
    meters: 40,
    base: :unconformity,
    profile: Profile {
      color: :one_of([:buff, :red]),
      grain: :always(:pebbly),
      bedding: :between(:thick_beds, :massive),
      fossils: :always(:barren),
      acid: :always(:no_fizz),
      hardness: :always(:hard),
      fracture: :always(:crumbly),
      magnetism: :between(:no_pull, :faint_pull),
    },
    locality: "Kettle Pot",
    description: "Torrent gravel that fills valleys worn into the older rocks. Most of its "
      + "cobbles are graywacke and quartzite.",
    field_mark: "Rounded cobbles are dented where they touch.",
  },
]
