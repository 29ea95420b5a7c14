// The Ordovician rocks, the remains of a volcanic island and of the sea bed beneath it.
import ../rules/profile { Profile }
import ../rules/unit { Unit }

pub const units: List<Unit> = [
  Unit {
    code: "Or",
    name: "Stark Pike Rhyolite",
    period: :ordovician,
    rock: :lava,
    meters: 90,
    base: :sharp,
    profile: Profile {
      color: :one_of([:white, :gray, :red]),
      grain: :always(:very_fine),
      bedding: :always(:massive),
      fossils: :always(:barren),
      acid: :always(:no_fizz),
      hardness: :always(:hard),
      fracture: :one_of([:blocky, :conchoidal]),
      magnetism: :always(:no_pull),
    },
    locality: "Stark Pike summit",
    description: "A dome of stiff, silica-rich lava that forms the highest ground. It sheds "
      + "sharp, ringing scree.",
    field_mark: "Fine flow bands are crumpled like toffee.",
  },
  Unit {
    code: "Ot",
    name: "Whetstone Tuff",
    period: :ordovician,
    rock: :tuff,
    meters: 75,
    base: :sharp,
    profile: Profile {
      color: :one_of([:gray, :green]),
      grain: :between(:very_fine, :fine),
      bedding: :between(:laminated, :medium_beds),
      fossils: :always(:barren),
      acid: :always(:no_fizz),
      hardness: :always(:hard),
      fracture: :always(:conchoidal),
      magnetism: :always(:faint_pull),
    },
    locality: "Whetstone Screes",
    description: "Volcanic ash that fell into still water and set as hard as flint. It was once "
      + "quarried for axes, and later for hones.",
    field_mark: "It is dull, not waxy, with pea-sized pellets of ash.",
  },
  Unit {
    code: "Os",
    name: "Mirkside Slate",
    period: :ordovician,
    rock: :slate,
    meters: 240,
    base: :gradational,
    profile: Profile {
      color: :one_of([:gray, :black, :green]),
      grain: :always(:very_fine),
      bedding: :between(:laminated, :thin_beds),
      fossils: :one_of([:barren, :graptolites]),
      acid: :always(:no_fizz),
      hardness: :always(:firm),
      fracture: :always(:platy),
      magnetism: :always(:no_pull),
    },
    locality: "Mirkside slate mine",
    description: "Deep-sea mud, squeezed until it took on a cleavage. It makes smooth, steep "
      + "fells and roofs the whole district.",
    field_mark: "It splits across its bedding stripes, and rings when tapped.",
  },
  Unit {
    code: "Oq",
    name: "Hoarstone Quartzite",
    period: :ordovician,
    rock: :quartzite,
    meters: 80,
    base: :unseen,
    profile: Profile {
      color: :one_of([:white, :gray]),
      grain: :between(:fine, :medium),
      bedding: :between(:thick_beds, :massive),
      fossils: :unrecorded,
      acid: :always(:no_fizz),
      hardness: :always(:hard),
      fracture: :always(:conchoidal),
      magnetism: :unrecorded,
    },
    locality: "The Hoarstones",
    description: "Beach sand welded into solid quartz, and the oldest rock in the district. Its "
      + "only crags are too steep to have been searched for fossils.",
    field_mark: "It breaks through its grains, and not around them.",
  },
]
