// The tests that can be made at an outcrop, the results that each can give, and the kit it takes.
import json { Json }

pub table Tool | label: Str    | phrase: Str {
  lens         | "Hand lens"   | "a hand lens"
  acid         | "Dilute acid" | "dilute acid"
  blade        | "Steel blade" | "a steel blade"
  hammer       | "Hammer"      | "a hammer"
  magnet       | "Magnet"      | "a magnet"
}

pub Tool is Json

pub table FieldTest | label: Str   | tool: Tool? | prompt: Str {
  color             | "Color"      | none        | "Note the fresh color"
  grain             | "Grain size" | :lens       | "Gauge the grain size"
  bedding           | "Bedding"    | none        | "Measure the beds"
  fossils           | "Fossils"    | none        | "Search for fossils"
  acid              | "Acid"       | :acid       | "Try a drop of acid"
  hardness          | "Hardness"   | :blade      | "See if it scratches steel"
  fracture          | "Fracture"   | :hammer     | "Break off a piece"
  magnetism         | "Magnetism"  | :magnet     | "Hold a magnet to it"
}

pub table method(test: FieldTest) -> Str {
  :color     => "Judge a dry, freshly broken face in daylight, away from lichen and rust stains."
  :grain     => "Hold the lens to your eye and bring the rock up to it. Go by the commonest grains."
  :bedding   => "Stand back and follow one layer along the face, so that joints don't pass for beds."
  :fossils   => "Look over bedding planes and loose blocks, and note the kind that you see most."
  :acid      => "Put one drop on a clean face. If nothing happens, scrape up some powder and try that."
  :hardness  => "Try a fingernail, then drag a corner across the blade. A true scratch won't rub off."
  :fracture  => "Shield your eyes, strike a solid edge, and look at the shape of what comes away."
  :magnetism => "Hang the magnet on a thread, well away from your hammer, and bring a chip up to it."
}

// A test's readings are listed in the order of its scale, which is what gives a range its meaning.
pub table Reading | test: FieldTest | label: Str            | hint: Str {
  white           | :color          | "White"               | ""
  gray            | :color          | "Gray"                | ""
  black           | :color          | "Black"               | ""
  green           | :color          | "Green"               | ""
  buff            | :color          | "Buff"                | ""
  red             | :color          | "Red"                 | ""
  very_fine       | :grain          | "Very fine"           | "< 0.06 mm"
  fine            | :grain          | "Fine"                | "to 0.25 mm"
  medium          | :grain          | "Medium"              | "to 0.5 mm"
  coarse          | :grain          | "Coarse"              | "to 2 mm"
  pebbly          | :grain          | "Pebbly"              | "> 2 mm"
  laminated       | :bedding        | "Laminated"           | "< 1 cm"
  thin_beds       | :bedding        | "Thin beds"           | "to 10 cm"
  medium_beds     | :bedding        | "Medium beds"         | "to 30 cm"
  thick_beds      | :bedding        | "Thick beds"          | "> 30 cm"
  massive         | :bedding        | "Massive"             | "no beds"
  barren          | :fossils        | "None found"          | ""
  shells          | :fossils        | "Shells"              | ""
  crinoids        | :fossils        | "Crinoids"            | ""
  graptolites     | :fossils        | "Graptolites"         | ""
  plants          | :fossils        | "Plants"              | ""
  burrows         | :fossils        | "Burrows"             | ""
  no_fizz         | :acid           | "No fizz"             | ""
  powder_fizz     | :acid           | "Fizz only as powder" | ""
  weak_fizz       | :acid           | "Weak fizz"           | ""
  brisk_fizz      | :acid           | "Brisk fizz"          | ""
  soft            | :hardness       | "Fingernail marks it" | ""
  firm            | :hardness       | "Only steel marks it" | ""
  hard            | :hardness       | "Scratches steel"     | ""
  crumbly         | :fracture       | "Crumbly"             | ""
  platy           | :fracture       | "Platy"               | "in sheets"
  blocky          | :fracture       | "Blocky"              | ""
  conchoidal      | :fracture       | "Conchoidal"          | "like glass"
  no_pull         | :magnetism      | "No pull"             | ""
  faint_pull      | :magnetism      | "Faint pull"          | ""
  strong_pull     | :magnetism      | "Strong pull"         | ""
}

pub fn FieldTest.readings(self) -> List<Reading> {
  claim every reading: Reading { result.has(reading) == (reading.test == self) }
  claim every i in 1..result.size { Int(result[i - 1]) < Int(result[i]) }

  Reading.all.filter(reading => reading.test == self)
}

pub fn FieldTest.is_possible_with(self, kit: [Tool]) -> Bool {
  tool = @tool else return true
  kit.has(tool)
}

expect FieldTest.grain.readings() == [:very_fine, :fine, :medium, :coarse, :pebbly]
expect FieldTest.bedding.readings() == [:laminated, :thin_beds, :medium_beds, :thick_beds, :massive]
expect FieldTest.acid.readings() == [:no_fizz, :powder_fizz, :weak_fizz, :brisk_fizz]
expect FieldTest.hardness.readings() == [:soft, :firm, :hard]
expect FieldTest.magnetism.readings() == [:no_pull, :faint_pull, :strong_pull]

expect FieldTest.all.filter(test => test.is_possible_with([])) == [:color, :bedding, :fossils]
expect FieldTest.acid.is_possible_with([:acid]) and not FieldTest.acid.is_possible_with([:lens])

test "each tool opens its own test" {
  opened = Tool.all.map(
    tool => FieldTest.all.filter(
      test => test.is_possible_with([tool]) and not test.is_possible_with([])
    )
  )
  expect opened == [[:grain], [:acid], [:hardness], [:fracture], [:magnetism]]
}
