// What someone standing at a practice outcrop would see. It's left to her to name the reading.
import ../rules/field_tests { Reading }
import ../rules/notes { Surface }

pub table setting(surface: Surface) -> Str {
  :fresh     => "Last week's flood has torn a clean new face in the stream bank."
  :weathered => "An old crag, stained and crusted by centuries of rain."
}

pub table sighting(reading: Reading) -> Str {
  :white       => "The face is as pale as bone."
  :gray        => "The face is the color of a rain cloud."
  :black       => "The face is as dark as soot."
  :green       => "The face has the tinge of sage leaves."
  :buff        => "The face is the color of old straw."
  :red         => "The face is the color of a flowerpot."
  :very_fine   => "Even through the lens, you can't pick out a single grain."
  :fine        => "It looks smooth, until the lens shows grains about 0.1 mm across."
  :medium      => "The grains are like table salt, about three to a millimeter."
  :coarse      => "The grains are plain without the lens, and about a millimeter across."
  :pebbly      => "It's full of pieces as big as peas, and some as big as eggs."
  :laminated   => "You count a dozen layers across the width of your thumb."
  :thin_beds   => "Each layer is about three fingers deep."
  :medium_beds => "Each layer is about as deep as your 20 cm notebook."
  :thick_beds  => "One layer reaches from your boots to your belt."
  :massive     => "You walk the whole face without finding a layer to follow."
  :barren      => "Ten minutes among the loose blocks turns up only woodlice."
  :shells      => "You find small ribbed fans, some of them still in hinged pairs."
  :crinoids    => "You find stacks of little discs, each with a hole like a bead's."
  :graptolites => "You find silvery streaks, toothed like tiny saw blades."
  :plants      => "You find black, branching films, and something like a frond."
  :burrows     => "You find winding tubes, as thick as a pencil and plugged with sediment."
  :no_fizz     => "The drop lies still, on the face and on the powder alike."
  :powder_fizz => "The drop lies still on the face, but your scrapings slowly froth."
  :weak_fizz   => "A few lazy bubbles rise through the drop."
  :brisk_fizz  => "The drop foams at once, loudly enough to hear."
  :soft        => "Your thumbnail leaves a groove in it."
  :firm        => "Your nail does nothing, but the blade cuts a pale line."
  :hard        => "It leaves a bright line on the blade that won't rub off."
  :crumbly     => "One dull blow, and it falls to bits in your hand."
  :platy       => "It parts into flat leaves, like a pack of cards."
  :blocky      => "A rough, square-cornered lump comes away."
  :conchoidal  => "A sharp flake flies off, leaving a smooth, curved scar."
  :no_pull     => "The magnet hangs dead still."
  :faint_pull  => "The thread leans a hair toward the chip."
  :strong_pull => "The magnet swings across and clings."
}
