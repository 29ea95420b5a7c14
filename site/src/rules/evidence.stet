// All that bears on which unit an outcrop is: her notes there, and how it lies against its neighbors.
import ./narrowing
import ./notes { Notes }
import ./position { Position }
import ./unit { Unit }

// The position of one station against another, by their numbers, as it bears on one of the two.
pub data Tie { station: Int, against: Int, position: Position, allowed_codes: List<Text> }

pub fn Tie.allows(self, unit: Unit) -> Bool { @allowed_codes.has(unit.code) }

pub data Evidence { notes: Notes, ties: List<Tie> = [] }

// The units that the positions leave for her readings to choose among.
pub fn Evidence.placed(self, units: [Unit]) -> List<Unit> {
  units.filter(unit => @ties.all(tie => tie.allows(unit)))
}

pub fn Evidence.fits(self, unit: Unit) -> Bool {
  @ties.all(tie => tie.allows(unit)) and narrowing.fits(unit, @notes)
}

pub fn Evidence.candidates(self, units: [Unit]) -> List<Unit> {
  // So the rules about readings, such as their counts and the next test, apply to the placed units.
  claim result == narrowing.candidates(@placed(units), @notes)

  units.filter(unit => @fits(unit))
}
