// The Wyndrow district, which is invented, as are all of its rocks.
import ../rules/unit { Unit }
import ./carboniferous
import ./devonian
import ./ordovician
import ./permian
import ./silurian

// The units are in the order of the column, with the youngest first.
pub const units: List<Unit> =
  permian.units + carboniferous.units + devonian.units + silurian.units + ordovician.units

pub const total_meters = units.sum(unit => unit.meters)

pub fn find(code: Str) -> Unit? { units.first_where(unit => unit.code == code) }

pub fn above(unit: Unit) -> Unit? { units.get((try units.find(unit)) - 1) }

pub fn below(unit: Unit) -> Unit? { units.get((try units.find(unit)) + 1) }

pub fn meters_above(unit: Unit) -> Int {
  position = units.find(unit) else panic("the unit isn't in the catalog")
  units[..position].sum(younger => younger.meters)
}
