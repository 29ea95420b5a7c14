// The shapes of a schematic section across the district. The beds dip east at 45 degrees, so the
// oldest comes to the surface on the left.
import ../rules/unit { Unit }

pub const width = 1300
pub const height = 150

// A unit reaches the surface between west and east, and its label stands at the top of its crest.
pub data Band { unit: Unit, west: Point, crest: Point, east: Point }
pub data Point { x: Int, y: Int }

// The column has the youngest unit first.
pub fn bands(column: [Unit]) -> List<Band> {
  units = column.reversed()
  total = units.sum(breadth)
  var laid = List<Band>(), west = Point { x: 0, y: ground_at(0) }
  for i, unit in units {
    x = width * units[..i + 1].sum(breadth) / total
    next = units.get(i + 1) else unit
    east = Point { x, y: ground_at(x) - (relief(unit) + relief(next)) / 3 }
    middle = (west.x + x) / 2
    laid.push(Band {
      unit,
      west,
      crest: Point { x: middle, y: ground_at(middle) - relief(unit) },
      east,
    })

    west = east
  }

  laid
}

// Thin units are widened, so that each has room for its label.
fn breadth(unit: Unit) -> Int { unit.meters + 70 }

// The land falls from the fells in the west to the plain in the east.
fn ground_at(x: Int) -> Int { 44 + 44 * x / width }

// Hard rocks stand up as ridges, and soft ones wear down to valleys.
fn relief(unit: Unit) -> Int {
  size = 6 + min(unit.meters, 140) / 7
  match unit.profile.hardness {
    :always(:hard) | :between(_, :hard) => size
    :always(:soft) => -size
    else => size / 3
  }
}

// The outline is measured along the beds and across them. Turning it by the dip puts it in place,
// and makes its hatching follow the bedding.
pub fn Band.outline(self) -> Text {
  // This control point makes the curve pass through the crest.
  pull = Point { x: @crest.x, y: 2 * @crest.y - (@west.y + @east.y) / 2 }
  surface = "M{@west.leveled()}Q{pull.leveled()} {@east.leveled()}"

  // Nothing is known to lie under the oldest unit, so it fills the corner.
  base = if @west.x == 0 { Point { x: 0, y: height } } else { @west.down_dip() }
  "{surface}L{@east.down_dip().leveled()}L{base.leveled()}z"
}

// The band and its label, roughly. This isn't turned, so a tooltip can sit snugly against it.
pub fn Band.target(self) -> Text {
  corners = [
    @west,
    Point { x: @crest.x, y: @crest.y - 40 },
    @east,
    @east.down_dip(),
    @west.down_dip(),
  ]
  corners.map(corner => "{corner.x},{corner.y}").join(" ")
}

fn Point.down_dip(self) -> Point { Point { x: @x + height - @y, y: height } }

fn Point.leveled(self) -> Text {
  (along, across) = (F64(@x + @y) / 2.0.sqrt(), F64(@y - @x) / 2.0.sqrt())
  "{along.to_fixed(1)} {across.to_fixed(1)}"
}
