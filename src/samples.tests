// Parts that several modules' tests use.
import ./bend_table { Sheet }
import ./edges { Edge }
import ./geometry { Point, Rect }
import ./part { Direction, Flap, Hinge, Part }

// Its setback is 2.00, its bend allowance 2.25, and its reliefs are 1.00 wide and 2.50 deep.
// Its shop sets no least leg, least width or kerf.
pub const steel = Sheet {
  material: "steel",
  thickness: 100,
  radius: 100,
  correction: 175,
  hole_clearance: 200,
  least_leg: 0,
  least_width: 0,
  kerf: 0,
}

pub fn rect(x_low: Int, y_low: Int, x_high: Int, y_high: Int) -> Rect {
  Rect.between(Point { x: x_low, y: y_low }, Point { x: x_high, y: y_high })
}

pub fn flap(
  name: Str,
  parent: Size,
  edge: Edge,
  height: Int,
  from: Int? = none,
  to: Int? = none,
  direction: Direction = :up,
) -> Flap {
  Flap { name, line: 9, hinge: Hinge { parent, edge, direction }, height, from, to }
}

// A base of 100 by 60 mm, with these flaps.
pub fn base_with(flaps: [Flap]) -> Part {
  Part { sheet: steel, base_line: 3, width: 10_000, depth: 6000, flaps }
}

// Four walls that are 20 mm high, as faces 1 to 4, and then these flaps.
pub fn tray_with(flaps: [Flap]) -> Part {
  var part = base_with(Edge.all.map(edge => flap(edge.name, 0, edge, 2000)))
  part.flaps.extend(flaps)
  part
}

pub fn with_kerf(part: Part, kerf: Int) -> Part {
  Part { ..part, sheet: Sheet { ..part.sheet, kerf } }
}
