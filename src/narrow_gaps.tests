// Finds the gaps in the plain model that are no wider than the kerf, by walking across its squares.
import ./model { Model, mm }
import ./thin_metal { Square }

// A gap, and the faces on its two sides.
data Finding { width: Int, near: Size, far: Size }

// Each way of refusing the part that would be right: any that names its narrowest gap.
pub fn faults(plain: Model) -> List<Text> {
  kerf = plain.part.sheet.kerf
  if kerf == 0 { return [] }

  metal = thin_metal.squares_of(plain)
  findings = between_sides(metal, kerf) + between_corners(plain, metal, kerf)
  narrowest = findings.map(finding => finding.width).min()
  findings.filter(finding => finding.width == narrowest).map(finding => {
    earlier = plain.panels[min(finding.near, finding.far)]
    later = plain.panels[max(finding.near, finding.far)]
    gap = "the gap between {later.name} and {earlier.name} is {mm(finding.width)}"
    "{later.line}: {gap}, and needs a width of more than {mm(kerf)}, which is the kerf"
  })
}

// Each short run of air in a row or a column, with metal at both ends. Where two faces meet at its
// far end, either may be named.
fn between_sides(metal: Map<Square, Size>, kerf: Int) -> List<Finding> {
  var findings = List<Finding>()
  for (x, y), near in metal {
    for (dx, dy) in [(1, 0), (0, 1), (-1, 0), (0, -1)] {
      for width in 0..=kerf {
        (far_x, far_y) = (x + dx * (width + 1), y + dy * (width + 1))
        if not metal.has((far_x, far_y)) { continue }

        for aside in -1..=1 {
          if width > 0 and metal.get((far_x + dy * aside, far_y + dx * aside)) is some(far) {
            findings.push(Finding { width, near, far })
          }
        }

        break
      }
    }
  }

  findings
}

// The face whose corner this is, if the only metal around the point is the square that lies this
// way.
fn outside_corner(metal: Map<Square, Size>, point: (Int, Int), way: (Int, Int)) -> Size? {
  (x, y) = point
  around = [(x - 1, y - 1), (x - 1, y), (x, y - 1), (x, y)].count(square => metal.has(square))
  if around == 1 { metal.get((x + min(way.0, 0), y + min(way.1, 0))) } else { none }
}

// Outside corners face each other if each has its metal on the side away from the other.
fn between_corners(plain: Model, metal: Map<Square, Size>, kerf: Int) -> List<Finding> {
  var findings = List<Finding>()
  for (x, y) in plain.corners() {
    for side in [-1, 1] {
      near = outside_corner(metal, (x, y), (-side, -1)) else continue
      for dy in 0..=kerf {
        for dx in 0..=kerf {
          far = outside_corner(metal, (x + side * dx, y + dy), (side, 1)) else continue
          findings.push(Finding { width: max(dx, dy), near, far })
        }
      }
    }
  }

  findings
}
