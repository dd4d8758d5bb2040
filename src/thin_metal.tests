// Finds the thin metal in the plain model, by walking across its squares.
import ./model { Model, mm }
import ./part { Opening }

pub type Square = (Int, Int)

// A width that's under the least, and one right way to refuse the part for it. `turn` counts the
// measurements of openings, in the order that they're checked.
data Finding { width: Int, message: Text, turn: Int = 0 }

// Each way of refusing the part that would be right: any that names its thinnest metal. With a
// slot, a cutout or a row, it has to be the first of those.
pub fn faults(plain: Model) -> List<Text> {
  if plain.part.sheet.least_width == 0 { return [] }

  metal = squares_of(plain)
  findings =
    between_sides(plain, metal) + between_corners(plain, metal) + beside_openings(plain, metal)
  thinnest = findings.map(finding => finding.width).min()
  tied = findings.filter(finding => finding.width == thinnest)
  is_in_order =
    plain.part.has_rows or plain.part.openings.any(opening => model.kind_of(opening) != "hole")
  tied
    .filter(finding => not is_in_order or finding.turn == tied[0].turn)
    .map(finding => finding.message)
}

// Each square of the blank, and the face that has it.
pub fn squares_of(plain: Model) -> Map<Square, Size> {
  var metal = Map<Square, Size>()
  for face in 0..plain.panels.size {
    box = plain.flat_bounds(face)
    for y in box.low[1]..box.high[1] {
      for x in box.low[0]..box.high[0] {
        if plain.stuff_on_sheet(face, x, y) != :air { metal[(x, y)] = face }
      }
    }
  }

  metal
}

fn blame_face(plain: Model, face: Size, width: Int) -> Finding {
  panel = plain.panels[face]
  limit = "and the least width is {mm(plain.part.sheet.least_width)}"
  Finding { width, message: "{panel.line}: {panel.name} has metal only {mm(width)} wide, {limit}" }
}

// Sides face each other across each run of metal in a row or a column.
fn between_sides(plain: Model, metal: Map<Square, Size>) -> List<Finding> {
  var findings = List<Finding>()
  for (x, y), _ in metal {
    for (dx, dy) in [(1, 0), (0, 1)] {
      if metal.has((x - dx, y - dy)) { continue }

      var run = List<Size>()
      while metal.get((x + dx * run.size, y + dy * run.size)) is some(face) {
        run.push(face)
        if run.size == plain.part.sheet.least_width { break }
      }

      if run.size < plain.part.sheet.least_width {
        findings.append(run.map(face => blame_face(plain, face, run.size)))
      }
    }
  }

  findings
}

// Whether just one of the four squares around a point is air, and it's the one that lies this way.
fn is_inside_corner(metal: Map<Square, Size>, point: (Int, Int), way: (Int, Int)) -> Bool {
  [(-1, -1), (-1, 1), (1, -1), (1, 1)].all(((dx, dy)) => {
    metal.has((point.0 + min(dx, 0), point.1 + min(dy, 0))) == ((dx, dy) != way)
  })
}

// Corners face each other if each has its air on the side away from the other, and the line between
// them has metal all around it.
fn between_corners(plain: Model, metal: Map<Square, Size>) -> List<Finding> {
  least = plain.part.sheet.least_width
  var findings = List<Finding>()
  for (x, y) in plain.corners() {
    for side in [-1, 1] {
      if not is_inside_corner(metal, (x, y), (-side, -1)) { continue }

      for dy in 0..least {
        for dx in 0..least {
          width = (dx * dx + dy * dy).isqrt()
          far = (x + side * dx, y + dy)
          if width >= least or not is_inside_corner(metal, far, (side, 1)) { continue }

          faces = squares_along((x, y), far).map(square => metal.get(square))
          if faces.all(face => face is not none) {
            findings.append(faces.filter_map(face => blame_face(plain, try face, width)))
          }
        }
      }
    }
  }

  findings
}

// The squares that a straight line touches, apart from at its ends. It steps finely enough to land
// on every line of the grid that's crossed, and between each two.
fn squares_along(from: (Int, Int), to: (Int, Int)) -> List<Square> {
  (dx, dy) = (to.0 - from.0, to.1 - from.1)
  steps = 2 * max(dx.abs(), 1) * max(dy.abs(), 1)
  var squares = List<Square>()
  for step in 1..steps {
    (x, y) = (from.0 * steps + dx * step, from.1 * steps + dy * step)
    for column in [(x - 1).floor_div(steps), x.floor_div(steps)] {
      for row in [(y - 1).floor_div(steps), y.floor_div(steps)] {
        squares.push_unique((column, row))
      }
    }
  }

  squares
}

fn place_of(plain: Model, opening: Opening) -> Text {
  "x={mm(opening.center.x)} y={mm(opening.center.y)} on {plain.panels[opening.face].name}"
}

// The whole hundredths that are left of a reach once half of `diameters` is taken off.
fn left_over(reach: Int, diameters: Int) -> Int {
  var width = 0
  while (diameters + 2 * (width + 1)).pow(2) <= reach { width += 1 }
  width
}

// Each opening is measured to every square of air around it, and to every earlier opening.
fn beside_openings(plain: Model, metal: Map<Square, Size>) -> List<Finding> {
  least = plain.part.sheet.least_width
  milled = plain.part.openings.map(opening => plain.mill(opening))
  var findings = List<Finding>()
  for index, opening in plain.part.openings {
    cleared = milled[index]
    (center, range) = (cleared.center, cleared.extent + least)
    var gaps = List<(Int, Text)>()
    for y in center[1] - range..center[1] + range {
      for x in center[0] - range..center[0] + range {
        if metal.has((x, y)) { continue }
        gaps.push((left_over(cleared.reach_to(x, y), cleared.diameter), "an edge or a relief"))
      }
    }

    for i, other in plain.part.openings[..index] {
      reach = cleared.reach_between(milled[i], least) else continue
      neighbor = "the {model.kind_of(other)} on line {other.line}, at {place_of(plain, other)}"
      gaps.push((left_over(reach, cleared.diameter + milled[i].diameter), neighbor))
    }

    start = "{opening.line}: the {model.kind_of(opening)} at {place_of(plain, opening)}"
    for (width, what) in gaps {
      if width >= least { continue }

      fault = "is {mm(width)} from {what}, and the least width is {mm(least)}"
      findings.push(Finding { width, message: "{start} {fault}", turn: findings.size + 1 })
    }
  }

  findings
}
