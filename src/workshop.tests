// Checks the blanks of random parts as a workshop would: by looking at each, bending it and
// measuring.
import ./bend_table { Sheet }
import ./edges { Edge }
import ./folded
import ./geometry { Point, Rect, Span }
import ./model
import ./part { Flap, Opening, Part }
import ./pattern { Pattern }
import ./random_parts { Recipe }
import ./relief { Shape }
import ./samples { rect }

// Whether the square above and to the right of a point is inside the outline.
fn is_metal(blank: Pattern, x: Int, y: Int) -> Bool {
  blank.outline.sides().count(side => side.x.low > x and side.y.low <= y < side.y.high) % 2 == 1
}

fn expect_all(blank: Pattern, area: Rect, metal: Bool) {
  sides = blank.outline.sides()
  expect is_metal(blank, area.x.low, area.y.low) == metal
  expect not sides.any(side => {
    side.x.low < area.x.high
      and area.x.low < side.x.high
      and side.y.low < area.y.high
      and area.y.low < side.y.high
  })
}

fn expect_outline_fits_pieces(blank: Pattern) {
  corners = blank.outline.corners
  var twice_area = 0
  for i, a in corners {
    b = corners[(i + 1) % corners.size]
    twice_area += a.x * b.y - b.x * a.y
  }

  expect twice_area == 2 * blank.pieces.sum(piece => piece.rect.x.length() * piece.rect.y.length())
  for piece in blank.pieces { expect_all(blank, piece.rect, metal: true) }
}

// A flap's bend strip, and the step on the sheet that leads across it, away from the parent.
data Strip { rect: Rect, parent: Size, step: Point }

fn strip_of(blank: Pattern, flap: Size) -> Strip {
  piece = blank.pieces.first_where(piece => piece.face == flap and piece.joins is not none)
    else panic("a flap has a strip")
  parent = piece.joins else panic("it's a strip")
  steps = [(1, 0), (-1, 0), (0, 1), (0, -1)].filter(((x, y)) => {
    back =
      rect(piece.rect.x.low - x, piece.rect.y.low - y, piece.rect.x.high - x, piece.rect.y.high - y)
    blank.pieces.any(other => other.face == parent and other.rect.overlaps(back))
  })

  [(x, y)] = steps else panic("a strip is joined to its parent on just one side")
  Strip { rect: piece.rect, parent, step: Point { x, y } }
}

// Beside each end of a bend there's only air, for half a thickness into the parent too. Along the
// bend there's metal on both sides.
fn expect_relieved(blank: Pattern, strip: Strip) {
  (x, y) = (strip.rect.x, strip.rect.y)
  depth = blank.sheet.thickness.ceil_div(2)
  if strip.step.x == 0 {
    (low, high) = if strip.step.y > 0 { (y.low - depth, y.high) } else { (y.low, y.high + depth) }
    expect_all(blank, rect(x.low - 1, low, x.low, high), metal: false)
    expect_all(blank, rect(x.high, low, x.high + 1, high), metal: false)
    expect_all(blank, rect(x.low, y.low - 1, x.high, y.high + 1), metal: true)
  } else {
    (low, high) = if strip.step.x > 0 { (x.low - depth, x.high) } else { (x.low, x.high + depth) }
    expect_all(blank, rect(low, y.low - 1, high, y.low), metal: false)
    expect_all(blank, rect(low, y.high, high, y.high + 1), metal: false)
    expect_all(blank, rect(x.low - 1, y.low, x.high + 1, y.high), metal: true)
  }
}

// Follows a point in the metal of a face as each strip between it and the base is rolled into a
// quarter circle. This knows the radius and the thickness, but no ordered dimension or correction.
fn bend_up(blank: Pattern, face: Size, start: [Int; 3]) -> [Int; 3] {
  var point = start, at = face
  while blank.faces[at].hinge is some(hinge) {
    strip = strip_of(blank, at)
    (axis, sign, span) = if strip.step.x == 0 {
      (1, strip.step.y, strip.rect.y)
    } else {
      (0, strip.step.x, strip.rect.x)
    }

    (root, far) = if sign > 0 { (span.low, span.high) } else { (span.high, span.low) }
    past = sign * (point[axis] - far)
    (radius, thickness) = (blank.sheet.radius, blank.sheet.thickness)
    (out, z) = match hinge.direction {
      :up => (radius + thickness - point[2], thickness + radius + past)
      :down => (radius + point[2], -radius - past)
    }

    point[axis] = root + sign * out
    point[2] = z
    at = strip.parent
  }

  point
}

// `folded.fold` builds the part from its ordered dimensions alone. Bending the blank has to give
// that same part, and not its mirror image.
fn expect_bends_to_order(blank: Pattern) {
  ordered = folded.fold(blank.faces, blank.shapes, blank.sheet)
  for i, piece in blank.pieces {
    if piece.joins is not none { continue }

    a = bend_up(blank, piece.face, [piece.rect.x.low, piece.rect.y.low, 0])
    b = bend_up(blank, piece.face, [piece.rect.x.high, piece.rect.y.high, blank.sheet.thickness])
    for axis in 0..3 {
      expect ordered[i].spans[axis] == Span.between(a[axis], b[axis])
    }
  }
}

// Once the blank is bent, an opening has to pass through the finished face at the ordered spot.
fn expect_opening_as_ordered(blank: Pattern, index: Size, opening: Opening) {
  var spots = List.filled(blank.faces.size, Shape { plate: [], bend: none })
  spots[opening.face].plate.push(Rect.between(opening.center, opening.center))
  [ordered] = folded.fold(blank.faces, spots, blank.sheet) else panic("one spot makes one block")

  cut = blank.cuts[index]
  a = bend_up(blank, opening.face, [cut.center.x, cut.center.y, 0])
  b = bend_up(blank, opening.face, [cut.center.x, cut.center.y, blank.sheet.thickness])
  for axis in 0..3 { expect ordered.spans[axis] == Span.between(a[axis], b[axis]) }

  // Its width and height have to run the ordered ways too.
  (_, width, height, diameter) = model.measure(opening)
  spots[opening.face].plate = [
    rect(opening.center.x, opening.center.y, opening.center.x + width, opening.center.y + height),
  ]
  [box] = folded.fold(blank.faces, spots, blank.sheet) else panic("one box makes one block")
  corner = [cut.center.x + cut.width, cut.center.y + cut.height, blank.sheet.thickness]
  far = bend_up(blank, opening.face, corner)
  for axis in 0..3 {
    expect box.spans[axis].length() == (far[axis] - a[axis]).abs()
  }

  expect cut.diameter == diameter
}

fn inspect(part: Part) {
  blank = pattern.unfold(part)
  expect_outline_fits_pieces(blank)
  expect Set.of(blank.outline.corners.map(corner => (corner.x, corner.y)))
    == model.of(part).corners()
  for face in 1..blank.faces.size { expect_relieved(blank, strip_of(blank, face)) }
  expect_bends_to_order(blank)
  for index, opening in part.openings { expect_opening_as_ordered(blank, index, opening) }
}

test "any accepted blank is whole and relieved, and bends into the part that was ordered" (
  seed: u64,
) {
  inspect(random_parts.accepted(seed))
}

test "a blank with slots and cutouts bends into the part that was ordered" (seed: u64) {
  inspect(random_parts.accepted(seed, Recipe { has_shapes: true }))
}

test "500 fixed blanks bend into their parts, with five or more flaps on average, and holes in them" {
  set_time_limit(120s)
  var flaps = 0, holes_in_flaps = 0
  for seed in 0..500 {
    part = random_parts.accepted(u64(seed))
    inspect(part)
    flaps += part.flaps.size
    holes_in_flaps += part.openings.count(hole => hole.face > 0)
  }

  expect flaps >= 500 * 5
  expect holes_in_flaps >= 500 * 2
}

// Random parts seldom have this, and it's the one case that the claim on reliefs leaves out.
test "a flap that starts just where its neighbor ends is relieved by the notch below that one's tab" {
  sheet = Sheet { ..samples.steel, thickness: 2, radius: 2, correction: 3 }
  (from, to, edge) = each((50, 80, Edge.right), (0, 20, Edge.left))
  flaps: List<Flap> = [
    samples.flap("wall", 0, :front, 40, from: 20, to: 50),
    samples.flap("tab", 1, edge, 12, from: 8),
    samples.flap("ear", 0, :front, 6, from, to, direction: :down),
  ]
  inspect(Part { sheet, base_line: 1, width: 100, depth: 60, flaps })
}
