// Makes random parts for other tests. The numbers are tiny, so that edges often line up exactly.
import random
import ./bend_table { Sheet }
import ./edges { Edge }
import ./geometry { Point, Span }
import ./model
import ./part { Face, Flap, Form, Hinge, Opening, Part }
import ./pattern

pub fn random_sheet(edit rng: random.Rng) -> Sheet {
  thickness = 1 + rng.below(3)
  radius = rng.below(4)
  correction = rng.below(2 * (thickness + radius))
  hole_clearance = if rng.below(2) == 0 { 2 * thickness } else { rng.below(6) }
  Sheet {
    material: "tin",
    thickness,
    radius,
    correction,
    hole_clearance,
    least_leg: 0,
    least_width: 0,
    kerf: 0,
  }
}

fn with_limits(edit rng: random.Rng, sheet: Sheet) -> Sheet {
  Sheet { ..sheet, least_leg: rng.below(25), least_width: rng.below(8) }
}

// The line of an order that would have the part's next flap or opening.
pub fn next_line(part: Part) -> Int { (part.openings.last()?.line else (2 + part.flaps.size)) + 1 }

// The part's next flap, on one of these faces.
fn random_flap(edit rng: random.Rng, part: Part, faces: [Face]) -> Flap {
  parent = rng.below(faces.size)
  edge = Edge.all[if parent == 0 { rng.below(4) } else { 1 + rng.below(3) }]
  span = edge.along(faces[parent].area)
  Flap {
    name: "f{part.flaps.size + 1}",
    line: next_line(part),
    hinge: Hinge { parent, edge, direction: if rng.below(2) == 0 { :up } else { :down } },
    height: rng.below(51),
    from: if rng.below(3) == 0 { none } else { span.low + random_gap(edit rng, span) },
    to: if rng.below(3) == 0 { none } else { span.high - random_gap(edit rng, span) },
  }
}

fn random_gap(edit rng: random.Rng, span: Span) -> Int {
  rng.below(if rng.below(2) == 0 { 16 } else { span.length() })
}

// The part's next opening, in one of these faces or just off it. Some are beside an earlier one.
fn random_opening(edit rng: random.Rng, part: Part, faces: [Face], has_shapes: Bool) -> Opening {
  line = next_line(part)
  (odds, spread) = if has_shapes { (2, 10) } else { (4, 6) }
  if rng.below(odds) == 0 and rng.choice(part.openings) is some(other) {
    (x, y) = (rng.below(2 * spread + 1) - spread, rng.below(2 * spread + 1) - spread)
    center = Point { x: other.center.x + x, y: other.center.y + y }
    form = random_form(edit rng, 1 + rng.below(9), has_shapes)
    return Opening { line, face: other.face, center, form }
  }

  face = rng.below(faces.size)
  area = faces[face].area
  center = Point { x: random_mark(edit rng, area.x), y: random_mark(edit rng, area.y) }
  Opening { line, face, center, form: random_form(edit rng, rng.below(10), has_shapes) }
}

fn random_form(edit rng: random.Rng, size: Int, has_shapes: Bool) -> Form {
  if not has_shapes { return :hole(size) }

  (width, height) = if rng.below(2) == 0 { (size, rng.below(16)) } else { (rng.below(16), size) }
  match rng.below(4) {
    0 => :hole(size)
    1 => :slot(width, height)
    2 => :cutout(width, height, 0)
    else => :cutout(width, height, rng.below(size / 2 + 3) - 1)
  }
}

// Two to six of an opening, which are often a little too close.
fn random_grid(edit rng: random.Rng, first: Opening) -> List<Opening> {
  (_, width, height, _) = model.measure(first)
  (columns, rows) = [(2, 1), (3, 1), (1, 2), (1, 3), (2, 2), (3, 2)][rng.below(6)]
  gap = 1 + rng.below(6)
  List.filled_by(columns * rows, i => {
    x = first.center.x + (i % columns) * (width + gap)
    y = first.center.y + (i / columns) * (height + gap)
    Opening { ..first, center: Point { x, y }, is_in_row: true }
  })
}

fn random_mark(edit rng: random.Rng, span: Span) -> Int {
  span.low - 1 + rng.below(span.length() + 3)
}

// The part with more flaps, or more openings, on the faces that it already has.
fn with_more(
  edit rng: random.Rng,
  part: Part,
  count: Int,
  adds_flaps: Bool,
  has_shapes: Bool,
) -> Part {
  faces = part.faces()
  var larger = copy part
  for _ in 0..count {
    if adds_flaps {
      larger.flaps.push(random_flap(edit rng, larger, faces))
    } else {
      first = random_opening(edit rng, larger, faces, has_shapes)
      is_grid = has_shapes and rng.below(4) == 0
      larger.openings.append(if is_grid { random_grid(edit rng, first) } else { [first] })
    }
  }

  larger
}

// Tries many flaps and then many openings, and keeps each attempt that's accepted. None of them may
// cause a panic. Some attempts add three at once, so that a fault isn't always in the last. Without
// `has_shapes`, the openings are all single holes.
fn grow(
  seed: u64,
  has_limits: Bool,
  has_shapes: Bool,
  has_kerf: Bool,
  on_attempt: fn(Part),
) -> Part {
  var rng = random.new(seed)
  sheet = random_sheet(edit rng)
  var part = Part {
    sheet: if has_limits { with_limits(edit rng, sheet) } else { sheet },
    base_line: 2,
    width: 1 + rng.below(90),
    depth: 1 + rng.below(90),
    flaps: [],
  }

  if has_kerf { part.sheet.kerf = 1 + rng.below(4) }

  for attempt in 0..75 {
    count = if attempt % 5 == 4 { 3 } else { 1 }
    larger = with_more(edit rng, part, count, adds_flaps: attempt < 50, has_shapes: has_shapes)
    on_attempt(larger)
    _ = pattern.unfold(larger) catch _ { continue }
    part = larger
  }

  part
}

// Without limits, a part may have the shortest legs and the thinnest metal that can be drawn.
pub fn accepted(
  seed: u64,
  has_limits: Bool = false,
  has_shapes: Bool = false,
  has_kerf: Bool = false,
) -> Part {
  part = grow(seed, has_limits, has_shapes, has_kerf, _ => {})

  // If the base itself is under the least width, so was every attempt.
  is_too_thin = min(part.width, part.depth) < part.sheet.least_width
  if is_too_thin { accepted(seed +% 1, has_limits, has_shapes, has_kerf) } else { part }
}

// All the parts that were tried on the way to that one. Most of them are refused.
pub fn attempts(seed: u64, has_limits: Bool = false, has_shapes: Bool = false) -> List<Part> {
  var parts = List<Part>()
  _ = grow(seed, has_limits, has_shapes, has_kerf: false, on_attempt: part => parts.push(part))
  parts
}
