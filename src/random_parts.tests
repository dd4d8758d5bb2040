// Makes random parts for other tests. The numbers are tiny, so that edges often line up exactly.
import random
import ./bend_table { Sheet }
import ./edges { Edge }
import ./geometry { Point, Span }
import ./model
import ./part { Face, Flap, Form, Hinge, Opening, Part }
import ./pattern
import ./samples { with_kerf }

// What a part has besides flaps and single holes.
pub data Recipe {
  has_limits: Bool = false,  // a least leg and a least width, which are otherwise 0
  has_shapes: Bool = false,  // slots, cutouts and grids
  has_kerf: Bool = false,
}

pub fn random_sheet(edit rng: random.Rng) -> Sheet {
  thickness = 1 + rng.below(3)
  radius = rng.below(4)
  correction = rng.below(2 * (thickness + radius))
  hole_clearance = if rng.below(2) == 0 { 2 * thickness } else { rng.below(6) }
  Sheet {
    material: "tin",
    thickness,
    radius,
    correction,
    hole_clearance,
    least_leg: 0,
    least_width: 0,
    kerf: 0,
  }
}

// The bare base that a seed's part starts from.
fn Recipe.random_base(self, edit rng: random.Rng, seed: u64) -> Part {
  var sheet = random_sheet(edit rng)
  if @has_limits {
    sheet.least_leg = rng.below(25)
    sheet.least_width = rng.below(8)
  }

  if @has_kerf { sheet.kerf = 1 + Int(seed % 5) }
  Part { sheet, base_line: 2, width: 1 + rng.below(90), depth: 1 + rng.below(90), flaps: [] }
}

// The line of an order that would have the part's next flap or opening.
pub fn next_line(part: Part) -> Int { (part.openings.last()?.line else (2 + part.flaps.size)) + 1 }

// The part's next flap, on one of these faces.
fn random_flap(edit rng: random.Rng, part: Part, faces: [Face]) -> Flap {
  parent = rng.below(faces.size)
  edge = Edge.all[if parent == 0 { rng.below(4) } else { 1 + rng.below(3) }]
  span = edge.along(faces[parent].area)
  Flap {
    name: "f{part.flaps.size + 1}",
    line: next_line(part),
    hinge: Hinge { parent, edge, direction: if rng.below(2) == 0 { :up } else { :down } },
    height: rng.below(51),
    from: if rng.below(3) == 0 { none } else { span.low + random_gap(edit rng, span) },
    to: if rng.below(3) == 0 { none } else { span.high - random_gap(edit rng, span) },
  }
}

fn random_gap(edit rng: random.Rng, span: Span) -> Int {
  rng.below(if rng.below(2) == 0 { 16 } else { span.length() })
}

// The part's next opening, in one of these faces or just off it. Some are beside an earlier one.
fn Recipe.random_opening(self, edit rng: random.Rng, part: Part, faces: [Face]) -> Opening {
  line = next_line(part)
  (odds, spread) = if @has_shapes { (2, 10) } else { (4, 6) }
  if rng.below(odds) == 0 and rng.choice(part.openings) is some(other) {
    (x, y) = (rng.below(2 * spread + 1) - spread, rng.below(2 * spread + 1) - spread)
    center = Point { x: other.center.x + x, y: other.center.y + y }
    form = @random_form(edit rng, 1 + rng.below(9))
    return Opening { line, face: other.face, center, form }
  }

  face = rng.below(faces.size)
  area = faces[face].area
  center = Point { x: random_mark(edit rng, area.x), y: random_mark(edit rng, area.y) }
  Opening { line, face, center, form: @random_form(edit rng, rng.below(10)) }
}

fn Recipe.random_form(self, edit rng: random.Rng, size: Int) -> Form {
  if not @has_shapes { return :hole(size) }

  (width, height) = if rng.below(2) == 0 { (size, rng.below(16)) } else { (rng.below(16), size) }
  match rng.below(4) {
    0 => :hole(size)
    1 => :slot(width, height)
    2 => :cutout(width, height, 0)
    else => :cutout(width, height, rng.below(size / 2 + 3) - 1)
  }
}

// Two to six of an opening, which are often a little too close.
fn random_grid(edit rng: random.Rng, first: Opening) -> List<Opening> {
  (_, width, height, _) = model.measure(first)
  (columns, rows) = [(2, 1), (3, 1), (1, 2), (1, 3), (2, 2), (3, 2)][rng.below(6)]
  gap = 1 + rng.below(6)
  List.filled_by(columns * rows, i => {
    x = first.center.x + (i % columns) * (width + gap)
    y = first.center.y + (i / columns) * (height + gap)
    Opening { ..first, center: Point { x, y } }
  })
}

fn random_mark(edit rng: random.Rng, span: Span) -> Int {
  span.low - 1 + rng.below(span.length() + 3)
}

// The part with more flaps, or more openings, on the faces that it already has.
fn Recipe.with_more(self, edit rng: random.Rng, part: Part, count: Int, adds_flaps: Bool) -> Part {
  faces = part.faces()
  var larger = copy part
  for _ in 0..count {
    if adds_flaps {
      larger.flaps.push(random_flap(edit rng, larger, faces))
    } else {
      first = @random_opening(edit rng, larger, faces)
      is_grid = @has_shapes and rng.below(4) == 0
      larger.openings.append(if is_grid { random_grid(edit rng, first) } else { [first] })
      if is_grid { larger.has_rows = true }
    }
  }

  larger
}

// Tries many flaps and then many openings, and builds on each attempt that's kept. Some add three
// at once, so that a fault isn't always in the last.
fn Recipe.grow(self, seed: u64, keeps: fn(Part) -> Bool) -> Part {
  var rng = random.new(seed)
  var part = @random_base(edit rng, seed)
  for attempt in 0..75 {
    count = if attempt % 5 == 4 { 3 } else { 1 }
    larger = @with_more(edit rng, part, count, adds_flaps: attempt < 50)
    if keeps(larger) { part = larger }
  }

  part
}

pub fn is_accepted(part: Part) -> Bool {
  _ = pattern.unfold(part) catch _ { return false }
  true
}

pub fn accepted(seed: u64, recipe: Recipe = Recipe {}) -> Part {
  part = recipe.grow(seed, is_accepted)

  // If the base itself is under the least width, so was every attempt.
  is_too_thin = min(part.width, part.depth) < part.sheet.least_width
  if is_too_thin { accepted(seed +% 1, recipe) } else { part }
}

// All that's tried as a part grows, most of which is refused. An attempt is kept if only the kerf
// is against it, so that later ones have several narrow gaps and openings to choose between.
pub fn attempts(seed: u64, recipe: Recipe = Recipe {}) -> List<Part> {
  var parts = List<Part>()
  _ = recipe.grow(seed, part => {
    parts.push(part)
    is_accepted(with_kerf(part, 0))
  })

  parts
}
