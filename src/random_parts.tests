// Makes random parts for other tests. The numbers are tiny, so that edges often line up exactly.
import random
import ./bend_table { Sheet }
import ./edges { Edge }
import ./geometry { Point, Span }
import ./part { Face, Flap, Hinge, Hole, Part }
import ./pattern

fn random_sheet(edit rng: random.Rng) -> Sheet {
  thickness = 1 + rng.below(3)
  radius = rng.below(4)
  correction = rng.below(2 * (thickness + radius))
  hole_clearance = if rng.below(2) == 0 { 2 * thickness } else { rng.below(6) }
  Sheet { material: "tin", thickness, radius, correction, hole_clearance }
}

// The line of an order that would have the part's next flap or hole.
fn next_line(part: Part) -> Int { 3 + part.flaps.size + part.holes.size }

// The part's next flap, on one of these faces.
fn random_flap(edit rng: random.Rng, part: Part, faces: [Face]) -> Flap {
  parent = rng.below(faces.size)
  edge = Edge.all[if parent == 0 { rng.below(4) } else { 1 + rng.below(3) }]
  span = edge.along(faces[parent].area)
  Flap {
    name: "f{part.flaps.size + 1}",
    line: next_line(part),
    hinge: Hinge { parent, edge, direction: if rng.below(2) == 0 { :up } else { :down } },
    height: 1 + rng.below(50),
    from: if rng.below(3) == 0 { none } else { span.low + random_gap(edit rng, span) },
    to: if rng.below(3) == 0 { none } else { span.high - random_gap(edit rng, span) },
  }
}

fn random_gap(edit rng: random.Rng, span: Span) -> Int {
  rng.below(if rng.below(2) == 0 { 16 } else { span.length() })
}

// The part's next hole, in one of these faces or just off it.
fn random_hole(edit rng: random.Rng, part: Part, faces: [Face]) -> Hole {
  face = rng.below(faces.size)
  area = faces[face].area
  center = Point { x: random_mark(edit rng, area.x), y: random_mark(edit rng, area.y) }
  Hole { line: next_line(part), face, center, diameter: rng.below(10) }
}

fn random_mark(edit rng: random.Rng, span: Span) -> Int {
  span.low - 1 + rng.below(span.length() + 3)
}

// Tries many flaps and then many holes, and keeps each one that's accepted. None of them may cause
// a panic.
pub fn accepted(seed: u64) -> Part {
  var rng = random.new(seed)
  sheet = random_sheet(edit rng)
  var part = Part {
    sheet,
    base_line: 2,
    width: 1 + rng.below(90),
    depth: 1 + rng.below(90),
    flaps: [],
  }

  for attempt in 0..60 {
    larger = if attempt < 40 {
      Part { ..part, flaps: part.flaps + [random_flap(edit rng, part, part.faces())] }
    } else {
      Part { ..part, holes: part.holes + [random_hole(edit rng, part, part.faces())] }
    }

    _ = pattern.unfold(larger) catch _ { continue }
    part = larger
  }

  part
}
