// Makes random parts in which one face runs into another, with openings that only just let it
// through, or only just don't. Other random parts hardly ever have one in the right place.
import random
import ./edges { Edge }
import ./faults
import ./geometry { Point }
import ./model { Model, Vector }
import ./part { Direction, Flap, Form, Hinge, Opening, Part }
import ./random_parts { next_line }

fn any_hinge(edit rng: random.Rng, parent: Size) -> Hinge {
  edge = Edge.all[if parent == 0 { rng.below(4) } else { 1 + rng.below(3) }]
  Hinge { parent, edge, direction: Direction.all[rng.below(2)] }
}

// Returns the new face.
fn add_flap(
  edit part: Part,
  hinge: Hinge,
  height: Int,
  from: Int? = none,
  to: Int? = none,
) -> Size {
  name = "f{part.flaps.size + 1}"
  part.flaps.push(Flap { name, line: next_line(part), hinge, height, from, to })
  part.flaps.size
}

// The tab comes after a wall and a top, down into the face that the wall is on. Or it's on the
// wall, and goes across into the opposite one, which may be ordered before it or after.
fn with_tab(edit rng: random.Rng) -> Part {
  sheet = random_parts.random_sheet(edit rng)
  var part = Part { sheet, base_line: 2, width: 90, depth: 90, flaps: [] }
  part.sheet.kerf = rng.below(sheet.thickness)
  floor = if rng.below(2) == 0 { 0 } else { add_flap(edit part, any_hinge(edit rng, 0), 90) }
  hinge = any_hinge(edit rng, floor)
  on_wall = Hinge { ..hinge, parent: add_flap(edit part, hinge, 35, 20, 70), edge: :back }
  (from, to, past) = (44 - rng.below(14), 45 + rng.below(14), rng.below(20) - 2)

  var tab: Size = 0
  if rng.below(2) == 0 or (floor > 0 and hinge.edge == :back) {
    on_top = Hinge { ..on_wall, parent: add_flap(edit part, on_wall, 45) }
    tab = add_flap(edit part, on_top, 35 + past, from, to)
  } else {
    opposite = Hinge { ..hinge, edge: [Edge.back, :front, :right, :left][Int(hinge.edge)] }
    is_first = rng.below(2) == 0
    if is_first { _ = add_flap(edit part, opposite, 70) }
    tab = add_flap(edit part, on_wall, 90 + past, from, to)
    if not is_first { _ = add_flap(edit part, opposite, 70) }
  }

  // These notch the tab, and may put a bend in the opening.
  for _ in 0..rng.below(3) {
    extra = any_hinge(edit rng, tab)
    height = 5 + rng.below(10)
    _ = if extra.edge == :back {
      add_flap(edit part, extra, height, from + rng.below(8), to - rng.below(8))
    } else {
      add_flap(edit part, extra, height, part.flaps[tab - 1].height - past - rng.below(8))
    }
  }

  part
}

// An opening in the face that's about the size of the box around these cubes.
fn opening_around(
  edit rng: random.Rng,
  plain: Model,
  face: Size,
  cubes: [Vector],
  line: Int,
) -> Opening {
  cells = cubes.map(cube => plain.panels[face].folded.cell(cube))
  (xs, ys) = (cells.map(cell => cell[0]).sorted(), cells.map(cell => cell[1]).sorted())
  (right, top) = (xs[xs.size - 1] + 1, ys[ys.size - 1] + 1)
  (width, height) = (right - xs[0] + rng.below(5) - 1, top - ys[0] + rng.below(5))
  form: Form = match rng.below(4) {
    0 => :hole((width * width + height * height).isqrt())
    1 => :slot(width, height)
    2 => :cutout(width, height, 0)
    else => :cutout(width, height, rng.below(5) - 1)
  }

  Opening { line, face, center: Point { x: (xs[0] + right) / 2, y: (ys[0] + top) / 2 }, form }
}

// Of the faces that share space, the widest usually gets the opening.
pub fn of(seed: u64) -> Part {
  var rng = random.new(seed)
  var part = with_tab(edit rng)
  plain = model.of(part) catch _ { return part }
  count = plain.panels.size
  shared = List.filled_by(count, face => {
    List
      .filled_by(count, other => other)
      .filter(other => other != face)
      .flat_map(other => faults.shared_cubes(plain, face, other))
  })

  faces = List.filled_by(count, face => face).filter(face => not shared[face].is_empty())
  widest = faces.max_by(face => plain.panels[face].to - plain.panels[face].from) else return part
  face = if rng.below(8) == 0 { faces[rng.below(faces.size)] } else { widest }
  part.openings.push(opening_around(edit rng, plain, face, shared[face], next_line(part)))
  part
}
