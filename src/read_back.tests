// Reads a size's two files as the shop would, and checks each figure against the part that was
// ordered. The checks see only their text and the plain model, and never the program's pattern.
import html { Tag }
import ./bend_numbers
import ./bending_sheet
import ./drawing
import ./edges { Edge }
import ./model { Bounds, Model, Vector, mm }
import ./page_reader { Spot, attribute, figure, spot, tables_of, tags_of }
import ./part { Part }
import ./pattern
import ./random_parts { Recipe }
import ./samples

// The model, with its blank's corners and the box around them.
data Blank { plain: Model, corners: Set<Spot>, box: Bounds }

fn blank_of(part: Part) -> Blank {
  plain = model.of(part)
  corners = plain.corners()
  xs = corners.map(corner => corner.0).sorted()
  ys = corners.map(corner => corner.1).sorted()
  box = Bounds { low: [xs[0], ys[0], 0], high: [xs[xs.size - 1], ys[ys.size - 1], 0] }
  Blank { plain, corners, box }
}

fn Blank.extent(self, axis: Size) -> Int { @box.high[axis] - @box.low[axis] }

// In a drawing, x counts from the blank's left and y down from its back.
fn Blank.drawn(self, point: Vector) -> Spot { (point[0] - @box.low[0], @box.high[1] - point[1]) }

fn touch(a: Bounds, b: Bounds) -> Bool {
  [0, 1].all(axis => a.low[axis] <= b.high[axis] and b.low[axis] <= a.high[axis])
}

fn between(a: Spot, b: Spot) -> Bounds { Bounds.between([a.0, a.1, 0], [b.0, b.1, 0]) }

// A figure that's been moved by half the kerf, in thousandths.
fn moved_figure(text: Str, kerf: Int) -> Int {
  if kerf % 2 == 0 { 10 * figure(text) } else { figure(text, :thousandths) }
}

// Whether the square that's below and to the right of this point of the drawing is in the blank.
fn Blank.is_metal(self, x: Int, y: Int) -> Bool {
  for face in 0..@plain.panels.size {
    if @plain.stuff_on_sheet(face, @box.low[0] + x, @box.high[1] - y - 1) != :air { return true }
  }

  false
}

// Where the beam turns for a corner of the drawing, in thousandths. It's pushed away by each square
// of metal there, and two of an inside corner's three cancel out.
fn Blank.turn_for(self, corner: Spot, kerf: Int) -> Spot {
  var (x, y) = (10 * corner.0, 10 * corner.1)
  for (dx, dy) in [(-1, -1), (-1, 1), (1, -1), (1, 1)] {
    if @is_metal(corner.0 + min(dx, 0), corner.1 + min(dy, 0)) {
      x -= 5 * kerf * dx
      y -= 5 * kerf * dy
    }
  }

  (x, y)
}

// Not even a square beam would take any of the blank, on its way along this side.
fn expect_metal_is_spared(blank: Blank, side: Bounds, kerf: Int) {
  reach = 5 * kerf
  for y in (side.low[1] - reach).floor_div(10)..(side.high[1] + reach).ceil_div(10) {
    for x in (side.low[0] - reach).floor_div(10)..(side.high[0] + reach).ceil_div(10) {
      expect not blank.is_metal(x, y)
    }
  }
}

// Only one square path that doesn't touch itself turns at a given set of corners.
fn expect_outline(blank: Blank, path: Tag, kerf: Int) {
  steps = attribute(path, "d").strip_prefix("M")?.strip_suffix(" Z") else panic("it's closed")
  points = steps.split_text(" L").map(pair => {
    (x, y) = pair.cut(',')
    (moved_figure(x, kerf), moved_figure(y else "", kerf))
  })

  expect points.sorted()
    == blank.corners.map(((x, y)) => blank.turn_for(blank.drawn([x, y, 0]), kerf)).sorted()

  sides = List.filled_by(points.size, i => between(points[i], points[(i + 1) % points.size]))
  for j, side in sides {
    expect side.low[0] == side.high[0] or side.low[1] == side.high[1]
    expect_metal_is_spared(blank, side, kerf)
    for i in 0..j {
      expect touch(sides[i], side) == (i == j - 1 or (i == 0 and j == sides.size - 1))
    }
  }
}

// An opening as it should be drawn, in thousandths.
data Drawn { center: Spot, half: Spot, radius: Int }

fn drawn_openings(blank: Blank, kerf: Int) -> List<Drawn> {
  blank.plain.part.openings.map(opening => {
    (_, width, height, diameter) = model.measure(opening)
    flat = blank.plain.panels[opening.face].flat
    center = blank.drawn(flat.point(opening.center.x, opening.center.y))
    far = blank.drawn(flat.point(opening.center.x + width, opening.center.y + height))
    Drawn {
      center: (10 * center.0, 10 * center.1),
      half: (5 * ((far.0 - center.0).abs() - kerf), 5 * ((far.1 - center.1).abs() - kerf)),
      radius: max(5 * diameter - 5 * kerf, 0),
    }
  })
}

fn Drawn.is_round(self) -> Bool { @half == (@radius, @radius) }

fn fine_pair(text: Str) -> Spot {
  (x, y) = text.cut(',')
  (figure(x, :thousandths), figure(y else "", :thousandths))
}

// The path has to go once around the points where the sides meet the arcs. If it's clockwise, and
// so are its arcs, they bulge outward.
fn expect_rounded_path(wanted: Drawn, path: Tag) {
  steps = attribute(path, "d").strip_prefix("M")?.strip_suffix(" Z") else panic("it's closed")
  commands = steps.replace(" L", ";L").replace(" A", ";A").split(';').map(step => copy step)
  (start, radius) = (fine_pair(commands[0]), wanted.radius)
  var points = List<Spot>(), at = start, twice_area = 0, arcs = 0
  for command in commands[1..] {
    words = command[1..].words().list()
    to = fine_pair(words[words.size - 1])
    step = ((to.0 - at.0).abs(), (to.1 - at.1).abs())
    if command.starts_with("A") {
      expect words[1..words.size - 1].join(" ") == "0 0 1"
      expect fine_pair(words[0]) == (radius, radius) and step == (radius, radius)
      arcs += 1
    } else {
      expect words.size == 1 and (step.0 == 0) != (step.1 == 0)
    }

    twice_area += at.0 * to.1 - to.0 * at.1
    points.push(to)
    at = to
  }

  (center, half) = (wanted.center, wanted.half)
  var joints = List<Spot>()
  for (x, y) in [(-1, -1), (-1, 1), (1, -1), (1, 1)] {
    joints.push_unique((center.0 + x * half.0, center.1 + y * (half.1 - radius)))
    joints.push_unique((center.0 + x * (half.0 - radius), center.1 + y * half.1))
  }

  expect at == start and points.sorted() == joints.sorted()
  expect arcs == if radius > 0 { 4 } else { 0 }
  expect twice_area == 8 * half.0 * half.1 - 4 * radius * radius
}

fn expect_openings(blank: Blank, shapes: [Tag], kerf: Int) {
  expect shapes.size == blank.plain.part.openings.size
  for i, wanted in drawn_openings(blank, kerf) {
    tag = shapes[i]
    expect tag.name == if wanted.is_round() { "circle" } else { "path" }
    if tag.name == "path" {
      expect_rounded_path(wanted, tag)
      continue
    }

    (x, y) = spot(tag, "cx", "cy")
    expect (10 * x, 10 * y) == wanted.center
    expect figure(attribute(tag, "r"), :thousandths) == wanted.radius
  }
}

fn expect_cutting_file(blank: Blank, text: Str) {
  // There's nothing else to cut, and nothing that could move or scale what's there.
  tags = tags_of(text)
  (count, kerf) = (blank.plain.part.openings.size, blank.plain.part.sheet.kerf)
  outline =
    tags.map(tag => "{tag.name} {tag.attributes.map(pair => pair.0.lower_ascii()).join(" ")}")
  start: List<Text> = ["svg xmlns width height viewbox", "title ", "g fill stroke stroke-width"]
  shapes: List<Text> = drawn_openings(blank, kerf)
    .map(wanted => if wanted.is_round() { "circle cx cy r" } else { "path d" })
  expect outline == start + shapes + ["path d"]

  // A unit is a millimeter, and the path has a margin of one.
  (width, height) = (mm(blank.extent(0) + kerf + 200), mm(blank.extent(1) + kerf + 200))
  view = attribute(tags[0], "viewbox")
  edge = view.cut(' ').0
  expect moved_figure(edge, kerf) == -1000 - 5 * kerf
  expect tags[0].attributes[1..].map(pair => pair.1)
    == ["{width}mm", "{height}mm", "{edge} {edge} {width} {height}"]
  expect_openings(blank, tags[3..3 + count], kerf)
  expect_outline(blank, tags[3 + count], kerf)
}

// The axis of the sheet that a face's x (0) or y (1) runs along.
fn sheet_axis(blank: Blank, face: Size, own: Size) -> Size {
  if blank.plain.panels[face].flat.axes[own][0] != 0 { 0 } else { 1 }
}

// A bend as the page lists it. `at` is where the page puts its line, on the sheet's axis across it.
data Listed { flap: Size, at: Int }

// The ends of a flap's bend line, which is half the correction up it, to the next hundredth.
fn line_ends(blank: Blank, flap: Size) -> (Vector, Vector) {
  panel = blank.plain.panels[flap]
  middle = blank.plain.part.sheet.correction.ceil_div(2)
  (panel.flat.point(panel.bend.0, middle), panel.flat.point(panel.bend.1, middle))
}

fn read_bend(blank: Blank, index: Int, row: [Text]) -> Listed {
  [place, name, parent, way, length, gauge, line] = row else panic("a bend has seven cells")
  panels = blank.plain.panels
  flap = panels.find_where(panel => panel.name == name) else panic("{name} is a face")
  panel = panels[flap]
  hinge = panel.hinge else panic("{name} is a flap")
  expect place == "{index + 1}"
  expect parent == panels[hinge.parent].name
  expect way == hinge.direction.name
  expect figure(length) == panel.bend.1 - panel.bend.0

  axis = sheet_axis(blank, flap, 1)
  (distance, side) = line.cut(' ')
  expect side == if axis == 0 { "from the left" } else { "from the bottom" }

  at = blank.box.low[axis] + figure(distance)
  expect at == line_ends(blank, flap).0[axis]
  expect figure(gauge) == (panel.flat.point(0, panel.height)[axis] - at).abs()
  Listed { flap, at }
}

// The note is beside the table of bends just when some flap's tip isn't an edge of the blank.
fn expect_lip_note(blank: Blank, bends: [Listed], page: Str) {
  note = "Tip to line is measured once any lip on that flap is bent, from the outside of the lip."
  has_lip = bends.any(bend => blank.plain.panels.any(panel => panel.is_on(bend.flap, :back)))
  expect page.count(note) == if has_lip { 1 } else { 0 }
  expect page.contains("<p>{note}</p>\n<table>\n<tr><th>No.</th>") == has_lip
}

fn bends_from_base(blank: Blank, face: Size) -> Int {
  hinge = blank.plain.panels[face].hinge else return 0
  bends_from_base(blank, hinge.parent) + 1
}

fn has_tab(blank: Blank, face: Size) -> Bool {
  blank.plain.panels.any(panel => panel.is_on(face, :left) or panel.is_on(face, :right))
}

// From the outermost flaps inward: those with a tab, and then the rest, each as the order has them.
fn expect_sequence(blank: Blank, bends: [Listed]) {
  count = blank.plain.panels.size
  var expected = List<Size>()
  for level in reverse 1..count {
    for is_tabbed in [true, false] {
      for flap in 1..count {
        if bends_from_base(blank, flap) == level and has_tab(blank, flap) == is_tabbed {
          expected.push(flap)
        }
      }
    }
  }

  expect bends.map(bend => bend.flap) == expected
}

// Measures a face on the blank toward one edge, as far as the listed bend lines there, or else the
// edge itself.
fn stops(blank: Blank, bends: [Listed], face: Size, edge: Edge) -> List<Int> {
  panels = blank.plain.panels
  lines = bends.filter(bend => {
    (bend.flap == face and edge == :front) or panels[bend.flap].is_on(face, edge)
  })

  if not lines.is_empty() { return lines.map(bend => bend.at) }

  panel = panels[face]
  corner = if edge is :front | :left {
    panel.flat.point(panel.from, 0)
  } else {
    panel.flat.point(panel.to, panel.height)
  }

  [corner[sheet_axis(blank, face, if edge is :front | :back { 1 } else { 0 })]]
}

fn expect_dimensions(blank: Blank, bends: [Listed], rows: [List<Text>]) {
  expect rows.size == 2 * blank.plain.panels.size
  for face, panel in blank.plain.panels {
    y_name = if face == 0 { "depth" } else { "height" }
    for i, (name, ordered, near, far) in [
      ("width", panel.to - panel.from, Edge.left, Edge.right),
      (y_name, panel.height, Edge.front, Edge.back),
    ] {
      for start in stops(blank, bends, face, near) {
        for end in stops(blank, bends, face, far) {
          flat = (end - start).abs()
          expect rows[2 * face + i] == [panel.name, name, mm(flat), mm(ordered - flat), mm(ordered)]
        }
      }
    }
  }

  // Each bend's correction is counted once, where no edge has two flaps to share its row.
  edges = Set.of(blank.plain.part.flaps.map(flap => (flap.hinge.parent, flap.hinge.edge.name)))
  if edges.size == bends.size {
    expect rows.sum(row => figure(row[3])) == bends.size * blank.plain.part.sheet.correction
  }
}

// The sketch has the outline, the openings, a line for each bend, and then a number for each line.
fn expect_sketch(blank: Blank, bends: [Listed], page: Str) {
  tags = tags_of(page)
  shapes = tags.filter(tag => tag.name == "path" or tag.name == "circle")
  expect shapes[0].name == "path"
  expect_outline(blank, shapes[0], kerf: 0)

  view =
    attribute(tags.first_where(tag => tag.name == "svg") else panic("there's a sketch"), "viewbox")
  [left, top, width, height] = view.words().map(word => figure(word)) else panic("it has four")
  expect left < 0 and top < 0 and left + width > blank.extent(0) and top + height > blank.extent(1)

  lines = tags.filter(tag => tag.name == "line" and tag.get("stroke-dasharray") is not none)
  count = blank.plain.part.openings.size
  expect lines.size == bends.size and shapes.size == 1 + count + bends.size
  expect_openings(blank, shapes[1..1 + count], kerf: 0)

  for i, bend in bends {
    (start, end) = line_ends(blank, bend.flap)
    line = between(spot(lines[i], "x1", "y1"), spot(lines[i], "x2", "y2"))
    expect line == between(blank.drawn(start), blank.drawn(end))

    is_up = blank.plain.panels[bend.flap].hinge?.direction == :up
    expect attribute(lines[i], "stroke") == if is_up { "#0b57d0" } else { "#c5221f" }
  }

  _ = bend_numbers.expect_numbers(page)
}

// A table with a row for each line that has openings, or no table at all.
fn opening_tables(blank: Blank) -> List<List<List<Text>>> {
  var rows = Map<Int, List<Text>>()
  for opening in blank.plain.part.openings {
    (kind, width, height, diameter) = model.measure(opening)
    corners = if kind == "cutout" and diameter > 0 { ", radius {mm(diameter / 2)}" } else { "" }
    size = if kind == "hole" {
      "diameter {mm(width)}"
    } else {
      "{mm(width)} by {mm(height)}{corners}"
    }

    center = "x={mm(opening.center.x)} y={mm(opening.center.y)}"
    count = blank.plain.part.openings.count(other => other.line == opening.line)
    first = rows.get(opening.line)?.get(4) else center
    rows[opening.line] = [
      blank.plain.panels[opening.face].name,
      kind,
      size,
      "{count}",
      first,
      center,
    ]
  }

  if rows.is_empty() { [] } else { [rows.values()] }
}

fn expect_bending_sheet(blank: Blank, quantity: Int, page: Str) {
  sheet = blank.plain.part.sheet
  expect page.contains("Make {quantity}</b> from {sheet.material}, {mm(sheet.thickness)} thick.")
  expect page.contains("The blank is {mm(blank.extent(0))} by {mm(blank.extent(1))}.")
  expect page.contains("radius of {mm(sheet.radius)} and a correction of {mm(sheet.correction)}.")
  expect page.contains("The cutting file already allows for a kerf of {mm(sheet.kerf)}.")
    == (sheet.kerf > 0)

  tables = tables_of(page)
  [bend_rows, dimension_rows, ..] = tables else panic("the page has two tables at least")
  expect tables[2..] == opening_tables(blank)
  bends = List.filled_by(bend_rows.size, i => read_bend(blank, i, bend_rows[i]))
  expect bends.map(bend => bend.flap).sorted()
    == List.filled_by(blank.plain.part.flaps.size, i => i + 1)
  expect bends.map(bend => -bends_from_base(blank, bend.flap)).is_sorted()
  expect_sequence(blank, bends)
  expect page.contains("This sequence is a guide, and isn't checked for collisions.")
  expect_lip_note(blank, bends, page)
  expect_dimensions(blank, bends, dimension_rows)
  expect_sketch(blank, bends, page)
}

// Returns the size of the blank, as the command should print it.
pub fn expect_files(part: Part, quantity: Int, svg: Str, page: Str) -> Text {
  blank = blank_of(part)
  expect_cutting_file(blank, svg)
  expect_bending_sheet(blank, quantity, page)
  "{mm(blank.extent(0))} x {mm(blank.extent(1))} mm"
}

fn inspect(part: Part) {
  unfolded = pattern.unfold(part)
  _ = expect_files(
    part,
    3,
    drawing.cutting_svg("x", unfolded),
    bending_sheet.page("x", 3, unfolded),
  )
}

test "the files of any accepted part read back as that part" (seed: u64) {
  inspect(random_parts.accepted(seed))
}

test "the files of a part with slots and cutouts read back as that part" (seed: u64) {
  inspect(random_parts.accepted(seed, Recipe { has_shapes: true }))
}

test "the files of 200 fixed parts read back, and many have flaps three deep" {
  set_time_limit(120s)
  var deep = 0
  for seed in 0..200 {
    part = random_parts.accepted(u64(seed))
    inspect(part)
    blank = blank_of(part)
    if List.filled_by(part.flaps.size, i => bends_from_base(blank, i + 1)).has(3) { deep += 1 }
  }

  expect deep >= 50
}

test "the files of a part with a kerf read back as that part" (seed: u64) {
  inspect(random_parts.accepted(seed, Recipe { has_shapes: true, has_kerf: true }))
}

test "the files of 100 fixed parts with a kerf read back, and many could take no wider one" {
  set_time_limit(120s)
  var tight_gaps = 0, tight_openings = 0
  for seed in 0..100 {
    part = random_parts.accepted(u64(seed), Recipe { has_shapes: true, has_kerf: true })
    inspect(part)
    _ = pattern.unfold(samples.with_kerf(part, part.sheet.kerf + 1)) catch e {
      if e.reason.starts_with("the gap") { tight_gaps += 1 } else { tight_openings += 1 }
      continue
    }
  }

  expect tight_gaps >= 10 and tight_openings >= 10
}
