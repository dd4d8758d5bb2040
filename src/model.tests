// A slow, plain model of a part, which follows README.md and NOTES.md one square hundredth at a
// time. It shares the program's input types and none of its functions, so that a slip in the
// program can't be in both.
import ./edges { Edge }
import ./part { Flap, Hinge, Opening, Part }

pub type Vector = [Int; 3]

fn move(from: Vector, direction: Vector, distance: Int) -> Vector {
  [
    from[0] + direction[0] * distance,
    from[1] + direction[1] * distance,
    from[2] + direction[2] * distance,
  ]
}

fn reversed(direction: Vector) -> Vector { move([0, 0, 0], direction, -1) }

// Where a face's origin is, and which way its x, its y and its top point.
pub data Placing { origin: Vector, axes: [Vector; 3] }

pub fn Placing.point(self, x: Int, y: Int, z: Int = 0) -> Vector {
  move(move(move(@origin, @axes[0], x), @axes[1], y), @axes[2], z)
}

// The face's own name for a cube of one hundredth. Both name it by its lowest corner.
pub fn Placing.cell(self, cube: Vector) -> Vector {
  var cell = [0; 3]
  for i, axis in @axes {
    for j in 0..3 {
      if axis[j] > 0 { cell[i] = cube[j] - @origin[j] }
      if axis[j] < 0 { cell[i] = @origin[j] - cube[j] - 1 }
    }
  }

  cell
}

// Metal that a face loses along one edge.
pub data Notch { edge: Edge, from: Int, to: Int, depth: Int }

// A face, whose x runs `from` and `to`. A flap is joined to its parent along `bend`.
pub data Panel {
  name: Text,
  line: Int,
  hinge: Hinge? = none,
  from: Int,
  to: Int,
  height: Int,
  flat: Placing,
  folded: Placing,
  bend: (Int, Int) = (0, 0),
  notches: List<Notch> = [],
}

pub fn Panel.is_on(self, parent: Size, edge: Edge) -> Bool {
  @hinge?.parent == parent and @hinge?.edge == edge
}

fn Panel.ends_of(self, edge: Edge) -> (Int, Int) {
  if edge is :front | :back { (@from, @to) } else { (0, @height) }
}

// A point of the face, as how far along an edge it is and how far inside.
pub fn Panel.from_edge(self, edge: Edge, x: Int, y: Int) -> (Int, Int) {
  match edge {
    :front => (x, y)
    :back => (x, @height - y)
    :left => (y, x - @from)
    :right => (y, @to - x)
  }
}

// Where an edge starts, the way that it runs, and the way out of the face across it.
fn Panel.edge_in(self, placing: Placing, edge: Edge) -> (Vector, Vector, Vector) {
  (x, y) = (placing.axes[0], placing.axes[1])
  match edge {
    :front => (placing.point(0, 0), x, reversed(y))
    :back => (placing.point(0, @height), x, y)
    :left => (placing.point(@from, 0), y, reversed(x))
    :right => (placing.point(@to, 0), y, x)
  }
}

// Each way of refusing the part that would be right, as "line: reason".
pub data Faults { messages: List<Text> }

pub fn refuse_if_any(messages: [Text]) {
  if not messages.is_empty() { fail Faults { messages } }
}

fn refuse(message: Text) { refuse_if_any([message]) }

pub fn mm(hundredths: Int) -> Text {
  sign = if hundredths < 0 { "-" } else { "" }
  "{sign}{hundredths.abs() / 100}.{(hundredths.abs() % 100).zero_pad(2)}"
}

// `setback` is from the outside of a bend to the end of its curve, and `relief` is a relief's
// depth.
pub data Model { part: Part, setback: Int, relief: Int, panels: List<Panel> }

// Fails if the part's own dimensions rule it out. It doesn't look for overlaps, or at openings.
pub fn of(part: Part) -> Model {
  if part.width <= 0 or part.depth <= 0 {
    refuse("{part.base_line}: the base's width and depth must be more than 0")
  }

  level = Placing { origin: [0, 0, 0], axes: [[1, 0, 0], [0, 1, 0], [0, 0, 1]] }
  base = Panel {
    name: "base",
    line: part.base_line,
    from: 0,
    to: part.width,
    height: part.depth,
    flat: level,
    folded: level,
  }

  setback = part.sheet.radius + part.sheet.thickness
  relief = setback + (part.sheet.thickness + 1) / 2
  var model = Model { part, setback, relief, panels: [base] }
  for flap in part.flaps { model.add(flap) }
  for index, flap in part.flaps { model.relieve(index + 1, flap.hinge) }
  refuse_if_any(model.panels.flat_map(lack_of_room))
  model
}

// The edges that an edge meets at its low end and at its high end.
fn neighbors(edge: Edge) -> (Edge, Edge) {
  if edge is :front | :back { (:left, :right) } else { (:front, :back) }
}

// Whether a flap is on the `other` edge of the same parent, and comes within a thickness of the
// corner.
fn Model.shares_corner(self, hinge: Hinge, other: Edge) -> Bool {
  (low, high) = @panels[hinge.parent].ends_of(other)
  @part.flaps.any(flap => {
    gap = if hinge.edge is :front | :left {
      (flap.from else low) - low
    } else {
      high - (flap.to else high)
    }

    flap.hinge.parent == hinge.parent
      and flap.hinge.edge == other
      and gap.abs() < @part.sheet.thickness
  })
}

fn Model.stretch(self, flap: Flap) -> (Int, Int) {
  hinge = flap.hinge
  var (from, to) = @panels[hinge.parent].ends_of(hinge.edge)
  (first, last) = neighbors(hinge.edge)
  if hinge.parent > 0 and first == :front {
    from += @relief
  } else if @shares_corner(hinge, first) {
    from += @part.sheet.thickness
  }

  if @shares_corner(hinge, last) { to -= @part.sheet.thickness }
  (flap.from else from, flap.to else to)
}

fn Model.add(edit self, flap: Flap) {
  (hinge, sheet) = (flap.hinge, @part.sheet)
  parent = @panels[hinge.parent]
  if flap.height <= 0 {
    refuse("{flap.line}: the height of flap {flap.name} must be more than 0")
  }

  (from, to) = @stretch(flap)
  (low, high) = parent.ends_of(hinge.edge)
  if from < low or to > high or from >= to {
    edge = "{parent.name}'s edge, {mm(low)} to {mm(high)}"
    refuse(
      "{flap.line}: flap {flap.name} runs from {mm(from)} to {mm(to)}, which isn't a stretch of {edge}"
    )
  }

  refuse_if_any(@panels.filter_map(other => {
    (start, end) = (max(from, other.from), min(to, other.to))
    if not other.is_on(hinge.parent, hinge.edge) or start >= end { return none }

    place = "from {mm(start)} to {mm(end)} along the edge of {parent.name}"
    "{flap.line}: flap {flap.name} overlaps {other.name} {place}"
  }))

  (flat_start, flat_along, flat_out) = parent.edge_in(parent.flat, hinge.edge)
  flat = Placing {
    origin: move(flat_start, flat_out, -sheet.correction),
    axes: [flat_along, flat_out, [0, 0, 1]],
  }

  // Both faces are measured to the outside of the bend, which is their tops if it goes down.
  (start, along, out) = parent.edge_in(parent.folded, hinge.edge)
  top = parent.folded.axes[2]
  folded = match hinge.direction {
    :up => Placing { origin: start, axes: [along, top, reversed(out)] }
    :down => Placing {
      origin: move(move(start, top, sheet.thickness), out, -sheet.thickness),
      axes: [along, reversed(top), out],
    }
  }

  @panels.push(Panel {
    name: flap.name,
    line: flap.line,
    hinge,
    from,
    to,
    height: flap.height,
    flat,
    folded,
  })
}

// Whether the face has a bend at `edge` that reaches the corner where that meets `other`, or would
// have no room for a relief and a tooth before the corner's notch.
fn Model.reaches_corner(self, face: Size, edge: Edge, other: Edge) -> Bool {
  if face > 0 and edge == :front { return true }

  (low, high) = @panels[face].ends_of(edge)
  @panels.any(flap => {
    gap = if other is :front | :left { flap.from - low } else { high - flap.to }
    flap.is_on(face, edge) and @is_near_corner(gap)
  })
}

fn Model.is_near_corner(self, gap: Int) -> Bool { gap < @relief + 2 * @part.sheet.thickness }

// How far a relief goes past the end of its flap. `free` is the bare edge before the corner, and
// `gaps` are the distances to the flaps that way.
fn Model.relief_length(self, free: Int, gaps: [Int], has_notch: Bool) -> Int {
  thickness = @part.sheet.thickness
  if gaps.filter(gap => gap >= 0).min() is some(gap) {
    tooth = gap - 2 * thickness
    return if tooth < thickness { gap } else { thickness }
  }

  tooth = free - thickness
  if tooth < thickness or has_notch { free } else { thickness }
}

fn Model.relieve(edit self, index: Size, hinge: Hinge) {
  flap = copy @panels[index]
  edge = hinge.edge
  (low, high) = @panels[hinge.parent].ends_of(edge)
  (first, last) = neighbors(edge)
  notch_low = @is_near_corner(flap.from - low) and @reaches_corner(hinge.parent, first, edge)
  notch_high = @is_near_corner(high - flap.to) and @reaches_corner(hinge.parent, last, edge)

  // The bend is what the corner notches leave, on the parent and on the flap itself.
  joined = List.filled_by(flap.to - flap.from, i => flap.from + i).filter(x => {
    not (notch_low and x < low + @relief)
      and not (notch_high and x >= high - @relief)
      and not (x < flap.from + @relief and @reaches_corner(index, :left, :front))
      and not (x >= flap.to - @relief and @reaches_corner(index, :right, :front))
  })

  (some(from), some(last_x)) = (joined.first(), joined.last()) else {
    reason = "is too narrow: the corner reliefs leave nothing of its bend"
    fail Faults { messages: ["{flap.line}: flap {flap.name} {reason}"] }
  }

  to = last_x + 1
  row = @panels.filter(other => other.is_on(hinge.parent, edge))
  before = @relief_length(flap.from - low, row.map(other => flap.from - other.to), notch_low)
  after = @relief_length(high - flap.to, row.map(other => other.from - flap.to), notch_high)
  notches: List<Notch> = [
    Notch { edge, from: flap.from - before, to: from, depth: @relief },
    Notch { edge, from, to, depth: @setback },
    Notch { edge, from: to, to: flap.to + after, depth: @relief },
  ]

  @panels[hinge.parent].notches.append(notches.filter(notch => notch.from < notch.to))
  @panels[index].notches.push(Notch { edge: :front, from: flap.from, to: flap.to, depth: @setback })
  @panels[index].bend = (from, to)
}

fn lack_of_room(panel: Panel) -> List<Text> {
  y_name = if panel.hinge is none { "depth" } else { "height" }
  [
    (y_name, panel.height, [Edge.front, :back]),
    ("width", panel.to - panel.from, [Edge.left, :right]),
  ].filter_map(((name, room, edges)) => {
    needed = edges.sum(edge => {
      panel.notches.filter(notch => notch.edge == edge).map(notch => notch.depth).max() else 0
    })

    if room > needed { return none }
    "{panel.line}: the {name} of {panel.name} is {mm(room)}, but its bends need more than {mm(needed)}"
  })
}

pub type Stuff = air | plate | curve

// What a face has on the flat sheet, in the square that's above and to the right of its (x, y).
pub fn Model.stuff(self, face: Size, x: Int, y: Int) -> Stuff {
  panel = @panels[face]
  is_in_bend = panel.bend.0 <= x < panel.bend.1
  if is_in_bend and @part.sheet.correction - @setback <= y < @setback { return :curve }
  if x < panel.from or x >= panel.to or y < 0 or y >= panel.height { return :air }

  for notch in panel.notches {
    (along, depth) = panel.from_edge(notch.edge, x, y)
    nearest = if notch.edge is :back | :right { depth - 1 } else { depth }
    if notch.from <= along < notch.to and nearest < notch.depth { return :air }
  }

  :plate
}

// The lowest and highest corners of a box.
pub data Bounds { low: Vector, high: Vector }

pub fn Bounds.between(a: Vector, b: Vector) -> Bounds {
  Bounds {
    low: [min(a[0], b[0]), min(a[1], b[1]), min(a[2], b[2])],
    high: [max(a[0], b[0]), max(a[1], b[1]), max(a[2], b[2])],
  }
}

// A box on the sheet that has all of a face's metal in it.
pub fn Model.flat_bounds(self, face: Size) -> Bounds {
  panel = @panels[face]
  start = if face == 0 { 0 } else { @part.sheet.correction - @setback }
  Bounds.between(panel.flat.point(panel.from, start), panel.flat.point(panel.to, panel.height, 1))
}

// The same as `stuff`, for a square of the sheet.
pub fn Model.stuff_on_sheet(self, face: Size, x: Int, y: Int) -> Stuff {
  cell = @panels[face].flat.cell([x, y, 0])
  @stuff(face, cell[0], cell[1])
}

// The corners of the blank, which are where it has one or three of the four squares around a point.
pub fn Model.corners(self) -> Set<(Int, Int)> {
  var corners = Set<(Int, Int)>()
  for face in 0..@panels.size {
    box = @flat_bounds(face)
    for y in box.low[1]..box.high[1] {
      var was_metal = false
      for x in box.low[0]..=box.high[0] {
        is_metal = @stuff_on_sheet(face, x, y) != :air
        if is_metal != was_metal {
          for point in [(x, y), (x, y + 1)] {
            if not corners.add(point) { _ = corners.swap_remove(point) }
          }
        }

        was_metal = is_metal
      }
    }
  }

  corners
}

// An opening's kind, its width and height on its face, and the diameter of its corners.
pub fn measure(opening: Opening) -> (Text, Int, Int, Int) {
  match opening.form {
    :hole(diameter) => ("hole", diameter, diameter, diameter)
    :slot(width, height) => ("slot", width, height, min(width, height))
    :cutout(width, height, radius) => ("cutout", width, height, 2 * radius)
  }
}

pub fn kind_of(opening: Opening) -> Text { measure(opening).0 }

// An opening as a round cutter of this diameter would clear it, by visiting each of these spots on
// the sheet. They're in half hundredths. Nothing that it clears is over `extent` from the center.
pub data Milled { center: Vector, extent: Int, diameter: Int, spots: List<(Int, Int)> }

pub fn Model.mill(self, opening: Opening) -> Milled {
  (_, width, height, diameter) = measure(opening)
  flat = @panels[opening.face].flat
  center = flat.point(opening.center.x, opening.center.y)
  var spots = List<(Int, Int)>()
  for dy in diameter - height..=height - diameter {
    for dx in diameter - width..=width - diameter {
      moved = flat.point(opening.center.x + dx, opening.center.y + dy)
      spots.push((center[0] + moved[0], center[1] + moved[1]))
    }
  }

  Milled { center, extent: max(width, height).ceil_div(2), diameter, spots }
}

// Four times the square of the least distance from a spot to any part of a square. That compares
// with the square of a diameter.
pub fn Milled.reach_to(self, x: Int, y: Int) -> Int {
  var least = Int.max_value()
  for spot in @spots {
    dx = max(max(2 * x - spot.0, spot.0 - 2 * x - 2), 0)
    dy = max(max(2 * y - spot.1, spot.1 - 2 * y - 2), 0)
    least = min(least, dx * dx + dy * dy)
  }

  least
}

// The same, to any of another's spots. It's none if the two are plainly over `limit` apart.
pub fn Milled.reach_between(self, other: Milled, limit: Int) -> Int? {
  is_far =
    [0, 1].any(axis => (@center[axis] - other.center[axis]).abs() > @extent + other.extent + limit)
  if is_far { return none }

  var least = Int.max_value()
  for a in @spots {
    for b in other.spots { least = min(least, (a.0 - b.0).pow(2) + (a.1 - b.1).pow(2)) }
  }

  least
}
