// One size of a part, in finished outside dimensions, and the rectangular faces that it has.
import ./bend_table { Sheet }
import ./edges { Edge, End }
import ./geometry { Point, Rect, Span }
import ./length { mm }
import ./refusal { Refusal }

// Which way a flap is bent, as seen from the side of the sheet that the drawing shows.
pub type Direction = up | down

// Where a flap is attached. Face 0 is the base, and the flaps follow in order, each after its
// parent. A flap's front edge is taken by its own bend.
pub data Hinge { parent: Size, edge: Edge, direction: Direction }
  where parent == 0 or edge != :front

// `from` and `to` are positions along the parent's edge, in the parent's coordinates.
pub data Flap {
  name: Text,
  line: Int,
  hinge: Hinge,
  height: Int,
  from: Int? = none,
  to: Int? = none,
}

// The kind of an opening, and its dimensions. A width is along its face's x, and a height along y.
pub type Form =
  | hole(diameter: Int)
  | slot(width: Int, height: Int)
  | cutout(width: Int, height: Int, radius: Int)

pub fn Form.kind(self) -> Str {
  match self {
    :hole(_) => "hole"
    :slot(_, _) => "slot"
    :cutout(_, _, _) => "cutout"
  }
}

// Any form is a rectangle whose corners are arcs of this `diameter`. These are as they were
// ordered, so they may make no shape.
pub data Dimensions { width: Int, height: Int, diameter: Int }

pub fn Form.dimensions(self) -> Dimensions {
  match self {
    :hole(diameter) => Dimensions { width: diameter, height: diameter, diameter }
    :slot(width, height) => Dimensions { width, height, diameter: min(width, height) }
    :cutout(width, height, radius) => Dimensions { width, height, diameter: 2 * radius }
  }
}

pub fn Dimensions.turned(self) -> Dimensions {
  Dimensions { ..self, width: @height, height: @width }
}

// An opening, in the coordinates of its face. All those of a row or a grid have the same line.
pub data Opening { line: Int, face: Size, center: Point, form: Form }

pub data Part {
  sheet: Sheet,
  base_line: Int,
  width: Int,
  depth: Int,
  flaps: List<Flap>,
  openings: List<Opening> = [],
  has_rows: Bool = false,  // A row may make just one opening, so the openings don't show this.
}

// The base or a flap. `area` has its ordered dimensions, which reach to the outside of each bend.
// A flap's x carries on the coordinate that runs along its parent's edge, and its y is its height.
pub data Face { name: Text, line: Int, area: Rect, hinge: Hinge? }

// Whether this is a flap on that edge of that face.
pub fn Face.is_on(self, parent: Size, edge: Edge) -> Bool {
  @hinge is some(hinge) and hinge.parent == parent and hinge.edge == edge
}

pub fn Face.dimension_name(self, is_y: Bool) -> Str {
  if not is_y { "width" } else if @hinge is none { "depth" } else { "height" }
}

// Whether the face has every dimension that was ordered for the flap.
spec fn Face.matches(self, flap: Flap) -> Bool {
  @hinge == flap.hinge
    and @area.y.low == 0
    and @area.y.high == flap.height
    and (flap.from is none or flap.from == @area.x.low)
    and (flap.to is none or flap.to == @area.x.high)
}

pub spec fn Part.has_faces(self, faces: [Face]) -> Bool {
  faces.size == @flaps.size + 1
    and faces[0].hinge is none
    and faces[0].area.x.low == 0
    and faces[0].area.x.high == @width
    and faces[0].area.y.low == 0
    and faces[0].area.y.high == @depth
    and every i, flap in @flaps { faces[i + 1].matches(flap) }
}

pub fn Part.faces(self) -> List<Face> {
  claim if succeeds { @has_faces(result) }

  if @width <= 0 or @depth <= 0 {
    fail Refusal { line: @base_line, reason: "the base's width and depth must be more than 0" }
  }

  area = Rect { x: Span { low: 0, high: @width }, y: Span { low: 0, high: @depth } }
  var faces: List<Face> = [Face { name: "base", line: @base_line, area, hinge: none }]
  for flap in @flaps {
    face = @flap_face(flap, faces[flap.hinge.parent])
    check_edge_is_free(faces, face, flap.hinge)
    faces.push(face)
  }

  faces
}

// Two flaps can't share a stretch of edge, even if a tab's relief keeps their metal apart, because
// the relief beside one would cut into the other's bend.
fn check_edge_is_free(earlier: [Face], flap: Face, hinge: Hinge) {
  for other in earlier {
    if other.is_on(hinge.parent, hinge.edge) and other.area.x.overlaps(flap.area.x) {
      low = max(other.area.x.low, flap.area.x.low)
      high = min(other.area.x.high, flap.area.x.high)
      place = "from {mm(low)} to {mm(high)} along the edge of {earlier[hinge.parent].name}"
      fail Refusal { line: flap.line, reason: "flap {flap.name} overlaps {other.name} {place}" }
    }
  }
}

fn Part.flap_face(self, flap: Flap, parent: Face) -> Face {
  claim if succeeds { result.matches(flap) }

  line = flap.line
  if flap.height <= 0 {
    fail Refusal { line, reason: "the height of flap {flap.name} must be more than 0" }
  }

  edge = flap.hinge.edge.along(parent.area)
  low = flap.from else (edge.low + @default_gap(flap.hinge, parent, :low))
  high = flap.to else (edge.high - @default_gap(flap.hinge, parent, :high))
  if not (edge.low <= low < high <= edge.high) {
    stretch = "flap {flap.name} runs from {mm(low)} to {mm(high)}"
    limits = "{mm(edge.low)} to {mm(edge.high)}"
    fail Refusal {
      line,
      reason: "{stretch}, which isn't a stretch of {parent.name}'s edge, {limits}",
    }
  }

  area = Rect { x: Span { low, high }, y: Span { low: 0, high: flap.height } }
  Face { name: flap.name, line, area, hinge: flap.hinge }
}

// How far a flap stops short of the end of its edge, when the order doesn't say. A tab on the side
// of a flap starts above that flap's bend. Where two flaps meet at a corner, each leaves room for
// the other's thickness, so that their inside edges come together.
fn Part.default_gap(self, hinge: Hinge, parent: Face, end: End) -> Int {
  neighbor = hinge.edge.neighbor(end)
  if neighbor == :front and parent.hinge is not none { return @sheet.relief_depth() }

  corner = hinge.edge.side
  corner_at = corner.position(neighbor.along(parent.area))
  is_shared = @flaps.any(other => {
    other_end = if corner == :low { other.from } else { other.to }
    other.hinge.parent == hinge.parent
      and other.hinge.edge == neighbor
      and (other_end is not some(at) or (at - corner_at).abs() < @sheet.thickness)
  })

  if is_shared { @sheet.thickness } else { 0 }
}
