// Unfolds a part into its flat pattern, or refuses it.
import ./bend_table { Sheet }
import ./folded
import ./frame { Frame }
import ./geometry { Point, Rect }
import ./holes { Circle }
import ./layout
import ./legs
import ./length { mm }
import ./outline { Outline }
import ./overlap { Clash, Piece }
import ./part { Face, Hole, Part }
import ./placement
import ./refusal { Refusal }
import ./relief { Shape }
import ./widths { Neck }

// `faces`, `shapes` and `frames` have an item for each face. The rest is in the
// sheet's coordinates.
pub type Pattern {
  pub readonly sheet: Sheet,
  pub readonly faces: List<Face>,
  pub readonly shapes: List<Shape>,
  pub readonly frames: List<Frame>,
  pub readonly pieces: List<Piece>,
  pub readonly outline: Outline,
  pub readonly circles: List<Circle>,
}
  claim every face in @faces { face.area.y.low == 0 }
  claim layout.every_bend_adds_up(@faces, @frames, @sheet.correction)
  claim layout.every_face_is_in_place(@faces, @frames, @sheet.correction)
  claim relief.fit_faces(@shapes, @faces, @sheet)
  claim relief.are_relieved(@shapes, @faces, @sheet)
  claim placement.are_placed(@pieces, @faces, @shapes, @frames, @sheet)
  claim overlap.use_no_metal_twice(@pieces)
  claim every circle in @circles {
    holes.clears_its_bends(circle, @pieces, @sheet.hole_clearance)
      and holes.has_metal_around(circle, @pieces, @outline)
  }
  claim every j in 0..@circles.size {
    every i in 0..j { holes.are_apart(@circles[i], @circles[j]) }
  }

// Whether the circle is this hole: in its face, at its center and of its size.
spec fn is_cut_as_ordered(hole: Hole, circle: Circle, frames: [Frame]) -> Bool {
  circle.face == hole.face
    and circle.diameter == hole.diameter
    and hole.face < frames.size
    and frames[hole.face].puts(hole.center, circle.center)
}

pub fn unfold(part: Part) -> Pattern {
  claim if succeeds { result.sheet == part.sheet and part.has_faces(result.faces) }
  claim if succeeds {
    result.circles.size == part.holes.size
      and every i, hole in part.holes { is_cut_as_ordered(hole, result.circles[i], result.frames) }
  }

  claim if succeeds {
    folded.fill_no_space_twice(folded.fold(result.faces, result.shapes, result.sheet))
  }

  claim if succeeds { legs.are_long_enough(result.faces, part.sheet.least_leg) }
  claim if succeeds {
    widths.is_wide_enough(result.outline, result.circles, part.sheet.least_width)
  }

  // A part is refused only for a fault that one of these found.
  claim if fails {
    Part.faces failed
      or relief.shapes failed
      or overlap.find_clash returned some(_)
      or folded.find_clash returned some(_)
      or Pattern.place_hole failed
      or legs.check failed
      or widths.thinnest returned some(_)
  }

  sheet = part.sheet
  faces = part.faces()
  shapes = relief.shapes(faces, sheet)
  frames = layout.lay_out(faces, sheet.correction)
  pieces = placement.place_pieces(faces, shapes, frames, sheet)
  if overlap.find_clash(pieces) is some(clash) {
    fail clash_refusal(faces, clash, "overlaps or touches", "in the flat pattern")
  }

  if folded.find_clash(folded.fold(faces, shapes, sheet)) is some(clash) {
    fail clash_refusal(faces, clash, "overlaps", "once the part is folded")
  }

  traced = outline.trace(pieces.map(piece => piece.rect))
    else panic("faces that are whole and don't clash make one piece")
  var pattern = Pattern { sheet, faces, shapes, frames, pieces, outline: traced, circles: [] }
  sides = traced.sides()
  for hole in part.holes {
    pattern.circles.push(pattern.place_hole(hole, part.holes, sides))
  }

  legs.check(faces, sheet.least_leg)
  if widths.thinnest(pattern.outline, pattern.circles, sheet.least_width) is some(neck) {
    fail pattern.thin_refusal(neck, part.holes)
  }

  pattern
}

spec fn Pattern.has_room_for(self, circle: Circle) -> Bool {
  holes.clears_its_bends(circle, @pieces, @sheet.hole_clearance)
    and holes.has_metal_around(circle, @pieces, @outline)
    and every other in @circles { holes.are_apart(other, circle) }
}

// Puts the next of a part's holes on the sheet. `sides` are those of the outline.
fn Pattern.place_hole(self, hole: Hole, all_holes: [Hole], sides: [Rect]) -> Circle {
  proved require @outline.has_sides(sides)
  claim if succeeds {
    is_cut_as_ordered(hole, result, @frames) and @has_room_for(result)
  }

  // A hole that's on its face, and that there's room for, is never refused.
  claim every circle: Circle {
    if is_cut_as_ordered(hole, circle, @frames) and @faces[hole.face].area.holds(hole.center) {
      succeeds == @has_room_for(circle)
    }
  }

  face = @faces[hole.face]
  if hole.diameter <= 0 {
    fail hole_refusal(hole, face, "needs a diameter of more than 0")
  }

  if not face.area.touches(Rect.between(hole.center, hole.center)) {
    x = "{mm(face.area.x.low)} to {mm(face.area.x.high)}"
    y = "{mm(face.area.y.low)} to {mm(face.area.y.high)}"
    fail hole_refusal(hole, face, "is off that face, where x is {x} and y is {y}")
  }

  circle = Circle {
    face: hole.face,
    center: @frames[hole.face].point(hole.center),
    diameter: hole.diameter,
  }

  if circle.find_near_bend(@pieces, @sheet.hole_clearance) is some(strip) {
    gap = circle.gap_to(strip.rect)
    where_it_is = if gap < 0 { "cuts into" } else { "is {mm(gap)} from" }
    bend = "the bend of flap {@faces[strip.face].name}"
    fail hole_refusal(
      hole,
      face,
      "{where_it_is} {bend}, and has to stay {mm(@sheet.hole_clearance)} clear",
    )
  }

  if not circle.is_enclosed(@pieces, sides) {
    fail hole_refusal(hole, face, "breaks through an edge or a relief")
  }

  if @circles.find_where(other => other.touches(circle)) is some(index) {
    fail hole_refusal(hole, face, "runs into the hole on line {all_holes[index].line}")
  }

  circle
}

fn hole_place(hole: Hole, face: Face) -> Text {
  "x={mm(hole.center.x)} y={mm(hole.center.y)} on {face.name}"
}

fn hole_refusal(hole: Hole, face: Face, fault: Str) -> Refusal {
  Refusal { line: hole.line, reason: "the hole at {hole_place(hole, face)} {fault}" }
}

fn Pattern.thin_refusal(self, neck: Neck, all_holes: [Hole]) -> Refusal {
  width = mm(neck.width)
  limit = "and the least width is {mm(@sheet.least_width)}"
  match neck.place {
    :within_outline(middle) => {
      face = @face_at(middle)
      Refusal { line: face.line, reason: "{face.name} has metal only {width} wide, {limit}" }
    }
    :beside_hole(index) => {
      hole = all_holes[index]
      hole_refusal(hole, @faces[hole.face], "is {width} from an edge or a relief, {limit}")
    }
    :between_holes(earlier, later) => {
      (other, hole) = (all_holes[earlier], all_holes[later])
      neighbor = "the hole on line {other.line}, at {hole_place(other, @faces[other.face])}"
      hole_refusal(hole, @faces[hole.face], "is {width} from {neighbor}, {limit}")
    }
  }
}

// The face that has the square hundredth above and to the right of a point in the metal.
fn Pattern.face_at(self, point: Point) -> Face {
  spot = Rect.between(point, Point { x: point.x + 1, y: point.y + 1 })
  piece = @pieces.first_where(piece => piece.rect.overlaps(spot)) else panic("it's in the metal")
  @faces[piece.face]
}

fn clash_refusal(faces: [Face], clash: Clash, verb: Str, place: Str) -> Refusal {
  flap = faces[clash.later]
  Refusal { line: flap.line, reason: "flap {flap.name} {verb} {faces[clash.earlier].name} {place}" }
}
