// Words the refusal for each fault of a flat pattern, and picks the line of the order to blame.
import ./beam { Gap }
import ./geometry { Point, Rect }
import ./length { mm }
import ./overlap { Clash }
import ./part { Face, Opening }
import ./pattern { Pattern }
import ./refusal { Refusal }
import ./widths { Neck }

pub fn flat_clash(faces: [Face], clash: Clash) -> Refusal {
  clash_refusal(faces, clash, "overlaps or touches", "in the flat pattern")
}

pub fn folded_clash(faces: [Face], clash: Clash) -> Refusal {
  clash_refusal(faces, clash, "overlaps", "once the part is folded")
}

fn clash_refusal(faces: [Face], clash: Clash, verb: Str, place: Str) -> Refusal {
  flap = faces[clash.later]
  Refusal { line: flap.line, reason: "flap {flap.name} {verb} {faces[clash.earlier].name} {place}" }
}

// What's wrong with an opening. A `gap` is negative if the opening cuts into the bend.
pub type OpeningFault =
  | too_narrow
  | too_low
  | bad_radius
  | off_face
  | near_bend(flap: Size, gap: Int)
  | breaks_out
  | touches(other: Opening)
  | near_edge(width: Int)
  | near_opening(other: Opening, width: Int)

pub fn bad_opening(pattern: Pattern, opening: Opening, fault: OpeningFault) -> Refusal {
  sheet = pattern.sheet
  what_is_wrong: Text = match fault {
    :too_narrow =>
      too_small(if opening.form is :hole(_) { "diameter" } else { "width" }, sheet.kerf)
    :too_low => too_small("height", sheet.kerf)
    :bad_radius => "needs a radius from 0 to half its smaller dimension"
    :off_face => {
      area = pattern.faces[opening.face].area
      x = "{mm(area.x.low)} to {mm(area.x.high)}"
      y = "{mm(area.y.low)} to {mm(area.y.high)}"
      "is off that face, where x is {x} and y is {y}"
    }
    :near_bend(flap, gap) => {
      where_it_is = if gap < 0 { "cuts into" } else { "is {mm(gap)} from" }
      bend = "the bend of flap {pattern.faces[flap].name}"
      "{where_it_is} {bend}, and has to stay {mm(sheet.hole_clearance)} clear"
    }
    :breaks_out => "breaks through an edge or a relief"
    :touches(other) => "runs into {opening_line(other)}"
    :near_edge(width) => "is {mm(width)} from an edge or a relief, {width_limit(pattern)}"
    :near_opening(other, width) => {
      neighbor = "{opening_line(other)}, at {opening_place(pattern, other)}"
      "is {mm(width)} from {neighbor}, {width_limit(pattern)}"
    }
  }

  Refusal {
    line: opening.line,
    reason: "the {opening.form.kind()} at {opening_place(pattern, opening)} {what_is_wrong}",
  }
}

fn opening_line(opening: Opening) -> Text { "the {opening.form.kind()} on line {opening.line}" }

fn opening_place(pattern: Pattern, opening: Opening) -> Text {
  "x={mm(opening.center.x)} y={mm(opening.center.y)} on {pattern.faces[opening.face].name}"
}

fn too_small(dimension: Str, kerf: Int) -> Text {
  limit = if kerf == 0 { "0" } else { "{mm(kerf)}, which is the kerf" }
  "needs a {dimension} of more than {limit}"
}

fn width_limit(pattern: Pattern) -> Text {
  "and the least width is {mm(pattern.sheet.least_width)}"
}

pub fn thin_metal(pattern: Pattern, neck: Neck) -> Refusal {
  match neck.place {
    :within_outline(middle) => {
      face = face_at(pattern, middle)
      reason = "{face.name} has metal only {mm(neck.width)} wide, {width_limit(pattern)}"
      Refusal { line: face.line, reason }
    }
    :beside_opening(index) => bad_opening(pattern, pattern.ordered[index], :near_edge(neck.width))
    :between_openings(earlier, later) => bad_opening(
      pattern,
      pattern.ordered[later],
      :near_opening(pattern.ordered[earlier], neck.width),
    )
  }
}

// The face that has the square hundredth above and to the right of a point in the metal.
fn face_at(pattern: Pattern, point: Point) -> Face {
  spot = Rect.between(point, Point { x: point.x + 1, y: point.y + 1 })
  piece =
    pattern.pieces.first_where(piece => piece.rect.overlaps(spot)) else panic("it's in the metal")
  pattern.faces[piece.face]
}

pub fn narrow_gap(pattern: Pattern, gap: Gap) -> Refusal {
  clash = Clash.of(face_beside(pattern, gap.from), face_beside(pattern, gap.to))
  (earlier, later) = (pattern.faces[clash.earlier], pattern.faces[clash.later])
  place = "the gap between {later.name} and {earlier.name}"
  Refusal {
    line: later.line,
    reason: "{place} is {mm(gap.width())}, and {too_small("width", pattern.sheet.kerf)}",
  }
}

// The first face that reaches a point of the outline.
fn face_beside(pattern: Pattern, point: Point) -> Size {
  spot = Rect.between(point, point)
  pattern.pieces.first_where(piece => piece.rect.touches(spot))?.face
    else panic("it's on the outline")
}
