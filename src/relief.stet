// Decides where each face is cut back for its bends, and for the reliefs that stop them tearing.
// All of this is in the faces' own coordinates.
part relief_rules

import ./bend_table { Sheet }
import ./edges { Edge, End }
import ./geometry { Rect, Span }
import ./length { mm }
import ./part { Face, Hinge }
import ./refusal { Refusal }

// What's left of a face. `plate` is the metal that stays flat. For a flap, `bend` is the stretch of
// its x along which it's joined to its parent.
pub data Shape { plate: List<Rect>, bend: Span? }

// Metal that's taken from one edge of a face, whether it's cut away or becomes part of a bend.
data Notch { edge: Edge, stretch: Span, depth: Int }

// A relief is as wide as the sheet is thick, and never leaves a tooth that's narrower than that.
fn relief_width(sheet: Sheet) -> Int { sheet.thickness }

fn narrowest_tooth(sheet: Sheet) -> Int { sheet.thickness }

// Returns a shape for each face.
pub fn shapes(faces: [Face], sheet: Sheet) -> List<Shape> {
  claim if succeeds { fit_faces(result, faces, sheet) }
  claim if succeeds { are_relieved(result, faces, sheet) }

  var notches = List.filled(faces.size, List<Notch>()), bends = List<Span?>()
  for index, face in faces {
    invariant notches.size == faces.size and bends.size == index
    invariant every i in 0..index { is_joined(faces[i], bends[i]) }
    invariant every i in 0..index { is_notched(faces, i, bends[i], notches, sheet) }
    invariant every i in 0..faces.size {
      every notch in notches[i] {
        is_bent(faces, i, notch.edge) and 0 <= notch.depth <= past_curve(sheet)
      }
    }

    some(hinge) = face.hinge else {
      bends.push(none)
      continue
    }

    bend = bend_span(faces, index, hinge, sheet)
    bends.push(bend)
    notches[index].push(Notch { edge: :front, stretch: face.area.x, depth: sheet.setback() })
    notches[hinge.parent].append(parent_notches(faces, face, hinge, bend, sheet))
  }

  var shapes = List<Shape>()
  for index, face in faces {
    invariant shapes.size == index
    invariant every i in 0..index {
      every x: Int, y: Int {
        geometry.any_covers(shapes[i].plate, x, y) == is_left(faces[i].area, notches[i], x, y)
      }
    }

    invariant every i in 0..index {
      is_whole(faces, i, shapes[i].plate, sheet) and shapes[i].bend == bends[i]
    }

    shapes.push(Shape { plate: cut_plate(face, notches[index]), bend: bends[index] })
  }

  shapes
}

// What a flap takes from its parent: the metal for its bend, and a relief at each end of that.
fn parent_notches(
  faces: [Face],
  flap: Face,
  hinge: Hinge,
  bend: Span,
  sheet: Sheet,
) -> List<Notch> {
  claim every notch in result {
    notch.edge == hinge.edge and 0 <= notch.depth <= past_curve(sheet)
  }

  claim if flap.area.x.low <= bend.low and bend.high <= flap.area.x.high {
    every x: Int, y: Int {
      if is_in_the_way(faces, hinge, bend, sheet, x, y) {
        not is_left(faces[hinge.parent].area, result, x, y)
      }
    }
  }

  var notches: List<Notch> = [Notch { edge: hinge.edge, stretch: bend, depth: sheet.setback() }]
  for end in End.all {
    stretch = Span.between(end.position(bend), relief_limit(faces, flap, hinge, end, sheet))
    if stretch.length() > 0 {
      notches.push(Notch { edge: hinge.edge, stretch, depth: sheet.relief_depth() })
    }
  }

  notches
}

// Whether an edge of a face has a bend so near this end that its relief would reach the corner.
fn has_bend_near(faces: [Face], index: Size, edge: Edge, end: End, sheet: Sheet) -> Bool {
  face = faces[index]
  if edge == :front and face.hinge is not none { return true }

  faces.any(flap => {
    flap.is_on(index, edge) and end.gap(flap.area.x, edge.along(face.area)) < corner_reach(sheet)
  })
}

fn corner_reach(sheet: Sheet) -> Int {
  sheet.relief_depth() + narrowest_tooth(sheet) + relief_width(sheet)
}

// Whether this end of a flap shares a corner of its parent with another bend.
fn meets_bend(faces: [Face], flap: Face, hinge: Hinge, end: End, sheet: Sheet) -> Bool {
  end.gap(flap.area.x, hinge.edge.along(faces[hinge.parent].area)) < corner_reach(sheet)
    and has_bend_near(faces, hinge.parent, hinge.edge.neighbor(end), hinge.edge.side, sheet)
}

// A bend is as long as its flap, except where it would cross another bend: at a corner of the
// parent, or below a tab on the flap's own side. There it stops at the corner relief.
fn bend_span(faces: [Face], index: Size, hinge: Hinge, sheet: Sheet) -> Span {
  claim if succeeds {
    faces[index].area.x.low <= result.low < result.high <= faces[index].area.x.high
  }

  flap = faces[index]
  edge = hinge.edge.along(faces[hinge.parent].area)
  depth = sheet.relief_depth()

  var low = flap.area.x.low, high = flap.area.x.high
  if has_bend_near(faces, index, :left, :low, sheet) { low += depth }
  if has_bend_near(faces, index, :right, :low, sheet) { high -= depth }
  if meets_bend(faces, flap, hinge, :low, sheet) { low = max(low, edge.low + depth) }
  if meets_bend(faces, flap, hinge, :high, sheet) { high = min(high, edge.high - depth) }
  if low >= high {
    fail Refusal {
      line: flap.line,
      reason: "flap {flap.name} is too narrow: the corner reliefs leave nothing of its bend",
    }
  }

  Span { low, high }
}

// Where the relief at this end of a flap stops, along the parent's edge.
fn relief_limit(faces: [Face], flap: Face, hinge: Hinge, end: End, sheet: Sheet) -> Int {
  start = end.position(flap.area.x)
  width = relief_width(sheet)
  distance = if gap_to_next_flap(faces, flap, hinge, end) is some(gap) {
    if gap < 2 * width + narrowest_tooth(sheet) { gap } else { width }
  } else {
    gap = end.gap(flap.area.x, hinge.edge.along(faces[hinge.parent].area))
    is_open = gap < width + narrowest_tooth(sheet) or meets_bend(faces, flap, hinge, end, sheet)
    if is_open { gap } else { width }
  }

  start + end.outward * distance
}

// The distance from this end of a flap to the next one on the same edge, if there is one.
fn gap_to_next_flap(faces: [Face], flap: Face, hinge: Hinge, end: End) -> Int? {
  faces
    .filter_map(other => {
      if not other.is_on(hinge.parent, hinge.edge) { return none }

      gap = if end == :low {
        flap.area.x.low - other.area.x.high
      } else {
        other.area.x.low - flap.area.x.high
      }

      if gap >= 0 { gap } else { none }
    })
    .min()
}

fn cut_plate(face: Face, notches: [Notch]) -> List<Rect> {
  claim if succeeds {
    every x: Int, y: Int {
      geometry.any_covers(result, x, y) == is_left(face.area, notches, x, y)
    }
  }

  check_room(face, notches)

  var plate: List<Rect> = [face.area]
  for done, notch in notches {
    invariant every x: Int, y: Int {
      geometry.any_covers(plate, x, y) == is_left(face.area, notches[..done], x, y)
    }

    cut = notch.edge.band(face.area, notch.stretch, notch.depth)
    plate = plate.flat_map(piece => piece.without(cut))
  }

  plate
}

// The notches from opposite edges must leave metal between them, or the face would fall apart.
fn check_room(face: Face, notches: [Notch]) {
  for runs_along_x in [true, false] {
    needed =
      Edge.all.filter(edge => edge.runs_along_x == runs_along_x).sum(edge => deepest(notches, edge))
    room = if runs_along_x { face.area.y.length() } else { face.area.x.length() }
    if room <= needed {
      dimension = "the {face.dimension_name(is_y: runs_along_x)} of {face.name} is {mm(room)}"
      fail Refusal {
        line: face.line,
        reason: "{dimension}, but its bends need more than {mm(needed)}",
      }
    }
  }
}

fn deepest(notches: [Notch], edge: Edge) -> Int {
  var depth = 0
  for notch in notches {
    if notch.edge == edge { depth = max(depth, notch.depth) }
  }

  depth
}
