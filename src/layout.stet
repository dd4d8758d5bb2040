// Lays a part's faces out on the flat sheet.
import ./edges { Edge }
import ./frame { Frame }
import ./geometry { Point, Rect }
import ./part { Face }

// The point of a face that's opposite this edge, and `along` it.
spec fn far_side(area: Rect, edge: Edge, along: Int) -> Point {
  match edge {
    :front => Point { x: along, y: area.y.high }
    :back => Point { x: along, y: area.y.low }
    :left => Point { x: area.x.high, y: along }
    :right => Point { x: area.x.low, y: along }
  }
}

// Measure the sheet straight across a bend, from the far side of the parent to the flap's tip. That
// flat length, plus the correction, is the parent's ordered dimension plus the flap's.
spec fn adds_up(
  parent: Rect,
  parent_frame: Frame,
  edge: Edge,
  flap: Rect,
  frame: Frame,
  correction: Int,
) -> Bool {
  ordered = match edge {
    :front | :back => parent.y.high - parent.y.low
    :left | :right => parent.x.high - parent.x.low
  }

  start = far_side(parent, edge, flap.x.low)
  right = frame.sheet_x(flap.x.low, flap.y.high) - parent_frame.sheet_x(start.x, start.y)
  up = frame.sheet_y(flap.x.low, flap.y.high) - parent_frame.sheet_y(start.x, start.y)
  flat = ordered + flap.y.high - correction
  (right == 0 and up.abs() == flat.abs()) or (up == 0 and right.abs() == flat.abs())
}

pub spec fn every_bend_adds_up(faces: [Face], frames: [Frame], correction: Int) -> Bool {
  frames.size == faces.size and every index, face in faces {
    if face.hinge is some(hinge) {
      hinge.parent < index
        and adds_up(
          faces[hinge.parent].area,
          frames[hinge.parent],
          hinge.edge,
          face.area,
          frames[index],
          correction,
        )
    }
  }
}

// The flap's point (x, y) lies at x along the parent's edge, and y less the correction past it.
// That leaves a flap no way to slide along its edge, or to be turned over.
spec fn carries_on(
  parent: Rect,
  parent_frame: Frame,
  edge: Edge,
  frame: Frame,
  correction: Int,
) -> Bool {
  every x: Int, y: Int {
    past = y - correction
    (parent_x, parent_y) = match edge {
      :front => (x, parent.y.low - past)
      :back => (x, parent.y.high + past)
      :left => (parent.x.low - past, x)
      :right => (parent.x.high + past, x)
    }

    frame.sheet_x(x, y) == parent_frame.sheet_x(parent_x, parent_y)
      and frame.sheet_y(x, y) == parent_frame.sheet_y(parent_x, parent_y)
  }
}

// The base lies as it was described, and each flap carries on from its parent.
pub spec fn every_face_is_in_place(faces: [Face], frames: [Frame], correction: Int) -> Bool {
  frames.size == faces.size and every index, face in faces {
    if face.hinge is some(hinge) {
      parent = hinge.parent
      parent < index
        and carries_on(faces[parent].area, frames[parent], hinge.edge, frames[index], correction)
    } else {
      every x: Int, y: Int {
        frames[index].sheet_x(x, y) == x and frames[index].sheet_y(x, y) == y
      }
    }
  }
}

// Returns a frame for each face. The sheet's coordinates are the base's.
pub fn lay_out(faces: [Face], correction: Int) -> List<Frame> {
  claim every_bend_adds_up(faces, result, correction)
  claim every_face_is_in_place(faces, result, correction)

  var frames = List<Frame>()
  for index, face in faces {
    invariant every_bend_adds_up(faces[..index], frames, correction)

    frames.push(
      if face.hinge is some(hinge) {
        frames[hinge.parent].beyond(faces[hinge.parent].area, hinge.edge, correction)
      } else {
        Frame {}
      }
    )
  }

  frames
}
