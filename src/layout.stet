// Lays a part's faces out on the flat sheet.
import ./edges { Edge }
import ./frame { Frame }
import ./geometry { Point, Rect }
import ./part { Face }

// The point of a face that's opposite this edge, and `along` it.
spec fn far_side(area: Rect, edge: Edge, along: Int) -> Point {
  match edge {
    :front => Point { x: along, y: area.y.high }
    :back => Point { x: along, y: area.y.low }
    :left => Point { x: area.x.high, y: along }
    :right => Point { x: area.x.low, y: along }
  }
}

// Measure the sheet straight across a bend, from the far side of the parent to the flap's tip. That
// flat length, plus the correction, is the parent's ordered dimension plus the flap's.
spec fn adds_up(
  parent: Rect,
  parent_frame: Frame,
  edge: Edge,
  flap: Rect,
  frame: Frame,
  correction: Int,
) -> Bool {
  ordered = match edge {
    :front | :back => parent.y.high - parent.y.low
    :left | :right => parent.x.high - parent.x.low
  }

  start = far_side(parent, edge, flap.x.low)
  tip = Point { x: flap.x.low, y: flap.y.high }
  right = frame.sheet_x(tip) - parent_frame.sheet_x(start)
  up = frame.sheet_y(tip) - parent_frame.sheet_y(start)
  flat = ordered + flap.y.high - correction
  (right == 0 and up.abs() == flat.abs()) or (up == 0 and right.abs() == flat.abs())
}

pub spec fn every_bend_adds_up(faces: [Face], frames: [Frame], correction: Int) -> Bool {
  frames.size == faces.size and every index, face in faces {
    if face.hinge is some(hinge) {
      hinge.parent < index
        and adds_up(
          faces[hinge.parent].area,
          frames[hinge.parent],
          hinge.edge,
          face.area,
          frames[index],
          correction,
        )
    }
  }
}

// Returns a frame for each face. The sheet's coordinates are the base's.
pub fn lay_out(faces: [Face], correction: Int) -> List<Frame> {
  claim every_bend_adds_up(faces, result, correction)

  var frames = List<Frame>()
  for index, face in faces {
    invariant every_bend_adds_up(faces[..index], frames, correction)

    frames.push(
      if face.hinge is some(hinge) {
        frames[hinge.parent].beyond(faces[hinge.parent].area, hinge.edge, correction)
      } else {
        Frame {}
      }
    )
  }

  frames
}
