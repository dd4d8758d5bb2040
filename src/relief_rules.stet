// What's claimed of the faces' shapes.
part of relief

// From the edge of a face to half a thickness past the curve of a bend there.
spec fn past_curve(sheet: Sheet) -> Int {
  sheet.radius + sheet.thickness + (sheet.thickness + 1) / 2
}

// Whether a square hundredth of the area is within `depth` of the edge.
spec fn is_near(area: Rect, edge: Edge, depth: Int, x: Int, y: Int) -> Bool {
  match edge {
    :front => y < area.y.low + depth
    :back => y >= area.y.high - depth
    :left => x < area.x.low + depth
    :right => x >= area.x.high - depth
  }
}

// Whether there's a bend at this edge of a face: its own, or that of a flap on it.
spec fn is_bent(faces: [Face], index: Int, edge: Edge) -> Bool {
  any flap, face in faces {
    face.hinge is some(hinge)
      and ((flap == index and edge == :front) or (hinge.parent == index and hinge.edge == edge))
  }
}

// A face's plate stays inside its ordered dimensions. It's cut back only at an edge that has a
// bend, and by no more than the depth of a relief.
spec fn is_whole(faces: [Face], index: Int, plate: [Rect], sheet: Sheet) -> Bool {
  0 <= index < faces.size and every x: Int, y: Int {
    area = faces[index].area
    if geometry.any_covers(plate, x, y) {
      area.covers(x, y)
    } else {
      not area.covers(x, y) or any edge: Edge {
        is_bent(faces, index, edge) and is_near(area, edge, past_curve(sheet), x, y)
      }
    }
  }
}

// Each flap is joined on along some of its width, and the base isn't joined to anything.
spec fn is_joined(face: Face, bend: Span?) -> Bool {
  if bend is some(span) {
    face.hinge is not none and face.area.x.low <= span.low < span.high <= face.area.x.high
  } else {
    face.hinge is none
  }
}

pub spec fn fit_faces(shapes: [Shape], faces: [Face], sheet: Sheet) -> Bool {
  shapes.size == faces.size and every index, shape in shapes {
    is_whole(faces, index, shape.plate, sheet) and is_joined(faces[index], shape.bend)
  }
}

// Whether a square hundredth of the parent has to be gone for this flap to be bent: it's in the
// curve, or just beside one end of the bend and less than half a thickness past the curve.
spec fn is_in_the_way(
  faces: [Face],
  hinge: Hinge,
  bend: Span,
  sheet: Sheet,
  x: Int,
  y: Int,
) -> Bool {
  parent = faces.get(hinge.parent) else return false
  along = if hinge.edge.runs_along_x { x } else { y }
  if bend.low <= along < bend.high {
    is_near(parent.area, hinge.edge, sheet.radius + sheet.thickness, x, y)
  } else {
    (along == bend.low - 1 or along == bend.high)
      and is_near(parent.area, hinge.edge, past_curve(sheet), x, y)
      and not is_abutted(faces, hinge, bend, along)
  }
}

// Whether the next flap along starts exactly where this bend ends. Then the relief is that flap's.
spec fn is_abutted(faces: [Face], hinge: Hinge, bend: Span, along: Int) -> Bool {
  any other in faces {
    other.is_on(hinge.parent, hinge.edge)
      and if along < bend.low {
        other.area.x.high == bend.low
      } else {
        other.area.x.low == bend.high
      }
  }
}

// No flat metal is left in a bend, or against its ends, where it would tear.
pub spec fn are_relieved(shapes: [Shape], faces: [Face], sheet: Sheet) -> Bool {
  shapes.size == faces.size and every index, face in faces {
    if face.hinge is some(hinge) and shapes[index].bend is some(bend) {
      every x: Int, y: Int {
        (if is_in_the_way(faces, hinge, bend, sheet, x, y) {
          not geometry.any_covers(shapes[hinge.parent].plate, x, y)
        })
          and if is_near(face.area, :front, sheet.radius + sheet.thickness, x, y) {
            not geometry.any_covers(shapes[index].plate, x, y)
          }
      }
    }
  }
}

spec fn Notch.takes(self, area: Rect, x: Int, y: Int) -> Bool {
  along = if @edge.runs_along_x { x } else { y }
  @stretch.low <= along < @stretch.high and is_near(area, @edge, @depth, x, y)
}

spec fn is_left(area: Rect, notches: [Notch], x: Int, y: Int) -> Bool {
  area.covers(x, y) and every notch in notches { not notch.takes(area, x, y) }
}

// What `are_relieved` says of one flap, while the notches are planned but not yet cut.
spec fn is_notched(
  faces: [Face],
  index: Int,
  bend: Span?,
  notches: [List<Notch>],
  sheet: Sheet,
) -> Bool {
  if not (0 <= index < faces.size and notches.size == faces.size) { return false }

  if faces[index].hinge is some(hinge) and bend is some(span) {
    every x: Int, y: Int {
      (if is_in_the_way(faces, hinge, span, sheet, x, y) {
        not is_left(faces[hinge.parent].area, notches[hinge.parent], x, y)
      })
        and if is_near(faces[index].area, :front, sheet.radius + sheet.thickness, x, y) {
          not is_left(faces[index].area, notches[index], x, y)
        }
    }
  }
}
