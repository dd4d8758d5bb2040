// What's claimed of the bending sheet's figures.
part of bends

// How many bends there are between a face and the base.
spec fn level(faces: [Face], index: Size) -> Int {
  decreases index

  if index < faces.size and faces[index].hinge is some(hinge) and hinge.parent < index {
    level(faces, hinge.parent) + 1
  } else {
    0
  }
}

// Every flap has one bend in the list, and nothing else has any.
spec fn lists_each_flap_once(bends: [Bend], faces: [Face]) -> Bool {
  (every bend in bends {
    bend.flap < faces.size and faces[bend.flap].hinge == bend.hinge
  })
    and (every flap, face in faces {
      face.hinge is none or any bend in bends { bend.flap == flap }
    })
    and every j in 0..bends.size {
      every i in 0..j { bends[i].flap != bends[j].flap }
    }
}

// The line runs the length of the flap's strip and down its middle, which is half the correction up
// the flap. An odd hundredth goes to the flap.
spec fn is_marked(bend: Bend, pattern: Pattern) -> Bool {
  middle = (pattern.sheet.correction + 1) / 2
  bend.flap < pattern.faces.size
    and pattern.shapes[bend.flap].bend is some(span)
    and pattern.frames[bend.flap].puts_rect(span, middle, middle, bend.line)
    and bend.length == span.high - span.low
    and bend.gauge == pattern.faces[bend.flap].area.y.high - middle
}

// Whether this is the face's own bend or that of a flap on it, and is at this edge.
spec fn Bend.borders(self, face: Size, edge: Edge) -> Bool {
  (@flap == face and edge == :front) or (@hinge.parent == face and @hinge.edge == edge)
}

// Whether a line on the sheet runs beside an edge of a face, at this value of the other coordinate.
spec fn lies_at(line: Rect, frame: Frame, edge: Edge, mark: Int) -> Bool {
  (x, y) = if edge.runs_along_x { (0, mark) } else { (mark, 0) }
  if edge.runs_along_x == frame.is_turned {
    line.x.low == line.x.high == frame.sheet_x(x, y)
  } else {
    line.y.low == line.y.high == frame.sheet_y(x, y)
  }
}

// Whether a flat length that's measured toward this edge of a face stops at `mark`. It stops at the
// line of every bend there, or at the edge itself if there's none.
spec fn stops_at(pattern: Pattern, bends: [Bend], face: Size, edge: Edge, mark: Int) -> Bool {
  if face >= pattern.faces.size { return false }

  if any bend in bends { bend.borders(face, edge) } {
    every bend in bends {
      if bend.borders(face, edge) { lies_at(bend.line, pattern.frames[face], edge, mark) }
    }
  } else {
    area = pattern.faces[face].area
    mark == match edge {
      :front => area.y.low
      :back => area.y.high
      :left => area.x.low
      :right => area.x.high
    }
  }
}

// Where that is, in the face's own coordinates.
spec fn stop(faces: [Face], index: Size, edge: Edge, correction: Int) -> Int {
  face = faces.get(index) else return 0
  depth = if edge == :front and face.hinge is not none {
    (correction + 1) / 2
  } else if any flap in faces { flap.is_on(index, edge) } {
    correction / 2
  } else {
    0
  }

  match edge {
    :front => face.area.y.low + depth
    :back => face.area.y.high - depth
    :left => face.area.x.low + depth
    :right => face.area.x.high - depth
  }
}

proof fn line_is_at_stop(pattern: Pattern, bend: Bend, face: Size, edge: Edge) {
  require face < pattern.faces.size, is_marked(bend, pattern), bend.borders(face, edge)
  require pattern.faces[bend.flap].hinge == bend.hinge

  claim lies_at(
    bend.line,
    pattern.frames[face],
    edge,
    stop(pattern.faces, face, edge, pattern.sheet.correction),
  )

  // Two points of the flap settle which way it lies beside its parent.
  frame = pattern.frames[bend.flap]
  prove frame.sheet_x(0, 0) != frame.sheet_x(1, 0) or frame.sheet_y(0, 0) != frame.sheet_y(1, 0)
}

proof fn stop_is_right(pattern: Pattern, bends: [Bend], face: Size, edge: Edge) {
  require face < pattern.faces.size, lists_each_flap_once(bends, pattern.faces)
  require every bend in bends { is_marked(bend, pattern) }

  claim stops_at(
    pattern,
    bends,
    face,
    edge,
    stop(pattern.faces, face, edge, pattern.sheet.correction),
  )

  mark = stop(pattern.faces, face, edge, pattern.sheet.correction)
  prove every bend in bends {
    if bend.borders(face, edge) { lies_at(bend.line, pattern.frames[face], edge, mark) }
  } by {
    line_is_at_stop(pattern, bend, face, edge)
  }
}

// Each flat length on the bending sheet is what a ruler would show on the blank, between the bend
// lines that the same sheet gives.
pub proof fn flat_lengths_reach_the_lines(pattern: Pattern, face: Size, is_y: Bool) {
  require face < pattern.faces.size

  claim if in_order(pattern) returns bends
      and dimension(pattern.faces, face, is_y, pattern.sheet) returns row {
    (near, far) = if is_y { (Edge.front, Edge.back) } else { (Edge.left, Edge.right) }
    start = stop(pattern.faces, face, near, pattern.sheet.correction)
    stops_at(pattern, bends, face, near, start)
      and stops_at(pattern, bends, face, far, start + row.flat)
  }

  if in_order(pattern) returns bends {
    // `dimension` claims to measure from one stop to the other, so it's enough that both are right.
    stop_is_right(pattern, bends, face, if is_y { :front } else { :left })

    // The same goes for the far edge.
    stop_is_right(pattern, bends, face, if is_y { :back } else { :right })
  }
}
