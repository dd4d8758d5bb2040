// What the press brake's operator needs to know: where each bend is, and how the lengths add up.
part bends_rules

import ./bend_table { Sheet }
import ./edges { Edge }
import ./frame { Frame }
import ./geometry { Point, Rect, Span }
import ./part { Face, Hinge }
import ./pattern { Pattern }

// `line` is where the punch comes down, in the sheet's coordinates, and `gauge` is its distance
// from the flap's tip.
pub data Bend { flap: Size, hinge: Hinge, line: Rect, length: Int, gauge: Int }

// Returns the bends from the outermost flaps inward, since a wall that's up hides the lip on it.
// Of those equally far out, flaps with a tab come first, since it may have to go under a lip.
pub fn in_order(pattern: Pattern) -> List<Bend> {
  claim lists_each_flap_once(result, pattern.faces)
  claim every bend in result { is_marked(bend, pattern) }
  claim every j in 0..result.size {
    every i in 0..j {
      level(pattern.faces, result[i].flap) >= level(pattern.faces, result[j].flap)
    }
  }

  // No flap is left to bend once the face that it's on has been bent.
  claim every j in 0..result.size {
    every i in 0..j { result[i].flap != result[j].hinge.parent }
  }

  var bends = List<Bend>(), levels = List.filled(pattern.faces.size, 0)
  var has_tab = List.filled(pattern.faces.size, false)
  for flap, face in pattern.faces {
    invariant every i, known in levels {
      known == if i < flap { level(pattern.faces, i) } else { 0 }
    }

    hinge = face.hinge else continue
    span = pattern.shapes[flap].bend else panic("a flap has a bend")
    levels[flap] = levels[hinge.parent] + 1
    if not hinge.edge.runs_along_x { has_tab[hinge.parent] = true }

    mark = pattern.sheet.flap_share()
    line = pattern.frames[flap].rect(Rect { x: span, y: Span { low: mark, high: mark } })
    bends.push(Bend { flap, hinge, line, length: span.length(), gauge: face.area.y.high - mark })
  }

  bends.sorted_by(bend => (-levels[bend.flap], not has_tab[bend.flap]))
}

// A bend line is in the same place whether it's measured on the flap or on its parent, so the flat
// lengths on the two sides of it meet with nothing lost or counted twice.
pub proof fn shares_meet(parent: Frame, area: Rect, edge: Edge, sheet: Sheet, along: Int) {
  claim {
    mark = edge.inset(area, sheet.parent_share())
    on_parent = if edge.runs_along_x {
      Point { x: along, y: mark }
    } else {
      Point { x: mark, y: along }
    }

    on_flap = Point { x: along, y: sheet.flap_share() }
    parent.beyond(area, edge, sheet.correction).point(on_flap) == parent.point(on_parent)
  }
}

// One ordered dimension of a face. `flat` runs from bend line to bend line, or to an edge that has
// none, and `correction` is this face's share of the corrections for those bends.
pub data Dimension { name: Text, flat: Int, correction: Int, ordered: Int }

pub fn dimension(faces: [Face], index: Size, is_y: Bool, sheet: Sheet) -> Dimension {
  claim result.flat + result.correction == result.ordered
  claim result.ordered
    == if is_y { faces[index].area.y.length() } else { faces[index].area.x.length() }
  claim result.flat
    == if is_y {
      stop(faces, index, :back, sheet.correction) - stop(faces, index, :front, sheet.correction)
    } else {
      stop(faces, index, :right, sheet.correction) - stop(faces, index, :left, sheet.correction)
    }

  face = faces[index]
  (near, far) = if is_y { (Edge.front, Edge.back) } else { (Edge.left, Edge.right) }
  near_share = share_at(faces, index, near, sheet)
  far_share = share_at(faces, index, far, sheet)
  Dimension {
    name: face.dimension_name(is_y),
    flat: far.inset(face.area, far_share) - near.inset(face.area, near_share),
    correction: near_share + far_share,
    ordered: near.across(face.area).length(),
  }
}

fn share_at(faces: [Face], index: Size, edge: Edge, sheet: Sheet) -> Int {
  if edge == :front and faces[index].hinge is not none { return sheet.flap_share() }

  if faces.any(flap => flap.is_on(index, edge)) { sheet.parent_share() } else { 0 }
}
