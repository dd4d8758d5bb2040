// Where the center of the laser's beam goes, so that it leaves the metal as it was ordered.
import ./geometry { Point, Rect }
import ./openings { Cut }
import ./outline { Outline }

// The path inside an opening.
pub fn path_within(cut: Cut, kerf: Int) -> Cut {
  require 0 <= kerf < min(cut.width, cut.height)

  // The beam adds its own width back, and leaves no corner that's sharper than it is.
  claim result.center == cut.center
  claim result.width + kerf == cut.width and result.height + kerf == cut.height
  claim result.diameter + kerf == max(cut.diameter, kerf)

  Cut {
    ..cut,
    width: cut.width - kerf,
    height: cut.height - kerf,
    diameter: max(cut.diameter - kerf, 0),
  }
}

// Whether side `index` of the path is that of the outline, moved half the kerf to its right, which
// is away from the metal.
spec fn is_moved_out(corners: [Point], path: [Point], index: Int, kerf: Int) -> Bool {
  (from, to) = (corners[index], outline.after(corners, index))
  (start, end) = (path[index], outline.after(path, index))
  (if from.x < to.x { start.y == end.y and end.y == 2 * to.y - kerf })
    and (if from.x > to.x { start.y == end.y and end.y == 2 * to.y + kerf })
    and (if from.y < to.y { start.x == end.x and end.x == 2 * to.x + kerf })
    and if from.y > to.y { start.x == end.x and end.x == 2 * to.x - kerf }
}

// The corners of the path around a blank. They're doubled, so that an odd kerf needs no rounding.
pub fn path_around(blank: Outline, kerf: Int) -> List<Point> {
  claim result.size == blank.corners.size
  claim every i in 0..result.size { is_moved_out(blank.corners, result, i, kerf) }

  List.filled_by(blank.corners.size, i => {
    (corner, way) = (blank.corners[i], blank.turn(i).outward())
    Point { x: 2 * corner.x + way.x * kerf, y: 2 * corner.y + way.y * kerf }
  })
}

// Two points of the outline that face each other across the air.
pub data Gap { from: Point, to: Point }

// The path's corners are square, so on a diagonal it's the larger of x and y that counts.
pub fn Gap.width(self) -> Int { max((@to.x - @from.x).abs(), (@to.y - @from.y).abs()) }

// Returns the blank's narrowest gap, if the path around it would cross or touch itself.
pub fn find_narrow_gap(blank: Outline, kerf: Int) -> Gap? {
  claim (result is none) == outline.is_simple_loop(path_around(blank, kerf))
  claim if kerf == 0 { result is none }

  path = path_around(blank, kerf)
  if kerf == 0 {
    // The path is the outline, which has been checked already.
    proof outline.doubling_keeps_it_simple(blank.corners, path)
    return none
  }

  if Outline.of(path) is not none { return none }

  gaps_within(blank, kerf).min_by(gap => gap.width())
    else panic("a path meets itself only in a gap")
}

// What's within the kerf of each outside corner, on the way out from it. A blank's narrowest gap
// always has such a corner. The wider ones may be measured through metal.
fn gaps_within(blank: Outline, kerf: Int) -> List<Gap> {
  sides = blank.sides()
  var gaps = List<Gap>()
  for i, corner in blank.corners {
    turn = blank.turn(i)
    if turn.is_inside() { continue }

    way = turn.outward()
    reach = Rect.between(corner, Point { x: corner.x + way.x * kerf, y: corner.y + way.y * kerf })
    for side in sides {
      if not side.touches(reach) { continue }

      nearest = Point {
        x: corner.x.clamp(side.x.low, side.x.high),
        y: corner.y.clamp(side.y.low, side.y.high),
      }

      if nearest != corner { gaps.push(Gap { from: corner, to: nearest }) }
    }
  }

  gaps
}
