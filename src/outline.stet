// The path around the outside of a blank.
import ./geometry { Point, Rect }

// A closed path. A side runs from each corner to the next, and from the last back to the first.
pub type Outline { pub readonly corners: List<Point> }
  claim is_simple_loop(@corners)

pub spec fn after(corners: [Point], index: Int) -> Point {
  corners[if index + 1 == corners.size { 0 } else { index + 1 }]
}

pub spec fn before(corners: [Point], index: Int) -> Point {
  corners[if index == 0 { corners.size - 1 } else { index - 1 }]
}

// Whether a path through these three points turns a right angle at the middle one.
spec fn is_square(a: Point, b: Point, c: Point) -> Bool {
  (a.y == b.y and a.x != b.x and b.x == c.x and b.y != c.y)
    or (a.x == b.x and a.y != b.y and b.y == c.y and b.x != c.x)
}

spec fn is_on_side(corners: [Point], index: Int, point: Point) -> Bool {
  a = corners[index]
  b = after(corners, index)
  min(a.x, b.x) <= point.x <= max(a.x, b.x) and min(a.y, b.y) <= point.y <= max(a.y, b.y)
}

// Neighboring sides meet at a right angle, and no other two have a point in common.
pub spec fn is_simple_loop(corners: [Point]) -> Bool {
  corners.size >= 4
    and (every i in 0..corners.size {
      is_square(before(corners, i), corners[i], after(corners, i))
    })
    and every j in 0..corners.size {
      every i in 0..j - 1 {
        (i == 0 and j == corners.size - 1) or every point: Point {
          not (is_on_side(corners, i, point) and is_on_side(corners, j, point))
        }
      }
    }
}

// A loop that's drawn at twice the size is still simple.
pub proof fn doubling_keeps_it_simple(corners: [Point], doubled: [Point]) {
  require is_simple_loop(corners), doubled.size == corners.size
  require every i, corner in corners {
    doubled[i].x == 2 * corner.x and doubled[i].y == 2 * corner.y
  }

  claim is_simple_loop(doubled)

  prove every i in 0..corners.size {
    every point: Point {
      if is_on_side(doubled, i, point) {
        is_on_side(corners, i, Point { x: point.x.floor_div(2), y: point.y.floor_div(2) })
      }
    }
  }
}

// A corner of a closed path, between the one before it and the one after.
pub data Turn { from: Point, at: Point, to: Point }

fn turn_at(corners: [Point], index: Size) -> Turn {
  last = corners.size - 1
  Turn {
    from: corners[if index == 0 { last } else { index - 1 }],
    at: corners[index],
    to: corners[if index == last { 0 } else { index + 1 }],
  }
}

pub fn Outline.turn(self, index: Size) -> Turn { turn_at(@corners, index) }

fn Turn.is_right_angle(self) -> Bool {
  @from != @at
    and @at != @to
    and ((@from.y == @at.y and @at.x == @to.x) or (@from.x == @at.x and @at.y == @to.y))
}

// The side that leaves the corner, as a rectangle with no thickness.
pub fn Turn.side(self) -> Rect { Rect.between(@at, @to) }

// An outline runs counterclockwise, so the metal is on its left.
fn left_of(from: Point, to: Point) -> Point {
  Point { x: (from.y - to.y).sign(), y: (to.x - from.x).sign() }
}

// The step that leads into the metal from the side that leaves the corner.
pub fn Turn.inward_from_side(self) -> Point { left_of(@at, @to) }

// The diagonal steps that lead from the corner into the metal, and away from it.
pub fn Turn.inward(self) -> Point { left_of(@from, @to) }
pub fn Turn.outward(self) -> Point { left_of(@to, @from) }

// An outline turns right at an inside corner, and left at an outside one.
pub fn Turn.is_inside(self) -> Bool {
  (a, b) = (left_of(@from, @at), left_of(@at, @to))
  a.x * b.y < a.y * b.x
}

// Returns the outline with these corners, or none if such a path would cross or touch itself.
pub fn Outline.of(take corners: List<Point>) -> Outline? {
  claim (result is not none) == is_simple_loop(old corners)

  count = corners.size
  if count < 4 { return none }

  sides = List.filled_by(count, i => turn_at(corners, i).side())
  for j, side in sides {
    if not turn_at(corners, j).is_right_angle() { return none }

    first_stranger = if j == count - 1 { 1 } else { 0 }
    for i in first_stranger..j - 1 {
      if sides[i].touches(side) { return none }
    }
  }

  Outline { corners }
}

// Traces around rectangles that don't overlap, counterclockwise from the left end of the lowest
// side. Returns none unless they make one piece, with no gap inside and no joint that's just a
// point.
pub fn trace(pieces: [Rect]) -> Outline? {
  turns = turning_points(pieces)
  start = try turns.min_by(point => (point.y, point.x))

  // Along any row or column, the outline joins the first turn to the second, the third to the
  // fourth, and so on.
  along_row = pair_off(turns.sorted_by(point => (point.y, point.x)))
  along_column = pair_off(turns.sorted_by(point => (point.x, point.y)))

  var corners = List<Point>(), at = start
  loop {
    across = along_row.get(at) else panic("a row has an even number of turns")
    corners.extend([at, across])
    at = along_column.get(across) else panic("a column has an even number of turns")
    if at == start { break }
  }

  if corners.size < turns.size { return none }
  Outline.of(corners)
}

// The outline turns wherever an odd number of the pieces have a corner.
fn turning_points(pieces: [Rect]) -> List<Point> {
  var counts = Map<Point, Int>()
  for piece in pieces {
    for corner in piece.corners() { counts.increment(corner) }
  }

  counts.filter_map((point, count) => if count % 2 == 1 { point } else { none })
}

fn pair_off(points: [Point]) -> Map<Point, Point> {
  var partners = Map<Point, Point>()
  for pair in points.chunks(2) {
    partners[pair[0]] = pair[1]
    partners[pair[1]] = pair[0]
  }

  partners
}

pub spec fn Outline.passes_through(self, point: Point) -> Bool {
  any i in 0..@corners.size { is_on_side(@corners, i, point) }
}

// Whether these cover the whole path, and nothing else.
pub spec fn Outline.has_sides(self, sides: [Rect]) -> Bool {
  every point: Point {
    @passes_through(point) == any side in sides { side.holds(point) }
  }
}

// Each side, as a rectangle with no thickness.
pub fn Outline.sides(self) -> List<Rect> {
  claim @has_sides(result)

  List.filled_by(@corners.size, i => @turn(i).side())
}

pub fn Outline.bounds(self) -> Rect {
  var bounds = Rect.between(@corners[0], @corners[0])
  for corner in @corners { bounds = bounds.hull(Rect.between(corner, corner)) }
  bounds
}
