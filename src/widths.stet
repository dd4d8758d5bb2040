// Finds where the metal of a blank is thinnest.
//
// Nothing here asks whether a line stays in the metal. One that crosses a gap is longer than the
// line from its end to that gap, so it's never the thinnest.
import ./geometry { Point, Rect, Span, square }
import ./holes { Circle }
import ./outline { Outline }

// Metal that's too thin. Its width is rounded down.
pub data Neck { width: Int, place: Place }

// A hole is given by its position in the part's list.
pub type Place =
  | within_outline(middle: Point)
  | beside_hole(Size)
  | between_holes(earlier: Size, later: Size)

// A side of the outline or one of its inside corners, and the way from there into the metal. Each
// coordinate of `inward` is -1, 0 or 1.
data Border { rect: Rect, inward: Point }

// Returns the thinnest metal, if it's under the least width.
pub fn thinnest(outline: Outline, circles: [Circle], least: Int) -> Neck? {
  var search = Search { under: least }
  search.between_borders(sides(outline.corners))
  search.between_borders(inside_corners(outline.corners))
  search.beside_holes(circles, outline.sides())
  search.between_holes(circles)
  search.found
}

// The thinnest metal so far, and the width that any other has to be under to take its place.
data Search { under: Int, found: Neck? = none }

fn Search.keep(edit self, neck: Neck) {
  @under = neck.width
  @found = neck
}

fn Search.between_borders(edit self, borders: [Border]) {
  for j, border in borders {
    for other in borders[..j] {
      if border.neck_to(other, @under) is some(neck) { @keep(neck) }
    }
  }
}

fn Search.beside_holes(edit self, circles: [Circle], edges: [Rect]) {
  for index, circle in circles {
    for edge in edges {
      if circle.is_too_near(edge, @under) {
        @keep(Neck { width: circle.gap_to(edge), place: :beside_hole(index) })
      }
    }
  }
}

fn Search.between_holes(edit self, circles: [Circle]) {
  for later, circle in circles {
    for earlier, other in circles[..later] {
      if circle.is_too_near_hole(other, @under) {
        @keep(Neck { width: circle.gap_to_hole(other), place: :between_holes(earlier, later) })
      }
    }
  }
}

// The outline runs counterclockwise, so the metal is on the left of each side.
fn left_of(from: Point, to: Point) -> Point {
  Point { x: (from.y - to.y).sign(), y: (to.x - from.x).sign() }
}

fn sides(corners: [Point]) -> List<Border> {
  List.filled_by(corners.size, i => {
    next = corners[(i + 1) % corners.size]
    Border { rect: Rect.between(corners[i], next), inward: left_of(corners[i], next) }
  })
}

fn inside_corners(corners: [Point]) -> List<Border> {
  var borders = List<Border>()
  for i, corner in corners {
    a = left_of(corners[(i + corners.size - 1) % corners.size], corner)
    b = left_of(corner, corners[(i + 1) % corners.size])
    turns_right = a.x * b.y < a.y * b.x
    if turns_right {
      inward = Point { x: a.x + b.x, y: a.y + b.y }
      borders.push(Border { rect: Rect.between(corner, corner), inward })
    }
  }

  borders
}

// The metal between two borders, if they face each other and it's under this width.
fn Border.neck_to(self, other: Border, under: Int) -> Neck? {
  if @inward.x != -other.inward.x or @inward.y != -other.inward.y { return none }

  x = try stretch_between(@rect.x, other.rect.x, @inward.x)
  y = try stretch_between(@rect.y, other.rect.y, @inward.y)
  squared = square(@inward.x * x.length()) + square(@inward.y * y.length())
  if squared >= square(under) { return none }

  middle = Point { x: x.low + x.length() / 2, y: y.low + y.length() / 2 }
  Neck { width: Int(squared).isqrt(), place: :within_outline(middle) }
}

// On one axis, the stretch from `near` to `far` if that's the way inward. On the axis that two
// sides run along, it's the stretch that they share.
fn stretch_between(near: Span, far: Span, inward: Int) -> Span? {
  if inward == 0 {
    if not near.overlaps(far) { return none }
    return Span { low: max(near.low, far.low), high: min(near.high, far.high) }
  }

  (low, high) = if inward > 0 { (near.high, far.low) } else { (far.high, near.low) }
  if low <= high { Span { low, high } } else { none }
}
