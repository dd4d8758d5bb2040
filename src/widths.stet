// Finds where the metal of a blank is thinnest.
//
// Nothing here asks whether a line stays in the metal. One that crosses a gap is longer than the
// line from its end to that gap, so it's never the thinnest.
import ./geometry { Point, Rect, Span, square }
import ./outline { Outline }

// Metal that's too thin. Its width is rounded down.
pub data Neck { width: Int, middle: Point }

// A side of the outline or one of its inside corners, and the way from there into the metal. Each
// coordinate of `inward` is -1, 0 or 1.
data Border { rect: Rect, inward: Point }

// Returns the thinnest metal, if it's under the least width.
pub fn thinnest(outline: Outline, least: Int) -> Neck? {
  between_sides = thinnest_between(sides(outline.corners), least)
  thinnest_between(inside_corners(outline.corners), between_sides?.width else least)
    else between_sides
}

// The outline runs counterclockwise, so the metal is on the left of each side.
fn left_of(from: Point, to: Point) -> Point {
  Point { x: (from.y - to.y).sign(), y: (to.x - from.x).sign() }
}

fn sides(corners: [Point]) -> List<Border> {
  List.filled_by(corners.size, i => {
    next = corners[(i + 1) % corners.size]
    Border { rect: Rect.between(corners[i], next), inward: left_of(corners[i], next) }
  })
}

fn inside_corners(corners: [Point]) -> List<Border> {
  var borders = List<Border>()
  for i, corner in corners {
    a = left_of(corners[(i + corners.size - 1) % corners.size], corner)
    b = left_of(corner, corners[(i + 1) % corners.size])
    turns_right = a.x * b.y < a.y * b.x
    if turns_right {
      inward = Point { x: a.x + b.x, y: a.y + b.y }
      borders.push(Border { rect: Rect.between(corner, corner), inward })
    }
  }

  borders
}

fn thinnest_between(borders: [Border], least: Int) -> Neck? {
  var found: Neck? = none
  for j, border in borders {
    for other in borders[..j] {
      if border.neck_to(other, found?.width else least) is some(neck) { found = neck }
    }
  }

  found
}

// The metal between two borders, if they face each other and it's under this width.
fn Border.neck_to(self, other: Border, under: Int) -> Neck? {
  if @inward.x != -other.inward.x or @inward.y != -other.inward.y { return none }

  x = try stretch_between(@rect.x, other.rect.x, @inward.x)
  y = try stretch_between(@rect.y, other.rect.y, @inward.y)
  squared = square(@inward.x * x.length()) + square(@inward.y * y.length())
  if squared >= square(under) { return none }

  middle = Point { x: x.low + x.length() / 2, y: y.low + y.length() / 2 }
  Neck { width: Int(squared).isqrt(), middle }
}

// On one axis, the stretch from `near` to `far` if that's the way inward. On the axis that two
// sides run along, it's the stretch that they share.
fn stretch_between(near: Span, far: Span, inward: Int) -> Span? {
  if inward == 0 {
    if not near.overlaps(far) { return none }
    return Span { low: max(near.low, far.low), high: min(near.high, far.high) }
  }

  (low, high) = if inward > 0 { (near.high, far.low) } else { (far.high, near.low) }
  if low <= high { Span { low, high } } else { none }
}
