// Checks where openings are on the flat sheet. Distances are doubled wherever they're compared with
// a diameter, so that an odd one needs no rounding.
import ./geometry { Point, Rect, square }
import ./outline { Outline }
import ./overlap { Piece }

// An opening in the sheet's coordinates, and the face that it's in.
pub data Cut { face: Size, center: Point, diameter: Int } where diameter > 0

pub spec fn squared_distance(a: Point, b: Point) -> Int {
  (a.x - b.x) * (a.x - b.x) + (a.y - b.y) * (a.y - b.y)
}

// Every point of the strip is at least `clearance` outside the opening's rim.
pub spec fn keeps_clear(cut: Cut, strip: Rect, clearance: Int) -> Bool {
  reach = cut.diameter + 2 * clearance
  every point: Point {
    if strip.holds(point) { 4 * squared_distance(cut.center, point) >= reach * reach }
  }
}

// A face's bends are its own, and those of the flaps on it.
spec fn is_bend_of(piece: Piece, face: Size) -> Bool {
  piece.joins == face or (piece.joins is not none and piece.face == face)
}

pub spec fn clears_its_bends(cut: Cut, pieces: [Piece], clearance: Int) -> Bool {
  every piece in pieces {
    if is_bend_of(piece, cut.face) { keeps_clear(cut, piece.rect, clearance) }
  }
}

// Whether the point is in the opening or on its rim.
spec fn Cut.reaches(self, point: Point) -> Bool {
  4 * squared_distance(@center, point) <= @diameter * @diameter
}

// The center is in the metal of the opening's own face, and the opening doesn't reach the outline.
pub spec fn has_metal_around(cut: Cut, pieces: [Piece], outline: Outline) -> Bool {
  (any piece in pieces { piece.face == cut.face and piece.rect.holds(cut.center) })
    and every point: Point {
      if outline.passes_through(point) { not cut.reaches(point) }
    }
}

// The centers are farther apart than the two radii put together.
pub spec fn are_apart(a: Cut, b: Cut) -> Bool {
  4 * squared_distance(a.center, b.center) > (a.diameter + b.diameter) * (a.diameter + b.diameter)
}

// The two rims are at least this far apart.
pub spec fn keep_apart(a: Cut, b: Cut, distance: Int) -> Bool {
  reach = a.diameter + b.diameter + 2 * distance
  4 * squared_distance(a.center, b.center) >= reach * reach
}

fn doubled_distance_squared(a: Point, b: Point) -> i128 {
  4 * (square(a.x - b.x) + square(a.y - b.y))
}

fn nearest_point(rect: Rect, to: Point) -> Point {
  Point { x: to.x.clamp(rect.x.low, rect.x.high), y: to.y.clamp(rect.y.low, rect.y.high) }
}

pub fn Cut.is_too_near(self, strip: Rect, clearance: Int) -> Bool {
  claim result == not keeps_clear(self, strip, clearance)

  nearest = nearest_point(strip, @center)
  doubled_distance_squared(@center, nearest) < square(@diameter + 2 * clearance)
}

// Returns the first of its face's bends that the opening is too near.
pub fn Cut.find_near_bend(self, pieces: [Piece], clearance: Int) -> Piece? {
  claim (result is none) == clears_its_bends(self, pieces, clearance)
  claim if result is some(strip) {
    pieces.has(strip) and is_bend_of(strip, @face) and not keeps_clear(self, strip.rect, clearance)
  }

  for piece in pieces {
    parent = piece.joins else continue
    if (@face == parent or @face == piece.face) and @is_too_near(piece.rect, clearance) {
      return piece
    }
  }

  none
}

// The distance from the rim to a nearby rectangle, rounded down. It's negative if they overlap.
pub fn Cut.gap_to(self, rect: Rect) -> Int {
  doubled = Int(doubled_distance_squared(@center, nearest_point(rect, @center))).isqrt()
  (doubled - @diameter).floor_div(2)
}

// Whether the opening has metal all the way around it. `sides` are those of the outline.
pub fn Cut.is_enclosed(self, pieces: [Piece], sides: [Rect]) -> Bool {
  claim every outline: Outline {
    if outline.has_sides(sides) { result == has_metal_around(self, pieces, outline) }
  }

  spot = Rect.between(@center, @center)
  pieces.any(piece => piece.face == @face and piece.rect.touches(spot))
    and not sides.any(side => @meets(side))
}

fn Cut.meets(self, side: Rect) -> Bool {
  claim result == any point: Point { side.holds(point) and @reaches(point) }

  doubled_distance_squared(@center, nearest_point(side, @center)) <= square(@diameter)
}

pub fn Cut.touches(self, other: Cut) -> Bool {
  claim result == not are_apart(self, other)

  doubled_distance_squared(@center, other.center) <= square(@diameter + other.diameter)
}

pub fn Cut.is_too_near_opening(self, other: Cut, distance: Int) -> Bool {
  claim result == not keep_apart(self, other, distance)

  doubled_distance_squared(@center, other.center)
    < square(@diameter + other.diameter + 2 * distance)
}

// The distance between the rims of two nearby openings, rounded down.
pub fn Cut.gap_to_opening(self, other: Cut) -> Int {
  doubled = Int(doubled_distance_squared(@center, other.center)).isqrt()
  (doubled - @diameter - other.diameter).floor_div(2)
}
