// Checks where openings are on the flat sheet. Distances are doubled wherever they're compared with
// an opening's size, so that an odd one needs no rounding.
part openings_rules

import ./beam
import ./boxes { Boxes }
import ./geometry { Point, Rect, Span, square }
import ./outline { Outline }
import ./overlap { Piece }
import ./part { Dimensions }

// An opening in the sheet's coordinates, and the face that it's in. Each kind is a rectangle whose
// corners are arcs of this `diameter`, so it's all that lies within half of that from its core: the
// smaller rectangle between the arcs' centers. A hole's core is a point, and a slot's is a line.
pub data Cut { face: Size, center: Point, width: Int, height: Int, diameter: Int }
  where width > 0, height > 0, 0 <= diameter <= width, diameter <= height

// Returns none if the dimensions make no shape.
pub fn Cut.at(face: Size, center: Point, dimensions: Dimensions) -> Cut? {
  Dimensions { width, height, diameter } = dimensions
  if min(width, height) <= 0 or not (0 <= diameter <= min(width, height)) { return none }

  Cut { face, center, width, height, diameter }
}

pub spec fn Cut.is_wider_than(self, kerf: Int) -> Bool { min(@width, @height) > kerf }

pub spec fn squared_distance(a: Point, b: Point) -> Int {
  (a.x - b.x) * (a.x - b.x) + (a.y - b.y) * (a.y - b.y)
}

// On one axis, twice the distance between two stretches. They have their middles at `a` and `b`,
// and are `lengths` long put together.
pub spec fn doubled_gap(a: Int, b: Int, lengths: Int) -> Int { max(2 * (a - b).abs() - lengths, 0) }

// The square of twice the distance from the core to a point.
pub spec fn Cut.core_to(self, point: Point) -> Int {
  x = doubled_gap(@center.x, point.x, @width - @diameter)
  y = doubled_gap(@center.y, point.y, @height - @diameter)
  x * x + y * y
}

// The square of twice the distance between the two cores.
pub spec fn between_cores(a: Cut, b: Cut) -> Int {
  x = doubled_gap(a.center.x, b.center.x, a.width - a.diameter + b.width - b.diameter)
  y = doubled_gap(a.center.y, b.center.y, a.height - a.diameter + b.height - b.diameter)
  x * x + y * y
}

// Whether the point is in the core, and not just on its edge.
pub spec fn Cut.has_in_core(self, point: Point) -> Bool {
  2 * (@center.x - point.x).abs() < @width - @diameter
    and 2 * (@center.y - point.y).abs() < @height - @diameter
}

// Every point of the strip is at least `clearance` outside the opening's rim. With square corners
// and no clearance, the distance alone wouldn't tell the rim from the inside.
pub spec fn keeps_clear(cut: Cut, strip: Rect, clearance: Int) -> Bool {
  reach = cut.diameter + 2 * clearance
  every point: Point {
    if strip.holds(point) {
      cut.core_to(point) >= reach * reach and not cut.has_in_core(point)
    }
  }
}

// A face's bends are its own, and those of the flaps on it.
spec fn is_bend_of(piece: Piece, face: Size) -> Bool {
  piece.joins == face or (piece.joins is not none and piece.face == face)
}

pub spec fn clears_its_bends(cut: Cut, pieces: [Piece], clearance: Int) -> Bool {
  every piece in pieces {
    if is_bend_of(piece, cut.face) { keeps_clear(cut, piece.rect, clearance) }
  }
}

// Whether the point is in the opening or on its rim.
pub spec fn Cut.reaches(self, point: Point) -> Bool { @core_to(point) <= @diameter * @diameter }

// The center is in the metal of the opening's own face, and the opening doesn't reach the outline.
pub spec fn has_metal_around(cut: Cut, pieces: [Piece], outline: Outline) -> Bool {
  (any piece in pieces { piece.face == cut.face and piece.rect.holds(cut.center) })
    and every point: Point {
      if outline.passes_through(point) { not cut.reaches(point) }
    }
}

// The cores are farther apart than the two radii put together.
pub spec fn are_apart(a: Cut, b: Cut) -> Bool {
  between_cores(a, b) > (a.diameter + b.diameter) * (a.diameter + b.diameter)
}

// The two rims are at least this far apart.
pub spec fn keep_apart(a: Cut, b: Cut, distance: Int) -> Bool {
  reach = a.diameter + b.diameter + 2 * distance
  between_cores(a, b) >= reach * reach
}

pub spec fn Cut.is_within(self, rect: Rect) -> Bool {
  2 * rect.x.low <= 2 * @center.x - @width
    and 2 * @center.x + @width <= 2 * rect.x.high
    and 2 * rect.y.low <= 2 * @center.y - @height
    and 2 * @center.y + @height <= 2 * rect.y.high
}

// Whether there's a box around each of the cuts.
pub spec fn are_boxed(cuts: [Cut], around: Boxes) -> Bool {
  around.rects.size == cuts.size and every i, cut in cuts { cut.is_within(around.rects[i]) }
}

pub proof fn far_rect_is_clear(cut: Cut, bounds: Rect, rect: Rect, distance: Int) {
  require distance >= 0, cut.is_within(bounds), boxes.are_far(bounds, rect, distance)
  claim keeps_clear(cut, rect, distance)

  reach = cut.diameter + 2 * distance
  prove every point: Point {
    if rect.holds(point) { cut.core_to(point) >= reach * reach }
  } by {
    x = doubled_gap(cut.center.x, point.x, cut.width - cut.diameter)
    y = doubled_gap(cut.center.y, point.y, cut.height - cut.diameter)
    if rect.holds(point) { one_axis_is_enough(x, y, reach) }
  }
}

pub proof fn far_cuts_are_apart(a: Cut, a_bounds: Rect, b: Cut, b_bounds: Rect, distance: Int) {
  require a.is_within(a_bounds), b.is_within(b_bounds)
  require distance >= 0, boxes.are_far(a_bounds, b_bounds, distance)
  claim keep_apart(a, b, distance)
  claim if distance > 0 { are_apart(a, b) }

  x = doubled_gap(a.center.x, b.center.x, a.width - a.diameter + b.width - b.diameter)
  y = doubled_gap(a.center.y, b.center.y, a.height - a.diameter + b.height - b.diameter)
  one_axis_is_enough(x, y, a.diameter + b.diameter + 2 * distance)
}

proof fn one_axis_is_enough(x: Int, y: Int, reach: Int) {
  require 0 <= reach <= max(x, y)
  claim x * x + y * y >= reach * reach
}

// The least rectangle of whole hundredths that has all of the opening.
pub fn Cut.bounds(self) -> Rect {
  claim @is_within(result)

  (x, y) = (@width.ceil_div(2), @height.ceil_div(2))
  Rect {
    x: Span { low: @center.x - x, high: @center.x + x },
    y: Span { low: @center.y - y, high: @center.y + y },
  }
}

// On x and on y, twice the distance from the core out to a point. It's negative inside the core.
fn Cut.past_core(self, point: Point) -> (Int, Int) {
  (
    2 * (@center.x - point.x).abs() - (@width - @diameter),
    2 * (@center.y - point.y).abs() - (@height - @diameter),
  )
}

// The same, for the nearest point of a rectangle.
fn Cut.offsets_to(self, rect: Rect) -> (Int, Int) {
  @past_core(Point {
    x: @center.x.clamp(rect.x.low, rect.x.high),
    y: @center.y.clamp(rect.y.low, rect.y.high),
  })
}

fn doubled_distance_squared(x: Int, y: Int) -> i128 { square(max(x, 0)) + square(max(y, 0)) }

// The square of twice the distance between the two cores.
fn Cut.distance_to_core(self, other: Cut) -> i128 {
  (x, y) = @past_core(other.center)
  doubled_distance_squared(x - (other.width - other.diameter), y - (other.height - other.diameter))
}

pub fn Cut.is_too_near(self, strip: Rect, clearance: Int) -> Bool {
  claim result == not keeps_clear(self, strip, clearance)

  (x, y) = @offsets_to(strip)
  max(x, y) < 0 or doubled_distance_squared(x, y) < square(@diameter + 2 * clearance)
}

// Returns the first of its face's bends that the opening is too near.
pub fn Cut.find_near_bend(self, pieces: [Piece], clearance: Int) -> Piece? {
  proved require clearance >= 0
  claim (result is none) == clears_its_bends(self, pieces, clearance)
  claim if result is some(strip) {
    pieces.has(strip) and is_bend_of(strip, @face) and not keeps_clear(self, strip.rect, clearance)
  }

  bounds = @bounds()
  for piece in pieces {
    parent = piece.joins else continue
    prove if boxes.are_far(bounds, piece.rect, clearance) {
      keeps_clear(self, piece.rect, clearance)
    } by {
      far_rect_is_clear(self, bounds, piece.rect, clearance)
    }

    if (@face == parent or @face == piece.face)
        and boxes.is_near(bounds, piece.rect, clearance)
        and @is_too_near(piece.rect, clearance) {
      return piece
    }
  }

  none
}

// The distance from the rim to a nearby rectangle, rounded down. It's negative if they overlap.
pub fn Cut.gap_to(self, rect: Rect) -> Int {
  (x, y) = @offsets_to(rect)
  doubled = if max(x, y) < 0 { max(x, y) } else { Int(doubled_distance_squared(x, y)).isqrt() }
  (doubled - @diameter).floor_div(2)
}

// Whether the opening has metal all the way around it. `sides` are those of the outline.
pub fn Cut.is_enclosed(self, pieces: [Piece], sides: [Rect]) -> Bool {
  claim every outline: Outline {
    if outline.has_sides(sides) { result == has_metal_around(self, pieces, outline) }
  }

  (spot, bounds) = (Rect.between(@center, @center), @bounds())
  pieces.any(piece => piece.face == @face and piece.rect.touches(spot))
    and not sides.any(side => boxes.is_near(bounds, side, 1) and @meets(side))
}

fn Cut.meets(self, side: Rect) -> Bool {
  claim result == any point: Point { side.holds(point) and @reaches(point) }

  (x, y) = @offsets_to(side)
  doubled_distance_squared(x, y) <= square(@diameter)
}

// Whether all of the rectangle is in the opening or on its rim.
pub fn Cut.contains(self, rect: Rect) -> Bool {
  claim result == every point: Point {
    if rect.holds(point) { @reaches(point) }
  }

  farthest = Point { x: rect.x.farther_end(@center.x), y: rect.y.farther_end(@center.y) }
  (x, y) = @past_core(farthest)
  doubled_distance_squared(x, y) <= square(@diameter)
}

// Whether the two have a point in common, as they do if one is inside the other.
fn Cut.touches(self, other: Cut) -> Bool {
  claim result == not are_apart(self, other)

  @distance_to_core(other) <= square(@diameter + other.diameter)
}

// Returns the position of the first of the others that this one touches.
pub fn Cut.find_touching(self, others: [Cut], around: Boxes) -> Size? {
  proved require are_boxed(others, around)
  claim (result is none) == every other in others { are_apart(other, self) }
  claim if result is some(index) { index < others.size and not are_apart(others[index], self) }

  bounds = @bounds()
  prove every i, other in others {
    if boxes.are_far(bounds, around.rects[i], 1) { are_apart(other, self) }
  } by {
    if boxes.are_far(bounds, around.rects[i], 1) {
      far_cuts_are_apart(other, around.rects[i], self, bounds, 1)
    }
  }

  var from: Size = 0
  while around.next_near(bounds, 1, from) is some(index) {
    invariant from <= others.size and every i in 0..from { are_apart(others[i], self) }

    if others[index].touches(self) { return index }
    from = index + 1
  }

  none
}

pub fn Cut.is_too_near_opening(self, other: Cut, distance: Int) -> Bool {
  claim result == not keep_apart(self, other, distance)

  @distance_to_core(other) < square(@diameter + other.diameter + 2 * distance)
}

// The distance between the rims of two nearby openings, rounded down.
pub fn Cut.gap_to_opening(self, other: Cut) -> Int {
  (Int(@distance_to_core(other)).isqrt() - @diameter - other.diameter).floor_div(2)
}
