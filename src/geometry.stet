// Every bend is a right angle, so all the shapes here are square to the axes.

pub data Point { x: Int, y: Int }

// A stretch of one axis, which includes both of its ends.
pub data Span { low: Int, high: Int } where low <= high

pub data Rect { x: Span, y: Span }

pub fn square(n: Int) -> i128 { i128(n) * n }

pub fn Span.between(a: Int, b: Int) -> Span { Span { low: min(a, b), high: max(a, b) } }

pub fn Span.length(self) -> Int { @high - @low }

// Whether the two have at least a point in common.
pub fn Span.touches(self, other: Span) -> Bool { @low <= other.high and other.low <= @high }

// Whether the two have more than a point in common.
pub fn Span.overlaps(self, other: Span) -> Bool { max(@low, other.low) < min(@high, other.high) }

pub fn Span.hull(self, other: Span) -> Span {
  Span { low: min(@low, other.low), high: max(@high, other.high) }
}

// What two spans that touch have in common.
pub fn Span.intersection(self, other: Span) -> Span {
  Span { low: max(@low, other.low), high: min(@high, other.high) }
}

pub fn Span.farther_end(self, from: Int) -> Int {
  if from - @low > @high - from { @low } else { @high }
}

pub fn Rect.between(a: Point, b: Point) -> Rect {
  Rect { x: Span.between(a.x, b.x), y: Span.between(a.y, b.y) }
}

pub spec fn Rect.holds(self, point: Point) -> Bool {
  @x.low <= point.x <= @x.high and @y.low <= point.y <= @y.high
}

// Whether the rectangle has the square hundredth that's above and to the right of (x, y).
pub spec fn Rect.covers(self, x: Int, y: Int) -> Bool {
  @x.low <= x < @x.high and @y.low <= y < @y.high
}

pub spec fn any_covers(rects: [Rect], x: Int, y: Int) -> Bool {
  any rect in rects { rect.covers(x, y) }
}

pub fn Rect.touches(self, other: Rect) -> Bool {
  claim result == any point: Point { @holds(point) and other.holds(point) }

  spec corner = Point { x: max(@x.low, other.x.low), y: max(@y.low, other.y.low) }
  prove if @x.touches(other.x) and @y.touches(other.y) { @holds(corner) and other.holds(corner) }
  @x.touches(other.x) and @y.touches(other.y)
}

pub fn Rect.overlaps(self, other: Rect) -> Bool { @x.overlaps(other.x) and @y.overlaps(other.y) }

pub fn Rect.hull(self, other: Rect) -> Rect { Rect { x: @x.hull(other.x), y: @y.hull(other.y) } }

pub fn Rect.scaled(self, factor: Int) -> Rect {
  Rect {
    x: Span.between(factor * @x.low, factor * @x.high),
    y: Span.between(factor * @y.low, factor * @y.high),
  }
}

pub fn Rect.grown(self, margin: Int) -> Rect {
  Rect {
    x: Span { low: @x.low - margin, high: @x.high + margin },
    y: Span { low: @y.low - margin, high: @y.high + margin },
  }
}

pub fn Rect.corners(self) -> [Point; 4] {
  [
    Point { x: @x.low, y: @y.low },
    Point { x: @x.high, y: @y.low },
    Point { x: @x.high, y: @y.high },
    Point { x: @x.low, y: @y.high },
  ]
}

// The rest of this rectangle once `cut` is taken out, as up to four pieces.
pub fn Rect.without(self, cut: Rect) -> List<Rect> {
  claim every x: Int, y: Int {
    any_covers(result, x, y) == (@covers(x, y) and not cut.covers(x, y))
  }

  if not @overlaps(cut) { return [self] }

  rows = Span { low: max(@y.low, cut.y.low), high: min(@y.high, cut.y.high) }
  var pieces = List<Rect>()
  if @y.low < cut.y.low {
    pieces.push(Rect { x: @x, y: Span { low: @y.low, high: cut.y.low } })
  }

  if cut.y.high < @y.high {
    pieces.push(Rect { x: @x, y: Span { low: cut.y.high, high: @y.high } })
  }

  if @x.low < cut.x.low {
    pieces.push(Rect { x: Span { low: @x.low, high: cut.x.low }, y: rows })
  }

  if cut.x.high < @x.high {
    pieces.push(Rect { x: Span { low: cut.x.high, high: @x.high }, y: rows })
  }

  pieces
}
