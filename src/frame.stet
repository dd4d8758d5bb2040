// Where a face's own coordinates lie on the flat sheet.
import ./edges { Edge, End }
import ./geometry { Point, Rect, Span }

// One of a face's axes, laid along an axis of the sheet or of the folded part.
pub data Ruler { zero: Int = 0, is_reversed: Bool = false }

pub fn Ruler.at(self, mark: Int) -> Int {
  if @is_reversed { @zero - mark } else { @zero + mark }
}

pub fn Ruler.span(self, marks: Span) -> Span { Span.between(@at(marks.low), @at(marks.high)) }

// A ruler that starts at one of this one's marks, and counts toward one of its ends.
pub fn Ruler.restart(self, mark: Int, toward: End) -> Ruler {
  Ruler { zero: @at(mark), is_reversed: @is_reversed != (toward == :low) }
}

// If a frame is turned, the face's x runs along the sheet's y.
pub data Frame { x: Ruler = Ruler {}, y: Ruler = Ruler {}, is_turned: Bool = false }

// Where a point of the face lies on the sheet, in arithmetic that can't overflow.
pub spec fn Frame.sheet_x(self, x: Int, y: Int) -> Int {
  if @is_turned { @y.exactly_at(y) } else { @x.exactly_at(x) }
}

pub spec fn Frame.sheet_y(self, x: Int, y: Int) -> Int {
  if @is_turned { @x.exactly_at(x) } else { @y.exactly_at(y) }
}

// Whether this point of the face lies at that spot on the sheet.
pub spec fn Frame.puts(self, point: Point, spot: Point) -> Bool {
  spot.x == @sheet_x(point.x, point.y) and spot.y == @sheet_y(point.x, point.y)
}

// Whether the rectangle of the face that has this x, and lies between these two values of y, is
// `placed` on the sheet.
pub spec fn Frame.puts_rect(self, x: Span, y1: Int, y2: Int, placed: Rect) -> Bool {
  (left, right) = (@sheet_x(x.low, y1), @sheet_x(x.high, y2))
  (bottom, top) = (@sheet_y(x.low, y1), @sheet_y(x.high, y2))
  placed.x.low == min(left, right)
    and placed.x.high == max(left, right)
    and placed.y.low == min(bottom, top)
    and placed.y.high == max(bottom, top)
}

spec fn Ruler.exactly_at(self, mark: Int) -> Int {
  @zero + if @is_reversed { -mark } else { mark }
}

pub fn Frame.point(self, point: Point) -> Point {
  claim @puts(point, result)

  x = @x.at(point.x)
  y = @y.at(point.y)
  if @is_turned { Point { x: y, y: x } } else { Point { x, y } }
}

pub fn Frame.rect(self, rect: Rect) -> Rect {
  claim @puts_rect(rect.x, rect.y.low, rect.y.high, result)

  corners = rect.corners()
  Rect.between(@point(corners[0]), @point(corners[2]))
}

// The frame of a flap on an edge of this face. Both are measured to the outside of the bend, so on
// the sheet the flap starts inside the face, by the correction.
pub fn Frame.beyond(self, area: Rect, edge: Edge, correction: Int) -> Frame {
  (along, across) = if edge.runs_along_x { (@x, @y) } else { (@y, @x) }
  Frame {
    x: along,
    y: across.restart(edge.inset(area, correction), edge.side),
    is_turned: @is_turned == edge.runs_along_x,
  }
}
