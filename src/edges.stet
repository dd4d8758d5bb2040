// The four edges of a face, in the face's own coordinates.
import ./geometry { Rect, Span }

// One end of a span. `outward` is the direction that leaves the span there.
pub table End | outward: Int {
  low         | -1
  high        | 1
}

// Front and back run along x, and left and right along y. `side` is where an edge lies on the other
// axis. A flap's bend is at its front, and its tip at its back.
pub table Edge | runs_along_x: Bool | side: End {
  front        | true               | :low
  back         | true               | :high
  left         | false              | :low
  right        | false              | :high
}

pub fn End.opposite(self) -> End {
  if self == :low { :high } else { :low }
}

pub fn End.position(self, span: Span) -> Int {
  if self == :low { span.low } else { span.high }
}

// How far `inner` stops short of `outer` at this end.
pub fn End.gap(self, inner: Span, outer: Span) -> Int {
  if self == :low { inner.low - outer.low } else { outer.high - inner.high }
}

// The edge that this one meets at one of its ends.
pub fn Edge.neighbor(self, end: End) -> Edge {
  match end {
    :low => if @runs_along_x { :left } else { :front }
    :high => if @runs_along_x { :right } else { :back }
  }
}

pub fn Edge.along(self, area: Rect) -> Span {
  if @runs_along_x { area.x } else { area.y }
}

pub fn Edge.across(self, area: Rect) -> Span {
  if @runs_along_x { area.y } else { area.x }
}

// The coordinate of a line that runs beside this edge, `depth` inside the area.
pub fn Edge.inset(self, area: Rect, depth: Int) -> Int {
  position = @side.position(@across(area))
  if @side == :low { position + depth } else { position - depth }
}

// The part of the area that's within `depth` of a stretch of this edge.
pub fn Edge.band(self, area: Rect, stretch: Span, depth: Int) -> Rect {
  across = Span.between(@inset(area, 0), @inset(area, depth))
  if @runs_along_x { Rect { x: stretch, y: across } } else { Rect { x: across, y: stretch } }
}
