// Finds which of many rectangles are near another, without looking at most of them.
import ./geometry { Rect }

// Neighbors in a list, such as the openings of a row, tend to be neighbors on the sheet. So each
// run of this many has a rectangle around it, and is passed over if that's far away.
const run = 256

pub type Boxes { pub readonly rects: List<Rect> = [], hulls: List<Rect> = [] }
  claim @hulls.size == (@rects.size + run - 1) / run
  claim every i, rect in @rects { is_within(rect, @hulls[i / run]) }

spec fn is_within(inner: Rect, outer: Rect) -> Bool {
  outer.x.low <= inner.x.low
    and inner.x.high <= outer.x.high
    and outer.y.low <= inner.y.low
    and inner.y.high <= outer.y.high
}

// Whether there's at least this distance between the two, on x alone or on y alone.
pub spec fn are_far(a: Rect, b: Rect, distance: Int) -> Bool {
  a.x.low - b.x.high >= distance
    or b.x.low - a.x.high >= distance
    or a.y.low - b.y.high >= distance
    or b.y.low - a.y.high >= distance
}

pub fn is_near(a: Rect, b: Rect, distance: Int) -> Bool {
  claim result == not are_far(a, b, distance)

  x = max(a.x.low - b.x.high, b.x.low - a.x.high)
  y = max(a.y.low - b.y.high, b.y.low - a.y.high)
  max(x, y) < distance
}

pub fn Boxes.new() -> Boxes { Boxes {} }

pub fn Boxes.push(edit self, rect: Rect) {
  claim @rects == old @rects + [rect]

  last = @rects.size / run
  if last == @hulls.size { @hulls.push(rect) } else { @hulls[last] = @hulls[last].hull(rect) }
  @rects.push(rect)
}

// The first of them that's near the rectangle, from this position on.
pub fn Boxes.next_near(self, rect: Rect, distance: Int, from: Size) -> Size? {
  claim if result is some(found) { from <= found < @rects.size }
  claim every i in from..(result else @rects.size) { are_far(rect, @rects[i], distance) }

  for index in from / run..@hulls.size {
    invariant every i in from..min(index * run, @rects.size) { are_far(rect, @rects[i], distance) }

    if not is_near(rect, @hulls[index], distance) { continue }

    for i in max(from, index * run)..min((index + 1) * run, @rects.size) {
      if is_near(rect, @rects[i], distance) { return i }
    }
  }

  none
}
