// Where the centers of a row of openings are, along one axis of their face.
import ./geometry { Point }
import ./length { Length }

// `count` centers, spread evenly from the first to the last.
pub data Row { first: Length, last: Length, count: Size }
  where first <= last, count > 1 or (count == 1 and first == last)

// Whether the center at this index is within half a hundredth of even spacing. If it's just that
// far off, it's toward the nearer end, or else down.
pub spec fn Row.puts(self, index: Int, center: Int) -> Bool {
  gaps = @count - 1
  error = 2 * ((center - @first) * gaps - index * (@last - @first))
  if gaps == 0 {
    center == @first
  } else if 2 * index > gaps {
    -gaps < error <= gaps
  } else {
    -gaps <= error < gaps
  }
}

fn Row.center(self, index: Size) -> Int {
  require index < @count
  claim @puts(index, result)
  claim if index == 0 { result == @first }
  claim if index == @count - 1 { result == @last }

  gaps = @count - 1
  if gaps == 0 { return @first }

  scaled = index * (@last - @first)
  (whole, rest) = (scaled / gaps, scaled % gaps)
  rounds_up = 2 * rest > gaps or (2 * rest == gaps and 2 * index > gaps)
  @first + whole + if rounds_up { 1 } else { 0 }
}

// The fewest centers from `first` to `last` that leave no two neighbors more than `pitch` apart.
pub fn with_max_pitch(first: Length, last: Length, pitch: Length) -> Row {
  require first <= last, pitch > 0
  claim result.first == first and result.last == last
  claim every i in 1..result.count {
    every a: Int, b: Int {
      if result.puts(i - 1, a) and result.puts(i, b) { b - a <= pitch }
    }
  }

  // With one fewer, even gaps of the whole pitch wouldn't reach.
  claim (result.count - 2) * pitch < last - first

  row = Row { first, last, count: (last - first).ceil_div(pitch) + 1 }
  prove every i in 1..row.count {
    every a: Int, b: Int {
      if row.puts(i - 1, a) and row.puts(i, b) { b - a <= pitch }
    }
  } by {
    if row.puts(i - 1, a) and row.puts(i, b) { rounding_keeps_pitch(row, pitch, i, a, b) }
  }

  row
}

// If even gaps are within a pitch of whole hundredths, so are the gaps between rounded centers.
proof fn rounding_keeps_pitch(row: Row, pitch: Int, index: Int, a: Int, b: Int) {
  require 1 <= index < row.count, row.puts(index - 1, a), row.puts(index, b)
  require row.last - row.first <= pitch * (row.count - 1)
  claim b - a <= pitch

  // Gaps of exactly the pitch aren't rounded at all. Any others gain less than a hundredth.
  (gaps, length) = (row.count - 1, row.last - row.first)
  if length == pitch * gaps { prove a - row.first == (index - 1) * pitch }
}

// Centers exactly `pitch` apart, as many as don't pass `limit`.
pub fn with_pitch(first: Length, limit: Length, pitch: Length) -> Row {
  require first <= limit, pitch > 0
  claim every i in 0..result.count {
    every center: Int {
      if result.puts(i, center) { center == first + i * pitch }
    }
  }

  claim first + (result.count - 1) * pitch <= limit < first + result.count * pitch

  gaps = (limit - first) / pitch
  Row { first, last: first + gaps * pitch, count: gaps + 1 }
}

// Every center of the grid, by y and then by x.
pub fn grid(along_x: Row, along_y: Row) -> List<Point> {
  claim result.size == along_x.count * along_y.count
  claim every i, center in result {
    along_x.puts(i % along_x.count, center.x) and along_y.puts(i / along_x.count, center.y)
  }

  List.filled_by(along_x.count * along_y.count, i => {
    Point { x: along_x.center(i % along_x.count), y: along_y.center(i / along_x.count) }
  })
}
