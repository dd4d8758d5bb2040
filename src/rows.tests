fn centers(row: Row) -> List<Int> { List.filled_by(row.count, i => row.center(i)) }

test "a tie goes toward the nearer end, or down in the very middle" {
  expect centers(Row { first: 1000, last: 9002, count: 5 }) == [1000, 3000, 5001, 7002, 9002]
  expect centers(Row { first: 0, last: 5, count: 3 }) == [0, 2, 5]
  expect centers(Row { first: -5, last: 0, count: 3 }) == [-5, -3, 0]
}

test "each center is rounded from its own exact place, so errors don't add up" {
  expect centers(Row { first: 0, last: 100, count: 8 }) == [0, 14, 29, 43, 57, 71, 86, 100]
}

test "a spread row is its own mirror image, but for its very middle" (
  first: i16,
  length: u8,
  gaps: u8,
) {
  last = Int(first) + length
  row = centers(Row { first, last, count: Int(gaps) + 2 })
  expect row.is_sorted()
  for i in 0..row.size / 2 { expect row[i] - first == last - row[row.size - 1 - i] }
}

fn widest_gap(row: [Int]) -> Int {
  List.filled_by(row.size - 1, i => row[i + 1] - row[i]).max() else 0
}

test "a greatest pitch takes the first count that keeps it" {
  for length in 1..60 {
    for pitch in 1..62 {
      var count = 2
      while widest_gap(centers(Row { first: 7, last: 7 + length, count })) > pitch { count += 1 }
      expect with_max_pitch(7, 7 + length, pitch) == Row { first: 7, last: 7 + length, count }
    }
  }
}

test "a pitch is exact, and may reach its limit but not pass it" {
  expect centers(with_pitch(-100, 500, 300)) == [-100, 200, 500]
  expect centers(with_pitch(-100, 499, 300)) == [-100, 200]
  expect centers(with_pitch(-100, 199, 300)) == [-100]
}

test "either kind of pitch gives one center if the row has no length" {
  expect centers(with_pitch(40, 40, 1)) == [40] and centers(with_max_pitch(40, 40, 1)) == [40]
}

test "a grid goes by y, and then by x" {
  points = grid(Row { first: 1, last: 3, count: 3 }, Row { first: 10, last: 20, count: 2 })
  expect points.map(point => (point.x, point.y))
    == [(1, 10), (2, 10), (3, 10), (1, 20), (2, 20), (3, 20)]
}
