fn points(pairs: [(Int, Int)]) -> List<Point> { pairs.map(((x, y)) => Point { x, y }) }

fn cell(x: Int, y: Int) -> Rect { Rect.between(Point { x, y }, Point { x: x + 1, y: y + 1 }) }

test "an L is traced counterclockwise, with no corner where its pieces join" {
  outline =
    trace([cell(0, 1), cell(0, 0), cell(1, 0), cell(2, 0)]) else panic("an L has an outline")
  expect outline.corners == points([(0, 0), (3, 0), (3, 1), (1, 1), (1, 2), (0, 2)])
  expect outline.bounds() == Rect.between(Point { x: 0, y: 0 }, Point { x: 3, y: 2 })
}

test "a path that crosses, touches, doubles back or slants isn't an outline" {
  path = each(
    points([(0, 0), (1, 0), (1, 2), (2, 2), (2, 1), (0, 1)]),
    points([(0, 0), (1, 0), (1, 1), (2, 1), (2, 2), (1, 2), (1, 1), (0, 1)]),
    points([(0, 0), (2, 0), (1, 0), (1, 1), (0, 1)]),
    points([(0, 0), (2, 0), (3, 1), (0, 1)]),
    points([]),
  )
  expect Outline.of(path) is none
}

// Counts the groups of cells that are joined by their sides.
fn count_groups(take cells: Set<(Int, Int)>) -> Int {
  var groups = 0
  while cells.keys().first() is some(first) {
    groups += 1
    var waiting: List<(Int, Int)> = [first]
    while waiting.pop() is some((x, y)) {
      if cells.swap_remove((x, y)) {
        waiting.extend([(x - 1, y), (x + 1, y), (x, y - 1), (x, y + 1)])
      }
    }
  }

  groups
}

test "cells of a 4 by 3 grid have an outline just when they're one piece with no gap" {
  for pattern in 0..1 << 12 {
    var metal = Set<(Int, Int)>(), air = Set<(Int, Int)>()
    for x in -1..=4 {
      for y in -1..=3 {
        is_metal = 0 <= x < 4 and 0 <= y < 3 and ((pattern >> (4 * y + x)) & 1) == 1
        _ = if is_metal { metal.add((x, y)) } else { air.add((x, y)) }
      }
    }

    outline = trace(metal.map(((x, y)) => cell(x, y)))
    expect (outline is not none) == (count_groups(metal) == 1 and count_groups(air) == 1)
  }
}
