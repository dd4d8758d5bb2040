import ./outline
import ./part { Part }
import ./samples { base_with, flap, tray_with }

fn shapes_of(part: Part) -> List<Shape> { shapes(part.faces(), part.sheet) }

// The corners of what stays flat of a face.
fn plate_of(part: Part, index: Size) -> List<(Int, Int)> {
  traced = outline.trace(shapes_of(part)[index].plate) else panic("a plate is one piece")
  traced.corners.map(corner => (corner.x, corner.y))
}

test "a bend along a whole edge needs no relief" {
  angle = base_with([flap("leg", 0, :front, 2000)])
  expect plate_of(angle, 0) == [(0, 200), (10_000, 200), (10_000, 6000), (0, 6000)]
  expect plate_of(angle, 1) == [(0, 200), (10_000, 200), (10_000, 2000), (0, 2000)]
  expect shapes_of(angle)[1].bend == Span { low: 0, high: 10_000 }
}

test "a flap on part of an edge has a slot at each side" {
  expect plate_of(base_with([flap("ear", 0, :front, 2000, from: 3000, to: 5000)]), 0) == [
    (0, 0),
    (2900, 0),
    (2900, 250),
    (3000, 250),
    (3000, 200),
    (5000, 200),
    (5000, 250),
    (5100, 250),
    (5100, 0),
    (10_000, 0),
    (10_000, 6000),
    (0, 6000),
  ]
}

test "a slot is widened where it would leave a thin tooth" {
  expect plate_of(base_with([flap("ear", 0, :front, 2000, from: 199)]), 0).has((0, 250))
  expect plate_of(base_with([flap("ear", 0, :front, 2000, from: 200)]), 0).has((100, 0))

  first = flap("first", 0, :front, 2000, to: 3000)
  expect plate_of(base_with([first, flap("second", 0, :front, 2000, from: 3299)]), 0)[..6]
    == [(0, 200), (3000, 200), (3000, 250), (3299, 250), (3299, 200), (10_000, 200)]
  expect plate_of(base_with([first, flap("second", 0, :front, 2000, from: 3300)]), 0)[..2]
    == [(3100, 0), (3200, 0)]
}

test "a tray has a square notch at each corner, where its bends stop" {
  expect plate_of(tray_with([]), 0) == [
    (250, 200),
    (9750, 200),
    (9750, 250),
    (9800, 250),
    (9800, 5750),
    (9750, 5750),
    (9750, 5800),
    (250, 5800),
    (250, 5750),
    (200, 5750),
    (200, 250),
    (250, 250),
  ]
  expect shapes_of(tray_with([]))[3].bend == Span { low: 250, high: 5750 }
}

test "a wall's bend stops short of a tab on its side" {
  part = base_with([flap("wall", 0, :front, 2000), flap("tab", 1, :left, 1000)])
  expect shapes_of(part)[1].bend == Span { low: 250, high: 10_000 }
  expect shapes_of(part)[2].bend == Span { low: 250, high: 2000 }
  expect plate_of(part, 0)[..2] == [(250, 200), (10_000, 200)]
}

test "a face has to be larger than its bends and reliefs" {
  expect shapes_of(base_with([flap("leg", 0, :front, 201)])).size == 2
  expect shapes_of(base_with([flap("leg", 0, :front, 200)])) fails Refusal {
    line: 9,
    reason: "the height of leg is 2.00, but its bends need more than 2.00",
  }

  ears = [flap("a", 0, :left, 900, from: 1000), flap("b", 0, :right, 900, from: 1000)]
  expect shapes_of(Part { ..base_with(ears), width: 500 }) fails Refusal {
    line: 3,
    reason: "the width of base is 5.00, but its bends need more than 5.00",
  }
}

test "a flap can't be lost in a corner relief" {
  expect shapes_of(base_with([
    flap("wall", 0, :front, 2000),
    flap("ear", 0, :left, 900, to: 250),
  ])) fails Refusal {
    line: 9,
    reason: "flap ear is too narrow: the corner reliefs leave nothing of its bend",
  }
}
