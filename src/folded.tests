import ./part { Part }
import ./relief
import ./samples { base_with, flap, tray_with }

// The box around one face and its bend, as the ends of its x, y and z.
fn extent(part: Part, face: Size) -> List<(Int, Int)> {
  faces = part.faces()
  blocks =
    fold(faces, relief.shapes(faces, part.sheet), part.sheet).filter(block => block.face == face)
  Axis.all.map(axis => {
    var hull = blocks[0].spans[Int(axis)]
    for block in blocks { hull = hull.hull(block.spans[Int(axis)]) }
    (hull.low, hull.high)
  })
}

test "a tray folds up to its outside dimensions" {
  expect extent(tray_with([]), 1) == [(100, 9900), (0, 200), (0, 2000)]
  expect extent(tray_with([]), 2) == [(100, 9900), (5800, 6000), (0, 2000)]
  expect extent(tray_with([]), 3) == [(0, 200), (100, 5900), (0, 2000)]
  expect extent(tray_with([]), 4) == [(9800, 10_000), (100, 5900), (0, 2000)]
}

test "a second bend the same way turns a lip inward, and the other way turns it outward" {
  part = base_with([
    flap("up", 0, :right, 2000),
    flap("inward", 1, :back, 1000),
    flap("down", 0, :left, 2000, direction: :down),
    flap("outward", 3, :back, 1000),
  ])
  expect extent(part, 2) == [(9000, 10_000), (0, 6000), (1800, 2000)]
  expect extent(part, 3) == [(0, 200), (0, 6000), (-1700, 100)]  // The lip's bend has the rest.
  expect extent(part, 4) == [(-900, 100), (0, 6000), (-1900, -1700)]
}

test "a tab on a tray's wall lies just inside the next wall" {
  expect extent(tray_with([flap("tab", 1, :left, 1000)]), 5) == [(100, 300), (0, 1000), (250, 2000)]
}
