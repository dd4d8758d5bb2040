import ./samples { base_with, flap, rect, tray_with }

fn verdict(part: Part) -> Text {
  _ = unfold(part) catch e { return e.reason }
  "accepted"
}

test "a part with no flaps is its base" {
  expect unfold(base_with([])).outline.corners == rect(0, 0, 10_000, 6000).corners()[..]
}

test "a channel is a rectangle, two corrections shorter than its three legs" {
  channel = unfold(base_with([flap("a", 0, :left, 2000), flap("b", 0, :right, 3000)]))
  expect channel.outline.corners == rect(-1825, 0, 12_825, 6000).corners()[..]
}

test "a tray's corner is open, with a relief behind its walls" {
  corners = unfold(tray_with([])).outline.corners.map(corner => (corner.x, corner.y))
  expect corners.size == 4 * 7
  expect corners.filter(((x, y)) => x < 1000 and y < 1000)
    == [(100, -1825), (-1825, 100), (-25, 100), (-25, 250), (250, 250), (250, -25), (100, -25)]
}

test "tabs from two walls can't share a corner of the sheet" {
  tab = flap("tab", 1, :left, 1000)
  expect verdict(tray_with([tab])) == "accepted"
  expect verdict(tray_with([tab, flap("other", 3, :left, 1000)]))
    == "flap other overlaps or touches tab in the flat pattern"
}

test "flaps on one edge need a gap between them" {
  first = flap("a", 0, :front, 2000, to: 5000)
  expect verdict(base_with([first, flap("b", 0, :front, 900, from: 5001)])) == "accepted"
  expect verdict(base_with([first, flap("b", 0, :front, 900, from: each(5000, 4999, 0))]))
    == "flap b overlaps or touches a in the flat pattern"
}

test "a tab can't reach into the next flap along" {
  ears = [flap("a", 0, :front, 2000, to: 3000), flap("b", 0, :front, 2000, from: 4000)]
  expect verdict(base_with(ears + [flap("tab", 1, :right, 1174)])) == "accepted"
  expect verdict(base_with(ears + [flap("tab", 1, :right, 1175)]))
    == "flap tab overlaps or touches b in the flat pattern"
}

test "lips that cross at a tray's corner are refused until one is cut back" {
  lip = flap("lip", 1, :back, 1000)
  expect verdict(tray_with([lip, flap("other", 3, :back, 1000, from: 1000)])) == "accepted"
  expect verdict(tray_with([lip, flap("other", 3, :back, 1000, from: 999)]))
    == "flap other overlaps lip once the part is folded"
}

test "lips from opposite walls may meet, but not pass" {
  lip = flap("lip", 1, :back, 3000)
  expect verdict(tray_with([lip, flap("other", 2, :back, 3000)])) == "accepted"
  expect verdict(tray_with([lip, flap("other", 2, :back, 3001)]))
    == "flap other overlaps lip once the part is folded"
}

test "a flap can't be folded down through the base" {
  walls = [flap("wall", 0, :front, 2000), flap("top", 1, :back, 3000)]
  expect verdict(base_with(walls + [flap("prop", 2, :back, 1900)])) == "accepted"
  expect verdict(base_with(walls + [flap("prop", 2, :back, 1901)]))
    == "flap prop overlaps base once the part is folded"
}

test "walls that both run to a corner collide only if they're bent the same way" {
  front = flap("front", 0, :front, 2000, from: 0)
  expect verdict(base_with([front, flap("left", 0, :left, 2000, from: 0)]))
    == "flap left overlaps front once the part is folded"
  expect verdict(base_with([front, flap("left", 0, :left, 2000, from: 0, direction: :down)]))
    == "accepted"
}
