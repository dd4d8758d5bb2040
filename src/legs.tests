import ./part { Part }
import ./samples { base_with, flap }

fn verdict(part: Part) -> Text {
  check(part.faces(), 400) catch e { return "{e.line}: {e.reason}" }
  "accepted"
}

test "a flap has to be as high as the least leg, and exactly that is enough" {
  expect verdict(base_with([flap("wall", 0, :back, 400)])) == "accepted"
  expect verdict(base_with([flap("wall", 0, :back, 399)]))
    == "9: flap wall can't be bent: the height of wall is 3.99, and the least leg is 4.00"
}

test "the base is measured square to the bend, and blamed on the flap's line" {
  expect verdict(Part { ..base_with([flap("wall", 0, :back, 900)]), width: 399 }) == "accepted"
  expect verdict(Part { ..base_with([flap("wall", 0, :left, 900)]), width: 400 }) == "accepted"
  expect verdict(Part { ..base_with([flap("wall", 0, :left, 900)]), width: 399 })
    == "9: flap wall can't be bent: the width of base is 3.99, and the least leg is 4.00"
}

test "a tab's other leg is the width of its wall" {
  tab = flap("tab", 1, each(:left, :right), 900)
  expect verdict(base_with([flap("wall", 0, :back, 2000, from: 1000, to: 1400), tab])) == "accepted"
  expect verdict(base_with([flap("wall", 0, :back, 2000, from: 1000, to: 1399), tab]))
    == "9: flap tab can't be bent: the width of wall is 3.99, and the least leg is 4.00"
}

test "a part with no bends has no legs" {
  expect verdict(Part { ..base_with([]), width: 1, depth: 1 }) == "accepted"
}
