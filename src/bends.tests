import ./samples { base_with, flap, rect, steel }

fn lipped_channel() -> Pattern {
  pattern.unfold(base_with([
    flap("left", 0, :left, 2000),
    flap("right", 0, :right, 3000),
    flap("lip", 2, :back, 1000, from: 500),
  ]))
}

test "a lip is bent before its wall" {
  expect in_order(lipped_channel()).map(bend => (bend.flap, bend.line, bend.length, bend.gauge))
    == [
      (3, rect(12_738, 500, 12_738, 6000), 5500, 912),
      (1, rect(87, 0, 87, 6000), 6000, 1912),
      (2, rect(9913, 0, 9913, 6000), 6000, 2912),
    ]
}

test "a return is bent before its lip, however deep it is" {
  coil = pattern.unfold(base_with([
    flap("wall", 0, :left, 4000),
    flap("lip", 1, :back, 3000),
    flap("return", 2, :back, 2000),
    flap("hem", 3, :back, 1000),
    flap("other", 0, :right, 2000),
  ]))
  expect in_order(coil).map(bend => bend.flap) == [4, 3, 2, 1, 5]
}

test "an odd correction is shared without losing a hundredth" {
  channel = lipped_channel()
  run = [(1, true), (0, false), (2, true), (3, true)].map(
    ((face, is_y)) => dimension(channel.faces, face, is_y, steel)
  )
  expect run.map(leg => (leg.flat, leg.correction, leg.ordered))
    == [(1912, 88, 2000), (9826, 174, 10_000), (2825, 175, 3000), (912, 88, 1000)]
  expect run.sum(leg => leg.flat) == channel.outline.bounds().x.length()
  expect run.sum(leg => leg.correction) == 3 * steel.correction
}
