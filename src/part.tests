import ./samples { base_with, flap, rect, tray_with }

fn areas(part: Part) -> List<Rect> { part.faces().map(face => face.area) }

test "a lone flap runs the whole length of its edge" {
  expect areas(base_with([flap("leg", 0, :left, 2500)]))
    == [rect(0, 0, 10_000, 6000), rect(0, 0, 6000, 2500)]
}

test "a tray's walls each leave a thickness for the next" {
  expect areas(tray_with([]))[1..] == [
    rect(100, 0, 9900, 2000),
    rect(100, 0, 9900, 2000),
    rect(100, 0, 5900, 2000),
    rect(100, 0, 5900, 2000),
  ]
}

test "a wall leaves room only for a neighbor that reaches the corner" {
  beside = [flap("front", 0, :front, 2000), flap("left", 0, :left, 2000, from: 0)]
  expect areas(base_with(beside))[1..] == [rect(100, 0, 10_000, 2000), rect(0, 0, 6000, 2000)]

  apart = [flap("front", 0, :front, 2000), flap("left", 0, :left, 2000, from: 100)]
  expect areas(base_with(apart))[1] == rect(0, 0, 10_000, 2000)
}

test "a lip is as long as its wall, and a tab starts above the wall's bend" {
  expect areas(tray_with([flap("lip", 1, :back, 1000), flap("tab", 2, :left, 800)]))[5..]
    == [rect(100, 0, 9900, 1000), rect(250, 0, 2000, 800)]
}

test "a flap has to lie along its edge" {
  expect base_with([flap("ear", 0, :left, 2000, from: 1000, to: 6001)]).faces() fails Refusal {
    line: 9,
    reason: "flap ear runs from 10.00 to 60.01, which isn't a stretch of base's edge, 0.00 to 60.00",
  }

  expect base_with([flap("ear", 0, :left, 2000, from: each(-1, 6000, 7000))])
    .faces() fails Refusal { line: 9, .. }
}

test "dimensions have to be positive" {
  expect base_with([flap("ear", 0, :left, each(0, -1))]).faces() fails Refusal {
    line: 9,
    reason: "the height of flap ear must be more than 0",
  }

  expect Part { ..base_with([]), width: each(0, -1) }.faces() fails Refusal { line: 3, .. }
  expect Part { ..base_with([]), depth: each(0, -1) }.faces() fails Refusal { line: 3, .. }
}
