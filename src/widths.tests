import ./samples { rect }

// The thinnest metal under 1.00 in a blank that's made of these, as its width and its middle.
fn neck_in(pieces: [Rect]) -> (Int, Int, Int)? {
  traced = outline.trace(pieces) else panic("the pieces are joined")
  neck = try thinnest(traced, [], 100, :first_along_blank)
  :within_outline(middle) = neck.place else panic("there are no holes")
  (neck.width, middle.x, middle.y)
}

test "sides that face each other have to be the least width apart, and no more" {
  expect neck_in([rect(0, 0, 100, 100)]) is none
  expect neck_in([rect(0, 0, 99, 500)]) == (99, 49, 250)
  expect neck_in([rect(0, 0, 500, 99)]) == (99, 250, 49)
}

test "a tooth is thin however short it is" {
  expect neck_in([rect(0, 0, 500, 500), rect(200, 500, 260, 502)]) == (60, 230, 501)
}

test "steps and narrow gaps aren't thin metal" {
  expect neck_in([rect(0, 0, 500, 500), rect(1, 500, 499, 501), rect(2, 501, 498, 502)]) is none
  expect neck_in([rect(0, 0, 500, 100), rect(0, 100, 249, 500), rect(250, 100, 500, 499)]) is none
}

// Two plates that share a corner of this size, which leaves an inside corner at each side of it.
fn joined_at_corner(x: Int, y: Int, flip: Int) -> List<Rect> {
  [(-500, -500, x, 0), (-500, 0, 500, y), (0, y, 500, 500)]
    .filter(((_, bottom, _, top)) => bottom < top)
    .map(((left, bottom, right, top)) => rect(flip * left, bottom, flip * right, top))
}

test "inside corners are measured on the diagonal, and rounded down" {
  flip = each(1, -1)
  expect neck_in(joined_at_corner(60, 80, flip)) is none
  expect neck_in(joined_at_corner(60, 79, flip)) == (99, 30 * flip, 39)
  expect neck_in(joined_at_corner(70, 70, flip)) == (98, 35 * flip, 35)
}

test "inside corners that are exactly level face each other" {
  flip = each(1, -1)
  expect neck_in(joined_at_corner(40, 0, flip)) == (40, 20 * flip, 0)
  expect neck_in(joined_at_corner(0, 40, flip)) == (40, 0, 20)
}

test "the thinnest is found, whichever kind it is" {
  expect neck_in(joined_at_corner(30, 40, 1) + [rect(100, 500, 151, 600)])?.0 == 50
  expect neck_in(joined_at_corner(30, 40, 1) + [rect(100, 500, 149, 600)])?.0 == 49
}

test "a blank of any size can be measured" {
  far = 1_000_000_000_000
  expect neck_in([rect(0, 0, far, far)]) is none
}
