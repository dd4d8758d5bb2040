import ./samples { rect }

fn traced(pieces: [Rect]) -> Outline { outline.trace(pieces) else panic("they make one piece") }

test "each side moves half the kerf away from the metal, at inside corners too" {
  ell = traced([rect(0, 0, 30, 10), rect(0, 10, 10, 20)])
  expect path_around(ell, 3).map(corner => (corner.x, corner.y))
    == [(-3, -3), (63, -3), (63, 23), (23, 23), (23, 43), (-3, 43)]
}

test "a step or a tooth isn't a gap, however small it is" {
  stairs = traced([rect(0, 0, 9, 1), rect(1, 1, 8, 2), rect(4, 2, 5, 3)])
  expect find_narrow_gap(stairs, 1000) is none
}

test "a notch has to be wider than the kerf, however shallow it is" {
  notched = traced([rect(0, 0, 100, 50), rect(0, 50, 40, 51), rect(60, 50, 100, 51)])
  expect find_narrow_gap(notched, 19) is none
  expect find_narrow_gap(notched, each(20, 21, 1000))?.width() == 20
}

// Whether the path stays half the kerf from every piece, on x or on y.
fn spares(path: [Point], pieces: [Rect], kerf: Int) -> Bool {
  sides = List.filled_by(path.size, i => Rect.between(path[i], path[(i + 1) % path.size]))
  sides.all(side => pieces.all(piece => {
    x = max(side.x.low - 2 * piece.x.high, 2 * piece.x.low - side.x.high)
    y = max(side.y.low - 2 * piece.y.high, 2 * piece.y.low - side.y.high)
    max(x, y) >= kerf
  }))
}

test "on an uneven 4 by 4 grid, a blank is refused just when any wider beam would cut into it" {
  set_time_limit(120s)
  (xs, ys) = each(([0, 1, 3, 6, 7], [0, 1, 5, 6, 7]), ([0, 2, 3, 4, 9], [0, 1, 4, 7, 8]))
  for cells in 0..1 << 16 {
    var pieces = List<Rect>()
    for i in 0..16 {
      (x, y) = (i % 4, i / 4)
      if ((cells >> i) & 1) == 1 { pieces.push(rect(xs[x], ys[y], xs[x + 1], ys[y + 1])) }
    }

    blank = outline.trace(pieces) else continue
    var narrowest: Int? = none
    for kerf in 0..=8 {
      if narrowest is none and not spares(path_around(blank, kerf + 1), pieces, kerf + 1) {
        narrowest = kerf
      }

      expect find_narrow_gap(blank, kerf)?.width() == narrowest
    }
  }
}
