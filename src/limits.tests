// Checks what the least width and the least leg are for, without using the rules that measure them.
import ./bend_table { Sheet }
import ./drawing
import ./geometry { Point }
import ./part { Part }
import ./pattern { Pattern }
import ./random_parts { Recipe, is_accepted }

fn limited(part: Part, least_leg: Int, least_width: Int) -> Part {
  Part { ..part, sheet: Sheet { ..part.sheet, least_leg, least_width } }
}

// Each point of the outline, one hundredth after the other.
fn walk(corners: [Point]) -> List<Point> {
  var points = List<Point>(), at = corners[corners.size - 1]
  for corner in corners {
    while at != corner {
      at = Point { x: at.x + (corner.x - at.x).sign(), y: at.y + (corner.y - at.y).sign() }
      points.push(at)
    }
  }

  points
}

// Whether a straight cut between two points of the outline stays in the metal. If it doesn't meet
// the outline on the way, looking at one square of it is enough.
fn cuts_metal(blank: Pattern, a: Point, b: Point) -> Bool {
  (dx, dy) = (b.x - a.x, b.y - a.y)
  steps = max(dx.abs(), 1) * max(dy.abs(), 1) * 2
  sides = blank.outline.sides()
  for step in 1..steps {
    (x, y) = (a.x * steps + dx * step, a.y * steps + dy * step)
    meets_outline = sides.any(side => {
      side.x.low * steps <= x <= side.x.high * steps
        and side.y.low * steps <= y <= side.y.high * steps
    })

    if meets_outline { return false }
  }

  (x, y) = ((a.x + b.x).floor_div(2), (a.y + b.y).floor_div(2))
  blank.pieces.any(piece => {
    piece.rect.x.low <= x < piece.rect.x.high and piece.rect.y.low <= y < piece.rect.y.high
  })
}

// The shortest cut that would take a real piece off the blank, rounded down, or `longest` if that's
// less. A cut that only clips a corner or some steps is one where the outline between its ends
// never turns back.
fn shortest_severing_cut(blank: Pattern, longest: Int) -> Int {
  points = walk(blank.outline.corners)
  positions = Map.of_pairs(List.filled_by(points.size, i => (points[i], i)))
  var shortest = longest
  for i, a in points {
    for dy in 0..longest {
      for dx in -longest..longest {
        b = Point { x: a.x + dx, y: a.y + dy }
        j = positions.get(b) else continue
        way_around = min((j - i).abs(), points.size - (j - i).abs())
        length = (dx * dx + dy * dy).isqrt()
        if way_around > dx.abs() + dy and length < shortest and cuts_metal(blank, a, b) {
          shortest = length
        }
      }
    }
  }

  shortest
}

// Returns the shortest cut.
fn expect_refused_if_it_would_fall_apart(seed: u64) -> Int {
  part = Part { ..random_parts.accepted(seed, Recipe { has_limits: seed % 2 == 0 }), openings: [] }
  shortest = shortest_severing_cut(pattern.unfold(part), 8)
  for least in 0..=8 {
    expect is_accepted(limited(part, 0, least)) == (least <= shortest)
  }

  shortest
}

test "a blank is refused just when a cut under the least width would take a piece off" (seed: u64) {
  _ = expect_refused_if_it_would_fall_apart(seed)
}

test "100 fixed blanks are refused just when a short cut would sever them, at every length" {
  set_time_limit(120s)
  cuts = List.filled_by(100, seed => expect_refused_if_it_would_fall_apart(u64(seed)))
  expect Set.of(cuts).size == 8
}

test "a part that keeps its limits is cut just as it would be without them" (seed: u64) {
  part = random_parts.accepted(seed, Recipe { has_limits: true })
  expect drawing.cutting_svg("x", pattern.unfold(part))
    == drawing.cutting_svg("x", pattern.unfold(limited(part, 0, 0)))
}
