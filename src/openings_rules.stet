// What the rules for openings are for. They measure from cores, to whole hundredths. These claims
// measure from any point that's cut away, however fine: a hundredth is `2 * scale` units here.
part of openings

// Whether the point is in a circle around `middle` that has the corners' diameter, and fits within
// the opening's width and height. Such circles make up the whole of a rounded rectangle.
spec fn Cut.cuts_away(self, point: Point, middle: Point, scale: Int) -> Bool {
  radius = @diameter * scale
  squared_distance(point, middle) <= radius * radius
    and (middle.x - 2 * scale * @center.x).abs() + radius <= @width * scale
    and (middle.y - 2 * scale * @center.y).abs() + radius <= @height * scale
}

// Nothing is cut away twice, and nothing that's cut away is under the least width from the other.
pub proof fn true_edges_keep_apart(
  a: Cut,
  b: Cut,
  least: Int,
  scale: Int,
  in_a: Point,
  middle_a: Point,
  in_b: Point,
  middle_b: Point,
) {
  require scale > 0, least >= 0, are_apart(a, b), keep_apart(a, b, least)
  require a.cuts_away(in_a, middle_a, scale), b.cuts_away(in_b, middle_b, scale)
  claim in_a != in_b
  claim squared_distance(in_a, in_b) >= (2 * scale * least) * (2 * scale * least)

  x = doubled_gap(a.center.x, b.center.x, a.width - a.diameter + b.width - b.diameter)
  y = doubled_gap(a.center.y, b.center.y, a.height - a.diameter + b.height - b.diameter)
  (dx, dy) = (middle_a.x - middle_b.x, middle_a.y - middle_b.y)
  scales_up(x, y, dx, dy, a.diameter + b.diameter + 2 * least, scale)
  scales_up(x, y, dx, dy, a.diameter + b.diameter, scale)

  (radius_a, radius_b, width) = (a.diameter * scale, b.diameter * scale, 2 * scale * least)
  triangle(middle_a, in_a, middle_b, radius_a, radius_b)
  triangle(in_a, in_b, middle_b, width, radius_b)
  triangle(middle_b, in_a, middle_a, width + radius_b, radius_a)
}

// Nothing that's cut away is under the distance from any point of a bend or a side of the outline.
pub proof fn true_edge_keeps_clear(
  cut: Cut,
  rect: Rect,
  distance: Int,
  scale: Int,
  in_cut: Point,
  middle: Point,
  in_rect: Point,
) {
  require scale > 0, distance >= 0, keeps_clear(cut, rect, distance)
  require cut.cuts_away(in_cut, middle, scale)
  require 2 * scale * rect.x.low <= in_rect.x <= 2 * scale * rect.x.high
  require 2 * scale * rect.y.low <= in_rect.y <= 2 * scale * rect.y.high
  claim squared_distance(in_cut, in_rect) >= (2 * scale * distance) * (2 * scale * distance)

  nearest = Point {
    x: cut.center.x.clamp(rect.x.low, rect.x.high),
    y: cut.center.y.clamp(rect.y.low, rect.y.high),
  }

  prove rect.holds(nearest)
  x = doubled_gap(cut.center.x, nearest.x, cut.width - cut.diameter)
  y = doubled_gap(cut.center.y, nearest.y, cut.height - cut.diameter)
  (dx, dy) = (middle.x - in_rect.x, middle.y - in_rect.y)
  scales_up(x, y, dx, dy, cut.diameter + 2 * distance, scale)
  triangle(in_rect, in_cut, middle, 2 * scale * distance, cut.diameter * scale)
}

// Wherever the beam is on an opening's path, it burns nothing outside the opening that was ordered.
pub proof fn beam_stays_in_opening(
  cut: Cut,
  kerf: Int,
  scale: Int,
  on_path: Point,
  middle: Point,
  burned: Point,
) {
  require scale > 0, kerf >= 0, cut.is_wider_than(kerf)
  require beam.path_within(cut, kerf).cuts_away(on_path, middle, scale)
  require squared_distance(burned, on_path) <= (kerf * scale) * (kerf * scale)
  claim any other: Point { cut.cuts_away(burned, other, scale) }

  if cut.diameter >= kerf {
    triangle(burned, on_path, middle, kerf * scale, (cut.diameter - kerf) * scale)
  } else {
    // The path's corners are square, and the ordered core reaches this far past it.
    slack = (kerf - cut.diameter) * scale
    prove on_path == middle
    nearest = Point {
      x: burned.x.clamp(middle.x - slack, middle.x + slack),
      y: burned.y.clamp(middle.y - slack, middle.y + slack),
    }

    shrinks(
      burned.x - middle.x,
      burned.y - middle.y,
      burned.x - nearest.x,
      burned.y - nearest.y,
      cut.diameter * scale,
      slack,
    )
  }
}

// Taking the slack off both x and y takes at least that much off the distance.
proof fn shrinks(x: Int, y: Int, dx: Int, dy: Int, radius: Int, slack: Int) {
  require radius >= 0, slack >= 0, x * x + y * y <= (radius + slack) * (radius + slack)
  require dx.abs() == max(x.abs() - slack, 0), dy.abs() == max(y.abs() - slack, 0)
  claim dx * dx + dy * dy <= radius * radius

  (a, b) = (dx.abs(), dy.abs())
  prove x.abs() <= radius + slack
  prove y.abs() <= radius + slack
  prove dx * dx + dy * dy == a * a + b * b
  if a + b <= radius {
    prove a * a + b * b <= radius * radius
  } else {
    prove a > 0 and b > 0
    prove x * x + y * y == (a + slack) * (a + slack) + (b + slack) * (b + slack)
    prove (a + b) * slack >= radius * slack
  }
}

// What holds of (x, y) and a reach holds of anything longer, in finer units.
proof fn scales_up(x: Int, y: Int, dx: Int, dy: Int, reach: Int, scale: Int) {
  require scale > 0, x >= 0, y >= 0, x * scale <= dx.abs(), y * scale <= dy.abs()
  claim if x * x + y * y >= reach * reach { dx * dx + dy * dy >= (reach * scale) * (reach * scale) }
  claim if x * x + y * y > reach * reach { dx * dx + dy * dy > (reach * scale) * (reach * scale) }

  prove (x * scale) * (x * scale) <= dx * dx
  prove (y * scale) * (y * scale) <= dy * dy
}

// The way from a to c is no longer than the way through b.
proof fn triangle(a: Point, b: Point, c: Point, first: Int, second: Int) {
  require first >= 0, second >= 0
  claim if squared_distance(a, b) <= first * first and squared_distance(b, c) <= second * second {
    squared_distance(a, c) <= (first + second) * (first + second)
  }

  claim if squared_distance(a, b) < first * first and squared_distance(b, c) <= second * second {
    squared_distance(a, c) < (first + second) * (first + second)
  }

  if squared_distance(a, b) <= first * first and squared_distance(b, c) <= second * second {
    dot_product_is_bounded(a.x - b.x, a.y - b.y, b.x - c.x, b.y - c.y, first, second)
  }
}

proof fn dot_product_is_bounded(ux: Int, uy: Int, vx: Int, vy: Int, u: Int, v: Int) {
  require u >= 0, v >= 0, ux * ux + uy * uy <= u * u, vx * vx + vy * vy <= v * v
  claim ux * vx + uy * vy <= u * v

  (dot, cross) = (ux * vx + uy * vy, ux * vy - uy * vx)
  prove dot * dot + cross * cross == (ux * ux + uy * uy) * (vx * vx + vy * vy)
  prove (ux * ux + uy * uy) * (vx * vx + vy * vy) <= (u * u) * (v * v)
  prove dot * dot <= (u * v) * (u * v)
}
