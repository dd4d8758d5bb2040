// Finds room on the bending sheet's sketch for each bend's number. Bend lines and the picture are
// in hundredths, but labels are `fineness` times finer, so that they can always shrink until they
// fit.
import ./boxes
import ./geometry { Point, Rect, square }

pub const fineness = 100

// A number's disc, and the point of its bend line that it stands for. If that isn't its center, a
// leader joins the two.
pub data Label { anchor: Point, center: Point }

pub fn Label.has_leader(self) -> Bool { @anchor != @center }

// There's a label for each bend line, and their discs all have this radius.
pub data Labeling { radius: Int, labels: List<Label> }

// Whether all that's within the distance of the point is in the rectangle.
spec fn is_inside(point: Point, distance: Int, rect: Rect) -> Bool {
  fineness * rect.x.low + distance <= point.x <= fineness * rect.x.high - distance
    and fineness * rect.y.low + distance <= point.y <= fineness * rect.y.high - distance
}

spec fn are_apart(a: Point, b: Point, distance: Int) -> Bool {
  (a.x - b.x) * (a.x - b.x) + (a.y - b.y) * (a.y - b.y) > distance * distance
}

// Each label belongs to its own line, is wholly in the picture, and doesn't touch another.
spec fn can_be_read(labels: [Label], radius: Int, lines: [Rect], picture: Rect) -> Bool {
  labels.size == lines.size and every j, label in labels {
    is_inside(label.anchor, 0, lines[j])
      and is_inside(label.center, radius, picture)
      and every i in 0..j { are_apart(labels[i].center, label.center, 2 * radius) }
  }
}

// The discs shrink from their full radius only if there's no room. No two bend lines touch, so
// there's room at the latest when a disc is under a hundredth across.
pub fn arrange(lines: [Rect], picture: Rect, full_radius: Int) -> Labeling {
  claim 0 < result.radius <= full_radius
  claim can_be_read(result.labels, result.radius, lines, picture)

  var radius = full_radius
  while radius > 0 {
    if place_all(lines, picture, radius) is some(labels) { return Labeling { radius, labels } }
    radius = radius * 4 / 5
  }

  panic("bend lines that don't touch have room for labels")
}

fn place_all(lines: [Rect], picture: Rect, radius: Int) -> List<Label>? {
  claim if result is some(labels) { can_be_read(labels, radius, lines, picture) }

  // Neighboring bends are often parallel and close, so their labels are staggered.
  homes = List.filled_by(lines.size, index => point_along(lines[index], 3 + index % 3))
  scene = Scene { lines, homes, picture, radius }
  var labels = List<Label>()
  for index in 0..lines.size {
    invariant can_be_read(labels, radius, lines[..index], picture)

    labels.push(try scene.best_label(index, labels))
  }

  labels
}

// What labels of this radius are placed among. A line's home is where its label would rather be.
data Scene { lines: [Rect], homes: [Point], picture: Rect, radius: Int }

// The first of a line's choices that has room, once the lines before it have these labels.
fn Scene.best_label(self, index: Size, placed: [Label]) -> Label? {
  home = @homes[index]
  nearby = placed.filter(other => not is_beyond(other.center, home, 2 * longest_step * @radius))
  for label in choices(@lines[index], home, @radius) {
    if not is_in_picture(label.center, @radius, @picture) { continue }

    // Among thousands of labels, it's much quicker to let the nearby ones rule a choice out first.
    if not label.is_clear_of_all(nearby, @radius) { continue }

    // The homes of the labels still to come stay uncovered, so that a leader can start there.
    if label.covers_any(@homes[index + 1..], @radius) { continue }
    if not label.is_clear_of_all(placed, @radius) { continue }
    if label.has_leader() and label.seems_to_be_on_any(@lines, @radius) { continue }

    return label
  }

  none
}

fn point_along(line: Rect, eighths: Int) -> Point {
  Point {
    x: fineness * (line.x.low + line.x.length() * eighths / 8),
    y: fineness * (line.y.low + line.y.length() * eighths / 8),
  }
}

// Where a leader may go, in radii, with the shortest first. They all slant, so that none is
// mistaken for a bend or an edge.
const leaders: List<Point> = slanting_steps(longest_step)
const longest_step = 5

fn slanting_steps(longest: Int) -> List<Point> {
  var steps = List<Point>()
  for x in -longest..=longest {
    for y in -longest..=longest {
      if (x * y).abs() > 1 { steps.push(Point { x, y }) }
    }
  }

  steps.sorted_by(step => step.x * step.x + step.y * step.y)
}

// The best first: at home, elsewhere on the line, and then at the end of a leader.
fn choices(line: Rect, home: Point, radius: Int) -> List<Label> {
  var spots: List<Point> = [home]
  for eighths in [4, 3, 5, 2, 6, 1, 7] { spots.push(point_along(line, eighths)) }

  spots.map(spot => Label { anchor: spot, center: spot }) + leaders.map(step => {
    Label {
      anchor: home,
      center: Point { x: home.x + radius * step.x, y: home.y + radius * step.y },
    }
  })
}

fn is_in_picture(center: Point, radius: Int, picture: Rect) -> Bool {
  [(center.x, picture.x), (center.y, picture.y)].all(((at, span)) => {
    min(at - fineness * span.low, fineness * span.high - at) >= radius
  })
}

fn Label.covers_any(self, points: [Point], radius: Int) -> Bool {
  points.any(point => not is_beyond(point, @center, radius))
}

// A reader takes a number to belong to a line that runs under the middle half of its disc, whatever
// its leader says.
fn Label.seems_to_be_on_any(self, lines: [Rect], radius: Int) -> Bool {
  middle = Rect.between(@center, @center)
  lines.any(line => boxes.is_near(middle, line.scaled(fineness), radius / 2))
}

fn is_beyond(a: Point, b: Point, distance: Int) -> Bool {
  claim result == are_apart(a, b, distance)

  square(a.x - b.x) + square(a.y - b.y) > square(distance)
}

fn Label.is_clear_of_all(self, others: [Label], radius: Int) -> Bool {
  others.all(other => @is_clear_of(other, radius))
}

// A leader that went under another disc would seem to be that one's.
fn Label.is_clear_of(self, other: Label, radius: Int) -> Bool {
  claim if result { are_apart(other.center, @center, 2 * radius) }

  is_beyond(other.center, @center, 2 * radius)
    and not @leads_under(other.center, radius)
    and not other.leads_under(@center, radius)
}

// Whether the leader goes under a disc that's clear of its own.
fn Label.leads_under(self, disc: Point, radius: Int) -> Bool {
  // A leader is one of `leaders` times the radius, or nothing, so these divisions are exact.
  // Working with that small step keeps the products below from overflowing.
  step = Point { x: (@center.x - @anchor.x) / radius, y: (@center.y - @anchor.y) / radius }
  (x, y) = (disc.x - @anchor.x, disc.y - @anchor.y)

  // How far the disc is along the leader and to one side of it, each times the step's length.
  (along, across) = (x * step.x + y * step.y, x * step.y - y * step.x)
  step_squared = step.x * step.x + step.y * step.y
  if along <= 0 { return not is_beyond(@anchor, disc, radius) }

  along < radius * step_squared and square(across) <= square(radius) * step_squared
}
