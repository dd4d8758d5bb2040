// Reads the bend numbers from a bending sheet's sketch, with nothing to go on but the page's text.
// Lengths here are in ten-thousandths of a millimeter.
import html { Tag }
import ./page_reader { Spot, Unit, attribute, figure, spot, tags_of }

const fine = Unit.ten_thousandths

fn are_within(distance: Int, a: Spot, b: Spot) -> Bool {
  (x, y) = (i128(a.0 - b.0), i128(a.1 - b.1))
  x * x + y * y < i128(distance) * distance
}

data Disc { center: Spot, radius: Int, color: Text }

// A hole is a circle too, but has no color of its own.
fn discs(page: Str) -> List<Disc> {
  tags_of(page).filter(tag => tag.name == "circle").filter_map(tag => {
    color = try tag.get("fill")
    Disc { center: spot(tag, "cx", "cy", fine), radius: figure(attribute(tag, "r"), fine), color }
  })
}

// Each pair of numbers whose discs overlap.
fn overlaps(page: Str) -> List<(Int, Int)> {
  drawn = discs(page)
  var pairs = List<(Int, Int)>()
  for j, disc in drawn {
    for i, other in drawn[..j] {
      if are_within(disc.radius + other.radius, disc.center, other.center) {
        pairs.push((i + 1, j + 1))
      }
    }
  }

  pairs
}

data Stroke { from: Spot, to: Spot, color: Text }

// The bend lines are dashed, and the leaders aren't.
fn strokes(tags: [Tag], is_dashed: Bool) -> List<Stroke> {
  tags
    .filter(tag => tag.name == "line" and (tag.get("stroke-dasharray") is not none) == is_dashed)
    .map(tag => {
      color = attribute(tag, "stroke")
      Stroke { from: spot(tag, "x1", "y1", fine), to: spot(tag, "x2", "y2", fine), color }
    })
}

fn Stroke.distance_to(self, point: Spot) -> F64 {
  (dx, dy) = (F64(@to.0 - @from.0), F64(@to.1 - @from.1))
  (x, y) = (F64(point.0 - @from.0), F64(point.1 - @from.1))
  share = ((x * dx + y * dy) / (dx * dx + dy * dy)).clamp(0.0, 1.0)
  ((x - share * dx).powi(2) + (y - share * dy).powi(2)).sqrt().round()
}

// A digit is at most 0.6 of the font's size across, and 0.73 of it high.
fn expect_digits_are_on_disc(digits: Int, baseline: Spot, font: Int, disc: Disc) {
  half_width = digits * font * 3 / 10
  for x in [baseline.0 - half_width, baseline.0 + half_width] {
    for y in [baseline.1 - font * 73 / 100, baseline.1] {
      expect are_within(disc.radius, (x, y), disc.center)
    }
  }

  expect font * max(digits, 2) > disc.radius
}

// Every number can be seen whole, and tied to its own bend line. Returns how many have a leader.
pub fn expect_numbers(page: Str) -> Int {
  (tags, drawn) = (tags_of(page), discs(page))
  (lines, leaders) = (strokes(tags, is_dashed: true), strokes(tags, is_dashed: false))
  texts = tags.filter(tag => tag.name == "text")
  expect drawn.size == lines.size and texts.size == lines.size
  expect overlaps(page) == []

  svg = tags.first_where(tag => tag.name == "svg") else panic("there's a sketch")
  view = attribute(svg, "viewbox").words().map(word => figure(word, fine))
  [left, top, width, height] = view else panic("a view box has four figures")
  numbers = page.split_text("</text>").map(before => before.cut_last('>').1 else "")
  var with_leader = 0
  for i, disc in drawn {
    (center, radius) = (disc.center, disc.radius)
    expect numbers[i] == "{i + 1}" and disc.color == lines[i].color
    expect left + radius <= center.0 <= left + width - radius
    expect top + radius <= center.1 <= top + height - radius
    expect_digits_are_on_disc(
      numbers[i].size,
      spot(texts[i], "x", "y", fine),
      figure(attribute(svg, "font-size"), fine),
      disc,
    )
    if lines[i].distance_to(center) == 0.0 { continue }

    // A leader that went under another number would seem to be that one's.
    [leader] = leaders.filter(leader => leader.to == center) else panic("{i + 1} has a leader")
    expect lines[i].distance_to(leader.from) == 0.0 and leader.color == disc.color
    expect drawn.filter(other => leader.distance_to(other.center) < F64(other.radius)) == [disc]
    expect lines.all(line => line.distance_to(center) >= F64(radius / 2))
    with_leader += 1
  }

  expect leaders.size == with_leader
  with_leader
}
