// Reads the bend numbers from a bending sheet's sketch, with nothing to go on but the page's text.
// Lengths here are in ten-thousandths of a millimeter.
import html { Tag }

fn figure(text: Str) -> Int {
  (whole, some(fraction)) = text.cut('.') else panic("{text} has decimals")
  expect fraction.size <= 4
  "{whole}{fraction.pad_end(4, '0')}".to_int() else panic("{text} is a number")
}

fn length(tag: Tag, name: Str) -> Int { figure(tag.get(name) else panic("{tag.name} has {name}")) }

fn tags_of(page: Str) -> List<Tag> {
  html.tokens(page).filter_map(token => if token is :start(tag) { tag } else { none })
}

data Spot { x: Int, y: Int }

fn spot(tag: Tag, x: Str, y: Str) -> Spot { Spot { x: length(tag, x), y: length(tag, y) } }

fn Spot.is_within(self, distance: Int, other: Spot) -> Bool {
  (x, y) = (i128(@x - other.x), i128(@y - other.y))
  x * x + y * y < i128(distance) * distance
}

data Disc { center: Spot, radius: Int, color: Text }

// A hole is a circle too, but has no color of its own.
fn discs(page: Str) -> List<Disc> {
  tags_of(page).filter(tag => tag.name == "circle").filter_map(tag => {
    color = try tag.get("fill")
    Disc { center: spot(tag, "cx", "cy"), radius: length(tag, "r"), color }
  })
}

// Each pair of numbers whose discs overlap.
fn overlaps(page: Str) -> List<(Int, Int)> {
  drawn = discs(page)
  var pairs = List<(Int, Int)>()
  for j, disc in drawn {
    for i, other in drawn[..j] {
      if disc.center.is_within(disc.radius + other.radius, other.center) {
        pairs.push((i + 1, j + 1))
      }
    }
  }

  pairs
}

data Stroke { from: Spot, to: Spot, color: Text }

// The bend lines are dashed, and the leaders aren't.
fn strokes(tags: [Tag], is_dashed: Bool) -> List<Stroke> {
  tags
    .filter(tag => tag.name == "line" and (tag.get("stroke-dasharray") is not none) == is_dashed)
    .map(tag => {
      color = tag.get("stroke") else panic("a line has a color")
      Stroke { from: spot(tag, "x1", "y1"), to: spot(tag, "x2", "y2"), color }
    })
}

fn Stroke.distance_to(self, point: Spot) -> F64 {
  (dx, dy) = (F64(@to.x - @from.x), F64(@to.y - @from.y))
  (x, y) = (F64(point.x - @from.x), F64(point.y - @from.y))
  share = ((x * dx + y * dy) / (dx * dx + dy * dy)).clamp(0.0, 1.0)
  ((x - share * dx).powi(2) + (y - share * dy).powi(2)).sqrt().round()
}

// A digit is at most 0.6 of the font's size across, and 0.73 of it high.
fn expect_digits_are_on_disc(digits: Int, baseline: Spot, font: Int, disc: Disc) {
  half_width = digits * font * 3 / 10
  for x in [baseline.x - half_width, baseline.x + half_width] {
    for y in [baseline.y - font * 73 / 100, baseline.y] {
      expect Spot { x, y }.is_within(disc.radius, disc.center)
    }
  }

  expect font * max(digits, 2) > disc.radius
}

// Every number can be seen whole, and tied to its own bend line. Returns how many have a leader.
pub fn expect_numbers(page: Str) -> Int {
  (tags, drawn) = (tags_of(page), discs(page))
  (lines, leaders) = (strokes(tags, is_dashed: true), strokes(tags, is_dashed: false))
  texts = tags.filter(tag => tag.name == "text")
  expect drawn.size == lines.size and texts.size == lines.size
  expect overlaps(page) == []

  svg = tags.first_where(tag => tag.name == "svg") else panic("there's a sketch")
  view = svg.get("viewbox") else panic("it has a view box")
  [left, top, width, height] = view.words().map(figure) else panic("that has four figures")
  numbers = page.split_text("</text>").map(before => before.cut_last('>').1 else "")
  var with_leader = 0
  for i, disc in drawn {
    (center, radius) = (disc.center, disc.radius)
    expect numbers[i] == "{i + 1}" and disc.color == lines[i].color
    expect left + radius <= center.x <= left + width - radius
    expect top + radius <= center.y <= top + height - radius
    expect_digits_are_on_disc(
      numbers[i].size,
      spot(texts[i], "x", "y"),
      length(svg, "font-size"),
      disc,
    )
    if lines[i].distance_to(center) == 0.0 { continue }

    // A leader that went under another number would seem to be that one's.
    [leader] = leaders.filter(leader => leader.to == center) else panic("{i + 1} has a leader")
    expect lines[i].distance_to(leader.from) == 0.0 and leader.color == disc.color
    expect drawn.filter(other => leader.distance_to(other.center) < F64(other.radius)) == [disc]
    expect lines.all(line => line.distance_to(center) >= F64(radius / 2))
    with_leader += 1
  }

  expect leaders.size == with_leader
  with_leader
}
