// Reads the bend numbers from a bending sheet's sketch, with nothing to go on but the page's text.
// Lengths here are in ten-thousandths of a millimeter.
import html { Tag }

fn figure(text: Str) -> Int {
  (whole, some(fraction)) = text.cut('.') else panic("{text} has decimals")
  expect fraction.size <= 4
  "{whole}{fraction.pad_end(4, '0')}".to_int() else panic("{text} is a number")
}

fn length(tag: Tag, name: Str) -> Int { figure(tag.get(name) else panic("{tag.name} has {name}")) }

fn tags_of(page: Str) -> List<Tag> {
  html.tokens(page).filter_map(token => if token is :start(tag) { tag } else { none })
}

pub data Spot { x: Int, y: Int }

fn spot(tag: Tag, x: Str, y: Str) -> Spot { Spot { x: length(tag, x), y: length(tag, y) } }

fn Spot.is_within(self, distance: Int, other: Spot) -> Bool {
  (x, y) = (i128(@x - other.x), i128(@y - other.y))
  x * x + y * y < i128(distance) * distance
}

pub data Disc { center: Spot, radius: Int, color: Text }

// A hole is a circle too, but has no color of its own.
pub fn discs(page: Str) -> List<Disc> {
  tags_of(page).filter(tag => tag.name == "circle").filter_map(tag => {
    color = try tag.get("fill")
    Disc { center: spot(tag, "cx", "cy"), radius: length(tag, "r"), color }
  })
}

// Each pair of numbers whose discs overlap.
pub fn overlaps(page: Str) -> List<(Int, Int)> {
  drawn = discs(page)
  var pairs = List<(Int, Int)>()
  for j, disc in drawn {
    for i, other in drawn[..j] {
      if disc.center.is_within(disc.radius + other.radius, other.center) { pairs.push((i + 1, j + 1)) }
    }
  }

  pairs
}
