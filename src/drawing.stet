// Draws a flat pattern as SVG, at one unit to the millimeter.
import markup
import ./beam
import ./geometry { Point, Rect }
import ./length { mm }
import ./openings { Cut }
import ./pattern { Pattern }

// Room around the beam's path, so that a viewer doesn't clip its outermost lines.
const margin = 100

// Where a point of the sheet is drawn. SVG's y runs down from the top, so it's turned over, or the
// drawing would be a mirror image of the part.
pub fn to_svg(point: Point, bounds: Rect) -> Point {
  Point { x: point.x - bounds.x.low, y: bounds.y.high - point.y }
}

// The outline as a path's data, starting at its first corner and closed by Z. It allows for this
// kerf, so with 0 it's the metal's own edge.
pub fn outline_path(pattern: Pattern, kerf: Int) -> Text {
  bounds = pattern.outline.bounds().scaled(2)
  corners = beam.path_around(pattern.outline, kerf).map(corner => {
    point = to_svg(corner, bounds)
    "{short_half(point.x)},{short_half(point.y)}"
  })

  "M{corners.join(" L")} Z"
}

// One closed shape for each opening, allowing for this kerf.
pub fn opening_shapes(pattern: Pattern, kerf: Int) -> List<Html> {
  bounds = pattern.outline.bounds()
  pattern.cuts.map(cut => opening_shape(beam.path_within(cut, kerf), to_svg(cut.center, bounds)))
}

fn opening_shape(cut: Cut, center: Point) -> Html {
  if cut.width == cut.diameter and cut.height == cut.diameter {
    return """
      <circle cx="{mm(center.x)}" cy="{mm(center.y)}" r="{half(cut.diameter)}"/>

      """
  }

  """
    <path d="{rounded_path(cut, center)}"/>

    """
}

// Goes clockwise from the left end of the top side, with a line and then a quarter circle for each
// corner. Any that would have no length is left out. Positions here are doubled.
fn rounded_path(cut: Cut, center: Point) -> Text {
  (left, right) = (2 * center.x - cut.width, 2 * center.x + cut.width)
  (top, bottom) = (2 * center.y - cut.height, 2 * center.y + cut.height)
  (inset, radius) = (cut.diameter, half(cut.diameter))
  arcs = [
    ((right - inset, top), (right, top + inset)),
    ((right, bottom - inset), (right - inset, bottom)),
    ((left + inset, bottom), (left, bottom - inset)),
    ((left, top + inset), (left + inset, top)),
  ]

  var at = (left + inset, top)
  var path = "M{half(at.0)},{half(at.1)}"
  for (start, end) in arcs {
    if start != at { path.add(" L{half(start.0)},{half(start.1)}") }
    if end != start {
      path.add(" A{radius},{radius} 0 0 1 {half(end.0)},{half(end.1)}")
    }

    at = end
  }

  "{path} Z"
}

// Half of an odd length needs a third decimal place.
type Thousandths = Decimal(3)

fn half(hundredths: Int) -> Thousandths { Thousandths.units(5 * hundredths) }

// The same, with only two places if that's exact.
fn short_half(hundredths: Int) -> Text {
  if hundredths % 2 == 0 { "{mm(hundredths / 2)}" } else { "{half(hundredths)}" }
}

// The file for the laser, which has nothing in it that shouldn't be cut. The openings come first,
// while the blank is still held by the sheet.
pub fn cutting_svg(title: Str, pattern: Pattern) -> Text {
  (bounds, kerf) = (pattern.outline.bounds(), pattern.sheet.kerf)
  start = short_half(-(kerf + 2 * margin))
  width = mm(bounds.x.length() + kerf + 2 * margin)
  height = mm(bounds.y.length() + kerf + 2 * margin)
  svg: Html = """
    <svg xmlns="http://www.w3.org/2000/svg" width="{width}mm" height="{height}mm" viewBox="{start} {start} {width} {height}">
    <title>{title}</title>
    <g fill="none" stroke="black" stroke-width="0.1">
    {opening_shapes(pattern, kerf)}<path d="{outline_path(pattern, kerf)}"/>
    </g>
    </svg>

    """
  svg.xml()
}
