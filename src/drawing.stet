// Draws a flat pattern as SVG, at one unit to the millimeter.
import markup
import ./geometry { Point, Rect }
import ./length { mm }
import ./pattern { Pattern }

// Room around the blank, so that a viewer doesn't clip its outermost lines.
const margin = 100

// Where a point of the sheet is drawn. SVG's y runs down from the top, so it's turned over, or the
// drawing would be a mirror image of the part.
pub fn to_svg(point: Point, bounds: Rect) -> Point {
  Point { x: point.x - bounds.x.low, y: bounds.y.high - point.y }
}

// The outline as a path's data, starting at its first corner and closed by Z.
pub fn outline_path(pattern: Pattern) -> Text {
  bounds = pattern.outline.bounds()
  corners = pattern.outline.corners.map(corner => {
    point = to_svg(corner, bounds)
    "{mm(point.x)},{mm(point.y)}"
  })

  "M{corners.join(" L")} Z"
}

pub fn hole_circles(pattern: Pattern) -> List<Html> {
  bounds = pattern.outline.bounds()
  var circles = List<Html>()
  for circle in pattern.cuts {
    center = to_svg(circle.center, bounds)
    radius = Thousandths.units(5 * circle.diameter)
    circles.push("""
      <circle cx="{mm(center.x)}" cy="{mm(center.y)}" r="{radius}"/>

      """)
  }

  circles
}

// Half of an odd diameter needs a third decimal place.
type Thousandths = Decimal(3)

// The file for the laser, which has nothing in it that shouldn't be cut. The holes come first,
// while the blank is still held by the sheet.
pub fn cutting_svg(title: Str, pattern: Pattern) -> Text {
  bounds = pattern.outline.bounds()
  width = mm(bounds.x.length() + 2 * margin)
  height = mm(bounds.y.length() + 2 * margin)
  svg: Html = """
    <svg xmlns="http://www.w3.org/2000/svg" width="{width}mm" height="{height}mm" viewBox="{mm(-margin)} {mm(-margin)} {width} {height}">
    <title>{title}</title>
    <g fill="none" stroke="black" stroke-width="0.1">
    {hole_circles(pattern)}<path d="{outline_path(pattern)}"/>
    </g>
    </svg>

    """
  svg.xml()
}
