// Draws the bending sheet's picture of the blank, with its bends numbered.
import markup
import ./bends { Bend }
import ./drawing
import ./geometry { Rect }
import ./labels { Labeling, fineness }
import ./length { mm }
import ./pattern { Pattern }

// The picture is scaled to fit the page, so what's drawn on it is sized in units that grow with the
// blank. A unit is the width of a line, and the blank's longer side has at most this many.
const units_across = 500

// The radius of a number's disc, before any shrinking.
const disc_units = 8

// The margin has room for a disc at the very edge of the blank, and half as much again.
const margin_units = disc_units * 3 / 2

// A bend line is dashed if the bend goes up, and dotted if it goes down.
const dash_units = 6
const dot_units = 1
const space_units = 2

// A digit is about 8 high in a font whose size is 11.
const digit_height = 8
const font_height = 11

pub fn svg(pattern: Pattern, all_bends: [Bend]) -> Html {
  bounds = pattern.outline.bounds()
  unit = max(bounds.x.length(), bounds.y.length()).ceil_div(units_across)
  margin = margin_units * unit
  picture = bounds.grown(margin)

  lines = all_bends.map(bend => bend_line(bend, bounds, unit))
  labeling = labels.arrange(all_bends.map(bend => bend.line), picture, disc_units * unit * fineness)
  """
    <svg viewBox="{mm(-margin)} {mm(-margin)} {mm(picture.x.length())} {mm(picture.y.length())}" stroke-width="{mm(unit)}" font-size="{fine_mm(font_size(labeling))}" text-anchor="middle">
    <path d="{drawing.outline_path(pattern, kerf: 0)}" fill="#e8eaed" stroke="black"/>
    <g fill="white" stroke="black">
    {drawing.opening_shapes(pattern, kerf: 0)}</g>
    {lines}{numbers(all_bends, labeling, bounds.scaled(fineness))}</svg>
    """
}

fn bend_line(bend: Bend, bounds: Rect, unit: Int) -> Html {
  corners = bend.line.corners()
  start = drawing.to_svg(corners[0], bounds)
  end = drawing.to_svg(corners[2], bounds)
  mark_units = if bend.hinge.direction == :up { dash_units } else { dot_units }
  """
    <line x1="{mm(start.x)}" y1="{mm(start.y)}" x2="{mm(end.x)}" y2="{mm(end.y)}" stroke="{color_of(bend)}" stroke-dasharray="{mm(mark_units * unit)} {mm(space_units * unit)}"/>

    """
}

fn color_of(bend: Bend) -> Str {
  if bend.hinge.direction == :up { "#0b57d0" } else { "#c5221f" }
}

// Digits are half as high as their disc, which leaves room for two. From 100 bends on they're a
// third as high, and so on.
fn font_size(labeling: Labeling) -> Int {
  digits = max("{labeling.labels.size}".size, 2)
  diameter = 2 * labeling.radius
  diameter * font_height / (digits * digit_height)
}

// A disc is solid, so that it isn't mistaken for a hole.
fn numbers(all_bends: [Bend], labeling: Labeling, fine_bounds: Rect) -> List<Html> {
  radius = labeling.radius
  leader_width = radius / disc_units  // This is a unit, until the discs shrink.
  half_digit = font_size(labeling) * digit_height / font_height / 2

  var shapes = List<Html>()
  for index, label in labeling.labels {
    color = color_of(all_bends[index])
    anchor = drawing.to_svg(label.anchor, fine_bounds)
    center = drawing.to_svg(label.center, fine_bounds)
    (x, y) = (fine_mm(center.x), fine_mm(center.y))
    if label.has_leader() {
      shapes.push("""
        <line x1="{fine_mm(anchor.x)}" y1="{fine_mm(anchor.y)}" x2="{x}" y2="{y}" stroke="{color}" stroke-width="{fine_mm(leader_width)}"/>

        """)
    }

    shapes.push("""
      <circle cx="{x}" cy="{y}" r="{fine_mm(radius)}" fill="{color}"/><text x="{x}" y="{fine_mm(center.y + half_digit)}" fill="white">{index + 1}</text>

      """)
  }

  shapes
}

type TenThousandths = Decimal(4)

// One of a label's lengths in millimeters, with only two decimal places if that's exact.
fn fine_mm(length: Int) -> Text {
  if length % fineness == 0 { "{mm(length / fineness)}" } else { "{TenThousandths.units(length)}" }
}
