// The page that goes to the press brake with each size.
import markup
import ./bends { Bend }
import ./drawing
import ./geometry { Point, Rect }
import ./labels { Labeling, fineness }
import ./length { mm }
import ./part { Form }
import ./pattern { Pattern }

const style: Html = embed "style.html"

pub fn page(title: Str, quantity: Int, pattern: Pattern) -> Text {
  sheet = pattern.sheet
  bounds = pattern.outline.bounds()
  all_bends = bends.in_order(pattern)
  html: Html = """
    <!doctype html>
    <html lang="en">
    <meta charset="utf-8">
    <title>{title}: bending sheet</title>
    {style}<h1>{title}</h1>
    <p><b>Make {quantity}</b> from {sheet.material}, {mm(sheet.thickness)} thick. All lengths are in mm.<br>
    The blank is {mm(bounds.x.length())} by {mm(bounds.y.length())}.<br>
    Every bend is 90°, with an inside radius of {mm(sheet.radius)} and a correction of {mm(sheet.correction)}.{kerf_note(sheet.kerf)}</p>
    {sketch(pattern, all_bends)}
    <p>The blank is shown as it's cut. Up (blue, dashed) is toward you, and down (red, dotted) is away.</p>
    <h2>Bends, outermost first</h2>
    <p>This sequence is a guide, and isn't checked for collisions.</p>{lip_note(all_bends)}
    <table>
    <tr><th>No.</th><th class="word">Flap</th><th class="word">On</th><th class="word">Way</th><th>Length</th><th>Tip to line</th><th>Line on the blank</th></tr>
    {bend_rows(pattern, all_bends)}</table>
    <h2>Dimensions</h2>
    <p>Flat lengths are measured to the bend lines, and finished ones to the outside of the bends.</p>
    <table>
    <tr><th class="word">Face</th><th class="word">Dimension</th><th>Flat</th><th>+ Correction</th><th>= Finished</th></tr>
    {dimension_rows(pattern)}</table>
    {opening_table(pattern)}</html>

    """
  html.into_text()
}

fn kerf_note(kerf: Int) -> Html {
  if kerf == 0 { return "" }

  "<br>\nThe cutting file already allows for a kerf of {mm(kerf)}."
}

// A lip is a flap on another's tip. The base's back edge isn't a tip.
fn lip_note(all_bends: [Bend]) -> Html {
  if not all_bends.any(bend => bend.hinge.parent > 0 and bend.hinge.edge == :back) { return "" }

  "\n<p>Tip to line is measured once any lip on that flap is bent, from the outside of the lip.</p>"
}

fn bend_rows(pattern: Pattern, all_bends: [Bend]) -> List<Html> {
  bounds = pattern.outline.bounds()
  var rows = List<Html>()
  for index, bend in all_bends {
    flap = pattern.faces[bend.flap].name
    parent = pattern.faces[bend.hinge.parent].name
    rows.push("""
      <tr><td>{index + 1}</td><td class="word">{flap}</td><td class="word">{parent}</td><td class="word">{bend.hinge.direction.name}</td><td>{mm(bend.length)}</td><td>{mm(bend.gauge)}</td><td>{line_position(bend.line, bounds)}</td></tr>

      """)
  }

  rows
}

fn line_position(line: Rect, bounds: Rect) -> Text {
  if line.x.length() == 0 {
    "{mm(line.x.low - bounds.x.low)} from the left"
  } else {
    "{mm(line.y.low - bounds.y.low)} from the bottom"
  }
}

fn dimension_rows(pattern: Pattern) -> List<Html> {
  var rows = List<Html>()
  for index, face in pattern.faces {
    for is_y in [false, true] {
      row = bends.dimension(pattern.faces, index, is_y, pattern.sheet)
      rows.push("""
        <tr><td class="word">{face.name}</td><td class="word">{row.name}</td><td>{mm(row.flat)}</td><td>{mm(row.correction)}</td><td>{mm(row.ordered)}</td></tr>

        """)
    }
  }

  rows
}

// A row for each of the order's lines that makes openings. It's left out if there are none.
fn opening_table(pattern: Pattern) -> Html {
  if pattern.ordered.is_empty() { return "" }

  var rows = List<Html>()
  for openings in pattern.ordered.chunks_by(opening => opening.line) {
    (first, last) = (openings[0], openings[openings.size - 1])
    rows.push("""
      <tr><td class="word">{pattern.faces[first.face].name}</td><td class="word">{first.form.kind()}</td><td class="word">{dimensions_of(first.form)}</td><td>{openings.size}</td><td>{position(first.center)}</td><td>{position(last.center)}</td></tr>

      """)
  }

  """
    <h2>Openings</h2>
    <p>These are as ordered, on each face: the width along its x, by the height along its y. Centers are measured to the outside of the bends.</p>
    <table>
    <tr><th class="word">Face</th><th class="word">Kind</th><th class="word">Dimensions</th><th>How many</th><th>First center</th><th>Last center</th></tr>
    {rows}</table>

    """
}

fn dimensions_of(form: Form) -> Text {
  match form {
    :hole(diameter) => "diameter {mm(diameter)}"
    :slot(width, height) | :cutout(width, height, 0) => "{mm(width)} by {mm(height)}"
    :cutout(width, height, radius) => "{mm(width)} by {mm(height)}, radius {mm(radius)}"
  }
}

fn position(center: Point) -> Text { "x={mm(center.x)} y={mm(center.y)}" }

// The blank with its bends numbered. It's scaled to fit the page, so lines and labels are sized in
// units that grow with the blank.
fn sketch(pattern: Pattern, all_bends: [Bend]) -> Html {
  bounds = pattern.outline.bounds()
  unit = max(bounds.x.length(), bounds.y.length()).ceil_div(500)
  margin = 12 * unit
  picture = bounds.grown(margin)

  var lines = List<Html>()
  for bend in all_bends {
    corners = bend.line.corners()
    start = drawing.to_svg(corners[0], bounds)
    end = drawing.to_svg(corners[2], bounds)
    dash = if bend.hinge.direction == :up { 6 } else { 1 }
    lines.push("""
      <line x1="{mm(start.x)}" y1="{mm(start.y)}" x2="{mm(end.x)}" y2="{mm(end.y)}" stroke="{color_of(bend)}" stroke-dasharray="{mm(dash * unit)} {mm(2 * unit)}"/>

      """)
  }

  labeling = labels.arrange(all_bends.map(bend => bend.line), picture, 8 * unit * fineness)
  """
    <svg viewBox="{mm(-margin)} {mm(-margin)} {mm(picture.x.length())} {mm(picture.y.length())}" stroke-width="{mm(unit)}" font-size="{fine_mm(font_size(labeling))}" text-anchor="middle">
    <path d="{drawing.outline_path(pattern, kerf: 0)}" fill="#e8eaed" stroke="black"/>
    <g fill="white" stroke="black">
    {drawing.opening_shapes(pattern, kerf: 0)}</g>
    {lines}{numbers(all_bends, labeling, bounds.scaled(fineness))}</svg>
    """
}

fn color_of(bend: Bend) -> Str {
  if bend.hinge.direction == :up { "#0b57d0" } else { "#c5221f" }
}

// A disc has room for two digits, so from 100 bends on, the digits are smaller.
fn font_size(labeling: Labeling) -> Int {
  digits = max("{labeling.labels.size}".size, 2)
  11 * labeling.radius / (4 * digits)
}

// A disc is solid, so that it isn't mistaken for a hole.
fn numbers(all_bends: [Bend], labeling: Labeling, fine_bounds: Rect) -> List<Html> {
  (radius, to_baseline) = (labeling.radius, font_size(labeling) * 4 / 11)
  var shapes = List<Html>()
  for index, label in labeling.labels {
    color = color_of(all_bends[index])
    anchor = drawing.to_svg(label.anchor, fine_bounds)
    center = drawing.to_svg(label.center, fine_bounds)
    (x, y) = (fine_mm(center.x), fine_mm(center.y))
    if anchor != center {
      shapes.push("""
        <line x1="{fine_mm(anchor.x)}" y1="{fine_mm(anchor.y)}" x2="{x}" y2="{y}" stroke="{color}" stroke-width="{fine_mm(radius / 8)}"/>

        """)
    }

    shapes.push("""
      <circle cx="{x}" cy="{y}" r="{fine_mm(radius)}" fill="{color}"/><text x="{x}" y="{fine_mm(center.y + to_baseline)}" fill="white">{index + 1}</text>

      """)
  }

  shapes
}

type TenThousandths = Decimal(4)

// One of a label's lengths in millimeters, with only two decimal places if that's exact.
fn fine_mm(length: Int) -> Text {
  if length % fineness == 0 { "{mm(length / fineness)}" } else { "{TenThousandths.units(length)}" }
}
