// The page that goes to the press brake with each size.
import markup
import ./bends { Bend }
import ./geometry { Point, Rect }
import ./length { mm }
import ./part { Form }
import ./pattern { Pattern }
import ./sketch

const style: Html = embed "style.html"

pub fn page(title: Str, quantity: Int, pattern: Pattern) -> Text {
  sheet = pattern.sheet
  bounds = pattern.outline.bounds()
  all_bends = bends.in_order(pattern)
  html: Html = """
    <!doctype html>
    <html lang="en">
    <meta charset="utf-8">
    <title>{title}: bending sheet</title>
    {style}<h1>{title}</h1>
    <p><b>Make {quantity}</b> from {sheet.material}, {mm(sheet.thickness)} thick. All lengths are in mm.<br>
    The blank is {mm(bounds.x.length())} by {mm(bounds.y.length())}.<br>
    Every bend is 90°, with an inside radius of {mm(sheet.radius)} and a correction of {mm(sheet.correction)}.{kerf_note(sheet.kerf)}</p>
    {sketch.svg(pattern, all_bends)}
    <p>The blank is shown as it's cut. Up (blue, dashed) is toward you, and down (red, dotted) is away.</p>
    <h2>Bends, outermost first</h2>
    <p>This sequence is a guide, and isn't checked for collisions.</p>{lip_note(all_bends)}
    <table>
    <tr><th>No.</th><th class="word">Flap</th><th class="word">On</th><th class="word">Way</th><th>Length</th><th>Tip to line</th><th>Line on the blank</th></tr>
    {bend_rows(pattern, all_bends)}</table>
    <h2>Dimensions</h2>
    <p>Flat lengths are measured to the bend lines, and finished ones to the outside of the bends.</p>
    <table>
    <tr><th class="word">Face</th><th class="word">Dimension</th><th>Flat</th><th>+ Correction</th><th>= Finished</th></tr>
    {dimension_rows(pattern)}</table>
    {opening_table(pattern)}</html>

    """
  html.into_text()
}

fn kerf_note(kerf: Int) -> Html {
  if kerf == 0 { return "" }

  "<br>\nThe cutting file already allows for a kerf of {mm(kerf)}."
}

// A lip is a flap on another's tip. The base's back edge isn't a tip.
fn lip_note(all_bends: [Bend]) -> Html {
  if not all_bends.any(bend => bend.hinge.parent > 0 and bend.hinge.edge == :back) { return "" }

  "\n<p>Tip to line is measured once any lip on that flap is bent, from the outside of the lip.</p>"
}

fn bend_rows(pattern: Pattern, all_bends: [Bend]) -> List<Html> {
  bounds = pattern.outline.bounds()
  var rows = List<Html>()
  for index, bend in all_bends {
    flap = pattern.faces[bend.flap].name
    parent = pattern.faces[bend.hinge.parent].name
    rows.push("""
      <tr><td>{index + 1}</td><td class="word">{flap}</td><td class="word">{parent}</td><td class="word">{bend.hinge.direction.name}</td><td>{mm(bend.length)}</td><td>{mm(bend.gauge)}</td><td>{line_position(bend.line, bounds)}</td></tr>

      """)
  }

  rows
}

fn line_position(line: Rect, bounds: Rect) -> Text {
  if line.x.length() == 0 {
    "{mm(line.x.low - bounds.x.low)} from the left"
  } else {
    "{mm(line.y.low - bounds.y.low)} from the bottom"
  }
}

fn dimension_rows(pattern: Pattern) -> List<Html> {
  var rows = List<Html>()
  for index, face in pattern.faces {
    for is_y in [false, true] {
      row = bends.dimension(pattern.faces, index, is_y, pattern.sheet)
      rows.push("""
        <tr><td class="word">{face.name}</td><td class="word">{row.name}</td><td>{mm(row.flat)}</td><td>{mm(row.correction)}</td><td>{mm(row.ordered)}</td></tr>

        """)
    }
  }

  rows
}

// A row for each of the order's lines that makes openings. It's left out if there are none.
fn opening_table(pattern: Pattern) -> Html {
  if pattern.ordered.is_empty() { return "" }

  var rows = List<Html>()
  for openings in pattern.ordered.chunks_by(opening => opening.line) {
    (first, last) = (openings[0], openings[openings.size - 1])
    rows.push("""
      <tr><td class="word">{pattern.faces[first.face].name}</td><td class="word">{first.form.kind()}</td><td class="word">{dimensions_of(first.form)}</td><td>{openings.size}</td><td>{position(first.center)}</td><td>{position(last.center)}</td></tr>

      """)
  }

  """
    <h2>Openings</h2>
    <p>These are as ordered, on each face: the width along its x, by the height along its y. Centers are measured to the outside of the bends.</p>
    <table>
    <tr><th class="word">Face</th><th class="word">Kind</th><th class="word">Dimensions</th><th>How many</th><th>First center</th><th>Last center</th></tr>
    {rows}</table>

    """
}

fn dimensions_of(form: Form) -> Text {
  match form {
    :hole(diameter) => "diameter {mm(diameter)}"
    :slot(width, height) | :cutout(width, height, 0) => "{mm(width)} by {mm(height)}"
    :cutout(width, height, radius) => "{mm(width)} by {mm(height)}, radius {mm(radius)}"
  }
}

fn position(center: Point) -> Text { "x={mm(center.x)} y={mm(center.y)}" }
