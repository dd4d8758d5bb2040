import ./edges { Edge }
import ./part { Form, Opening, Part }
import ./samples { base_with, flap, with_kerf }

test "the cutting file is to scale, with the front at the bottom and the left on the left" {
  hole = Opening { line: 1, face: 0, center: Point { x: 9000, y: 5000 }, form: :hole(505) }
  part = Part { ..base_with([flap("ear", 0, :front, 2000, to: 3000)]), openings: [hole] }
  expect cutting_svg("ear", pattern.unfold(part)) == """
    <svg xmlns="http://www.w3.org/2000/svg" width="102.00mm" height="80.25mm" viewBox="-1.00 -1.00 102.00 80.25">
    <title>ear</title>
    <g fill="none" stroke="black" stroke-width="0.1">
    <circle cx="90.00" cy="10.00" r="2.525"/>
    <path d="M0.00,78.25 L30.00,78.25 L30.00,57.50 L31.00,57.50 L31.00,60.00 L100.00,60.00 L100.00,0.00 L0.00,0.00 Z"/>
    </g>
    </svg>

    """
}

// What's cut for an opening that's 10 mm up a wall, and 30 mm along it.
fn shape_on(edge: Edge, form: Form) -> Text {
  opening = Opening { line: 1, face: 1, center: Point { x: 3000, y: 1000 }, form }
  part = Part { ..base_with([flap("wall", 0, edge, 2000)]), openings: [opening] }
  cutting_svg("x", pattern.unfold(part)).lines()[3]
}

test "a slot's ends are half circles, and half of an odd size gets a third decimal" {
  expect shape_on(:back, :slot(2000, 505))
    == `<path d="M22.525,7.475 L37.475,7.475 A2.525,2.525 0 0 1 40.000,10.000 A2.525,2.525 0 0 1 37.475,12.525 `
      + `L22.525,12.525 A2.525,2.525 0 0 1 20.000,10.000 A2.525,2.525 0 0 1 22.525,7.475 Z"/>`
}

test "a cutout's width runs along its face's x, however that lies on the sheet" {
  expect shape_on(:back, :cutout(2001, 600, 0))
    == `<path d="M19.995,7.000 L40.005,7.000 L40.005,13.000 L19.995,13.000 L19.995,7.000 Z"/>`
  expect shape_on(:left, :cutout(2001, 600, 0))
    == `<path d="M7.000,19.995 L13.000,19.995 L13.000,40.005 L7.000,40.005 L7.000,19.995 Z"/>`
}

test "an opening that's all arcs is a circle" {
  expect shape_on(:back, each(Form.slot(600, 600), Form.cutout(600, 600, 300)))
    == `<circle cx="30.00" cy="10.00" r="3.000"/>`
}

// The cutting file for a plate of 100 by 60 mm, with an opening in its middle.
fn plate_with(form: Form, kerf: Int) -> Text {
  opening = Opening { line: 1, face: 0, center: Point { x: 5000, y: 3000 }, form }
  cutting_svg("x", pattern.unfold(with_kerf(Part { ..base_with([]), openings: [opening] }, kerf)))
}

test "with a kerf, the outline and the page grow, a hole shrinks, and nothing is rounded" {
  expect plate_with(:hole(600), 15) == """
    <svg xmlns="http://www.w3.org/2000/svg" width="102.15mm" height="62.15mm" viewBox="-1.075 -1.075 102.15 62.15">
    <title>x</title>
    <g fill="none" stroke="black" stroke-width="0.1">
    <circle cx="50.00" cy="30.00" r="2.925"/>
    <path d="M-0.075,60.075 L100.075,60.075 L100.075,-0.075 L-0.075,-0.075 Z"/>
    </g>
    </svg>

    """
}

test "the page holds the path of a beam that's wider than the margins" {
  svg = plate_with(:hole(600), 500)
  expect svg.contains(`width="107.00mm" height="67.00mm" viewBox="-3.50 -3.50 107.00 67.00"`)
  expect svg.contains("M-2.50,62.50 L102.50,62.50 L102.50,-2.50 L-2.50,-2.50 Z")
}

test "a corner's radius shrinks by half the kerf, but not below 0" {
  expect plate_with(:cutout(2000, 1000, 300), 15)
    .contains("M43.000,25.075 L57.000,25.075 A2.925,2.925 0 0 1 59.925,28.000 L59.925,32.000")
  expect plate_with(:cutout(2000, 1000, each(0, 7)), 15)
    .contains("M40.075,25.075 L59.925,25.075 L59.925,34.925 L40.075,34.925 L40.075,25.075 Z")
  expect plate_with(:cutout(2000, 1000, 8), 15).count("A0.005,0.005") == 4
}
