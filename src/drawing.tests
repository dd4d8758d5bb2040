import ./part { Opening, Part }
import ./samples { base_with, flap }

test "the cutting file is to scale, with the front at the bottom and the left on the left" {
  hole = Opening { line: 1, face: 0, center: Point { x: 9000, y: 5000 }, diameter: 505 }
  part = Part { ..base_with([flap("ear", 0, :front, 2000, to: 3000)]), openings: [hole] }
  expect cutting_svg("ear", pattern.unfold(part)) == """
    <svg xmlns="http://www.w3.org/2000/svg" width="102.00mm" height="80.25mm" viewBox="-1.00 -1.00 102.00 80.25">
    <title>ear</title>
    <g fill="none" stroke="black" stroke-width="0.1">
    <circle cx="90.00" cy="10.00" r="2.525"/>
    <path d="M0.00,78.25 L30.00,78.25 L30.00,57.50 L31.00,57.50 L31.00,60.00 L100.00,60.00 L100.00,0.00 L0.00,0.00 Z"/>
    </g>
    </svg>

    """
}
