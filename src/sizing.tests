import ./geometry { Point }
import ./order { opening_lines, parse, verdict }
import ./samples { steel }

test "a formula that's out of range is told which limit it has passed" (
  size: Length,
  factor: u32,
  repeats: u8,
) {
  // Enough large terms take the total past what an Int can hold.
  for (times, count) in [(Int(factor), Int(repeats)), (4_294_967_295, 40), (1, 1), (1, 2)] {
    for width in [size, -size, 100_000_000, -100_000_000] {
      written = "0" + "+{times}*W".repeat(count)
      total = i128(times) * count * width
      expect verdict(
        "{opening_lines}hole on=base x={written} y=1 diameter=1\nsize a W={length.mm(width)}"
      )
        == if total > 100_000_000 {
          "3: {written} comes to more than 1000000 mm"
        } else if total < -100_000_000 {
          "3: {written} comes to less than -1000000 mm"
        } else {
          "accepted"
        }
    }
  }
}

// An order for one size, with a W of 100 and these lines from the third on.
fn order_with(lines: [Str]) -> Text { "{opening_lines}{lines.join("\n")}\nsize a W=100" }

fn openings_of(lines: [Str]) -> List<Opening> {
  order = parse(order_with(lines))
  part_for(order, order.sizes[0], steel).openings
}

test "slots and cutouts take formulas, and a cutout's corners are square unless it says" {
  expect openings_of([
    "slot on=base x=1 y=2 width=W/4 height=6.5",
    "cutout on=base x=1 y=2 width=8 height=W-90",
    "cutout on=base x=1 y=2 width=8 height=9 radius=2*thickness",
  ]).map(opening => opening.form)
    == [:slot(2500, 650), :cutout(800, 1000, 0), :cutout(800, 900, 200)]
}

test "a slot or a cutout is refused by the name of the setting that's wrong" {
  (line, reason) = each(
    ("slot height=1", "slot needs width="),
    ("cutout width=1", "cutout needs height="),
    ("slot width=1 height=1 radius=0", "slot doesn't take radius="),
    ("cutout width=1 height=1 diameter=1", "cutout doesn't take diameter="),
    ("hole diameter=1 width=1", "hole doesn't take width="),
    ("slot width=W/3 height=1", "width=W/3 doesn't come to a whole number of hundredths"),
    ("cutout width=1 height=1 radius=R", "R isn't given, for radius=R"),
  )
  expect verdict(order_with(["{line} on=base x=1 y=1"])) == "3: {reason}"
}

test "any opening can be repeated along either axis, in any of the three ways" {
  line = each("hole diameter=1", "slot width=2 height=1", "cutout width=2 height=1")
  (axis, other) = each(("x", "y"), ("y", "x"))
  (spacing, amount, expected) = each(
    ("count", "W/25", [1000, 3667, 6333, 9000]),
    ("max_pitch", "W/3+1/6", [1000, 3667, 6333, 9000]),
    ("pitch", "25", [1000, 3500, 6000, 8500]),
  )
  row = "{line} on=base {axis}=10 {other}=5 to_{axis}=W-10 {spacing}_{axis}={amount}"
  expect openings_of([row]).map(opening => opening.center) == expected.map(at => if axis == "x" {
    Point { x: at, y: 500 }
  } else {
    Point { x: 500, y: at }
  })
}

test "openings go by line, and within a grid by y and then x" {
  openings = openings_of([
    "hole on=base x=1 y=3 diameter=1 to_y=4 count_y=2 to_x=2 pitch_x=1",
    "hole on=base x=0 y=0 diameter=1",
  ])
  expect openings.map(opening => (opening.line, opening.center.x, opening.center.y))
    == [(3, 100, 300), (3, 200, 300), (3, 100, 400), (3, 200, 400), (4, 0, 0)]
}

const not_a_count = "should come to a whole number, from 2 up to the limit of 100000 openings"

test "a row is refused by the name of the setting that's wrong, along either axis" {
  axis = each("x", "y")
  (settings, reason) = each(
    ("to_@=9", "to_@= needs one of count_@=, max_pitch_@= and pitch_@="),
    ("count_@=2", "count_@= needs to_@="),
    ("max_pitch_@=2", "max_pitch_@= needs to_@="),
    ("pitch_@=2", "pitch_@= needs to_@="),
    ("to_@=9 pitch_@=2 count_@=2", "count_@= and pitch_@= can't be given together"),
    ("to_@=9 pitch_@=2 max_pitch_@=2", "max_pitch_@= and pitch_@= can't be given together"),
    ("to_@=0.99 pitch_@=2", "to_@=0.99 can't be less than @=1.00"),
    ("to_@=W-200 count_@=2", "to_@=-100.00 can't be less than @=1.00"),
    ("to_@=W/3 count_@=2", "to_@=W/3 doesn't come to a whole number of hundredths"),
    ("to_@=9 pitch_@=0", "pitch_@=0 must be more than 0"),
    ("to_@=1 max_pitch_@=1-W", "max_pitch_@=1-W must be more than 0"),
    ("to_@=9 max_pitch_@=W/3", "max_pitch_@=W/3 doesn't come to a whole number of hundredths"),
    ("to_@=9 count_@=N", "N isn't given, for count_@=N"),
  )
  expect verdict(order_with(["hole on=base x=1 y=1 diameter=1 {settings.replace("@", axis)}"]))
    == "3: {reason.replace("@", axis)}"
}

test "a count is a whole number from 2 up, and is never rounded" {
  count = each("1", "0", "-2", "2.5", "2.001", "W/3", "W/8", "2000000", "W*20000", "9".repeat(30))
  expect verdict(order_with(["hole on=base x=1 y=1 diameter=1 to_x=9 count_x={count}"]))
    == "3: count_x={count} {not_a_count}"
}

test "rows and grids may make 100000 openings in all, and single openings don't count" {
  single = "hole on=base x=1 y=1 diameter=1"
  most = [
    single[..],
    "{single} to_x=9 count_x=999 to_y=9 count_y=W",
    "{single} to_y=1.99 pitch_y=0.01",
  ]
  expect openings_of(most + [single]).size == 100_002
  expect verdict(
    order_with(most + [single, "{single} to_x=1 pitch_x=1", "{single} to_x=9 count_x=2"])
  ) == "7: this line brings the rows and grids to 100001 openings, and the limit is 100000"
}

test "the largest grid that can be written is refused without being made" {
  along = ["x", "y"].map(axis => "{axis}=-1000000 to_{axis}=1000000 pitch_{axis}=0.01").join(" ")
  expect verdict(order_with(["hole on=base diameter=1 {along}"]))
    == "3: this line brings the rows and grids to 40000000400000001 openings, and the limit is 100000"
}
