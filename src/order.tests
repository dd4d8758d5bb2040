import ./geometry { Point }
import ./samples { steel }

const opening_lines = "part tray material=steel thickness=1\nbase width=W depth=60\n"

const full_order = """
  # A comment comes first.
  part tray material="mild steel" thickness=1 radius=2
  base width=W depth=60

  flap wall on=base edge=back height=H+thickness
  flap tab on=wall edge=end height=8 bend=down from=5 to=H/2
  hole on=tab x=7 y=6.5 diameter=3
  size small W=100 H=20 quantity=12
  size large W=150.25 H=40
  """

fn verdict(text: Str) -> Text {
  {
    order = parse(text)
    for size in order.sizes { _ = order.part(size, steel) }
    "accepted"
  } catch e {
    "{e.line}: {e.reason}"
  }
}

test "an order gives a part for each size" {
  order = parse(full_order)
  expect order.name == "tray"
  expect order.sheet == SheetChoice { line: 2, material: "mild steel", thickness: 100, radius: 200 }
  expect order.sizes.map(size => (size.name, size.quantity)) == [("small", 12), ("large", 1)]
  expect order.part(order.sizes[1], steel) == Part {
    sheet: steel,
    base_line: 3,
    width: 15_025,
    depth: 6000,
    flaps: [
      Flap {
        name: "wall",
        line: 5,
        hinge: Hinge { parent: 0, edge: :back, direction: :up },
        height: 4100,
      },
      Flap {
        name: "tab",
        line: 6,
        hinge: Hinge { parent: 1, edge: :right, direction: :down },
        height: 800,
        from: 500,
        to: 2000,
      },
    ],
    openings: [Opening { line: 7, face: 2, center: Point { x: 700, y: 650 }, form: :hole(300) }],
  }
}

test "a file from Windows reads the same" {
  expect parse("\u{feff}" + full_order.replace("\n", "\r\n")) == parse(full_order)
}

// All that Unicode counts as the end of a line. An editor may show any of them as one.
table LineEnd | text: Str {
  lf          | "\n"
  cr_lf       | "\r\n"
  cr_cr_lf    | "\r\r\n"
  cr          | "\r"
  line_tab    | "\u{b}"
  form_feed   | "\u{c}"
  next_line   | "\u{85}"
  line_mark   | "\u{2028}"
  paragraph   | "\u{2029}"
}

test "however a line ends, the order is read whole or else refused" {
  // A CR before a blank line would just be a CR LF.
  lines = full_order.lines().filter(line => not line.is_empty())
  (odd_line, end, comment) = (each(0..lines.size), each(LineEnd.all), each("", " #", " # note"))
  var text = ""
  for index, line in lines {
    text.add(if index == odd_line { "{line}{comment}{end.text}" } else { "{line}\n" })
  }

  order = parse(text) catch _ {
    expect not end.text.ends_with("\n")
    return
  }

  expect order == parse(lines.join("\n"))
}

test "a flap isn't lost in a comment that ends with a lone CR" {
  expect verdict("{opening_lines}# the wall\rflap a on=base edge=left height=20\nsize a W=100")
    == "3: a line break here isn't LF or CR LF: retype it"
}

test "an order has a part, a base and a size" {
  expect verdict("") == "1: an order begins with a part line, and then a base line"
  expect verdict("\nbase width=1 depth=1")
    == "2: an order begins with a part line, and then a base line"
  expect verdict(opening_lines) == "1: no size is ordered: add a line such as `size standard`"
  expect verdict("{opening_lines}vent x=1")
    == "3: expected flap, hole, slot, cutout or size, but found 'vent'"
}

test "a flap needs a new name, an earlier parent and one of its edges" {
  start = "{opening_lines}flap a on=base edge=left height=9\n"
  expect verdict("{start}flap a") == "4: there's already a face called a"
  expect verdict("{start}flap base") == "4: there's already a face called base"
  expect verdict("{start}flap b on=b") == "4: on=b should be base, or a flap from an earlier line"
  expect verdict("{start}flap b on=a edge=left") == "4: an edge of a flap is tip, start or end"
  expect verdict("{start}flap b on=base edge=tip")
    == "4: an edge of the base is front, back, left or right"
  expect verdict("{start}flap b on=a edge=tip bend=in") == "4: a bend is up or down"
  expect verdict("{start}flap b on=a edge=tip height=9 angle=45") == "4: flap doesn't take angle="
}

test "a size gives just the dimensions that the part uses" {
  expect verdict("{opening_lines}size a W=1") == "accepted"
  expect verdict("{opening_lines}size a") == "2: W isn't given"
  expect verdict("{opening_lines}size a W=1 D=2") == "3: nothing in the part uses D"
  expect verdict("{opening_lines}size a W=1 thickness=2")
    == "3: the thickness is set on the part line"
  expect verdict("{opening_lines}size a W=1\nsize A W=2") == "4: there's already a size called A"
  expect verdict("{opening_lines}size a W=1 quantity={each("0", "-1", "1.5", "x")}")
    == "3: a quantity is a whole number, from 1 up"
  expect verdict("{opening_lines}hole on=base x=W/3 y=1 diameter=1\nsize a W=100")
    == "3: W/3 doesn't come to a whole number of hundredths"
}

test "a dimension may be used in just one place, wherever that is" {
  line = each(
    "flap a on=base edge=left height=N",
    "flap a on=base edge=left height=9 from=N",
    "flap a on=base edge=left height=9 to=N",
    "hole on=base x=N y=1 diameter=1",
    "hole on=base x=1 y=N diameter=1",
    "hole on=base x=1 y=1 diameter=N",
    "slot on=base x=1 y=1 width=N height=1",
    "slot on=base x=1 y=1 width=1 height=N",
    "cutout on=base x=1 y=1 width=N height=1 radius=0",
    "cutout on=base x=1 y=1 width=1 height=N radius=0",
    "cutout on=base x=1 y=1 width=1 height=1 radius=N",
    "hole on=base x=1 y=1 diameter=1 to_x=N pitch_x=1",
    "hole on=base x=1 y=1 diameter=1 to_x=9 count_x=N",
    "hole on=base x=1 y=1 diameter=1 to_y=N pitch_y=1",
    "hole on=base x=1 y=1 diameter=1 to_y=9 max_pitch_y=N",
  )
  expect verdict("{opening_lines}{line}\nsize a W=1 N=2") == "accepted"
}

test "a formula that can't be read, or comes to too much, is refused at its line" {
  expect verdict("{opening_lines}hole on=base x=W*W y=1 diameter=1")
    == "3: x=W*W should be millimeters with at most two decimals, or a formula like W/2-10"
  expect verdict("{opening_lines}hole on=base x=W+0.01 y=1 diameter=1\nsize a W=1000000")
    == "3: W+0.01 comes to more than 1000000 mm"
}

test "a formula that's out of range is told which limit it has passed" (
  size: Length,
  factor: u32,
  repeats: u8,
) {
  // Enough large terms take the total past what an Int can hold.
  for (times, count) in [(Int(factor), Int(repeats)), (4_294_967_295, 40), (1, 1), (1, 2)] {
    for width in [size, -size, 100_000_000, -100_000_000] {
      written = "0" + "+{times}*W".repeat(count)
      total = i128(times) * count * width
      expect verdict(
        "{opening_lines}hole on=base x={written} y=1 diameter=1\nsize a W={length.mm(width)}"
      )
        == if total > 100_000_000 {
          "3: {written} comes to more than 1000000 mm"
        } else if total < -100_000_000 {
          "3: {written} comes to less than -1000000 mm"
        } else {
          "accepted"
        }
    }
  }
}

// An order for one size, with a W of 100 and these lines from the third on.
fn order_with(lines: [Str]) -> Text { "{opening_lines}{lines.join("\n")}\nsize a W=100" }

fn openings_of(lines: [Str]) -> List<Opening> {
  order = parse(order_with(lines))
  order.part(order.sizes[0], steel).openings
}

test "slots and cutouts take formulas, and a cutout's corners are square unless it says" {
  expect openings_of([
    "slot on=base x=1 y=2 width=W/4 height=6.5",
    "cutout on=base x=1 y=2 width=8 height=W-90",
    "cutout on=base x=1 y=2 width=8 height=9 radius=2*thickness",
  ]).map(opening => opening.form)
    == [:slot(2500, 650), :cutout(800, 1000, 0), :cutout(800, 900, 200)]
}

test "a slot or a cutout is refused by the name of the setting that's wrong" {
  (line, reason) = each(
    ("slot height=1", "slot needs width="),
    ("cutout width=1", "cutout needs height="),
    ("slot width=1 height=1 radius=0", "slot doesn't take radius="),
    ("cutout width=1 height=1 diameter=1", "cutout doesn't take diameter="),
    ("hole diameter=1 width=1", "hole doesn't take width="),
    ("slot width=W/3 height=1", "width=W/3 doesn't come to a whole number of hundredths"),
    ("cutout width=1 height=1 radius=R", "R isn't given, for radius=R"),
  )
  expect verdict(order_with(["{line} on=base x=1 y=1"])) == "3: {reason}"
}

test "any opening can be repeated along either axis, in any of the three ways" {
  line = each("hole diameter=1", "slot width=2 height=1", "cutout width=2 height=1")
  (axis, other) = each(("x", "y"), ("y", "x"))
  (spacing, amount, expected) = each(
    ("count", "W/25", [1000, 3667, 6333, 9000]),
    ("max_pitch", "W/3+1/6", [1000, 3667, 6333, 9000]),
    ("pitch", "25", [1000, 3500, 6000, 8500]),
  )
  row = "{line} on=base {axis}=10 {other}=5 to_{axis}=W-10 {spacing}_{axis}={amount}"
  expect openings_of([row]).map(opening => opening.center) == expected.map(at => if axis == "x" {
    Point { x: at, y: 500 }
  } else {
    Point { x: 500, y: at }
  })
}

test "openings go by line, and within a grid by y and then x" {
  openings = openings_of([
    "hole on=base x=1 y=3 diameter=1 to_y=4 count_y=2 to_x=2 pitch_x=1",
    "hole on=base x=0 y=0 diameter=1",
  ])
  expect openings.map(opening => (opening.line, opening.center.x, opening.center.y))
    == [(3, 100, 300), (3, 200, 300), (3, 100, 400), (3, 200, 400), (4, 0, 0)]
}

const not_a_count = "should come to a whole number, from 2 up to the limit of 100000 openings"

test "a row is refused by the name of the setting that's wrong, along either axis" {
  axis = each("x", "y")
  (settings, reason) = each(
    ("to_@=9", "to_@= needs one of count_@=, max_pitch_@= and pitch_@="),
    ("count_@=2", "count_@= needs to_@="),
    ("max_pitch_@=2", "max_pitch_@= needs to_@="),
    ("pitch_@=2", "pitch_@= needs to_@="),
    ("to_@=9 pitch_@=2 count_@=2", "count_@= and pitch_@= can't be given together"),
    ("to_@=9 pitch_@=2 max_pitch_@=2", "max_pitch_@= and pitch_@= can't be given together"),
    ("to_@=0.99 pitch_@=2", "to_@=0.99 can't be less than @=1.00"),
    ("to_@=W-200 count_@=2", "to_@=-100.00 can't be less than @=1.00"),
    ("to_@=W/3 count_@=2", "to_@=W/3 doesn't come to a whole number of hundredths"),
    ("to_@=9 pitch_@=0", "pitch_@=0 must be more than 0"),
    ("to_@=1 max_pitch_@=1-W", "max_pitch_@=1-W must be more than 0"),
    ("to_@=9 max_pitch_@=W/3", "max_pitch_@=W/3 doesn't come to a whole number of hundredths"),
    ("to_@=9 count_@=N", "N isn't given, for count_@=N"),
  )
  expect verdict(order_with(["hole on=base x=1 y=1 diameter=1 {settings.replace("@", axis)}"]))
    == "3: {reason.replace("@", axis)}"
}

test "a count is a whole number from 2 up, and is never rounded" {
  count = each("1", "0", "-2", "2.5", "2.001", "W/3", "W/8", "2000000", "W*20000", "9".repeat(30))
  expect verdict(order_with(["hole on=base x=1 y=1 diameter=1 to_x=9 count_x={count}"]))
    == "3: count_x={count} {not_a_count}"
}

test "rows and grids may make 100000 openings in all, and single openings don't count" {
  single = "hole on=base x=1 y=1 diameter=1"
  most = [
    single[..],
    "{single} to_x=9 count_x=999 to_y=9 count_y=W",
    "{single} to_y=1.99 pitch_y=0.01",
  ]
  expect openings_of(most + [single]).size == 100_002
  expect verdict(
    order_with(most + [single, "{single} to_x=1 pitch_x=1", "{single} to_x=9 count_x=2"])
  ) == "7: this line brings the rows and grids to 100001 openings, and the limit is 100000"
}

test "the largest grid that can be written is refused without being made" {
  along = ["x", "y"].map(axis => "{axis}=-1000000 to_{axis}=1000000 pitch_{axis}=0.01").join(" ")
  expect verdict(order_with(["hole on=base diameter=1 {along}"]))
    == "3: this line brings the rows and grids to 40000000400000001 openings, and the limit is 100000"
}
