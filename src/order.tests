import ./geometry { Point }
import ./part { Flap, Opening, Part }
import ./samples { steel }
import ./sizing

pub const opening_lines = "part tray material=steel thickness=1\nbase width=W depth=60\n"

const full_order = """
  # A comment comes first.
  part tray material="mild steel" thickness=1 radius=2
  base width=W depth=60

  flap wall on=base edge=back height=H+thickness
  flap tab on=wall edge=end height=8 bend=down from=5 to=H/2
  hole on=tab x=7 y=6.5 diameter=3
  size small W=100 H=20 quantity=12
  size large W=150.25 H=40
  """

// Reads an order, and works it out for each of its sizes.
pub fn verdict(text: Str) -> Text {
  {
    order = parse(text)
    for size in order.sizes { _ = sizing.part_for(order, size, steel) }
    "accepted"
  } catch e {
    "{e.line}: {e.reason}"
  }
}

test "an order gives a part for each size" {
  order = parse(full_order)
  expect order.name == "tray"
  expect order.sheet == SheetChoice { line: 2, material: "mild steel", thickness: 100, radius: 200 }
  expect order.sizes.map(size => (size.name, size.quantity)) == [("small", 12), ("large", 1)]
  expect sizing.part_for(order, order.sizes[1], steel) == Part {
    sheet: steel,
    base_line: 3,
    width: 15_025,
    depth: 6000,
    flaps: [
      Flap {
        name: "wall",
        line: 5,
        hinge: Hinge { parent: 0, edge: :back, direction: :up },
        height: 4100,
      },
      Flap {
        name: "tab",
        line: 6,
        hinge: Hinge { parent: 1, edge: :right, direction: :down },
        height: 800,
        from: 500,
        to: 2000,
      },
    ],
    openings: [Opening { line: 7, face: 2, center: Point { x: 700, y: 650 }, form: :hole(300) }],
  }
}

test "a file from Windows reads the same" {
  expect parse("\u{feff}" + full_order.replace("\n", "\r\n")) == parse(full_order)
}

// All that Unicode counts as the end of a line. An editor may show any of them as one.
table LineEnd | text: Str {
  lf          | "\n"
  cr_lf       | "\r\n"
  cr_cr_lf    | "\r\r\n"
  cr          | "\r"
  line_tab    | "\u{b}"
  form_feed   | "\u{c}"
  next_line   | "\u{85}"
  line_mark   | "\u{2028}"
  paragraph   | "\u{2029}"
}

test "however a line ends, the order is read whole or else refused" {
  // A CR before a blank line would just be a CR LF.
  lines = full_order.lines().filter(line => not line.is_empty())
  (odd_line, end, comment) = (each(0..lines.size), each(LineEnd.all), each("", " #", " # note"))
  var text = ""
  for index, line in lines {
    text.add(if index == odd_line { "{line}{comment}{end.text}" } else { "{line}\n" })
  }

  order = parse(text) catch _ {
    expect not end.text.ends_with("\n")
    return
  }

  expect order == parse(lines.join("\n"))
}

test "a flap isn't lost in a comment that ends with a lone CR" {
  expect verdict("{opening_lines}# the wall\rflap a on=base edge=left height=20\nsize a W=100")
    == "3: a line break here isn't LF or CR LF: retype it"
}

test "an order has a part, a base and a size" {
  expect verdict("") == "1: an order begins with a part line, and then a base line"
  expect verdict("\nbase width=1 depth=1")
    == "2: an order begins with a part line, and then a base line"
  expect verdict(opening_lines) == "1: no size is ordered: add a line such as `size standard`"
  expect verdict("{opening_lines}vent x=1")
    == "3: expected flap, hole, slot, cutout or size, but found 'vent'"
}

test "a flap needs a new name, an earlier parent and one of its edges" {
  start = "{opening_lines}flap a on=base edge=left height=9\n"
  expect verdict("{start}flap a") == "4: there's already a face called a"
  expect verdict("{start}flap base") == "4: there's already a face called base"
  expect verdict("{start}flap b on=b") == "4: on=b should be base, or a flap from an earlier line"
  expect verdict("{start}flap b on=a edge=left") == "4: an edge of a flap is tip, start or end"
  expect verdict("{start}flap b on=base edge=tip")
    == "4: an edge of the base is front, back, left or right"
  expect verdict("{start}flap b on=a edge=tip bend=in") == "4: a bend is up or down"
  expect verdict("{start}flap b on=a edge=tip height=9 angle=45") == "4: flap doesn't take angle="
}

test "a size gives just the dimensions that the part uses" {
  expect verdict("{opening_lines}size a W=1") == "accepted"
  expect verdict("{opening_lines}size a") == "2: W isn't given"
  expect verdict("{opening_lines}size a W=1 D=2") == "3: nothing in the part uses D"
  expect verdict("{opening_lines}size a W=1 thickness=2")
    == "3: the thickness is set on the part line"
  expect verdict("{opening_lines}size a W=1\nsize A W=2") == "4: there's already a size called A"
  expect verdict("{opening_lines}size a W=1 quantity={each("0", "-1", "1.5", "x")}")
    == "3: a quantity is a whole number, from 1 up"
  expect verdict("{opening_lines}hole on=base x=W/3 y=1 diameter=1\nsize a W=100")
    == "3: W/3 doesn't come to a whole number of hundredths"
}

test "a dimension may be used in just one place, wherever that is" {
  line = each(
    "flap a on=base edge=left height=N",
    "flap a on=base edge=left height=9 from=N",
    "flap a on=base edge=left height=9 to=N",
    "hole on=base x=N y=1 diameter=1",
    "hole on=base x=1 y=N diameter=1",
    "hole on=base x=1 y=1 diameter=N",
    "slot on=base x=1 y=1 width=N height=1",
    "slot on=base x=1 y=1 width=1 height=N",
    "cutout on=base x=1 y=1 width=N height=1 radius=0",
    "cutout on=base x=1 y=1 width=1 height=N radius=0",
    "cutout on=base x=1 y=1 width=1 height=1 radius=N",
    "hole on=base x=1 y=1 diameter=1 to_x=N pitch_x=1",
    "hole on=base x=1 y=1 diameter=1 to_x=9 count_x=N",
    "hole on=base x=1 y=1 diameter=1 to_y=N pitch_y=1",
    "hole on=base x=1 y=1 diameter=1 to_y=9 max_pitch_y=N",
  )
  expect verdict("{opening_lines}{line}\nsize a W=1 N=2") == "accepted"
}

test "a formula that can't be read, or comes to too much, is refused at its line" {
  expect verdict("{opening_lines}hole on=base x=W*W y=1 diameter=1")
    == "3: x=W*W should be millimeters with at most two decimals, or a formula like W/2-10"
  expect verdict("{opening_lines}hole on=base x=W+0.01 y=1 diameter=1\nsize a W=1000000")
    == "3: W+0.01 comes to more than 1000000 mm"
}
