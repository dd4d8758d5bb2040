// Tries each kind of rule from end to end: from the text of an order to what the command says.
import server/scenarios { CommandResult, main_host, read_file, run_command }
import ./main { nothing_written, with_files }

const shop_table = "material,thickness,radius,correction\nsteel,1,1,1.8\n"

fn kerf_table(kerf: Str) -> Text {
  "material,thickness,radius,correction,kerf\nsteel,1,1,1.8,{kerf}\n"
}

// What's printed for an accepted order, or else its one refusal, and the files that were written.
data Answer { outcome: Text, files: Map<Text, Text> }

fn run_order(order: Str, table_text: Str) -> Answer {
  var run = CommandResult {}, files = Map<Text, Text>()
  with_files([("bends.csv", table_text), ("p.part", order)], () => {
    run = run_command("p.part --table bends.csv --out cut")
    for path in main_host().edit_disk(disk => disk.files.keys()) {
      name = path.strip_prefix("cut/") else continue
      files[name] = read_file(path) else panic("{path} is text")
    }
  })

  if run.exit_code == 0 { return Answer { outcome: run.stdout, files } }

  [refusal, _] = run.stderr.lines() else panic("one size is refused")
  expect run == CommandResult { exit_code: 1, stderr: "{refusal}\n{nothing_written}" }
  expect files.is_empty()
  Answer { outcome: refusal.trim_prefix("flatpattern: p.part:"), files }
}

// Orders a part of 1 mm steel, whose lines from the second on are these.
fn answer_to(lines: [Str], table_text: Str = shop_table) -> Answer {
  run_order("part p material=steel thickness=1\n{lines.join("\n")}\n", table_text)
}

fn outcome_of(lines: [Str], table_text: Str = shop_table) -> Text {
  answer_to(lines, table_text).outcome
}

fn Answer.file(self, name: Str) -> Text { @files.get(name) else panic("{name} was written") }

// Reading the order and the table

test "a line that ends in a backslash is told so" with scenarios {
  expect outcome_of(["base width=50 depth=40 \\", "size a"]) == "2: the line ends in a backslash"
}

test "a formula that's far below 0 isn't said to be too large" with scenarios {
  expect outcome_of([
    "base width=50 depth=40",
    "hole on=base x=0-W-W y=10 diameter=5",
    "size a W=600000",
  ]) == "3: size a: 0-W-W comes to less than -1000000 mm"
}

test "a formula's refusal names the setting for a slot, but not for a hole" with scenarios {
  (opening, quoted) = each(("hole diameter=W/3", "W/3"), ("slot width=W/3 height=6", "width=W/3"))
  expect outcome_of(["base width=W depth=60", "{opening} on=base x=50 y=30", "size a W=100"])
    == "3: size a: {quoted} doesn't come to a whole number of hundredths"
}

test "each size is worked out with the row for its material, in either case, and its radius"
    with scenarios {
  order = """
    part p material="mild steel" thickness=2 radius=4
    base width=W depth=40
    flap web on=base edge=back height=H+thickness
    flap foot on=web edge=tip height=3*W/4-10 bend=down
    size a W=60 H=30 quantity=3
    size b W=81 H=45.5
    """
  two_radii = "material,thickness,radius,correction\nMild Steel,2,2,3.6\nMild Steel,2,4,4.35\n"
  expect run_order(order, two_radii).outcome
    == "p-a: cut 3, blank 60.00 x 98.30 mm\np-b: cut 1, blank 81.00 x 129.55 mm\n"
}

test "a spreadsheet's empty rows are skipped, but still count as lines" with scenarios {
  plate = ["base width=100 depth=60", "size a"]
  export = ",,,\r\nmaterial,thickness,radius,correction\r\nsteel,2,2,3.6\r\n , ,\r\nsteel,1,1,1.8\r\n,,,\r\n"
  expect outcome_of(plate, export) == "p-a: cut 1, blank 100.00 x 60.00 mm\n"
  expect outcome_of(plate, "{shop_table},,,\n,2,2,3.6\n")
    == "flatpattern: bends.csv:4: the material is missing"
}

test "another row's kerf isn't used, but a bad one refuses the table" with scenarios {
  base = "base width=50 depth=40"
  blank = "material,thickness,radius,correction,kerf\nsteel,2,2,3.6,0.3\nsteel,1,1,1.8,\n"
  expect outcome_of([base, "hole on=base x=25 y=20 diameter=0.20", "size a"], blank)
    == "p-a: cut 1, blank 50.00 x 40.00 mm\n"
  expect outcome_of([base, "size a"], kerf_table("0.2") + "steel,2,2,3.6,-0.1\n")
    == "flatpattern: bends.csv:3: kerf must be 0 to 1000000 mm, with at most two decimals, but it's '-0.1'"
}

// The least leg and the least width

test "a size with a leg under the radius and three thicknesses is refused" with scenarios {
  expect outcome_of([
    "base width=50 depth=D",
    "flap wall on=base edge=back height=20",
    "size good D=4",
    "size shallow D=3.99",
  ])
    == "3: size shallow: flap wall can't be bent: the depth of base is 3.99, and the least leg is 4.00"
}

test "an end that hangs on by 0.10, or a bend that's 0.10 long, is refused" with scenarios {
  expect outcome_of([
    "base width=100 depth=60",
    "flap front on=base edge=front height=4.6",
    "flap left on=base edge=left height=30",
    "flap lip on=front edge=tip height=10 bend=down from=3 to=80",
    "size a",
  ]) == "3: size a: front has metal only 0.10 wide, and the least width is 1.00"

  expect outcome_of([
    "base width=100 depth=60",
    "flap wall on=base edge=front height=30 from=20 to=25.1",
    "flap one on=wall edge=start height=10",
    "flap two on=wall edge=end height=10",
    "size a",
  ]) == "3: size a: wall has metal only 0.10 wide, and the least width is 1.00"
}

test "two holes that leave 0.99 between them are refused" with scenarios {
  expect outcome_of([
    "base width=50 depth=40",
    "hole on=base x=20 y=20 diameter=6",
    "hole on=base x=26.99 y=20 diameter=6",
    "size a",
  ])
    == "4: size a: the hole at x=26.99 y=20.00 on base is 0.99 from the hole on line 3, at x=20.00 y=20.00 on base, and the least width is 1.00"
}

// Its back wall, both its holes and the tooth above its tab are exactly at a limit.
const tight_tray: List<Str> = [
  "base width=120 depth=80",
  "flap left on=base edge=left height=30",
  "flap lip on=left edge=tip height=12",
  "flap front on=base edge=front height=30",
  "flap tab on=front edge=start height=15 to=28",
  "flap back on=base edge=back height=4",
  "hole on=base x=116 y=40 diameter=6",
  "hole on=base x=109 y=40 diameter=6",
  "size a",
]

test "exactly the least leg and the least width are enough" with scenarios {
  expect outcome_of(tight_tray) == "p-a: cut 1, blank 158.40 x 110.40 mm\n"
}

test "a shop's table can allow shorter legs and thinner metal" with scenarios {
  lines = [
    "base width=50 depth=40",
    "flap wall on=base edge=back height=3",
    "hole on=base x=3.5 y=20 diameter=6",
    "size a",
  ]
  lenient = "material,thickness,radius,correction,least_leg,least_width\nsteel,1,1,1.8,3,0.5\n"
  expect outcome_of(lines, lenient) == "p-a: cut 1, blank 50.00 x 41.20 mm\n"
}

test "of neighbors that are equally close, the first to be checked is named" with scenarios {
  // A front wall's y runs down the sheet.
  lines = ["base width=50 depth=60", "flap wall on=base edge=front height=40", "size a"]
  column = "hole on=wall x=10 y=10 diameter=6 to_y=30 pitch_y=6.99"
  expect outcome_of(lines + [column])
    == "5: size a: the hole at x=10.00 y=16.99 on wall is 0.99 from the hole on line 5, at x=10.00 y=10.00 on wall, and the least width is 1.00"
  expect outcome_of(lines + ["{column} to_x=40 pitch_x=6.99"])
    .starts_with("5: size a: the hole at x=16.99 y=10.00 on wall is 0.99 from")
}

test "of holes equally near an edge, the first along the blank is named, unless there's a row"
    with scenarios {
  (base, right) = ("base width=60 depth=50", "hole on=base x=56.5 y=20 diameter=6")
  left = "hole on=base x=3.5 y=20 diameter=6"
  expect outcome_of([base, right, left, "size a"])
    .starts_with("4: size a: the hole at x=3.50 y=20.00 on base is 0.50 from an edge")

  row_of_one = "{left} to_y=20 pitch_y=10"
  expect outcome_of([base, right, row_of_one, "size a"])
    .starts_with("3: size a: the hole at x=56.50 y=20.00 on base is 0.50 from an edge")
}

// Openings and rows

const vented: List<Str> = [
  "base width=W depth=60",
  "flap wall on=base edge=left height=30",
  "cutout on=wall x=30 y=16 width=50 height=20 radius=3",
  "slot on=base x=20 y=25 width=6.5 height=30 to_x=W-20 max_pitch_x=25",
  "hole on=base x=10 y=50 diameter=4 to_x=W-10 count_x=N",
  "size short W=100 N=4 quantity=10",
  "size long W=250 N=8",
]

test "rows grow with the size" with scenarios {
  answer = answer_to(vented)
  expect answer.outcome
    == "p-short: cut 10, blank 128.20 x 60.00 mm\np-long: cut 1, blank 278.20 x 60.00 mm\n"
  for (size, slots, holes) in [("short", 4, 4), ("long", 10, 8)] {
    svg = answer.file("p-{size}.svg")
    expect svg.count("<path") == 1 + slots + 1 and svg.count("<circle") == holes
  }
}

test "a slot has to keep clear of a bend, and a cutout can't surround a hole" with scenarios {
  expect outcome_of([
    "base width=100 depth=60",
    "flap wall on=base edge=back height=20",
    "slot on=base x=50 y=46.01 width=6 height=20",
    "size a",
  ])
    == "4: size a: the slot at x=50.00 y=46.01 on base is 1.99 from the bend of flap wall, and has to stay 2.00 clear"

  expect outcome_of([
    "base width=100 depth=60",
    "hole on=base x=45 y=30 diameter=5",
    "cutout on=base x=50 y=30 width=40 height=30",
    "size a",
  ]) == "4: size a: the cutout at x=50.00 y=30.00 on base runs into the hole on line 3"
}

test "exactly the least width is enough, from a rounded corner or a rounded center" with scenarios {
  expect outcome_of([
    "base width=100 depth=60",
    "cutout on=base x=30 y=30 width=20 height=20 radius=5",
    "hole on=base x=41 y=43 diameter=8",
    "size a",
  ]) == "p-a: cut 1, blank 100.00 x 60.00 mm\n"

  expect outcome_of([
    "base width=100 depth=40",
    "hole on=base x=10 y=20 diameter=6 to_x=90.02 count_x=5",
    "hole on=base x=37 y=20 diameter=6",
    "hole on=base x=63.02 y=20 diameter=6",
    "size a",
  ]) == "p-a: cut 1, blank 100.00 x 40.00 mm\n"
}

test "a refusal names the very opening of a row that's at fault" with scenarios {
  expect outcome_of([
    "base width=120 depth=60",
    "flap wall on=base edge=back height=20 from=70 to=100",
    "slot on=base x=10 y=54 width=10 height=6 to_x=110 max_pitch_x=30",
    "size a",
  ])
    == "4: size a: the slot at x=85.00 y=54.00 on base is 1.00 from the bend of flap wall, and has to stay 2.00 clear"

  expect outcome_of([
    "base width=103.5 depth=50",
    "cutout on=base x=10 y=10 width=8 height=8 to_x=103 pitch_x=15 to_y=40 count_y=3",
    "size a",
  ]) == "3: size a: the cutout at x=100.00 y=10.00 on base breaks through an edge or a relief"

  expect outcome_of([
    "base width=50 depth=50",
    "hole on=base x=10 y=10 diameter=6 to_x=10 count_x=2",
    "size a",
  ]) == "3: size a: the hole at x=10.00 y=10.00 on base runs into the hole on line 3"
}

test "too many openings are refused before any is checked" with scenarios {
  base = "base width=1000 depth=1000"
  grid = "hole on=base x=10 y=10 diameter=5 to_x=990 pitch_x=0.01 to_y=990 pitch_y=0.01"
  reason = "this line brings the rows and grids to 9604196001 openings, and the limit is 100000"
  expect outcome_of([base, grid, "size a"]) == "3: size a: {reason}"
  expect outcome_of([base, "hole on=base x=-5 y=0 diameter=0", grid, "size a"])
    == "4: size a: {reason}"
}

// The kerf

test "a kerf changes the cutting file, and only adds a sentence to the sheet" with scenarios {
  plate: List<Str> = [
    "base width=100 depth=60",
    "hole on=base x=20 y=30 diameter=6",
    "cutout on=base x=60 y=30 width=20 height=10 radius=3",
    "size a",
  ]
  corner: List<Str> = [
    "base width=120 depth=80",
    "flap front on=base edge=front height=30",
    "flap left on=base edge=left height=30",
    "flap flange on=left edge=tip height=15 bend=down from=15 to=65",
    "slot on=left x=20 y=15 width=4 height=12 to_x=60 count_x=3",
    "size a",
  ]
  (lines, kerf, blank) =
    each((plate, "0.15", "100.00 x 60.00"), (corner, "0.20", "161.40 x 108.20"))

  plain = answer_to(lines)
  expect plain.outcome == "p-a: cut 1, blank {blank} mm\n"
  expect answer_to(lines, kerf_table("0")) == plain

  offset = answer_to(lines, kerf_table(kerf))
  expect offset.outcome == plain.outcome
  for name in ["p-a.svg", "p-a.html"] { expect offset.file(name) != plain.file(name) }
  sentence = "<br>\nThe cutting file already allows for a kerf of {kerf}."
  expect offset.file("p-a.html").replace(sentence, "") == plain.file("p-a.html")
}

test "an opening that's no wider than the kerf is refused" with scenarios {
  base = "base width=50 depth=40"
  slot = "slot on=base x=25 y=20 width=10 height=0.20"
  expect outcome_of([base, slot, "size a"], kerf_table("0.20"))
    == "3: size a: the slot at x=25.00 y=20.00 on base needs a height of more than 0.20, which is the kerf"

  hole = "hole on=base x=10 y=20 diameter=0.21"
  cutout = "cutout on=base x=44 y=20 width=10 height=8 radius=0.05"
  expect outcome_of([base, hole, cutout, "size a"], kerf_table("0.20"))
    == "p-a: cut 1, blank 50.00 x 40.00 mm\n"
}

test "a gap between flaps that's just the kerf is refused, on the later one's line" with scenarios {
  lines = [
    "base width=100 depth=60",
    "flap one on=base edge=back height=20 to=50",
    "flap two on=base edge=back height=20 from=50.2",
    "size a",
  ]
  expect outcome_of(lines, kerf_table("0.2"))
    == "4: size a: the gap between two and one is 0.20, and needs a width of more than 0.20, which is the kerf"
}

test "with a kerf, the least width and the clearance are still measured on the metal"
    with scenarios {
  close = [
    "base width=50 depth=40",
    "hole on=base x=20 y=20 diameter=6",
    "hole on=base x=26.99 y=20 diameter=6",
    "size a",
  ]
  expect outcome_of(close, kerf_table("0.20"))
    == "4: size a: the hole at x=26.99 y=20.00 on base is 0.99 from the hole on line 3, at x=20.00 y=20.00 on base, and the least width is 1.00"

  near_bend = [
    "base width=100 depth=60",
    "flap wall on=base edge=back height=20",
    "hole on=base x=50 y=53.01 diameter=6",
    "size a",
  ]
  expect outcome_of(near_bend, kerf_table("0.20"))
    == "4: size a: the hole at x=50.00 y=53.01 on base is 1.99 from the bend of flap wall, and has to stay 2.00 clear"
}

// Overlaps, and tabs in slots

test "two tabs that need the same corner of the sheet are refused" with scenarios {
  expect outcome_of([
    "base width=100 depth=60",
    "flap front on=base edge=front height=20",
    "flap left on=base edge=left height=20",
    "flap one on=front edge=start height=10",
    "flap two on=left edge=start height=10",
    "size a",
  ]) == "6: size a: flap two overlaps or touches one in the flat pattern"
}

// A tab on the tip of its top comes down through the base, at y 30 to 31.
const hood: List<Str> = [
  "base width=100 depth=60",
  "flap wall on=base edge=back height=30",
  "flap top on=wall edge=tip height=30",
]

test "a tab may pass through an opening that it fits" with scenarios {
  accepted = "p-a: cut 1, blank 100.00 x 149.60 mm\n"
  tab = "flap tab on=top edge=tip height=35 from=40 to=60"
  expect outcome_of(hood + [tab, "cutout on=base x=50 y=30.5 width=30 height=10", "size a"])
    == accepted
  expect outcome_of(hood + [tab, "slot on=base x=50 y=30.5 width=20.19 height=2.6", "size a"])
    == "5: size a: flap tab overlaps base once the part is folded"

  pair: List<Str> = [
    "flap one on=top edge=tip height=35 from=15 to=35",
    "flap two on=top edge=tip height=35 from=65 to=85",
    "slot on=base x=25 y=30.5 width=20.2 height=2.6 to_x=75 count_x=2",
    "size a",
  ]
  expect outcome_of(hood + pair, kerf_table("0.2")) == accepted
}

test "a strap may pass through a cutout of just its own size in the opposite wall" with scenarios {
  expect outcome_of([
    "base width=100 depth=60",
    "flap front on=base edge=front height=30",
    "flap back on=base edge=back height=50",
    "flap strap on=front edge=tip height=65 from=40 to=60",
    "cutout on=back x=50 y=29.5 width=20 height=1",
    "size a",
  ]) == "p-a: cut 1, blank 100.00 x 199.60 mm\n"
}

// The sequence of bends

test "a wall with a tab is bent before the lip that the tab goes under is up" with scenarios {
  page = answer_to(tight_tray).file("p-a.html")
  for i, name in ["lip", "tab", "front", "left", "back"] {
    expect page.contains("<tr><td>{i + 1}</td><td class=\"word\">{name}</td>")
  }
}
