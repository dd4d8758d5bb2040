// These tests run the real main on a simulated machine.
import server/scenarios {
  CommandResult, check_concurrent, main_host, read_file, run_command, write_file,
}
import ./faults
import ./model { mm }
import ./part { Part }
import ./random_parts
import ./read_back

const bends = "material,thickness,radius,correction\nsteel,1,1,1.75\n"

const angle = """
  part angle material=steel thickness=1
  base width=50 depth=D
  flap leg on=base edge=back height=H
  hole on=leg x=25 y=H-6 diameter=5
  size short D=30 H=20 quantity=4
  size long D=40 H=35.5

  """

const command = "angle.part --table bends.csv --out cut"
const nothing_written = "flatpattern: the order is refused, and nothing was written\n"

fn with_order(text: Str, scene: fn()) {
  scenarios.run(main, autostart: false, files: [("bends.csv", bends), ("angle.part", text)], scene)
}

test "each size gets its files" with scenarios {
  with_order(angle, () => {
    expect run_command(command) == CommandResult {
      stdout: "angle-short: cut 4, blank 50.00 x 48.25 mm\nangle-long: cut 1, blank 50.00 x 73.75 mm\n",
    }

    expect read_file("cut/angle-short.svg")
        ?.contains("M0.00,48.25 L50.00,48.25 L50.00,0.00 L0.00,0.00 Z")
      == true
    expect read_file("cut/angle-short.html")?.contains("<b>Make 4</b>") == true
    expect read_file("cut/angle-long.html")?.contains("50.00 by 73.75") == true
    expect read_file("cut/angle-long.svg")
        ?.contains("M0.00,73.75 L50.00,73.75 L50.00,0.00 L0.00,0.00 Z")
      == true
  })
}

test "every refused size is reported, and the good ones aren't written" with scenarios {
  with_order("{angle}size low D=30 H=12\nsize flat D=2 H=20\n", () => {
    expect run_command(command) == CommandResult {
      exit_code: 1,
      stderr: "flatpattern: angle.part:4: size low: the hole at x=25.00 y=6.00 on leg is 1.50 from the bend of flap leg, and has to stay 2.00 clear\n"
        + "flatpattern: angle.part:2: size flat: the depth of base is 2.00, but its bends need more than 2.00\n"
        + nothing_written,
    }

    expect read_file("cut/angle-short.svg") is none
  })
}

test "a refused order leaves an earlier run's files, and a good one replaces only its own"
    with scenarios {
  with_order("{angle}size low D=30 H=12\n", () => {
    for name in ["angle-short.svg", "angle-short.html", "other.svg"] {
      write_file("cut/{name}", "old")
    }

    expect run_command(command).exit_code == 1
    expect read_file("cut/angle-short.svg") == "old"
    expect read_file("cut/angle-short.html") == "old"

    write_file("angle.part", angle)
    expect run_command(command).exit_code == 0
    expect read_file("cut/angle-short.svg")?.starts_with("<svg") == true
    expect read_file("cut/angle-short.html")?.starts_with("<!doctype html>") == true
    expect read_file("cut/other.svg") == "old"
  })
}

test "a mistake is reported in the file that has it" with scenarios {
  with_order(angle.replace("steel", "brass"), () => {
    expect run_command(command) == CommandResult {
      exit_code: 1,
      stderr: "flatpattern: angle.part:1: the bend table has no row for brass 1.00 thick\n{nothing_written}",
    }

    write_file("angle.part", "{angle}vent x=1\n")
    expect run_command(command) == CommandResult {
      exit_code: 1,
      stderr: "flatpattern: angle.part:7: expected flap, hole, slot, cutout or size, but found 'vent'\n{nothing_written}",
    }

    write_file("angle.part", angle.replace("steel", "brass"))
    write_file("bends.csv", "{bends}brass,0,1,1\n")
    expect run_command(command) == CommandResult {
      exit_code: 1,
      stderr: "flatpattern: bends.csv:3: thickness must be more than 0\n{nothing_written}",
    }
  })
}

const shop_table = "material,thickness,radius,correction\nsteel,1,1,1.8\n"

// Orders a part of 1 mm steel, whose lines from the second on are these. Returns what's printed if
// it's accepted, and otherwise its one refusal.
fn outcome_of(lines: [Str], table_text: Str = shop_table) -> Text {
  write_file("bends.csv", table_text)
  write_file("p.part", "part p material=steel thickness=1\n{lines.join("\n")}\n")
  run = run_command("p.part --table bends.csv --out cut")
  if run.exit_code == 0 { return run.stdout }

  [refusal, _] = run.stderr.lines() else panic("one size is refused")
  expect run == CommandResult { exit_code: 1, stderr: "{refusal}\n{nothing_written}" }
  refusal.trim_prefix("flatpattern: p.part:")
}

test "a size with a leg under the radius and three thicknesses is refused" with scenarios {
  with_order("", () => {
    expect outcome_of([
      "base width=50 depth=D",
      "flap wall on=base edge=back height=20",
      "size good D=4",
      "size shallow D=3.99",
    ])
      == "3: size shallow: flap wall can't be bent: the depth of base is 3.99, and the least leg is 4.00"
    expect read_file("cut/p-good.svg") is none
  })
}

test "an end that hangs on by 0.10, or a bend that's 0.10 long, is refused" with scenarios {
  with_order("", () => {
    expect outcome_of([
      "base width=100 depth=60",
      "flap front on=base edge=front height=4.6",
      "flap left on=base edge=left height=30",
      "flap lip on=front edge=tip height=10 bend=down from=3 to=80",
      "size a",
    ]) == "3: size a: front has metal only 0.10 wide, and the least width is 1.00"

    expect outcome_of([
      "base width=100 depth=60",
      "flap wall on=base edge=front height=30 from=20 to=25.1",
      "flap one on=wall edge=start height=10",
      "flap two on=wall edge=end height=10",
      "size a",
    ]) == "3: size a: wall has metal only 0.10 wide, and the least width is 1.00"
  })
}

test "two holes that leave 0.99 between them are refused" with scenarios {
  with_order("", () => {
    expect outcome_of([
      "base width=50 depth=40",
      "hole on=base x=20 y=20 diameter=6",
      "hole on=base x=26.99 y=20 diameter=6",
      "size a",
    ])
      == "4: size a: the hole at x=26.99 y=20.00 on base is 0.99 from the hole on line 3, at x=20.00 y=20.00 on base, and the least width is 1.00"
  })
}

// Its back wall, both its holes and the tooth above its tab are exactly at a limit.
const tight_tray: List<Str> = [
  "base width=120 depth=80",
  "flap left on=base edge=left height=30",
  "flap lip on=left edge=tip height=12",
  "flap front on=base edge=front height=30",
  "flap tab on=front edge=start height=15 to=28",
  "flap back on=base edge=back height=4",
  "hole on=base x=116 y=40 diameter=6",
  "hole on=base x=109 y=40 diameter=6",
  "size a",
]

test "exactly the least is enough" with scenarios {
  with_order("", () => {
    expect outcome_of(tight_tray) == "p-a: cut 1, blank 158.40 x 110.40 mm\n"
  })
}

test "a wall with a tab is bent before the lip that the tab goes under is up" with scenarios {
  with_order("", () => {
    _ = outcome_of(tight_tray)
    page = read_file("cut/p-a.html") else panic("the tray is accepted")
    for i, name in ["lip", "tab", "front", "left", "back"] {
      expect page.contains("<tr><td>{i + 1}</td><td class=\"word\">{name}</td>")
    }
  })
}

test "a shop's table can allow less" with scenarios {
  with_order("", () => {
    lines = [
      "base width=50 depth=40",
      "flap wall on=base edge=back height=3",
      "hole on=base x=3.5 y=20 diameter=6",
      "size a",
    ]
    lenient = "material,thickness,radius,correction,least_leg,least_width\nsteel,1,1,1.8,3,0.5\n"
    expect outcome_of(lines, lenient) == "p-a: cut 1, blank 50.00 x 41.20 mm\n"
  })
}

test "a line that ends in a backslash is told so" with scenarios {
  with_order("", () => {
    expect outcome_of(["base width=50 depth=40 \\", "size a"]) == "2: the line ends in a backslash"
  })
}

test "a formula that's far below 0 isn't said to be too large" with scenarios {
  with_order("", () => {
    expect outcome_of([
      "base width=50 depth=40",
      "hole on=base x=0-W-W y=10 diameter=5",
      "size a W=600000",
    ]) == "3: size a: 0-W-W comes to less than -1000000 mm"
  })
}

const vented: List<Str> = [
  "base width=W depth=60",
  "flap wall on=base edge=left height=30",
  "cutout on=wall x=30 y=16 width=50 height=20 radius=3",
  "slot on=base x=20 y=25 width=6.5 height=30 to_x=W-20 max_pitch_x=25",
  "hole on=base x=10 y=50 diameter=4 to_x=W-10 count_x=N",
  "size short W=100 N=4 quantity=10",
  "size long W=250 N=8",
]

test "rows grow with the size" with scenarios {
  with_order("", () => {
    expect outcome_of(vented)
      == "p-short: cut 10, blank 128.20 x 60.00 mm\np-long: cut 1, blank 278.20 x 60.00 mm\n"
    for (size, slots, holes) in [("short", 4, 4), ("long", 10, 8)] {
      svg = read_file("cut/p-{size}.svg") else panic("each size has a cutting file")
      expect svg.count("<path") == 1 + slots + 1 and svg.count("<circle") == holes
    }
  })
}

test "a slot has to keep clear of a bend, and a cutout can't surround a hole" with scenarios {
  with_order("", () => {
    expect outcome_of([
      "base width=100 depth=60",
      "flap wall on=base edge=back height=20",
      "slot on=base x=50 y=46.01 width=6 height=20",
      "size a",
    ])
      == "4: size a: the slot at x=50.00 y=46.01 on base is 1.99 from the bend of flap wall, and has to stay 2.00 clear"

    expect outcome_of([
      "base width=100 depth=60",
      "hole on=base x=45 y=30 diameter=5",
      "cutout on=base x=50 y=30 width=40 height=30",
      "size a",
    ]) == "4: size a: the cutout at x=50.00 y=30.00 on base runs into the hole on line 3"
  })
}

test "exactly the least width is enough, from a rounded corner or a rounded center" with scenarios {
  with_order("", () => {
    expect outcome_of([
      "base width=100 depth=60",
      "cutout on=base x=30 y=30 width=20 height=20 radius=5",
      "hole on=base x=41 y=43 diameter=8",
      "size a",
    ]) == "p-a: cut 1, blank 100.00 x 60.00 mm\n"

    expect outcome_of([
      "base width=100 depth=40",
      "hole on=base x=10 y=20 diameter=6 to_x=90.02 count_x=5",
      "hole on=base x=37 y=20 diameter=6",
      "hole on=base x=63.02 y=20 diameter=6",
      "size a",
    ]) == "p-a: cut 1, blank 100.00 x 40.00 mm\n"
  })
}

test "a refusal names the very opening of a row that's at fault" with scenarios {
  with_order("", () => {
    expect outcome_of([
      "base width=120 depth=60",
      "flap wall on=base edge=back height=20 from=70 to=100",
      "slot on=base x=10 y=54 width=10 height=6 to_x=110 max_pitch_x=30",
      "size a",
    ])
      == "4: size a: the slot at x=85.00 y=54.00 on base is 1.00 from the bend of flap wall, and has to stay 2.00 clear"

    expect outcome_of([
      "base width=103.5 depth=50",
      "cutout on=base x=10 y=10 width=8 height=8 to_x=103 pitch_x=15 to_y=40 count_y=3",
      "size a",
    ]) == "3: size a: the cutout at x=100.00 y=10.00 on base breaks through an edge or a relief"

    expect outcome_of([
      "base width=50 depth=50",
      "hole on=base x=10 y=10 diameter=6 to_x=10 count_x=2",
      "size a",
    ]) == "3: size a: the hole at x=10.00 y=10.00 on base runs into the hole on line 3"
  })
}

test "of neighbors that are equally close, the first to be checked is named" with scenarios {
  with_order("", () => {
    // A front wall's y runs down the sheet.
    lines = ["base width=50 depth=60", "flap wall on=base edge=front height=40", "size a"]
    column = "hole on=wall x=10 y=10 diameter=6 to_y=30 pitch_y=6.99"
    expect outcome_of(lines + [column])
      == "5: size a: the hole at x=10.00 y=16.99 on wall is 0.99 from the hole on line 5, at x=10.00 y=10.00 on wall, and the least width is 1.00"
    expect outcome_of(lines + ["{column} to_x=40 pitch_x=6.99"])
      .starts_with("5: size a: the hole at x=16.99 y=10.00 on wall is 0.99 from")
  })
}

test "of single holes that are equally near an edge, the first along the blank is still named"
    with scenarios {
  with_order("", () => {
    expect outcome_of([
      "base width=60 depth=50",
      "hole on=base x=56.5 y=20 diameter=6",
      "hole on=base x=3.5 y=20 diameter=6",
      "size a",
    ]).starts_with("4: size a: the hole at x=3.50 y=20.00 on base is 0.50 from an edge")
  })
}

test "too many openings are refused before any is checked" with scenarios {
  with_order("", () => {
    base = "base width=1000 depth=1000"
    grid = "hole on=base x=10 y=10 diameter=5 to_x=990 pitch_x=0.01 to_y=990 pitch_y=0.01"
    reason = "this line brings the rows and grids to 9604196001 openings, and the limit is 100000"
    expect outcome_of([base, grid, "size a"]) == "3: size a: {reason}"
    expect outcome_of([base, "hole on=base x=-5 y=0 diameter=0", grid, "size a"])
      == "4: size a: {reason}"
  })
}

fn kerf_table(kerf: Str) -> Text {
  "material,thickness,radius,correction,kerf\nsteel,1,1,1.8,{kerf}\n"
}

test "a kerf changes the cutting file, and only adds a sentence to the sheet" with scenarios {
  plate: List<Str> = [
    "base width=100 depth=60",
    "hole on=base x=20 y=30 diameter=6",
    "cutout on=base x=60 y=30 width=20 height=10 radius=3",
    "size a",
  ]
  corner: List<Str> = [
    "base width=120 depth=80",
    "flap front on=base edge=front height=30",
    "flap left on=base edge=left height=30",
    "flap flange on=left edge=tip height=15 bend=down from=15 to=65",
    "slot on=left x=20 y=15 width=4 height=12 to_x=60 count_x=3",
    "size a",
  ]
  (lines, kerf, blank) =
    each((plate, "0.15", "100.00 x 60.00"), (corner, "0.20", "161.40 x 108.20"))

  with_order("", () => {
    summary = "p-a: cut 1, blank {blank} mm\n"
    expect outcome_of(lines) == summary
    (svg, page) = (read_file("cut/p-a.svg"), read_file("cut/p-a.html"))

    expect outcome_of(lines, kerf_table("0")) == summary
    expect read_file("cut/p-a.svg") == svg and read_file("cut/p-a.html") == page

    expect outcome_of(lines, kerf_table(kerf)) == summary
    expect read_file("cut/p-a.svg") != svg and read_file("cut/p-a.html") != page
    sentence = "<br>\nThe cutting file already allows for a kerf of {kerf}."
    expect read_file("cut/p-a.html")?.replace(sentence, "") == page
  })
}

test "an opening that's no wider than the kerf is refused" with scenarios {
  with_order("", () => {
    base = "base width=50 depth=40"
    slot = "slot on=base x=25 y=20 width=10 height=0.20"
    expect outcome_of([base, slot, "size a"], kerf_table("0.20"))
      == "3: size a: the slot at x=25.00 y=20.00 on base needs a height of more than 0.20, which is the kerf"

    hole = "hole on=base x=10 y=20 diameter=0.21"
    cutout = "cutout on=base x=44 y=20 width=10 height=8 radius=0.05"
    expect outcome_of([base, hole, cutout, "size a"], kerf_table("0.20"))
      == "p-a: cut 1, blank 50.00 x 40.00 mm\n"
  })
}

test "with a kerf, the least width and the clearance are still measured on the metal"
    with scenarios {
  with_order("", () => {
    close = [
      "base width=50 depth=40",
      "hole on=base x=20 y=20 diameter=6",
      "hole on=base x=26.99 y=20 diameter=6",
      "size a",
    ]
    expect outcome_of(close, kerf_table("0.20"))
      == "4: size a: the hole at x=26.99 y=20.00 on base is 0.99 from the hole on line 3, at x=20.00 y=20.00 on base, and the least width is 1.00"

    near_bend = [
      "base width=100 depth=60",
      "flap wall on=base edge=back height=20",
      "hole on=base x=50 y=53.01 diameter=6",
      "size a",
    ]
    expect outcome_of(near_bend, kerf_table("0.20"))
      == "4: size a: the hole at x=50.00 y=53.01 on base is 1.99 from the bend of flap wall, and has to stay 2.00 clear"
  })
}

test "another row's kerf isn't used, but a bad one refuses the table" with scenarios {
  with_order("", () => {
    base = "base width=50 depth=40"
    blank = "material,thickness,radius,correction,kerf\nsteel,2,2,3.6,0.3\nsteel,1,1,1.8,\n"
    expect outcome_of([base, "hole on=base x=25 y=20 diameter=0.20", "size a"], blank)
      == "p-a: cut 1, blank 50.00 x 40.00 mm\n"
    expect outcome_of([base, "size a"], kerf_table("0.2") + "steel,2,2,3.6,-0.1\n")
      == "flatpattern: bends.csv:3: kerf must be 0 to 1000000 mm, with at most two decimals, but it's '-0.1'"
  })
}

// A tab on the tip of its top comes down through the base, at y 30 to 31.
const hood: List<Str> = [
  "base width=100 depth=60",
  "flap wall on=base edge=back height=30",
  "flap top on=wall edge=tip height=30",
]

test "a tab may pass through an opening that it fits" with scenarios {
  with_order("", () => {
    accepted = "p-a: cut 1, blank 100.00 x 149.60 mm\n"
    tab = "flap tab on=top edge=tip height=35 from=40 to=60"
    expect outcome_of(hood + [tab, "cutout on=base x=50 y=30.5 width=30 height=10", "size a"])
      == accepted
    expect outcome_of(hood + [tab, "slot on=base x=50 y=30.5 width=20.19 height=2.6", "size a"])
      == "5: size a: flap tab overlaps base once the part is folded"

    pair: List<Str> = [
      "flap one on=top edge=tip height=35 from=15 to=35",
      "flap two on=top edge=tip height=35 from=65 to=85",
      "slot on=base x=25 y=30.5 width=20.2 height=2.6 to_x=75 count_x=2",
      "size a",
    ]
    expect outcome_of(hood + pair, kerf_table("0.2")) == accepted
  })
}

test "a spreadsheet's empty rows are skipped, but still count as lines" with scenarios {
  with_order("", () => {
    plate = ["base width=100 depth=60", "size a"]
    export = ",,,\r\nmaterial,thickness,radius,correction\r\nsteel,2,2,3.6\r\n , ,\r\nsteel,1,1,1.8\r\n,,,\r\n"
    expect outcome_of(plate, export) == "p-a: cut 1, blank 100.00 x 60.00 mm\n"
    expect outcome_of(plate, "{shop_table},,,\n,2,2,3.6\n")
      == "flatpattern: bends.csv:4: the material is missing"
  })
}

test "a file that can't be read or written has its own exit code" with scenarios {
  with_order(angle, () => {
    expect run_command("x.part -t bends.csv -o cut")
      == CommandResult { exit_code: 2, stderr: "flatpattern: \"x.part\": no such file or folder\n" }
    expect run_command("angle.part").exit_code == 2
    expect run_command("angle.part -t bends.csv -o bends.csv").exit_code == 3
    expect read_file("bends.csv") == bends
  })
}

test "an order isn't replaced by its own bending sheet" with scenarios {
  with_order("", () => {
    write_file("cut/angle-long.html", angle)
    expect run_command("cut/angle-long.html --table bends.csv --out cut") == CommandResult {
      exit_code: 2,
      stderr: "flatpattern: cut/angle-long.html would be replaced by the output: choose another --out\n",
    }

    expect read_file("cut/angle-long.html") == angle
  })
}

test "an input in the output folder is kept, whatever it's called and however it's named"
    with scenarios {
  outputs = ["angle-short.svg", "angle-short.html", "angle-long.svg", "angle-long.html"]
  name = if each(true, false) { outputs[each(0..4)] } else { "angle-other.svg" }
  path = "{each("cut", "./cut", "/here/cut")}/{name}"
  (text, arguments) = each(
    (angle, "{path} --table bends.csv --out cut"),
    (bends, "angle.part --table {path} --out cut"),
  )

  with_order(angle, () => {
    write_file("cut/{name}", text)
    is_in_the_way = outputs.has(name)
    expect run_command(arguments).exit_code == if is_in_the_way { 2 } else { 0 }
    expect read_file("cut/{name}") == text
    expect outputs.count(output => read_file("cut/{output}") is not none)
      == if is_in_the_way { 1 } else { 4 }
  })
}

test "a folder that ends in /. is that folder" with scenarios {
  with_order("", () => {
    plate = "part p material=steel thickness=1\nbase width=100 depth=60\nsize a\n"
    write_file("p.part", plate)
    expect run_command("p.part --table bends.csv --out cut/.")
      == CommandResult { stdout: "p-a: cut 1, blank 100.00 x 60.00 mm\n" }
    expect read_file("cut/p-a.svg") is not none

    write_file("p-a.svg", plate)
    expect run_command("p-a.svg --table bends.csv --out ./.") == CommandResult {
      exit_code: 2,
      stderr: "flatpattern: p-a.svg would be replaced by the output: choose another --out\n",
    }

    expect read_file("p-a.svg") == plate
  })
}

// The same part and sizes, with a deeper base.
fn revised_angle() -> Text { angle.replace("depth=D", "depth=D+10") }

test "a sheet that can't be written doesn't leave the old one beside the new outline"
    with scenarios {
  with_order(angle, () => {
    expect run_command(command).exit_code == 0
    write_file("angle.part", revised_angle())
    main_host().edit_disk(disk => { disk.max_file_size = 1000 })

    expect run_command(command).exit_code == 3
    expect read_file("cut/angle-short.svg")?.contains("M0.00,58.25") == true
    expect read_file("cut/angle-short.html")?.contains("50.00 by 48.25") == false
  })
}

// Each size's cutting file and bending sheet.
fn angle_files(folder: Str) -> List<(Text?, Text?)> {
  ["short", "long"].map(size => {
    (read_file("{folder}/angle-{size}.svg"), read_file("{folder}/angle-{size}.html"))
  })
}

test "however a folder is spelled, it's made and gets the files, and an input in it is kept"
    with scenarios {
  start = each("jobs/cut", "./jobs/./cut", "/here/jobs//cut")
  folder = "{start}{each("", "/", "/.", "/./", "//.", "/./.")}"
  with_order(angle, () => {
    plain = run_command(command)
    expect plain.exit_code == 0
    expect run_command("angle.part --table bends.csv --out {folder}") == plain
    expect angle_files("jobs/cut") == angle_files("cut")

    input = "jobs/cut/angle-long.svg"
    for (text, inputs) in [
      (angle, "{input} --table bends.csv"),
      (bends, "angle.part --table {input}"),
    ] {
      write_file(input, text)
      expect run_command("{inputs} --out {folder}").exit_code == 2
      expect read_file(input) == text
    }
  })
}

test "wherever a run is stopped, a bending sheet is only ever beside its own outline"
    with scenarios {
  with_order(angle, () => {
    expect run_command(command).exit_code == 0
    earlier = angle_files("cut")
    write_file("angle.part", revised_angle())
    expect run_command("angle.part --table bends.csv --out revised").exit_code == 0
    revised = angle_files("revised")

    if simulate(() => run_command(command)).exit_code == 0 { expect angle_files("cut") == revised }
    for i, (svg, page) in angle_files("cut") {
      has_bends = page?.contains("<table>") == true
      expect not has_bends or (svg, page) == earlier[i] or (svg, page) == revised[i]
    }

    expect run_command(command).exit_code == 0
    expect angle_files("cut") == revised
  })
}

test "two runs into one folder leave the files of one or the other" with scenarios {
  with_order(angle, () => {
    write_file("revised.part", revised_angle())
    check_concurrent(command, "revised.part --table bends.csv --out cut")
  })
}

test "a disk that has no locks still gets its files" with scenarios {
  with_order(angle, () => {
    main_host().edit_disk(disk => { disk.has_flock = false })
    expect run_command(command).exit_code == 0
    expect read_file("cut/angle-long.html")?.contains("50.00 by 73.75") == true
  })
}

// A bend table that has the part's sheet among others like it.
fn table_for(part: Part) -> Text {
  sheet = part.sheet
  (thickness, radius) = (mm(sheet.thickness), mm(sheet.radius))
  limits = "{mm(sheet.hole_clearance)},{mm(sheet.least_leg)},{mm(sheet.least_width)}"
  """
    material,thickness,radius,correction,hole_clearance,least_leg,least_width,kerf
    zinc,{thickness},{radius},0,9,9,9,9
    {sheet.material},{thickness},{radius},{mm(sheet.correction)},{limits},{mm(sheet.kerf)}
    {sheet.material},{thickness},9,0,9,9,9,9
    {sheet.material},9,{radius},0,9,9,9,9

    """
}

// An order for parts that differ only in their base, as the sizes s0, s1 and so on.
fn order_for(sizes: [Part]) -> Text {
  part = sizes[0]
  sheet = part.sheet
  names = ["base"] + part.flaps.map(flap => flap.name[..])
  var text =
    "part p material={sheet.material} thickness={mm(sheet.thickness)} radius={mm(sheet.radius)}\n"
  text.add("base width=W depth=D\n")
  for flap in part.flaps {
    hinge = flap.hinge
    edge = if hinge.parent == 0 {
      hinge.edge.name
    } else {
      ["", "tip", "start", "end"][Int(hinge.edge)]
    }

    text.add("flap {flap.name} on={names[hinge.parent]} edge={edge} height={mm(flap.height)}")
    if hinge.direction == :down { text.add(" bend=down") }
    if flap.from is some(from) { text.add(" from={mm(from)}") }
    if flap.to is some(to) { text.add(" to={mm(to)}") }
    text.add("\n")
  }

  for row in part.openings.chunks_by(opening => opening.line) {
    (opening, last) = (row[0], row[row.size - 1].center)
    form = match opening.form {
      :hole(diameter) => "hole diameter={mm(diameter)}"
      :slot(width, height) => "slot width={mm(width)} height={mm(height)}"
      :cutout(width, height, radius) =>
        "cutout width={mm(width)} height={mm(height)} radius={mm(radius)}"
    }

    text.add("{form} on={names[opening.face]} x={mm(opening.center.x)} y={mm(opening.center.y)}")
    columns = row.count(other => other.center.y == last.y)
    if columns > 1 { text.add(" to_x={mm(last.x)} count_x={columns}") }
    if row.size > columns { text.add(" to_y={mm(last.y)} count_y={row.size / columns}") }
    text.add("\n")
  }

  for i, size in sizes {
    text.add("size s{i} W={mm(size.width)} D={mm(size.depth)} quantity={i + 2}\n")
  }

  text
}

// Orders a random part and two more sizes of it, which may not be possible. Returns whether the
// order was accepted.
fn run_random_order(
  seed: u64,
  has_limits: Bool = false,
  has_shapes: Bool = false,
  has_kerf: Bool = false,
) -> Bool {
  part = random_parts.accepted(seed, has_limits, has_shapes, has_kerf)
  sizes = [
    part,
    Part { ..part, width: part.width + 3 },
    Part { ..part, depth: part.depth - Int(seed % 8) },
  ]
  write_file("bends.csv", table_for(part))
  write_file("p.part", order_for(sizes))
  run = run_command("p.part --table bends.csv --out {seed}")

  var messages = List<List<Text>>()
  for i, size in sizes {
    reasons = faults.of(size).map(fault => {
      (line, reason) = fault.cut(' ')
      "flatpattern: p.part:{line} size s{i}: {reason else ""}"
    })

    if not reasons.is_empty() { messages.push(reasons) }
  }

  if not messages.is_empty() {
    lines = run.stderr.lines()
    expect run.exit_code == 1 and run.stdout == ""
    expect lines.size == messages.size + 1 and run.stderr.ends_with(nothing_written)
    for i, reasons in messages { expect reasons.has(lines[i]) }
    for i in 0..sizes.size {
      expect read_file("{seed}/p-s{i}.svg") is none and read_file("{seed}/p-s{i}.html") is none
    }

    return false
  }

  var summary = ""
  for i, size in sizes {
    svg = read_file("{seed}/p-s{i}.svg") else panic("each size has a cutting file")
    page = read_file("{seed}/p-s{i}.html") else panic("each size has a bending sheet")
    expect svg.contains("<title>p-s{i}</title>") and page.contains("<h1>p-s{i}</h1>")
    summary.add("p-s{i}: cut {i + 2}, blank {read_back.expect_files(size, i + 2, svg, page)}\n")
  }

  expect run == CommandResult { stdout: summary }
  true
}

test "a random order gets the right files for each size, or its faults and no files" (seed: u64)
    with scenarios {
  with_order("", () => { _ = run_random_order(seed) })
}

test "the same holds if the table sets a least leg and a least width" (seed: u64) with scenarios {
  with_order("", () => { _ = run_random_order(seed, has_limits: true) })
}

test "the same holds with slots, cutouts and rows" (seed: u64) with scenarios {
  with_order("", () => {
    _ = run_random_order(seed, has_limits: seed % 2 == 0, has_shapes: true)
  })
}

test "the same holds if the table gives a kerf" (seed: u64) with scenarios {
  with_order("", () => {
    _ = run_random_order(seed, has_limits: seed % 2 == 0, has_shapes: true, has_kerf: true)
  })
}

test "the same holds for 40 fixed orders, of which some are accepted and some refused"
    with scenarios {
  set_time_limit(120s)
  with_order("", () => {
    accepted =
      List.filled_by(40, seed => run_random_order(u64(seed))).count(is_accepted => is_accepted)
    expect 10 <= accepted <= 30
  })
}
