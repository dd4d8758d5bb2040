// Writes random parts out as orders, runs the command on them, and checks all that it prints and
// writes against the plain model.
import server/scenarios { CommandResult, read_file, run_command }
import ./faults
import ./main { nothing_written, with_files }
import ./model { mm }
import ./part { Part }
import ./random_parts { Recipe }
import ./read_back

// A bend table that has the part's sheet among others like it.
fn table_for(part: Part) -> Text {
  sheet = part.sheet
  (thickness, radius) = (mm(sheet.thickness), mm(sheet.radius))
  limits = "{mm(sheet.hole_clearance)},{mm(sheet.least_leg)},{mm(sheet.least_width)}"
  """
    material,thickness,radius,correction,hole_clearance,least_leg,least_width,kerf
    zinc,{thickness},{radius},0,9,9,9,9
    {sheet.material},{thickness},{radius},{mm(sheet.correction)},{limits},{mm(sheet.kerf)}
    {sheet.material},{thickness},9,0,9,9,9,9
    {sheet.material},9,{radius},0,9,9,9,9

    """
}

// An order for parts that differ only in their base, as the sizes s0, s1 and so on.
fn order_for(sizes: [Part]) -> Text {
  part = sizes[0]
  sheet = part.sheet
  names = ["base"] + part.flaps.map(flap => flap.name[..])
  var text =
    "part p material={sheet.material} thickness={mm(sheet.thickness)} radius={mm(sheet.radius)}\n"
  text.add("base width=W depth=D\n")
  for flap in part.flaps {
    hinge = flap.hinge
    edge = if hinge.parent == 0 {
      hinge.edge.name
    } else {
      ["", "tip", "start", "end"][Int(hinge.edge)]
    }

    text.add("flap {flap.name} on={names[hinge.parent]} edge={edge} height={mm(flap.height)}")
    if hinge.direction == :down { text.add(" bend=down") }
    if flap.from is some(from) { text.add(" from={mm(from)}") }
    if flap.to is some(to) { text.add(" to={mm(to)}") }
    text.add("\n")
  }

  for row in part.openings.chunks_by(opening => opening.line) {
    (opening, last) = (row[0], row[row.size - 1].center)
    form = match opening.form {
      :hole(diameter) => "hole diameter={mm(diameter)}"
      :slot(width, height) => "slot width={mm(width)} height={mm(height)}"
      :cutout(width, height, radius) =>
        "cutout width={mm(width)} height={mm(height)} radius={mm(radius)}"
    }

    text.add("{form} on={names[opening.face]} x={mm(opening.center.x)} y={mm(opening.center.y)}")
    columns = row.count(other => other.center.y == last.y)
    if columns > 1 { text.add(" to_x={mm(last.x)} count_x={columns}") }
    if row.size > columns { text.add(" to_y={mm(last.y)} count_y={row.size / columns}") }
    text.add("\n")
  }

  for i, size in sizes {
    text.add("size s{i} W={mm(size.width)} D={mm(size.depth)} quantity={i + 2}\n")
  }

  text
}

// For each size that can't be made, every line that would be a right way to refuse it.
fn refusals_for(sizes: [Part]) -> List<List<Text>> {
  var refusals = List<List<Text>>()
  for i, size in sizes {
    reasons = faults.of(size).map(fault => {
      (line, reason) = fault.cut(' ')
      "flatpattern: p.part:{line} size s{i}: {reason else ""}"
    })

    if not reasons.is_empty() { refusals.push(reasons) }
  }

  refusals
}

fn expect_refused(run: CommandResult, sizes: [Part], refusals: [List<Text>]) {
  lines = run.stderr.lines()
  expect run.exit_code == 1 and run.stdout == ""
  expect lines.size == refusals.size + 1 and run.stderr.ends_with(nothing_written)
  for i, reasons in refusals { expect reasons.has(lines[i]) }
  for i in 0..sizes.size {
    expect read_file("cut/p-s{i}.svg") is none and read_file("cut/p-s{i}.html") is none
  }
}

fn expect_written(run: CommandResult, sizes: [Part]) {
  var summary = ""
  for i, size in sizes {
    svg = read_file("cut/p-s{i}.svg") else panic("each size has a cutting file")
    page = read_file("cut/p-s{i}.html") else panic("each size has a bending sheet")
    expect svg.contains("<title>p-s{i}</title>") and page.contains("<h1>p-s{i}</h1>")
    summary.add("p-s{i}: cut {i + 2}, blank {read_back.expect_files(size, i + 2, svg, page)}\n")
  }

  expect run == CommandResult { stdout: summary }
}

// Orders a random part and two more sizes of it, which may not be possible. Returns whether the
// order was accepted.
fn run_random_order(seed: u64, recipe: Recipe = Recipe {}) -> Bool {
  part = random_parts.accepted(seed, recipe)
  sizes = [
    part,
    Part { ..part, width: part.width + 3 },
    Part { ..part, depth: part.depth - Int(seed % 8) },
  ]
  refusals = refusals_for(sizes)
  with_files([("bends.csv", table_for(part)), ("p.part", order_for(sizes))], () => {
    run = run_command("p.part --table bends.csv --out cut")
    if refusals.is_empty() {
      expect_written(run, sizes)
    } else {
      expect_refused(run, sizes, refusals)
    }
  })

  refusals.is_empty()
}

test "a random order gets the right files for each size, or its faults and no files" (seed: u64)
    with scenarios {
  _ = run_random_order(seed)
}

test "a random order with a least leg and a least width gets its files or its faults" (seed: u64)
    with scenarios {
  _ = run_random_order(seed, Recipe { has_limits: true })
}

test "a random order with slots, cutouts and rows gets its files or its faults" (seed: u64)
    with scenarios {
  _ = run_random_order(seed, Recipe { has_limits: seed % 2 == 0, has_shapes: true })
}

test "a random order with a kerf gets its files or its faults" (seed: u64) with scenarios {
  _ = run_random_order(seed, Recipe { has_limits: seed % 2 == 0, has_shapes: true, has_kerf: true })
}

test "40 fixed orders get their files or their faults, and many get each" with scenarios {
  set_time_limit(120s)
  accepted =
    List.filled_by(40, seed => run_random_order(u64(seed))).count(is_accepted => is_accepted)
  expect 10 <= accepted <= 30
}
