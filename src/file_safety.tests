// Checks that the command never loses an input, or leaves a bending sheet beside the wrong outline.
import server/scenarios {
  CommandResult, check_concurrent, main_host, read_file, run_command, write_file,
}
import ./main { angle, bends, command, with_files, with_order }

test "a refused order leaves an earlier run's files, and a good one replaces only its own"
    with scenarios {
  with_order("{angle}size low D=30 H=12\n", () => {
    for name in ["angle-short.svg", "angle-short.html", "other.svg"] {
      write_file("cut/{name}", "old")
    }

    expect run_command(command).exit_code == 1
    expect read_file("cut/angle-short.svg") == "old"
    expect read_file("cut/angle-short.html") == "old"

    write_file("angle.part", angle)
    expect run_command(command).exit_code == 0
    expect read_file("cut/angle-short.svg")?.starts_with("<svg") == true
    expect read_file("cut/angle-short.html")?.starts_with("<!doctype html>") == true
    expect read_file("cut/other.svg") == "old"
  })
}

test "an order isn't replaced by its own bending sheet" with scenarios {
  with_files([("bends.csv", bends), ("cut/angle-long.html", angle)], () => {
    expect run_command("cut/angle-long.html --table bends.csv --out cut") == CommandResult {
      exit_code: 2,
      stderr: "flatpattern: cut/angle-long.html would be replaced by the output: choose another --out\n",
    }

    expect read_file("cut/angle-long.html") == angle
  })
}

test "an input in the output folder is kept, whatever it's called and however it's named"
    with scenarios {
  outputs = ["angle-short.svg", "angle-short.html", "angle-long.svg", "angle-long.html"]
  name = if each(true, false) { outputs[each(0..4)] } else { "angle-other.svg" }
  path = "{each("cut", "./cut", "/here/cut")}/{name}"
  (text, arguments) = each(
    (angle, "{path} --table bends.csv --out cut"),
    (bends, "angle.part --table {path} --out cut"),
  )

  with_order(angle, () => {
    write_file("cut/{name}", text)
    is_in_the_way = outputs.has(name)
    expect run_command(arguments).exit_code == if is_in_the_way { 2 } else { 0 }
    expect read_file("cut/{name}") == text
    expect outputs.count(output => read_file("cut/{output}") is not none)
      == if is_in_the_way { 1 } else { 4 }
  })
}

test "a folder that ends in /. is that folder" with scenarios {
  plate = "part p material=steel thickness=1\nbase width=100 depth=60\nsize a\n"
  with_files([("bends.csv", bends), ("p.part", plate)], () => {
    expect run_command("p.part --table bends.csv --out cut/.")
      == CommandResult { stdout: "p-a: cut 1, blank 100.00 x 60.00 mm\n" }
    expect read_file("cut/p-a.svg") is not none

    write_file("p-a.svg", plate)
    expect run_command("p-a.svg --table bends.csv --out ./.") == CommandResult {
      exit_code: 2,
      stderr: "flatpattern: p-a.svg would be replaced by the output: choose another --out\n",
    }

    expect read_file("p-a.svg") == plate
  })
}

// The same part and sizes, with a deeper base.
fn revised_angle() -> Text { angle.replace("depth=D", "depth=D+10") }

test "a sheet that can't be written doesn't leave the old one beside the new outline"
    with scenarios {
  with_order(angle, () => {
    expect run_command(command).exit_code == 0
    write_file("angle.part", revised_angle())
    main_host().edit_disk(disk => { disk.max_file_size = 1000 })

    expect run_command(command).exit_code == 3
    expect read_file("cut/angle-short.svg")?.contains("M0.00,58.25") == true
    expect read_file("cut/angle-short.html")?.contains("50.00 by 48.25") == false
  })
}

// Each size's cutting file and bending sheet.
fn angle_files(folder: Str) -> List<(Text?, Text?)> {
  ["short", "long"].map(size => {
    (read_file("{folder}/angle-{size}.svg"), read_file("{folder}/angle-{size}.html"))
  })
}

test "however a folder is spelled, it's made and gets the files, and an input in it is kept"
    with scenarios {
  start = each("jobs/cut", "./jobs/./cut", "/here/jobs//cut")
  folder = "{start}{each("", "/", "/.", "/./", "//.", "/./.")}"
  with_order(angle, () => {
    plain = run_command(command)
    expect plain.exit_code == 0
    expect run_command("angle.part --table bends.csv --out {folder}") == plain
    expect angle_files("jobs/cut") == angle_files("cut")

    input = "jobs/cut/angle-long.svg"
    for (text, inputs) in [
      (angle, "{input} --table bends.csv"),
      (bends, "angle.part --table {input}"),
    ] {
      write_file(input, text)
      expect run_command("{inputs} --out {folder}").exit_code == 2
      expect read_file(input) == text
    }
  })
}

test "wherever a run is stopped, a bending sheet is only ever beside its own outline"
    with scenarios {
  with_order(angle, () => {
    expect run_command(command).exit_code == 0
    earlier = angle_files("cut")
    write_file("angle.part", revised_angle())
    expect run_command("angle.part --table bends.csv --out revised").exit_code == 0
    revised = angle_files("revised")

    if simulate(() => run_command(command)).exit_code == 0 { expect angle_files("cut") == revised }
    for i, (svg, page) in angle_files("cut") {
      has_bends = page?.contains("<table>") == true
      expect not has_bends or (svg, page) == earlier[i] or (svg, page) == revised[i]
    }

    expect run_command(command).exit_code == 0
    expect angle_files("cut") == revised
  })
}

test "two runs into one folder leave the files of one or the other" with scenarios {
  with_order(angle, () => {
    write_file("revised.part", revised_angle())
    check_concurrent(command, "revised.part --table bends.csv --out cut")
  })
}

test "a disk that has no locks still gets its files" with scenarios {
  with_order(angle, () => {
    main_host().edit_disk(disk => { disk.has_flock = false })
    expect run_command(command).exit_code == 0
    expect read_file("cut/angle-long.html")?.contains("50.00 by 73.75") == true
  })
}
