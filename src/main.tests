// Runs the real main on a simulated machine, and checks what it prints, writes and exits with.
import server/scenarios { CommandResult, read_file, run_command, write_file }

pub const bends = "material,thickness,radius,correction\nsteel,1,1,1.75\n"

pub const angle = """
  part angle material=steel thickness=1
  base width=50 depth=D
  flap leg on=base edge=back height=H
  hole on=leg x=25 y=H-6 diameter=5
  size short D=30 H=20 quantity=4
  size long D=40 H=35.5

  """

pub const command = "angle.part --table bends.csv --out cut"
pub const nothing_written = "flatpattern: the order is refused, and nothing was written\n"

// Plays the scene on a new machine that has the command and just these files.
pub fn with_files(files: [(Str, [u8])], scene: fn()) {
  scenarios.run(main, autostart: false, files: files, scene)
}

// The machine has what `command` reads, with this text as the order.
pub fn with_order(text: Str, scene: fn()) {
  with_files([("bends.csv", bends), ("angle.part", text)], scene)
}

test "each size gets its files" with scenarios {
  with_order(angle, () => {
    expect run_command(command) == CommandResult {
      stdout: "angle-short: cut 4, blank 50.00 x 48.25 mm\nangle-long: cut 1, blank 50.00 x 73.75 mm\n",
    }

    expect read_file("cut/angle-short.svg")
        ?.contains("M0.00,48.25 L50.00,48.25 L50.00,0.00 L0.00,0.00 Z")
      == true
    expect read_file("cut/angle-short.html")?.contains("<b>Make 4</b>") == true
    expect read_file("cut/angle-long.html")?.contains("50.00 by 73.75") == true
    expect read_file("cut/angle-long.svg")
        ?.contains("M0.00,73.75 L50.00,73.75 L50.00,0.00 L0.00,0.00 Z")
      == true
  })
}

test "every refused size is reported, and the good ones aren't written" with scenarios {
  with_order("{angle}size low D=30 H=12\nsize flat D=2 H=20\n", () => {
    expect run_command(command) == CommandResult {
      exit_code: 1,
      stderr: "flatpattern: angle.part:4: size low: the hole at x=25.00 y=6.00 on leg is 1.50 from the bend of flap leg, and has to stay 2.00 clear\n"
        + "flatpattern: angle.part:2: size flat: the depth of base is 2.00, but its bends need more than 2.00\n"
        + nothing_written,
    }

    expect read_file("cut/angle-short.svg") is none
  })
}

test "a mistake is reported in the file that has it" with scenarios {
  with_order(angle.replace("steel", "brass"), () => {
    expect run_command(command) == CommandResult {
      exit_code: 1,
      stderr: "flatpattern: angle.part:1: the bend table has no row for brass 1.00 thick\n{nothing_written}",
    }

    write_file("angle.part", "{angle}vent x=1\n")
    expect run_command(command) == CommandResult {
      exit_code: 1,
      stderr: "flatpattern: angle.part:7: expected flap, hole, slot, cutout or size, but found 'vent'\n{nothing_written}",
    }

    write_file("angle.part", angle.replace("steel", "brass"))
    write_file("bends.csv", "{bends}brass,0,1,1\n")
    expect run_command(command) == CommandResult {
      exit_code: 1,
      stderr: "flatpattern: bends.csv:3: thickness must be more than 0\n{nothing_written}",
    }
  })
}

test "a file that can't be read or written has its own exit code" with scenarios {
  with_order(angle, () => {
    expect run_command("x.part -t bends.csv -o cut")
      == CommandResult { exit_code: 2, stderr: "flatpattern: \"x.part\": no such file or folder\n" }
    expect run_command("angle.part").exit_code == 2
    expect run_command("angle.part -t bends.csv -o bends.csv").exit_code == 3
    expect read_file("bends.csv") == bends
  })
}
