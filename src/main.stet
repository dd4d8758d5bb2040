// flatpattern ORDER --table FILE --out FOLDER
import cli
import io
import system
import ./bend_table
import ./job { Output }
import ./order
import ./refusal { Refusal }

// Nothing is written until every size has been accepted.
claim before io.save(_, _) { job.prepare returned _ }
claim before io.make_folders(_, _) { job.prepare returned _ }
claim before io.lock(_, _, _) { job.prepare returned _ }
claim never uses files except [files.read, io.make_folders, io.lock, io.save]

// Unfolds a sheet metal part, and writes a cutting outline and a bending sheet for each size
// ordered.
data Options {
  order: cli.File,  // the part's description, and the sizes wanted
  table: cli.File,  // the shop's bend corrections, as CSV
  out: cli.File,    // where to write the files
}

Options is cli.Cli {
  order as "ORDER", table as "-t --table FILE", out as "-o --out FOLDER"
}

// The ways that a run can fail, with the lines to show the user.
type Failure = refused(List<Text>) | read_failed(Text) | wrong_folder(Text) | write_failed(Text)

fn refused(file: cli.File, refusals: [Refusal]) -> Failure {
  :refused(refusals.map(each_one => "{file.text()}:{each_one.line}: {each_one.reason}"))
}

fn read(file: cli.File) -> Text {
  io.read_text(file.path()) catch e { fail Failure.read_failed("{e}") }
}

fn prepare(options: Options) -> List<Output> {
  table_text = read(options.table)
  order_text = read(options.order)
  sheets = bend_table.parse(table_text) catch e { fail refused(options.table, [e]) }
  wanted = order.parse(order_text) catch e { fail refused(options.order, [e]) }
  sheet = bend_table.find(sheets, wanted.sheet) catch e { fail refused(options.order, [e]) }
  job.prepare(wanted, sheet) catch e { fail refused(options.order, e.refusals) }
}

fn would_replace(input: cli.File, folder: Path, outputs: [Output]) -> Bool {
  outputs.any(output => {
    io.is_same_file(input.path(), "{folder}/{output.stem}.svg")
      or io.is_same_file(input.path(), "{folder}/{output.stem}.html")
  })
}

fn check_inputs_are_kept(options: Options, outputs: [Output]) {
  for input in [options.order, options.table] {
    is_in_the_way = would_replace(input, options.out.path(), outputs) catch e {
      fail Failure.write_failed("{e}")
    }

    if is_in_the_way {
      fail Failure.wrong_folder(
        "{input.text()} would be replaced by the output: choose another --out"
      )
    }
  }
}

const unfinished_sheet =
  "<!doctype html>\n<p>This bending sheet wasn't finished. Run the order again.</p>\n"

fn write(folder: Path, outputs: [Output]) {
  io.make_folders(folder)

  // Runs take turns, so that their files aren't mixed. A disk that has no locks is still written.
  // The folder gets no slash here, since that would make a path that ends in /. invalid.
  _lock: io.Lock? = io.lock(folder) catch io.Error { reason: :unsupported, .. } { none }
  for output in outputs {
    // An earlier run's sheet goes first, or stopping here could leave it beside the new outline.
    io.save("{folder}/{output.stem}.html", unfinished_sheet)
    io.save("{folder}/{output.stem}.svg", output.cutting_svg)
    io.save("{folder}/{output.stem}.html", output.bending_sheet)
  }
}

fn run(options: Options) {
  outputs = prepare(options)
  check_inputs_are_kept(options, outputs)
  write(options.out.path(), outputs) catch e { fail Failure.write_failed("{e}") }
  for output in outputs { Console.print(output.summary) }
}

fn report(exit_code: u8, message: Str) -> u8 {
  io.report(exit_code, "flatpattern: {system.unquoted_line(message)}")
}

fn main() -> u8 {
  options = cli.read<Options>("flatpattern") catch e { return cli.report(e) }
  run(options) catch failure {
    return match failure {
      :refused(messages) => {
        for message in messages { _ = report(1, message) }
        report(1, "the order is refused, and nothing was written")
      }
      :read_failed(message) | :wrong_folder(message) => report(2, message)
      :write_failed(message) => report(3, "not all the files were written: {message}")
    }
  }

  0
}
