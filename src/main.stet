// Reads takeoff sheets, and prints their bill of quantities. Only this module reads or prints.
import cli
import io
import system
import ./bill
import ./catalog { Catalog }
import ./definitions
import ./problem { Problem }
import ./report
import ./sheet
import ./sheet_lines { Line }

// Totals takeoff sheets into a bill of quantities. With no SHEET, it reads standard input.
data Options {
  files: List<cli.File>,
  workings: Bool,  // under each item, show what each of its rows came to
}

Options is cli.Cli { files as "SHEET", workings as "-w --workings" }

// Its rows would be counted twice, as after `takeoff rules.txt *.txt`.
data RepeatedSheet { name: Text }

// The device and inode of each file that has been looked up, whatever its name or its contents.
spec fn identities() -> [(Int, Int)] {
  io.stat.calls.flat_map(call => if call.result is some(some(stat)) {
    [(stat.device, stat.inode)]
  } else {
    []
  })
}

spec fn are_distinct(found: [(Int, Int)]) -> Bool {
  every at, identity in found { not found[..at].has(identity) }
}

// Returns the lines of each sheet.
fn read_sheets(files: [cli.File]) -> List<List<Line>> {
  // There's one sheet for each file, and all of its lines are kept.
  claim if succeeds {
    sheet_lines.split.calls.size == max(files.size, 1)
      and result == sheet_lines.split.calls.map(call => call.result else [])
  }

  // No file is counted twice, and one look at each is enough to know that.
  claim if succeeds {
    io.stat.calls.size == files.size and are_distinct(identities())
  }

  claim before io.stat(path) {
    at = io.stat.calls.size
    at < files.size and path == files[at].path()
  }

  claim if succeeds { sheet_lines.split never failed }
  claim before sheet_lines.split(name, contents) {
    if files.is_empty() {
      name == "stdin" and last io.read_stdin returned input and input == contents
    } else {
      at = sheet_lines.split.calls.size
      at < files.size
        and name == files[at].text()
        and last io.read(path, _) returned held
        and path == files[at].path()
        and held == contents
    }
  }

  if files.is_empty() { return [sheet_lines.split("stdin", io.read_stdin())] }

  refuse_repeats(files)
  var sheets = List<List<Line>>()
  for at, file in files {
    invariant sheet_lines.split.calls.size == at

    contents = io.read(file.path())
    sheets.push(sheet_lines.split(file.text(), contents))
  }

  sheets
}

fn refuse_repeats(files: [cli.File]) {
  claim if succeeds {
    io.stat.calls.size == files.size and are_distinct(identities())
  }

  // Different files are never taken for one.
  claim if fails RepeatedSheet(_) { not are_distinct(identities()) }

  var seen = Set<(Int, Int)>()
  for at, file in files {
    invariant io.stat.calls.size == at
    invariant are_distinct(identities())
    invariant every identity: (Int, Int) { seen.has(identity) == identities().has(identity) }

    stat = io.stat(file.path()) else continue  // Reading it will say why it isn't there.
    if not seen.add((stat.device, stat.inode)) { fail RepeatedSheet { name: file.text() } }
  }
}

fn run(options: Options) -> Text {
  // The bill is worked out from all of the sheets that were read, and from nothing else.
  claim if succeeds {
    any read_sheets(files) returned sheets {
      identical(files, options.files[..])
        and definitions.gather(sheets) returns given
        and definitions.evaluate(given) returns lets
        and sheet.parse_all(sheets, lets) returns takeoff
        and Catalog.of(takeoff.trades) returns catalog
        and bill.total(takeoff.entries, catalog) returns totalled
        and result == report.bill_table(totalled, catalog, options.workings)
    }
  }

  sheets = read_sheets(options.files)
  lets = definitions.evaluate(definitions.gather(sheets))
  takeoff = sheet.parse_all(sheets, lets)
  catalog = Catalog.of(takeoff.trades)
  totalled = bill.total(takeoff.entries, catalog)
  for warning in report.warnings(totalled, catalog) { Log.line("{system.unquoted_line(warning)}") }
  report.bill_table(totalled, catalog, options.workings)
}

// Prints one line on standard error, with any control characters escaped, and returns the code.
fn report_error(exit_code: u8, message: Str) -> u8 {
  io.report(exit_code, "{system.unquoted_line(message)}")
}

fn main() -> u8 {
  // Unless it asks for help or is wrong, the command line is run as it was given.
  claim cli.read<Options> failed _ or run called
  claim before run(given) {
    any cli.read<Options>(_, _, _, _, _) returned read_options { read_options == given }
  }

  // A mistake stops the whole bill, and the exit code says so.
  claim before io.with_stdout(_) { run returned _ }
  claim if run failed _ { result != 0 }

  // With exit code 0, all of the bill was printed, and nothing else.
  claim if result == 0 {
    every run(_) returned output { io.printed() == output.bytes }
  }

  options = cli.read<Options>("takeoff") catch e { return cli.report(e) }
  output = run(options) catch failure {
    return match failure {
      Problem(problem) => report_error(1, problem.text())
      RepeatedSheet(repeated) => report_error(2, "takeoff: {repeated.name} is given twice")
      io.Error(e) => report_error(2, "takeoff: {e}")
    }
  }

  io.with_stdout(print => print(output)) catch e {
    return report_error(3, "takeoff: the output is incomplete: {e}")
  }

  0
}
