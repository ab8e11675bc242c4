// Reads takeoff sheets, and prints their bill of quantities. Only this module reads or prints.
import cli
import io
import system
import ./bill
import ./catalog { Catalog }
import ./report
import ./sheet { Problem, Sheet }

// Totals a takeoff sheet into a bill of quantities. With no SHEET, it reads standard input.
data Options { file: cli.File? }

Options is cli.Cli { file as "SHEET" }

fn read_sheet(file: cli.File?) -> Sheet {
  named = file else return sheet.parse("stdin", io.read_stdin())
  sheet.parse(named.text(), io.read(named.path()))
}

fn run(options: Options) -> Text {
  takeoff = read_sheet(options.file)
  catalog = Catalog.of(takeoff.trades)
  report.bill_table(bill.total(takeoff.entries, catalog), catalog)
}

// Prints one line on standard error, with any control characters escaped, and returns the code.
fn report_error(exit_code: u8, message: Str) -> u8 {
  io.report(exit_code, "{system.unquoted_line(message)}")
}

fn main() -> u8 {
  options = cli.read<Options>("takeoff") catch e { return cli.report(e) }
  output = run(options) catch failure {
    return match failure {
      Problem(problem) => report_error(1, "{problem.place.text()}: {problem.message}")
      io.Error(e) => report_error(2, "takeoff: {e}")
    }
  }

  io.with_stdout(print => print(output)) catch e {
    return report_error(3, "takeoff: the output is incomplete: {e}")
  }

  0
}
