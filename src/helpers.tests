// Helpers for the tests of single modules.
import ./definitions
import ./quantity { Quantity, Unit }
import ./sheet
import ./sheet_lines
import ./takeoff { Row, Takeoff }

// Reads one sheet, as the command would if it were given no others.
pub fn read_sheet(name: Str, contents: [u8]) -> Takeoff {
  sheets = [sheet_lines.split(name, contents)]
  sheet.parse_all(sheets, definitions.evaluate(definitions.gather(sheets)))
}

// Says what stopped a sheet from being read, if anything did.
pub fn refusal(contents: [u8]) -> Text {
  _ = read_sheet("s", contents) catch problem { return problem.text() }
  "accepted"
}

pub fn only_row(takeoff: Takeoff) -> Row {
  [:row(row)] = takeoff.entries else panic("there's one row")
  row
}

pub fn quantity_of(number: Str, unit: Unit) -> Quantity {
  Quantity.read(number, unit) else panic("the test's number is valid")
}
