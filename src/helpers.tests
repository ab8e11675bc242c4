// Helpers for the tests of single modules.
import ./definitions
import ./quantity { Quantity, Unit }
import ./sheet
import ./takeoff { Row, Takeoff }

// Reads one sheet, as the command would if it were given no others.
pub fn read_sheet(name: Str, contents: [u8]) -> Takeoff {
  sheets = [sheet.split_lines(name, contents)]
  sheet.parse_all(sheets, definitions.evaluate(sheet.definitions(sheets)))
}

pub fn only_row(takeoff: Takeoff) -> Row {
  [:row(row)] = takeoff.entries else panic("there's one row")
  row
}

pub fn quantity_of(number: Str, unit: Unit) -> Quantity {
  Quantity.read(number, unit) else panic("the test's number is valid")
}
