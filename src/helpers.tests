// Helpers for the tests of single modules.
import ./definitions
import ./quantity { Quantity, Unit }
import ./sheet { Row, Sheet }

// Reads one sheet, as the command would if it were given no others.
pub fn read_sheet(name: Str, contents: [u8]) -> Sheet {
  sheets = [sheet.split_lines(name, contents)]
  sheet.parse_all(sheets, definitions.work_out(sheet.definitions(sheets)))
}

pub fn only_row(takeoff: Sheet) -> Row {
  [:row(row)] = takeoff.entries else panic("there's one row")
  row
}

pub fn quantity_of(number: Str, unit: Unit) -> Quantity {
  Quantity.read(number, unit) else panic("the test's number is valid")
}
