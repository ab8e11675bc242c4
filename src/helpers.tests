import ./sheet { Sheet }

// Reads one sheet, as the command would if it were given no others.
pub fn read_sheet(name: Str, contents: [u8]) -> Sheet {
  sheet.parse_all([sheet.split_lines(name, contents)])
}
