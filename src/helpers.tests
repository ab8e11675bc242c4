import ./definitions
import ./sheet { Sheet }

// Reads one sheet, as the command would if it were given no others.
pub fn read_sheet(name: Str, contents: [u8]) -> Sheet {
  sheets = [sheet.split_lines(name, contents)]
  sheet.parse_all(sheets, definitions.work_out(sheet.definitions(sheets)))
}
