// Splits a sheet's bytes into the lines that say something.
part sheet_lines_rules

import unicode
import ./problem { Place, Problem }

// A line that isn't blank, without its comment. Its keyword is in lower case, and the rest of its
// words have one space between them.
pub type Line { pub readonly place: Place, pub readonly keyword: Text, pub readonly rest: Text }

pub fn Line.problem(self, message: Str) -> Problem { Problem { place: @place, message } }

pub fn split(sheet_name: Str, contents: [u8]) -> List<Line> {
  // The file's lines are all there, once and in order, apart from those that say nothing.
  claim if succeeds { are_lines_of(result, sheet_name, file_lines(contents)) }

  // No comment can hide a row.
  claim succeeds == every bytes in file_lines(contents) { is_one_line(bytes) }

  var lines = List<Line>()
  written = contents.split('\n').list().map(bytes => without_byte_order_mark(bytes))
  prove written == file_lines(contents)
  for at, bytes in written {
    place = Place { sheet: sheet_name, line: at + 1 }
    text = bytes.utf8() else fail Problem { place, message: "this line isn't UTF-8 text" }
    if unicode.trim(text).chars.any(is_line_break) {
      fail Problem { place, message: "lines have to end with LF or CR LF" }
    }

    words = unicode.words(text.cut_text("//").0)
    [keyword, ..] = words else continue
    lines.push(Line { place, keyword: keyword.lower_ascii(), rest: words[1..].join(" ") })
  }

  lines
}

// Any line may begin with one, since sheets that each have their own may have been joined.
fn without_byte_order_mark(line: [u8]) -> [u8] { line.strip_prefix("\u{feff}") else line }

// An editor or a terminal may begin a new line at one of these, and a comment would then hide the
// rows after it.
fn is_line_break(c: Char) -> Bool {
  c is '\r' | '\u{b}' | '\u{c}' | '\u{85}' | '\u{2028}' | '\u{2029}'
}
