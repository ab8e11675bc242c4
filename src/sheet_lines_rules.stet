// Which lines a file has, for the claims in sheet_lines.stet. None of this is built.
part of sheet_lines

// One byte-order mark at the start of a line is no part of it.
spec fn file_lines(contents: [u8]) -> [List<u8>] {
  contents.parts('\n')
    .map(line => if line.starts_with([0xef, 0xbb, 0xbf]) { line[3..] } else { line })
}

// It's text, and has none of Unicode's mandatory line breaks, except in the space around it.
spec fn is_one_line(bytes: [u8]) -> Bool {
  bytes.utf8() is some(text) and every c in unicode.trim(text).chars {
    Int(c) is not 0x0b | 0x0c | 0x0d | 0x85 | 0x2028 | 0x2029
  }
}

spec fn says_nothing(bytes: [u8]) -> Bool {
  bytes.utf8() is some(text) and unicode.words(text.cut_text("//").0).is_empty()
}

// It has all the words before the comment.
spec fn Line.is_read_from(self, bytes: [u8]) -> Bool {
  text = bytes.utf8() else return false
  words = unicode.words(text.cut_text("//").0)
  words.size > 0 and @keyword == words[0].lower_ascii() and @rest == words[1..].join(" ")
}

spec fn are_lines_of(lines: [Line], sheet_name: Str, written: [List<u8>]) -> Bool {
  are_in_order = every at in 1..lines.size { lines[at - 1].place.line < lines[at].place.line }
  were_all_written = every line in lines {
    line.place.sheet == sheet_name
      and 1 <= line.place.line <= written.size
      and line.is_read_from(written[line.place.line - 1])
  }

  leave_none_out = every at, bytes in written {
    says_nothing(bytes) or any line in lines { line.place.line == at + 1 }
  }

  are_in_order and were_all_written and leave_none_out
}
