import ./helpers { read_sheet, refusal }

test "a sheet that was saved on Windows reads the same" {
  expect read_sheet("s", "\u{feff}trade A\r\n\r\nitem B: m\r\n")
    == read_sheet("s", "trade A\n\nitem B: m")
}

test "a byte-order mark changes nothing at the start of any line" {
  lines = [
    "trade A", "  threshold 0 m", "item B: m", "", "// hall", "repeat C: 2", "add B: 1 m", "end",
  ]
  line_end = each("\n", "\r\n")
  var marked = List<Text>()
  for line in lines { marked.push(each("", "\u{feff}") + line) }
  expect read_sheet("s", marked.join(line_end)) == read_sheet("s", lines.join("\n"))
}

test "a byte-order mark anywhere else is an ordinary character" {
  above = each("", "trade A\n")
  line =
    each("\u{feff}\u{feff}add B: 1", " \u{feff}add B: 1", "add\u{feff} B: 1", "\u{feff}\u{feff}")
  expect refusal(above + line).contains("a line begins with")
  expect refusal("{above}add B: 1 m\u{feff}").contains("isn't a unit")
  expect read_sheet("s", "trade \u{feff}A").trades[0].name.text == "\u{feff}A"
}

expect refusal(['\n', 0xb2]) == "s:2: this line isn't UTF-8 text"

// These are all of Unicode's mandatory line breaks, apart from LF.
const other_line_breaks = ["\r", "\u{b}", "\u{c}", "\u{85}", "\u{2028}", "\u{2029}"]

test "no line break lets a comment hide a row" {
  line_break = each(other_line_breaks)
  before = each("// hall", "add Walls: 1 m // hall", "add Walls: 1 m")
  expect refusal("\n{before}{line_break}add Walls: 4 m")
    == "s:2: lines have to end with LF or CR LF"
}

test "a line break with nothing on one side of it hides nothing, and is only a space" {
  line_break = each(other_line_breaks)
  expect read_sheet("s", "{line_break}\n{line_break}add Walls: 4 m // hall{line_break}")
    == read_sheet("s", "\nadd Walls: 4 m")
}
