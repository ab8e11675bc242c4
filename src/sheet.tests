import ./helpers { only_row, read_sheet }

fn refusal(contents: [u8]) -> Text {
  _ = read_sheet("s", contents) catch problem { return problem.text() }
  "accepted"
}

test "a sheet has trades with their items, and rows" {
  takeoff = read_sheet(
    "s",
    """
      // Ground floor
      trade Concrete
        item Mix 1:2:4: m3

      ADD  mix   1:2:4 : 2 x 3 m x 1 m x 500 mm  // pads
      """,
  )
  expect takeoff.trades.map(trade => trade.name.text) == ["Concrete"]
  item = takeoff.trades[0].items[0]
  expect item.name.text == "Mix 1:2:4" and item.unit == :m3

  row = only_row(takeoff)
  expect row.place == Place { sheet: "s", line: 5 }
  expect row.item_list.key == item.name.key
  expect row.times == Nat.from_u64(2) and row.size == Quantity.read("1.5", :m3)
}

test "a name may have a slash, and ignores the case and the form of an accent" {
  takeoff = read_sheet("s", "trade A\nitem Béton C25/30: m3\nadd BE\u{301}TON c25/30: 1 m3 // pads")
  item = takeoff.trades[0].items[0]
  row = only_row(takeoff)
  expect item.name.text == "Béton C25/30" and row.item_list.key == item.name.key
}

test "a trade's name is all the rest of its line, up to any comment" {
  takeoff = read_sheet("s", "trade 09: Finishes add Doors: 2 // by others")
  expect takeoff.trades.map(trade => trade.name.text) == ["09: Finishes add Doors: 2"]
  expect takeoff.entries.is_empty()
}

test "a sheet that was saved on Windows reads the same" {
  expect read_sheet("s", "\u{feff}trade A\r\n\r\nitem B: m\r\n")
    == read_sheet("s", "trade A\n\nitem B: m")
}

test "a byte-order mark changes nothing at the start of any line" {
  lines = [
    "trade A", "  threshold 0 m", "item B: m", "", "// hall", "repeat C: 2", "add B: 1 m", "end",
  ]
  line_end = each("\n", "\r\n")
  var marked = List<Text>()
  for line in lines { marked.push(each("", "\u{feff}") + line) }
  expect read_sheet("s", marked.join(line_end)) == read_sheet("s", lines.join("\n"))
}

test "a byte-order mark anywhere else is an ordinary character" {
  above = each("", "trade A\n")
  line =
    each("\u{feff}\u{feff}add B: 1", " \u{feff}add B: 1", "add\u{feff} B: 1", "\u{feff}\u{feff}")
  expect refusal(above + line).contains("a line begins with")
  expect refusal("{above}add B: 1 m\u{feff}").contains("isn't a unit")
  expect read_sheet("s", "trade \u{feff}A").trades[0].name.text == "\u{feff}A"
}

test refusal {
  ""                          => "accepted"
  "threshold 1 m2"            => "s:1: a threshold needs a trade above it"
  "trade"                     => "s:1: a name is missing after 'trade'"
  "item Walls: m2"            => "s:1: an item needs a trade above it"
  "trade A\nitem Walls m2"    => "s:2: a colon is missing, as in 'item Wall plaster: m2'"
  "add : 4 m"                 => "s:1: a name is missing after 'add'"
  "add Walls:"                => "s:1: a number is missing"
  "// hall\radd Walls: 4 m\r" => "s:1: lines have to end with LF or CR LF"
}

expect refusal("\nWalls: 4 m")
  == "s:2: a line begins with trade, threshold, item, let, add, deduct, repeat or end, not 'walls:'"

expect refusal("trade A\nitem Walls: sqm").starts_with("s:2: 'sqm' isn't a unit")
expect refusal(['\n', 0xb2]) == "s:2: this line isn't UTF-8 text"

// These are all of Unicode's mandatory line breaks, apart from LF.
const other_line_breaks = ["\r", "\u{b}", "\u{c}", "\u{85}", "\u{2028}", "\u{2029}"]

test "no line break lets a comment hide a row" {
  line_break = each(other_line_breaks)
  before = each("// hall", "add Walls: 1 m // hall", "add Walls: 1 m")
  expect refusal("\n{before}{line_break}add Walls: 4 m")
    == "s:2: lines have to end with LF or CR LF"
}

test "a line break with nothing on one side of it hides nothing, and is only a space" {
  line_break = each(other_line_breaks)
  expect read_sheet("s", "{line_break}\n{line_break}add Walls: 4 m // hall{line_break}")
    == read_sheet("s", "\nadd Walls: 4 m")
}

test "a group has to be opened with a count, and closed once" {
  expect refusal("repeat A: 2\nrepeat B: 3\nend") == "s:1: this repeat has no end"
  expect refusal("repeat A: 2\nend\nend") == "s:3: this end has no repeat"
  expect refusal("repeat A: 2\nend caps: 4") == "s:2: only a comment may follow 'end'"
  expect refusal("repeat 3 floors") == "s:1: a colon is missing, as in 'repeat Floors: 3'"
  expect refusal("repeat A: 2 m\nend") == "s:1: a repeat takes a count, not a length"
  expect refusal("repeat A: 1.5\nend") == "s:1: '1.5' needs a unit, or else to be a whole number"
}

test "a second colon can't turn a repeat's count into part of its name" {
  after_count = each("Rooms: 6", "x Rooms: 6", "add Doors: 6", "# drawn at 1:50")
  expect refusal("repeat Floors: 3 {after_count}\nend")
    == "s:1: a repeat has just one colon, as in 'repeat Floors and rooms: 3 x 6'"
}

test "groups nest 100 deep" {
  expect refusal("repeat A: 2\n".repeat(100) + "end\n".repeat(100)) == "accepted"
  expect refusal("repeat A: 2\n".repeat(101)) == "s:101: repeats can be nested at most 100 deep"
}
