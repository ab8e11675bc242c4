import ./helpers { only_row, read_sheet, refusal }
import ./quantity { Quantity }

test "a sheet has trades with their items, and rows" {
  takeoff = read_sheet(
    "s",
    """
      // Ground floor
      trade Concrete
        item Mix 1:2:4: m3

      ADD  mix   1:2:4 : 2 x 3 m x 1 m x 500 mm  // pads
      """,
  )
  expect takeoff.trades.map(trade => trade.name.text) == ["Concrete"]
  item = takeoff.trades[0].items[0]
  expect item.name.text == "Mix 1:2:4" and item.unit == :m3

  row = only_row(takeoff)
  expect row.place == Place { sheet: "s", line: 5 }
  expect row.item_list.key == item.name.key
  expect row.times == Nat.from_u64(2) and row.size == Quantity.read("1.5", :m3)
}

test "a name may have a slash, and ignores the case and the form of an accent" {
  takeoff = read_sheet("s", "trade A\nitem Béton C25/30: m3\nadd BE\u{301}TON c25/30: 1 m3 // pads")
  item = takeoff.trades[0].items[0]
  row = only_row(takeoff)
  expect item.name.text == "Béton C25/30" and row.item_list.key == item.name.key
}

test "a trade's name is all the rest of its line, up to any comment" {
  takeoff = read_sheet("s", "trade 09: Finishes add Doors: 2 // by others")
  expect takeoff.trades.map(trade => trade.name.text) == ["09: Finishes add Doors: 2"]
  expect takeoff.entries.is_empty()
}

test refusal {
  ""                          => "accepted"
  "threshold 1 m2"            => "s:1: a threshold needs a trade above it"
  "trade"                     => "s:1: a name is missing after 'trade'"
  "item Walls: m2"            => "s:1: an item needs a trade above it"
  "trade A\nitem Walls m2"    => "s:2: a colon is missing, as in 'item Wall plaster: m2'"
  "add : 4 m"                 => "s:1: a name is missing after 'add'"
  "add Walls:"                => "s:1: a number is missing"
  "// hall\radd Walls: 4 m\r" => "s:1: lines have to end with LF or CR LF"
}

expect refusal("\nWalls: 4 m")
  == "s:2: a line begins with trade, threshold, item, let, add, deduct, repeat or end, not 'walls:'"

expect refusal("trade A\nitem Walls: sqm").starts_with("s:2: 'sqm' isn't a unit")

test "a group has to be opened with a count, and closed once" {
  expect refusal("repeat A: 2\nrepeat B: 3\nend") == "s:1: this repeat has no end"
  expect refusal("repeat A: 2\nend\nend") == "s:3: this end has no repeat"
  expect refusal("repeat A: 2\nend caps: 4") == "s:2: only a comment may follow 'end'"
  expect refusal("repeat 3 floors") == "s:1: a colon is missing, as in 'repeat Floors: 3'"
  expect refusal("repeat A: 2 m\nend") == "s:1: a repeat takes a count, not a length"
  expect refusal("repeat A: 1.5\nend") == "s:1: '1.5' needs a unit, or else to be a whole number"
}

test "a second colon can't turn a repeat's count into part of its name" {
  after_count = each("Rooms: 6", "x Rooms: 6", "add Doors: 6", "# drawn at 1:50")
  expect refusal("repeat Floors: 3 {after_count}\nend")
    == "s:1: a repeat has just one colon, as in 'repeat Floors and rooms: 3 x 6'"
}

test "groups nest 100 deep" {
  expect refusal("repeat A: 2\n".repeat(100) + "end\n".repeat(100)) == "accepted"
  expect refusal("repeat A: 2\n".repeat(101)) == "s:101: repeats can be nested at most 100 deep"
}
