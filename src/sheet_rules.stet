// What the lines of a sheet mean, for the claims in sheet.stet. None of this is built.
part of sheet

// An outline is the rows, with a mark where each group opens and closes. It can be read off the
// lines, or off the entries, and only one nesting of the entries has a given outline.
spec type Mark = row(Row) | open(Place, Nat) | close

spec fn line_outline(line: Line, lets: LetValues) -> [Mark] {
  if line.keyword == "add" and statement.read_row(line, :add, lets) returns row {
    return [:row(row)]
  }

  if line.keyword == "deduct" and statement.read_row(line, :deduct, lets) returns row {
    return [:row(row)]
  }

  if line.keyword == "repeat" and statement.read_group(line, lets) returns group {
    return [:open(line.place, group.times)]
  }

  if line.keyword == "end" { [:close] } else { [] }
}

spec fn entry_outline(entry: Entry) -> [Mark] {
  match entry {
    :row(row) => [:row(row)]
    :group(group) => [:open(group.place, group.times)]
      + group.entries.flat_map(inner => entry_outline(inner))
      + [:close]
  }
}

spec fn outline_of(entries: [Entry]) -> [Mark] { entries.flat_map(entry => entry_outline(entry)) }

spec fn open_outline(group: Group) -> [Mark] {
  [:open(group.place, group.times)] + outline_of(group.entries)
}

spec fn Parser.outline(self) -> [Mark] {
  outline_of(@takeoff.entries) + @open_groups.flat_map(group => open_outline(group))
}

// Reads an outline from the top, as a person would, with no tree. `open` has the multipliers of the
// `repeat` lines that haven't had their `end`, with the innermost first.
spec fn read_down(marks: [Mark], open: [Int]) -> [Repeated] {
  mark = marks.first() else return []
  match mark {
    :row(row) => [Repeated { row, repeats: product(open) }] + read_down(marks[1..], open)
    :open(_, times) => read_down(marks[1..], [times.value()] + open)
    :close => read_down(marks[1..], if open.is_empty() { [] } else { open[1..] })
  }
}

spec fn product(numbers: [Int]) -> Int {
  if numbers.is_empty() { 1 } else { product(numbers[1..]) * numbers[0] }
}

proof fn entry_reads_down(entry: Entry, open: [Int], rest: [Mark]) {
  claim read_down(entry_outline(entry) + rest, open)
    == entry.rows(product(open)) + read_down(rest, open)

  if entry is :group(group) {
    inside = [group.times.value()] + open
    entries_read_down(group.entries, inside, [:close] + rest)
  }
}

proof fn entries_read_down(entries: [Entry], open: [Int], rest: [Mark]) {
  claim read_down(outline_of(entries) + rest, open)
    == rows_of(entries, product(open)) + read_down(rest, open)

  if entries.size > 0 {
    last = entries[entries.size - 1]
    entry_reads_down(last, open, rest)
    entries_read_down(entries[..entries.size - 1], open, entry_outline(last) + rest)
  }
}

// A trade keeps its items apart from its thresholds, and forgets how their lines were mixed. So the
// lines are compared with two lists. One has each trade followed by its items, and the other has
// each trade followed by its thresholds.
spec type Declaration = trade(Name) | item(Item) | threshold(Threshold)

spec fn items_by_trade(trades: [Trade]) -> [Declaration] {
  trades.flat_map(trade => {
    [Declaration.trade(trade.name)] + trade.items.map(item => Declaration.item(item))
  })
}

spec fn thresholds_by_trade(trades: [Trade]) -> [Declaration] {
  trades.flat_map(trade => {
    [Declaration.trade(trade.name)] + trade.thresholds.map(given => Declaration.threshold(given))
  })
}

spec fn trade_on(line: Line) -> [Declaration] {
  if line.keyword == "trade" and statement.read_trade_name(line) returns name {
    return [:trade(name)]
  }

  []
}

spec fn item_or_trade_on(line: Line) -> [Declaration] {
  if line.keyword == "item" and statement.read_item(line) returns item { return [:item(item)] }
  trade_on(line)
}

spec fn threshold_or_trade_on(line: Line, lets: LetValues) -> [Declaration] {
  if line.keyword == "threshold" and statement.read_threshold(line, lets) returns threshold {
    return [:threshold(threshold)]
  }

  trade_on(line)
}

spec fn are_declared_by(trades: [Trade], lines: [Line], lets: LetValues) -> Bool {
  items_by_trade(trades) == lines.flat_map(line => item_or_trade_on(line))
    and thresholds_by_trade(trades) == lines.flat_map(line => threshold_or_trade_on(line, lets))
}

// The line begins with a keyword, and the rest of it can be read as that keyword's. A `let` has
// been through `definitions.gather`, which stops the bill if it can't be read.
spec fn is_understood(line: Line, lets: LetValues) -> Bool {
  match line.keyword {
    "trade" => statement.read_trade_name(line) returns _
    "item" => statement.read_item(line) returns _
    "threshold" => statement.read_threshold(line, lets) returns _
    "let" => true
    "add" => statement.read_row(line, :add, lets) returns _
    "deduct" => statement.read_row(line, :deduct, lets) returns _
    "repeat" => statement.read_group(line, lets) returns _
    "end" => line.rest.is_empty()
    else => false
  }
}

// How many groups are open after these lines.
spec fn depth_after(lines: [Line]) -> Int {
  lines.count(line => line.keyword == "repeat") - lines.count(line => line.keyword == "end")
}

spec fn has_trade(lines: [Line]) -> Bool {
  any line in lines { line.keyword == "trade" }
}

spec fn may_follow(line: Line, depth: Int, is_in_trade: Bool, lets: LetValues) -> Bool {
  is_understood(line, lets) and match line.keyword {
    "item" | "threshold" => is_in_trade
    "repeat" => depth < 100
    "end" => depth > 0
    else => true
  }
}

spec fn is_in_place(lines: [Line], at: Int, lets: LetValues) -> Bool {
  0 <= at < lines.size
    and may_follow(lines[at], depth_after(lines[..at]), has_trade(lines[..at]), lets)
}

spec fn is_well_formed(lines: [Line], lets: LetValues) -> Bool {
  every at in 0..lines.size { is_in_place(lines, at, lets) } and depth_after(lines) == 0
}
