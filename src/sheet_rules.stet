// What the lines of a sheet mean, for the claims in sheet.stet. None of this is built.
part of sheet

// One byte-order mark at the start of a line is no part of it.
spec fn file_lines(contents: [u8]) -> [List<u8>] {
  contents.parts('\n')
    .map(line => if line.starts_with([0xef, 0xbb, 0xbf]) { line[3..] } else { line })
}

// It's text, and has none of Unicode's mandatory line breaks, except in the space around it.
spec fn is_one_line(bytes: [u8]) -> Bool {
  bytes.utf8() is some(text) and every c in unicode.trim(text).chars {
    Int(c) is not 0x0b | 0x0c | 0x0d | 0x85 | 0x2028 | 0x2029
  }
}

spec fn says_nothing(bytes: [u8]) -> Bool {
  bytes.utf8() is some(text) and unicode.words(text.cut_text("//").0).is_empty()
}

// It has all the words before the comment.
spec fn Line.is_read_from(self, bytes: [u8]) -> Bool {
  text = bytes.utf8() else return false
  words = unicode.words(text.cut_text("//").0)
  words.size > 0 and @keyword == words[0].lower_ascii() and @rest == words[1..].join(" ")
}

spec fn are_lines_of(lines: [Line], sheet_name: Str, written: [List<u8>]) -> Bool {
  are_in_order = every at in 1..lines.size { lines[at - 1].place.line < lines[at].place.line }
  were_all_written = every line in lines {
    line.place.sheet == sheet_name
      and 1 <= line.place.line <= written.size
      and line.is_read_from(written[line.place.line - 1])
  }

  leave_none_out = every at, bytes in written {
    says_nothing(bytes) or any line in lines { line.place.line == at + 1 }
  }

  are_in_order and were_all_written and leave_none_out
}

// An outline is the rows, with a mark where each group opens and closes. It can be read off the
// lines, or off the entries, and only one nesting of the entries has a given outline.
spec type Mark = row(Row) | open(Place, Nat) | close

spec fn Line.outline(self, lets: LetValues) -> [Mark] {
  if @keyword == "add" and @row(:add, lets) returns row { return [:row(row)] }
  if @keyword == "deduct" and @row(:deduct, lets) returns row { return [:row(row)] }
  if @keyword == "repeat" and @group(lets) returns group { return [:open(@place, group.times)] }
  if @keyword == "end" { [:close] } else { [] }
}

spec fn entry_outline(entry: Entry) -> [Mark] {
  match entry {
    :row(row) => [:row(row)]
    :group(group) => [:open(group.place, group.times)]
      + group.entries.flat_map(inner => entry_outline(inner))
      + [:close]
  }
}

spec fn outline_of(entries: [Entry]) -> [Mark] { entries.flat_map(entry => entry_outline(entry)) }

spec fn open_outline(group: Group) -> [Mark] {
  [:open(group.place, group.times)] + outline_of(group.entries)
}

spec fn Parser.outline(self) -> [Mark] {
  outline_of(@takeoff.entries) + @open_groups.flat_map(group => open_outline(group))
}

// Reads an outline from the top, as a person would, with no tree. `open` has the multipliers of the
// `repeat` lines that haven't had their `end`, with the innermost first.
spec fn read_down(marks: [Mark], open: [Int]) -> [Repeated] {
  mark = marks.first() else return []
  match mark {
    :row(row) => [Repeated { row, repeats: product(open) }] + read_down(marks[1..], open)
    :open(_, times) => read_down(marks[1..], [times.value()] + open)
    :close => read_down(marks[1..], if open.is_empty() { [] } else { open[1..] })
  }
}

spec fn product(numbers: [Int]) -> Int {
  if numbers.is_empty() { 1 } else { product(numbers[1..]) * numbers[0] }
}

proof fn entry_reads_down(entry: Entry, open: [Int], rest: [Mark]) {
  claim read_down(entry_outline(entry) + rest, open)
    == entry.rows(product(open)) + read_down(rest, open)

  if entry is :group(group) {
    inside = [group.times.value()] + open
    entries_read_down(group.entries, inside, [:close] + rest)
  }
}

proof fn entries_read_down(entries: [Entry], open: [Int], rest: [Mark]) {
  claim read_down(outline_of(entries) + rest, open)
    == rows_of(entries, product(open)) + read_down(rest, open)

  if entries.size > 0 {
    last = entries[entries.size - 1]
    entry_reads_down(last, open, rest)
    entries_read_down(entries[..entries.size - 1], open, entry_outline(last) + rest)
  }
}

// The trades in order, each followed by its items, or else by its thresholds.
spec type Declaration = trade(Name) | item(Item) | threshold(Threshold)

spec fn Line.declarations(self, of_items: Bool, lets: LetValues) -> [Declaration] {
  if @keyword == "trade" and @name(@rest) returns name { return [:trade(name)] }
  if of_items and @keyword == "item" and @item() returns item { return [:item(item)] }
  if not of_items and @keyword == "threshold" and @threshold(lets) returns threshold {
    return [:threshold(threshold)]
  }

  []
}

spec fn trade_declarations(trade: Trade, of_items: Bool) -> [Declaration] {
  [Declaration.trade(trade.name)]
    + if of_items {
      trade.items.map(item => Declaration.item(item))
    } else {
      trade.thresholds.map(threshold => Declaration.threshold(threshold))
    }
}

spec fn declarations_of(trades: [Trade], of_items: Bool) -> [Declaration] {
  trades.flat_map(trade => trade_declarations(trade, of_items))
}

spec fn are_declared_by(trades: [Trade], lines: [Line], lets: LetValues) -> Bool {
  declarations_of(trades, of_items: true)
      == lines.flat_map(line => line.declarations(of_items: true, lets))
    and declarations_of(trades, of_items: false)
      == lines.flat_map(line => line.declarations(of_items: false, lets))
}

spec fn Line.definitions(self) -> [Definition] {
  if @keyword == "let" and @definition() returns definition { [definition] } else { [] }
}

spec fn has_readable_lets(lines: [Line]) -> Bool {
  every line in lines { line.keyword != "let" or line.definition() returns _ }
}

spec fn definitions_in(lines: [Line]) -> [Definition] { lines.flat_map(line => line.definitions()) }

// The line begins with a keyword, and the rest of it can be read as that keyword's. A `let` has
// been through `definitions`, which stops the bill if it can't be read.
spec fn Line.is_understood(self, lets: LetValues) -> Bool {
  match @keyword {
    "trade" => @name(@rest) returns _
    "item" => @item() returns _
    "threshold" => @threshold(lets) returns _
    "let" => true
    "add" => @row(:add, lets) returns _
    "deduct" => @row(:deduct, lets) returns _
    "repeat" => @group(lets) returns _
    "end" => @rest.is_empty()
    else => false
  }
}

// How many groups are open after these lines.
spec fn depth_after(lines: [Line]) -> Int {
  lines.count(line => line.keyword == "repeat") - lines.count(line => line.keyword == "end")
}

spec fn has_trade(lines: [Line]) -> Bool {
  any line in lines { line.keyword == "trade" }
}

spec fn Line.may_follow(self, depth: Int, is_in_trade: Bool, lets: LetValues) -> Bool {
  @is_understood(lets) and match @keyword {
    "item" | "threshold" => is_in_trade
    "repeat" => depth < 100
    "end" => depth > 0
    else => true
  }
}

spec fn is_in_place(lines: [Line], at: Int, lets: LetValues) -> Bool {
  0 <= at < lines.size
    and lines[at].may_follow(depth_after(lines[..at]), has_trade(lines[..at]), lets)
}

spec fn is_well_formed(lines: [Line], lets: LetValues) -> Bool {
  every at in 0..lines.size { is_in_place(lines, at, lets) } and depth_after(lines) == 0
}

// The name is what stands before the line's last colon.
spec fn Line.has_name(self, name: Name) -> Bool {
  name.text == @rest.cut_last(':').0.trim() and name.key == unicode.name_key(name.text)
}

// The figures are what stands after it.
spec fn Line.has_figures(self, figures: Measurement, lets: LetValues) -> Bool {
  @rest.cut_last(':').1 is some(written)
    and measurement.parse(written.trim(), lets) returns parsed
    and parsed == figures
}
