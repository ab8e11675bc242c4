// Reads a takeoff sheet. Each line begins with a keyword, so no name can be mistaken for one.
//
//     trade Plastering
//     threshold 0.5 m2
//     item Wall plaster: m2
//     let Height: 2.7 m
//     repeat Floors: 3
//       add Wall plaster: (4.2 m + 3.1 m) x [Height]  // a comment
//       deduct Wall plaster: 900 mm x 2.1 m
//     end
part sheet_rules

import big { Nat }
import unicode
import ./measurement { Factors, LetValues, Measurement, Mistake }
import ./name { Name }
import ./problem { Place, Problem }
import ./quantity { Quantity, Unit }
import ./sheet_lines { Line }
import ./takeoff {
  Action, Entry, Group, Item, ItemList, Repeated, Row, Takeoff, Threshold, Trade, rows_of,
}

// A `let` line. Its figures aren't worked out until those of all the sheets have been read.
pub data Definition { place: Place, name: Name, figures: Factors }

// Groups are totalled by recursion, so a sheet mustn't be able to use up the stack.
const max_nesting = 100

// `open_groups` are those that haven't had their `end` yet, with the innermost last.
type Parser { takeoff: Takeoff = Takeoff {}, open_groups: List<Group> = [] }

// The `let` lines of all the sheets, wherever they stand.
pub fn definitions(sheets: [List<Line>]) -> List<Definition> {
  // Each is there once, in order. One that can't be read is never skipped.
  claim succeeds == every lines in sheets { has_readable_lets(lines) }
  claim if succeeds { result == sheets.flat_map(lines => definitions_in(lines)) }

  var found = List<Definition>()
  for lines in sheets {
    spec before = found
    for at, line in lines {
      invariant has_readable_lets(lines[..at])
      invariant found == before + definitions_in(lines[..at])

      if line.keyword != "let" { continue }
      definition = read_definition(line) catch Mistake(mistake) { fail mistake.at(line.place) }
      found.push(definition)
    }
  }

  found
}

// Reads the sheets as one. Each is parsed alone, so a group or a trade can't run on into the next.
pub fn parse_all(sheets: [List<Line>], lets: LetValues) -> Takeoff {
  // Each sheet is parsed once, and all of its rows and declarations are kept.
  claim if succeeds {
    parse.calls.size == sheets.size
      and result.entries == parse.calls.flat_map(call => call.result?.entries else [])
      and result.trades == parse.calls.flat_map(call => call.result?.trades else [])
  }

  claim if succeeds { parse never failed }
  claim before parse(lines, given) {
    at = parse.calls.size
    at < sheets.size and lines == sheets[at] and identical(given, lets)
  }

  var combined = Takeoff {}
  for at, lines in sheets {
    invariant parse.calls.size == at

    Takeoff { trades, entries } = take parse(lines, lets)
    combined.trades.append(trades)
    combined.entries.append(entries)
  }

  combined
}

fn parse(lines: [Line], lets: LetValues) -> Takeoff {
  // A line that can't be understood, or is out of place, is never skipped. Nothing else is refused.
  claim succeeds == is_well_formed(lines, lets)

  // Each row is there once, in order, inside exactly the `repeat` lines that enclose it.
  claim if succeeds {
    outline_of(result.entries) == lines.flat_map(line => line_outline(line, lets))
  }

  // So its multipliers are those of the `repeat` lines above it that haven't yet ended.
  claim if succeeds {
    rows_of(result.entries, 1) == read_down(lines.flat_map(line => line_outline(line, lets)), [])
  }

  // Each item and threshold is there once, and belongs to the nearest trade above it.
  claim if succeeds { are_declared_by(result.trades, lines, lets) }

  var parser = Parser {}
  for at, line in lines {
    invariant parser.outline() == lines[..at].flat_map(done => line_outline(done, lets))
    invariant are_declared_by(parser.takeoff.trades, lines[..at], lets)
    invariant parser.open_groups.size == depth_after(lines[..at]) <= max_nesting
    invariant (parser.takeoff.trades.size > 0) == has_trade(lines[..at])

    parser.read_line(line, lets) catch Mistake(mistake) { fail mistake.at(line.place) }
  }

  if parser.open_groups.last() is some(group) {
    fail Problem { place: group.place, message: "this repeat has no end" }
  }

  proof entries_read_down(parser.takeoff.entries, [], [])
  parser.takeoff
}

fn Parser.read_line(edit self, line: Line, lets: LetValues) {
  claim if succeeds {
    @outline() == (old self).outline() + line_outline(line, lets)
  }

  claim if succeeds {
    every of_items: Bool {
      declarations_of(@takeoff.trades, of_items)
        == declarations_of(old @takeoff.trades, of_items) + line_declarations(line, of_items, lets)
    }
  }

  claim if old @open_groups.size <= max_nesting {
    succeeds == may_follow(line, old @open_groups.size, old @takeoff.trades.size > 0, lets)
  }

  match line.keyword {
    "trade" => @takeoff.trades.push(Trade { name: read_name(line, line.rest) })
    "item" => {
      edit trade = @takeoff.trades.last() else fail line.problem("an item needs a trade above it")
      trade.items.push(read_item(line))
    }
    "threshold" => {
      edit trade =
        @takeoff.trades.last() else fail line.problem("a threshold needs a trade above it")
      trade.thresholds.push(read_threshold(line, lets))
      prove declarations_of(@takeoff.trades, of_items: true)
        == declarations_of(old @takeoff.trades, of_items: true)
      prove declarations_of(@takeoff.trades, of_items: false)
        == declarations_of(old @takeoff.trades, of_items: false)
          + line_declarations(line, of_items: false, lets)
    }
    "let" => {}  // This was read beforehand, by `definitions`.
    "add" => @add_entry(:row(read_row(line, :add, lets)))
    "deduct" => @add_entry(:row(read_row(line, :deduct, lets)))
    "repeat" => {
      if @open_groups.size == max_nesting {
        fail line.problem("repeats can be nested at most {max_nesting} deep")
      }

      @open_groups.push(read_group(line, lets))
    }
    "end" => {
      if not line.rest.is_empty() { fail line.problem("only a comment may follow 'end'") }
      group = @open_groups.pop() else fail line.problem("this end has no repeat")
      @add_entry(:group(group))
    }
    else => fail line.problem(
      "a line begins with trade, threshold, item, let, add, deduct, repeat or end,"
        + " not '{line.keyword}'"
    )
  }
}

fn Parser.add_entry(edit self, take entry: Entry) {
  claim @outline() == (old self).outline() + entry_outline(old entry)

  if edit @open_groups.last() is some(group) {
    group.entries.push(entry)
  } else {
    @takeoff.entries.push(entry)
  }
}

fn read_name(line: Line, written: Str) -> Name {
  Name.read(written) else fail line.problem("a name is missing after '{line.keyword}'")
}

// Splits at the last colon, since a name such as "Concrete 1:2:4" has its own.
fn read_name_and_value(line: Line, example: Str) -> (Name, Str) {
  (name, some(value)) = line.rest.cut_last(':')
    else fail line.problem("a colon is missing, as in '{line.keyword} {example}'")

  (read_name(line, name), value.trim())
}

fn read_item(line: Line) -> Item {
  claim if succeeds {
    line.rest.cut_last(':').1 is some(symbol)
      and Unit.from_symbol(symbol.trim()) == result.unit
      and result.place == line.place
      and has_name(line, result.name)
  }

  (name, symbol) = read_name_and_value(line, "Wall plaster: m2")
  unit = Unit.from_symbol(symbol) else fail Mistake.unknown_unit(symbol)

  Item { place: line.place, name, unit }
}

fn read_threshold(line: Line, lets: LetValues) -> Threshold {
  claim succeeds == (measurement.parse_threshold(line.rest, lets) returns _)
  claim if succeeds {
    measurement.is_written_size(result.size, line.rest, lets) and result.place == line.place
  }

  Threshold(line.place, measurement.parse_threshold(line.rest, lets))
}

const not_in_a_name = ascii_set(":[]")

fn read_definition(line: Line) -> Definition {
  claim if succeeds {
    line.rest.cut_last(':').1 is some(after_colon)
      and measurement.parse_factors(after_colon.trim()) returns factors
      and result.figures == factors
      and result.place == line.place
      and has_name(line, result.name)
  }

  (name, written) = read_name_and_value(line, "Height: 2.7 m")
  if name.text.find_in(not_in_a_name) is not none {
    fail line.problem("the name in a let may have no colon or square bracket")
  }

  Definition { place: line.place, name, figures: measurement.parse_factors(written) }
}

fn read_row(line: Line, action: Action, lets: LetValues) -> Row {
  claim if succeeds {
    has_figures(line, Measurement { times: result.times, size: result.size }, lets)
      and result.place == line.place
      and result.action == action
      and has_name(line, Name { text: result.item_list.text, key: result.item_list.key })
  }

  claim if succeeds and action is :deduct {
    line.rest.cut_last(':').1 is some(written)
      and measurement.parse_opening(written.trim(), lets) returns _
  }

  (Name { text, key }, figures) = take read_name_and_value(line, "Wall plaster: 4.2 m x 2.7 m")
  Measurement { times, size } = match action {
    :add => measurement.parse(figures, lets)
    :deduct => measurement.parse_opening(figures, lets)
  }

  Row(line.place, action, ItemList { text, key }, times, size)
}

// A group's name is only there for the reader. It may have no colon, since a count that was taken
// for part of it would never be missed.
fn read_group(line: Line, lets: LetValues) -> Group {
  // Nothing that's written after a colon is passed over: all of it goes into the count.
  claim if succeeds {
    line.rest.cut(':').1 is some(written)
      and measurement.parse(written.trim(), lets) returns count
      and count.times == result.times
  }

  claim if succeeds {
    has_figures(line, Measurement { times: result.times, size: Quantity.one() }, lets)
      and result.place == line.place
  }

  if line.rest.cut(':').1 is some(after_colon) and after_colon.has(':') {
    fail line.problem("a repeat has just one colon, as in 'repeat Floors and rooms: 3 x 6'")
  }

  (_, figures) = read_name_and_value(line, "Floors: 3")
  Measurement { times, size } = measurement.parse(figures, lets)
  if size.kind is not :count {
    fail line.problem("a repeat takes a count, not {size.kind.noun}")
  }

  proof size.ticks.equals_by_value(Quantity.one().ticks)
  Group { place: line.place, times }
}
