// Puts a sheet's lines together: each declaration under its trade, and each row inside its groups.
// Every line begins with a keyword, so no name can be mistaken for one.
//
//     trade Plastering
//     threshold 0.5 m2
//     item Wall plaster: m2
//     let Height: 2.7 m
//     repeat Floors: 3
//       add Wall plaster: (4.2 m + 3.1 m) x [Height]  // a comment
//       deduct Wall plaster: 900 mm x 2.1 m
//     end
part sheet_rules

import big { Nat }
import ./measurement { LetValues, Mistake }
import ./name { Name }
import ./problem { Place, Problem }
import ./sheet_lines { Line }
import ./statement
import ./takeoff { Entry, Group, Item, Repeated, Row, Takeoff, Threshold, Trade, rows_of }

// Groups are totalled by recursion, so a sheet mustn't be able to use up the stack.
const max_nesting = 100

// `open_groups` are those that haven't had their `end` yet, with the innermost last.
type Parser { takeoff: Takeoff = Takeoff {}, open_groups: List<Group> = [] }

// Reads the sheets as one. Each is parsed alone, so a group or a trade can't run on into the next.
pub fn parse_all(sheets: [List<Line>], lets: LetValues) -> Takeoff {
  // Each sheet is parsed once, and all of its rows and declarations are kept.
  claim if succeeds {
    parse.calls.size == sheets.size
      and result.entries == parse.calls.flat_map(call => call.result?.entries else [])
      and result.trades == parse.calls.flat_map(call => call.result?.trades else [])
  }

  claim if succeeds { parse never failed }
  claim before parse(lines, given) {
    at = parse.calls.size
    at < sheets.size and lines == sheets[at] and identical(given, lets)
  }

  var combined = Takeoff {}
  for at, lines in sheets {
    invariant parse.calls.size == at

    Takeoff { trades, entries } = take parse(lines, lets)
    combined.trades.append(trades)
    combined.entries.append(entries)
  }

  combined
}

fn parse(lines: [Line], lets: LetValues) -> Takeoff {
  // A line that can't be understood, or is out of place, is never skipped. Nothing else is refused.
  claim succeeds == is_well_formed(lines, lets)

  // Each row is there once, in order, inside exactly the `repeat` lines that enclose it.
  claim if succeeds {
    outline_of(result.entries) == lines.flat_map(line => line_outline(line, lets))
  }

  // So its multipliers are those of the `repeat` lines above it that haven't yet ended.
  claim if succeeds {
    rows_of(result.entries, 1) == read_down(lines.flat_map(line => line_outline(line, lets)), [])
  }

  // Each item and threshold is there once, and belongs to the nearest trade above it.
  claim if succeeds { are_declared_by(result.trades, lines, lets) }

  var parser = Parser {}
  for at, line in lines {
    invariant parser.outline() == lines[..at].flat_map(done => line_outline(done, lets))

    // The trades hold just what the lines so far declare.
    invariant are_declared_by(parser.takeoff.trades, lines[..at], lets)
    invariant parser.open_groups.size == depth_after(lines[..at]) <= max_nesting
    invariant (parser.takeoff.trades.size > 0) == has_trade(lines[..at])

    parser.read_line(line, lets) catch Mistake(mistake) { fail mistake.at(line.place) }
  }

  if parser.open_groups.last() is some(group) {
    fail Problem { place: group.place, message: "this repeat has no end" }
  }

  proof entries_read_down(parser.takeoff.entries, [], [])
  parser.takeoff
}

fn Parser.read_line(edit self, line: Line, lets: LetValues) {
  claim if succeeds {
    @outline() == (old self).outline() + line_outline(line, lets)
  }

  claim if succeeds {
    items_by_trade(@takeoff.trades) == items_by_trade(old @takeoff.trades) + item_or_trade_on(line)
  }

  claim if succeeds {
    thresholds_by_trade(@takeoff.trades)
      == thresholds_by_trade(old @takeoff.trades) + threshold_or_trade_on(line, lets)
  }

  claim if old @open_groups.size <= max_nesting {
    succeeds == may_follow(line, old @open_groups.size, old @takeoff.trades.size > 0, lets)
  }

  match line.keyword {
    "trade" => @takeoff.trades.push(Trade { name: statement.read_trade_name(line) })
    "item" => {
      edit trade = @takeoff.trades.last() else fail line.problem("an item needs a trade above it")
      trade.items.push(statement.read_item(line))
    }
    "threshold" => {
      edit trade =
        @takeoff.trades.last() else fail line.problem("a threshold needs a trade above it")
      trade.thresholds.push(statement.read_threshold(line, lets))
    }
    "let" => {}  // This was read beforehand, by `definitions.gather`.
    "add" => @add_entry(:row(statement.read_row(line, :add, lets)))
    "deduct" => @add_entry(:row(statement.read_row(line, :deduct, lets)))
    "repeat" => {
      if @open_groups.size == max_nesting {
        fail line.problem("repeats can be nested at most {max_nesting} deep")
      }

      @open_groups.push(statement.read_group(line, lets))
    }
    "end" => {
      if not line.rest.is_empty() { fail line.problem("only a comment may follow 'end'") }
      group = @open_groups.pop() else fail line.problem("this end has no repeat")
      @add_entry(:group(group))
    }
    else => fail line.problem(
      "a line begins with trade, threshold, item, let, add, deduct, repeat or end,"
        + " not '{line.keyword}'"
    )
  }
}

fn Parser.add_entry(edit self, take entry: Entry) {
  claim @outline() == (old self).outline() + entry_outline(old entry)

  if edit @open_groups.last() is some(group) {
    group.entries.push(entry)
  } else {
    @takeoff.entries.push(entry)
  }
}
