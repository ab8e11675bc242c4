// Reads what follows the keyword, in each kind of line. A fault in a unit or in figures is left as
// a Mistake, for the caller to place at the line. Any other fault is a Problem.
part statement_rules

import unicode
import ./measurement { Factors, LetValues, Measurement, Mistake }
import ./name { Name }
import ./problem { Place }
import ./quantity { Quantity, Unit }
import ./sheet_lines { Line }
import ./takeoff { Action, Group, Item, ItemList, Row, Threshold }

// A `let` line. Its figures aren't worked out until those of all the sheets have been read.
pub data Definition { place: Place, name: Name, figures: Factors }

pub fn read_trade_name(line: Line) -> Name { read_name(line, line.rest) }

pub fn read_item(line: Line) -> Item {
  claim if succeeds {
    line.rest.cut_last(':').1 is some(symbol)
      and Unit.from_symbol(symbol.trim()) == result.unit
      and result.place == line.place
      and has_name(line, result.name)
  }

  (name, symbol) = read_name_and_value(line, "Wall plaster: m2")
  unit = Unit.from_symbol(symbol) else fail Mistake.unknown_unit(symbol)

  Item { place: line.place, name, unit }
}

pub fn read_threshold(line: Line, lets: LetValues) -> Threshold {
  claim succeeds == (measurement.parse_threshold(line.rest, lets) returns _)
  claim if succeeds {
    measurement.is_written_size(result.size, line.rest, lets) and result.place == line.place
  }

  Threshold(line.place, measurement.parse_threshold(line.rest, lets))
}

const not_in_a_name = ascii_set(":[]")

pub fn read_definition(line: Line) -> Definition {
  claim if succeeds {
    line.rest.cut_last(':').1 is some(after_colon)
      and measurement.parse_factors(after_colon.trim()) returns factors
      and result.figures == factors
      and result.place == line.place
      and has_name(line, result.name)
  }

  (name, written) = read_name_and_value(line, "Height: 2.7 m")
  if name.text.find_in(not_in_a_name) is not none {
    fail line.problem("the name in a let may have no colon or square bracket")
  }

  Definition { place: line.place, name, figures: measurement.parse_factors(written) }
}

pub fn read_row(line: Line, action: Action, lets: LetValues) -> Row {
  claim if succeeds {
    has_figures(line, Measurement { times: result.times, size: result.size }, lets)
      and result.place == line.place
      and result.action == action
      and has_name(line, Name { text: result.item_list.text, key: result.item_list.key })
  }

  claim if succeeds and action is :deduct {
    line.rest.cut_last(':').1 is some(written)
      and measurement.parse_opening(written.trim(), lets) returns _
  }

  (Name { text, key }, figures) = take read_name_and_value(line, "Wall plaster: 4.2 m x 2.7 m")
  Measurement { times, size } = match action {
    :add => measurement.parse(figures, lets)
    :deduct => measurement.parse_opening(figures, lets)
  }

  Row(line.place, action, ItemList { text, key }, times, size)
}

// A group's name is only there for the reader. It may have no colon, since a count that was taken
// for part of it would never be missed.
pub fn read_group(line: Line, lets: LetValues) -> Group {
  // Nothing that's written after a colon is passed over: all of it goes into the count.
  claim if succeeds {
    line.rest.cut(':').1 is some(written)
      and measurement.parse(written.trim(), lets) returns count
      and count.times == result.times
  }

  claim if succeeds {
    has_figures(line, Measurement { times: result.times, size: Quantity.one() }, lets)
      and result.place == line.place
  }

  if line.rest.cut(':').1 is some(after_colon) and after_colon.has(':') {
    fail line.problem("a repeat has just one colon, as in 'repeat Floors and rooms: 3 x 6'")
  }

  (_, figures) = read_name_and_value(line, "Floors: 3")
  Measurement { times, size } = measurement.parse(figures, lets)
  if size.kind is not :count {
    fail line.problem("a repeat takes a count, not {size.kind.noun}")
  }

  proof size.ticks.equals_by_value(Quantity.one().ticks)
  Group { place: line.place, times }
}

fn read_name(line: Line, written: Str) -> Name {
  Name.read(written) else fail line.problem("a name is missing after '{line.keyword}'")
}

// Splits at the last colon, since a name such as "Concrete 1:2:4" has its own.
fn read_name_and_value(line: Line, example: Str) -> (Name, Str) {
  (name, some(value)) = line.rest.cut_last(':')
    else fail line.problem("a colon is missing, as in '{line.keyword} {example}'")

  (read_name(line, name), value.trim())
}
