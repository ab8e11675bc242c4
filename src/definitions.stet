// Gathers the `let` lines, and evaluates them. They may use one another in any order, but not in a
// circle.
part definitions_rules

import ./measurement { Factor, LetValues, Mistake, meaning_of }
import ./problem { Problem }
import ./sheet_lines { Line }
import ./statement { Definition }

// The most names that may be built one on another, counting both ends.
const max_chain = 100

// The `let` lines of all the sheets, wherever they stand.
pub fn gather(sheets: [List<Line>]) -> List<Definition> {
  // Each is there once, in order. One that can't be read is never skipped.
  claim succeeds == every lines in sheets { has_readable_lets(lines) }
  claim if succeeds { result == sheets.flat_map(lines => definitions_in(lines)) }

  var found = List<Definition>()
  for lines in sheets {
    spec before = found
    for at, line in lines {
      invariant has_readable_lets(lines[..at])
      invariant found == before + definitions_in(lines[..at])

      if line.keyword != "let" { continue }
      definition = statement.read_definition(line) catch Mistake(mistake) {
        fail mistake.at(line.place)
      }

      found.push(definition)
    }
  }

  found
}

pub fn evaluate(definitions: [Definition]) -> LetValues {
  // Each name is given once, and stands for what its figures come to, even if nothing uses it.
  claim if succeeds { are_distinct(definitions) }
  claim if succeeds {
    every definition in definitions { is_kept(definition, result) }
  }

  claim if succeeds {
    every key, _ in result {
      any definition in definitions { definition.name.key == key }
    }
  }

  positions = positions_by_key(definitions)
  order = in_order_of_need(definitions, positions)
  var lets = LetValues(), chains = Map<Text, Int>()
  for step, at in order {
    invariant every done in order[..step] { is_kept(definitions[done], lets) }
    invariant every key, _ in lets {
      any done in order[..step] { definitions[done].name.key == key }
    }

    spec before = lets
    definition = definitions[at]
    value = measurement.value_of_name(definition.figures, lets) catch mistake {
      fail mistake.at(definition.place)
    }

    chains[definition.name.key] = longest_chain(definition, chains)
    lets[definition.name.key] = value
    proof measurement.more_names_change_nothing(definition.figures, before, lets)
    prove every done in order[..step] { is_kept(definitions[done], lets) } by {
      measurement.more_names_change_nothing(definitions[done].figures, before, lets)
    }
  }

  lets
}

// `chains` has this length for each name that the definition uses.
fn longest_chain(definition: Definition, chains: Map<Text, Int>) -> Int {
  below = measurement.names_in(definition.figures).map(name => chains[name.key]).max() else 0
  if below == max_chain {
    fail Problem {
      place: definition.place,
      message: "names can be built on names in chains of at most {max_chain}",
    }
  }

  below + 1
}

fn positions_by_key(definitions: [Definition]) -> Map<Text, Size> {
  claim succeeds == are_distinct(definitions)

  var positions = Map<Text, Size>()
  for at, definition in definitions {
    invariant every key, done in positions { done < at and definitions[done].name.key == key }

    first = positions.get_or_insert(definition.name.key, at)
    if first != at {
      fail Problem {
        place: definition.place,
        message: "'{definition.name.text}' is already given at {definitions[first].place.text()}",
      }
    }
  }

  positions
}

// A definition is `begun` while those that it uses are being put in order.
type Progress = untouched | begun | done

// Returns the position of each definition, once, after those of all the names that it uses. This
// keeps its own stack, since a circle may be of any length.
fn in_order_of_need(definitions: [Definition], positions: Map<Text, Size>) -> List<Size> {
  claim if succeeds {
    every at in 0..definitions.size { result.has(at) }
  }

  claim if succeeds {
    every step, at in result { at < definitions.size and not result[..step].has(at) }
  }

  var order = List<Size>(), progress = List.filled(definitions.size, Progress.untouched)
  var waiting = List.filled_by(definitions.size, at => Size(at)).reversed()
  while waiting.last() is some(at) {
    // A definition goes into the order when it's done, and until then it's always waiting.
    invariant every one in 0..definitions.size { order.has(one) == (progress[one] is :done) }
    invariant every one in 0..definitions.size { progress[one] is :done or waiting.has(one) }

    definition = definitions[at]
    if progress[at] is not :untouched {
      if progress[at] is :begun { order.push(at) }
      progress[at] = :done
      _ = waiting.pop()
      continue
    }

    progress[at] = :begun
    for name in measurement.names_in(definition.figures) {
      used = positions.get(name.key) else continue  // Working it out will say that it's unknown.
      if progress[used] is :begun {
        fail Problem {
          place: definition.place,
          message: "'{definition.name.text}' depends on itself, through [{name.text}]",
        }
      }

      waiting.push(used)
    }
  }

  order
}
