// Reads which items a row is for, as in "Plaster & Emulsion". An item's own name may have an
// ampersand too, as "Cut & fill" does, so this has to wait until all the items are declared.
import ./catalog { Catalog }
import ./name { Name }
import ./sheet { Problem, Row }

// A way to read a list's first few parts as declared items. The last item begins at part `start`.
data Reading { start: Int, last_item: Name, is_only_way: Bool }

pub spec fn are_distinct(items: [Name]) -> Bool {
  every at, item in items {
    every earlier in items[..at] { earlier.key != item.key }
  }
}

pub fn names_one_item(row: Row, catalog: Catalog) -> Bool {
  not row.item.text.has('&') or catalog.items.has(row.item.key)
}

// Returns the row's items, in the order that they're written.
pub fn items_of(row: Row, catalog: Catalog) -> List<Name> {
  // No row is for nothing, and none gives to an item twice.
  claim if succeeds { result.size > 0 and are_distinct(result) }
  claim if fails Problem(problem) { problem.place == row.place }

  // An item's own name is never taken for a list, and nor is a name with no ampersand.
  claim if catalog.items.has(row.item.key) or not row.item.text.has('&') {
    succeeds and result == [row.item]
  }

  if names_one_item(row, catalog) { return [row.item] }

  items = read_list(row, catalog)
  refuse_repeats(items, row)
  items
}

// Nothing is guessed: there has to be just one way to group the parts into declared items.
fn read_list(row: Row, catalog: Catalog) -> List<Name> {
  claim if succeeds { result.size > 0 }
  claim if fails Problem(problem) { problem.place == row.place }

  parts = parts_of(row.item.text)
  var readings = readings_of(parts, catalog)
  whole = readings[parts.size - 1] else {
    last_read = readings.find_last_where(reading => reading is not none)
    unread = if last_read is some(at) { parts[at + 1] } else { parts[0] }
    if unread.is_empty() { fail row.problem("an item is missing beside '&'") }
    fail row.problem("no item line declares '{unread}'")
  }

  if not whole.is_only_way {
    fail row.problem(
      "'{row.item.text}' can be read as more than one list of items; give each its own row"
    )
  }

  var items = List<Name>(), end = parts.size
  while end > 0 {
    Reading { start, last_item, .. } =
      take readings[end - 1].take() else panic("each reading follows on from another")
    items.push(last_item)
    end = start
  }

  items.reverse()
  items
}

// For each part, how the list can be read if it ends there.
fn readings_of(parts: [Text], catalog: Catalog) -> List<Reading?> {
  var readings = List<Reading?>()
  for end in 0..parts.size {
    var found: Reading? = none
    for start in max(end - catalog.most_ampersands, 0)..=end {
      is_only_start = start == 0 or (readings[start - 1]?.is_only_way else continue)
      written = parts[start..end + 1].join(" & ").replace("  ", " ")  // A part may be empty.
      last_item = Name.read(written) else continue
      if catalog.items.has(last_item.key) {
        found = Reading { start, last_item, is_only_way: is_only_start and found is none }
      }
    }

    readings.push(found)
  }

  readings
}

// What stands between the ampersands. One that's within a word, as in "T&G", joins nothing.
fn parts_of(written: Str) -> List<Text> {
  words = written.split(' ').list()
  words.split_where(word => word == "&").map(part => part.join(" "))
}

fn refuse_repeats(items: [Name], row: Row) {
  claim succeeds == are_distinct(items)
  claim if fails Problem(problem) { problem.place == row.place }

  var seen = Set<Text>()
  for item in items {
    if not seen.add(item.key) { fail row.problem("this row lists '{item.text}' twice") }
  }
}
