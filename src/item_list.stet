// Reads which items a row is for, as in "Plaster & Emulsion". An item's own name may have an
// ampersand too, as "Cut & fill" does, so this has to wait until all the items are declared.
part item_list_rules

import ./catalog { Catalog }
import ./problem { Problem }
import ./takeoff { ItemList, Row }

// An ampersand that's within a word, as in "T&G", joins nothing. A list is searched with one more
// joint at its end, so that every item has one after it.
const joint = " & "

// Where the last item may begin, if a list is read as declared items as far as some offset.
data Starts { earliest: Size, latest: Size }

// Returns the keys of the row's items, in the order that they're written.
pub fn items_of(row: Row, catalog: Catalog) -> List<Text> {
  // No row is for nothing, and none gives to an item twice.
  claim if succeeds { result.size > 0 and are_distinct(result) }
  claim if fails Problem(problem) { problem.place == row.place }

  // A row that lists declared items goes to just those, or else stops the bill.
  claim if succeeds {
    every keys: List<Text> {
      if lists(row, keys, catalog) { result == keys }
    }
  }

  // It's only ever taken for declared items that spell it.
  claim if succeeds { lists(row, result, catalog) }

  // An item's whole name is only refused if it's a list too.
  claim if fails and catalog.items.has(row.item_list.key) { reads_as_list(row, catalog) }

  // A name with no ampersand is never taken for a list.
  claim if not row.item_list.key.has('&') {
    succeeds == catalog.items.has(row.item_list.key)
      and if succeeds { result == [row.item_list.key] }
  }

  if not row.item_list.key.has('&') {
    if not catalog.items.has(row.item_list.key) { fail undeclared(row, row.item_list.text) }
    return [row.item_list.key]
  }

  items = read_list(row, catalog)
  refuse_duplicates(items, row)
  items
}

// Nothing is guessed: there has to be just one way to group the parts into declared items, even if
// they spell an item's whole name.
fn read_list(row: Row, catalog: Catalog) -> List<Text> {
  claim if succeeds { result.size > 0 and lists(row, result, catalog) }
  claim if succeeds {
    every keys: List<Text> {
      if lists(row, keys, catalog) { result == keys }
    }
  }

  claim if fails and catalog.items.has(row.item_list.key) { reads_as_list(row, catalog) }
  claim if fails Problem(problem) { problem.place == row.place }

  list = row.item_list.key + joint
  starts = starts_by_end(list, catalog)
  proof whole_name_is_a_reading(row, catalog)
  prove every keys: List<Text> {
    if lists(row, keys, catalog) { is_found(keys, list, starts, list.size) }
  } by {
    every_reading_is_found(keys, list, starts, list.size, catalog)
  }

  if starts[list.size] is none {
    unread = starts.find_last_where(found => found is not none) else 0
    if list[unread..].starts_with("& ") { fail row.problem("an item is missing beside '&'") }
    fail undeclared(row, unknown_words(row.item_list, list, unread, catalog))
  }

  keys = read_back(list, starts, is_earliest: true)
  other_keys = read_back(list, starts, is_earliest: false)
  proof is_read_back(list, starts, list.size, true, catalog)
  proof is_read_back(list, starts, list.size, false, catalog)
  if keys != other_keys {
    fail row.problem(
      "'{row.item_list.text}' can be read as more than one list of items:"
        + " as {quoted(keys, catalog)}, or as {quoted(other_keys, catalog)};"
        + " rename an item, or give each its own row"
    )
  }

  keys
}

// The row's own words from an offset in its list, up to the next declared item or the list's end.
fn unknown_words(written: ItemList, list: Str, start: Size, catalog: Catalog) -> Text {
  var end = start + 1
  while end < list.size {
    if list.bytes[..end].ends_with(joint) and item_sizes(list[end..], catalog).size > 0 { break }
    end += 1
  }

  as_written(written, start, end - joint.size)
}

// Spells the items as they were declared, so that the one to rename can be found.
fn quoted(keys: [Text], catalog: Catalog) -> Text {
  names = keys.map(key => "'{catalog.items[key].item.name.text}'")
  if names is [only] { "{only} alone" } else { names.join(" and ") }
}

// For each offset, how the list can be read if it ends there.
fn starts_by_end(list: Str, catalog: Catalog) -> List<Starts?> {
  claim are_starts(result, list, list.size, catalog)

  var starts: List<Starts?> = List.filled(list.size + 1, none)
  for start in 0..list.size {
    invariant are_starts(starts, list, start, catalog)

    if start > 0 and starts[start] is none { continue }
    spec before = starts
    sizes = item_sizes(list[start..], catalog)
    for at, size in sizes {
      invariant every end in 0..starts.size {
        starts[end]
          == if sizes[..at].any(done => start + done + joint.size == end) {
            Starts { earliest: before[end]?.earliest else start, latest: start }
          } else {
            before[end]
          }
      }

      end = start + size + joint.size
      starts[end] = Starts { earliest: starts[end]?.earliest else start, latest: start }
    }
  }

  starts
}

// The size of each item's key that the rest of a list begins with.
fn item_sizes(rest: Str, catalog: Catalog) -> List<Size> {
  claim every size in result { is_item_at(rest, 0, size + joint.size, catalog) }
  claim every end in 0..=rest.size {
    if is_item_at(rest, 0, end, catalog) { result.has(end - joint.size) }
  }

  var sizes = catalog.key_sizes.to_try(rest)
  prove every end in 0..=rest.size {
    if is_item_at(rest, 0, end, catalog) { sizes.has(end - joint.size) }
  }

  sizes.retain(size => {
    rest.slice(0, size) is some(key) and rest[size..].starts_with(joint) and catalog.items.has(key)
  })

  sizes
}

// The keys of one reading, found from the end by always taking the earliest start, or always the
// latest. Those two are the same only if the list has no other reading.
fn read_back(list: Str, starts: [Starts?], is_earliest: Bool) -> List<Text> {
  claim result == reading_to(list, starts, list.size, is_earliest)

  var keys = List<Text>(), end = list.size
  while starts[end] is some(found) {
    invariant reading_to(list, starts, end, is_earliest) + keys.reversed()
      == reading_to(list, starts, list.size, is_earliest)

    start = if is_earliest { found.earliest } else { found.latest }
    keys.push(list[start..end - joint.size])
    end = start
  }

  keys.reverse()
  keys
}

fn refuse_duplicates(items: [Text], row: Row) {
  claim succeeds == are_distinct(items)
  claim if fails Problem(problem) { problem.place == row.place }

  var seen = Set<Text>()
  for at, item in items {
    if seen.add(item) { continue }
    start = items[..at].sum(earlier => earlier.size + joint.size)
    fail row.problem("this row lists '{as_written(row.item_list, start, start + item.size)}' twice")
  }
}

fn undeclared(row: Row, words: Str) -> Problem { row.problem("no item line declares '{words}'") }

// The row's own spelling of the whole words between two offsets in its key. A word may have more or
// fewer bytes there, but a key has just the spaces that its text has. So counting spaces finds the
// same words in both.
fn as_written(written: ItemList, start: Int, end: Int) -> Text {
  words = written.text.split(' ').list()
  words[written.key[..start].count(" ")..written.key[..end].count(" ") + 1].join(" ")
}
