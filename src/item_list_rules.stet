// What a list of items means, and why the search in item_list.stet misses no reading of it. None of
// this is built.
part of item_list

spec fn joined(keys: [Text]) -> [u8] { keys.flat_map(key => key.bytes + joint.bytes) }

// The keys are all those of declared items, and spell the list. One item alone is a reading too.
spec fn is_reading(keys: [Text], list: [u8], catalog: Catalog) -> Bool {
  joined(keys) == list and every key in keys { catalog.items.has(key) }
}

// The row lists these declared items, in this order.
pub spec fn lists(row: Row, keys: [Text], catalog: Catalog) -> Bool {
  is_reading(keys, row.item_list.key.bytes + joint.bytes, catalog)
}

spec fn reads_as_list(row: Row, catalog: Catalog) -> Bool {
  any keys: List<Text> { lists(row, keys, catalog) and keys != [row.item_list.key] }
}

spec fn are_distinct(items: [Text]) -> Bool {
  every at, item in items {
    every earlier in items[..at] { earlier != item }
  }
}

// Declaring more items never moves a row to other ones. At most, it stops the bill.
pub proof fn more_items_move_no_row(row: Row, catalog: Catalog, larger: Catalog) {
  require every key, _ in catalog.items { larger.items.has(key) }

  claim if items_of(row, catalog) returns items and items_of(row, larger) returns later {
    later == items
  }

  if items_of(row, catalog) returns items { prove lists(row, items, larger) }
}

// A declared item's key and its joint fill this stretch of the list.
spec fn is_item_at(list: Str, start: Int, end: Int, catalog: Catalog) -> Bool {
  list.slice(start, end - joint.size) is some(key)
    and catalog.items.has(key)
    and end <= list.size
    and list.bytes[end - joint.size..end] == joint.bytes
}

// The list can be read as far as `start`, and an item runs from there to `end`.
spec fn may_be_last(starts: [Starts?], list: Str, start: Int, end: Int, catalog: Catalog) -> Bool {
  0 <= start < starts.size
    and (start == 0 or starts[start] is not none)
    and is_item_at(list, start, end, catalog)
}

// These are right for all the items that begin before `done`.
spec fn are_starts(starts: [Starts?], list: Str, done: Int, catalog: Catalog) -> Bool {
  starts.size == list.size + 1
    and every end in 0..starts.size {
      if starts[end] is some(found) {
        found.earliest <= found.latest < done
          and may_be_last(starts, list, found.earliest, end, catalog)
          and may_be_last(starts, list, found.latest, end, catalog)
      }
    }
    and every end in 0..starts.size {
      every start in 0..done {
        if may_be_last(starts, list, start, end, catalog) {
          starts[end] is some(found) and found.earliest <= start <= found.latest
        }
      }
    }
}

spec fn reading_to(list: Str, starts: [Starts?], end: Int, is_earliest: Bool) -> [Text] {
  decreases end

  some(some(found)) = starts.get(end) else return []
  start = if is_earliest { found.earliest } else { found.latest }
  key = list.slice(start, end - joint.size) else return []
  reading_to(list, starts, start, is_earliest) + [key]
}

proof fn is_read_back(list: Str, starts: [Starts?], end: Int, is_earliest: Bool, catalog: Catalog) {
  require are_starts(starts, list, list.size, catalog)
  require 0 <= end <= list.size and (end == 0 or starts[end] is not none)
  decreases end
  claim is_reading(reading_to(list, starts, end, is_earliest), list.bytes[..end], catalog)

  if starts[end] is some(found) {
    is_read_back(
      list,
      starts,
      if is_earliest { found.earliest } else { found.latest },
      is_earliest,
      catalog,
    )
  }
}

// The list can be read that far, and if the two ways to read it back agree, they give these keys.
spec fn is_found(keys: [Text], list: Str, starts: [Starts?], end: Int) -> Bool {
  (end == 0 or starts.get(end) is some(some(_)))
    and if reading_to(list, starts, end, true) == reading_to(list, starts, end, false) {
      keys == reading_to(list, starts, end, true)
    }
}

proof fn every_reading_is_found(
  keys: [Text],
  list: Str,
  starts: [Starts?],
  end: Int,
  catalog: Catalog,
) {
  require are_starts(starts, list, list.size, catalog)
  require 0 <= end <= list.size and is_reading(keys, list.bytes[..end], catalog)
  decreases keys.size
  claim is_found(keys, list, starts, end)

  key = keys.last() else return
  spec start = end - joint.size - key.size
  prove joined(keys) == joined(keys[..keys.size - 1]) + key.bytes + joint.bytes
  every_reading_is_found(keys[..keys.size - 1], list, starts, start, catalog)
  prove list.bytes[start..end - joint.size] == key.bytes
  prove may_be_last(starts, list, start, end, catalog)
}

proof fn whole_name_is_a_reading(row: Row, catalog: Catalog) {
  claim if catalog.items.has(row.item_list.key) { lists(row, [row.item_list.key], catalog) }
}

// An item of a list that has one reading has just one itself, or the list would have another.
pub proof fn own_row_is_for_its_item(row: Row, items: [Text], own: Row, catalog: Catalog) {
  require items_of(row, catalog) returns listed and listed == items
  require items.has(own.item_list.key)
  claim not (items_of(own, catalog) fails _)
  claim if items_of(own, catalog) returns alone { alone == [own.item_list.key] }

  if not row.item_list.key.has('&') { return }
  at = items.find(own.item_list.key) else return
  prove every inner: List<Text> {
    if lists(own, inner, catalog) { inner == [own.item_list.key] }
  } by {
    readings_splice(row, items, at, own, inner, catalog)
    spec spliced = items[..at] + inner + items[at + 1..]
    fewer_keys_than_bytes(spliced)
  }
}

// What `items_of` claims of every reading holds only of those that fit in a List, and one that a
// proof puts together could be of any size. This shows that it's no longer than its row, so it
// fits.
proof fn fewer_keys_than_bytes(keys: [Text]) {
  claim joined(keys).size >= 3 * keys.size

  if keys.size > 0 { fewer_keys_than_bytes(keys[..keys.size - 1]) }
}

proof fn readings_splice(
  row: Row,
  keys: [Text],
  at: Size,
  own: Row,
  inner: [Text],
  catalog: Catalog,
) {
  require lists(row, keys, catalog) and lists(own, inner, catalog)
  require at < keys.size and keys[at] == own.item_list.key
  claim lists(row, keys[..at] + inner + keys[at + 1..], catalog)

  prove keys == keys[..at] + [keys[at]] + keys[at + 1..]
}
