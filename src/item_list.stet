// Reads which items a row is for, as in "Plaster & Emulsion". An item's own name may have an
// ampersand too, as "Cut & fill" does, so this has to wait until all the items are declared.
import ./catalog { Catalog }
import ./name { Name }
import ./sheet { Problem, Row }

// Returns the row's items, in the order that they're written.
pub fn items_of(row: Row, catalog: Catalog) -> List<Name> {
  if not row.item.text.has('&') or catalog.items.has(row.item.key) { return [row.item] }

  items = parts_of(row.item.text).map(part => {
    Name.read(part) else fail Problem { place: row.place, message: "an item is missing beside '&'" }
  })

  refuse_repeats(items, row)
  items
}

// What stands between the ampersands. One that's within a word, as in "T&G", joins nothing.
fn parts_of(written: Str) -> List<Text> {
  words = written.split(' ').list()
  words.split_where(word => word == "&").map(part => part.join(" "))
}

fn refuse_repeats(items: [Name], row: Row) {
  var seen = Set<Text>()
  for item in items {
    if not seen.add(item.key) {
      fail Problem { place: row.place, message: "this row lists '{item.text}' twice" }
    }
  }
}
