// Totals the rows. The spec functions say what a bill should hold, and the claims tie it to them.
import big { Integer }
import ./catalog { Catalog }
import ./sheet { Problem, Row }

// Each measured item's exact total, in ticks, by the key of its name.
pub type Totals = Map<Text, Integer>

// A row may be billed if its item is declared, and is measured in the same kind of unit.
spec fn is_billable(row: Row, catalog: Catalog) -> Bool {
  catalog.items.get(row.item.key) is some(listing) and listing.item.unit.kind == row.size.kind
}

// What a row gives to an item.
spec fn row_amount(row: Row, item: Text) -> Int {
  if row.item.key == item { row.times.value() * row.size.ticks.value() } else { 0 }
}

spec fn total_of(totals: Totals, item: Text) -> Int {
  if totals.get(item) is some(total) { total.value() } else { 0 }
}

pub fn total(rows: [Row], catalog: Catalog) -> Totals {
  claim succeeds == every row in rows { is_billable(row, catalog) }
  claim if succeeds {
    every item: Text {
      total_of(result, item) == rows.sum(row => row_amount(row, item))
    }
  }

  var totals = Totals()
  for at, row in rows {
    invariant every item: Text {
      total_of(totals, item) == rows[..at].sum(done => row_amount(done, item))
    }

    check(row, catalog)
    edit sum = totals.get_or_insert(row.item.key, Integer.from_int(0))
    sum = sum.add(row.times.mul(row.size.ticks).to_integer())
  }

  totals
}

fn check(row: Row, catalog: Catalog) {
  claim succeeds == is_billable(row, catalog)
  claim if fails Problem(problem) { problem.place == row.place }

  listing = catalog.items.get(row.item.key)
    else fail Problem { place: row.place, message: "no item line declares '{row.item.text}'" }

  item = listing.item
  if item.unit.kind != row.size.kind {
    fail Problem {
      place: row.place,
      message: "this row is {row.size.kind.noun}, but '{item.name.text}' is {item.unit.kind.noun}"
        + " in {item.unit.symbol()} (declared at {item.place.text()})",
    }
  }
}
