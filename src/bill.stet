// Totals the rows. The spec functions say what a bill should hold, and the claims tie it to them.
import big { Integer, Nat }
import ./catalog { Catalog }
import ./sheet { Entry, Place, Problem, Row }

// Each measured item's exact total, in ticks, by the key of its name.
pub type Totals = Map<Text, Integer>

// A row with all its multipliers applied. `amount` is what it gives to its item, in ticks.
pub data Working { row: Row, amount: Integer }

// A row may be billed if its item is declared, and is measured in the same kind of unit.
spec fn is_billable(row: Row, catalog: Catalog) -> Bool {
  catalog.items.get(row.item.key) is some(listing) and listing.item.unit.kind == row.size.kind
}

spec fn has_only_billable_rows(entry: Entry, catalog: Catalog) -> Bool {
  match entry {
    :row(row) => is_billable(row, catalog)
    :group(group) => every inner in group.entries { has_only_billable_rows(inner, catalog) }
  }
}

spec fn has_bad_row_at(entry: Entry, place: Place, catalog: Catalog) -> Bool {
  match entry {
    :row(row) => row.place == place and not is_billable(row, catalog)
    :group(group) => any inner in group.entries { has_bad_row_at(inner, place, catalog) }
  }
}

// What an entry gives to an item. A group gives its multiplier times all that's inside it. This
// works from the rows outward, where the code passes the multipliers inward.
spec fn amount_for(item: Text, entry: Entry) -> Int {
  match entry {
    :row(row) => if row.item.key == item { row.times.value() * row.size.ticks.value() } else { 0 }
    :group(group) => group.times.value() * group.entries.sum(inner => amount_for(item, inner))
  }
}

spec fn worked_for(item: Text, workings: [Working]) -> Int {
  workings.sum(working => if working.row.item.key == item { working.amount.value() } else { 0 })
}

spec fn total_for(item: Text, totals: Totals) -> Int {
  if totals.get(item) is some(total) { total.value() } else { 0 }
}

pub fn total(entries: [Entry], catalog: Catalog) -> Totals {
  // There's a bill exactly when every row may be billed, and otherwise the error is at a bad row.
  claim succeeds == every entry in entries { has_only_billable_rows(entry, catalog) }
  claim if fails Problem(problem) {
    any entry in entries { has_bad_row_at(entry, problem.place, catalog) }
  }

  // Each item gets all of its own rows, with every multiplier applied once, and nothing else.
  claim if succeeds {
    every item: Text {
      total_for(item, result) == entries.sum(entry => amount_for(item, entry))
    }
  }

  var workings = List<Working>()
  work_out(entries, Nat.from_u64(1), catalog, edit workings)
  add_up(workings)
}

// `repeats` is the product of the multipliers of all the groups around these entries.
fn work_out(entries: [Entry], repeats: Nat, catalog: Catalog, edit workings: List<Working>) {
  claim succeeds == every entry in entries { has_only_billable_rows(entry, catalog) }
  claim if fails Problem(problem) {
    any entry in entries { has_bad_row_at(entry, problem.place, catalog) }
  }

  claim if succeeds {
    every item: Text {
      worked_for(item, workings)
        == worked_for(item, old workings)
          + repeats.value() * entries.sum(entry => amount_for(item, entry))
    }
  }

  for at, entry in entries {
    invariant every item: Text {
      worked_for(item, workings)
        == worked_for(item, old workings)
          + repeats.value() * entries[..at].sum(done => amount_for(item, done))
    }

    match entry {
      :row(row) => workings.push(work_out_row(row, repeats, catalog))
      :group(group) => work_out(group.entries, repeats.mul(group.times), catalog, edit workings)
    }
  }
}

fn work_out_row(row: Row, repeats: Nat, catalog: Catalog) -> Working {
  check(row, catalog)
  Working { row, amount: repeats.mul(row.times).mul(row.size.ticks).to_integer() }
}

fn add_up(workings: [Working]) -> Totals {
  claim every item: Text { total_for(item, result) == worked_for(item, workings) }

  var totals = Totals()
  for at, working in workings {
    invariant every item: Text { total_for(item, totals) == worked_for(item, workings[..at]) }

    edit sum = totals.get_or_insert(working.row.item.key, Integer.from_int(0))
    sum = sum.add(working.amount)
  }

  totals
}

fn check(row: Row, catalog: Catalog) {
  claim succeeds == is_billable(row, catalog)
  claim if fails Problem(problem) { problem.place == row.place }

  listing = catalog.items.get(row.item.key)
    else fail Problem { place: row.place, message: "no item line declares '{row.item.text}'" }

  item = listing.item
  if item.unit.kind != row.size.kind {
    fail Problem {
      place: row.place,
      message: "this row is {row.size.kind.noun}, but '{item.name.text}' is {item.unit.kind.noun}"
        + " in {item.unit.symbol()} (declared at {item.place.text()})",
    }
  }
}
