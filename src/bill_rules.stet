// What a bill should hold, for the claims in bill.stet. None of this is built.
part of bill

// A row stands for one row for each of its items. The rules below it are about those.
spec fn own_rows(row: Row, catalog: Catalog) -> [Row] {
  if items_of(row, catalog) returns items { items.map(item => row.for_item(item)) } else { [] }
}

// The threshold that the trade of a row's item has for that kind of measure.
spec fn threshold_for(row: Row, catalog: Catalog) -> Int? {
  listing = catalog.items.get(row.item.key) else return none
  threshold = catalog.thresholds.get((listing.trade, listing.item.unit.kind)) else return none
  threshold.size.ticks.value()
}

// A row may be billed if its item is declared, and is measured in the same kind of unit. A
// deduction also needs a threshold to be judged by.
spec fn is_billable(row: Row, catalog: Catalog) -> Bool {
  catalog.items.get(row.item.key) is some(listing)
    and listing.item.unit.kind == row.size.kind
    and (row.action is :add or threshold_for(row, catalog) is not none)
}

spec fn is_billable_to_all(row: Row, catalog: Catalog) -> Bool {
  items_of(row, catalog) returns _
    and every own in own_rows(row, catalog) { is_billable(own, catalog) }
}

spec fn declares(trades: [Trade], trade: Text, item: Item) -> Bool {
  any written in trades { written.name.key == trade and written.items.has(item) }
}

spec fn gives(trades: [Trade], trade: Text, threshold: Threshold) -> Bool {
  any written in trades {
    written.name.key == trade and written.thresholds.has(threshold)
  }
}

// Ties the two rules above to what the user wrote. A row is judged by the unit on its item's line,
// and by the threshold on a line of that item's trade, wherever those lines are.
pub proof fn declarations_judge_a_row(trades: [Trade], trade: Text, item: Item, row: Row) {
  require declares(trades, trade, item) and item.name.key == row.item.key

  claim if Catalog.of(trades) returns catalog {
    every threshold: Threshold {
      if gives(trades, trade, threshold) and threshold.size.kind == item.unit.kind {
        threshold_for(row, catalog) == threshold.size.ticks.value()
      }
    }
  }

  // No other trade's threshold stands in for a missing one.
  claim if Catalog.of(trades) returns catalog {
    has_threshold = any threshold: Threshold {
      gives(trades, trade, threshold) and threshold.size.kind == item.unit.kind
    }

    is_billable(row, catalog)
      == (row.size.kind == item.unit.kind and (row.action is :add or has_threshold))
  }
}

// What one of a row's things gives to its item, before any multiplier.
spec fn amount_of_one(row: Row, catalog: Catalog) -> Int {
  size = row.size.ticks.value()
  match row.action {
    :add => size
    :deduct => if threshold_for(row, catalog) is some(limit) and size > limit { -size } else { 0 }
  }
}

spec fn has_only_billable_rows(entry: Entry, catalog: Catalog) -> Bool {
  match entry {
    :row(row) => is_billable_to_all(row, catalog)
    :group(group) => every inner in group.entries { has_only_billable_rows(inner, catalog) }
  }
}

spec fn has_bad_row_at(entry: Entry, place: Place, catalog: Catalog) -> Bool {
  match entry {
    :row(row) => row.place == place and not is_billable_to_all(row, catalog)
    :group(group) => any inner in group.entries { has_bad_row_at(inner, place, catalog) }
  }
}

spec fn own_amount_for(item: Text, own: Row, catalog: Catalog) -> Int {
  if own.item.key == item { own.times.value() * amount_of_one(own, catalog) } else { 0 }
}

// What an entry gives to an item. A group gives its multiplier times all that's inside it. This
// works from the rows outward, where the code passes the multipliers inward.
spec fn amount_for(item: Text, entry: Entry, catalog: Catalog) -> Int {
  match entry {
    :row(row) => own_rows(row, catalog).sum(own => own_amount_for(item, own, catalog))
    :group(group) =>
      group.times.value() * group.entries.sum(inner => amount_for(item, inner, catalog))
  }
}

// A row gives each of its items just what a row of its own would, and gives nothing to any other.
pub proof fn each_item_gets_its_own_row(row: Row, items: [Name], catalog: Catalog) {
  require items_of(row, catalog) returns listed and listed == items
  require is_billable_to_all(row, catalog)

  // A row of its own is never refused, by `own_row_is_for_its_item`.
  claim every item in items {
    if items_of(row.for_item(item), catalog) returns _ {
      amount_for(item.key, :row(row), catalog)
        == amount_for(item.key, :row(row.for_item(item)), catalog)
    }
  }

  claim every key: Text {
    if not items.any(item => item.key == key) { amount_for(key, :row(row), catalog) == 0 }
  }

  prove every item in items {
    if items_of(row.for_item(item), catalog) returns alone {
      alone.size == 1 and alone[0].key == item.key
    }
  } by {
    item_list.own_row_is_for_its_item(row, items, row.for_item(item), catalog)
  }
}

// Two rows with the same figures and the same items, in any order, give each item the same amount.
pub proof fn order_of_items_changes_nothing(row: Row, other: Row, key: Text, catalog: Catalog) {
  require row.action == other.action and row.times == other.times and row.size == other.size
  require items_of(row, catalog) returns items
    and items_of(other, catalog) returns others
    and is_permutation(items.map(item => item.key), others.map(item => item.key))

  claim amount_for(key, :row(row), catalog) == amount_for(key, :row(other), catalog)

  if items_of(row, catalog) returns items and items_of(other, catalog) returns others {
    prove items.map(item => item.key).has(key) == others.map(item => item.key).has(key)
    if items.first_where(item => item.key == key) is some(item) {
      amount_by_key(row, items, item, catalog)
      amount_by_key(other, others, item, catalog)
    }
  }
}

// Only an item's key matters, and not its spelling or where it stands in the list.
proof fn amount_by_key(row: Row, items: [Name], item: Name, catalog: Catalog) {
  claim items.map(one => row.for_item(one)).sum(own => own_amount_for(item.key, own, catalog))
    == items.map(one => one.key).count(key => key == item.key)
      * own_amount_for(item.key, row.for_item(item), catalog)

  if items.size > 0 { amount_by_key(row, items[..items.size - 1], item, catalog) }
}

spec fn worked_for(item: Text, workings: [Working]) -> Int {
  workings.sum(working => if working.row.item.key == item { working.amount.value() } else { 0 })
}

spec fn total_for(item: Text, totals: Totals) -> Int {
  if totals.get(item) is some(total) { total.value() } else { 0 }
}

spec fn Working.is_for(self, repeated: Repeated, catalog: Catalog) -> Bool {
  row = repeated.row
  one = amount_of_one(row, catalog)
  @row == row
    and is_billable(row, catalog)
    and @times.value() == repeated.repeats * row.times.value()
    and @amount.value() == @times.value() * one
    and @effect
      == if row.action is :add { :added } else if one < 0 { :deducted } else { :too_small }
}

// A row for each item of each row, with the product of the multipliers around it.
spec fn written_out(entries: [Entry], repeats: Int, catalog: Catalog) -> [Repeated] {
  rows_of(entries, repeats).flat_map(repeated => {
    own_rows(repeated.row, catalog).map(row => Repeated { row, repeats: repeated.repeats })
  })
}

spec fn are_workings_for(workings: [Working], rows: [Repeated], catalog: Catalog) -> Bool {
  workings.size == rows.size and every at, working in workings { working.is_for(rows[at], catalog) }
}

// There's a total for just those items that have a working, and it's the sum of their amounts.
spec fn adds_up(totals: Totals, workings: [Working]) -> Bool {
  every item: Text {
    total_for(item, totals) == worked_for(item, workings)
      and totals.has(item) == any working in workings { working.row.item.key == item }
  }
}
