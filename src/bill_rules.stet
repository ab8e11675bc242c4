// What a bill should hold, for the claims in bill.stet. None of this is built.
part of bill

// The keys of a row's items, or none if its list is refused.
spec fn listed_items(row: Row, catalog: Catalog) -> [Text] {
  if items_of(row, catalog) returns items { items } else { [] }
}

// The threshold that an item's trade has for that kind of measure.
spec fn threshold_for(item: Text, catalog: Catalog) -> Int? {
  listing = catalog.items.get(item) else return none
  threshold = catalog.thresholds.get((listing.trade, listing.item.unit.kind)) else return none
  threshold.size.ticks.value()
}

// A row may be billed to an item that's declared, and is measured in the same kind of unit. A
// deduction also needs a threshold to be judged by.
spec fn is_billable(row: Row, item: Text, catalog: Catalog) -> Bool {
  catalog.items.get(item) is some(listing)
    and listing.item.unit.kind == row.size.kind
    and (row.action is :add or threshold_for(item, catalog) is not none)
}

spec fn is_billable_to_all(row: Row, catalog: Catalog) -> Bool {
  items_of(row, catalog) returns _
    and every item in listed_items(row, catalog) { is_billable(row, item, catalog) }
}

spec fn declares(trades: [Trade], trade: Text, item: Item) -> Bool {
  any written in trades { written.name.key == trade and written.items.has(item) }
}

spec fn gives(trades: [Trade], trade: Text, threshold: Threshold) -> Bool {
  any written in trades {
    written.name.key == trade and written.thresholds.has(threshold)
  }
}

// Ties the two rules above to what the user wrote. A row is judged by the unit on its item's line,
// and by the threshold on a line of that item's trade, wherever those lines are.
pub proof fn declarations_judge_a_row(trades: [Trade], trade: Text, item: Item, row: Row) {
  require declares(trades, trade, item)

  claim if Catalog.of(trades) returns catalog {
    every threshold: Threshold {
      if gives(trades, trade, threshold) and threshold.size.kind == item.unit.kind {
        threshold_for(item.name.key, catalog) == threshold.size.ticks.value()
      }
    }
  }

  // No other trade's threshold stands in for a missing one.
  claim if Catalog.of(trades) returns catalog {
    has_threshold = any threshold: Threshold {
      gives(trades, trade, threshold) and threshold.size.kind == item.unit.kind
    }

    is_billable(row, item.name.key, catalog)
      == (row.size.kind == item.unit.kind and (row.action is :add or has_threshold))
  }
}

// What one of a row's things gives to one of its items, before any multiplier.
spec fn amount_of_one(row: Row, item: Text, catalog: Catalog) -> Int {
  size = row.size.ticks.value()
  match row.action {
    :add => size
    :deduct => if threshold_for(item, catalog) is some(limit) and size > limit { -size } else { 0 }
  }
}

spec fn has_only_billable_rows(entry: Entry, catalog: Catalog) -> Bool {
  match entry {
    :row(row) => is_billable_to_all(row, catalog)
    :group(group) => every inner in group.entries { has_only_billable_rows(inner, catalog) }
  }
}

spec fn has_bad_row_at(entry: Entry, place: Place, catalog: Catalog) -> Bool {
  match entry {
    :row(row) => row.place == place and not is_billable_to_all(row, catalog)
    :group(group) => any inner in group.entries { has_bad_row_at(inner, place, catalog) }
  }
}

// What a row gives to `item` by listing `listed`.
spec fn share_for(item: Text, row: Row, listed: Text, catalog: Catalog) -> Int {
  if listed == item { row.times.value() * amount_of_one(row, listed, catalog) } else { 0 }
}

// What an entry gives to an item. A group gives its multiplier times all that's inside it. This
// works from the rows outward, where the code passes the multipliers inward.
spec fn amount_for(item: Text, entry: Entry, catalog: Catalog) -> Int {
  match entry {
    :row(row) => listed_items(row, catalog).sum(listed => share_for(item, row, listed, catalog))
    :group(group) =>
      group.times.value() * group.entries.sum(inner => amount_for(item, inner, catalog))
  }
}

spec fn have_same_figures(row: Row, other: Row) -> Bool {
  row.action == other.action and row.times == other.times and row.size == other.size
}

// A row gives each of its items just what a row of its own would, and gives nothing to any other.
pub proof fn each_item_gets_its_own_row(row: Row, items: [Text], own: Row, catalog: Catalog) {
  require items_of(row, catalog) returns listed and listed == items
  require is_billable_to_all(row, catalog)

  spec item = own.item_list.key

  // A row of its own is never refused, by `own_row_is_for_its_item`.
  claim if items.has(item) and have_same_figures(row, own) and items_of(own, catalog) returns _ {
    amount_for(item, :row(row), catalog) == amount_for(item, :row(own), catalog)
  }

  claim every key: Text {
    if not items.has(key) { amount_for(key, :row(row), catalog) == 0 }
  }

  if items.has(item) {
    item_list.own_row_is_for_its_item(row, items, own, catalog)
    amount_by_count(row, items, item, catalog)
  }
}

// All that matters is how often an item is listed, and not where it stands in the list.
proof fn amount_by_count(row: Row, items: [Text], item: Text, catalog: Catalog) {
  claim items.sum(listed => share_for(item, row, listed, catalog))
    == items.count(listed => listed == item) * share_for(item, row, item, catalog)

  if items.size > 0 { amount_by_count(row, items[..items.size - 1], item, catalog) }
}

// Two rows with the same figures and the same items, in any order, give each item the same amount.
pub proof fn order_of_items_changes_nothing(row: Row, other: Row, key: Text, catalog: Catalog) {
  require have_same_figures(row, other)
  require items_of(row, catalog) returns items
    and items_of(other, catalog) returns others
    and is_permutation(items, others)

  claim amount_for(key, :row(row), catalog) == amount_for(key, :row(other), catalog)
}

spec fn worked_for(item: Text, workings: [Working]) -> Int {
  workings.sum(working => if working.item == item { working.amount.value() } else { 0 })
}

spec fn total_for(item: Text, totals: Totals) -> Int {
  if totals.get(item) is some(total) { total.value() } else { 0 }
}

// A row, one of its items, and the product of the multipliers around it.
spec data Share { row: Row, item: Text, repeats: Int }

spec fn Working.is_for(self, share: Share, catalog: Catalog) -> Bool {
  row = share.row
  one = amount_of_one(row, share.item, catalog)
  @row == row
    and @item == share.item
    and is_billable(row, share.item, catalog)
    and @times.value() == share.repeats * row.times.value()
    and @amount.value() == @times.value() * one
    and @effect
      == if row.action is :add { :added } else if one < 0 { :deducted } else { :too_small }
}

// There's a share for each item of each row, in order.
spec fn shares_of(entries: [Entry], repeats: Int, catalog: Catalog) -> [Share] {
  rows_of(entries, repeats).flat_map(repeated => {
    listed_items(repeated.row, catalog)
      .map(item => Share { row: repeated.row, item, repeats: repeated.repeats })
  })
}

spec fn are_workings_for(workings: [Working], shares: [Share], catalog: Catalog) -> Bool {
  workings.size == shares.size
    and every at, working in workings { working.is_for(shares[at], catalog) }
}

// There's a total for just those items that have a working, and it's the sum of their amounts.
spec fn adds_up(totals: Totals, workings: [Working]) -> Bool {
  every item: Text {
    total_for(item, totals) == worked_for(item, workings)
      and totals.has(item) == any working in workings { working.item == item }
  }
}
