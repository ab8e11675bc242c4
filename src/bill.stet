// Totals the rows. The spec functions say what a bill should hold, and the claims tie it to them.
import big { Integer, Nat }
import ./catalog { Catalog, Listing }
import ./item_list { items_of, names_one_item }
import ./name { Name }
import ./sheet { Entry, Item, Place, Problem, Repeated, Row, Threshold, Trade, rows_of }

// Each measured item's exact total, in ticks, by the key of its name.
pub type Totals = Map<Text, Integer>

pub type Effect = added | deducted | too_small

// `row` is for a single item. `times` is the product of all its multipliers, and `amount` is what
// it gives to that item.
pub data Working { row: Row, times: Nat, effect: Effect, amount: Integer }

pub data Bill { totals: Totals, workings: List<Working> }

// A row stands for one row for each of its items. The rules below it are about those.
spec fn own_rows(row: Row, catalog: Catalog) -> [Row] {
  if items_of(row, catalog) returns items { items.map(item => row.for_item(item)) } else { [] }
}

// The threshold that the trade of a row's item has for that kind of measure.
spec fn threshold_for(row: Row, catalog: Catalog) -> Int? {
  listing = catalog.items.get(row.item.key) else return none
  threshold = catalog.thresholds.get((listing.trade, listing.item.unit.kind)) else return none
  threshold.size.ticks.value()
}

// A row may be billed if its item is declared, and is measured in the same kind of unit. A
// deduction also needs a threshold to be judged by.
spec fn is_billable(row: Row, catalog: Catalog) -> Bool {
  catalog.items.get(row.item.key) is some(listing)
    and listing.item.unit.kind == row.size.kind
    and (row.action is :add or threshold_for(row, catalog) is not none)
}

spec fn is_billable_to_all(row: Row, catalog: Catalog) -> Bool {
  items_of(row, catalog) returns _
    and every own in own_rows(row, catalog) { is_billable(own, catalog) }
}

spec fn declares(trades: [Trade], trade: Text, item: Item) -> Bool {
  any written in trades { written.name.key == trade and written.items.has(item) }
}

spec fn gives(trades: [Trade], trade: Text, threshold: Threshold) -> Bool {
  any written in trades {
    written.name.key == trade and written.thresholds.has(threshold)
  }
}

// Ties the two rules above to what the user wrote. A row is judged by the unit on its item's line,
// and by the threshold on a line of that item's trade, wherever those lines are.
pub proof fn declarations_judge_a_row(trades: [Trade], trade: Text, item: Item, row: Row) {
  require declares(trades, trade, item) and item.name.key == row.item.key

  claim if Catalog.of(trades) returns catalog {
    every threshold: Threshold {
      if gives(trades, trade, threshold) and threshold.size.kind == item.unit.kind {
        threshold_for(row, catalog) == threshold.size.ticks.value()
      }
    }
  }

  // No other trade's threshold stands in for a missing one.
  claim if Catalog.of(trades) returns catalog {
    has_threshold = any threshold: Threshold {
      gives(trades, trade, threshold) and threshold.size.kind == item.unit.kind
    }

    is_billable(row, catalog)
      == (row.size.kind == item.unit.kind and (row.action is :add or has_threshold))
  }
}

// What one of a row's things gives to its item, before any multiplier.
spec fn amount_of_one(row: Row, catalog: Catalog) -> Int {
  size = row.size.ticks.value()
  match row.action {
    :add => size
    :deduct => if threshold_for(row, catalog) is some(limit) and size > limit { -size } else { 0 }
  }
}

spec fn has_only_billable_rows(entry: Entry, catalog: Catalog) -> Bool {
  match entry {
    :row(row) => is_billable_to_all(row, catalog)
    :group(group) => every inner in group.entries { has_only_billable_rows(inner, catalog) }
  }
}

spec fn has_bad_row_at(entry: Entry, place: Place, catalog: Catalog) -> Bool {
  match entry {
    :row(row) => row.place == place and not is_billable_to_all(row, catalog)
    :group(group) => any inner in group.entries { has_bad_row_at(inner, place, catalog) }
  }
}

spec fn own_amount_for(item: Text, own: Row, catalog: Catalog) -> Int {
  if own.item.key == item { own.times.value() * amount_of_one(own, catalog) } else { 0 }
}

// What an entry gives to an item. A group gives its multiplier times all that's inside it. This
// works from the rows outward, where the code passes the multipliers inward.
spec fn amount_for(item: Text, entry: Entry, catalog: Catalog) -> Int {
  match entry {
    :row(row) => own_rows(row, catalog).sum(own => own_amount_for(item, own, catalog))
    :group(group) =>
      group.times.value() * group.entries.sum(inner => amount_for(item, inner, catalog))
  }
}

// A row gives each of its items just what a row of its own would, and gives nothing to any other.
pub proof fn each_item_gets_its_own_row(row: Row, items: [Name], catalog: Catalog) {
  require items_of(row, catalog) returns listed and listed == items
  require is_billable_to_all(row, catalog)

  // A row of its own is never refused, by `own_row_is_for_its_item`.
  claim every item in items {
    if items_of(row.for_item(item), catalog) returns _ {
      amount_for(item.key, :row(row), catalog)
        == amount_for(item.key, :row(row.for_item(item)), catalog)
    }
  }

  claim every key: Text {
    if not items.any(item => item.key == key) { amount_for(key, :row(row), catalog) == 0 }
  }

  prove every item in items {
    if items_of(row.for_item(item), catalog) returns alone {
      alone.size == 1 and alone[0].key == item.key
    }
  } by {
    item_list.own_row_is_for_its_item(row, items, row.for_item(item), catalog)
  }
}

// Two rows with the same figures and the same items, in any order, give each item the same amount.
pub proof fn order_of_items_changes_nothing(row: Row, other: Row, key: Text, catalog: Catalog) {
  require row.action == other.action and row.times == other.times and row.size == other.size
  require items_of(row, catalog) returns items
    and items_of(other, catalog) returns others
    and is_permutation(items.map(item => item.key), others.map(item => item.key))

  claim amount_for(key, :row(row), catalog) == amount_for(key, :row(other), catalog)

  if items_of(row, catalog) returns items and items_of(other, catalog) returns others {
    prove items.map(item => item.key).has(key) == others.map(item => item.key).has(key)
    if items.first_where(item => item.key == key) is some(item) {
      amount_by_key(row, items, item, catalog)
      amount_by_key(other, others, item, catalog)
    }
  }
}

// Only an item's key matters, and not its spelling or where it stands in the list.
proof fn amount_by_key(row: Row, items: [Name], item: Name, catalog: Catalog) {
  claim items.map(one => row.for_item(one)).sum(own => own_amount_for(item.key, own, catalog))
    == items.map(one => one.key).count(key => key == item.key)
      * own_amount_for(item.key, row.for_item(item), catalog)

  if items.size > 0 { amount_by_key(row, items[..items.size - 1], item, catalog) }
}

spec fn worked_for(item: Text, workings: [Working]) -> Int {
  workings.sum(working => if working.row.item.key == item { working.amount.value() } else { 0 })
}

spec fn total_for(item: Text, totals: Totals) -> Int {
  if totals.get(item) is some(total) { total.value() } else { 0 }
}

spec fn Working.is_for(self, repeated: Repeated, catalog: Catalog) -> Bool {
  row = repeated.row
  one = amount_of_one(row, catalog)
  @row == row
    and is_billable(row, catalog)
    and @times.value() == repeated.repeats * row.times.value()
    and @amount.value() == @times.value() * one
    and @effect
      == if row.action is :add { :added } else if one < 0 { :deducted } else { :too_small }
}

// A row for each item of each row, with the product of the multipliers around it.
spec fn written_out(entries: [Entry], repeats: Int, catalog: Catalog) -> [Repeated] {
  rows_of(entries, repeats).flat_map(repeated => {
    own_rows(repeated.row, catalog).map(row => Repeated { row, repeats: repeated.repeats })
  })
}

spec fn are_workings_for(workings: [Working], rows: [Repeated], catalog: Catalog) -> Bool {
  workings.size == rows.size and every at, working in workings { working.is_for(rows[at], catalog) }
}

// There's a total for just those items that have a working, and it's the sum of their amounts.
spec fn adds_up(totals: Totals, workings: [Working]) -> Bool {
  every item: Text {
    total_for(item, totals) == worked_for(item, workings)
      and totals.has(item) == any working in workings { working.row.item.key == item }
  }
}

pub fn total(entries: [Entry], catalog: Catalog) -> Bill {
  // There's a bill exactly when every row may be billed, and otherwise the error is at a bad row.
  claim succeeds == every entry in entries { has_only_billable_rows(entry, catalog) }
  claim if fails Problem(problem) {
    any entry in entries { has_bad_row_at(entry, problem.place, catalog) }
  }

  // Each item gets all of its own rows, with every multiplier applied once, and nothing else.
  claim if succeeds {
    every item: Text {
      total_for(item, result.totals) == entries.sum(entry => amount_for(item, entry, catalog))
    }
  }

  // The workings explain the totals: each item of each row has one, in order, and they add up.
  claim if succeeds {
    are_workings_for(result.workings, written_out(entries, 1, catalog), catalog)
  }

  claim if succeeds { adds_up(result.totals, result.workings) }

  // A counted deduction is never ignored. If there's a bill, all of it was taken off.
  claim if succeeds {
    every working in result.workings {
      if working.row.action is :deduct and working.row.size.kind is :count {
        working.effect is :deducted and working.amount.value() == -working.times.value()
      }
    }
  }

  var workings = List<Working>()
  work_out(entries, Nat.from_u64(1), catalog, edit workings)
  Bill { totals: add_up(workings), workings }
}

// `repeats` is the product of the multipliers of all the groups around these entries.
fn work_out(entries: [Entry], repeats: Nat, catalog: Catalog, edit workings: List<Working>) {
  claim succeeds == every entry in entries { has_only_billable_rows(entry, catalog) }
  claim if fails Problem(problem) {
    any entry in entries { has_bad_row_at(entry, problem.place, catalog) }
  }

  claim if succeeds {
    every item: Text {
      worked_for(item, workings)
        == worked_for(item, old workings)
          + repeats.value() * entries.sum(entry => amount_for(item, entry, catalog))
    }
  }

  claim if succeeds {
    (old workings).is_prefix_of(workings)
      and are_workings_for(
        workings[old workings.size..],
        written_out(entries, repeats.value(), catalog),
        catalog,
      )
  }

  for at, entry in entries {
    // The workings only grow, by one for each item of each row of the entries that are done.
    invariant are_workings_for(
      workings[old workings.size..],
      written_out(entries[..at], repeats.value(), catalog),
      catalog,
    )
    invariant every item: Text {
      worked_for(item, workings)
        == worked_for(item, old workings)
          + repeats.value() * entries[..at].sum(done => amount_for(item, done, catalog))
    }

    match entry {
      :row(row) => work_out_items(row, repeats, catalog, edit workings)
      :group(group) => work_out(group.entries, repeats.mul(group.times), catalog, edit workings)
    }
  }
}

fn work_out_items(row: Row, repeats: Nat, catalog: Catalog, edit workings: List<Working>) {
  claim succeeds == is_billable_to_all(row, catalog)
  claim if fails Problem(problem) { problem.place == row.place }
  claim if succeeds {
    every item: Text {
      worked_for(item, workings)
        == worked_for(item, old workings) + repeats.value() * amount_for(item, :row(row), catalog)
    }
  }

  claim if succeeds {
    (old workings).is_prefix_of(workings)
      and are_workings_for(
        workings[old workings.size..],
        own_rows(row, catalog).map(own => Repeated { row: own, repeats: repeats.value() }),
        catalog,
      )
  }

  // Most rows have one item, and are quicker without a list.
  if names_one_item(row) {
    workings.push(work_out_row(row, repeats, catalog))
    return
  }

  spec rows = own_rows(row, catalog)
  for at, item in take items_of(row, catalog) {
    invariant (old workings).is_prefix_of(workings)
    invariant are_workings_for(
      workings[old workings.size..],
      rows[..at].map(own => Repeated { row: own, repeats: repeats.value() }),
      catalog,
    )
    invariant every key: Text {
      worked_for(key, workings)
        == worked_for(key, old workings)
          + repeats.value() * rows[..at].sum(own => own_amount_for(key, own, catalog))
    }

    workings.push(work_out_row(row.for_item(item), repeats, catalog))
  }
}

// `row` is for a single item.
fn work_out_row(take row: Row, repeats: Nat, catalog: Catalog) -> Working {
  claim succeeds == is_billable(row, catalog)
  claim if fails Problem(problem) { problem.place == row.place }
  claim if succeeds {
    result.row == row
      and result.amount.value()
        == repeats.value() * (row.times.value() * amount_of_one(row, catalog))
  }

  claim if succeeds {
    result.is_for(Repeated { row, repeats: repeats.value() }, catalog)
  }

  // An opening never adds to the bill, and small ones take nothing off, however many there are.
  claim if succeeds and row.action is :deduct {
    result.amount.value() <= 0
      and if threshold_for(row, catalog) is some(limit) and row.size.ticks.value() <= limit {
        result.amount.value() == 0
      }
  }

  listing = listing_for(row, catalog)
  effect: Effect = match row.action {
    :add => :added
    :deduct => if is_over_threshold(row, listing, catalog) { :deducted } else { :too_small }
  }

  times = repeats.mul(row.times)
  gross = times.mul(row.size.ticks).to_integer()
  amount = match effect {
    :added => gross
    :deducted => gross.neg()
    :too_small => Integer.from_int(0)
  }

  Working { row, times, effect, amount }
}

// Finds a row's item, and refuses a row of another kind of measure.
fn listing_for(row: Row, catalog: Catalog) -> read Listing {
  listing = catalog.items.get(row.item.key)
    else fail Problem { place: row.place, message: "no item line declares '{row.item.text}'" }

  item = listing.item
  if item.unit.kind != row.size.kind {
    fail Problem {
      place: row.place,
      message: "this row is {row.size.kind.noun}, but '{item.name.text}' is {item.unit.kind.noun}"
        + " in {item.unit.symbol()} (declared at {item.place.text()})",
    }
  }

  listing
}

// Judges a single opening, so no multiplier plays a part, not even the row's own.
fn is_over_threshold(opening: Row, listing: Listing, catalog: Catalog) -> Bool {
  item = listing.item
  kind = opening.size.kind
  threshold = catalog.thresholds.get((listing.trade, kind)) else fail Problem {
    place: opening.place,
    message: "the trade of '{item.name.text}' has no threshold for {kind.noun};"
      + " to deduct everything, give it 'threshold 0 {item.unit.symbol()}'",
  }

  opening.size.ticks.compare(threshold.size.ticks) > 0
}

fn add_up(workings: [Working]) -> Totals {
  claim adds_up(result, workings)

  var totals = Totals()
  for at, working in workings {
    invariant adds_up(totals, workings[..at])

    edit sum = totals.get_or_insert(working.row.item.key, Integer.from_int(0))
    sum = sum.add(working.amount)
  }

  totals
}
