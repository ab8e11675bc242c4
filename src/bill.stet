// Totals the rows, and keeps a working for each item of each one.
part bill_rules

import big { Integer, Nat }
import ./catalog { Catalog, Listing }
import ./item_list { items_of }
import ./problem { Place, Problem }
import ./takeoff { Entry, Item, Row, Threshold, Trade, rows_of }

// Each measured item's exact total, in ticks, by the key of its name.
pub type Totals = Map<Text, Integer>

pub type Effect = added | deducted | too_small

// What a row gives to one of its items, whose key is `item`. `times` is the product of all the
// row's multipliers.
pub data Working { row: read Row, item: Text, times: Nat, effect: Effect, amount: Integer }

pub data Bill { totals: Totals, workings: List<Working> }

pub fn total(entries: [Entry], catalog: Catalog) -> Bill {
  // There's a bill exactly when every row may be billed, and otherwise the error is at a bad row.
  claim succeeds == every entry in entries { has_only_billable_rows(entry, catalog) }
  claim if fails Problem(problem) {
    any entry in entries { has_bad_row_at(entry, problem.place, catalog) }
  }

  // Each item gets all of its own rows, with every multiplier applied once, and nothing else.
  claim if succeeds {
    every item: Text {
      total_for(item, result.totals) == entries.sum(entry => amount_for(item, entry, catalog))
    }
  }

  // The workings explain the totals: each item of each row has one, in order, and they add up.
  claim if succeeds {
    are_workings_for(result.workings, shares_of(entries, 1, catalog), catalog)
  }

  claim if succeeds { adds_up(result.totals, result.workings) }

  // A counted deduction is never ignored. If there's a bill, all of it was taken off.
  claim if succeeds {
    every working in result.workings {
      if working.row.action is :deduct and working.row.size.kind is :count {
        working.effect is :deducted and working.amount.value() == -working.times.value()
      }
    }
  }

  var workings = List<Working>()
  work_out_entries(entries, Nat.from_u64(1), catalog, edit workings)
  Bill { totals: add_up(workings), workings }
}

// `repeats` is the product of the multipliers of all the groups around these entries.
fn work_out_entries(
  entries: [Entry],
  repeats: Nat,
  catalog: Catalog,
  edit workings: List<Working>,
) {
  from entries

  claim succeeds == every entry in entries { has_only_billable_rows(entry, catalog) }
  claim if fails Problem(problem) {
    any entry in entries { has_bad_row_at(entry, problem.place, catalog) }
  }

  claim if succeeds {
    every item: Text {
      worked_for(item, workings)
        == worked_for(item, old workings)
          + repeats.value() * entries.sum(entry => amount_for(item, entry, catalog))
    }
  }

  claim if succeeds {
    (old workings).is_prefix_of(workings)
      and are_workings_for(
        workings[old workings.size..],
        shares_of(entries, repeats.value(), catalog),
        catalog,
      )
  }

  for at, entry in entries {
    // The workings only grow, by one for each item of each row of the entries that are done.
    invariant are_workings_for(
      workings[old workings.size..],
      shares_of(entries[..at], repeats.value(), catalog),
      catalog,
    )
    invariant every item: Text {
      worked_for(item, workings)
        == worked_for(item, old workings)
          + repeats.value() * entries[..at].sum(done => amount_for(item, done, catalog))
    }

    match entry {
      :row(row) => work_out_row(row, repeats, catalog, edit workings)
      :group(group) =>
        work_out_entries(group.entries, repeats.mul(group.times), catalog, edit workings)
    }
  }
}

fn work_out_row(row: Row, repeats: Nat, catalog: Catalog, edit workings: List<Working>) {
  from row

  claim succeeds == is_billable_to_all(row, catalog)
  claim if fails Problem(problem) { problem.place == row.place }
  claim if succeeds {
    every item: Text {
      worked_for(item, workings)
        == worked_for(item, old workings) + repeats.value() * amount_for(item, :row(row), catalog)
    }
  }

  claim if succeeds {
    (old workings).is_prefix_of(workings)
      and are_workings_for(
        workings[old workings.size..],
        listed_items(row, catalog).map(item => Share { row, item, repeats: repeats.value() }),
        catalog,
      )
  }

  spec items = listed_items(row, catalog)
  for at, item in take items_of(row, catalog) {
    invariant (old workings).is_prefix_of(workings)
    invariant are_workings_for(
      workings[old workings.size..],
      items[..at].map(done => Share { row, item: done, repeats: repeats.value() }),
      catalog,
    )
    invariant every key: Text {
      worked_for(key, workings)
        == worked_for(key, old workings)
          + repeats.value() * items[..at].sum(done => share_for(key, row, done, catalog))
    }

    workings.push(work_out_item(row, item, repeats, catalog))
  }
}

fn work_out_item(row: Row, take item: Text, repeats: Nat, catalog: Catalog) -> Working {
  from row

  proved require catalog.items.has(item)
  claim succeeds == is_billable(row, item, catalog)
  claim if fails Problem(problem) { problem.place == row.place }
  claim if succeeds {
    result.is_for(Share { row, item, repeats: repeats.value() }, catalog)
  }

  // An opening never adds to the bill, and small ones take nothing off, however many there are.
  claim if succeeds and row.action is :deduct {
    result.amount.value() <= 0
      and if threshold_for(item, catalog) is some(limit) and row.size.ticks.value() <= limit {
        result.amount.value() == 0
      }
  }

  listing = catalog.items[item]
  refuse_other_kind(row, listing.item)
  effect: Effect = match row.action {
    :add => :added
    :deduct => if is_over_threshold(row, listing, catalog) { :deducted } else { :too_small }
  }

  times = repeats.mul(row.times)
  gross = times.mul(row.size.ticks).to_integer()
  amount = match effect {
    :added => gross
    :deducted => gross.neg()
    :too_small => Integer.from_int(0)
  }

  Working { row, item, times, effect, amount }
}

fn refuse_other_kind(row: Row, item: Item) {
  if item.unit.kind != row.size.kind {
    fail Problem {
      place: row.place,
      message: "this row is {row.size.kind.noun}, but '{item.name.text}' is {item.unit.kind.noun}"
        + " in {item.unit.symbol()} (declared at {item.place.text()})",
    }
  }
}

// Judges a single opening, so no multiplier plays a part, not even the row's own.
fn is_over_threshold(opening: Row, listing: Listing, catalog: Catalog) -> Bool {
  item = listing.item
  kind = opening.size.kind
  threshold = catalog.thresholds.get((listing.trade, kind)) else fail Problem {
    place: opening.place,
    message: "the trade of '{item.name.text}' has no threshold for {kind.noun};"
      + " to deduct everything, give it 'threshold 0 {item.unit.symbol()}'",
  }

  opening.size.ticks.compare(threshold.size.ticks) > 0
}

fn add_up(workings: [Working]) -> Totals {
  claim adds_up(result, workings)

  var totals = Totals()
  for at, working in workings {
    invariant adds_up(totals, workings[..at])

    edit sum = totals.get_or_insert(working.item, Integer.from_int(0))
    sum = sum.add(working.amount)
  }

  totals
}
