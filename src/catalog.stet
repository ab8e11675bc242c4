// The trades, thresholds and items that the sheets declare. Sheets may repeat a declaration, so
// that each can stand alone, but they may not contradict one another.
part catalog_rules

import ./key_sizes { KeySizes }
import ./problem { Place, Problem }
import ./quantity { Kind }
import ./takeoff { Item, Threshold, Trade }

// `trade` is the key of the trade's name.
pub data Listing { trade: Text, item: Item }

// Trades and items are filed by their names' keys, in the order of first declaration.
pub type Catalog {
  pub readonly trade_names: Map<Text, Text> = Map(),
  pub readonly items: Map<Text, Listing> = Map(),
  pub readonly thresholds: Map<(Text, Kind), Threshold> = Map(),
  pub readonly key_sizes: KeySizes = KeySizes(),
}
  // A trade has one threshold for each kind of measure, which is of that kind.
  claim every key, threshold in @thresholds { threshold.size.kind == key.1 }

  // A search by size can't miss an item.
  claim every key, _ in @items { @key_sizes.covers(key) }

pub fn Catalog.of(trades: [Trade]) -> Catalog {
  // A contradiction always stops the bill, and nothing else does. The error is at one of its lines.
  claim succeeds == every trade in trades {
    every other in trades { agree(trade, other) }
  }

  claim if fails Problem(problem) {
    any trade in trades {
      any other in trades { disagree_at(problem.place, trade, other) }
    }
  }

  // The catalog says all that was declared, and nothing that wasn't.
  claim if succeeds {
    every trade in trades { result.has_all_of(trade) }
  }

  claim if succeeds { result.has_only(trades) }

  var catalog = Catalog {}
  for at, trade in trades {
    // A first declaration is never replaced, so a later trade can't undo an earlier one.
    invariant every done in trades[..at] { catalog.has_all_of(done) }
    invariant catalog.has_only(trades)

    _ = catalog.trade_names.get_or_insert(trade.name.key, trade.name.text)
    for item in trade.items { catalog.add_item(trade.name.key, item) }
    for threshold in trade.thresholds { catalog.add_threshold(trade.name.key, threshold) }
    prove every item in trade.items { catalog.has_item(trade.name.key, item) }
    prove every threshold in trade.thresholds { catalog.has_threshold(trade.name.key, threshold) }
    prove every done in trades[..at] { catalog.has_all_of(done) }
  }

  catalog
}

fn Catalog.add_item(edit self, trade: Str, item: Item) {
  @key_sizes.add(item.name.key)
  first = @items.get_or_insert(item.name.key, Listing { trade, item })
  if first.trade != trade or first.item.unit != item.unit {
    fail Problem {
      place: item.place,
      message: "'{item.name.text}' has another trade or unit at {first.item.place.text()}",
    }
  }
}

fn Catalog.add_threshold(edit self, trade: Str, threshold: Threshold) {
  kind = threshold.size.kind
  first = @thresholds.get_or_insert((trade, kind), threshold)
  if first.size != threshold.size {
    fail Problem {
      place: threshold.place,
      message: "this trade has another threshold for {kind.noun} at {first.place.text()}",
    }
  }
}
