// The trades, thresholds and items that the sheets declare. Sheets may repeat a declaration, so
// that each can stand alone, but they may not contradict one another.
import ./quantity { Kind }
import ./sheet { Item, Problem, Threshold, Trade }

// `trade` is the key of the trade's name.
pub data Listing { trade: Text, item: Item }

// Each map is keyed by a name's key, and is in the order of first declaration.
pub data Catalog {
  trade_names: Map<Text, Text> = Map(),
  items: Map<Text, Listing> = Map(),
  thresholds: Map<(Text, Kind), Threshold> = Map(),  // A trade has one for each kind of measure.
}

pub fn Catalog.of(trades: [Trade]) -> Catalog {
  var catalog = Catalog {}
  for trade in trades {
    _ = catalog.trade_names.get_or_insert(trade.name.key, trade.name.text)
    for item in trade.items { catalog.add_item(trade.name.key, item) }
    for threshold in trade.thresholds { catalog.add_threshold(trade.name.key, threshold) }
  }

  catalog
}

fn Catalog.add_item(edit self, trade: Str, item: Item) {
  first = @items.get_or_insert(item.name.key, Listing { trade, item })
  if first.trade != trade or first.item.unit != item.unit {
    fail Problem {
      place: item.place,
      message: "'{item.name.text}' has another trade or unit at {first.item.place.text()}",
    }
  }
}

fn Catalog.add_threshold(edit self, trade: Str, threshold: Threshold) {
  kind = threshold.size.kind
  first = @thresholds.get_or_insert((trade, kind), threshold)
  if first.size != threshold.size {
    fail Problem {
      place: threshold.place,
      message: "this trade has another threshold for {kind.noun} at {first.place.text()}",
    }
  }
}
