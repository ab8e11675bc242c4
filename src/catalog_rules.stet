// What a catalog should hold, for the claims in catalog.stet. None of this is built.
part of catalog

// `other` gives this item, which `trade` declared, another trade or unit.
spec fn contradicts_item(other: Trade, trade: Text, item: Item) -> Bool {
  any again in other.items {
    again.name.key == item.name.key and (other.name.key != trade or again.unit != item.unit)
  }
}

// `other` is the same trade, and has another threshold for the same kind of measure.
spec fn contradicts_threshold(other: Trade, trade: Text, threshold: Threshold) -> Bool {
  other.name.key == trade and any again in other.thresholds {
    again.size.kind == threshold.size.kind and again.size != threshold.size
  }
}

spec fn agree(trade: Trade, other: Trade) -> Bool {
  key = trade.name.key
  every item in trade.items { not contradicts_item(other, key, item) }
    and every threshold in trade.thresholds { not contradicts_threshold(other, key, threshold) }
}

spec fn disagree_at(place: Place, trade: Trade, other: Trade) -> Bool {
  key = trade.name.key
  any item in trade.items { item.place == place and contradicts_item(other, key, item) }
    or any threshold in trade.thresholds {
      threshold.place == place and contradicts_threshold(other, key, threshold)
    }
}

spec fn Catalog.has_item(self, trade: Text, item: Item) -> Bool {
  @items.get(item.name.key) is some(listing)
    and listing.trade == trade
    and listing.item.unit == item.unit
}

spec fn Catalog.has_threshold(self, trade: Text, threshold: Threshold) -> Bool {
  @thresholds.get((trade, threshold.size.kind)) is some(kept) and kept.size == threshold.size
}

spec fn Catalog.has_all_of(self, trade: Trade) -> Bool {
  @trade_names.has(trade.name.key)
    and every item in trade.items { @has_item(trade.name.key, item) }
    and every threshold in trade.thresholds { @has_threshold(trade.name.key, threshold) }
}

// All that it holds was declared by one of these trades, and is filed under the right key.
spec fn Catalog.has_only(self, trades: [Trade]) -> Bool {
  has_only_their_names = every key, text in @trade_names {
    any trade in trades { trade.name.key == key and trade.name.text == text }
  }

  has_only_their_items = every key, listing in @items {
    listing.item.name.key == key and any trade in trades {
      trade.name.key == listing.trade and trade.items.has(listing.item)
    }
  }

  has_only_their_thresholds = every key, threshold in @thresholds {
    threshold.size.kind == key.1
      and any trade in trades { trade.name.key == key.0 and trade.thresholds.has(threshold) }
  }

  has_only_their_names and has_only_their_items and has_only_their_thresholds
}
