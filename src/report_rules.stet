// What the lines of a bill should be, for the claims in report.stet. None of this is built.
part of report

type NamedTrade = MapEntry<Text, Text>
type ListedItem = MapEntry<Text, Listing>

spec fn working_lines(key: Text, unit: Unit, shown: [Working]) -> [BillLine] {
  shown.flat_map(one => if one.item == key { [BillLine.working(one, unit)] } else { [] })
}

// A measured item has its own total, and then its own workings in its own unit.
spec fn item_lines(listed: ListedItem, totals: Totals, shown: [Working]) -> [BillLine] {
  item = listed.value.item
  total = totals.get(listed.key) else return []
  [BillLine.total(item, total)] + working_lines(listed.key, item.unit, shown)
}

spec fn trade_lines(
  trade: Text,
  items: [ListedItem],
  totals: Totals,
  shown: [Working],
) -> [BillLine] {
  items.flat_map(item => if item.value.trade == trade {
    item_lines(item, totals, shown)
  } else {
    []
  })
}

// A trade that has a measured item gets a blank line, its name and its items.
spec fn section(
  trade: NamedTrade,
  catalog: Catalog,
  totals: Totals,
  shown: [Working],
) -> [BillLine] {
  items = trade_lines(trade.key, catalog.items.entry_list(), totals, shown)
  if items.is_empty() { [] } else { [BillLine.blank, :heading(trade.value)] + items }
}

spec fn sections(
  trades: [NamedTrade],
  catalog: Catalog,
  totals: Totals,
  shown: [Working],
) -> [BillLine] {
  trades.flat_map(trade => section(trade, catalog, totals, shown))
}

// The first section has no blank line above it.
spec fn is_layout_of(lines: [BillLine], all: [BillLine]) -> Bool {
  all == if lines.is_empty() { [] } else { [BillLine.blank] + lines }
}

spec fn times_billed(key: Text, lines: [BillLine]) -> Int {
  lines.count(line => line is :total(item, _) and item.name.key == key)
}

// Each total is for an item of the catalog, and each of those has a trade to be listed under.
pub spec fn can_list(catalog: Catalog, totals: Totals) -> Bool {
  every key, listing in catalog.items {
    listing.item.name.key == key and catalog.trade_names.has(listing.trade)
  } and every key, _ in totals { catalog.items.has(key) }
}

spec fn holds_lines(
  by_trade: Map<Text, List<BillLine>>,
  items: [ListedItem],
  totals: Totals,
  shown: [Working],
) -> Bool {
  every trade: Text {
    expected = trade_lines(trade, items, totals, shown)
    (by_trade.get(trade) else []) == expected and by_trade.has(trade) == (expected.size > 0)
  }
}

proof fn billed_once(catalog: Catalog, totals: Totals, shown: [Working]) {
  spec trades = catalog.trade_names.entry_list()
  claim every key: Text {
    if can_list(catalog, totals) {
      times_billed(key, sections(trades, catalog, totals, shown))
        == if totals.has(key) { 1 } else { 0 }
    }
  } by {
    billed_in_sections(key, trades, catalog, totals, shown)
  }
}

proof fn billed_in_sections(
  key: Text,
  trades: [NamedTrade],
  catalog: Catalog,
  totals: Totals,
  shown: [Working],
) {
  require can_list(catalog, totals)
  claim times_billed(key, sections(trades, catalog, totals, shown))
    == if totals.has(key) {
      trades.count(trade => trade.key == catalog.items[key].trade)
    } else {
      0
    }

  if trades.last() is some(last) {
    billed_in_sections(key, trades[..trades.size - 1], catalog, totals, shown)
    billed_in_trade(key, last.key, catalog.items.entry_list(), totals, shown)
  }
}

proof fn billed_in_trade(
  key: Text,
  trade: Text,
  items: [ListedItem],
  totals: Totals,
  shown: [Working],
) {
  require every item in items { item.value.item.name.key == item.key }
  claim times_billed(key, trade_lines(trade, items, totals, shown))
    == if totals.has(key) {
      items.count(item => item.key == key and item.value.trade == trade)
    } else {
      0
    }

  if items.last() is some(last) {
    billed_in_trade(key, trade, items[..items.size - 1], totals, shown)
    prove times_billed(key, working_lines(last.key, last.value.item.unit, shown)) == 0
  }
}
