// Lays out the bill for a terminal.
import unicode
import ./bill { Totals }
import ./catalog { Catalog }

// Trades and items come in the order that they were declared. Those with no rows are left out.
pub fn bill_table(totals: Totals, catalog: Catalog) -> Text {
  var lines_by_trade = Map<Text, List<List<Text>>>()
  for key, listing in catalog.items {
    total = totals.get(key) else continue
    item = listing.item
    lines_by_trade.get_or_insert(listing.trade, [])
      .push(["  {item.name.text}", item.unit.format(total), item.unit.symbol()])
  }

  var lines = List<List<Text>>()
  for key, name in catalog.trade_names {
    item_lines = lines_by_trade.get(key) else continue
    if not lines.is_empty() { lines.push([]) }
    lines.push([name])
    lines.extend(item_lines)
  }

  unicode.format_table(lines, [:left, :right])
}
