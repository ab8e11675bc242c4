// Lays out the bill for a terminal.
import unicode
import ./bill { Bill, Working }
import ./catalog { Catalog }
import ./quantity { Unit }

// Trades and items come in the order that they were declared. Those with no rows are left out.
pub fn bill_table(bill: Bill, catalog: Catalog, shows_workings: Bool) -> Text {
  var lines_by_item = Map<Text, List<List<Text>>>()
  if shows_workings {
    for working in bill.workings {
      key = working.row.item.key
      lines_by_item.get_or_insert(key, []).push(working_line(working, catalog.items[key].item.unit))
    }
  }

  var lines_by_trade = Map<Text, List<List<Text>>>()
  for key, listing in catalog.items {
    total = bill.totals.get(key) else continue
    item = listing.item
    edit trade_lines = lines_by_trade.get_or_insert(listing.trade, [])
    trade_lines.push(["  {item.name.text}", item.unit.format(total), item.unit.symbol()])
    if lines_by_item.get(key) is some(working_lines) { trade_lines.extend(working_lines) }
  }

  var lines = List<List<Text>>()
  for key, name in catalog.trade_names {
    trade_lines = lines_by_trade.get(key) else continue
    if not lines.is_empty() { lines.push([]) }
    lines.push([name])
    lines.extend(trade_lines)
  }

  unicode.format_table(lines, [:left, :right])
}

fn working_line(working: Working, unit: Unit) -> List<Text> {
  row = working.row
  figures = "{working.times} x {unit.format(row.size.ticks.to_integer())}"
  note = match working.effect {
    :added => "add {figures}"
    :deducted => "deduct {figures}"
    :too_small => "ignore {figures}, not over the threshold"
  }

  ["    {row.place.text()}", unit.format(working.amount), "", note]
}

// More was deducted than added. That may be meant, on a sheet of omissions, but seldom is.
pub fn warnings(bill: Bill, catalog: Catalog) -> List<Text> {
  bill.totals.filter_map((key, total) => {
    if not total.negative { return none }
    item = catalog.items[key].item
    "{item.place.text()}: warning: more is deducted from '{item.name.text}' than is added"
  })
}
