// Lays out the bill for a terminal.
part report_rules

import big { Integer }
import unicode
import ./bill { Bill, Totals, Working }
import ./catalog { Catalog, Listing }
import ./quantity { Unit }
import ./takeoff { Item }

// A line of the bill, before it's put into words.
type BillLine = blank | heading(Text) | total(read Item, read Integer) | working(read Working, Unit)

pub fn bill_table(bill: Bill, catalog: Catalog, shows_workings: Bool) -> Text {
  proved require can_list(catalog, bill.totals)

  shown = if shows_workings { bill.workings[..] } else { bill.workings[..0] }
  lines = lay_out(catalog, bill.totals, shown)
  unicode.format_table(lines.map(line => line.cells()), [:left, :right])
}

// Trades and items come in the order that they were declared. Those with no rows are left out.
fn lay_out(catalog: Catalog, totals: Totals, shown: [Working]) -> List<BillLine> {
  claim is_layout_of(result, sections(catalog.trade_names.entry_list(), catalog, totals, shown))

  // No measured item is left off the bill, or is on it twice.
  claim if can_list(catalog, totals) {
    every key: Text {
      times_billed(key, result) == if totals.has(key) { 1 } else { 0 }
    }
  }

  spec trades = catalog.trade_names.entry_list()
  proof billed_once(catalog, totals, shown)
  by_trade = lines_by_trade(catalog, totals, shown)
  var lines = List<BillLine>()
  for key, name in catalog.trade_names {
    invariant is_layout_of(
      lines,
      sections(trades[..trades.size - _rest.size()], catalog, totals, shown),
    )

    items = by_trade.get(key) else continue
    if not lines.is_empty() { lines.push(:blank) }
    lines.push(:heading(name))
    lines.extend(items)
  }

  lines
}

fn lines_by_trade(catalog: Catalog, totals: Totals, shown: [Working]) -> Map<Text, List<BillLine>> {
  claim holds_lines(result, catalog.items.entry_list(), totals, shown)

  by_item = lines_by_item(catalog, shown)
  var by_trade = Map<Text, List<BillLine>>()
  spec items = catalog.items.entry_list()
  for key, listing in catalog.items {
    invariant holds_lines(by_trade, items[..items.size - _rest.size()], totals, shown)

    total = totals.get(key) else continue
    edit lines = by_trade.get_or_insert(listing.trade, [])
    lines.push(:total(listing.item, total))
    if by_item.get(key) is some(workings) { lines.extend(workings) }
  }

  by_trade
}

fn lines_by_item(catalog: Catalog, shown: [Working]) -> Map<Text, List<BillLine>> {
  claim every key, listing in catalog.items {
    (result.get(key) else []) == working_lines(key, listing.item.unit, shown)
  }

  var by_item = Map<Text, List<BillLine>>()
  for at, working in shown {
    invariant every key, listing in catalog.items {
      (by_item.get(key) else []) == working_lines(key, listing.item.unit, shown[..at])
    }

    key = working.item
    by_item.get_or_insert(key, []).push(:working(working, catalog.items[key].item.unit))
  }

  by_item
}

fn BillLine.cells(self) -> List<Text> {
  // An item's figure is its own total, in the unit that's printed beside it.
  claim if self is :total(item, total) {
    result.size == 3 and result[1] == item.unit.format(total) and result[2] == item.unit.symbol()
  }

  match self {
    :blank => []
    :heading(name) => [name]
    :total(item, total) => ["  {item.name.text}", item.unit.format(total), item.unit.symbol()]
    :working(working, unit) => working_cells(working, unit)
  }
}

fn working_cells(working: Working, unit: Unit) -> List<Text> {
  row = working.row
  figures = "{working.times} x {unit.format(row.size.ticks.to_integer())}"
  note = match working.effect {
    :added => "add {figures}"
    :deducted => "deduct {figures}"
    :too_small => "ignore {figures}, not over the threshold"
  }

  ["    {row.place.text()}", unit.format(working.amount), "", note]
}

// More was deducted than added. That may be meant, on a sheet of omissions, but seldom is.
pub fn warnings(bill: Bill, catalog: Catalog) -> List<Text> {
  bill.totals.filter_map((key, total) => {
    if not total.negative { return none }
    item = catalog.items[key].item
    "{item.place.text()}: warning: more is deducted from '{item.name.text}' than is added"
  })
}
