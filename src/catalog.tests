import ./helpers { read_sheet }
import ./problem { Place }

fn catalog_of(text: Str) -> Catalog { Catalog.of(read_sheet("s", text).trades) }

test "a declaration may be repeated, and its first spelling is kept" {
  catalog = catalog_of("trade Paint\nitem Walls: m2\ntrade PAINT\nitem walls: m²\nitem Doors: nr")
  expect catalog.trade_names.values() == ["Paint"]
  expect catalog.items.values().map(listing => listing.item.name.text) == ["Walls", "Doors"]
}

test "an item has one trade and one unit" {
  again = each("trade Plaster\nitem Walls: m2", "\nitem Walls: m3", "\nitem Walls: ft2")
  expect catalog_of("trade Paint\nitem Walls: m2\n{again}") fails Problem {
    place: Place { sheet: "s", line: 4 },
    message: "'Walls' has another trade or unit at s:2",
  }
}

test "a trade has one threshold for each kind of measure" {
  paint = "trade Paint\nthreshold 0.5 m2\nthreshold 1 m\n"
  expect catalog_of("{paint}trade paint\nthreshold 5000 cm2").thresholds.size == 2
  expect catalog_of("{paint}trade Plaster\nthreshold 1 m2").thresholds.size == 3
  expect catalog_of("{paint}threshold 1 m2") fails Problem {
    place: Place { sheet: "s", line: 4 },
    message: "this trade has another threshold for an area at s:2",
  }
}
