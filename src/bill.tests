import ./sheet

const declarations = """
  trade Masonry
  item Wall: m2
  trade Concrete
  item Slab: m3
  item Pads: nr
  """

// Lists each item's total, or says what stopped the bill.
fn billed(rows: Str) -> Text {
  {
    catalog = Catalog.of(sheet.parse("rules", declarations).trades)
    totals = total(sheet.parse("s", rows).entries, catalog)
    totals.map((key, sum) => "{key} {catalog.items[key].item.unit.format(sum)}").join(", ")
  } catch problem {
    "{problem.place.text()}: {problem.message}"
  }
}

test "each row goes to its own item" {
  expect billed("add Wall: 2 x 4 m x 3 m\nadd Pads: 4\nadd wall: 5000 cm2") == "wall 24.50, pads 4"
}

test "rows aren't rounded before they're added" {
  expect billed("add Wall: 0.004 m2\n".repeat(10)) == "wall 0.04"
}

test "an area under an item that's measured by volume stops the bill" {
  expect billed("add Slab: 1 m3\nadd Slab: 4 m x 3 m")
    == "s:2: this row is an area, but 'Slab' is a volume in m3 (declared at rules:4)"
}

test "an item takes its own kind of measure, and no other" {
  (item, kind) = each(("Pads", "1"), ("Wall", "1 m2"), ("Slab", "1 m3"))
  figures = each("1", "1 m", "1 m2", "1 m3")
  expect billed("add {item}: {figures}").starts_with("s:1: this row is") == (figures != kind)
}

expect billed("add Wal: 1 m2") == "s:1: no item line declares 'Wal'"

test "four walls in each of six rooms on three floors" {
  expect billed("""
    repeat Floors: 3
      add Pads: 1
      repeat Rooms: 6
        add Wall: 4 x 1 m2
      end
      add Pads: 10
      repeat Cupboards: 2 x 5
        add Slab: 1 m3
      end
    end
    add Pads: 100
    """)
    == "pads 133, wall 72.00, slab 30.000"
}

test "a group that's repeated no times adds nothing, but its rows are still checked" {
  expect billed("repeat A: 0\nadd Pads: 1\nend") == "pads 0"
  expect billed("repeat A: 0\nadd Pads: 1 m\nend").starts_with("s:2: this row is a length")
}

test "multipliers can't overflow" {
  expect billed("repeat A: 1000\n".repeat(100) + "add Pads: 1\n" + "end\n".repeat(100))
    == "pads 1" + "000".repeat(100)
}
