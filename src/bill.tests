import ./helpers { read_sheet }

const declarations = """
  trade Masonry
  item Wall: m2
  trade Concrete
  item Slab: m3
  item Pads: nr
  trade Masonry
  threshold 0.5 m2
  trade Painting
  threshold 2 m2
  threshold 0 nr
  item Paint: m2
  item Doors: nr
  """

// Lists each item's total, or says what stopped the bill.
fn billed(rows: Str) -> Text {
  {
    catalog = Catalog.of(read_sheet("rules", declarations).trades)
    totals = total(read_sheet("s", rows).entries, catalog).totals
    totals.map((key, sum) => "{key} {catalog.items[key].item.unit.format(sum)}").join(", ")
  } catch problem {
    problem.text()
  }
}

test "each row goes to its own item" {
  expect billed("add Wall: 2 x 4 m x 3 m\nadd Pads: 4\nadd wall: 5000 cm2") == "wall 24.50, pads 4"
}

test "rows aren't rounded before they're added" {
  expect billed("add Wall: 0.004 m2\n".repeat(10)) == "wall 0.04"
}

test "an area under an item that's measured by volume stops the bill" {
  expect billed("add Slab: 1 m3\nadd Slab: 4 m x 3 m")
    == "s:2: this row is an area, but 'Slab' is a volume in m3 (declared at rules:4)"
}

test "an item takes its own kind of measure, and no other" {
  (item, kind) = each(("Pads", "1"), ("Wall", "1 m2"), ("Slab", "1 m3"))
  figures = each("1", "1 m", "1 m2", "1 m3")
  expect billed("add {item}: {figures}").starts_with("s:1: this row is") == (figures != kind)
}

expect billed("add Wal: 1 m2") == "s:1: no item line declares 'Wal'"

test "four walls in each of six rooms on three floors" {
  expect billed("""
    repeat Floors: 3
      add Pads: 1
      repeat Rooms: 6
        add Wall: 4 x 1 m2
      end
      add Pads: 10
      repeat Cupboards: 2 x 5
        add Slab: 1 m3
      end
    end
    add Pads: 100
    """)
    == "pads 133, wall 72.00, slab 30.000"
}

test "a group that's repeated no times adds nothing, but its rows are still checked" {
  expect billed("repeat A: 0\nadd Pads: 1\nend") == "pads 0"
  expect billed("repeat A: 0\nadd Pads: 1 m\nend").starts_with("s:2: this row is a length")
}

test "figures in a name measure and multiply nothing" {
  expect billed("repeat 3 floors of 4 m x 3 m rooms: 6\nadd Pads: 1\nend") == "pads 6"
}

test "multipliers can't overflow" {
  expect billed("repeat A: 1000\n".repeat(100) + "add Pads: 1\n" + "end\n".repeat(100))
    == "pads 1" + "000".repeat(100)
}

fn wall_less(figures: Str) -> Text { billed("add Wall: 100 m2\ndeduct Wall: {figures}") }

test wall_less {
  "900 mm x 2.1 m"          => "wall 98.11"
  "2 x 900 mm x 2.1 m"      => "wall 96.22"
  "0.499 m2"                => "wall 100.00"
  "0.5 m2"                  => "wall 100.00"
  "625 mm x 80 cm"          => "wall 100.00"
  "0.500000000000000001 m2" => "wall 99.50"
  "20 x 200 mm x 200 mm"    => "wall 100.00"
  "0.04 m2 x 20 nr"         => "wall 100.00"
}

test "a sum doesn't make vents into a hole" {
  expect wall_less("(12 + 8) x 200 mm x 200 mm") == "wall 100.00"
  expect wall_less("2 x (6 m\t-\u{a0}2 x 215 mm) x 1 m") == "wall 88.86"
  expect billed("add Wall: (20 x 200 mm + 600 mm) x 200 mm") == "wall 0.92"
  expect wall_less("(20 x 200 mm + 600 mm) x 200 mm")
    == "s:2: a sum in a deduction is one side of one opening, so only a term that's taken away may"
      + " have a count; write each length out, or give each opening its own row"
}

test "multipliers apply to a door, and don't make vents into a hole" {
  expect billed("""
    repeat Floors: 3
      repeat Rooms: 6
        add Wall: 40 m2
        deduct Wall: 2 m2
        repeat Vents: 20
          deduct Wall: 0.04 m2
        end
      end
    end
    """)
    == "wall 684.00"
}

test "each trade judges an opening by its own threshold" {
  expect billed("add Wall: 9 m2\nadd Paint: 9 m2\ndeduct Wall: 1 m2\ndeduct Paint: 1 m2")
    == "wall 8.00, paint 9.00"
}

expect billed("add Doors: 10\ndeduct Doors: 3") == "doors 7"

// What's left of 100 m2 after a single opening, under the trade's `threshold` lines.
fn left_under(thresholds: Str, opening: Str) -> Text {
  takeoff = read_sheet("s", "trade A\nitem B: m2\n{thresholds}\nadd B: 100 m2\ndeduct B: {opening}")
  catalog = Catalog.of(takeoff.trades)
  catalog.items["b"].item.unit.format(total(takeoff.entries, catalog).totals["b"])
}

test "a threshold is the product of its dimensions, and no repeat multiplies it" {
  half_a_square_metre = each(
    "threshold 0.5 m2",
    "threshold 2 m x 0.25 m",
    "threshold 625 mm x 80 cm",
    "repeat Floors: 3\nthreshold 0.5 m2\nend",
  )
  expect left_under(half_a_square_metre, "0.5 m2") == "100.00"
  expect left_under(half_a_square_metre, "0.51 m2") == "99.49"
}

test "a counted deduction is taken off in full, or stops the bill" {
  threshold = each(0..3)
  expect billed("repeat A: 3\ndeduct Doors: 5\nend") == "doors -15"
  expect billed("deduct Pads: 5").starts_with("s:1: the trade of 'Pads' has no threshold")

  text = "trade A\nitem B: nr\nthreshold {threshold} nr\ndeduct B: 5"
  if threshold == 0 {
    takeoff = read_sheet("s", text)
    expect total(takeoff.entries, Catalog.of(takeoff.trades)).totals["b"] == Integer.from_int(-5)
  } else {
    expect read_sheet("s", text) fails Problem { place: Place { sheet: "s", line: 3 }, .. }
  }
}

test "a void is judged by its volume, and not by its face area" {
  takeoff = read_sheet(
    "s",
    """
      trade Masonry
      threshold 0.5 m2
      threshold 0.25 m3
      item Wall: m3
      deduct Wall: 1 m x 2 m x 100 mm
      deduct Wall: 700 mm x 700 mm x 700 mm
      """,
  )
  workings = total(takeoff.entries, Catalog.of(takeoff.trades)).workings
  expect workings.map(working => working.effect) == [:too_small, :deducted]
}

test "a deduction of the wrong kind stops the bill, even if it's too small to count" {
  expect wall_less("1 mm").starts_with("s:2: this row is a length, but 'Wall' is an area")
}

test "a deduction with no threshold to judge it by stops the bill" {
  expect billed("deduct Slab: 1 m3")
    == "s:1: the trade of 'Slab' has no threshold for a volume;"
      + " to deduct everything, give it 'threshold 0 m3'"
}

test "each of a row's items gets the whole of it, and judges an opening by its own threshold" {
  items = each("Wall & Paint", "paint\t&   WALL")
  rows = "repeat Rooms: 2\nadd {items}: 9 m2\ndeduct {items}: 1 m2\ndeduct {items}: 3 m2\nend"
  expect billed(rows).split_text(", ").list().sorted() == ["paint 12.00", "wall 10.00"]
}

test "one item that can't take a row stops the bill, wherever it's listed" {
  (keyword, bad, message) = each(
    ("add", "Varnish", "no item line declares 'Varnish'"),
    ("add", "Wall", "this row is a count, but 'Wall' is an area in m2"),
    ("deduct", "Pads", "the trade of 'Pads' has no threshold for a count"),
  )
  items = each("{bad} & Doors", "Doors & {bad}")
  times = each(0, 2)
  expect billed("repeat A: {times}\n{keyword} {items}: 1\nend").starts_with("s:2: {message}")
}
