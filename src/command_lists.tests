// Tests the whole command on rows that list several items.
import server/scenarios { write_file }
import ./command_helpers { expect_bill, expect_refusal, with_tool }

test "one row serves several trades, each with its own threshold" with scenarios {
  with_tool(() => {
    write_file(
      "house.txt",
      """
        trade Masonry
        threshold 0.1 m2
        item Blockwork: m2
        trade Plastering
        threshold 0.5 m2
        item Plaster: m2
        trade Decorating
        threshold 1 m2
        item Emulsion: m2
        let Girth: 2 x (4.2 m + 3.1 m)
        let Height: 2.7 m
        repeat Floors: 3
          repeat Rooms: 2
            add Blockwork: [Girth] x [Height]
            add Plaster & Emulsion: [Girth] x [Height]
            deduct Blockwork & Plaster & Emulsion: 900 mm x 2.1 m
            deduct Emulsion & Blockwork & Plaster: 900 mm x 900 mm
            deduct Plaster & Emulsion & Blockwork: 20 x 400 mm x 400 mm
          end
        end
        """,
    )
    bill = """
      Masonry
        Blockwork  201.12  m2

      Plastering
        Plaster    220.32  m2

      Decorating
        Emulsion   225.18  m2

      """
    expect_bill("house.txt", bill)
  })
}

test "the workings show a row under each of its items, in that item's unit" with scenarios {
  with_tool(() => {
    write_file(
      "a.txt",
      """
        trade Joinery
        threshold 0 m
        item Skirting: m
        trade Painting
        threshold 3 ft
        item Gloss: ft
        add Skirting & Gloss: 2 x 15.24 m
        deduct Gloss & Skirting: 2 x 914.4 mm
        deduct Skirting & Gloss: 5 ft
        """,
    )
    bill = """
      Joinery
        Skirting    27.13  m
          a.txt:7   30.48      add 2 x 15.24
          a.txt:8   -1.83      deduct 2 x 0.91
          a.txt:9   -1.52      deduct 1 x 1.52

      Painting
        Gloss       95.00  ft
          a.txt:7  100.00      add 2 x 50.00
          a.txt:8    0.00      ignore 2 x 3.00, not over the threshold
          a.txt:9   -5.00      deduct 1 x 5.00

      """
    expect_bill("--workings a.txt", bill)
  })
}

test "a row's items may be declared later, and spelled in any case" with scenarios {
  with_tool(() => {
    write_file(
      "rows.txt",
      """
        repeat Rooms: 6
          add door  STOPS   &   doors & Latches: 2  // one of each to a door
        end
        deduct Latches & Door stops: 1
        add Concrete 1:2:4 & Excavation: 10 m x 600 mm x 225 mm
        """,
    )
    write_file(
      "items.txt",
      """
        trade Groundworks
        item Excavation: m3
        item Concrete 1:2:4: m3
        trade Joinery
        item Doors: nr
        trade Ironmongery
        threshold 0 nr
        item Latches: nr
        item Door stops: nr
        """,
    )
    bill = """
      Groundworks
        Excavation      1.350  m3
        Concrete 1:2:4  1.350  m3

      Joinery
        Doors              12  nr

      Ironmongery
        Latches            11  nr
        Door stops         11  nr

      """
    expect_bill("rows.txt items.txt", bill)
  })
}

test "a fault in one of a row's items stops the bill at that row" with scenarios {
  (row, message) = each(
    (
      "add Plaster & Coving & Emulsion: 4 m x 2.7 m",
      "this row is an area, but 'Coving' is a length in m (declared at stdin:6)",
    ),
    ("add Plaster & Varnish: 4 m x 2.7 m", "no item line declares 'Varnish'"),
    (
      "deduct Plaster & Emulsion: 900 mm x 2.1 m",
      "the trade of 'Emulsion' has no threshold for an area;"
        + " to deduct everything, give it 'threshold 0 m2'",
    ),
    ("add Plaster & Emulsion & PLASTER: 4 m x 2.7 m", "this row lists 'PLASTER' twice"),
    ("add Plaster & : 4 m x 2.7 m", "an item is missing beside '&'"),
  )
  input = """
    trade Plastering
    threshold 0.5 m2
    item Plaster: m2
    trade Decorating
    item Emulsion: m2
    item Coving: m
    add Plaster & Emulsion: 4 m x 2.7 m
    {row}
    """
  with_tool(() => { expect_refusal("", "stdin:8: {message}", input: input) })
}

test "an ampersand may be part of any name" with scenarios {
  with_tool(() => {
    input = """
      trade Roads & paving
      item Cut & fill: m3
      item Disposal: m3
      let Bed & surround: 2 m3
      repeat East & west: 2
        add Cut & fill: [Bed & surround]
      end
      add Disposal & Cut & fill: 1 m3
      """
    bill = "Roads & paving\n  Cut & fill    5.000  m3\n  Disposal      1.000  m3\n"
    expect_bill("", bill, input: input)
  })
}

test "another sheet's item can't take a list's quantities" with scenarios {
  with_tool(() => {
    write_file("site.txt", "trade Earthworks\nitem Cut: m3\nitem Fill: m3\nadd Cut & Fill: 10 m3\n")
    write_file("road.txt", "trade Roads\nitem Cut & fill: m3\nadd Cut & fill: 1 m3\n")
    expect_bill("site.txt", "Earthworks\n  Cut       10.000  m3\n  Fill      10.000  m3\n")
    expect_bill("road.txt", "Roads\n  Cut & fill  1.000  m3\n")
    expect_refusal(
      "site.txt road.txt",
      "site.txt:4: 'Cut & Fill' can be read as more than one list of items: as 'Cut & fill' alone, or"
        + " as 'Cut' and 'Fill'; rename an item, or give each its own row",
    )
  })
}

test "items whose names overlap may be declared, and billed by rows with one reading"
    with scenarios {
  with_tool(() => {
    input = """
      trade Earthworks
      item Cut: m3
      item Fill: m3
      item Cut & fill: m3
      item Load: m3
      item Load & cart away: m3
      add Fill & Cut: 10 m3
      add Load & cart away: 4 m3
      add Cut & Load & cart away: 2 m3
      """
    bill = """
      Earthworks
        Cut               12.000  m3
        Fill              10.000  m3
        Load & cart away   6.000  m3

      """
    expect_bill("", bill, input: input)
  })
}

test "a slip in a name with an ampersand is quoted whole" with scenarios {
  items = each("Mist & two coat", "Plaster & Mist & two coat & Skim")
  with_tool(() => {
    write_file(
      "a.txt",
      """
        trade Finishes
        item Plaster: m2
        item Skim: m2
        item Mist & two coats: m2
        add {items}: 1 m2
        """,
    )
    expect_refusal("a.txt", "a.txt:5: no item line declares 'Mist & two coat'")
  })
}

test "an undeclared item is reported before a wrong kind or a missing threshold" with scenarios {
  with_tool(() => {
    input = """
      trade Decorating
      item Coving: m
      item Emulsion: m2
      deduct Coving & Emulsion & Varnish: 2 m2
      """
    expect_refusal("", "stdin:4: no item line declares 'Varnish'", input: input)
  })
}
