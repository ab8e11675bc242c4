// These tests run the real main on a simulated machine.
import server/scenarios { CommandResult, run_command, start_command, write_file }
import ./command_helpers { expect_bill, expect_refusal, garage, garage_bill, with_tool }

test "the bill is grouped by trade, and leaves out what wasn't measured" with scenarios {
  with_tool(() => {
    expect_bill("garage", garage_bill)
    expect_bill("", garage_bill, input: garage)
    expect_bill("", "", input: "")
  })
}

test "the workings show each row's multiplier, and what became of each opening" with scenarios {
  with_tool(() => {
    write_file(
      "s",
      """
        trade Masonry
        threshold 0.5 m2
        item Wall: m2
        repeat Floors: 3
          add Wall: 4 x 5 m x 2 m
          deduct Wall: 1 m x 2 m
          deduct Wall: 20 x 200 mm x 200 mm
        end
        """,
    )
    bill = """
      Masonry
        Wall   114.00  m2
          s:5  120.00      add 12 x 10.00
          s:6   -6.00      deduct 3 x 2.00
          s:7    0.00      ignore 60 x 0.04, not over the threshold

      """
    expect_bill("--workings s", bill)
  })
}

test "a row of the wrong kind stops the bill, and none of it is printed" with scenarios {
  with_tool(() => {
    expect_refusal(
      "",
      "stdin:13: this row is an area, but 'Slab' is a volume in m3 (declared at stdin:2)",
      input: "{garage}\nadd Slab: 6 m x 3 m",
    )
  })
}

test "a threshold with a unit left out stops the bill at its line" with scenarios {
  with_tool(() => {
    message = "a threshold takes no multiplier; give each figure a unit of length, area or volume"
    write_file(
      "a.txt",
      """
        trade Joinery
        threshold 200 x 200 mm
        item Skirting: m
        add Skirting: 20 m
        deduct Skirting: 900 mm
        """,
    )
    expect_refusal("a.txt", "a.txt:2: {message}")

    write_file(
      "a.txt",
      """
        trade Plastering
        item Wall plaster: m2
        threshold 0.5 m2 x 1 nr
        add Wall plaster: 4 m x 3 m
        """,
    )
    expect_refusal("a.txt", "a.txt:3: {message}")
  })
}

test "a count threshold above zero stops the bill, even with nothing to deduct" with scenarios {
  with_tool(() => {
    message =
      "a size needs its unit, as in 'threshold 1 m2'; the only count threshold is 'threshold 0 nr'"
    write_file(
      "a.txt",
      "trade Joinery\nitem Doors: nr\nthreshold 1 nr\nadd Doors: 20\ndeduct Doors: 5\n",
    )
    expect_refusal("a.txt", "a.txt:3: {message}")

    write_file(
      "a.txt",
      "trade Joinery\nitem Doors: nr\nadd Doors: 20\ntrade Painting\nthreshold 1\n",
    )
    expect_refusal("a.txt", "a.txt:5: {message}")
  })
}

test "a threshold's dimensions multiply, and rows and repeats keep their counts" with scenarios {
  with_tool(() => {
    write_file(
      "a.txt",
      """
        trade Joinery
        threshold 200 mm x 200 mm
        threshold 0
        item Panelling: m2
        item Doors: nr
        repeat Level 3 rooms: 2
        add Panelling: 4 m x 3 m
        deduct Panelling: 20 x 200 mm x 200 mm
        deduct Panelling: 2 x 250 mm x 200 mm
        add Doors: 20
        deduct Doors: 5
        end
        """,
    )
    expect_bill("a.txt", "Joinery\n  Panelling  23.80  m2\n  Doors         30  nr\n")
  })
}

test "a total below zero is printed, with a warning" with scenarios {
  with_tool(() => {
    omission = "trade Paint\nthreshold 0 m2\nitem Walls: m2\ndeduct Walls: 2 m2\n"
    expect run_command("", input: omission) == CommandResult {
      stdout: "Paint\n  Walls  -2.00  m2\n",
      stderr: "stdin:3: warning: more is deducted from 'Walls' than is added\n",
    }

    expect_bill("", "Paint\n  Walls  0.00  m2\n", input: "{omission}add Walls: 2 m2")
  })
}

test "sheets share their declarations, in any order" with scenarios {
  with_tool(() => {
    write_file("porch", "add Doors: 1")
    write_file("twin", "add Doors: 1")
    bill = garage_bill.replace("2  nr", "4  nr")
    expect_bill("garage porch twin", bill)
    expect_bill("porch twin garage", bill)
  })
}

test "sheets that each begin with a byte-order mark may be joined" with scenarios {
  with_tool(() => {
    joined = "\u{feff}trade Joinery\r\nthreshold 0 m\r\nitem Skirting: m\r\n"
      + "\u{feff}add Skirting: 20 m\r\n"
      + "\u{feff}// doorways\r\n"
      + "\u{feff}\r\ndeduct Skirting: 900 mm\r\n"
    expect_bill("", "Joinery\n  Skirting  19.10  m\n", input: joined)

    with_mistake = "\u{feff}trade Joinery\nitem Skirting: m\n"
      + "\u{feff}// first floor\n"
      + "\u{feff}add Skirting: 20 m\nadd Skirting: 4 m x 3 m\n"
    expect_refusal(
      "",
      "stdin:5: this row is an area, but 'Skirting' is a length in m (declared at stdin:2)",
      input: with_mistake,
    )
  })
}

test "names stand in rows, repeats, thresholds and other names, on any sheet" with scenarios {
  with_tool(() => {
    write_file(
      "rooms.txt",
      """
        trade Plastering
        threshold [Small] x 1 m
        item Plaster: m2
        trade Joinery
        threshold 0 m
        item Skirting: m
        item Doors: nr
        repeat Rooms: ([East rooms] + 4 - 1)
          let Girth: 2 x (4.2 m + 3.1 m)
          add Plaster: [Girth] x [storey  HEIGHT]
          deduct Plaster: [Doors]
          deduct Plaster: [Vents]
          add Skirting: [Girth]
          deduct Skirting: [Box frame (ex-works)]
          add Doors: 1
        end
        add Skirting: [Girth]
        """,
    )
    write_file(
      "sizes.txt",
      """
        let Doors: [Box frame (ex-works)] x 2.1 m
        let Box frame (ex-works): (838 mm + 31 mm + 31 mm)
        let Storey height: (3 m - 300 mm)
        let Vents: 20 x 200 mm x 200 mm
        let East rooms: 3
        let Small: 500 mm
        """,
    )
    bill = """
      Plastering
        Plaster   225.18  m2

      Joinery
        Skirting   96.80  m
        Doors          6  nr

      """
    expect_bill("rooms.txt sizes.txt", bill)
    expect_bill("sizes.txt rooms.txt", bill)
  })
}

test "the workings show a sum of counts as a multiplier, and of lengths as a size" with scenarios {
  with_tool(() => {
    write_file(
      "a.txt",
      """
        trade Plastering
        threshold 0.5 m2
        item Plaster: m2
        let Wall: 215 mm
        add Plaster: (2 x 10 m + 2 x 6 m - 4 x [Wall]) x 3 m
        deduct Plaster: (20 x 200 mm) x 200 mm
        deduct Plaster: (12 + 8) x (400 mm + 100 mm) x 1 m
        deduct Plaster: 2 x (6 m - 2 x [Wall]) x 1 m
        """,
    )
    bill = """
      Plastering
        Plaster     82.28  m2
          a.txt:5   93.42      add 1 x 93.42
          a.txt:6    0.00      ignore 20 x 0.04, not over the threshold
          a.txt:7    0.00      ignore 20 x 0.50, not over the threshold
          a.txt:8  -11.14      deduct 2 x 5.57

      """
    expect_bill("--workings a.txt", bill)
  })
}

test "a name is worked out once, however often it's used" with scenarios {
  with_tool(() => {
    var fence = """
      trade Fencing
      item Wire: m
      item Rail: ft
      add Wire: [L50]
      add Rail: (1 in - 2 ft + 2 x 8 ft 3 in)
      add Rail: (1 ft - 304.8 mm)

      """
    for n in reverse 0..50 { fence.add("let L{n + 1}: ([L{n}] + [L{n}])\n") }
    fence.add("let L0: 1 mm\n")
    bill = "Fencing\n  Wire   1125899906842.62  m\n  Rail              14.58  ft\n"
    expect_bill("", bill, input: fence)
  })
}

test "a count that a name brings into a sum stops the bill at the deduction" with scenarios {
  with_tool(() => {
    write_file(
      "a.txt",
      """
        trade Plastering
        threshold 0.5 m2
        item Plaster: m2
        let Vents: 20 x 200 mm
        let Run: ([Vents] + 600 mm)
        add Plaster: [Run] x 3 m
        deduct Plaster: [Run] x 200 mm
        """,
    )
    expect_refusal(
      "a.txt",
      "a.txt:7: a sum in a deduction is one side of one opening, so only a term that's taken away"
        + " may have a count; write each length out, or give each opening its own row",
    )
  })
}

test "a girth's 2 makes two openings, and a band with each side written out is one" with scenarios {
  with_tool(() => {
    input = """
      trade Plastering
      threshold 0.5 m2
      item Plaster: m2
      item Skim: m2
      let Girth: 2 x (4.2 m + 3.1 m)
      add Plaster & Skim: [Girth] x 2.7 m
      deduct Plaster: [Girth] x 50 mm
      deduct Skim: (4.2 m + 3.1 m + 4.2 m + 3.1 m) x 50 mm
      """
    expect_bill("", "Plastering\n  Plaster   39.42  m2\n  Skim      38.69  m2\n", input: input)
  })
}

test "areas keep rows of their own" with scenarios {
  with_tool(() => {
    write_file(
      "a.txt",
      """
        trade Plastering
        threshold 0.5 m2
        item Plaster: m2
        let Vent: 200 mm x 200 mm
        add Plaster: (4 m x 3 m - [Vent])
        """,
    )
    expect_refusal("a.txt", "a.txt:5: an area can't be a term of a sum; give each one its own row")
  })
}

test "a mistake in a name stops the bill, even if nothing uses it" with scenarios {
  with_tool(() => {
    write_file(
      "a.txt",
      """
        trade Joinery
        item Skirting: m
        add Skirting: 20 m
        let Girth: 2 x (4 + 3 m)
        """,
    )
    expect_refusal(
      "a.txt",
      "a.txt:4: a sum can't mix lengths and counts; give each length its unit",
    )
  })
}

test "a circle, or a name given twice, stops the bill at one of its own lines" with scenarios {
  with_tool(() => {
    write_file(
      "a.txt",
      """
        trade Joinery
        item Skirting: m
        let Girth: 2 x ([Length] + 3 m)
        add Skirting: [Girth]
        """,
    )
    write_file(
      "b.txt",
      """
        let Length: ([Width] + 1 m)
        let Width: ([Length] - 1 m)
        """,
    )
    expect_refusal("a.txt b.txt", "b.txt:2: 'Width' depends on itself, through [Length]")

    write_file("c.txt", "let GIRTH: 14 m")
    expect_refusal("a.txt c.txt", "c.txt:1: 'GIRTH' is already given at a.txt:3")
  })
}

test "a count that a name brings into a threshold stops the bill there" with scenarios {
  with_tool(() => {
    write_file(
      "a.txt",
      """
        let Gap: (1 m - 2 x 250 mm)
        trade Joinery
        threshold [Gap]
        item Skirting: m
        add Skirting: 20 m
        """,
    )
    expect_refusal(
      "a.txt",
      "a.txt:3: a threshold takes no multiplier; give each figure a unit of length, area or volume",
    )
  })
}

test "feet, a dash and inches stop the bill at their line, and are shown both ways" with scenarios {
  (lines, line, feet, inches) = each(
    ("add Skirting: (12 ft - 6 in + 10 ft - 3 in)", 3, "12", "6"),
    ("add Skirting: 12 ft - 6 in", 3, "12", "6"),
    ("add Skirting: 12 ft 6 in\nlet Run: (1 m + 2 x 9ft - 11.5in)", 4, "9", "11.5"),
    ("deduct Skirting: (3 ft - 0 in)", 3, "3", "0"),
    ("threshold (1 ft - 6 in)", 3, "1", "6"),
    ("repeat Bays: (2 ft - 1 in)\nend", 3, "2", "1"),
  )
  with_tool(() => {
    write_file("a.txt", "trade Joinery\nitem Skirting: ft\n{lines}\n")
    expect_refusal(
      "a.txt",
      "a.txt:{line}: '{feet} ft - {inches} in' can be read in two ways; write '{feet} ft {inches} in'"
        + " for feet and inches, or '({feet} ft 0 in - {inches} in)' to subtract",
    )
  })
}

test "any other length may be taken from feet" with scenarios {
  with_tool(() => {
    input = """
      trade Joinery
      item Skirting: ft
      let Run: 12 ft
      add Skirting: (12 ft 0 in - 6 in)
      add Skirting: (20 ft - 36 in)
      add Skirting: (10 ft - 12 in)
      add Skirting: (12 ft - 2 x 3 in)
      add Skirting: (12 ft - (6 in))
      add Skirting: ([Run] - 6 in)
      add Skirting: (12.5 ft - 6 in)
      add Skirting: (12 ft - 2 ft 6 in)
      """
    expect_bill("", "Joinery\n  Skirting  93.50  ft\n", input: input)
  })
}

test "one row serves several trades, each with its own threshold" with scenarios {
  with_tool(() => {
    write_file(
      "house.txt",
      """
        trade Masonry
        threshold 0.1 m2
        item Blockwork: m2
        trade Plastering
        threshold 0.5 m2
        item Plaster: m2
        trade Decorating
        threshold 1 m2
        item Emulsion: m2
        let Girth: 2 x (4.2 m + 3.1 m)
        let Height: 2.7 m
        repeat Floors: 3
          repeat Rooms: 2
            add Blockwork: [Girth] x [Height]
            add Plaster & Emulsion: [Girth] x [Height]
            deduct Blockwork & Plaster & Emulsion: 900 mm x 2.1 m
            deduct Emulsion & Blockwork & Plaster: 900 mm x 900 mm
            deduct Plaster & Emulsion & Blockwork: 20 x 400 mm x 400 mm
          end
        end
        """,
    )
    bill = """
      Masonry
        Blockwork  201.12  m2

      Plastering
        Plaster    220.32  m2

      Decorating
        Emulsion   225.18  m2

      """
    expect_bill("house.txt", bill)
  })
}

test "the workings show a row under each of its items, in that item's unit" with scenarios {
  with_tool(() => {
    write_file(
      "a.txt",
      """
        trade Joinery
        threshold 0 m
        item Skirting: m
        trade Painting
        threshold 3 ft
        item Gloss: ft
        add Skirting & Gloss: 2 x 15.24 m
        deduct Gloss & Skirting: 2 x 914.4 mm
        deduct Skirting & Gloss: 5 ft
        """,
    )
    bill = """
      Joinery
        Skirting    27.13  m
          a.txt:7   30.48      add 2 x 15.24
          a.txt:8   -1.83      deduct 2 x 0.91
          a.txt:9   -1.52      deduct 1 x 1.52

      Painting
        Gloss       95.00  ft
          a.txt:7  100.00      add 2 x 50.00
          a.txt:8    0.00      ignore 2 x 3.00, not over the threshold
          a.txt:9   -5.00      deduct 1 x 5.00

      """
    expect_bill("--workings a.txt", bill)
  })
}

test "a row's items may be declared later, and spelled in any case" with scenarios {
  with_tool(() => {
    write_file(
      "rows.txt",
      """
        repeat Rooms: 6
          add door  STOPS   &   doors & Latches: 2  // one of each to a door
        end
        deduct Latches & Door stops: 1
        add Concrete 1:2:4 & Excavation: 10 m x 600 mm x 225 mm
        """,
    )
    write_file(
      "items.txt",
      """
        trade Groundworks
        item Excavation: m3
        item Concrete 1:2:4: m3
        trade Joinery
        item Doors: nr
        trade Ironmongery
        threshold 0 nr
        item Latches: nr
        item Door stops: nr
        """,
    )
    bill = """
      Groundworks
        Excavation      1.350  m3
        Concrete 1:2:4  1.350  m3

      Joinery
        Doors              12  nr

      Ironmongery
        Latches            11  nr
        Door stops         11  nr

      """
    expect_bill("rows.txt items.txt", bill)
  })
}

test "a fault in one of a row's items stops the bill at that row" with scenarios {
  (row, message) = each(
    (
      "add Plaster & Coving & Emulsion: 4 m x 2.7 m",
      "this row is an area, but 'Coving' is a length in m (declared at stdin:6)",
    ),
    ("add Plaster & Varnish: 4 m x 2.7 m", "no item line declares 'Varnish'"),
    (
      "deduct Plaster & Emulsion: 900 mm x 2.1 m",
      "the trade of 'Emulsion' has no threshold for an area;"
        + " to deduct everything, give it 'threshold 0 m2'",
    ),
    ("add Plaster & Emulsion & PLASTER: 4 m x 2.7 m", "this row lists 'PLASTER' twice"),
    ("add Plaster & : 4 m x 2.7 m", "an item is missing beside '&'"),
  )
  input = """
    trade Plastering
    threshold 0.5 m2
    item Plaster: m2
    trade Decorating
    item Emulsion: m2
    item Coving: m
    add Plaster & Emulsion: 4 m x 2.7 m
    {row}
    """
  with_tool(() => { expect_refusal("", "stdin:8: {message}", input: input) })
}

test "an ampersand may still be part of any name" with scenarios {
  with_tool(() => {
    input = """
      trade Roads & paving
      item Cut & fill: m3
      item Disposal: m3
      let Bed & surround: 2 m3
      repeat East & west: 2
        add Cut & fill: [Bed & surround]
      end
      add Disposal & Cut & fill: 1 m3
      """
    bill = "Roads & paving\n  Cut & fill    5.000  m3\n  Disposal      1.000  m3\n"
    expect_bill("", bill, input: input)
  })
}

test "another sheet's item can't take a list's quantities" with scenarios {
  with_tool(() => {
    write_file("site.txt", "trade Earthworks\nitem Cut: m3\nitem Fill: m3\nadd Cut & Fill: 10 m3\n")
    write_file("road.txt", "trade Roads\nitem Cut & fill: m3\nadd Cut & fill: 1 m3\n")
    expect_bill("site.txt", "Earthworks\n  Cut       10.000  m3\n  Fill      10.000  m3\n")
    expect_bill("road.txt", "Roads\n  Cut & fill  1.000  m3\n")
    expect_refusal(
      "site.txt road.txt",
      "site.txt:4: 'Cut & Fill' can be read as more than one list of items: as 'Cut & fill' alone, or"
        + " as 'Cut' and 'Fill'; rename an item, or give each its own row",
    )
  })
}

test "items whose names overlap may be declared, and billed by rows with one reading"
    with scenarios {
  with_tool(() => {
    input = """
      trade Earthworks
      item Cut: m3
      item Fill: m3
      item Cut & fill: m3
      item Load: m3
      item Load & cart away: m3
      add Fill & Cut: 10 m3
      add Load & cart away: 4 m3
      add Cut & Load & cart away: 2 m3
      """
    bill = """
      Earthworks
        Cut               12.000  m3
        Fill              10.000  m3
        Load & cart away   6.000  m3

      """
    expect_bill("", bill, input: input)
  })
}

test "a slip in a name with an ampersand is quoted whole" with scenarios {
  items = each("Mist & two coat", "Plaster & Mist & two coat & Skim")
  with_tool(() => {
    write_file(
      "a.txt",
      """
        trade Finishes
        item Plaster: m2
        item Skim: m2
        item Mist & two coats: m2
        add {items}: 1 m2
        """,
    )
    expect_refusal("a.txt", "a.txt:5: no item line declares 'Mist & two coat'")
  })
}

test "a group or a trade ends with its sheet" with scenarios {
  with_tool(() => {
    write_file("open", "repeat Floors: 2")
    write_file("close", "end")
    write_file("item", "item Stairs: nr")
    expect_refusal("open garage close", "open:1: this repeat has no end")
    expect_refusal("garage item", "item:1: an item needs a trade above it")
  })
}

test "no sheet is counted twice" with scenarios {
  with_tool(() => {
    expect_refusal("garage ./garage", "takeoff: ./garage is given twice", exit_code: 2)
  })
}

test "a sheet that's named twice is refused wherever it stands among others" with scenarios {
  // The twins are two files with the same contents, so both may be named.
  var names = List<Str>()
  for _ in 0..each(3, 4) { names.push(each("porch", "twin", "garage")) }
  with_tool(() => {
    write_file("porch", "add Doors: 1")
    write_file("twin", "add Doors: 1")
    arguments = names.join(" ")
    for at, name in names {
      if not names[..at].has(name) { continue }
      expect_refusal(arguments, "takeoff: {name} is given twice", exit_code: 2)
      return
    }

    expect_bill(arguments, garage_bill.replace("2  nr", "4  nr"))
  })
}

test "a sheet can't send control codes to the terminal" with scenarios {
  with_tool(() => {
    printed = run_command("", input: "trade \u{1b}[2J\nitem \u{1b}[1m: nr\nadd \u{1b}[1m: 1")
    expect printed.exit_code == 0 and not printed.stdout.contains("\u{1b}")
    refused = run_command("", input: "add \u{1b}[2J: 1")
    expect refused.exit_code == 1 and not refused.stderr.contains("\u{1b}")
  })
}

test "a missing sheet or a wrong option exits with 2" with scenarios {
  with_tool(() => {
    expect_refusal("x", "takeoff: \"x\": no such file or folder", exit_code: 2)
    expect run_command("--price").exit_code == 2
    expect run_command("--help").stdout.contains("usage")
  })
}

test "a reader that goes away ends the tool with 141" with scenarios {
  with_tool(() => {
    process = start_command("garage")
    process.close_output()
    expect process.wait_for_exit(1m) == 141
  })
}

const hotel: [u8] = embed "../examples/hotel.txt"

test "the README's example" with scenarios {
  with_tool(() => {
    write_file("hotel", hotel)
    bill = """
      Concrete
        Floor slab    56.700  m3

      Plastering
        Wall plaster  782.46  m2

      Joinery
        Skirting      286.20  m
        Doors             18  nr

      """
    expect_bill("hotel", bill)
  })
}
