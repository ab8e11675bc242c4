// Tests the whole command on how it reads its files, and totals several as one.
import server/scenarios { write_file }
import ./command_helpers { expect_bill, expect_refusal, garage_bill, with_tool }

test "sheets share their declarations, in any order" with scenarios {
  with_tool(() => {
    write_file("porch", "add Doors: 1")
    write_file("twin", "add Doors: 1")
    bill = garage_bill.replace("2  nr", "4  nr")
    expect_bill("garage porch twin", bill)
    expect_bill("porch twin garage", bill)
  })
}

test "sheets that each begin with a byte-order mark may be joined" with scenarios {
  with_tool(() => {
    joined = "\u{feff}trade Joinery\r\nthreshold 0 m\r\nitem Skirting: m\r\n"
      + "\u{feff}add Skirting: 20 m\r\n"
      + "\u{feff}// doorways\r\n"
      + "\u{feff}\r\ndeduct Skirting: 900 mm\r\n"
    expect_bill("", "Joinery\n  Skirting  19.10  m\n", input: joined)

    with_mistake = "\u{feff}trade Joinery\nitem Skirting: m\n"
      + "\u{feff}// first floor\n"
      + "\u{feff}add Skirting: 20 m\nadd Skirting: 4 m x 3 m\n"
    expect_refusal(
      "",
      "stdin:5: this row is an area, but 'Skirting' is a length in m (declared at stdin:2)",
      input: with_mistake,
    )
  })
}

test "a group or a trade ends with its sheet" with scenarios {
  with_tool(() => {
    write_file("open", "repeat Floors: 2")
    write_file("close", "end")
    write_file("item", "item Stairs: nr")
    expect_refusal("open garage close", "open:1: this repeat has no end")
    expect_refusal("garage item", "item:1: an item needs a trade above it")
  })
}

test "no sheet is counted twice" with scenarios {
  with_tool(() => {
    expect_refusal("garage ./garage", "takeoff: ./garage is given twice", exit_code: 2)
  })
}

test "a sheet that's named twice is refused wherever it stands among others" with scenarios {
  // The twins are two files with the same contents, so both may be named.
  var names = List<Str>()
  for _ in 0..each(3, 4) { names.push(each("porch", "twin", "garage")) }
  with_tool(() => {
    write_file("porch", "add Doors: 1")
    write_file("twin", "add Doors: 1")
    arguments = names.join(" ")
    for at, name in names {
      if not names[..at].has(name) { continue }
      expect_refusal(arguments, "takeoff: {name} is given twice", exit_code: 2)
      return
    }

    expect_bill(arguments, garage_bill.replace("2  nr", "4  nr"))
  })
}

test "an item keeps its first spelling and place, and is listed if it has any row" with scenarios {
  with_tool(() => {
    write_file(
      "a.txt",
      """
        trade Roofing
        item Felt: m2
        trade Joinery
        item T&G boards: m²
        item Stairs: nr
        item Doors: nr
        """,
    )
    write_file(
      "b.txt",
      """
        trade JOINERY
        item DOORS: nr
        item t&g BOARDS: m2
        repeat Annexes: 0
        add doors: 4
        end
        add t&g boards: 2 × 3 m * 150 cm
        """,
    )
    expect_bill("a.txt b.txt", "Joinery\n  T&G boards  9.00  m2\n  Doors          0  nr\n")
  })
}

test "just the named sheets are totalled, even an empty one, and rounded once" with scenarios {
  with_tool(() => {
    write_file("rules.txt", "trade Concrete\nitem Floor slab: m3\n")
    write_file("east.txt", "add Floor slab: 1.0004 m3\n")
    write_file("empty.txt", "")
    write_file("west.txt", "add Floor slab: 1.0004 m3\n")
    expect_bill(
      "rules.txt east.txt empty.txt west.txt",
      "Concrete\n  Floor slab  2.001  m3\n",
      input: "add Floor slab: 5 m3\n",
    )
  })
}

test "a sheet that's named twice is refused before any mistake is found" with scenarios {
  with_tool(() => {
    write_file("rules.txt", "trade Concrete\nitem Floor slab: m3\n")
    write_file("east.txt", "add Floor slab: 1 m2\n")
    message = "takeoff: ./rules.txt is given twice"
    expect_refusal("rules.txt east.txt ./rules.txt", message, exit_code: 2)
  })
}

test "the next sheet can't end a group that has rows" with scenarios {
  with_tool(() => {
    write_file(
      "a.txt",
      "trade Concrete\nitem Floor slab: m3\nrepeat Floors: 3\nadd Floor slab: 1 m3\n",
    )
    write_file("b.txt", "end\n")
    expect_refusal("a.txt b.txt", "a.txt:3: this repeat has no end")
  })
}
