// Tests the whole command on how it reads its files, and totals several as one.
import server/scenarios { write_file }
import ./command_helpers { expect_bill, expect_refusal, garage_bill, with_tool }

test "sheets share their declarations, in any order" with scenarios {
  with_tool(() => {
    write_file("porch", "add Doors: 1")
    write_file("twin", "add Doors: 1")
    bill = garage_bill.replace("2  nr", "4  nr")
    expect_bill("garage porch twin", bill)
    expect_bill("porch twin garage", bill)
  })
}

test "sheets that each begin with a byte-order mark may be joined" with scenarios {
  with_tool(() => {
    joined = "\u{feff}trade Joinery\r\nthreshold 0 m\r\nitem Skirting: m\r\n"
      + "\u{feff}add Skirting: 20 m\r\n"
      + "\u{feff}// doorways\r\n"
      + "\u{feff}\r\ndeduct Skirting: 900 mm\r\n"
    expect_bill("", "Joinery\n  Skirting  19.10  m\n", input: joined)

    with_mistake = "\u{feff}trade Joinery\nitem Skirting: m\n"
      + "\u{feff}// first floor\n"
      + "\u{feff}add Skirting: 20 m\nadd Skirting: 4 m x 3 m\n"
    expect_refusal(
      "",
      "stdin:5: this row is an area, but 'Skirting' is a length in m (declared at stdin:2)",
      input: with_mistake,
    )
  })
}

test "a group or a trade ends with its sheet" with scenarios {
  with_tool(() => {
    write_file("open", "repeat Floors: 2")
    write_file("close", "end")
    write_file("item", "item Stairs: nr")
    expect_refusal("open garage close", "open:1: this repeat has no end")
    expect_refusal("garage item", "item:1: an item needs a trade above it")
  })
}

test "no sheet is counted twice" with scenarios {
  with_tool(() => {
    expect_refusal("garage ./garage", "takeoff: ./garage is given twice", exit_code: 2)
  })
}

test "a sheet that's named twice is refused wherever it stands among others" with scenarios {
  // The twins are two files with the same contents, so both may be named.
  var names = List<Str>()
  for _ in 0..each(3, 4) { names.push(each("porch", "twin", "garage")) }
  with_tool(() => {
    write_file("porch", "add Doors: 1")
    write_file("twin", "add Doors: 1")
    arguments = names.join(" ")
    for at, name in names {
      if not names[..at].has(name) { continue }
      expect_refusal(arguments, "takeoff: {name} is given twice", exit_code: 2)
      return
    }

    expect_bill(arguments, garage_bill.replace("2  nr", "4  nr"))
  })
}
