// Tests the whole command on the names that `let` lines give.
import server/scenarios { write_file }
import ./command_helpers { expect_bill, expect_refusal, with_tool }

test "names stand in rows, repeats, thresholds and other names, on any sheet" with scenarios {
  with_tool(() => {
    write_file(
      "rooms.txt",
      """
        trade Plastering
        threshold [Small] x 1 m
        item Plaster: m2
        trade Joinery
        threshold 0 m
        item Skirting: m
        item Doors: nr
        repeat Rooms: ([East rooms] + 4 - 1)
          let Girth: 2 x (4.2 m + 3.1 m)
          add Plaster: [Girth] x [storey  HEIGHT]
          deduct Plaster: [Doors]
          deduct Plaster: [Vents]
          add Skirting: [Girth]
          deduct Skirting: [Box frame (ex-works)]
          add Doors: 1
        end
        add Skirting: [Girth]
        """,
    )
    write_file(
      "sizes.txt",
      """
        let Doors: [Box frame (ex-works)] x 2.1 m
        let Box frame (ex-works): (838 mm + 31 mm + 31 mm)
        let Storey height: (3 m - 300 mm)
        let Vents: 20 x 200 mm x 200 mm
        let East rooms: 3
        let Small: 500 mm
        """,
    )
    bill = """
      Plastering
        Plaster   225.18  m2

      Joinery
        Skirting   96.80  m
        Doors          6  nr

      """
    expect_bill("rooms.txt sizes.txt", bill)
    expect_bill("sizes.txt rooms.txt", bill)
  })
}

test "a name is worked out once, however often it's used" with scenarios {
  with_tool(() => {
    var fence = """
      trade Fencing
      item Wire: m
      item Rail: ft
      add Wire: [L50]
      add Rail: (1 in - 2 ft + 2 x 8 ft 3 in)
      add Rail: (1 ft - 304.8 mm)

      """
    for n in reverse 0..50 { fence.add("let L{n + 1}: ([L{n}] + [L{n}])\n") }
    fence.add("let L0: 1 mm\n")
    bill = "Fencing\n  Wire   1125899906842.62  m\n  Rail              14.58  ft\n"
    expect_bill("", bill, input: fence)
  })
}

test "a mistake in a name stops the bill, even if nothing uses it" with scenarios {
  with_tool(() => {
    write_file(
      "a.txt",
      """
        trade Joinery
        item Skirting: m
        add Skirting: 20 m
        let Girth: 2 x (4 + 3 m)
        """,
    )
    expect_refusal(
      "a.txt",
      "a.txt:4: a sum can't mix lengths and counts; give each length its unit",
    )
  })
}

test "a circle, or a name given twice, stops the bill at one of its own lines" with scenarios {
  with_tool(() => {
    write_file(
      "a.txt",
      """
        trade Joinery
        item Skirting: m
        let Girth: 2 x ([Length] + 3 m)
        add Skirting: [Girth]
        """,
    )
    write_file(
      "b.txt",
      """
        let Length: ([Width] + 1 m)
        let Width: ([Length] - 1 m)
        """,
    )
    expect_refusal("a.txt b.txt", "b.txt:2: 'Width' depends on itself, through [Length]")

    write_file("c.txt", "let GIRTH: 14 m")
    expect_refusal("a.txt c.txt", "c.txt:1: 'GIRTH' is already given at a.txt:3")
  })
}
