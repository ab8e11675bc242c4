// Tests the whole command on sums in round brackets.
import server/scenarios { write_file }
import ./command_helpers { expect_bill, expect_refusal, with_tool }

test "the workings show a sum of counts as a multiplier, and of lengths as a size" with scenarios {
  with_tool(() => {
    write_file(
      "a.txt",
      """
        trade Plastering
        threshold 0.5 m2
        item Plaster: m2
        let Wall: 215 mm
        add Plaster: (2 x 10 m + 2 x 6 m - 4 x [Wall]) x 3 m
        deduct Plaster: (20 x 200 mm) x 200 mm
        deduct Plaster: (12 + 8) x (400 mm + 100 mm) x 1 m
        deduct Plaster: 2 x (6 m - 2 x [Wall]) x 1 m
        """,
    )
    bill = """
      Plastering
        Plaster     82.28  m2
          a.txt:5   93.42      add 1 x 93.42
          a.txt:6    0.00      ignore 20 x 0.04, not over the threshold
          a.txt:7    0.00      ignore 20 x 0.50, not over the threshold
          a.txt:8  -11.14      deduct 2 x 5.57

      """
    expect_bill("--workings a.txt", bill)
  })
}

test "a count that a name brings into a sum stops the bill at the deduction" with scenarios {
  with_tool(() => {
    write_file(
      "a.txt",
      """
        trade Plastering
        threshold 0.5 m2
        item Plaster: m2
        let Vents: 20 x 200 mm
        let Run: ([Vents] + 600 mm)
        add Plaster: [Run] x 3 m
        deduct Plaster: [Run] x 200 mm
        """,
    )
    expect_refusal(
      "a.txt",
      "a.txt:7: a sum in a deduction is one side of one opening, so only a term that's taken away"
        + " may have a count; write each length out, or give each opening its own row",
    )
  })
}

test "a girth's 2 makes two openings, and a band with each side written out is one" with scenarios {
  with_tool(() => {
    input = """
      trade Plastering
      threshold 0.5 m2
      item Plaster: m2
      item Skim: m2
      let Girth: 2 x (4.2 m + 3.1 m)
      add Plaster & Skim: [Girth] x 2.7 m
      deduct Plaster: [Girth] x 50 mm
      deduct Skim: (4.2 m + 3.1 m + 4.2 m + 3.1 m) x 50 mm
      """
    expect_bill("", "Plastering\n  Plaster   39.42  m2\n  Skim      38.69  m2\n", input: input)
  })
}

test "areas keep rows of their own" with scenarios {
  with_tool(() => {
    write_file(
      "a.txt",
      """
        trade Plastering
        threshold 0.5 m2
        item Plaster: m2
        let Vent: 200 mm x 200 mm
        add Plaster: (4 m x 3 m - [Vent])
        """,
    )
    expect_refusal("a.txt", "a.txt:5: an area can't be a term of a sum; give each one its own row")
  })
}

test "feet, a dash and inches stop the bill at their line, and are shown both ways" with scenarios {
  (lines, line, feet, inches) = each(
    ("add Skirting: (12 ft - 6 in + 10 ft - 3 in)", 3, "12", "6"),
    ("add Skirting: 12 ft - 6 in", 3, "12", "6"),
    ("add Skirting: 12 ft 6 in\nlet Run: (1 m + 2 x 9ft - 11.5in)", 4, "9", "11.5"),
    ("deduct Skirting: (3 ft - 0 in)", 3, "3", "0"),
    ("threshold (1 ft - 6 in)", 3, "1", "6"),
    ("repeat Bays: (2 ft - 1 in)\nend", 3, "2", "1"),
  )
  with_tool(() => {
    write_file("a.txt", "trade Joinery\nitem Skirting: ft\n{lines}\n")
    expect_refusal(
      "a.txt",
      "a.txt:{line}: '{feet} ft - {inches} in' can be read in two ways; write '{feet} ft {inches} in'"
        + " for feet and inches, or '({feet} ft 0 in - {inches} in)' to subtract",
    )
  })
}

test "any other length may be taken from feet" with scenarios {
  with_tool(() => {
    input = """
      trade Joinery
      item Skirting: ft
      let Run: 12 ft
      add Skirting: (12 ft 0 in - 6 in)
      add Skirting: (20 ft - 36 in)
      add Skirting: (10 ft - 12 in)
      add Skirting: (12 ft - 2 x 3 in)
      add Skirting: (12 ft - (6 in))
      add Skirting: ([Run] - 6 in)
      add Skirting: (12.5 ft - 6 in)
      add Skirting: (12 ft - 2 ft 6 in)
      """
    expect_bill("", "Joinery\n  Skirting  93.50  ft\n", input: input)
  })
}
