// Tests the whole command on what a threshold may be, and what it judges.
import server/scenarios { write_file }
import ./command_helpers { expect_bill, expect_refusal, with_tool }

test "a threshold with a unit left out stops the bill at its line" with scenarios {
  with_tool(() => {
    message = "a threshold takes no multiplier; give each figure a unit of length, area or volume"
    write_file(
      "a.txt",
      """
        trade Joinery
        threshold 200 x 200 mm
        item Skirting: m
        add Skirting: 20 m
        deduct Skirting: 900 mm
        """,
    )
    expect_refusal("a.txt", "a.txt:2: {message}")

    write_file(
      "a.txt",
      """
        trade Plastering
        item Wall plaster: m2
        threshold 0.5 m2 x 1 nr
        add Wall plaster: 4 m x 3 m
        """,
    )
    expect_refusal("a.txt", "a.txt:3: {message}")
  })
}

test "a count threshold above zero stops the bill, even with nothing to deduct" with scenarios {
  with_tool(() => {
    message =
      "a size needs its unit, as in 'threshold 1 m2'; the only count threshold is 'threshold 0 nr'"
    write_file(
      "a.txt",
      "trade Joinery\nitem Doors: nr\nthreshold 1 nr\nadd Doors: 20\ndeduct Doors: 5\n",
    )
    expect_refusal("a.txt", "a.txt:3: {message}")

    write_file(
      "a.txt",
      "trade Joinery\nitem Doors: nr\nadd Doors: 20\ntrade Painting\nthreshold 1\n",
    )
    expect_refusal("a.txt", "a.txt:5: {message}")
  })
}

test "a threshold's dimensions multiply, and rows and repeats keep their counts" with scenarios {
  with_tool(() => {
    write_file(
      "a.txt",
      """
        trade Joinery
        threshold 200 mm x 200 mm
        threshold 0
        item Panelling: m2
        item Doors: nr
        repeat Level 3 rooms: 2
        add Panelling: 4 m x 3 m
        deduct Panelling: 20 x 200 mm x 200 mm
        deduct Panelling: 2 x 250 mm x 200 mm
        add Doors: 20
        deduct Doors: 5
        end
        """,
    )
    expect_bill("a.txt", "Joinery\n  Panelling  23.80  m2\n  Doors         30  nr\n")
  })
}

test "a count that a name brings into a threshold stops the bill there" with scenarios {
  with_tool(() => {
    write_file(
      "a.txt",
      """
        let Gap: (1 m - 2 x 250 mm)
        trade Joinery
        threshold [Gap]
        item Skirting: m
        add Skirting: 20 m
        """,
    )
    expect_refusal(
      "a.txt",
      "a.txt:3: a threshold takes no multiplier; give each figure a unit of length, area or volume",
    )
  })
}

test "another sheet may repeat a threshold in other units, but not change it" with scenarios {
  with_tool(() => {
    write_file("a.txt", "trade Plastering\nthreshold 0.5 m2\n")
    write_file("b.txt", "trade plastering\nthreshold 5000 cm2\nthreshold 1 m2\n")
    message = "this trade has another threshold for an area at a.txt:2"
    expect_refusal("a.txt b.txt", "b.txt:3: {message}")
  })
}

test "a trade that has a threshold for areas too judges each void by its volume" with scenarios {
  with_tool(() => {
    write_file(
      "a.txt",
      """
        trade Masonry
        threshold 0.5 m2
        threshold 0.2 m3
        item Stonework: m3
        add Stonework: 30 m2 x 400 mm
        deduct Stonework: 3 x 1 m x 2 m x 100 mm
        deduct Stonework: 2 x 700 mm x 700 mm x 500 mm
        """,
    )
    bill = """
      Masonry
        Stonework  11.510  m3
          a.txt:5  12.000      add 1 x 12.000
          a.txt:6   0.000      ignore 3 x 0.200, not over the threshold
          a.txt:7  -0.490      deduct 2 x 0.245

      """
    expect_bill("-w a.txt", bill)
  })
}
