// Tests what the command prints, and how it exits. Each command_*.tests file tries one more topic.
import server/scenarios { CommandResult, run_command, start_command, write_file }
import ./command_helpers { expect_bill, expect_refusal, garage, garage_bill, with_tool }

test "the bill is grouped by trade, and leaves out what wasn't measured" with scenarios {
  with_tool(() => {
    expect_bill("garage", garage_bill)
    expect_bill("", garage_bill, input: garage)
    expect_bill("", "", input: "")
  })
}

test "the workings show each row's multiplier, and what became of each opening" with scenarios {
  with_tool(() => {
    write_file(
      "s",
      """
        trade Masonry
        threshold 0.5 m2
        item Wall: m2
        repeat Floors: 3
          add Wall: 4 x 5 m x 2 m
          deduct Wall: 1 m x 2 m
          deduct Wall: 20 x 200 mm x 200 mm
        end
        """,
    )
    bill = """
      Masonry
        Wall   114.00  m2
          s:5  120.00      add 12 x 10.00
          s:6   -6.00      deduct 3 x 2.00
          s:7    0.00      ignore 60 x 0.04, not over the threshold

      """
    expect_bill("--workings s", bill)
  })
}

test "a row of the wrong kind stops the bill, and none of it is printed" with scenarios {
  with_tool(() => {
    expect_refusal(
      "",
      "stdin:13: this row is an area, but 'Slab' is a volume in m3 (declared at stdin:2)",
      input: "{garage}\nadd Slab: 6 m x 3 m",
    )
  })
}

test "a total below zero is printed, with a warning" with scenarios {
  with_tool(() => {
    omission = "trade Paint\nthreshold 0 m2\nitem Walls: m2\ndeduct Walls: 2 m2\n"
    expect run_command("", input: omission) == CommandResult {
      stdout: "Paint\n  Walls  -2.00  m2\n",
      stderr: "stdin:3: warning: more is deducted from 'Walls' than is added\n",
    }

    expect_bill("", "Paint\n  Walls  0.00  m2\n", input: "{omission}add Walls: 2 m2")
  })
}

test "a half below zero is rounded away from it" with scenarios {
  with_tool(() => {
    input = """
      trade Joinery
      threshold 0 m
      item Skirting: m
      add Skirting: 2 m
      deduct Skirting: 3005 mm
      """
    expect run_command("", input: input) == CommandResult {
      stdout: "Joinery\n  Skirting  -1.01  m\n",
      stderr: "stdin:3: warning: more is deducted from 'Skirting' than is added\n",
    }
  })
}

test "a sheet can't send control codes to the terminal" with scenarios {
  with_tool(() => {
    printed = run_command("", input: "trade \u{1b}[2J\nitem \u{1b}[1m: nr\nadd \u{1b}[1m: 1")
    expect printed.exit_code == 0 and not printed.stdout.contains("\u{1b}")
    refused = run_command("", input: "add \u{1b}[2J: 1")
    expect refused.exit_code == 1 and not refused.stderr.contains("\u{1b}")
  })
}

test "a missing sheet or a wrong option exits with 2" with scenarios {
  with_tool(() => {
    expect_refusal("x", "takeoff: \"x\": no such file or folder", exit_code: 2)
    expect run_command("--price").exit_code == 2
    expect run_command("-", input: garage).exit_code == 2
    expect run_command("--help").stdout.contains("usage")
  })
}

test "a reader that goes away ends the tool with 141" with scenarios {
  with_tool(() => {
    process = start_command("garage")
    process.close_output()
    expect process.wait_for_exit(1m) == 141
  })
}

const hotel: [u8] = embed "../examples/hotel.txt"

test "the README's example" with scenarios {
  with_tool(() => {
    write_file("hotel", hotel)
    bill = """
      Concrete
        Floor slab    56.700  m3

      Plastering
        Wall plaster  782.46  m2

      Joinery
        Skirting      286.20  m
        Doors             18  nr

      """
    expect_bill("hotel", bill)
  })
}
