// Helpers for the tests that run the real main on a simulated machine.
import server/scenarios { CommandResult, run_command }
import ./main

pub const garage = """
  trade Concrete
    item Slab: m3
    item Footings: m3
  trade Roofing
    item Felt: m2
  trade Joinery
    item Doors: nr
    item Skirting: ft

  add Skirting: 2 x 6 m
  add Doors: 2
  add Slab: 6 m x 3 m x 150 mm
  """

pub const garage_bill = """
  Concrete
    Slab      2.700  m3

  Joinery
    Doors         2  nr
    Skirting  39.37  ft

  """

// The machine starts with one sheet, named `garage`.
pub fn with_tool(scene: fn()) {
  scenarios.run(main.main, autostart: false, files: [("garage", garage)], scene)
}

// The command prints just this bill, with no warning.
pub fn expect_bill(arguments: Str, bill: Str, input: Str = "") {
  expect run_command(arguments, input: input) == CommandResult { stdout: bill }
}

// The command prints just this message, and none of the bill.
pub fn expect_refusal(arguments: Str, message: Str, input: Str = "", exit_code: u8 = 1) {
  expect run_command(arguments, input: input) == CommandResult { exit_code, stderr: "{message}\n" }
}
