// Compares the whole command with a plain model, on generated sheets. The model never multiplies
// by a count: it writes out every copy of every row, and then adds them up one by one.
import server/scenarios { CommandResult, run_command, write_file }
import ./main

type Trade = joinery | plastering | painting | groundwork

// The model's sizes are in tenths of a millimetre, squared or cubed. `unit_side` is the side of the
// item's unit. The trades take turns, so that the bill has to group their items.
table Work | trade: Trade | sides: Size | unit: Str | unit_side: Int | places: Size {
  skirting | :joinery     | 1           | "ft"      | 3048           | 2
  plaster  | :plastering  | 2           | "m2"      | 10_000         | 2
  concrete | :groundwork  | 3           | "m3"      | 10_000         | 3
  doors    | :joinery     | 0           | "nr"      | 1              | 0
  paint    | :painting    | 2           | "ft2"     | 3048           | 2
  cornice  | :plastering  | 1           | "m"       | 10_000         | 2
  fill     | :groundwork  | 3           | "yd3"     | 9144           | 3
  render   | :plastering  | 2           | "yd2"     | 9144           | 2
}

table Side | written: Str                | size: Int {
  half     | "50 cm"                     | 5000
  whole    | "1 m"                       | 10_000
  small    | "205mm"                     | 2050
  imperial | "1 ft 8 in"                 | 5080
  long     | "5 yd"                      | 45_720
  summed   | "(1 m + 2 ft - 2 x 205 mm)" | 11_996
  named    | "[Storey]"                  | 27_000
}

// These are chosen so that some openings tie with them, and so that two trades disagree.
table threshold_of(trade: Trade, sides: Size) -> (Str, Int) {
  :joinery    | 0 => ("0 nr", 0)
  :joinery    | _ => ("20 in", 5080)
  :plastering | 1 => ("205 mm", 2050)
  :plastering | _ => ("2 m x 0.25 m", 50_000_000)
  :painting   | _ => ("2500 cm2", 25_000_000)
  :groundwork | _ => ("0.125 m3", 125_000_000_000)
}

type Copies = Int where 0 <= it <= 3

// Figures mean the same in any of these forms. A name is given just before its use, or at the end.
type Form = plain | bracketed | named_before | named_after

// The row also lists those of `others` that are of the same kind as `work`, each just once.
data Measured {
  work: Work,
  others: List<Work>,
  is_opening: Bool,
  copies: Copies,
  sides: [Side; 3],
  form: Form,
}

type Step = row(Measured) | repeat(Copies, Form) | end | declare(Work) | next_sheet

// The model's list can triple with each group, so sheets are kept short and shallow.
type Steps = List<Step> where it.size <= 24
const max_open_groups = 4

// A row, for one of its items. `sign` is 1 if it adds, -1 if it deducts and 0 if it's too small.
data Written { place: Text, work: Work, size: Int, sign: Int }

data Model {
  sheets: List<List<Text>> = [[]],    // the lines of each
  declared: Map<Work, Text> = Map(),  // the place of each item's first declaration
  last_lines: List<Text> = ["let Storey: (3 m - [Floor])", "let Floor: 300 mm"],
  names: Int = 0,
  rows: List<Written> = [],
  pieces: List<Size> = [],                 // an index into `rows` for each wall and each opening
  open_groups: List<(Size, Copies)> = [],  // where each one's pieces start, and its multiplier
}

// Adds a line to the last sheet, and returns its place.
fn Model.write(edit self, line: Str) -> Text {
  last = @sheets.size - 1
  @sheets[last].push(line)
  "sheet{last}:{@sheets[last].size}"
}

fn Model.in_form(edit self, form: Form, figures: Str) -> Text {
  @names += 1
  match form {
    :plain => return figures
    :bracketed => return "({figures})"
    :named_before => _ = @write("let Box {@names}: {figures}")
    :named_after => @last_lines.push("let Box {@names}: {figures}")
  }

  "[box {@names}]"
}

fn Model.declare(edit self, work: Work) {
  _ = @write("trade {work.trade.name}")
  place = @write("item {work.name}: {work.unit}")
  _ = @declared.get_or_insert(work, place)
  _ = @write("threshold {threshold_of(work.trade, work.sides).0}")
}

fn Model.measure(edit self, row: Measured) {
  works = Set.of([row.work] + row.others.filter(other => other.sides == row.work.sides)).keys()
  sides = row.sides[..row.work.sides]
  figures = @in_form(row.form, "{row.copies}" + sides.map(side => " x {side.written}").join(""))
  keyword = if row.is_opening { "deduct" } else { "add" }
  items = works.map(work => work.name).join(" & ")
  place = @write("{keyword} {items}: {figures}")

  var size = 1
  for side in sides { size *= side.size }
  for work in works {
    is_over = size > threshold_of(work.trade, work.sides).1
    sign = if not row.is_opening { 1 } else if is_over { -1 } else { 0 }
    for _ in 0..row.copies { @pieces.push(@rows.size) }
    @rows.push(Written { place, work, size, sign })
  }
}

fn Model.follow(edit self, step: Step) {
  match step {
    :row(row) => @measure(row)
    :repeat(copies, form) => if @open_groups.size < max_open_groups {
      figures = @in_form(form, if form is :plain { "{copies}" } else { "({copies} - 2 + 2)" })
      _ = @write("repeat Rooms: {figures}")
      @open_groups.push((@pieces.size, copies))
    }
    :end => if @open_groups.pop() is some((start, copies)) {
      _ = @write("end")
      inside = @pieces.split_off(start)
      for _ in 0..copies { @pieces.extend(inside) }
    }
    :declare(work) => @declare(work)
    :next_sheet => {
      while not @open_groups.is_empty() { @follow(:end) }
      @sheets.push([])
    }
  }
}

// The last sheet declares every item, including those that earlier sheets have declared.
fn Model.finish(edit self) {
  @follow(:next_sheet)
  for work in Work.all { @declare(work) }
  for line in replace(edit @last_lines, []) { _ = @write(line) }
}

// Saves the sheets, and runs the command on them all.
fn Model.run(self, options: Str) -> CommandResult {
  var arguments = "{options}"
  for at, lines in @sheets {
    write_file("sheet{at}", lines.join("\n"))
    arguments.add(" sheet{at}")
  }

  run_command(arguments)
}

// Writes a size as a number of the item's unit, with a half going away from zero.
fn Work.figure(self, exact: Int) -> Text {
  one = Int(10).pow(@places)
  unit = i128(@unit_side.pow(@sides))
  rounded = Int((2 * i128(exact.abs()) * one + unit) / (2 * unit))
  sign = if exact < 0 and rounded > 0 { "-" } else { "" }
  fraction = if @places == 0 { "" } else { ".{(rounded % one).zero_pad(@places)}" }
  "{sign}{rounded / one}{fraction}"
}

fn Model.amount(self, pieces: [Size]) -> Int {
  pieces.sum(piece => @rows[piece].sign * @rows[piece].size)
}

fn Model.total(self, work: Work) -> Int {
  @amount(@pieces.filter(piece => @rows[piece].work == work))
}

fn Model.working(self, at: Size) -> Text {
  row = @rows[at]
  pieces = @pieces.filter(piece => piece == at)
  figures = "{pieces.size} x {row.work.figure(row.size)}"
  note = match row.sign {
    1 => "add {figures}"
    -1 => "deduct {figures}"
    else => "ignore {figures}, not over the threshold"
  }

  "{row.place} {row.work.figure(@amount(pieces))} {note}"
}

// The bill's lines, without their padding.
fn Model.bill(self, shows_workings: Bool) -> List<Text> {
  var lines = List<Text>()
  for works in @declared.keys().group_by(work => work.trade).values() {
    measured = works.filter(work => @rows.any(row => row.work == work))
    if measured.is_empty() { continue }
    if not lines.is_empty() { lines.push("") }
    lines.push(measured[0].trade.name)
    for work in measured {
      lines.push("{work.name} {work.figure(@total(work))} {work.unit}")
      for at, row in @rows {
        if shows_workings and row.work == work { lines.push(@working(at)) }
      }
    }
  }

  lines
}

// There's one for each item whose total is below zero, in the order that they were first measured.
fn Model.warnings(self) -> Text {
  var warnings = ""
  for work in Set.of(@rows.map(row => row.work)) {
    if @total(work) >= 0 { continue }
    warnings.add("{@declared[work]}: warning: more is deducted from '{work.name}' than is added\n")
  }

  warnings
}

fn without_padding(printed: Str) -> List<Text> {
  printed.lines().map(line => line.words().list().join(" "))
}

test "the bill matches one with every copy written out" (steps: Steps) with scenarios {
  var model = Model {}
  for step in steps { model.follow(step) }
  model.finish()

  scenarios.run(main.main, autostart: false, () => {
    for shows_workings in [false, true] {
      printed = model.run(if shows_workings { "--workings" } else { "" })
      expect printed.exit_code == 0 and printed.stderr == model.warnings()
      expect without_padding(printed.stdout) == model.bill(shows_workings)
    }
  })
}

// Each of these is one bad line, with the start of its error.
table Mistake     | line: Str                         | message: Str {
  area_for_volume | "add fill: 4 m x 3 m"             | "this row is an area, but 'fill' is a volume"
  count_for_area  | "add paint: 0 x 3"                | "this row is a count, but 'paint' is an area"
  small_length    | "deduct plaster: 1 mm"            | "this row is a length, but 'plaster' is an area"
  undeclared      | "add plasters: 1 m2"              | "no item line declares 'plasters'"
  no_threshold    | "deduct cuts: 1 m"                | "the trade of 'cuts' has no threshold"
  one_other_kind  | "add paint & fill: 1 m2"          | "this row is an area, but 'fill' is a volume"
  one_undeclared  | "add paint & tiles: 1 m2"         | "no item line declares 'tiles'"
  one_unjudged    | "deduct cornice & cuts: 1 m"      | "the trade of 'cuts' has no threshold"
  one_missing     | "add & paint: 1 m2"               | "an item is missing"
  listed_twice    | "add paint & Paint: 1 m2"         | "this row lists 'Paint' twice"
  two_readings    | "add cuts & doors: 1 m"           | "'cuts & doors' can be read as more than one list"
  no_keyword      | "plaster: 1 m2"                   | "a line begins with"
  no_unit         | "add plaster: 4.2 x 2.7 m"        | "'4.2' needs a unit"
  multiplier      | "threshold 200 x 200 mm"          | "a threshold takes no multiplier"
  count_threshold | "threshold 1 nr"                  | "a size needs its unit"
  unknown_name    | "add plaster: [Wall]"             | "no let line gives 'Wall'"
  circle          | "let Wall: [Wall]"                | "'Wall' depends on itself"
  unused_name     | "let Wall: (1 m - [Storey])"      | "this sum ends below zero"
  dashed_inches   | "add skirting: (12 ft - 6 in)"    | "'12 ft - 6 in' can be read in two ways"
  summed_vents    | "deduct cornice: (2 x 1 m + 1 m)" | "a sum in a deduction is one side"
  hidden_row      | "// hall\radd plaster: 1 m2"      | "lines have to end with LF or CR LF"
}

test "one bad line stops the bill, wherever it is" (before: Steps, mistake: Mistake, after: Steps)
    with scenarios {
  var model = Model { sheets: [["trade sawing", "item cuts: m", "item cuts & doors: m"]] }
  for step in before { model.follow(step) }
  if mistake.line.starts_with("threshold") { _ = model.write("trade glazing") }
  place = model.write(mistake.line)
  for step in after { model.follow(step) }
  model.finish()

  scenarios.run(main.main, autostart: false, () => {
    printed = model.run("")
    expect printed.exit_code == 1 and printed.stdout == ""
    expect printed.stderr.starts_with("{place}: {mistake.message}")
    expect printed.stderr.lines().size == 1
  })
}
