// Compares the whole command with a plain model, on generated sheets. The model never multiplies
// by a count: it writes out every copy of every row, and then adds them up one by one.
import server/scenarios { run_command }
import ./main

// Each trade has one item. Sizes are in millimetres, squared or cubed, and thresholds are chosen
// so that some openings tie with them.
table Work | sides: Int | unit: Str | places: Size | last_place: Int | threshold: Int {
  skirting | 1          | "m"       | 2            | 10              | 500
  plaster  | 2          | "m2"      | 2            | 10_000          | 500_000
  paint    | 2          | "m2"      | 2            | 10_000          | 250_000
  concrete | 3          | "m3"      | 3            | 1_000_000       | 125_000_000
}

table Side | written: Str | mm: Int {
  half     | "50 cm"      | 500
  whole    | "1 m"        | 1000
  small    | "205mm"      | 205
  imperial | "1 ft 8 in"  | 508
  long     | "5 yd"       | 4572
}

type Copies = Int where 0 <= it <= 3
data Measured { work: Work, is_opening: Bool, copies: Copies, sides: [Side; 3] }
type Step = row(Measured) | repeat(Copies) | end

// The model's list can triple with each group, so sheets are kept short and shallow.
type Steps = List<Step> where it.size <= 24
const max_open_groups = 4

// One wall or one opening, which is negative.
data Piece { work: Work, size: Int }

data Model {
  sheet: Text = "",
  measured: Set<Work> = Set(),
  pieces: List<Piece> = [],
  open_groups: List<(Size, Copies)> = [],  // where each one's pieces start, and its multiplier
}

fn Model.follow(edit self, step: Step) {
  match step {
    :row(row) => {
      sides = row.sides[..row.work.sides]
      figures = sides.map(side => side.written).join(" x ")
      keyword = if row.is_opening { "deduct" } else { "add" }
      @sheet.add("{keyword} {row.work.name}: {row.copies} x {figures}\n")
      @measured.add(row.work)
      var size = 1
      for side in sides { size *= side.mm }
      if row.is_opening and size <= row.work.threshold { return }
      for _ in 0..row.copies {
        @pieces.push(Piece { work: row.work, size: if row.is_opening { -size } else { size } })
      }
    }
    :repeat(copies) => if @open_groups.size < max_open_groups {
      @sheet.add("repeat Rooms: {copies}\n")
      @open_groups.push((@pieces.size, copies))
    }
    :end => if @open_groups.pop() is some((start, copies)) {
      @sheet.add("end\n")
      inside = @pieces.split_off(start)
      for _ in 0..copies { @pieces.extend(inside) }
    }
  }
}

fn Model.bill_words(self) -> List<Text> {
  var words = List<Text>()
  for work in Work.all {
    if not @measured.has(work) { continue }
    exact = @pieces.filter(piece => piece.work == work).sum(piece => piece.size)
    rounded = (exact.abs() + work.last_place / 2) / work.last_place
    sign = if exact < 0 and rounded > 0 { "-" } else { "" }
    one = Int(10).pow(work.places)
    total = "{sign}{rounded / one}.{(rounded % one).zero_pad(work.places)}"
    words.append(["{work.name}-trade", work.name, total, work.unit])
  }

  words
}

fn declarations() -> Text {
  Work.all
    .map(work => {
      unit = work.unit.replace("m", "mm")
      "trade {work.name}-trade\nthreshold {work.threshold} {unit}\nitem {work.name}: {work.unit}\n"
    })
    .join("")
}

test "the bill matches one with every copy written out" (steps: Steps) with scenarios {
  var model = Model { sheet: declarations() }
  for step in steps { model.follow(step) }
  while not model.open_groups.is_empty() { model.follow(:end) }

  scenarios.run(main.main, autostart: false, () => {
    printed = run_command("", input: model.sheet)
    expect printed.exit_code == 0
    expect printed.stdout.words().list().join(" ") == model.bill_words().join(" ")
  })
}
