import ./helpers { only_row, read_sheet }

// The multiplier of a sheet's only row, or else what stopped the bill.
fn counted(text: Str) -> Text {
  takeoff = read_sheet("s", text) catch problem { return problem.text() }
  "{only_row(takeoff).times}"
}

test "names may be given and used in any order" {
  var left: List<Str> = [
    "let A: [B] x [C]", "let B: ([D] + 1)", "let C: ([D] + [B])", "let D: 2", "add Doors: [A]",
  ]
  var lines = List<Str>()
  while not left.is_empty() { lines.push(left.remove(each(0..left.size))) }
  expect counted(lines.join("\n")) == "15"
}

test "a name may hold anything but a colon or a square bracket" {
  name = each("Box x", "2 × 4", "a*b", "(ex-works", "1 + 2 - 3)", "6", "m", "let", "C25/30")
  expect counted("let {name}: 7\nadd Doors: (1 + [{name}])") == "8"
  expect counted("let {each("A: B", "[A]", "A[", "A]")}: 7")
    == "s:1: the name in a let may have no colon or square bracket"
}

test "names match as items do, but are separate from them" {
  expect counted("LET Béton  bags : 7\nadd Doors: [ BE\u{301}TON\tBags ]") == "7"
  expect counted("let a × b: 2\nlet a x b: 3\nadd Doors: [a × b]") == "2"
  expect counted("trade A\nitem Doors: nr\nlet Doors: 7\nadd Doors [east] 1:2: [Doors]") == "7"
  expect counted("trade A\nitem Doors: nr\nadd Doors: [Doors]") == "s:3: no let line gives 'Doors'"
}

test counted {
  "let A 3"                            => "s:1: a colon is missing, as in 'let Height: 2.7 m'"
  "let : 3"                            => "s:1: a name is missing after 'let'"
  "let A:"                             => "s:1: a number is missing"
  "add B: [A]\nlet A: (1 - 2)"         => "s:2: this sum ends below zero"
  "let B: [A]\nlet A: 1 m2 x 1 m2"     => "s:2: these dimensions multiply to more than a volume"
  "add B: [A]\nlet A: 2 x [C]"         => "s:2: no let line gives 'C'"
  "repeat B: [C]\nend"                 => "s:1: no let line gives 'C'"
  "trade B\nthreshold [C]"             => "s:2: no let line gives 'C'"
  "let A: 2 m\nrepeat B: [A]\nend"     => "s:2: a repeat takes a count, not a length"
  "let A: 1\nlet B: 2\nlet a: 1"       => "s:3: 'a' is already given at s:1"
  "let A: 0 x [A]"                     => "s:1: 'A' depends on itself, through [A]"
  "let C: [A]\nlet A: [B]\nlet B: [A]" => "s:3: 'B' depends on itself, through [A]"
}

test "a circle of any length is reported at a let in it, and not at one that leads to it" {
  size = each(1, 2, 100, 101, 300)
  var text = ""
  for at in 0..150 + size {
    next = if at + 1 < 150 + size { at + 1 } else { 150 }
    text.add("let N{at}: [N{next}]\n")
  }

  expect counted(text) == "s:{150 + size}: 'N{149 + size}' depends on itself, through [N150]"
}

// N1 is 1, and each name after it is one more.
fn chain(size: Int) -> List<Text> {
  List.filled_by(size, at => if at == 0 { "let N1: 1" } else { "let N{at + 1}: ([N{at}] + [N1])" })
}

test "a chain may have 100 names, in either order" {
  expect counted("add A: [N100]\n" + each(chain(100), chain(100).reversed()).join("\n")) == "100"

  message = "names can be built on names in chains of at most 100"
  size = each(101, 300)
  expect counted(chain(size).join("\n")) == "s:101: {message}"
  expect counted(chain(size).reversed().join("\n")) == "s:{size - 100}: {message}"
}

test "each line has its own 100 levels of brackets" {
  (open, close) = ("(".repeat(100), ")".repeat(100))
  expect counted("let A: {open}7{close}\nlet B: {open}[A]{close}\nadd C: {open}[B]{close}") == "7"
}

test "a name's multiplier may have 18 digits, and a row's or a length's may have more" {
  nines = "9".repeat(18)
  expect counted("let A: {nines}\nadd B: 100 x [A]") == "{nines}00"
  expect counted("let A: (10 x {nines} x 1 m + 0 m)\nadd B: [A]") == "1"
  expect counted("let A: (10 x {nines} - 9 x {nines})\nadd B: [A]") == nines
  too_large = each("([A] + 1)", "[A] x [A]", "2 x [A] x 1 m", "1000000000000000000")
  expect counted("let A: {nines}\nlet B: {too_large}")
    == "s:2: a name's multiplier may have at most 18 digits"
}
