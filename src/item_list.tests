import ./helpers { only_row, read_sheet }

// Lists the items that a row is for, as it spells them, or says what stopped the bill.
fn read_among(declared: [Str], written: Str) -> Text {
  declarations = declared.map(item => "item {item}: nr\n").join("")
  takeoff = read_sheet("s", "add {written}: 1\ntrade T\n{declarations}")
  row = only_row(takeoff)
  items = items_of(row, Catalog.of(takeoff.trades)) catch problem { return problem.text() }
  var spellings = List<Text>(), start = 0
  for item in items {
    spellings.push(as_written(row.item_list, start, start + item.size))
    start += item.size + joint.size
  }

  spellings.join(", ")
}

fn listed(written: Str) -> Text {
  read_among(["Plaster", "Mist coat", "Mix 1:3", "T&G boards", "Cut & fill"], written)
}

test listed {
  "Plaster"                           => "Plaster"
  "Plaster & Mist coat"               => "Plaster, Mist coat"
  "mix 1:3  &\tPLASTER & T&G boards"  => "mix 1:3, PLASTER, T&G boards"
  "Plaster &Mist coat"                => "s:1: no item line declares 'Plaster &Mist coat'"
  "Plaster& Mist coat"                => "s:1: no item line declares 'Plaster& Mist coat'"
  "CUT  &  Fill"                      => "CUT & Fill"
  "Mist coat & Plaster & MIST   coat" => "s:1: this row lists 'MIST coat' twice"
  "Cut & fill & Plaster"              => "Cut & fill, Plaster"
  "Plaster & Cut & fill & Mist coat"  => "Plaster, Cut & fill, Mist coat"
  "Cut & fill & cut & FILL"           => "s:1: this row lists 'cut & FILL' twice"
  "Cut & fill & Varnish & Plaster"    => "s:1: no item line declares 'Varnish'"
  "Cut & Plaster & fill"              => "s:1: no item line declares 'Cut'"
}

test "an ampersand needs an item on each side" {
  written = each("&", "Plaster &", "& Plaster", "Plaster & & Mist coat")
  expect listed(written) == "s:1: an item is missing beside '&'"
}

test "unknown words are quoted whole, whatever stands before and after them" {
  before = each("", "Plaster & ", "Mix 1:3 & Cut & fill & ")
  unknown =
    each("Oil & wax", "Cut & fil", "Cut & cart & Fill", "Mist & Plasters", "Öl & T&G", "A & & B")
  after = each("", " & Mist coat", " & Cut & fill", " & T&G boards & Stain")
  expect listed(before + unknown + after) == "s:1: no item line declares '{unknown}'"
}

test "an item's whole name is for that item alone, if it's no list of others" {
  expect read_among(["Cut", "Cut & fill"], "Cut & fill") == "Cut & fill"
  expect read_among(["Cut", "Cut &"], "Cut &") == "Cut &"
}

test "a row that can be read in two ways stops the bill, and is shown both" {
  (declared, written, readings) = each(
    ("Cut,Fill,Cut & fill", "Cut & fill", "'Cut & fill' alone, or as 'Cut' and 'Fill'"),
    ("Cut,Cut & cut", "Cut & cut", "'Cut & cut' alone, or as 'Cut' and 'Cut'"),
    ("A,B & C,A & B & C", "a & b & c", "'A & B & C' alone, or as 'A' and 'B & C'"),
    ("A,B,C,A & B", "A & B & C", "'A & B' and 'C', or as 'A' and 'B' and 'C'"),
    ("A,C,A & B,B & C", "A & B & C", "'A' and 'B & C', or as 'A & B' and 'C'"),
  )
  expect read_among(declared.split(',').list(), written)
    == "s:1: '{written}' can be read as more than one list of items: as {readings};"
      + " rename an item, or give each its own row"
}

expect read_among(["A", "A & B", "B & C"], "A & B & C") == "A, B & C"
expect read_among(["A &", "B & & C"], "A & & B & & C") == "A &, B & & C"

test "a list keeps its own spelling, even where that's longer or shorter than a name's key" {
  declared = ["Maße & Öl", "İz", "Cafe\u{301}", "ΟΔΟΣ"]
  expect read_among(declared, "İz & MASSE & o\u{308}l & οδος & CAFÉ")
    == "İz, MASSE & o\u{308}l, οδος, CAFÉ"
  expect read_among(declared, "İz & Cafe\u{301} & Maße") == "s:1: no item line declares 'Maße'"
}

// Every way to cut the text into declared items, found by trying them all.
fn all_readings(declared: [Str], written: Str) -> List<List<Str>> {
  var readings = List<List<Str>>()
  for item in declared {
    if written == item { readings.push([item]) }
    rest = written.strip_prefix("{item} & ") else continue
    for reading in all_readings(declared, rest) { readings.push([item] + reading) }
  }

  readings
}

// What follows the most parts that can be read, up to a part at which a declared item begins.
fn expected_quotation(declared: [Str], written: Str) -> Text {
  parts = written.split_text(" & ")
  var start = parts.size - 1
  while start > 0 and all_readings(declared, parts[..start].join(" & ")).is_empty() { start -= 1 }
  for end in start + 1..parts.size {
    rest = parts[end..].join(" & ") + " & "
    if declared.any(item => rest.starts_with("{item} & ")) { return parts[start..end].join(" & ") }
  }

  parts[start..].join(" & ")
}

const overlapping: List<Text> = ["A", "B", "A & B", "B & A", "A & B & A"]

fn each_catalog() -> List<Str> {
  var declared = List<Str>()
  for item in overlapping {
    if each(false, true) { declared.push(item) }
  }

  declared
}

fn each_list() -> Text {
  var parts = List<Str>()
  for _ in 0..each(2..=4) { parts.push(each("A", "B")) }
  parts.join(" & ")
}

test "a list is accepted just if it has one reading, with no item twice" {
  (declared, written) = (each_catalog(), each_list())
  found = read_among(declared, written)
  match all_readings(declared, written) {
    [] => expect found == "s:1: no item line declares '{expected_quotation(declared, written)}'"
    [only] if Set.of(only).size == only.size => expect found == only.join(", ")
    [_] => expect found.ends_with("twice")
    else => expect found.contains("more than one list")
  }
}

test "declaring another item leaves a row with the same items, or stops the bill" {
  (declared, written) = (each_catalog(), each_list())
  before = read_among(declared, written)
  if before.starts_with("s:1: ") { return }
  for another in overlapping {
    after = read_among(declared + [another[..]], written)
    expect after == before or after.contains("more than one list")
  }
}
