import ./helpers { read_sheet }

// Lists the items that a row is for, or says what stopped the bill.
fn read_among(declared: [Str], written: Str) -> Text {
  declarations = declared.map(item => "item {item}: nr\n").join("")
  takeoff = read_sheet("s", "add {written}: 1\ntrade T\n{declarations}")
  [:row(row)] = takeoff.entries else panic("there's one row")
  items = items_of(row, Catalog.of(takeoff.trades)) catch problem {
    return "{problem.place.text()}: {problem.message}"
  }

  items.map(item => item.text).join(", ")
}

fn listed(written: Str) -> Text {
  read_among(["Plaster", "Mist coat", "Mix 1:3", "T&G boards", "Cut & fill"], written)
}

test listed {
  "Plaster"                           => "Plaster"
  "Plaster & Mist coat"               => "Plaster, Mist coat"
  "mix 1:3  &\tPLASTER & T&G boards"  => "mix 1:3, PLASTER, T&G boards"
  "Plaster &Mist coat"                => "Plaster &Mist coat"
  "Plaster& Mist coat"                => "Plaster& Mist coat"
  "CUT  &  Fill"                      => "CUT & Fill"
  "Mist coat & Plaster & MIST   coat" => "s:1: this row lists 'MIST coat' twice"
}

test "an ampersand needs an item on each side" {
  written = each("&", "Plaster &", "& Plaster", "Plaster & & Mist coat")
  expect listed(written) == "s:1: an item is missing beside '&'"
}

test "a row that's written as one item's whole name is for that item alone" {
  expect read_among(["Cut", "Fill", "Cut & fill"], "Cut & fill") == "Cut & fill"
  expect read_among(["Cut", "Cut & cut"], "Cut & cut") == "Cut & cut"
  expect read_among(["Cut", "Cut &"], "Cut &") == "Cut &"
}
