fn measured(times: u64, number: Str, unit: Unit) -> Measurement {
  size = Quantity.read(number, unit) else panic("the test's number is valid")
  Measurement { times: Nat.from_u64(times), size }
}

test "dimensions multiply, in any mix of units" {
  expect parse("4.2 m") == measured(1, "4.2", :m)
  expect parse("900 mm x 2.1 m") == measured(1, "1.89", :m2)
  expect parse("12 m² x 15 cm") == measured(1, "1.8", :m3)
  expect parse("1 yd x 3 ft x 36 in") == measured(1, "1", :yd3)
  expect parse("8 ft 6 in x 2 ft") == measured(1, "17", :ft2)
}

test "any times sign will do, with or without spaces" {
  text = each("4mx3m", "4 m X 3 m", "4m * 3m", "4\u{a0}m\u{a0}×\u{a0}3\tm")
  expect parse(text) == measured(1, "12", :m2)
}

test "a count is kept out of the size, wherever and however it's written" {
  text = each("20 x 0.2 m x 0.2 m", "0.2 m x 20 nr x 0.2 m", "4 x 0.04 m2 x 5")
  expect parse(text) == measured(20, "0.04", :m2)
}

expect parse("3") == measured(3, "1", :nr)
expect parse("3 nr x 2") == measured(6, "1", :nr)

test "of all pairs of units, only feet and then inches may stand side by side" {
  (first, second) = (each(Unit.all), each(Unit.all))
  text = "8 {first.symbol()} 6 {second.symbol()}"
  if first is :ft and second is :inch {
    expect parse(text) == measured(1, "102", :inch)
  } else {
    expect parse(text) fails :missing_times_sign(_)
  }
}

test "a threshold is the size that its dimensions give" {
  expect parse_threshold("200 mm x 200 mm") == Quantity.read("0.04", :m2)
  expect parse_threshold("0 m x 200 mm") == Quantity.read("0", :m2)
  expect parse_threshold("8 ft 6 in") == Quantity.read("102", :inch)
  expect parse_threshold("1 ft 6 in x 2 ft x 1 yd") == Quantity.read("9", :ft3)
  expect parse_threshold("1 m2 x 1 m2") fails :too_many_dimensions
}

test "a threshold takes no multiplier, wherever and however it's written" {
  count = each("0", "1", "2", "0 nr", "1 nr", "4 nr")
  text = each(
    "{count} x 0.25 m2",
    "0.25 m × {count} × 0.5 m",
    "1 m3*{count}",
    "5 x 0.05 m2 x {count}",
    "1 m2 x 1 m2 x {count}",
  )
  expect parse_threshold(text) fails :multiplier_in_threshold
}

test "the only count threshold is a zero that stands alone" {
  expect parse_threshold(each("0", "0 nr", "00nr")) == Quantity.read("0", :nr)
  text = each("1", "1 nr", "5 nr", "18446744073709551616", "200 x 200", "0 x 5", "0 nr x 0 nr")
  expect parse_threshold(text) fails :count_as_threshold
}

test "mistakes are refused" {
  expect parse(each("", "4 m x", "x 4 m", "4 m xx 3 m")) fails :missing_number
  expect parse("-4 m") fails :bad_number("-4 m")
  expect parse("1,200 mm") fails :bad_number("1,200 mm")
  expect parse("4.2 x 2.7 m") fails :fractional_count("4.2")
  expect parse("4 metres") fails :unknown_unit("metres")
  expect parse("1 200 mm") fails :unknown_unit("200")
  expect parse("4 m 3 m") fails :missing_times_sign("4 m 3 m")
  expect parse("4 m 2") fails :missing_times_sign("4 m 2")
  expect parse("8 ft 6") fails :missing_times_sign("8 ft 6")
  expect parse("8 ft 6 in 2 in") fails :missing_times_sign("8 ft 6 in 2 in")
  expect parse("1 m2 x 1 m2") fails :too_many_dimensions
}

test "brackets with no sum in them change nothing" {
  text = each("(20 x 200 mm) x 200 mm", "( 20 )x(200mm×(200 mm))", "((4 x 0.04 m2) x 5)")
  expect parse(text) == measured(20, "0.04", :m2)
  expect parse_threshold("(200 mm x (200 mm))") == Quantity.read("0.04", :m2)
  expect parse_threshold("((0))") == Quantity.read("0", :nr)
  expect parse_threshold("(2 x 200 mm) x 200 mm") fails :multiplier_in_threshold
  expect parse_threshold("(0 x 5)") fails :count_as_threshold
}

test "brackets come in pairs, and no x may be left out beside one" {
  expect parse(each("(4 m", "4 m)", "((4 m) x 2", "(4 m))")) fails :unpaired_bracket
  expect parse(each("()", "(", ")", "(4 m x)", "(x 4 m)")) fails :missing_number
  text = each("2 (4 m)", "(2) 4 m", "(2)(4 m)", "(4) m", "(8 ft) 6 in", "(2 (4 m))")
  expect parse(text) fails :missing_times_sign(_)
}

test "brackets nest 100 deep" {
  deepest = "(".repeat(100) + "2" + ")".repeat(100)
  expect parse("{deepest} x {deepest}") == measured(4, "1", :nr)
  expect parse("({deepest})") fails :brackets_too_deep
}
