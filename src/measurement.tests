import ./helpers { quantity_of }

fn measured(times: u64, number: Str, unit: Unit) -> Measurement {
  Measurement { times: Nat.from_u64(times), size: quantity_of(number, unit) }
}

test "dimensions multiply, in any mix of units" {
  expect parse("4.2 m") == measured(1, "4.2", :m)
  expect parse("900 mm x 2.1 m") == measured(1, "1.89", :m2)
  expect parse("12 m² x 15 cm") == measured(1, "1.8", :m3)
  expect parse("1 yd x 3 ft x 36 in") == measured(1, "1", :yd3)
  expect parse("8 ft 6 in x 2 ft") == measured(1, "17", :ft2)
}

test "any times sign will do, with or without spaces" {
  text = each("4mx3m", "4 m X 3 m", "4m * 3m", "4\u{a0}m\u{a0}×\u{a0}3\tm")
  expect parse(text) == measured(1, "12", :m2)
}

test "a count is kept out of the size, wherever and however it's written" {
  text = each("20 x 0.2 m x 0.2 m", "0.2 m x 20 nr x 0.2 m", "4 x 0.04 m2 x 5")
  expect parse(text) == measured(20, "0.04", :m2)
}

expect parse("3") == measured(3, "1", :nr)
expect parse("3 nr x 2") == measured(6, "1", :nr)

test "of all pairs of units, only feet and then inches may stand side by side" {
  (first, second) = (each(Unit.all), each(Unit.all))
  text = "8 {first.symbol()} 6 {second.symbol()}"
  if first is :ft and second is :inch {
    expect parse(text) == measured(1, "102", :inch)
  } else {
    expect parse(text) fails :missing_times_sign(_)
  }
}

test "a threshold is the size that its dimensions give" {
  expect parse_threshold("200 mm x 200 mm") == Quantity.read("0.04", :m2)
  expect parse_threshold("0 m x 200 mm") == Quantity.read("0", :m2)
  expect parse_threshold("8 ft 6 in") == Quantity.read("102", :inch)
  expect parse_threshold("1 ft 6 in x 2 ft x 1 yd") == Quantity.read("9", :ft3)
  expect parse_threshold("1 m2 x 1 m2") fails :too_many_dimensions
}

test "a threshold takes no multiplier, wherever and however it's written" {
  count = each("0", "1", "2", "0 nr", "1 nr", "4 nr")
  text = each(
    "{count} x 0.25 m2",
    "0.25 m × {count} × 0.5 m",
    "1 m3*{count}",
    "5 x 0.05 m2 x {count}",
    "1 m2 x 1 m2 x {count}",
  )
  expect parse_threshold(text) fails :multiplier_in_threshold
}

test "the only count threshold is a zero that stands alone" {
  expect parse_threshold(each("0", "0 nr", "00nr")) == Quantity.read("0", :nr)
  text = each("1", "1 nr", "5 nr", "18446744073709551616", "200 x 200", "0 x 5", "0 nr x 0 nr")
  expect parse_threshold(text) fails :count_as_threshold
}

test "mistakes are refused" {
  expect parse(each("", "4 m x", "x 4 m", "4 m xx 3 m")) fails :missing_number
  expect parse("-4 m") fails :bad_number("-4 m")
  expect parse("1,200 mm") fails :bad_number("1,200 mm")
  expect parse("4.2 x 2.7 m") fails :fractional_count("4.2")
  expect parse("4 metres") fails :unknown_unit("metres")
  expect parse("1 200 mm") fails :unknown_unit("200")
  expect parse("4 m 3 m") fails :missing_times_sign("4 m 3 m")
  expect parse("4 m 2") fails :missing_times_sign("4 m 2")
  expect parse("8 ft 6") fails :missing_times_sign("8 ft 6")
  expect parse("8 ft 6 in 2 in") fails :missing_times_sign("8 ft 6 in 2 in")
  expect parse("1 m2 x 1 m2") fails :too_many_dimensions
}

test "brackets with no sum in them change nothing" {
  text = each("(20 x 200 mm) x 200 mm", "( 20 )x(200mm×(200 mm))", "((4 x 0.04 m2) x 5)")
  expect parse(text) == measured(20, "0.04", :m2)
  expect parse_threshold("(200 mm x (200 mm))") == Quantity.read("0.04", :m2)
  expect parse_threshold("((0))") == Quantity.read("0", :nr)
  expect parse_threshold("(2 x 200 mm) x 200 mm") fails :multiplier_in_threshold
  expect parse_threshold("(0 x 5)") fails :count_as_threshold
}

test "brackets come in pairs, and no x may be left out beside one" {
  expect parse(each("(4 m", "4 m)", "((4 m) x 2", "(4 m))")) fails :unpaired_bracket
  expect parse(each("()", "(", ")", "(4 m x)", "(x 4 m)")) fails :missing_number
  text = each("2 (4 m)", "(2) 4 m", "(2)(4 m)", "(4) m", "(8 ft) 6 in", "(2 (4 m))")
  expect parse(text) fails :missing_times_sign(_)
}

test "brackets nest 100 deep" {
  deepest = "(".repeat(100) + "2" + ")".repeat(100)
  expect parse("{deepest} x {deepest}") == measured(4, "1", :nr)
  expect parse("({deepest})") fails :brackets_too_deep
}

test "a sum of lengths is one length, with its terms' multipliers worked into it" {
  expect parse("2 x (4.2 m + 3.1 m)") == measured(2, "7.3", :m)
  expect parse("(2 x 10 m+2 x 6 m - 4 x 215 mm) x 3 m") == measured(1, "93.42", :m2)
  expect parse("(10 m - 3 m - 2 m)") == measured(1, "5", :m)
  expect parse("(10 m - 2 x (3 m - 2 m))") == measured(1, "8", :m)
  expect parse("(8 ft 0 in - 6 in)") == measured(1, "90", :inch)
  expect parse("(1 yd + 0.000000000000000001 mm - 3 ft)")
    == measured(1, "0.000000000000000001", :mm)
}

test "a sum of counts is a multiplier" {
  expect parse("(12 + 8 nr) x 200 mm") == measured(20, "200", :mm)
  expect parse("(2 + 3 x 4 - 1)") == measured(13, "1", :nr)
}

test "a sum may be zero or dip below it, but may not end below it" {
  expect parse("(1 ft - 304.8 mm)") == measured(1, "0", :m)
  expect parse("(1 in - 2 ft + 2 x 8 ft 3 in)") == measured(1, "175", :inch)
  expect parse("(1 - 3 + 2)") == measured(0, "1", :nr)
  text = each("(1 ft - 304.9 mm)", "(1 - 2)", "(5 m + (1 m - 2 m))", "0 x (1 - 2)")
  expect parse(text) fails :sum_below_zero
}

test "of all pairs of units, only two lengths or two counts make a sum" {
  (first, second) = (each(Unit.all), each(Unit.all))
  text = "(1 {first.symbol()} {each("+", "-")} 0 {second.symbol()})"
  if text == "(1 ft - 0 in)" {
    expect parse(text) fails :dashed_inches("1", "0")
  } else if first.kind is :area | :volume or second.kind is :area | :volume {
    expect parse(text) fails :bad_term(_)
  } else if first.kind != second.kind {
    expect parse(text) fails :mixed_sum
  } else {
    expect parse(text) == measured(1, "1", first)
  }
}

expect parse("(4 m x 3 m - 1 m x 1 m)") fails :bad_term(:area)

test "a sign stands between two terms in brackets, and a minus has a space on each side" {
  text = each("(8 m-6 in)", "(8 ft -16 in)", "(8 ft- 6 mm)", "((3)-(2))", "8 m-6 m", "(3 -)")
  expect parse(text) fails :unspaced_minus
  expect parse(each("4 m + 3 m", "4 m - 3 m", "(4 m)+(3 m)")) fails :sum_outside_brackets
  expect parse(
    each("(-3 + 4)", "( - 3 + 4)", "(+3)", "(4 + -3)", "(4 - - 3)", "(4 x -(3))")
  ) fails :bad_number(_)
  expect parse(each("(4 +)", "(4 - )")) fails :missing_number
}

test "a threshold may be a sum, but only with no count in it" {
  expect parse_threshold("(1 m - 500 mm) x 1 m") == Quantity.read("0.5", :m2)
  expect parse_threshold("(1 m - 1 m)") == Quantity.read("0", :m)
  text = each("(1 m - 2 x 250 mm)", "(1 x 1 m + 1 m)", "(1 m - (0 x 1 m + 0 m))", "(1 + 0) x 1 m")
  expect parse_threshold(text) fails :multiplier_in_threshold
  expect parse_threshold(each("(0 + 0)", "(1 - 1)")) fails :count_as_threshold
}

test "an opening's sum may have a count only within a term that's taken away" {
  allowed = each(
    "(10 m - 2 x 215 mm)",
    "(12 + 8) x (400 mm + 100 mm) x 1 m",
    "((10 m - 2 x 215 mm) + 1 m)",
    "(10 m - (2 x 215 mm + 1 m))",
    "(3 m - (2 m - (1 + 1) x 215 mm))",
    "(20 x 200 mm) x 200 mm",
    "(2 x 3 + 1)",
  )
  expect parse_opening(allowed) == parse(allowed)
}

test "any other count in an opening's sum is refused, however deep it is" {
  sum = each(
    "(20 x 200 mm + 600 mm)",
    "(600 mm + 200 mm x 20 nr)",
    "(20 x 200 mm - 0 mm)",
    "(1 x 200 mm + 600 mm)",
    "(0 x 200 mm + 600 mm)",
    "(((20 x 200 mm)) + 600 mm)",
    "((21 - 1) x 200 mm + 600 mm)",
    "(2 x (1 m - 2 x 1 mm) + 600 mm)",
  )
  text = each("{sum}", "2 x ({sum} x 1 m)", "(1 m + {sum})", "({sum} - 1 mm)")
  expect parse_opening(text) fails :multiplier_in_opening
}

fn named(figures: Str) -> LetValues {
  Map.of_pairs([("a", Value.of(parse_factors(figures), LetValues()))])
}

test "a name stands for its figures, and its multiplier stays a multiplier" {
  expect parse("[A]", named("20 x 200 mm x 200 mm")) == measured(20, "0.04", :m2)
  expect parse("3x[ a ]×[A]", named("2 x 4 m")) == measured(12, "16", :m2)
  expect parse("([A] + 1 m)", named("2 x 4 m")) == measured(1, "9", :m)
  expect parse("[A] x [A]", named("1 m2")) fails :too_many_dimensions
}

test "a name doesn't hide a count from an opening or a threshold" {
  expect parse_opening("([A] + 600 mm)", named("20 x 200 mm")) fails :multiplier_in_opening
  expect parse_opening("[A]", named("(20 x 200 mm + 600 mm)")) fails :multiplier_in_opening
  expect parse_opening("(9 m - [A])", named("(20 x 200 mm + 600 mm)")) == measured(1, "4.4", :m)
  expect parse_threshold(
    "[A]",
    named(each("1 x 1 m", "(1 m - 2 x 250 mm)")),
  ) fails :multiplier_in_threshold
  expect parse_threshold("[A]", named(each("1", "0 x 0", "(1 - 1)"))) fails :count_as_threshold
  expect parse_threshold("([A])", named("(0 nr)")) == Quantity.read("0", :nr)
}

test "mistakes in using a name are refused" {
  lets = named("4")
  expect parse("2 x [B x 2]", lets) fails :unknown_name("B x 2")
  expect parse(each("[]", "[ ]"), lets) fails :missing_name
  expect parse(each("[A", "[A]]", "[[A]]", "([A)]", "(4]"), lets) fails :unpaired_bracket
  expect parse(each("2 [A]", "[A] m", "[A][A]", "[A](2)"), lets) fails :missing_times_sign(_)
  expect parse("([A]-[A])", lets) fails :unspaced_minus
}
