// Tests when a minus is taken for the dash in a drawing's 12' - 6", and when it subtracts.
import big { Nat }
import ./helpers { only_row, quantity_of, read_sheet }
import ./measurement { Measurement, parse }

test "whole feet, a dash and under twelve inches are refused, however they're spaced" {
  dashed = "8 ft{each(" - ", "-", " -", "- ")}6 in"
  text = each("{dashed}", "({dashed})", "2 x {dashed} x 3 m", "(20 ft - ({dashed} + 1 m))")
  expect parse(text) fails :dashed_inches("8", "6")
}

expect parse("(8 ft - 11.999999999999999999 in)") fails :dashed_inches(_, _)

expect parse("(8 ft - 12.0 in)")
  == Measurement { times: Nat.from_u64(1), size: quantity_of("7", :ft) }

// Lengths that a minus may stand between, in half inches. Each says whether it ends with whole
// feet, and whether it begins with under twelve inches, as the two halves of a drawing's 12' - 6"
// do.
table Length    | written: Str | half_inches: Int | ends_as_feet: Bool | begins_as_inches: Bool {
  feet          | "12 ft"      | 288              | true               | false
  close_feet    | "09ft"       | 216              | true               | false
  no_feet       | "0 ft"       | 0                | true               | false
  counted_feet  | "2 x 9 ft"   | 432              | true               | false
  feet_counted  | "9 ft x 2"   | 432              | false              | false
  decimal_feet  | "12.5 ft"    | 300              | false              | false
  round_feet    | "12.0 ft"    | 288              | false              | false
  both          | "2 ft 6 in"  | 60               | false              | false
  no_inches     | "12 ft 0 in" | 288              | false              | false
  bracketed     | "(12 ft)"    | 288              | false              | false
  named_feet    | "[12 ft]"    | 288              | false              | false
  yards         | "1 yd"       | 72               | false              | false
  inches        | "6 in"       | 12               | false              | true
  zero          | "0 in"       | 0                | false              | true
  half          | ".5 in"      | 1                | false              | true
  nearly_a_foot | "11.5in"     | 23               | false              | true
  inches_twice  | "6 in x 3"   | 36               | false              | true
  a_foot        | "12 in"      | 24               | false              | false
  many_inches   | "36 in"      | 72               | false              | false
  two_inches    | "2 x 3 in"   | 12               | false              | false
  inner_inches  | "(6 in)"     | 12               | false              | false
  named_inches  | "[6 in]"     | 12               | false              | false
  metric        | "12.7 mm"    | 1                | false              | false
}

test "a sum is exact, unless a minus stands between whole feet and under twelve inches" {
  (left, right) = (each(Length.all), each(Length.all))
  for (outer, sign) in [("+", "+"), ("+", "-"), ("-", "+"), ("-", "-")] {
    figures = "(1200 in {outer} {left.written} {sign} {right.written})"
    is_two_ways = sign == "-" and left.ends_as_feet and right.begins_as_inches
    halves = 2400
      + left.half_inches * (if outer == "-" { -1 } else { 1 })
      + right.half_inches * (if sign == "-" { -1 } else { 1 })
    size = quantity_of("{halves / 2}.{halves % 2 * 5}", :inch)
    for lines in ["add A: {figures}", "add A: [B]\nlet B: 1 x ({figures})"] {
      text = "{lines}\nlet 12 ft: 12 ft\nlet 6 in: 6 in"
      if is_two_ways {
        expect read_sheet("s", text) fails _
      } else {
        row = only_row(read_sheet("s", text))
        expect row.times == Nat.from_u64(1) and row.size == size
      }
    }
  }
}
