// Reads the figures on a line, such as "20 x 200 mm x 1 ft 6 in".
import big { Nat }
import unicode
import ./quantity { Quantity, Unit }

// Counts are kept apart from dimensions, so that `size` is always the size of a single thing.
pub data Measurement { times: Nat, size: Quantity }

pub type Mistake =
  | missing_number
  | bad_number(Text)
  | fractional_count(Text)
  | unknown_unit(Text)
  | missing_times_sign(Text)
  | too_many_dimensions
  | multiplier_in_threshold
  | count_as_threshold

pub fn Mistake.message(self) -> Text {
  match self {
    :missing_number => "a number is missing"
    :bad_number(text) =>
      "can't read a number in '{text}'; write it like 1200 or 2.75, with no sign or commas and "
        + "at most {quantity.max_places} decimal places"
    :fractional_count(text) => "'{text}' needs a unit, or else to be a whole number"
    :unknown_unit(text) =>
      "'{text}' isn't a unit; use mm, cm, m, in, ft or yd, alone or with 2 or 3 after it, or nr"
    :missing_times_sign(text) => "'{text}' needs an x between its figures"
    :too_many_dimensions => "these dimensions multiply to more than a volume"
    :multiplier_in_threshold =>
      "a threshold takes no multiplier; give each figure a unit of length, area or volume"
    :count_as_threshold =>
      "a size needs its unit, as in 'threshold 1 m2'; the only count threshold is 'threshold 0 nr'"
  }
}

const number_chars = ascii_set("0123456789.,")

// No unit has an x in its name, so the factors need no spaces between them.
const times_signs = ascii_set("xX*")

// The product of those factors that are counts, or else of those that aren't.
spec fn product(factors: [Quantity], of_counts: Bool) -> Int {
  last = factors.last() else return 1
  earlier = product(factors[..factors.size - 1], of_counts)
  if (last.kind is :count) == of_counts { earlier * last.ticks.value() } else { earlier }
}

spec fn dimensions(factors: [Quantity]) -> Int { factors.sum(factor => factor.kind.dimensions) }

// Each count is in `times`, once, and never in the size. Each dimension is in the size, once.
spec fn Measurement.is_product_of(self, factors: [Quantity]) -> Bool {
  @times.value() == product(factors, of_counts: true)
    and @size.ticks.value() == product(factors, of_counts: false)
    and @size.kind.dimensions == dimensions(factors)
}

// The size is just what the text's figures give, and no multiplier is among them. A count is only
// ever written alone.
pub spec fn is_written_size(size: Quantity, text: Str) -> Bool {
  parse_factors(text) returns factors
    and if size.kind is :count {
      factors.size == 1 and factors[0] == size
    } else {
      every factor in factors { factor.kind is not :count }
        and size.ticks.value() == product(factors, of_counts: false)
        and size.kind.dimensions == dimensions(factors)
    }
}

pub fn parse(text: Str) -> Measurement {
  claim if succeeds {
    parse_factors(text) returns factors and result.is_product_of(factors)
  }

  claim if parse_factors(text) returns factors { succeeds == (dimensions(factors) <= 3) }

  // A count has no size of its own, so all of it is in `times`.
  claim if succeeds and result.size.kind is :count { result.size.ticks.value() == 1 }

  Measurement.of(parse_factors(text))
}

// A threshold is the size of one opening, which takes no multiplier, or else a count of zero.
pub fn parse_threshold(text: Str) -> Quantity {
  // Figures that can be read are accepted just if they're dimensions that make a size, or one zero.
  claim if parse_factors(text) returns factors {
    is_size = every factor in factors { factor.kind is not :count } and dimensions(factors) <= 3
    is_zero = factors.size == 1 and factors[0].kind is :count and factors[0].ticks.value() == 0
    succeeds == (is_size or is_zero)
  }

  factors = parse_factors(text)
  if factors is [only] and only.ticks.is_zero() { return only }

  counts = factors.count(factor => factor.kind is :count)
  if counts == factors.size { fail Mistake.count_as_threshold }
  if counts > 0 { fail Mistake.multiplier_in_threshold }

  Measurement.of(factors).size
}

fn Measurement.of(factors: [Quantity]) -> Measurement {
  claim succeeds == (dimensions(factors) <= 3)
  claim if succeeds { result.is_product_of(factors) }
  claim if succeeds and result.size.kind is :count { result.size.ticks.value() == 1 }

  var measurement = Measurement { times: Nat.from_u64(1), size: Quantity.one() }
  for at, factor in factors {
    invariant measurement.is_product_of(factors[..at])
    invariant if measurement.size.kind is :count { measurement.size.ticks.value() == 1 }

    prove dimensions(factors)
      == dimensions(factors[..at]) + factor.kind.dimensions + dimensions(factors[at + 1..])
    measurement.multiply(factor)
  }

  measurement
}

fn parse_factors(text: Str) -> List<Quantity> {
  plain = text.replace("×", "x")
  plain.split_in(times_signs).map(factor => parse_factor(unicode.trim(factor)))
}

fn Measurement.multiply(edit self, factor: Quantity) {
  // A count never makes the thing itself any larger.
  claim if factor.kind is :count {
    succeeds
      and @size == old @size
      and @times.value() == (old @times).value() * factor.ticks.value()
  }

  if factor.kind is :count {
    @times = @times.mul(factor.ticks)
  } else {
    @size = @size.times(factor) else fail Mistake.too_many_dimensions
  }
}

// Feet and inches are the only figures that may stand side by side. With any others, as in
// "4 m 3 m", an x was probably left out.
fn parse_factor(text: Str) -> Quantity {
  // Two figures are only ever added if both are lengths, and none is left unread.
  claim if succeeds and parse_figure(text) returns (head, _, tail) {
    if tail.is_empty() {
      result == head
    } else {
      parse_figure(tail) returns (next, _, unread)
        and unread.is_empty()
        and head.kind is :length
        and next.kind is :length
        and result.kind is :length
        and result.ticks.value() == head.ticks.value() + next.ticks.value()
    }
  }

  (first, unit, rest) = parse_figure(text)
  if rest.is_empty() { return first }

  (second, second_unit, extra) = parse_figure(rest)
  if unit is not :ft or second_unit is not :inch or not extra.is_empty() {
    fail Mistake.missing_times_sign(text)
  }

  Quantity { kind: :length, ticks: first.ticks.add(second.ticks) }
}

// Reads a number and its unit, and returns what's left. A number with no unit is a count.
fn parse_figure(text: Str) -> (Quantity, Unit, Str) {
  if text.is_empty() { fail Mistake.missing_number }
  number = text[..text.skip(0, number_chars)]
  if number.is_empty() { fail Mistake.bad_number(text) }

  after_number = unicode.trim(text[number.size..])
  symbol = unicode.words(after_number).first() else ""
  unit: Unit = if symbol.is_empty() {
    :nr
  } else {
    Unit.from_symbol(symbol) else fail Mistake.unknown_unit(symbol)
  }

  figure = Quantity.read(number, unit) else {
    is_fraction = Quantity.read(number, :m) is not none
    fail if is_fraction { Mistake.fractional_count(number) } else { Mistake.bad_number(text) }
  }

  (figure, unit, unicode.trim(after_number[symbol.size..]))
}
