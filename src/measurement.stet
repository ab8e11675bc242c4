// Reads the figures on a line, such as "20 x 200 mm x 1 ft 6 in".
part figures, measurement_rules

import big { Nat }
import scan { Scanner }
import unicode
import ./quantity { Quantity, Unit }

// Counts are kept apart from dimensions, so that `size` is always the size of a single thing.
pub data Measurement { times: Nat, size: Quantity }

// What some figures come to, with all that a threshold asks about how they were written.
type Value { times: Nat, size: Quantity, has_count: Bool = false, is_lone_figure: Bool = false }
  // A count has no size of its own, so all of it is in `times`.
  claim if @size.kind is :count { @size.ticks.value() == 1 }
  claim @has_count or @times.value() == 1

pub type Mistake =
  | missing_number
  | bad_number(Text)
  | fractional_count(Text)
  | unknown_unit(Text)
  | missing_times_sign(Text)
  | unpaired_bracket
  | brackets_too_deep
  | too_many_dimensions
  | multiplier_in_threshold
  | count_as_threshold

pub fn Mistake.message(self) -> Text {
  match self {
    :missing_number => "a number is missing"
    :bad_number(text) =>
      "can't read a number in '{text}'; write it like 1200 or 2.75, with no sign or commas and "
        + "at most {quantity.max_places} decimal places"
    :fractional_count(text) => "'{text}' needs a unit, or else to be a whole number"
    :unknown_unit(text) =>
      "'{text}' isn't a unit; use mm, cm, m, in, ft or yd, alone or with 2 or 3 after it, or nr"
    :missing_times_sign(text) => "'{text}' needs an x between its figures"
    :unpaired_bracket => "a bracket is missing, or there's one too many"
    :brackets_too_deep => "brackets can be nested at most {max_bracket_depth} deep"
    :too_many_dimensions => "these dimensions multiply to more than a volume"
    :multiplier_in_threshold =>
      "a threshold takes no multiplier; give each figure a unit of length, area or volume"
    :count_as_threshold =>
      "a size needs its unit, as in 'threshold 1 m2'; the only count threshold is 'threshold 0 nr'"
  }
}

pub fn parse(text: Str) -> Measurement {
  claim if succeeds {
    parse_factors(text) returns factors and result.has_meaning(meaning_of(factors))
  }

  claim if parse_factors(text) returns factors { succeeds == meaning_of(factors).is_sound }
  claim if succeeds and result.size.kind is :count { result.size.ticks.value() == 1 }

  Value { times, size, .. } = take Value.of(parse_factors(text))
  Measurement { times, size }
}

// A threshold is the size of one opening, which takes no multiplier, or else a count of zero.
pub fn parse_threshold(text: Str) -> Quantity {
  // Figures that can be read are accepted just if they're dimensions that make a size, or one zero.
  claim if parse_factors(text) returns factors {
    meaning = meaning_of(factors)
    succeeds == (meaning.is_sound and (not meaning.has_count or meaning.is_lone_zero()))
  }

  claim if succeeds { is_written_size(result, text) }

  values = values_of(parse_factors(text))
  if values is [only] and only.is_lone_figure and only.times.is_zero() {
    return Quantity { kind: :count, ticks: Nat.zero() }
  }

  if values.all(value => value.size.kind is :count) { fail Mistake.count_as_threshold }
  if values.any(value => value.has_count) { fail Mistake.multiplier_in_threshold }

  Value.product(values).size
}

fn Value.of(factors: [Factor]) -> Value {
  claim succeeds == meaning_of(factors).is_sound
  claim if succeeds { result.meaning() == meaning_of(factors) }

  Value.product(values_of(factors))
}

fn values_of(factors: [Factor]) -> List<Value> {
  factors.map(factor => match factor {
    :figure(figure) => Value.of_figure(figure)
    :brackets(inside) => Value.of(inside)
  })
}

// A count never makes the thing itself any larger.
fn Value.of_figure(figure: Quantity) -> Value {
  if figure.kind is :count {
    Value { times: figure.ticks, size: Quantity.one(), has_count: true, is_lone_figure: true }
  } else {
    Value { times: Nat.from_u64(1), size: figure, is_lone_figure: true }
  }
}

fn Value.product(values: [Value]) -> Value {
  var times = Nat.from_u64(1), size = Quantity.one()
  for value in values {
    if value.has_count { times = times.mul(value.times) }
    if value.size.kind is not :count {
      size = size.times(value.size) else fail Mistake.too_many_dimensions
    }
  }

  Value {
    times,
    size,
    has_count: values.any(value => value.has_count),
    is_lone_figure: values is [only] and only.is_lone_figure,
  }
}
