// Reads the figures on a line, such as "20 x 200 mm x 1 ft 6 in".
part figures, measurement_rules

import big { Integer, Nat }
import scan { Scanner }
import unicode
import ./name { Name }
import ./problem { Place, Problem }
import ./quantity { Kind, Quantity, Unit }

// Counts are kept apart from dimensions, so that `size` is always the size of a single thing.
pub data Measurement { times: Nat, size: Quantity }

// What some figures come to, with all that a threshold or an opening asks about their counts.
pub type Value {
  times: Nat,
  size: Quantity,
  has_count: Bool = false,
  has_multiplier: Bool = false,       // a count stands outside every sum of lengths
  has_multiplied_size: Bool = false,  // a count is in such a sum, and in no term that's taken away
  is_lone_figure: Bool = false,
}
  // A count has no size of its own, so all of it is in `times`.
  claim if @size.kind is :count { @size.ticks.value() == 1 and @has_multiplier }
  claim @has_multiplier or @times.value() == 1
  claim @has_count or not @has_multiplier
  claim if @is_lone_figure { @has_count == (@size.kind is :count) }

// The value that each `let` line gives, by its name's key.
pub type LetValues = Map<Text, Value>

// A term of a sum, once it's been worked out.
data Addend { is_taken_away: Bool, value: Value }

pub type Mistake =
  | missing_number
  | bad_number(Text)
  | fractional_count(Text)
  | unknown_unit(Text)
  | missing_times_sign(Text)
  | missing_name
  | unknown_name(Text)
  | unpaired_bracket
  | brackets_too_deep
  | unspaced_minus
  | dashed_inches(feet: Text, inches: Text)
  | sum_outside_brackets
  | bad_term(Kind)
  | mixed_sum
  | sum_below_zero
  | too_many_dimensions
  | multiplier_too_large
  | multiplier_in_opening
  | multiplier_in_threshold
  | count_as_threshold

pub fn Mistake.at(self, place: Place) -> Problem { Problem { place, message: @message() } }

fn Mistake.message(self) -> Text {
  match self {
    :missing_number => "a number is missing"
    :bad_number(text) =>
      "can't read a number in '{text}'; write it like 1200 or 2.75, with no sign or commas and "
        + "at most {quantity.max_places} decimal places"
    :fractional_count(text) => "'{text}' needs a unit, or else to be a whole number"
    :unknown_unit(text) =>
      "'{text}' isn't a unit; use mm, cm, m, in, ft or yd, alone or with 2 or 3 after it, or nr"
    :missing_times_sign(text) => "'{text}' needs an x between its figures"
    :missing_name => "a name is missing between square brackets"
    :unknown_name(text) => "no let line gives '{text}'"
    :unpaired_bracket => "a bracket is missing, or there's one too many"
    :brackets_too_deep => "brackets can be nested at most {max_bracket_depth} deep"
    :unspaced_minus =>
      "a minus needs a space on each side, and feet and inches are written '8 ft 6 in'"
    :dashed_inches(feet, inches) =>
      "'{feet} ft - {inches} in' can be read in two ways; write '{feet} ft {inches} in' for feet"
        + " and inches, or '({feet} ft 0 in - {inches} in)' to subtract"
    :sum_outside_brackets => "+ and - may only stand inside round brackets, as in '(4 m + 3 m)'"
    :bad_term(kind) => "{kind.noun} can't be a term of a sum; give each one its own row"
    :mixed_sum => "a sum can't mix lengths and counts; give each length its unit"
    :sum_below_zero => "this sum ends below zero"
    :too_many_dimensions => "these dimensions multiply to more than a volume"
    :multiplier_too_large => "a name's multiplier may have at most 18 digits"
    :multiplier_in_opening =>
      "a sum in a deduction is one side of one opening, so only a term that's taken away may have a"
        + " count; write each length out, or give each opening its own row"
    :multiplier_in_threshold =>
      "a threshold takes no multiplier; give each figure a unit of length, area or volume"
    :count_as_threshold =>
      "a size needs its unit, as in 'threshold 1 m2'; the only count threshold is 'threshold 0 nr'"
  }
}

pub fn parse(text: Str, lets: LetValues = LetValues()) -> Measurement {
  claim if succeeds {
    parse_factors(text) returns factors and result.has_meaning(meaning_of(factors, lets))
  }

  claim if parse_factors(text) returns factors { succeeds == meaning_of(factors, lets).is_sound }
  claim if succeeds and result.size.kind is :count { result.size.ticks.value() == 1 }

  Value { times, size, .. } = take Value.of(parse_factors(text), lets)
  Measurement { times, size }
}

// The figures of a deduction. Twenty small vents mustn't be summed into one large hole.
pub fn parse_opening(text: Str, lets: LetValues = LetValues()) -> Measurement {
  claim if succeeds {
    parse(text, lets) returns measurement and result == measurement
  }

  claim if parse_factors(text) returns factors {
    meaning = meaning_of(factors, lets)
    succeeds == (meaning.is_sound and not meaning.has_multiplied_size)
  }

  value = Value.of(parse_factors(text), lets)
  if value.has_multiplied_size { fail Mistake.multiplier_in_opening }

  Measurement { times: take value.times, size: take value.size }
}

// A threshold is the size of one opening, which takes no multiplier, or else a count of zero.
pub fn parse_threshold(text: Str, lets: LetValues = LetValues()) -> Quantity {
  // Figures that can be read are accepted just if they're dimensions that make a size, or one zero.
  claim if parse_factors(text) returns factors {
    meaning = meaning_of(factors, lets)
    succeeds == (meaning.is_sound and (not meaning.has_count or meaning.is_lone_zero()))
  }

  claim if succeeds { is_written_size(result, text, lets) }

  values = values_of(parse_factors(text), lets)
  spec meanings = values.map(value => value.meaning())
  prove if values.size == 1 { product_of(meanings) == meanings[0] }
  if values is [only] and only.is_lone_figure and only.times.is_zero() {
    return Quantity { kind: :count, ticks: Nat.zero() }
  }

  if values.all(value => value.size.kind is :count) { fail Mistake.count_as_threshold }
  if values.any(value => value.has_count) { fail Mistake.multiplier_in_threshold }

  Value.product(values).size
}

// With no limit, each name in a chain could square the multiplier of the one before it.
const max_multiplier_of_name: u64 = 999_999_999_999_999_999

// What the figures of a `let` come to.
pub fn value_of_name(factors: Factors, lets: LetValues) -> Value {
  spec meaning = meaning_of(factors, lets)
  claim succeeds == (meaning.is_sound and meaning.times < 1_000_000_000_000_000_000)
  claim if succeeds { result.meaning() == meaning }

  value = Value.of(factors, lets)
  if value.times.compare(Nat.from_u64(max_multiplier_of_name)) > 0 {
    fail Mistake.multiplier_too_large
  }

  value
}

fn Value.of(factors: Factors, lets: LetValues) -> Value {
  claim succeeds == meaning_of(factors, lets).is_sound
  claim if succeeds { result.meaning() == meaning_of(factors, lets) }

  Value.product(values_of(factors, lets))
}

fn values_of(factors: [Factor], lets: LetValues) -> List<Value> {
  claim succeeds == every factor in factors { factor.meaning(lets).is_sound }
  claim if succeeds {
    result.map(value => value.meaning()) == factors.map(factor => factor.meaning(lets))
  }

  factors.map(factor => Value.of_factor(factor, lets))
}

fn Value.of_factor(factor: Factor, lets: LetValues) -> Value {
  claim succeeds == factor.meaning(lets).is_sound
  claim if succeeds { result.meaning() == factor.meaning(lets) }

  match factor {
    :figure(figure) => Value.of_figure(figure)
    :name(name) => lets.get(name.key) else fail Mistake.unknown_name(name.text)
    :brackets(terms) => Value.of_brackets(terms, lets)
  }
}

fn Value.of_brackets(terms: [Term], lets: LetValues) -> Value {
  spec whole = brackets_of(terms.map(term => term.meaning(lets)))
  claim succeeds == whole.is_sound
  claim if succeeds { result.meaning() == whole }

  if terms is [only] and not only.is_taken_away { return Value.of(only.factors, lets) }

  Value.sum(terms.map(term => Addend.of(term, lets)))
}

fn Addend.of(term: Term, lets: LetValues) -> Addend {
  claim succeeds == term.meaning(lets).meaning.is_sound
  claim if succeeds { result.meaning() == term.meaning(lets) }

  Addend { is_taken_away: term.is_taken_away, value: Value.of(term.factors, lets) }
}

// A count never makes the thing itself any larger.
fn Value.of_figure(figure: Quantity) -> Value {
  if figure.kind is :count {
    Value { ..Value.of_count(figure.ticks), is_lone_figure: true }
  } else {
    Value { times: Nat.from_u64(1), size: figure, is_lone_figure: true }
  }
}

fn Value.of_count(take times: Nat) -> Value {
  Value { times, size: Quantity.one(), has_count: true, has_multiplier: true }
}

fn Value.product(values: [Value]) -> Value {
  proved require values.size > 0
  spec meanings = values.map(value => value.meaning())
  claim succeeds == product_of(meanings).is_sound
  claim if succeeds { result.meaning() == product_of(meanings) }

  var times = Nat.from_u64(1), size = Quantity.one()
  for at, value in values {
    invariant times.value() == product(meanings[..at].map(done => done.times))
    invariant size.ticks.value() == product(meanings[..at].map(done => done.size))
    invariant size.kind.dimensions == meanings[..at].sum(done => done.dimensions)
    invariant if size.kind is :count {
      size.ticks.value() == 1 and (at == 0 or values[0].has_multiplier)
    }

    invariant times.value() == 1 or any done in values[..at] { done.has_multiplier }

    if value.has_multiplier { times = times.mul(value.times) }
    if value.size.kind is not :count {
      size = size.times(value.size) else fail Mistake.too_many_dimensions
    }
  }

  Value {
    times,
    size,
    has_count: values.any(value => value.has_count),
    has_multiplier: values.any(value => value.has_multiplier),
    has_multiplied_size: values.any(value => value.has_multiplied_size),
    is_lone_figure: values is [only] and only.is_lone_figure,
  }
}

// A sum of counts is a multiplier, and a sum of lengths is one length.
fn Value.sum(addends: [Addend]) -> Value {
  spec terms = addends.map(addend => addend.meaning())
  claim succeeds == sum_of(terms).is_sound
  claim if succeeds { result.meaning() == sum_of(terms) }

  var total = Integer.from_int(0)
  for at, addend in addends {
    invariant total.value() == terms[..at].sum(done => done.amount())
    invariant every done in addends[..at] { done.value.size.kind is :count | :length }

    value = addend.value
    if value.size.kind is :area | :volume { fail Mistake.bad_term(value.size.kind) }
    amount = value.times.mul(value.size.ticks).to_integer()
    total = if addend.is_taken_away { total.sub(amount) } else { total.add(amount) }
  }

  lengths = addends.count(addend => addend.value.size.kind is :length)
  if 0 < lengths < addends.size { fail Mistake.mixed_sum }
  if total.compare(Integer.from_int(0)) < 0 { fail Mistake.sum_below_zero }
  if lengths == 0 { return Value.of_count(total.magnitude) }

  Value {
    times: Nat.from_u64(1),
    size: Quantity { kind: :length, ticks: total.magnitude },
    has_count: addends.any(addend => addend.value.has_count),
    has_multiplied_size: addends.any(addend => {
      not addend.is_taken_away and (addend.value.has_multiplier or addend.value.has_multiplied_size)
    }),
  }
}
