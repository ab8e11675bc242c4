// What figures mean, for the claims in measurement.stet. None of this is built.
part of measurement

// `is_sound` is whether the figures can be worked out. If they can't, the rest says nothing. A
// count is kept if it's within no term that's taken away. A size is multiplied if a sum of lengths
// has a kept count, and isn't itself within such a term.
pub spec data Meaning {
  is_sound: Bool,
  times: Int,
  size: Int,
  dimensions: Int,
  has_count: Bool,
  has_kept_count: Bool,
  has_multiplied_size: Bool,
  is_lone_figure: Bool,
}

pub spec fn meaning_of(factors: [Factor], lets: LetValues) -> Meaning {
  product_of(factors.map(factor => factor.meaning(lets)))
}

pub spec fn Factor.meaning(self, lets: LetValues) -> Meaning {
  match self {
    :figure(figure) => figure_meaning(figure)
    :name(name) => if lets.get(name.key) is some(value) { value.meaning() } else { nonsense() }
    :brackets(terms) => brackets_of(terms.map(term => term.meaning(lets)))
  }
}

spec fn nonsense() -> Meaning { Meaning { ..product_of([]), is_sound: false } }

pub spec data Signed { is_taken_away: Bool, meaning: Meaning }

pub spec fn Term.meaning(self, lets: LetValues) -> Signed {
  Signed { is_taken_away: @is_taken_away, meaning: meaning_of(@factors, lets) }
}

// Brackets with no + or - of their own change nothing.
spec fn brackets_of(terms: [Signed]) -> Meaning {
  if terms.size == 1 and not terms[0].is_taken_away { terms[0].meaning } else { sum_of(terms) }
}

// The terms are all counts or all lengths, and only the whole sum mustn't be below zero.
spec fn sum_of(terms: [Signed]) -> Meaning {
  are_counts = every term in terms { term.meaning.dimensions == 0 }
  are_lengths = every term in terms { term.meaning.dimensions == 1 }
  total = terms.sum(term => term.amount())
  keeps_a_count = any term in terms { not term.is_taken_away and term.meaning.has_kept_count }
  Meaning {
    is_sound: every term in terms { term.meaning.is_sound }
      and (are_counts or are_lengths)
      and total >= 0,
    times: if are_counts { total } else { 1 },
    size: if are_counts { 1 } else { total },
    dimensions: if are_counts { 0 } else { 1 },
    has_count: are_counts or any term in terms { term.meaning.has_count },
    has_kept_count: are_counts or keeps_a_count,
    has_multiplied_size: not are_counts and keeps_a_count,
    is_lone_figure: false,
  }
}

spec fn Signed.amount(self) -> Int {
  if @is_taken_away { -(@meaning.times * @meaning.size) } else { @meaning.times * @meaning.size }
}

// A count is in `times`, and never in the size. A dimension is in the size.
spec fn figure_meaning(figure: Quantity) -> Meaning {
  is_count = figure.kind is :count
  Meaning {
    is_sound: true,
    times: if is_count { figure.ticks.value() } else { 1 },
    size: if is_count { 1 } else { figure.ticks.value() },
    dimensions: figure.kind.dimensions,
    has_count: is_count,
    has_kept_count: is_count,
    has_multiplied_size: false,
    is_lone_figure: true,
  }
}

// Each factor's multiplier is in `times`, once, and its size is in the size, once.
spec fn product_of(factors: [Meaning]) -> Meaning {
  dimensions = factors.sum(factor => factor.dimensions)
  Meaning {
    is_sound: every factor in factors { factor.is_sound } and dimensions <= 3,
    times: product(factors.map(factor => factor.times)),
    size: product(factors.map(factor => factor.size)),
    dimensions,
    has_count: any factor in factors { factor.has_count },
    has_kept_count: any factor in factors { factor.has_kept_count },
    has_multiplied_size: any factor in factors { factor.has_multiplied_size },
    is_lone_figure: factors.size == 1 and factors[0].is_lone_figure,
  }
}

spec fn product(numbers: [Int]) -> Int {
  last = numbers.last() else return 1
  product(numbers[..numbers.size - 1]) * last
}

spec fn Meaning.is_lone_zero(self) -> Bool { @is_lone_figure and @dimensions == 0 and @times == 0 }

pub spec fn Value.meaning(self) -> Meaning {
  Meaning {
    is_sound: true,
    times: @times.value(),
    size: @size.ticks.value(),
    dimensions: @size.kind.dimensions,
    has_count: @has_count,
    has_kept_count: @has_multiplier or @has_multiplied_size,
    has_multiplied_size: @has_multiplied_size,
    is_lone_figure: @is_lone_figure,
  }
}

spec fn Addend.meaning(self) -> Signed {
  Signed { is_taken_away: @is_taken_away, meaning: @value.meaning() }
}

spec fn Measurement.has_meaning(self, meaning: Meaning) -> Bool {
  @times.value() == meaning.times
    and @size.ticks.value() == meaning.size
    and @size.kind.dimensions == meaning.dimensions
}

// The size is just what the text's figures give, and no multiplier is among them. The only count is
// a zero that's written alone.
pub spec fn is_written_size(size: Quantity, text: Str, lets: LetValues) -> Bool {
  opaque
  parse_factors(text) returns factors and {
    meaning = meaning_of(factors, lets)
    if size.kind is :count {
      meaning.is_lone_zero() and size.ticks.value() == 0
    } else {
      not meaning.has_count
        and meaning.times == 1
        and size.ticks.value() == meaning.size
        and size.kind.dimensions == meaning.dimensions
    }
  }
}

// Figures that can be worked out mean the same once more names have been given.
pub proof fn more_names_change_nothing(factors: [Factor], lets: LetValues, more: LetValues) {
  require meaning_of(factors, lets).is_sound
  require every key, value in lets { more.get(key) == value }
  claim meaning_of(factors, more) == meaning_of(factors, lets)

  prove every factor in factors { factor.meaning(more) == factor.meaning(lets) } by {
    more_names_change_no_factor(factor, lets, more)
  }
}

proof fn more_names_change_no_factor(factor: Factor, lets: LetValues, more: LetValues) {
  require factor.meaning(lets).is_sound
  require every key, value in lets { more.get(key) == value }
  claim factor.meaning(more) == factor.meaning(lets)

  if factor is :brackets(terms) {
    prove every term in terms { term.meaning(more) == term.meaning(lets) } by {
      more_names_change_nothing(term.factors, lets, more)
    }
  }
}

// The size that figures would have if every count, and every term that's taken away, were struck
// out. A name is taken at its size, so to see inside one, write it out.
spec fn struck_out(factors: [Factor], lets: LetValues) -> Int {
  product(factors.map(factor => factor.struck_out(lets)))
}

spec fn Factor.struck_out(self, lets: LetValues) -> Int {
  if @meaning(lets).dimensions == 0 { return 1 }
  :brackets(terms) = self else return @meaning(lets).size
  terms.sum(term => if term.is_taken_away { 0 } else { struck_out(term.factors, lets) })
}

// No count ever makes an opening larger, wherever it's written: not even one that's taken away
// twice.
pub proof fn counts_never_enlarge_an_opening(text: Str, lets: LetValues) {
  claim if parse_opening(text, lets) returns opening {
    parse_factors(text) returns factors and opening.size.ticks.value() <= struck_out(factors, lets)
  }

  if parse_factors(text) returns factors { factors_stay_within(factors, lets) }
}

spec fn Meaning.stays_within(self, limit: Int) -> Bool {
  if @is_sound {
    @times >= 0
      and @size >= 0
      and @dimensions >= 0
      and (@dimensions > 0 or @size == 1)
      and (@has_kept_count or @times == 1 and not @has_multiplied_size)
      and (@has_multiplied_size or @size <= limit)
  }
}

proof fn factors_stay_within(factors: [Factor], lets: LetValues) {
  claim meaning_of(factors, lets).stays_within(struck_out(factors, lets))

  prove every factor in factors { factor.meaning(lets).stays_within(factor.struck_out(lets)) } by {
    factor_stays_within(factor, lets)
  }

  product_stays_within(
    factors.map(factor => factor.meaning(lets)),
    factors.map(factor => factor.struck_out(lets)),
  )
}

proof fn factor_stays_within(factor: Factor, lets: LetValues) {
  claim factor.meaning(lets).stays_within(factor.struck_out(lets))

  :brackets(terms) = factor else return
  prove every term in terms {
    meaning_of(term.factors, lets).stays_within(struck_out(term.factors, lets))
  } by {
    factors_stay_within(term.factors, lets)
  }

  spec signed = terms.map(term => term.meaning(lets))
  spec whole = sum_of(signed)
  if whole.is_sound and whole.dimensions == 1 and not whole.has_multiplied_size {
    prove every term in terms {
      term.meaning(lets).amount()
        <= if term.is_taken_away { 0 } else { struck_out(term.factors, lets) }
    }
  }
}

proof fn product_stays_within(factors: [Meaning], limits: [Int]) {
  require factors.size == limits.size,
    every at, factor in factors { factor.stays_within(limits[at]) }
  claim product_of(factors).stays_within(product(limits))

  if factors.size > 0 {
    spec last = factors.size - 1
    product_stays_within(factors[..last], limits[..last])
    prove factors.map(factor => factor.times)[..last] == factors[..last].map(factor => factor.times)
    prove product_of(factors).times == product_of(factors[..last]).times * factors[last].times
    prove product_of(factors).size == product_of(factors[..last]).size * factors[last].size
    prove if product_of(factors).is_sound {
      product_of(factors[..last]).is_sound and factors[last].is_sound
    }
  }
}
