// What figures mean, for the claims in measurement.stet. None of this is built.
part of measurement

// `is_sound` is whether the figures can be worked out. If they can't, the rest says nothing.
spec data Meaning {
  is_sound: Bool,
  times: Int,
  size: Int,
  dimensions: Int,
  has_count: Bool,
  is_lone_figure: Bool,
}

spec fn meaning_of(factors: [Factor]) -> Meaning {
  product_of(factors.map(factor => factor.meaning()))
}

spec fn Factor.meaning(self) -> Meaning {
  match self {
    :figure(figure) => figure_meaning(figure)
    :brackets(inside) => meaning_of(inside)
  }
}

// A count is in `times`, and never in the size. A dimension is in the size.
spec fn figure_meaning(figure: Quantity) -> Meaning {
  is_count = figure.kind is :count
  Meaning {
    is_sound: true,
    times: if is_count { figure.ticks.value() } else { 1 },
    size: if is_count { 1 } else { figure.ticks.value() },
    dimensions: figure.kind.dimensions,
    has_count: is_count,
    is_lone_figure: true,
  }
}

// Each factor's multiplier is in `times`, once, and its size is in the size, once.
spec fn product_of(factors: [Meaning]) -> Meaning {
  dimensions = factors.sum(factor => factor.dimensions)
  Meaning {
    is_sound: every factor in factors { factor.is_sound } and dimensions <= 3,
    times: product(factors.map(factor => factor.times)),
    size: product(factors.map(factor => factor.size)),
    dimensions,
    has_count: any factor in factors { factor.has_count },
    is_lone_figure: factors.size == 1 and factors[0].is_lone_figure,
  }
}

spec fn product(numbers: [Int]) -> Int {
  last = numbers.last() else return 1
  product(numbers[..numbers.size - 1]) * last
}

spec fn Meaning.is_lone_zero(self) -> Bool { @is_lone_figure and @dimensions == 0 and @times == 0 }

spec fn Value.meaning(self) -> Meaning {
  Meaning {
    is_sound: true,
    times: @times.value(),
    size: @size.ticks.value(),
    dimensions: @size.kind.dimensions,
    has_count: @has_count,
    is_lone_figure: @is_lone_figure,
  }
}

spec fn Measurement.has_meaning(self, meaning: Meaning) -> Bool {
  @times.value() == meaning.times
    and @size.ticks.value() == meaning.size
    and @size.kind.dimensions == meaning.dimensions
}

// The size is just what the text's figures give, and no multiplier is among them. The only count is
// a zero that's written alone.
pub spec fn is_written_size(size: Quantity, text: Str) -> Bool {
  parse_factors(text) returns factors and {
    meaning = meaning_of(factors)
    if size.kind is :count {
      meaning.is_lone_zero() and size.ticks.value() == 0
    } else {
      not meaning.has_count
        and meaning.times == 1
        and size.ticks.value() == meaning.size
        and size.kind.dimensions == meaning.dimensions
    }
  }
}
