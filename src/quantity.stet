// Exact lengths, areas, volumes and counts, and the units that they're written in.
//
// A length is a whole number of ticks, an area of square ticks and a volume of cubic ticks. A tick
// is so short that any number that a sheet can hold, in any unit, is a whole number of them. So
// metric and imperial dimensions mix freely, and nothing is rounded until it's printed.
import big { Integer, Nat }

// What is measured. `dimensions` is how many lengths multiply to make it, and `places` is how many
// decimal places it's printed with.
pub table Kind | dimensions: Int | places: Size | noun: Str {
  count        | 0               | 0            | "a count"
  length       | 1               | 2            | "a length"
  area         | 2               | 2            | "an area"
  volume       | 3               | 3            | "a volume"
}

// `side` is the length of the unit's side, in tenths of a millimetre.
pub table Unit | kind: Kind | side: u64 {
  nr           | :count     | 1
  mm           | :length    | 10
  cm           | :length    | 100
  m            | :length    | 10_000
  inch         | :length    | 254
  ft           | :length    | 3048
  yd           | :length    | 9144
  mm2          | :area      | 10
  cm2          | :area      | 100
  m2           | :area      | 10_000
  in2          | :area      | 254
  ft2          | :area      | 3048
  yd2          | :area      | 9144
  mm3          | :volume    | 10
  cm3          | :volume    | 100
  m3           | :volume    | 10_000
  in3          | :volume    | 254
  ft3          | :volume    | 3048
  yd3          | :volume    | 9144
}

// The most decimal places that a number in a sheet may have.
pub const max_places = 18

// A tick is a tenth of a millimetre divided by this, which is 10 to the power `max_places`.
const ticks_per_tenth_mm: u64 = 1_000_000_000_000_000_000

pub data Quantity { kind: Kind, ticks: Nat }

pub fn Unit.symbol(self) -> Str {
  if self is :inch { "in" } else { @name }
}

pub fn Unit.from_symbol(symbol: Str) -> Unit? {
  plain = symbol.replace("²", "2").replace("³", "3")
  Unit.all.first_where(unit => unit.symbol() == plain)
}

// The size of one of this unit.
pub fn Unit.ticks(self) -> Nat {
  claim result.value() > 0

  side = Nat.from_u64(@side).mul(Nat.from_u64(ticks_per_tenth_mm))
  match @kind {
    :count => Nat.from_u64(1)
    :length => side
    :area => side.mul(side)
    :volume => side.mul(side).mul(side)
  }
}

// A single counted thing, which multiplying by changes nothing.
pub fn Quantity.one() -> Quantity { Quantity { kind: :count, ticks: Nat.from_u64(1) } }

// Reads a number such as 12, 2.75 or .5 as that many of `unit`. Counts are whole numbers.
pub fn Quantity.read(number: Str, unit: Unit) -> Quantity? {
  (whole, after_point) = number.cut('.')
  fraction = after_point else ""
  if number.ends_with(".") or fraction.size > max_places { return none }
  if unit.kind is :count and not fraction.is_empty() { return none }

  digits = try Nat.parse_decimal(whole + fraction)
  scaled = digits.mul(unit.ticks()).div_rem(power_of_ten(fraction.size))
    else panic("a power of ten isn't 0")
  if not scaled.remainder.is_zero() { panic("a tick is short enough for every decimal place") }

  Quantity { kind: unit.kind, ticks: scaled.quotient }
}

// Returns none if the product would have more dimensions than a volume.
pub fn Quantity.times(self, other: Quantity) -> Quantity? {
  claim (result is none) == (@kind.dimensions + other.kind.dimensions > 3)
  claim if result is some(product) {
    product.kind.dimensions == @kind.dimensions + other.kind.dimensions
      and product.ticks.value() == @ticks.value() * other.ticks.value()
  }

  kind: Kind = match @kind.dimensions + other.kind.dimensions {
    0 => :count
    1 => :length
    2 => :area
    3 => :volume
    else => return none
  }

  Quantity { kind, ticks: @ticks.mul(other.ticks) }
}

// Converts an amount to this unit, as a whole number of its last printed place.
fn Unit.round(self, ticks: Integer) -> Integer {
  // The result is the nearest that can be printed, and a tie goes away from zero.
  claim big.is_rounded_quotient(
    result.value(),
    ticks.value() * big.power(10, @kind.places),
    @ticks().value(),
    :half_up,
  )

  ticks.mul(power_of_ten(@kind.places).to_integer()).div_rounded(@ticks().to_integer(), :half_up)
    else panic("a unit's size isn't 0")
}

// Writes an amount as a number of this unit, without the unit's symbol.
pub fn Unit.format(self, ticks: Integer) -> Text {
  rounded = @round(ticks)
  places = @kind.places
  sign = if rounded.negative { "-" } else { "" }
  digits = rounded.magnitude.decimal().pad_start(places + 1, '0')
  point = digits.size - places
  if places == 0 { "{sign}{digits}" } else { "{sign}{digits[..point]}.{digits[point..]}" }
}

fn power_of_ten(exponent: Size) -> Nat { Nat.from_u64(10).pow(exponent) }
