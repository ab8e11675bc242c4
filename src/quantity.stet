// Exact lengths, areas, volumes and counts, and the units that they're written in.
//
// A length is a whole number of ticks, an area of square ticks and a volume of cubic ticks. A tick
// is so short that any number that a sheet can hold, in any unit, is a whole number of them. So
// metric and imperial dimensions mix freely, and nothing is rounded until it's printed.
import big { Integer, Nat }

// What is measured. `dimensions` is how many lengths multiply to make it, and `places` is how many
// decimal places it's printed with.
pub table Kind | dimensions: Int | places: Size | noun: Str {
  count        | 0               | 0            | "a count"
  length       | 1               | 2            | "a length"
  area         | 2               | 2            | "an area"
  volume       | 3               | 3            | "a volume"
}

// `side` is the length of the unit's side, in tenths of a millimetre.
pub table Unit | kind: Kind | side: u64 {
  nr           | :count     | 1
  mm           | :length    | 10
  cm           | :length    | 100
  m            | :length    | 10_000
  inch         | :length    | 254
  ft           | :length    | 3048
  yd           | :length    | 9144
  mm2          | :area      | 10
  cm2          | :area      | 100
  m2           | :area      | 10_000
  in2          | :area      | 254
  ft2          | :area      | 3048
  yd2          | :area      | 9144
  mm3          | :volume    | 10
  cm3          | :volume    | 100
  m3           | :volume    | 10_000
  in3          | :volume    | 254
  ft3          | :volume    | 3048
  yd3          | :volume    | 9144
}

// The most decimal places that a number in a sheet may have.
pub const max_places = 18

// A tick is a tenth of a millimetre divided by this, which is 10 to the power `max_places`.
const ticks_per_tenth_mm: u64 = 1_000_000_000_000_000_000

pub data Quantity { kind: Kind, ticks: Nat }

pub fn Unit.symbol(self) -> Str {
  if self is :inch { "in" } else { @name }
}

pub fn Unit.from_symbol(symbol: Str) -> Unit? {
  // Nearly every figure comes through here, and few have a raised digit that's worth a copy.
  if symbol.is_ascii() { return Unit.from_plain_symbol(symbol) }

  Unit.from_plain_symbol(symbol.replace("²", "2").replace("³", "3"))
}

fn Unit.from_plain_symbol(symbol: Str) -> Unit? {
  Unit.all.first_where(unit => unit.symbol() == symbol)
}

// The units by their legal definitions, which don't use the table above.
spec fn ticks_in(unit: Unit) -> Int {
  mm = 10 * big.power(10, max_places)
  inch = 254 * big.power(10, max_places)
  match unit {
    :nr => 1
    :mm => mm
    :cm => 10 * mm
    :m => 1000 * mm
    :inch => inch
    :ft => 12 * inch
    :yd => 36 * inch
    :mm2 => mm.power(2)
    :cm2 => (10 * mm).power(2)
    :m2 => (1000 * mm).power(2)
    :in2 => inch.power(2)
    :ft2 => (12 * inch).power(2)
    :yd2 => (36 * inch).power(2)
    :mm3 => mm.power(3)
    :cm3 => (10 * mm).power(3)
    :m3 => (1000 * mm).power(3)
    :in3 => inch.power(3)
    :ft3 => (12 * inch).power(3)
    :yd3 => (36 * inch).power(3)
  }
}

// The size of one of this unit.
pub fn Unit.ticks(self) -> Nat {
  claim result.value() > 0
  claim result.value() == ticks_in(self)

  side = Nat.from_u64(@side).mul(Nat.from_u64(ticks_per_tenth_mm))
  match @kind {
    :count => Nat.from_u64(1)
    :length => side
    :area => side.mul(side)
    :volume => side.mul(side).mul(side)
  }
}

// A single counted thing, which multiplying by changes nothing.
pub fn Quantity.one() -> Quantity { Quantity { kind: :count, ticks: Nat.from_u64(1) } }

// Reads a number such as 12, 2.75 or .5 as that many of `unit`. Counts are whole numbers.
pub fn Quantity.read(number: Str, unit: Unit) -> Quantity? {
  // Nothing is lost: 2.75 of a unit is exactly a hundredth of 275 of them.
  claim if result is some(quantity) {
    (before, after) = number.cut('.')
    places = after else ""
    quantity.kind == unit.kind
      and quantity.ticks.value() * big.power(10, places.size)
        == value_of_digits(before + places, 10) * ticks_in(unit)
  }

  (whole, after_point) = number.cut('.')
  fraction = after_point else ""
  if number.ends_with(".") or fraction.size > max_places { return none }
  if unit.kind is :count and not fraction.is_empty() { return none }

  digits = try Nat.parse_decimal(whole + fraction)
  scaled = digits.mul(unit.ticks()).div_rem(power_of_ten(fraction.size))
    else panic("a power of ten isn't 0")

  // So the panic below can't happen.
  prove scaled.remainder.is_zero() by { tick_is_short_enough(digits.value(), unit, fraction.size) }
  if not scaled.remainder.is_zero() { panic("a tick is short enough for every decimal place") }

  Quantity { kind: unit.kind, ticks: scaled.quotient }
}

// Every number that a sheet can hold is a whole number of ticks.
proof fn tick_is_short_enough(digits: Int, unit: Unit, places: Int) {
  require digits >= 0 and 0 <= places <= if unit.kind is :count { 0 } else { max_places }
  claim digits * ticks_in(unit) % big.power(10, places) == 0

  divisor = big.power(10, places)
  prove ticks_in(unit) % divisor == 0 by { cases places }
  division_is_unique(digits * ticks_in(unit), divisor, digits * (ticks_in(unit) / divisor), 0)
}

// Returns none if the product would have more dimensions than a volume.
pub fn Quantity.times(self, other: Quantity) -> Quantity? {
  claim (result is none) == (@kind.dimensions + other.kind.dimensions > 3)
  claim if result is some(product) {
    product.kind.dimensions == @kind.dimensions + other.kind.dimensions
      and product.ticks.value() == @ticks.value() * other.ticks.value()
  }

  kind: Kind = match @kind.dimensions + other.kind.dimensions {
    0 => :count
    1 => :length
    2 => :area
    3 => :volume
    else => return none
  }

  Quantity { kind, ticks: @ticks.mul(other.ticks) }
}

// Converts an amount to this unit, as a whole number of its last printed place.
fn Unit.round(self, ticks: Integer) -> Integer {
  // The result is the nearest that can be printed, and a tie goes away from zero.
  claim big.is_rounded_quotient(
    result.value(),
    ticks.value() * big.power(10, @kind.places),
    @ticks().value(),
    :half_up,
  )

  ticks.mul(power_of_ten(@kind.places).to_integer()).div_rounded(@ticks().to_integer(), :half_up)
    else panic("a unit's size isn't 0")
}

// The text is `amount` of the last of `places` decimal places, as "-0.05" is -5 at 2 places.
spec fn spells(text: [u8], amount: Int, places: Int) -> Bool {
  start = if amount < 0 { 1 } else { 0 }
  point = if places == 0 { text.size } else { text.size - places - 1 }
  0 <= places
    and start < point
    and (amount >= 0 or text[0] == '-')
    and (places == 0 or text[point] == '.')
    and is_number(text[start..point] + text[text.size - places..], amount.abs())
}

spec fn is_number(digits: [u8], number: Int) -> Bool {
  every c in digits { '0' <= c <= '9' } and value_of_digits(digits, 10) == number
}

// Writes an amount as a number of this unit, without the unit's symbol.
pub fn Unit.format(self, ticks: Integer) -> Text {
  claim spells(result, @round(ticks).value(), @kind.places)

  rounded = @round(ticks)
  places = @kind.places
  sign = if rounded.negative { "-" } else { "" }
  digits = rounded.magnitude.decimal().pad_start(places + 1, '0')
  proof padding_keeps_a_number(rounded.magnitude.value(), places + 1)
  prove is_number(digits, rounded.value().abs())
  point = digits.size - places
  prove digits.bytes[..point] + digits.bytes[point..] == digits.bytes
  if places == 0 { "{sign}{digits}" } else { "{sign}{digits[..point]}.{digits[point..]}" }
}

proof fn padding_keeps_a_number(number: Int, width: Int) {
  require number >= 0
  claim is_number(decimal(number).pad_start(width, '0'), number)

  zeros_add_nothing(width - decimal(number).char_count(), decimal(number))
}

proof fn zeros_add_nothing(count: Int, digits: [u8]) {
  decreases digits.size + max(count, 0)
  claim value_of_digits(repeated_byte('0', count) + digits, 10) == value_of_digits(digits, 10)

  if digits.size > 0 {
    zeros_add_nothing(count, digits[..digits.size - 1])
  } else if count > 0 {
    zeros_add_nothing(count - 1, [])
  }
}

fn power_of_ten(exponent: Size) -> Nat { Nat.from_u64(10).pow(exponent) }
