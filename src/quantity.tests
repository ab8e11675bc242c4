import ./helpers { quantity_of }

fn converted(number: Str, from: Unit, to: Unit) -> Text {
  to.format(quantity_of(number, from).ticks.to_integer())
}

test "units have their legal sizes, exactly" {
  expect quantity_of("1", :m) == quantity_of("1000", :mm)
  expect quantity_of("1", :m) == quantity_of("100", :cm)
  expect quantity_of("1", :inch) == quantity_of("25.4", :mm)
  expect quantity_of("1", :ft) == quantity_of("12", :inch)
  expect quantity_of("1", :yd) == quantity_of("3", :ft)
}

test "each unit of area or volume is the square or cube of its length" {
  side = each(Unit.mm, :cm, :m, :inch, :ft, :yd)
  square = Unit.from_symbol("{side.symbol()}2") else panic("it has a square")
  cube = Unit.from_symbol("{side.symbol()}³") else panic("it has a cube")
  expect quantity_of("1.5", side).times(quantity_of("3", side)) == quantity_of("4.5", square)
  expect quantity_of("4.5", square).times(quantity_of("2", side)) == quantity_of("9", cube)
  expect quantity_of("1", cube).times(quantity_of("1", side)) is none
}

test "a unit's symbol is in lower case" {
  unit = each(Unit.all)
  expect Unit.from_symbol(unit.symbol()) == unit
  expect Unit.from_symbol(unit.symbol().upper_ascii()) is none
}

test "the last decimal place is kept, in every unit" {
  unit = each(Unit.all)
  if unit.kind is :count { return }
  smallest = quantity_of("0.000000000000000001", unit)
  expect smallest.times(quantity_of("1000000000000000000", :nr)) == quantity_of("1", unit)
}

test "only plain decimal numbers are read" {
  number = each("", ".", "5.", "-1", "+1", "1.2.3", "1,200", "1e3", "0.1234567890123456789")
  expect Quantity.read(number, :m) is none
}

test "a number may have 5,000 digits, and no more" {
  nines = "9".repeat(5000)
  expect converted(nines, :m, :m) == "{nines}.00"
  expect Quantity.read(each("{nines}9", "{nines}.9"), :m) is none
}

expect Quantity.read("1.5", :nr) is none
expect quantity_of(".5", :m) == quantity_of("0.50", :m)

test converted {
  "0", :m, :m                        => "0.00"
  "1.005", :m, :m                    => "1.01"
  "1.004999999999999999", :m, :m     => "1.00"
  "9.995", :m, :m                    => "10.00"
  "100", :ft2, :m2                   => "9.29"
  "1", :m3, :yd3                     => "1.308"
  "12", :nr, :nr                     => "12"
  "123456789012345678901234", :m, :m => "123456789012345678901234.00"
}

test "a negative amount rounds like a positive one, and zero has no sign" {
  expect Unit.m.format(quantity_of("0.005", :m).ticks.to_integer().neg()) == "-0.01"
  expect Unit.m.format(quantity_of("0.004", :m).ticks.to_integer().neg()) == "0.00"
}
