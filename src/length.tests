test "each way of writing a length" {
  expect parse("2") == 800
  expect parse(each("2.5", "2.50", "5/2", "2 1/2", " 2  8/16 ")) == 1000
  expect parse(each(".25", "0.25", "1/4")) == 100
  expect parse(each("0.0625", "1/16")) == 25
  expect parse("10000") == 4_000_000
}

test "a length is never rounded" { expect parse(each("1/3", "1/32", "0.001", "2.333")) is none }

test "what isn't a length is refused" {
  expect parse(each("", ".", "0", "0/4", "1/0", "-1", "+1", "1,5", "1.2.3", "2in", "1/")) is none
  expect parse(each("1 2", "1 3/2", "1.5 1/2", "1 1/2 1/4")) is none
  expect parse(each("10000.01", "99999999999999999999", "0.00000000000000000000001")) is none
}

test "inches are shown as fractions, and centimeters as decimals" {
  expect Unit.inches.show(1000) == "2 1/2 in"
  expect Unit.inches.show(75) == "3/16 in"
  expect Unit.inches.show(440) == "1.1 in"
  expect Unit.centimeters.show(300) == "0.75 cm"
  expect Unit.centimeters.show(4000) == "10 cm"
}

test "a length reads back exactly as it was shown" (unit: Unit, length: Length) {
  expect parse(unit.number(length)) == length
}

test "fabric is sold in yards and meters" {
  expect Unit.inches.show_for_shop(11 * Unit.inches.shop_increment) == "1 3/8 yd"
  expect Unit.centimeters.show_for_shop(11 * Unit.centimeters.shop_increment) == "1.1 m"
}

test "yards and meters are written like other lengths, and yards in thirds too" {
  expect Unit.inches.parse_for_shop(each("1 1/2", "1.5", "3/2")) == 54 * ticks_per_unit
  expect Unit.inches.parse_for_shop(each("1 1/3", "4/3", "1 2/6")) == 48 * ticks_per_unit
  expect Unit.inches.parse_for_shop("10000") == 360_000 * ticks_per_unit
  expect Unit.centimeters.parse_for_shop("0.25") == 25 * ticks_per_unit

  expect Unit.inches.parse_for_shop(each("0/3", "1/6", "0.333", "1 3/3", "10000 1/3")) is none
  expect Unit.centimeters.parse_for_shop(each("0", "1/3", "10001")) is none
}

test "what's sold reads back exactly as it was shown" (unit: Unit, increments: u16) {
  ticks = (Int(increments) + 1) * unit.shop_increment
  expect unit.parse_for_shop(unit.show_for_shop(ticks).cut_last(' ').0) == ticks
}
