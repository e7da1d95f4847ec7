test "a number reads back from its text" (number: Number) { expect parse("{number}") == number }

test "negative zero is read as zero" { expect parse(each("-0", "-0.0", "-1e-99"))?.bits() == 0 }

test "what isn't a finite 32-bit float is refused" {
  expect parse(each("", "nan", "inf", "-inf", "1e39", "1,5", "0x10", "far")) is none
}

test "an opacity of exactly 1 is fully opaque, however it's spelled" {
  expect parse_opacity(each("1", "1.", "+1.000", "01", "10e-1", "0.01E2")) == 1.0
}

test "an opacity just under 1 isn't rounded up to fully opaque" {
  expect parse_opacity(each("0.99999999", ".9999999999999999999999", "9.99999999e-1")) == 0.99999994
}

test "an opacity runs from 0 to 1" {
  expect parse_opacity("0") == 0.0
  expect parse_opacity("0.25") == 0.25
  expect parse_opacity(each("-0.1", "1.1", "1.00000001", "10", "nan")) is none
}
