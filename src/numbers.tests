import ./helpers { number }

test "decimals add up exactly" { expect number("0.1").add(number("0.2")) == number("0.3") }

test "halves round away from zero, and zero has no sign" {
  expect number("1.005").round(2).text() == "1.01"
  expect number("-2.5").round(0).text() == "-3"
  expect number("-0.004").round(2).text() == "0.00"
  expect number("7").round(3).text() == "7.000"
}

test "what's shown reads back as the same number" (units: Int, places: u8) {
  shown = Fixed { units: Integer.from_int(units), places }
  expect Fixed.read(shown.text()) == shown
}

test "text that isn't a plain decimal isn't read as a number" {
  expect Fixed.read(each("", "-", ".", "1.", "1.2.3", ".-5", "1e3", "1,000", " 1")) is none
}

test "each operation is undone by its inverse" (a: i32, b: i32, c: i32, d: i32) {
  if b == 0 or d == 0 { return }
  x = Fraction.of_int(a).div(Fraction.of_int(b))
  y = Fraction.of_int(c).div(Fraction.of_int(d))
  expect x.add(y).sub(y) == x
  expect x.mul(x).sqrt() == x.abs()
  expect x.compare(y) == x.sub(y).sign()
  if c != 0 { expect x.mul(y).div(y) == x }
}

test "roots and powers have their known values" {
  expect number("2").sqrt().round(25).text() == "1.4142135623730950488016887"
  expect number("-0.5").pow(number("-3")) == number("-8")
  expect number("2.25").pow(number("1.5")) == number("3.375")
  expect number("32").pow(number("0.2")) == number("2")
  expect number("0").pow(number("0.2")) == number("0")
}

test "a float loses its noise" {
  expect Fraction.of_float(0.1 + 0.2) == number("0.3")
  expect Fraction.of_float(-1.5e20) == number("-150000000000000000000")
}

test "what has no value fails" {
  expect number("1").div(number("0")) fails :division_by_zero
  expect number("0").pow(number("-1")) fails :division_by_zero
  expect number("-1").sqrt() fails :outside_domain
  expect number("-8").pow(number("0.3")) fails :outside_domain
  expect number("10").pow(number("1000000000000")) fails :too_large
}

test "an enormous exponent is too large, even if the base is 0, 1 or -1" {
  expect number(each("0", "1", "-1")).pow(number("93372036854775807")) fails :too_large
}
