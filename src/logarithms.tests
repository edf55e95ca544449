import ./helpers { number }
import ./precision { without_root_error }

// The expected values are from Python's decimal module.
test "logarithms are right to 60 places" {
  expect ln(number("2")) == number("0.693147180559945309417232121458176568075500134360255254120680")
  expect log10(number("2"))
    == number("0.301029995663981195213738894724493026768189881462108541310427")
  expect ln(number("0.999999"))
    == number("-0.000001000000500000333333583333533333500000142857267857253968")
  expect log10(number("0.999999"))
    == number("-0.000000434294699050637544212917535758396636942084113085991358")
  expect ln(number("123456.789"))
    == number("11.723646487185880981139958983910111586910377375134083047085106")
  expect log10(number("123456.789"))
    == number("5.091514977169270447518333623059547258515073338944666430292352")
}

test "a power of ten has an exact logarithm, even if it's beyond a float" {
  power = Fraction.of_int(each(-9000, -1, 0, 1, 22, 9000))
  expect log10(number("10").pow(power)) == power
}

type Positive = Int where 1 <= it <= 1000

test "a quotient of logarithms finds an exact power" (n: Positive, d: Positive, power: i8) {
  if n == d or power == 0 { return }
  base = Fraction.of_int(n).div(Fraction.of_int(d))
  exponent = Fraction.of_int(power)
  expect without_root_error(ln(base.pow(exponent)).div(ln(base))) == exponent
  expect without_root_error(log10(base.pow(exponent)).div(log10(base))) == exponent
}
