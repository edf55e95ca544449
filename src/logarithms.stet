// Logarithms to as many places as a root has digits, and exp to undo them. With only a float's
// digits, ln(0.125) / ln(0.5) would be just over 3, and its ceiling would be 4. With these,
// `without_root_error` brings it back to 3.
import big { Integer }
import ./numbers { Fixed, Fraction, Undefined, ten_to }
import ./precision { root_digits }

// The working is in units of 2^-working_bits, which leaves about 12 digits to spare.
const working_bits = 4 * root_digits

const one: Integer = Integer.from_int(1).shl(working_bits)
const ln_2: Integer = ln_near_one(Integer.from_int(2), Integer.from_int(1))
const ln_10: Integer = ln_in_units(Fraction.of_int(10))

pub fn ln(x: Fraction) -> Fraction { logarithm(x, one) }

pub fn log10(x: Fraction) -> Fraction { logarithm(x, ln_10) }

// This has 15 digits. Its power of ten is taken out first, since a float would turn exp(-800) to 0.
pub fn exp(x: Fraction) -> Fraction {
  step = Fraction(ln_10, one)
  tens = x.div(step).round(0).fraction()
  scale = Fraction.of_int(10).pow(tens)
  Fraction.of_float(x.sub(tens.mul(step)).to_float().exp()).mul(scale)
}

fn logarithm(x: Fraction, ln_of_base: Integer) -> Fraction {
  if x.sign() <= 0 { fail Undefined.outside_domain }
  units = divide(ln_in_units(x).mul(ten_to(root_digits)), ln_of_base)
  Fixed { units, places: root_digits }.fraction()
}

// Halves or doubles x until it's between 1/2 and 2.
fn ln_in_units(x: Fraction) -> Integer {
  halvings = x.numerator.magnitude.bit_length() - x.denominator.magnitude.bit_length()
  rest = ln_near_one(x.numerator.shl(max(-halvings, 0)), x.denominator.shl(max(halvings, 0)))
  ln_2.mul_int(halvings).add(rest)
}

// ln(n / d) is 2 (z + z^3 / 3 + z^5 / 5 + …), where z is (n - d) / (n + d) (DLMF 4.6.4).
fn ln_near_one(n: Integer, d: Integer) -> Integer {
  var power = divide(n.sub(d).abs().shl(working_bits), n.add(d))
  square = power.mul(power).shr(working_bits)
  var sum = Integer.from_int(0), exponent = 1
  while not power.is_zero() {
    sum = sum.add(divide(power, Integer.from_int(exponent)))
    power = power.mul(square).shr(working_bits)
    exponent += 2
  }

  sum.mul_int(2 * n.compare(d))
}

fn divide(a: Integer, b: Integer) -> Integer {
  a.div_rounded(b, :half_up) else panic("each divisor here is positive")
}
