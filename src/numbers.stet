// Exact arithmetic. A formula works in fractions, so that 0.1 + 0.2 is 0.3 and 1.005 rounds to
// 1.01, as they do on paper. What a student sees is a Fixed, which has no hidden digits.
import big { Integer }
import ./logarithms { exp, ln }
import ./precision { root_digits }

// Why a formula has no value.
pub table Undefined | message: Str {
  division_by_zero  | "it divides by zero"
  outside_domain    | "a function or a power is undefined there"
  too_large         | "a number is too long to work with"
}

// About 10,000 digits. Without a limit, a slip such as 10^n^n would use up the machine's memory.
pub const max_bits = 33_220

pub type Places = Int where 0 <= it <= 10_000

// Always in lowest terms, so `==` compares values.
pub type Fraction { pub readonly numerator: Integer, pub readonly denominator: Integer }
  where denominator.sign() > 0

// The decimal number `units` / 10^`places`, which is shown with exactly that many places.
pub data Fixed { units: Integer, places: Size }

pub fn ten_to(power: Size) -> Integer {
  claim result.value() == 10.power(power)

  proof powers_agree(power)
  Integer.from_int(10).pow(power)
}

proof fn powers_agree(n: Int) {
  claim big.power(10, n) == 10.power(n)

  if n > 0 { powers_agree(n - 1) }
}

// The library's gcd isn't proved, so the remainder is checked.
pub fn divide_evenly(a: Integer, b: Integer) -> Integer {
  claim b.value() != 0 and result.value() * b.value() == a.value()

  division = a.div_rem_truncated(b) else panic("a common divisor isn't zero")
  if not division.remainder.is_zero() { panic("a common divisor leaves no remainder") }
  division.quotient
}

// Whether this number is exactly n / d.
pub spec fn Fraction.equals(self, n: Int, d: Int) -> Bool {
  d != 0 and @numerator.value() * d == n * @denominator.value()
}

pub fn Fraction.new(numerator: Integer, denominator: Integer) -> Fraction {
  require not denominator.is_zero()
  claim result.equals(numerator.value(), denominator.value())

  common = numerator.magnitude.gcd(denominator.magnitude).to_integer().mul_int(denominator.sign())
  Fraction {
    numerator: divide_evenly(numerator, common),
    denominator: divide_evenly(denominator, common),
  }
}

pub fn Fraction.of_integer(take n: Integer) -> Fraction {
  Fraction { numerator: n, denominator: Integer.from_int(1) }
}

pub fn Fraction.of_int(n: Int) -> Fraction { Fraction.of_integer(Integer.from_int(n)) }

// Keeps 15 significant digits, which drops the noise in a float's last bits.
pub fn Fraction.of_float(x: F64) -> Fraction {
  if x.is_nan() { fail Undefined.outside_domain }
  (digits, exponent) = x.decimal_digits() else fail Undefined.too_large
  extra = max("{digits.abs()}".size - 15, 0)
  kept = Integer.from_int(digits).div_rounded(ten_to(extra), :half_up) else panic("10^n isn't 0")
  power = exponent + extra
  if power >= 0 {
    Fraction.of_integer(kept.mul(ten_to(power)))
  } else {
    Fraction(kept, ten_to(-power))
  }
}

pub fn Fraction.to_float(self) -> F64 {
  @numerator.divide_to_float(@denominator) else fail Undefined.too_large
}

// With `bottom`, a shorthand for claims.
spec fn Fraction.top(self) -> Int { @numerator.value() }

spec fn Fraction.bottom(self) -> Int { @denominator.value() }

pub fn Fraction.is_whole(self) -> Bool { @denominator == Integer.from_int(1) }

pub fn Fraction.to_int(self) -> Int {
  if not @is_whole() { fail Undefined.outside_domain }
  @numerator.to_int() else fail Undefined.too_large
}

pub fn Fraction.bits(self) -> Int {
  max(@numerator.magnitude.bit_length(), @denominator.magnitude.bit_length())
}

pub fn Fraction.sign(self) -> Int { @numerator.sign() }

// Returns -1, 0 or 1, as this number is less than, equal to or greater than the other.
pub fn Fraction.compare(self, other: Fraction) -> Int {
  claim result == (@top() * other.bottom() - other.top() * @bottom()).sign()

  @numerator.mul(other.denominator).compare(other.numerator.mul(@denominator))
}

// The positions of these numbers, from that of the least to that of the greatest.
pub fn order_of(xs: [Fraction]) -> List<Int> {
  var order = List.filled_by(xs.size, at => at)
  order.sort_with((a, b) => xs[a].compare(xs[b]) < 0)
  order
}

pub fn Fraction.neg(self) -> Fraction {
  Fraction { numerator: @numerator.neg(), denominator: @denominator }
}

pub fn Fraction.abs(self) -> Fraction {
  if @sign() < 0 { @neg() } else { self }
}

pub fn Fraction.add(self, other: Fraction) -> Fraction {
  claim result.equals(@top() * other.bottom() + other.top() * @bottom(), @bottom() * other.bottom())

  sum = @numerator.mul(other.denominator).add(other.numerator.mul(@denominator))
  Fraction(sum, @denominator.mul(other.denominator))
}

pub fn Fraction.sub(self, other: Fraction) -> Fraction {
  claim result.equals(@top() * other.bottom() - other.top() * @bottom(), @bottom() * other.bottom())

  @add(other.neg())
}

pub fn Fraction.mul(self, other: Fraction) -> Fraction {
  claim result.equals(@top() * other.top(), @bottom() * other.bottom())

  Fraction(@numerator.mul(other.numerator), @denominator.mul(other.denominator))
}

pub fn Fraction.div(self, other: Fraction) -> Fraction {
  claim fails == (other.top() == 0)
  claim if succeeds {
    result.equals(@top() * other.bottom(), @bottom() * other.top())
  }

  if other.sign() == 0 { fail Undefined.division_by_zero }
  Fraction(@numerator.mul(other.denominator), @denominator.mul(other.numerator))
}

// A root that is a fraction is exact. Any other is cut off, as precision.stet says.
pub fn Fraction.sqrt(self) -> Fraction {
  if @sign() < 0 { fail Undefined.outside_domain }

  // The root of a/b is the root of ab, over b.
  root = @numerator.mul(@denominator).mul(ten_to(2 * root_digits)).magnitude.sqrt().to_integer()
  Fraction(root, @denominator.mul(ten_to(root_digits)))
}

pub fn Fraction.pow(self, exponent: Fraction) -> Fraction {
  if exponent.sign() < 0 { return Fraction.of_int(1).div(@pow(exponent.neg())) }
  if exponent.denominator == Integer.from_int(2) {
    return @pow(Fraction.of_integer(copy exponent.numerator)).sqrt()
  }

  if not exponent.is_whole() {
    return if @sign() == 0 { Fraction.of_int(0) } else { exp(ln(self).mul(exponent)) }
  }

  power = Size.of(exponent.to_int()) else fail Undefined.too_large
  if i128(@bits() - 1) * power > max_bits { fail Undefined.too_large }
  Fraction { numerator: @numerator.pow(power), denominator: @denominator.pow(power) }
}

// This number in units of 10^-places, to the nearest one, with halves going away from zero.
pub spec fn Fraction.rounded_units(self, places: Int) -> Int {
  scaled = @numerator.value() * 10.power(places)
  divisor = @denominator.value()
  if divisor <= 0 { return 0 }
  nearest = (2 * scaled.abs() + divisor) / (2 * divisor)
  if scaled < 0 { -nearest } else { nearest }
}

pub fn Fraction.round(self, places: Size, rounding: Round = :half_up) -> Fixed {
  claim result.places == places
  claim if rounding == :half_up { result.units.value() == @rounded_units(places) }

  units = @numerator.mul(ten_to(places)).div_rounded(@denominator, rounding)
    else panic("a denominator isn't zero")
  Fixed { units, places }
}

pub fn Fixed.fraction(self) -> Fraction {
  // A formula gets just the digits that are shown.
  claim result.equals(@units.value(), 10.power(@places))

  Fraction(@units, ten_to(@places))
}

// Reads a number such as 12, 0.50, .5 or -3.25, and keeps as many places as it has.
pub fn Fixed.read(text: Str) -> Fixed? {
  (whole, after_point) = text.cut('.')
  decimals = after_point else ""
  if after_point == "" or not decimals.bytes.all(byte => byte.is_digit()) { return none }
  Fixed { units: try Integer.parse_decimal("{whole}{decimals}"), places: decimals.size }
}

// Whether a reader takes this text for units / 10^places, written with just that many places.
pub spec fn is_numeral(text: [u8], units: Int, places: Int) -> Bool {
  is_negative = text.first() == '-'
  unsigned = if is_negative { text[1..] } else { text }
  if is_negative != (units < 0) or places < 0 { return false }
  if places == 0 { return are_digits_of(unsigned, units.abs()) }

  point = unsigned.size - places - 1
  point > 0
    and unsigned[point] == '.'
    and are_digits_of(unsigned[..point] + unsigned[point + 1..], units.abs())
}

// Whether the text is x, rounded to that many places.
pub spec fn is_rounding_of(text: [u8], x: Fraction, places: Int) -> Bool {
  is_numeral(text, x.rounded_units(places), places)
}

spec fn are_digits_of(digits: [u8], n: Int) -> Bool {
  digits.size > 0 and value_of_digits(digits, 10) == n and every c in digits { '0' <= c <= '9' }
}

proof fn zeros_change_nothing(zeros: Int, digits: [u8]) {
  decreases (digits.size, max(zeros, 0))
  claim value_of_digits(repeated_byte('0', zeros) + digits, 10) == value_of_digits(digits, 10)

  if digits.size > 0 {
    zeros_change_nothing(zeros, digits[..digits.size - 1])
  } else if zeros > 0 {
    zeros_change_nothing(zeros - 1, digits)
  }
}

// Zero has no sign, so a small negative number never shows as -0.00.
pub Fixed is Shown {
  fn text(self) -> Text {
    claim is_numeral(result, @units.value(), @places)

    sign = if @units.negative { "-" } else { "" }
    digits = @units.magnitude.decimal().pad_start(@places + 1, '0')
    point = digits.size - @places
    spec plain = decimal(@units.magnitude.value())
    proof zeros_change_nothing(@places + 1 - plain.char_count(), plain)
    prove are_digits_of(digits, @units.magnitude.value())
    if @places == 0 { "{sign}{digits}" } else { "{sign}{digits[..point]}.{digits[point..]}" }
  }
}
