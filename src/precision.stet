// The rule for a root's error. A root or a logarithm has to be cut off somewhere, so two results
// that are equal on paper may differ in their last digits. They count as equal if they agree in the
// digits that are trusted.
import big { Integer }
import ./numbers { Fraction, ten_to }

// A square root has at least this many significant digits, and a logarithm this many places.
pub const root_digits = 60

// The rest are left for the error to grow into, as a formula works with it.
const trusted_digits = 40

// Rooted values can cancel in up to their trusted digits and still differ. So to get a whole root's
// digits from their differences, as a standard deviation does, it takes this many of each.
pub const digits_to_subtract = trusted_digits + root_digits

// A rooted number comes from a root or a logarithm, and gets this allowance. An unrooted one is
// taken just as it is. It's usually exact, but it may come from a float, as normcdf's does, whose
// 15 digits are too few to allow for an error in this way.
pub type Precision = unrooted | rooted

pub fn Precision.along_with(self, other: Precision) -> Precision {
  if self is :rooted { self } else { other }
}

// If rooted numbers cancel in all their trusted digits, and to as many places, what's left is their
// error, and the sum is 0. Without this, 2 / sqrt(8) would exceed 3 / sqrt(18). a, b and the sum
// are numerators.
pub fn Precision.add_over(self, a: Integer, b: Integer, denominator: Integer) -> Integer {
  sum = a.add(b)
  if self is :unrooted { return sum }

  magnified = sum.abs().mul(ten_to(trusted_digits))
  is_error = magnified.compare(denominator) < 0 and magnified.compare(a.abs()) < 0
  if is_error { Integer.from_int(0) } else { sum }
}

pub fn Precision.add(self, a: Fraction, b: Fraction) -> Fraction {
  if self is :unrooted { return a.add(b) }

  common = a.denominator.mul(b.denominator)
  Fraction(
    @add_over(a.numerator.mul(b.denominator), b.numerator.mul(a.denominator), common),
    common,
  )
}

pub fn Precision.sub(self, a: Fraction, b: Fraction) -> Fraction { @add(a, b.neg()) }

// For claims. It has README.md's number and not the code's, so that changing that breaks a proof.
pub spec fn is_at_most(a: Int, b: Int, precision: Precision) -> Bool {
  a <= b or (precision is :rooted and (a - b) * 10.power(40) <= a)
}

pub fn Precision.exceeds(self, a: Integer, b: Integer) -> Bool {
  claim result == not is_at_most(a.value(), b.value(), self)

  a.compare(b) > 0 and (self is :unrooted or a.sub(b).mul(ten_to(trusted_digits)).compare(a) > 0)
}

// The most places that a short decimal has.
const short_places = trusted_digits / 2

// A rooted number that agrees with a short decimal other than zero, to as many places as there are
// trusted digits, is taken to be that decimal. Without this, sqrt(2.35)^2 would fall just short of
// 2.35, and round the wrong way.
pub fn without_root_error(take x: Fraction) -> Fraction {
  // A denominator with no more digits than that decimal's can't come so close without being equal.
  if x.denominator.magnitude.bit_length() <= 64 { return x }

  short = x.round(short_places)
  is_close = not short.units.is_zero()
    and x.round(trusted_digits).units == short.units.mul(ten_to(trusted_digits - short_places))
  if is_close { short.fraction() } else { x }
}
