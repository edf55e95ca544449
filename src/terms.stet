// A data set over one denominator, for adding up. Dividing by roots gives each value a long
// denominator of its own, so a total has thousands of digits. Putting that in lowest terms is slow,
// so it's done once at the end, and not after each step.
import big { Integer }
import ./numbers { Fraction, Undefined, divide_evenly, max_bits, ten_to }
import ./pairing { pair_up }
import ./precision { Precision, digits_to_subtract }

pub type Terms { numerators: List<Integer>, denominator: Integer, precision: Precision }
  where denominator.sign() > 0

pub fn Terms.new(xs: [Fraction], precision: Precision) -> Terms {
  var denominator = Integer.from_int(1)
  for x in xs { denominator = shared_denominator(denominator, x) }
  numerators = xs.map(x => x.numerator.mul(divide_evenly(denominator, x.denominator)))
  Terms { numerators, denominator, precision }
}

// The least multiple of `common` that can be a denominator for x too.
fn shared_denominator(common: Integer, x: Fraction) -> Integer {
  common.mul(Fraction(common, x.denominator).denominator)
}

// Stops as soon as the common denominator is too long, since working out all of it may take hours.
fn common_denominator_fits(xs: [Fraction], bits: Int) -> Bool {
  var common = Integer.from_int(1)
  for x in xs {
    common = shared_denominator(common, x)
    if common.magnitude.bit_length() > bits { return false }
  }

  true
}

pub fn can_be_added(xs: [Fraction]) -> Bool { common_denominator_fits(xs, max_bits) }

// Up to this, which is about ten different roots, keeping every digit is quick.
const short_bits = 2000

fn are_short(xs: [Fraction]) -> Bool { common_denominator_fits(xs, short_bits) }

// A standard deviation is a root, so it has no use for thousands of digits of each rooted value.
// This keeps enough digits of each, and as many places.
pub fn Terms.for_sd(xs: [Fraction], precision: Precision) -> Terms {
  if precision is :unrooted or are_short(xs) { return Terms(xs, precision) }

  var places: Size = digits_to_subtract
  for x in xs {
    places = max(places, digits_to_subtract + most_leading_zeros(x))
  }

  Terms { numerators: xs.map(x => x.round(places).units), denominator: ten_to(places), precision }
}

// A digit takes more than three bits.
fn most_leading_zeros(x: Fraction) -> Int {
  (x.denominator.magnitude.bit_length() - x.numerator.magnitude.bit_length()) / 3 + 1
}

fn Terms.total(self) -> Integer {
  var total = Integer.from_int(0)
  for numerator in @numerators { total = @precision.add_over(total, numerator, @denominator) }
  total
}

pub fn Terms.sum(self) -> Fraction { Fraction(@total(), @denominator) }

pub fn Terms.sum_over(self, divisor: Int) -> Fraction {
  if divisor == 0 { fail Undefined.division_by_zero }
  Fraction(@total(), @denominator.mul_int(divisor))
}

pub fn Terms.mean(self) -> Fraction { @sum_over(@numerators.size) }

// How far each is from the mean.
pub fn Terms.deviations(self) -> Terms {
  count = @numerators.size
  (less_mean, denominator) = (@total().neg(), @denominator.mul_int(count))
  numerators = @numerators.map(x => @precision.add_over(x.mul_int(count), less_mean, denominator))
  Terms { numerators, denominator, precision: @precision }
}

// Multiplies first by first, and second by second.
pub fn Terms.times(self, other: Terms) -> Terms {
  Terms {
    numerators: pair_up([@numerators, other.numerators]).map(pair => pair[0].mul(pair[1])),
    denominator: @denominator.mul(other.denominator),
    precision: @precision.along_with(other.precision),
  }
}

pub fn Terms.squares(self) -> Terms { @times(self) }
