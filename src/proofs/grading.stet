// Why a range is just wide enough. Each end is one of the numbers that it has to accept, rounded
// outward, so any range that accepts them all reaches at least as far.
part of grading

// Whether `low` and `high` are the tolerance's two edges, rounded outward to `fine` places.
spec fn are_edges(low: Int, high: Int, x: Fraction, tolerance: Percent, fine: Int) -> Bool {
  whole = 100 * 10.power(tolerance.places)
  n = x.numerator.value()
  d = x.denominator.value() * whole
  margin = n.abs() * tolerance.units.value()
  big.is_rounded_quotient(low, (n * whole - margin) * 10.power(fine), d, :floor)
    and big.is_rounded_quotient(high, (n * whole + margin) * 10.power(fine), d, :ceiling)
}

proof fn covers_from_edges(
  range: Range,
  low: Int,
  high: Int,
  x: Fraction,
  tolerance: Percent,
  places: Places,
) {
  require has_fine_ends(range, places), are_edges(low, high, x, tolerance, places + 2)

  spec reaches_edges = range.low.units.value() <= low and high <= range.high.units.value()
  claim covers_tolerance(range, x, tolerance) == reaches_edges
  claim if reaches_edges { covers_exactly(range, x) }

  whole = 100 * 10.power(tolerance.places)
  n = x.numerator.value()
  d = x.denominator.value() * whole
  margin = n.abs() * tolerance.units.value()
  scale = 10.power(places + 2)
  mul_nonnegative(n.abs(), tolerance.units.value())
  floor_is_highest(range.low.units.value(), low, (n * whole - margin) * scale, d)
}

proof fn floor_is_highest(end: Int, floor: Int, n: Int, d: Int) {
  require d > 0, big.is_rounded_quotient(floor, n, d, :floor)

  claim (end * d <= n) == (end <= floor)
}

// n / d is in a range if, in the units of the range's ends, it lies between them.
proof fn covers_between(range: Range, n: Int, d: Int, factor: Int) {
  require d > 0, range.low.places == range.high.places, 10.power(range.low.places) == factor * d

  claim covers(range, n, d) == (range.low.units.value() <= n * factor <= range.high.units.value())
}

spec fn lowest_rounding(x: Fraction, places: Int) -> Int {
  min(
    100 * x.rounded_units(places),
    min(10 * x.rounded_units(places + 1), x.rounded_units(places + 2)),
  )
}

spec fn highest_rounding(x: Fraction, places: Int) -> Int {
  max(
    100 * x.rounded_units(places),
    max(10 * x.rounded_units(places + 1), x.rounded_units(places + 2)),
  )
}

proof fn is_least(
  range: Range,
  low: Int,
  high: Int,
  x: Fraction,
  tolerance: Percent,
  places: Places,
) {
  require has_fine_ends(range, places), are_edges(low, high, x, tolerance, places + 2)
  require range.low.units.value() == min(low, lowest_rounding(x, places))
  require range.high.units.value() == max(high, highest_rounding(x, places))

  claim is_least_for(range, x, places, tolerance)

  prove every other: Range {
    if has_fine_ends(other, places) {
      is_within(range, other)
        == (lets_in(other, x, places) and covers_tolerance(other, x, tolerance))
    }
  } by {
    covers_from_edges(other, low, high, x, tolerance, places)
    covers_between(other, x.rounded_units(places), 10.power(places), 100)
    covers_between(other, x.rounded_units(places + 1), 10.power(places + 1), 10)
    covers_between(other, x.rounded_units(places + 2), 10.power(places + 2), 1)
  }
}

// Whether a range accepts x and its tolerance if and only if it takes in this one.
spec fn is_least_for(range: Range, x: Fraction, places: Int, tolerance: Percent) -> Bool {
  has_fine_ends(range, places) and every other: Range {
    if has_fine_ends(other, places) {
      is_within(range, other)
        == (lets_in(other, x, places) and covers_tolerance(other, x, tolerance))
    }
  }
}

proof fn zero_tolerance_adds_nothing(range: Range, x: Fraction, tolerance: Percent) {
  require tolerance.units.value() == 0

  claim covers_tolerance(range, x, tolerance) == covers_exactly(range, x)
}

proof fn is_near(
  range: Range,
  low: Int,
  high: Int,
  x: Fraction,
  tolerance: Percent,
  places: Places,
) {
  require has_fine_ends(range, places), are_edges(low, high, x, tolerance, places + 2)
  require range.low.units.value() == min(low, lowest_rounding(x, places))
  require range.high.units.value() == max(high, highest_rounding(x, places))

  claim stays_near(range, x, places, tolerance)

  rounding_is_between(x, places, 100, low, high)
  rounding_is_between(x, places + 1, 10, low, high)
  rounding_is_between(x, places + 2, 1, low, high)
  prove range.low.units.value() + 100 > low and range.high.units.value() - 100 < high
}

// If x is between two numbers, its rounding is at most half a unit outside them. Here a unit is
// `factor` of theirs.
proof fn rounding_is_between(x: Fraction, places: Int, factor: Int, low: Int, high: Int) {
  spec d = x.denominator.value()
  spec scaled = x.numerator.value() * 10.power(places) * factor

  require factor > 0, low * d <= scaled <= high * d

  claim 2 * low - factor <= 2 * factor * x.rounded_units(places) <= 2 * high + factor

  error = 2 * (x.rounded_units(places) * d - x.numerator.value() * 10.power(places))
  mul_monotonic(-d, error, factor)
}

// Rounding to more places than the ends have can't take x out of a range. It can bring x onto an
// end, but then so does rounding to the end's own places.
proof fn finer_rounding(range: Range, x: Fraction, fine: Int, kept: Int) {
  require range.low.places == fine, range.high.places == fine, kept > fine

  claim if covers_exactly(range, x) { covers_rounded(range, x, kept) }
  claim if covers_rounded(range, x, kept) { covers_rounded(range, x, fine) }

  factor = 10.power(kept - fine)
  power_of_sum(10, fine, kept - fine)
  (low, high) = (range.low.units.value(), range.high.units.value())
  d = x.denominator.value()
  scaled = x.numerator.value() * 10.power(fine)
  finer = x.rounded_units(kept)
  stays_above(low, x.rounded_units(fine), finer, scaled, d, factor)
  stays_above(-high, -x.rounded_units(fine), -finer, -scaled, d, factor)
}

// `coarse` is n / d rounded, and `finer` is n / d rounded in units that are `factor` times smaller.
proof fn stays_above(end: Int, coarse: Int, finer: Int, n: Int, d: Int, factor: Int) {
  require d > 0, factor >= 10
  require -d <= 2 * (coarse * d - n) <= d, -d <= 2 * (finer * d - n * factor) <= d

  claim if end * d <= n { end * factor <= finer }
  claim if end * factor <= finer { end <= coarse }
}
