// Decides which responses to a numeric question earn full marks.
part proofs/grading

import big { Integer }
import ./numbers { Fixed, Fraction, Places, ten_to }
import ./precision { Precision, is_at_most }

pub type Percent = Fixed where not it.units.negative

pub fn no_tolerance() -> Percent { Fixed { units: Integer.from_int(0), places: 0 } }

// The responses from `low` to `high`, including both.
pub data Range { low: Fixed, high: Fixed }

// Whether the range accepts the response n / d.
pub spec fn covers(range: Range, n: Int, d: Int) -> Bool {
  range.low.units.value() * d <= n * 10.power(range.low.places)
    and n * 10.power(range.high.places) <= range.high.units.value() * d
}

pub spec fn covers_exactly(range: Range, x: Fraction) -> Bool {
  covers(range, x.numerator.value(), x.denominator.value())
}

// Whether the range accepts x once it's rounded as on paper, with halves going away from zero.
pub spec fn covers_rounded(range: Range, x: Fraction, places: Int) -> Bool {
  covers(range, x.rounded_units(places), 10.power(places))
}

// A student may round as asked, keep a digit or two more, or not round at all. These four forms
// settle all the others, as `extra_digits_change_nothing` proves.
pub spec fn lets_in(range: Range, x: Fraction, places: Int) -> Bool {
  covers_exactly(range, x)
    and covers_rounded(range, x, places)
    and covers_rounded(range, x, places + 1)
    and covers_rounded(range, x, places + 2)
}

pub spec fn shuts_out(range: Range, x: Fraction, places: Int) -> Bool {
  not covers_exactly(range, x)
    and not covers_rounded(range, x, places)
    and not covers_rounded(range, x, places + 1)
    and not covers_rounded(range, x, places + 2)
}

// Whether the range accepts x + percent% of its size.
pub spec fn covers_shifted(range: Range, x: Fraction, percent: Int, places: Int) -> Bool {
  whole = 100 * 10.power(places)
  n = x.numerator.value()
  covers(range, n * whole + n.abs() * percent, x.denominator.value() * whole)
}

pub spec fn covers_tolerance(range: Range, x: Fraction, tolerance: Percent) -> Bool {
  covers_shifted(range, x, -tolerance.units.value(), tolerance.places)
    and covers_shifted(range, x, tolerance.units.value(), tolerance.places)
}

pub spec fn has_fine_ends(range: Range, places: Int) -> Bool {
  range.low.places == places + 2 and range.high.places == places + 2
}

// Whether both ends are less than 10^-places beyond the tolerance.
pub spec fn stays_near(range: Range, x: Fraction, places: Int, tolerance: Percent) -> Bool {
  whole = 100 * 10.power(tolerance.places)
  n = x.numerator.value()
  d = x.denominator.value() * whole
  margin = n.abs() * tolerance.units.value()
  has_fine_ends(range, places)
    and (n * whole - margin) * 10.power(places + 2) < (range.low.units.value() + 100) * d
    and (range.high.units.value() - 100) * d < (n * whole + margin) * 10.power(places + 2)
}

fn Range.has(self, n: Integer, d: Integer) -> Bool {
  claim result == covers(self, n.value(), d.value())

  @low.units.mul(d).compare(n.mul(ten_to(@low.places))) <= 0
    and n.mul(ten_to(@high.places)).compare(@high.units.mul(d)) <= 0
}

fn Range.has_rounded(self, x: Fraction, places: Size) -> Bool {
  claim result == covers_rounded(self, x, places)

  @has(x.round(places).units, ten_to(places))
}

pub fn Range.could_accept(self, x: Fraction, places: Places) -> Bool {
  claim result == not shuts_out(self, x, places)

  @has(x.numerator, x.denominator)
    or @has_rounded(x, places)
    or @has_rounded(x, places + 1)
    or @has_rounded(x, places + 2)
}

// Returns answer + change% of its size, in units of 10^-places.
fn shifted(answer: Fraction, change: Fixed, places: Size, rounding: Round) -> Integer {
  require rounding is :floor | :ceiling

  spec n = answer.numerator.value()
  spec d = answer.denominator.value()
  spec scale = 10.power(places)
  spec whole = 100 * 10.power(change.places)
  spec target = (n * whole + n.abs() * change.units.value()) * scale
  claim big.is_rounded_quotient(result.value(), target, d * whole, rounding)

  hundred = ten_to(change.places).mul_int(100)
  moved = answer.numerator.mul(hundred).add(answer.numerator.abs().mul(change.units))
  moved.mul(ten_to(places)).div_rounded(answer.denominator.mul(hundred), rounding)
    else panic("a denominator isn't zero")
}

// Stretches the range, if need be, to take in a number that has as many places as its ends.
fn Range.stretch(edit self, units: Integer) {
  if units.compare(@low.units) < 0 { @low.units = units }
  if units.compare(@high.units) > 0 { @high.units = units }
}

// The tolerance on each side of the unrounded answer. The ends are rounded outward to two more
// places than the answer has, and stretched if need be to take in each rounding of the answer.
fn accepted_range(answer: Fraction, places: Places, tolerance: Percent) -> Range {
  claim is_least_for(result, answer, places, tolerance)
  claim stays_near(result, answer, places, tolerance)

  fine = places + 2
  low = shifted(answer, Fixed { ..tolerance, units: tolerance.units.neg() }, fine, :floor)
  high = shifted(answer, tolerance, fine, :ceiling)
  var range = Range {
    low: Fixed { units: low, places: fine },
    high: Fixed { units: high, places: fine },
  }

  spec edges = range
  range.stretch(answer.round(places).units.mul_int(100))
  range.stretch(answer.round(places + 1).units.mul_int(10))
  range.stretch(answer.round(fine).units)
  proof is_least(
    range,
    edges.low.units.value(),
    edges.high.units.value(),
    answer,
    tolerance,
    places,
  )
  proof is_near(range, edges.low.units.value(), edges.high.units.value(), answer, tolerance, places)
  range
}

// What a formula comes to from the displayed values, and the long way if it has a value that way.
// Most have no long way, so it's behind a pointer to keep a large pool small.
pub data Worked {
  displayed: Fraction,
  long_way: Frozen<Fraction>?,
  precision: Precision = :unrooted,  // of the gap between the two
}

spec fn Worked.is_result(self, x: Fraction) -> Bool {
  x == @displayed or (@long_way is some(long) and x == long)
}

pub spec fn lets_in_both(range: Range, x: Worked, places: Int) -> Bool {
  lets_in(range, x.displayed, places)
    and if x.long_way is some(long) { lets_in(range, long, places) }
}

pub spec fn shuts_out_both(range: Range, x: Worked, places: Int) -> Bool {
  shuts_out(range, x.displayed, places)
    and if x.long_way is some(long) { shuts_out(range, long, places) }
}

fn Range.could_accept_either(self, x: Worked, places: Places) -> Bool {
  claim result == not shuts_out_both(self, x, places)

  @could_accept(x.displayed, places) or (x.long_way is some(long) and @could_accept(long, places))
}

// Whether the range accepts all that it has to: the tolerance, and the answer worked either way.
pub spec fn is_wide_enough(range: Range, answer: Worked, places: Int, tolerance: Percent) -> Bool {
  has_fine_ends(range, places)
    and covers_tolerance(range, answer.displayed, tolerance)
    and lets_in_both(range, answer, places)
}

// Whether it accepts that and no more, so that neither end could move in by one in its last place.
pub spec fn is_narrowest(range: Range, answer: Worked, places: Int, tolerance: Percent) -> Bool {
  is_wide_enough(range, answer, places, tolerance) and every other: Range {
    if is_wide_enough(other, answer, places, tolerance) { is_within(range, other) }
  }
}

// The long way's answer stretches the range, but gets no tolerance of its own.
fn range_for_both(answer: Worked, places: Places, tolerance: Percent) -> Range {
  claim is_narrowest(result, answer, places, tolerance)
  claim if answer.long_way is none { stays_near(result, answer.displayed, places, tolerance) }

  var range = accepted_range(answer.displayed, places, tolerance)
  if answer.long_way is some(long) {
    needed = accepted_range(long, places, no_tolerance())
    range.stretch(needed.low.units)
    range.stretch(needed.high.units)

    // Accepting the long way's answer with no tolerance is just accepting that answer.
    prove every other: Range {
      covers_tolerance(other, long, no_tolerance()) == covers_exactly(other, long)
    } by {
      // Both edges of a tolerance of 0 are the answer itself.
      zero_tolerance_adds_nothing(other, long, no_tolerance())
    }
  }

  range
}

spec fn is_within(narrow: Range, wide: Range) -> Bool {
  narrow.low.places == wide.low.places
    and narrow.high.places == wide.high.places
    and wide.low.units.value() <= narrow.low.units.value()
    and narrow.high.units.value() <= wide.high.units.value()
}

// Whether the long way moves the answer by no more than the largest of its tolerance, a tenth of
// its size, and one in its last place.
pub spec fn is_steady(answer: Worked, places: Int, tolerance: Percent) -> Bool {
  long = answer.long_way else return true

  // These three are over a common denominator.
  (n, d) = (answer.displayed.numerator.value(), answer.displayed.denominator.value())
  one = d * long.denominator.value()
  size = n.abs() * long.denominator.value()
  gap = (long.numerator.value() * d - n * long.denominator.value()).abs()
  is_at_most(
    gap * (10.power(tolerance.places) * 100),
    size * tolerance.units.value(),
    answer.precision,
  )
    or is_at_most(gap * 10, size, answer.precision)
    or is_at_most(gap * 10.power(places), one, answer.precision)
}

pub fn moves_too_far(answer: Worked, places: Places, tolerance: Percent) -> Bool {
  claim result == not is_steady(answer, places, tolerance)

  long = answer.long_way else return false
  (n, d) = (answer.displayed.numerator, answer.displayed.denominator)
  gap = long.numerator.mul(d).sub(n.mul(long.denominator)).abs()
  size = n.abs().mul(long.denominator)
  hundred = ten_to(tolerance.places).mul_int(100)
  answer.precision.exceeds(gap.mul_int(10), size)
    and answer.precision.exceeds(gap.mul(hundred), size.mul(tolerance.units))
    and answer.precision.exceeds(gap.mul(ten_to(places)), d.mul(long.denominator))
}

// What a student gets by making one of the listed mistakes.
pub data Mistake { label: Text, value: Worked }

pub data MistakeAccepted { label: Text }

pub data MovedTooFar {}

// The marking of one numeric question.
pub type Key {
  pub readonly answer: Worked,
  pub readonly places: Places,
  pub readonly range: Range,
  pub readonly mistakes: List<Mistake>,
}
  claim has_fine_ends(@range, @places)
  // The right answer gets full marks, whichever way it's worked and whether or not it's rounded.
  claim lets_in_both(@range, @answer, @places)
  // No listed mistake does.
  claim every mistake in @mistakes { shuts_out_both(@range, mistake.value, @places) }

// However many more digits a student keeps, a right answer gets full marks and a mistake doesn't.
pub proof fn extra_digits_change_nothing(key: Key, x: Fraction, kept: Size) {
  require kept >= key.places

  claim if key.answer.is_result(x) { covers_rounded(key.range, x, kept) }
  claim every mistake in key.mistakes {
    if mistake.value.is_result(x) { not covers_rounded(key.range, x, kept) }
  }

  if kept > key.places + 2 { finer_rounding(key.range, x, key.places + 2, kept) }
}

pub fn Key.new(answer: Worked, places: Places, tolerance: Percent, mistakes: [Mistake]) -> Key {
  // No mistake is left off the list to make it pass.
  claim if succeeds {
    result.answer == answer and result.places == places and result.mistakes == mistakes
  }

  claim if succeeds { is_narrowest(result.range, answer, places, tolerance) }

  // With no long way, a response that misses the tolerance by one in the last place gets no marks.
  claim if succeeds and answer.long_way is none {
    stays_near(result.range, answer.displayed, places, tolerance)
  }

  // A key is only refused if the long way moves its answer too far, or a mistake would earn marks.
  claim succeeds
    == (is_steady(answer, places, tolerance) and every mistake in mistakes {
      shuts_out_both(range_for_both(answer, places, tolerance), mistake.value, places)
    })

  if moves_too_far(answer, places, tolerance) { fail MovedTooFar {} }

  range = range_for_both(answer, places, tolerance)
  if mistakes.first_where(mistake => range.could_accept_either(mistake.value, places))
      is some(accepted) {
    fail MistakeAccepted { label: accepted.label }
  }

  Key { answer, places, range, mistakes: copy mistakes }
}
