// Decides which responses to a numeric question earn full marks.
import big { Integer }
import ./numbers { Fixed, Fraction, Places, ten_to }

pub type Percent = Fixed where not it.units.negative

pub fn no_tolerance() -> Percent { Fixed { units: Integer.from_int(0), places: 0 } }

// The responses from `low` to `high`, including both.
pub data Range { low: Fixed, high: Fixed }

// Whether the range accepts the response n / d.
pub spec fn covers(range: Range, n: Int, d: Int) -> Bool {
  range.low.units.value() * d <= n * 10.power(range.low.places)
    and n * 10.power(range.high.places) <= range.high.units.value() * d
}

pub spec fn covers_exactly(range: Range, x: Fraction) -> Bool {
  covers(range, x.numerator.value(), x.denominator.value())
}

// Whether the range accepts x once it's rounded as on paper, with halves going away from zero.
pub spec fn covers_rounded(range: Range, x: Fraction, places: Int) -> Bool {
  covers(range, x.rounded_units(places), 10.power(places))
}

// A student may round as asked, keep a digit or two more, or not round at all. Rounding to still
// more places can't cross an end of the range unless rounding to the end's own places does.
pub spec fn lets_in(range: Range, x: Fraction, places: Int) -> Bool {
  covers_exactly(range, x)
    and covers_rounded(range, x, places)
    and covers_rounded(range, x, places + 1)
    and covers_rounded(range, x, places + 2)
}

pub spec fn shuts_out(range: Range, x: Fraction, places: Int) -> Bool {
  not covers_exactly(range, x)
    and not covers_rounded(range, x, places)
    and not covers_rounded(range, x, places + 1)
    and not covers_rounded(range, x, places + 2)
}

fn Range.has(self, n: Integer, d: Integer) -> Bool {
  claim result == covers(self, n.value(), d.value())

  @low.units.mul(d).compare(n.mul(ten_to(@low.places))) <= 0
    and n.mul(ten_to(@high.places)).compare(@high.units.mul(d)) <= 0
}

fn Range.has_rounded(self, x: Fraction, places: Size) -> Bool {
  claim result == covers_rounded(self, x, places)

  @has(x.round(places).units, ten_to(places))
}

fn Range.could_accept(self, x: Fraction, places: Places) -> Bool {
  claim result == not shuts_out(self, x, places)

  @has(x.numerator, x.denominator)
    or @has_rounded(x, places)
    or @has_rounded(x, places + 1)
    or @has_rounded(x, places + 2)
}

// Returns answer + change% of its size, in units of 10^-places.
fn shifted(answer: Fraction, change: Fixed, places: Size, rounding: Round) -> Integer {
  require rounding is :floor | :ceiling

  spec n = answer.numerator.value()
  spec d = answer.denominator.value()
  spec scale = 10.power(places)
  spec whole = 100 * 10.power(change.places)
  spec target = (n * whole + n.abs() * change.units.value()) * scale
  claim big.is_rounded_quotient(result.value(), target, d * whole, rounding)
  claim if rounding == :floor and change.units.value() <= 0 { result.value() * d <= n * scale }
  claim if rounding == :ceiling and change.units.value() >= 0 { n * scale <= result.value() * d }

  hundred = ten_to(change.places).mul_int(100)
  moved = answer.numerator.mul(hundred).add(answer.numerator.abs().mul(change.units))
  moved.mul(ten_to(places)).div_rounded(answer.denominator.mul(hundred), rounding)
    else panic("a denominator isn't zero")
}

// Stretches the range, if need be, to take in a number that has as many places as its ends.
fn Range.stretch(edit self, units: Integer) {
  if units.compare(@low.units) < 0 { @low.units = units }
  if units.compare(@high.units) > 0 { @high.units = units }
}

// The tolerance on each side of the unrounded answer. The ends are rounded outward to two more
// places than the answer has, and stretched if need be to take in each rounding of the answer.
fn accepted_range(answer: Fraction, places: Places, tolerance: Percent) -> Range {
  claim lets_in(result, answer, places)
  claim result.low.places == places + 2 and result.high.places == places + 2

  fine = places + 2
  low = shifted(answer, Fixed { ..tolerance, units: tolerance.units.neg() }, fine, :floor)
  high = shifted(answer, tolerance, fine, :ceiling)
  var range = Range {
    low: Fixed { units: low, places: fine },
    high: Fixed { units: high, places: fine },
  }

  spec narrow = range
  range.stretch(answer.round(places).units.mul_int(100))
  range.stretch(answer.round(places + 1).units.mul_int(10))
  range.stretch(answer.round(fine).units)

  // Each rounding is now between the ends.
  proof covers_between(range, answer.rounded_units(places), 10.power(places), 100)
  proof covers_between(range, answer.rounded_units(places + 1), 10.power(places + 1), 10)
  proof covers_between(range, answer.rounded_units(fine), 10.power(fine), 1)

  // The unrounded answer was in the narrow range, and the low end has only moved down.
  proof mul_monotonic(range.low.units.value(), narrow.low.units.value(), answer.denominator.value())

  // The high end has only moved up.
  proof mul_monotonic(
    narrow.high.units.value(),
    range.high.units.value(),
    answer.denominator.value(),
  )
  range
}

// n / d is in a range if, in the units of the range's ends, it lies between them.
proof fn covers_between(range: Range, n: Int, d: Int, factor: Int) {
  require d > 0, range.low.places == range.high.places, 10.power(range.low.places) == factor * d
  require range.low.units.value() <= n * factor <= range.high.units.value()

  claim covers(range, n, d)
}

// What a formula comes to from the displayed values, and the long way if it has a value that way.
// Most have no long way, so it's behind a pointer to keep a large pool small.
pub data Worked { displayed: Fraction, long_way: Frozen<Fraction>? }

pub spec fn lets_in_both(range: Range, x: Worked, places: Int) -> Bool {
  lets_in(range, x.displayed, places)
    and if x.long_way is some(long) { lets_in(range, long, places) }
}

pub spec fn shuts_out_both(range: Range, x: Worked, places: Int) -> Bool {
  shuts_out(range, x.displayed, places)
    and if x.long_way is some(long) { shuts_out(range, long, places) }
}

fn Range.could_accept_either(self, x: Worked, places: Places) -> Bool {
  claim result == not shuts_out_both(self, x, places)

  @could_accept(x.displayed, places) or (x.long_way is some(long) and @could_accept(long, places))
}

// The long way's answer stretches the range, but gets no tolerance of its own.
fn range_for_both(answer: Worked, places: Places, tolerance: Percent) -> Range {
  claim lets_in_both(result, answer, places)

  var range = accepted_range(answer.displayed, places, tolerance)
  if answer.long_way is some(long) {
    needed = accepted_range(long, places, no_tolerance())
    spec narrow = range
    range.stretch(needed.low.units)
    range.stretch(needed.high.units)
    proof wider_lets_in(narrow, range, answer.displayed, places)
    proof wider_lets_in(needed, range, long, places)
  }

  range
}

spec fn is_within(narrow: Range, wide: Range) -> Bool {
  narrow.low.places == wide.low.places
    and narrow.high.places == wide.high.places
    and wide.low.units.value() <= narrow.low.units.value()
    and narrow.high.units.value() <= wide.high.units.value()
}

proof fn wider_lets_in(narrow: Range, wide: Range, x: Fraction, places: Places) {
  require is_within(narrow, wide), lets_in(narrow, x, places)

  claim lets_in(wide, x, places)

  wider_covers(narrow, wide, x.numerator.value(), x.denominator.value())
}

proof fn wider_covers(narrow: Range, wide: Range, n: Int, d: Int) {
  require is_within(narrow, wide), d > 0, covers(narrow, n, d)

  claim covers(wide, n, d)
}

// What a student gets by making one of the listed mistakes.
pub data Mistake { label: Text, value: Worked }

pub data MistakeAccepted { label: Text }

// The marking of one numeric question.
pub type Key {
  pub readonly answer: Worked,
  pub readonly places: Places,
  pub readonly range: Range,
  pub readonly mistakes: List<Mistake>,
}
  // The right answer gets full marks, whichever way it's worked and whether or not it's rounded.
  claim lets_in_both(@range, @answer, @places)
  // No listed mistake does.
  claim every mistake in @mistakes { shuts_out_both(@range, mistake.value, @places) }

pub fn Key.new(answer: Worked, places: Places, tolerance: Percent, mistakes: [Mistake]) -> Key {
  // No mistake is left off the list to make it pass.
  claim if succeeds {
    result.answer == answer and result.places == places and result.mistakes == mistakes
  }

  range = range_for_both(answer, places, tolerance)
  if mistakes.first_where(mistake => range.could_accept_either(mistake.value, places))
      is some(accepted) {
    fail MistakeAccepted { label: accepted.label }
  }

  Key { answer, places, range, mistakes: copy mistakes }
}
