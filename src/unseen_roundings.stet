// A mistake may read a rounded value that its question doesn't show. A student who works that value
// out from the question won't round it, so each mistake is also tried in the ways that they might.
import ./formulas { Formula }
import ./long_way { TooLong }
import ./templates { MistakeFormula }
import ./values { Values }

// Returns the label of the first mistake that's unfair in one of these ways.
pub fn find_unfair(
  mistakes: [MistakeFormula],
  ways: [Values],
  is_unfair: fn(Formula, Values) -> Bool fails TooLong,
) -> Text? {
  claim if succeeds and result is none {
    every way in ways {
      every mistake in mistakes { is_unfair(mistake.formula, way) returns false }
    }
  }

  for way in ways {
    for mistake in mistakes {
      if is_unfair(mistake.formula, way) { return mistake.label }
    }
  }

  none
}
