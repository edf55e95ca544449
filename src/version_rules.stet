// What a version owes to its template. These definitions are only for claims, and use none of the
// code that makes a version.
import ./choices { Choice, Choices, WrongChoice, are_first_new }
import ./formulas { Formula, as_number, as_numbers, precision_of }
import ./grading { Key, Worked, is_narrowest, is_steady, no_tolerance, shuts_out }
import ./long_way { Digits, Move }
import ./looks { look }
import ./numbers { Fixed, Fraction, is_rounding_of }
import ./templates { Action, Part, Step, Template }
import ./values { Value, Values }
import ./versions { Question, Version }

// Every part is made from the same values.
pub spec fn is_version_of(version: Version, template: Template) -> Bool {
  opaque

  follows_steps(version.values, template.steps)
    and version.questions.size == template.parts.size
    and every i, part in template.parts { is_marked_by(version.questions[i], part, version.values) }
}

// Whether each step holds of these values. A step is worked out before the later ones, so it's
// given only some of the values. It has all that it reads, since a missing name is a panic.
pub spec fn follows_steps(values: Values, steps: [Step]) -> Bool {
  every step in steps {
    any earlier: Values {
      is_part_of(earlier, values) and holds(step.action, earlier, values)
    }
  }
}

pub spec fn is_part_of(earlier: Values, values: Values) -> Bool {
  every name, value in earlier { values.get(name) == value }
}

pub spec fn holds(action: Action, earlier: Values, values: Values) -> Bool {
  match action {
    :draw(name, _) => values.has(name)
    :condition(condition) => condition.is_true(earlier) returns true
    :define(definition) => values.get(definition.name) is some(value) and match definition.places {
      none => definition.formula.evaluate(earlier) returns exact and value == exact
      some(places) =>
        definition.formula.evaluate(earlier) returns exact and is_rounded(value, exact, places)
    }
  }
}

// Whether the value is the exact one rounded. A list keeps all of its values, in their order.
pub spec fn is_rounded(value: Value, exact: Value, places: Int) -> Bool {
  match value {
    :decimal(shown) => not exact.is_list() and is_nearest(shown, as_number(exact), places)
    :list(shown) => exact.is_list() and are_nearest(shown, as_numbers(exact), places)
    else => false
  }
}

pub spec fn are_nearest(shown: [Fixed], exact: [Fraction], places: Int) -> Bool {
  shown.size == exact.size and every i, x in exact { is_nearest(shown[i], x, places) }
}

pub spec fn is_nearest(shown: Fixed, exact: Fraction, places: Int) -> Bool {
  shown.places == places and shown.units.value() == exact.rounded_units(places)
}

pub proof fn later_values_keep_steps(values: Values, later: Values, steps: [Step]) {
  require follows_steps(values, steps), is_part_of(values, later)

  claim follows_steps(later, steps)
}

// Whether the question is marked by this part's answer and mistakes, with these values.
pub spec fn is_marked_by(question: Question, part: Part, values: Values) -> Bool {
  opaque

  match question.response {
    :number(key) => not part.has_choices and is_key_of(key, part, values)
    :choice(choices) => if part.answer.places is none {
      offers_words(choices, part, values)
        and are_fair_words(choices, part, values)
        and has_steady_moves(part, values)
    } else {
      part.has_choices and any key: Key {
        is_key_of(key, part, values) and are_numeric_choices(choices, key, part, values)
      }
    }
  }
}

// A question offers exactly as many choices as its 'choices:' line asks for.
pub proof fn offers_its_count(question: Question, part: Part, values: Values) {
  require is_marked_by(question, part, values)

  claim if part.choice_count is some(count) and question.response is :choice(choices) {
    choices.items.size == count.total
  }
}

// Whether the key has the part's own answer, places and tolerance, and all of its mistakes.
pub spec fn is_key_of(key: Key, part: Part, values: Values) -> Bool {
  part.answer.places == key.places
    and is_narrowest(key.range, key.answer, key.places, part.tolerance)
    and is_steady(key.answer, key.places, part.tolerance)
    and key.mistakes.size == part.mistakes.size
    and shuts_out_unseen(key, part, values)
    and part.long_way.values(values) returns reworked
    and comes_to(part.answer.formula, key.answer, values, reworked)
    and every i, mistake in part.mistakes {
      key.mistakes[i].label == mistake.label
        and comes_to(mistake.formula, key.mistakes[i].value, values, reworked)
    }
}

// No mistake earns marks for a student who does without a rounding that the question doesn't show.
pub spec fn shuts_out_unseen(key: Key, part: Part, values: Values) -> Bool {
  part.long_way.unseen_ways(values) returns ways and every way in ways {
    every mistake in part.mistakes { misses_range(key, mistake.formula, way) }
  }
}

// Whether the formula comes to a number that the range shuts out, or else really has no value.
pub spec fn misses_range(key: Key, formula: Formula, values: Values) -> Bool {
  (formula.number(values) returns value and shuts_out(key.range, value, key.places))
    or (formula.number(values) fails why and why != :too_large)
}

// Where these words are the right choice, no mistake comes to them for a student who does without a
// rounding that the question doesn't show.
pub spec fn misses_unseen(right: Text, part: Part, values: Values, digits: Digits) -> Bool {
  part.long_way.unseen_ways(values, digits) returns ways and every way in ways {
    every mistake in part.mistakes { misses(mistake.formula, way, right) }
  }
}

// The long way is only left out if there's none, or the formula really has no value that way.
pub spec fn comes_to(formula: Formula, worked: Worked, values: Values, reworked: Values?) -> Bool {
  formula.number(values) returns displayed and worked.displayed == displayed and match reworked {
    none => worked.long_way is none
    some(long_values) => match worked.long_way {
      some(long) => formula.number(long_values) returns exact
        and long == exact
        and (worked.precision is :unrooted
          or is_rooted(formula, values)
          or is_rooted(formula, long_values))
      none => formula.number(long_values) fails why and why != :too_large
    }
  }
}

spec fn is_rooted(formula: Formula, values: Values) -> Bool {
  formula.evaluate(values) returns value and precision_of(value) is :rooted
}

// Whether these are the positions of the mistakes to offer: all of them, or just enough of the
// first ones that read differently to fill the part's count. `wrong` has a choice for every
// mistake.
pub spec fn are_offered(offered: [Int], wrong: [WrongChoice], part: Part) -> Bool {
  (every at in offered { 0 <= at < wrong.size }) and match part.choice_count {
    none => offered.size == wrong.size and every at in 0..wrong.size { offered[at] == at }
    some(count) => offered.size == count.total - 1 and are_first_new(offered, wrong)
  }
}

// Whether there's one choice for the answer, and the others are those of the offered mistakes.
pub spec fn has_offered(choices: Choices, offered: [Int], wrong: [WrongChoice]) -> Bool {
  choices.items.size == offered.size + 1 and every at, choice in wrong {
    if offered.has(at) {
      choices.items.has(Choice { text: choice.text, mistake: choice.mistake })
    }
  }
}

// A choice for each of a part's mistakes, and the positions of those that are offered.
pub spec data Offer { wrong: List<WrongChoice>, offered: List<Int> }

// Whether the choices are just the key's answer, marked right, and the mistakes to offer.
pub spec fn are_numeric_choices(choices: Choices, key: Key, part: Part, values: Values) -> Bool {
  opaque

  (any choice in choices.items {
    choice.mistake is none and is_rounding_of(choice.text, key.answer.displayed, key.places)
  }) and any offer: Offer { is_fair_offer(offer, choices, key, part, values) }
}

// Correct work is always nearest to the right choice, and a listed mistake never is, offered or
// not.
pub spec fn is_fair_offer(
  offer: Offer,
  choices: Choices,
  key: Key,
  part: Part,
  values: Values,
) -> Bool {
  opaque

  are_wrong_numbers(offer.wrong, key)
    and are_offered(offer.offered, offer.wrong, part)
    and has_offered(choices, offer.offered, offer.wrong)
    and picks_fairly(key, offer.offered)
    and picks_wrong_unseen(key, offer.offered, part, values)
}

pub spec fn are_wrong_numbers(wrong: [WrongChoice], key: Key) -> Bool {
  wrong.size == key.mistakes.size and every at, mistake in key.mistakes {
    wrong[at].mistake == mistake.label
      and is_rounding_of(wrong[at].text, mistake.value.displayed, key.places)
  }
}

pub spec fn picks_fairly(key: Key, offered: [Int]) -> Bool {
  picks_right(key, offered, key.answer.displayed)
    and (if key.answer.long_way is some(long) { picks_right(key, offered, long) })
    and every mistake in key.mistakes { picks_wrong_both(key, offered, mistake.value) }
}

// How far a student's result is from the choice for a value, once both are rounded as the choices
// are. It's in units of their last place.
pub spec fn distance(key: Key, x: Fraction, choice: Worked) -> Int {
  (x.rounded_units(key.places) - choice.displayed.rounded_units(key.places)).abs()
}

// A tie could go to either choice, so a student with one isn't sure to pick right or to pick wrong.
pub spec fn picks_right(key: Key, offered: [Int], x: Fraction) -> Bool {
  every at, mistake in key.mistakes {
    if offered.has(at) {
      distance(key, x, key.answer) < distance(key, x, mistake.value)
    }
  }
}

pub spec fn picks_wrong(key: Key, offered: [Int], x: Fraction) -> Bool {
  any at, mistake in key.mistakes {
    offered.has(at) and distance(key, x, mistake.value) < distance(key, x, key.answer)
  }
}

pub spec fn picks_wrong_both(key: Key, offered: [Int], x: Worked) -> Bool {
  picks_wrong(key, offered, x.displayed)
    and if x.long_way is some(long) { picks_wrong(key, offered, long) }
}

pub spec fn picks_wrong_unseen(key: Key, offered: [Int], part: Part, values: Values) -> Bool {
  part.long_way.unseen_ways(values) returns ways and every way in ways {
    every mistake in part.mistakes { misses_right_choice(key, offered, mistake.formula, way) }
  }
}

// Whether the formula comes nearest to a wrong choice, or else really has no value.
pub spec fn misses_right_choice(
  key: Key,
  offered: [Int],
  formula: Formula,
  values: Values,
) -> Bool {
  (formula.number(values) returns value and picks_wrong(key, offered, value))
    or (formula.number(values) fails why and why != :too_large)
}

// Whether the choices are just the part's answer, marked right, and the mistakes to offer. No
// listed mistake reads as the answer does, offered or not.
pub spec fn offers_words(choices: Choices, part: Part, values: Values) -> Bool {
  part.answer.formula.text(values) returns right
    and choices.items.has(Choice { text: right, mistake: none })
    and (every mistake in part.mistakes { misses(mistake.formula, values, right) })
    and any wrong: List<WrongChoice> {
      are_wrong_words(wrong, part, values) and any offered: List<Int> {
        are_offered(offered, wrong, part) and has_offered(choices, offered, wrong)
      }
    }
}

pub spec fn are_wrong_words(wrong: [WrongChoice], part: Part, values: Values) -> Bool {
  wrong.size == part.mistakes.size and every at, mistake in part.mistakes {
    mistake.formula.text(values) returns text
      and wrong[at] == WrongChoice { text, mistake: mistake.label }
  }
}

// Whether each number that the answer quotes is within the limit of an answer with no tolerance.
pub spec fn has_steady_moves(part: Part, values: Values) -> Bool {
  part.long_way.moves(part.answer.formula, values) returns moves
    and every move in moves { is_steady_move(move) }
}

pub spec fn is_steady_move(move: Move) -> Bool {
  (displayed, long) = (as_numbers(move.displayed), as_numbers(move.long_way))
  precision = precision_of(move.displayed).along_with(precision_of(move.long_way))
  displayed.size == long.size and every i, x in displayed {
    is_steady(
      Worked { displayed: x, long_way: Frozen.of(long[i]), precision },
      move.places,
      no_tolerance(),
    )
  }
}

// Whether the choices are fair to a student who works the long way, however numbers are quoted.
pub spec fn are_fair_words(choices: Choices, part: Part, values: Values) -> Bool {
  part.answer.formula.text(values) returns right and every digits: Digits {
    are_fair_with_digits(choices, part, values, digits)
      and misses_unseen(right, part, values, digits)
  }
}

pub spec fn are_fair_with_digits(
  choices: Choices,
  part: Part,
  values: Values,
  digits: Digits,
) -> Bool {
  opaque

  part.long_way.values(values, digits) returns reworked
    and if reworked is some(long_values) {
      every choice in choices.items { is_fair_choice(choice, part, long_values, digits) }
    }
}

// The answer never leads to a wrong choice, and no mistake leads to the right one. With numbers
// quoted as displayed, the answer does lead to the right one.
pub spec fn is_fair_choice(
  choice: Choice,
  part: Part,
  long_values: Values,
  digits: Digits,
) -> Bool {
  if choice.mistake is not none { return misses(part.answer.formula, long_values, choice.text) }

  if digits is :as_displayed
      and part.answer.formula.text(long_values) returns words
      and look(words) != look(choice.text) {
    return false
  }

  every mistake in part.mistakes { misses(mistake.formula, long_values, choice.text) }
}

// Whether the formula comes to words that don't read as these do, or else really has no value.
pub spec fn misses(formula: Formula, values: Values, text: Text) -> Bool {
  (formula.text(values) returns words and look(words) != look(text))
    or (formula.text(values) fails why and why != :too_large)
}
