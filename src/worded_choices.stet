// Offers an answer in words and its mistakes as choices, if they're fair however a student works.
import ./choices { Choice, Choices, WrongChoice }
import ./formulas { Formula, as_numbers, precision_of }
import ./grading { Worked, moves_too_far, no_tolerance }
import ./long_way { Digits, Move, attempt }
import ./looks { look }
import ./offers { arrange, find_offered }
import ./rejections { different_answer, earns_marks, earns_marks_unseen, no_value, too_far_apart }
import ./templates { Part }
import ./unseen_roundings { find_unfair }
import ./values { Values }
import ./version_rules as rules

// A version is reported for the first check that it fails, so their order matters.
pub fn worded_choices(part: Part, values: Values, seed: u64) -> Choices {
  claim if succeeds {
    rules.offers_words(result, part, values) and rules.are_fair_words(result, part, values)
  }

  claim if succeeds { rules.has_steady_moves(part, values) }

  right = part.answer.formula.text(values) catch why { fail no_value(part.line, why) }
  wrong = wrong_words(part, values)
  check_moves(part, values)
  choices = offer(part, right, wrong, seed)
  for digits in Digits.all { check_words_the_long_way(part, right, wrong, values, digits) }

  for digits in Digits.all { check_unseen_words(part, right, values, digits) }
  choices
}

// Returns a choice for each mistake, whether or not it will be offered.
fn wrong_words(part: Part, values: Values) -> List<WrongChoice> {
  claim if succeeds { rules.are_wrong_words(result, part, values) }

  part.mistakes.map(mistake => {
    text = mistake.formula.text(values) catch why { fail no_value(mistake.line, why) }
    WrongChoice { text, mistake: mistake.label }
  })
}

// `arrange` refuses an offered mistake that reads as the answer, so just the spare ones are left.
fn offer(part: Part, right: Text, wrong: [WrongChoice], seed: u64) -> Choices {
  claim if succeeds {
    result.items.has(Choice { text: right, mistake: none }) and result.is_among(right, wrong)
  }

  claim if succeeds {
    any offered: List<Int> {
      rules.are_offered(offered, wrong, part) and rules.has_offered(result, offered, wrong)
    }
  }

  claim if succeeds {
    every choice in wrong { look(choice.text) != look(right) }
  }

  offered = find_offered(part, wrong)
  choices = arrange(part, right, offered.map(at => wrong[at]), seed)
  prove every at in offered {
    choices.items.has(Choice { text: wrong[at].text, mistake: wrong[at].mistake })
  }

  for at, choice in wrong {
    if not offered.has(at) and look(choice.text) == look(right) {
      fail earns_marks(part, choice.mistake)
    }
  }

  choices
}

// Each number in the right choice has the limit of a numeric answer with no tolerance.
fn check_moves(part: Part, values: Values) {
  claim if succeeds { rules.has_steady_moves(part, values) }

  if part.long_way.moves(part.answer.formula, values).any(move => has_moved_too_far(move)) {
    fail too_far_apart(part)
  }
}

// A value that a list gains or loses the long way has nothing to be near to.
fn has_moved_too_far(move: Move) -> Bool {
  claim result == not rules.is_steady_move(move)

  (starts, ends) = (as_numbers(move.displayed), as_numbers(move.long_way))
  if starts.size != ends.size { return true }

  precision = precision_of(move.displayed).along_with(precision_of(move.long_way))
  for at, displayed in starts {
    worked = Worked { displayed, long_way: Frozen.of(ends[at]), precision }
    if moves_too_far(worked, move.places, no_tolerance()) { return true }
  }

  false
}

// Quoting numbers as displayed finds the choice that a student's reasoning leads to, which has to
// be the right one. Their own digits may be a little off, so long as they aren't a mistake's.
fn check_words_the_long_way(
  part: Part,
  right: Text,
  wrong: [WrongChoice],
  values: Values,
  digits: Digits,
) {
  proved require every choice in wrong { look(choice.text) != look(right) }
  claim every choices: Choices {
    if succeeds and choices.is_among(right, wrong) {
      rules.are_fair_with_digits(choices, part, values, digits)
    }
  }

  reworked = part.long_way.values(values, digits) else return
  answer = look(attempt(() => part.answer.formula.text(reworked)) else right)
  is_misled = match digits {
    :as_displayed => answer != look(right)
    :rounded_afresh => wrong.any(choice => look(choice.text) == answer)
  }

  if is_misled { fail different_answer(part) }

  for at, mistake in part.mistakes {
    invariant every earlier in part.mistakes[..at] {
      rules.misses(earlier.formula, reworked, right)
    }

    text = look(attempt(() => mistake.formula.text(reworked)) else continue)
    if text == look(right) or text == answer { fail earns_marks(part, mistake.label) }
  }
}

fn check_unseen_words(part: Part, right: Text, values: Values, digits: Digits) {
  claim if succeeds { rules.misses_unseen(right, part, values, digits) }

  ways = part.long_way.unseen_ways(values, digits)
  unfair = find_unfair(part.mistakes, ways, (mistake, way) => reads_as(right, mistake, way))
  if unfair is some(label) { fail earns_marks_unseen(part, label) }
}

fn reads_as(text: Text, formula: Formula, values: Values) -> Bool {
  claim if succeeds and not result { rules.misses(formula, values, text) }

  attempt(() => formula.text(values)) is some(words) and look(words) == look(text)
}
