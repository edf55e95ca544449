// Turns one draw of a template's values into fixed questions, or says why it can't be used.
import big { Integer }
import ./choices { Choice, Choices, WrongChoice, find_different }
import ./formulas { Formula, as_numbers, precision_of }
import ./grading { Key, Mistake, Worked, moves_too_far, no_tolerance }
import ./long_way { Quote, Quoting, TooLong, attempt }
import ./numbers { Fraction, Places }
import ./numeric_keys { numeric_key }
import ./rejections {
  different_answer, earns_marks, earns_marks_unseen, nears_right_choice, nears_wrong_choice,
  no_value, too_far_apart, too_few_choices, too_long, unusable_choices,
}
import ./steps { work_out }
import ./templates { Part, Template }
import ./unseen_roundings { find_unfair }
import ./values { Values, look }
import ./version_rules as rules

pub data Question { prompt: Text, response: Response }

pub type Response = number(Key) | choice(Choices)

// `questions` has one for each of the template's parts.
pub type Version { pub readonly values: Values, pub readonly questions: List<Question> }

// `seed` decides the order of any choices.
pub fn Version.new(template: Template, picks: [Int], seed: u64) -> Version {
  claim if succeeds { rules.is_version_of(result, template) }

  // Every part is made from the same values.
  claim if succeeds {
    result.questions.size == template.parts.size and every i, part in template.parts {
      result.questions[i] == question(part, result.values, seed +% u64(i))
    }
  }

  values = work_out(template, picks)
  var questions = List<Question>()
  for i, part in template.parts {
    invariant questions.size == i

    questions.push(question(part, values, seed +% u64(i)))
  }

  Version { values, questions }
}

fn question(part: Part, values: Values, seed: u64) -> Question {
  claim if succeeds { rules.is_marked_by(result, part, values) }

  var prompt = part.prompt.map(wording => wording.fill(values)).join("\n")
  response = response_to(part, values, seed) catch TooLong {} { fail too_long(part) }
  if response is :number(key) { prompt.add("\n{rounding_instruction(key.places)}") }
  Question { prompt, response }
}

fn response_to(part: Part, values: Values, seed: u64) -> Response {
  places = part.answer.places else return :choice(worded_choices(part, values, seed))
  key = numeric_key(part, places, values)
  if part.has_choices { :choice(numeric_choices(part, key, values, seed)) } else { :number(key) }
}

fn rounding_instruction(places: Places) -> Text {
  if places == 0 { return "Give your answer as a whole number." }
  "Round your answer to {places.with_noun("decimal place", "decimal places")}."
}

// All the choices have the same places, so that the right one doesn't stand out.
fn numeric_choices(part: Part, key: Key, values: Values, seed: u64) -> Choices {
  claim if succeeds { rules.are_numeric_choices(result, key, part, values) }

  wrong = key.mistakes.map(mistake => {
    WrongChoice { text: mistake.value.displayed.round(key.places).text(), mistake: mistake.label }
  })

  offered = find_offered(part, wrong)
  right = key.answer.displayed.round(key.places).text()
  choices = arrange(part, right, offered.map(at => wrong[at]), seed)
  check_nearest(part, key, offered)
  check_nearest_unseen(part, key, offered, values)
  prove rules.is_fair_offer(rules.Offer { wrong, offered }, choices, key, part, values)
  choices
}

// Returns the positions of the mistakes that become choices. The others are spare, but a student
// can still make them, so they have to earn no marks either.
fn find_offered(part: Part, wrong: [WrongChoice]) -> List<Int> {
  claim if succeeds { rules.are_offered(result, wrong, part) }

  count = part.choice_count else return List.filled_by(wrong.size, at => at)
  offered = find_different(wrong, count.total - 1)
  if offered.size < count.total - 1 { fail too_few_choices(count) }
  offered
}

// A student rounds their result as the choices are rounded, and picks the nearest. A result from
// the displayed values is a choice itself unless it's spare, so only the rest can go astray.
fn check_nearest(part: Part, key: Key, offered: [Int]) {
  proved require every at in offered { 0 <= at < key.mistakes.size }
  claim succeeds == rules.picks_fairly(key, offered)

  if key.answer.long_way is some(long) and find_rival(key, offered, long) is some(rival) {
    fail nears_wrong_choice(part, rival.label)
  }

  for at, mistake in key.mistakes {
    if (not offered.has(at) and could_pick_right(key, offered, mistake.value.displayed))
        or (mistake.value.long_way is some(long) and could_pick_right(key, offered, long)) {
      fail nears_right_choice(part, mistake.label)
    }
  }
}

fn check_nearest_unseen(part: Part, key: Key, offered: [Int], values: Values) {
  claim if succeeds { rules.picks_wrong_unseen(key, offered, part, values) }

  ways = part.long_way.unseen_ways(values)
  unfair =
    find_unfair(part.mistakes, ways, (mistake, way) => nears_right(key, offered, mistake, way))
  if unfair is some(label) { fail nears_right_choice(part, label) }
}

fn nears_right(key: Key, offered: [Int], formula: Formula, values: Values) -> Bool {
  claim if succeeds and not result { rules.misses_right_choice(key, offered, formula, values) }

  attempt(() => formula.number(values)) is some(x) and could_pick_right(key, offered, x)
}

// Finds a mistake whose choice a student with this result could pick. A tie could go to either.
fn find_rival(key: Key, offered: [Int], x: Fraction) -> read Mistake? {
  claim (result is none) == rules.picks_right(key, offered, x)

  to_right = distance(key, x, key.answer)
  rival = offered.first_where(at => distance(key, x, key.mistakes[at].value).compare(to_right) <= 0)
  key.mistakes[try rival]
}

fn could_pick_right(key: Key, offered: [Int], x: Fraction) -> Bool {
  claim result == not rules.picks_wrong(key, offered, x)

  to_right = distance(key, x, key.answer)
  offered.all(at => to_right.compare(distance(key, x, key.mistakes[at].value)) <= 0)
}

fn distance(key: Key, x: Fraction, choice: Worked) -> Integer {
  claim result.value() == rules.distance(key, x, choice)

  x.round(key.places).units.sub(choice.displayed.round(key.places).units).abs()
}

fn worded_choices(part: Part, values: Values, seed: u64) -> Choices {
  claim if succeeds {
    rules.offers_words(result, part, values) and rules.are_fair_words(result, part, values)
  }

  claim if succeeds { rules.has_steady_quotes(part, values) }

  right = part.answer.formula.text(values) catch why { fail no_value(part.line, why) }
  var wrong = List<WrongChoice>()
  for at, mistake in part.mistakes {
    invariant wrong.size == at
    invariant every i in 0..at {
      part.mistakes[i].formula.text(values) returns words
        and wrong[i] == WrongChoice { text: words, mistake: part.mistakes[i].label }
    }

    text = mistake.formula.text(values) catch why { fail no_value(mistake.line, why) }
    wrong.push(WrongChoice { text, mistake: mistake.label })
  }

  check_quotes(part, values)
  offered = find_offered(part, wrong)
  choices = arrange(part, right, offered.map(at => wrong[at]), seed)
  prove every at in offered {
    choices.items.has(Choice { text: wrong[at].text, mistake: wrong[at].mistake })
  }

  for at, choice in wrong {
    if not offered.has(at) and look(choice.text) == look(right) {
      fail earns_marks(part, choice.mistake)
    }
  }

  for quoting in Quoting.all {
    check_words_the_long_way(part, right, wrong, values, quoting)
  }

  for quoting in Quoting.all { check_unseen_words(part, right, values, quoting) }
  choices
}

// Each number in the right choice has the limit of a numeric answer with no tolerance.
fn check_quotes(part: Part, values: Values) {
  claim if succeeds { rules.has_steady_quotes(part, values) }

  if part.long_way.quotes(part.answer.formula, values).any(quote => has_moved_too_far(quote)) {
    fail too_far_apart(part)
  }
}

// A value that a list gains or loses the long way has nothing to be near to.
fn has_moved_too_far(quote: Quote) -> Bool {
  claim result == not rules.is_steady_quote(quote)

  (starts, ends) = (as_numbers(quote.displayed), as_numbers(quote.long_way))
  if starts.size != ends.size { return true }

  precision = precision_of(quote.displayed).along_with(precision_of(quote.long_way))
  for at, displayed in starts {
    worked = Worked { displayed, long_way: Frozen.of(ends[at]), precision }
    if moves_too_far(worked, quote.places, no_tolerance()) { return true }
  }

  false
}

fn check_unseen_words(part: Part, right: Text, values: Values, quoting: Quoting) {
  claim if succeeds { rules.misses_unseen(right, part, values, quoting) }

  ways = part.long_way.unseen_ways(values, quoting)
  unfair = find_unfair(part.mistakes, ways, (mistake, way) => reads_as(right, mistake, way))
  if unfair is some(label) { fail earns_marks_unseen(part, label) }
}

fn reads_as(text: Text, formula: Formula, values: Values) -> Bool {
  claim if succeeds and not result { rules.misses(formula, values, text) }

  attempt(() => formula.text(values)) is some(words) and look(words) == look(text)
}

// Quoting numbers as displayed finds the choice that a student's reasoning leads to, which has to
// be the right one. Their own digits may be a little off, so long as they aren't a mistake's.
fn check_words_the_long_way(
  part: Part,
  right: Text,
  wrong: [WrongChoice],
  values: Values,
  quoting: Quoting,
) {
  proved require every choice in wrong { look(choice.text) != look(right) }
  claim every choices: Choices {
    if succeeds and choices.is_among(right, wrong) {
      rules.are_fair_quoting(choices, part, values, quoting)
    }
  }

  reworked = part.long_way.values(values, quoting) else return
  answer = look(attempt(() => part.answer.formula.text(reworked)) else right)
  is_misled = match quoting {
    :as_displayed => answer != look(right)
    :rounded_afresh => wrong.any(choice => look(choice.text) == answer)
  }

  if is_misled { fail different_answer(part) }

  for at, mistake in part.mistakes {
    invariant every earlier in part.mistakes[..at] {
      rules.misses(earlier.formula, reworked, right)
    }

    text = look(attempt(() => mistake.formula.text(reworked)) else continue)
    if text == look(right) or text == answer { fail earns_marks(part, mistake.label) }
  }
}

fn arrange(part: Part, right: Text, wrong: [WrongChoice], seed: u64) -> Choices {
  claim if succeeds { result.offers(right, wrong) }

  Choices(right, wrong, seed) catch unusable { fail unusable_choices(part, unusable) }
}
