// Checks the marking of drawn questions against what the model student gets.
import big { Integer }
import ./grading { Worked }
import ./helpers { count_seeds, fixed, key_of, number }
import ./numbers { Fixed }
import ./rejections { Rejection }
import ./sketches { Operation, Result, Sketch, Term }
import ./students { Student, student }

fn Term.plus(self, constant: Fixed) -> Term { :apply(:plus, self, :constant(constant)) }

// Adding this makes a result positive, and far larger than any difference that rounding makes.
fn huge() -> Fixed { fixed("1{"0".repeat(200)}") }

// Has the mistake read each rounded value that's hidden, magnified so that its rounding shows.
fn with_hidden(take mistake: Term, sitter: Student) -> Term {
  var sum = mistake
  for i, entry in sitter.sketch.entries {
    if entry.places is not none and not sitter.sees(i) {
      scale: Operation = if entry.sort is :data_set { :second } else { :times }
      sum = :apply(:plus, sum, :apply(scale, :name(i), :constant(fixed("10000"))))
    }
  }

  sum
}

// Checks what the program has for the term plus the offset, each way. Returns whether they differ.
fn check_worked(worked: Worked, term: Term, offset: Str, sitter: Student) -> Bool {
  displayed = term.work(sitter.sketch.displayed).numbers[0].add(number(offset))
  long = sitter.work(term).map(result => result.numbers[0].add(number(offset))) else displayed
  expect worked.displayed == displayed
  expect (worked.long_way else Frozen.of(displayed)) == Frozen.of(long)
  long != displayed
}

// Returns whether the long way made a difference.
fn check_numbers(seed: u64) -> Bool {
  var sketch = Sketch(seed)
  answer = sketch.term(:number).plus(huge())
  mistakes: List<Term> = [sketch.term(:number), sketch.term(:number)]

  // The answer is so large, and the mistakes so far from it, that the version is never rejected.
  far = "1{"0".repeat(400)}"
  ending = "answer: {answer.formula()} to 2 places\n"
    + mistakes.map(mistake => "mistake: slip = {mistake.formula()} + {far}\n").join("")
  sitter = student(sketch, ending) else return false
  key = key_of(sketch.question(ending))
  var differs = check_worked(key.answer, answer, "0", sitter)
  for i, mistake in mistakes {
    if check_worked(key.mistakes[i].value, mistake, far, sitter) { differs = true }
  }

  differs
}

test "a number is reworked just as a student would rework it" (seed: u64) {
  _ = check_numbers(seed)
}

test "the long way changes a number in plenty of the drawn questions" {
  set_time_limit(120s)
  expect count_seeds(5000, seed => check_numbers(seed)) > 400
}

// Returns whether the long way changed a data set that's shown under another name.
fn check_data_sets(seed: u64) -> Bool {
  sketch = Sketch(seed)
  var differs = false
  for i, entry in sketch.entries {
    if entry.sort is not :data_set { continue }

    answer = Term.apply(:second, :name(i), :constant(fixed("1"))).plus(huge())
    ending = "answer: {answer.formula()} to 2 places"
    sitter = student(sketch, ending) else continue
    is_changed = check_worked(key_of(sketch.question(ending)).answer, answer, "0", sitter)
    if is_changed and sitter.picked_by(i) is not none { differs = true }
  }

  differs
}

test "each data set is reworked just as a student would rework it, whatever name shows it" {
  set_time_limit(120s)
  expect count_seeds(2000, seed => check_data_sets(seed)) > 10
}

// Returns whether a rounding that the question doesn't show made a difference.
fn check_mistake(seed: u64) -> Bool {
  var sketch = Sketch(seed)
  start = "answer: 0 * {sketch.term(:number).formula()} + "
  sitter = student(sketch, "{start}0 to 2 places") else return false
  mistake = with_hidden(sketch.term(:number), sitter)
  typed = sitter.slips(mistake).map(slip => slip.numbers[0].round(2))

  // Each answer accepts just itself. It's on or beside something that the mistake leads to.
  for near in Set.of(typed) {
    for offset in [0, 1] {
      answer = Fixed { ..near, units: near.units.add_int(offset) }
      ending = "{start}({answer}) to 2 places\nmistake: slip = {mistake.formula()}"
      is_rejected = sketch.question(ending) fails Rejection { .. }
      expect is_rejected == typed.has(answer)
    }
  }

  long = sitter.work(mistake).map(slip => slip.numbers[0].round(2))
  typed.any(each => each != typed[0] and each != long)
}

test "a version is rejected just if a mistake earns marks, whatever roundings it drops" (
  seed: u64,
) {
  _ = check_mistake(seed)
}

test "a rounding that isn't shown changes a mistake in plenty of the drawn questions" {
  set_time_limit(120s)
  expect count_seeds(5000, seed => check_mistake(seed)) > 20
}

// A result to 2 places, in hundredths.
fn Result.units(self) -> Integer { @numbers[0].round(2).units }

fn is_nearer(x: Integer, choice: Integer, than: Integer) -> Bool {
  x.sub(choice).abs().compare(x.sub(than).abs()) < 0
}

fn hundredths(units: Integer) -> Fixed { Fixed { units, places: 2 } }

// Whether the drawn mistake is the one wrong choice, or is spare while a constant fills that place.
type Role = offered | spare

// Returns whether a version was rejected for which choice is nearest.
fn check_nearest(seed: u64, role: Role) -> Bool {
  var sketch = Sketch(seed)
  answer = sketch.term(:number).plus(huge())
  start = "answer: {answer.formula()} to 2 places\n"
  sitter = student(sketch, start) else return false
  mistake = with_hidden(sketch.term(:number), sitter).plus(huge())
  right = answer.work(sketch.displayed).units()
  long = sitter.work(answer)?.units() else right
  slips = sitter.slips(mistake).map(slip => slip.units())

  // The wrong choice is put where it makes a tie for one of those results, or nearly one.
  ties = match role {
    :offered =>
      [long.mul_int(2).sub(right)] + slips.map(slip => right.sub(slip.sub(slips[0]).mul_int(2)))
    :spare => slips.map(slip => slip.mul_int(2).sub(right))
  }

  var matters = false
  for wrong in Set.of(ties.flat_map(tie => [-1, 0, 1].map(nudge => tie.add_int(nudge)))) {
    // An offered mistake is moved there, and its slips move with it.
    shift = if role is :offered { wrong.sub(slips[0]) } else { Integer.from_int(0) }
    is_fair = is_nearer(long, right, than: wrong)
      and slips.all(slip => is_nearer(slip.add(shift), wrong, than: right))
    (lines, count) = match role {
      :offered => ("mistake: slip = {mistake.plus(hundredths(shift)).formula()}\n", "")
      :spare => (
        "mistake: taken = {hundredths(wrong)}\nmistake: spare = {mistake.formula()}\n",
        "choices: 2\n",
      )
    }

    // Choices have to pass all that a typed answer does.
    is_usable = sketch.question(start + lines) succeeds
    is_kept = sketch.question("{start}{lines}{count}style: choice") succeeds
    expect is_kept == (is_usable and is_fair)
    if is_usable and not is_fair { matters = true }
  }

  matters
}

test "numeric choices are kept just if only correct work is nearest to the right one" (seed: u64) {
  _ = check_nearest(seed, :offered)
}

test "numeric choices are kept just if a spare mistake is nearest to a wrong one" (seed: u64) {
  _ = check_nearest(seed, :spare)
}

test "plenty of the drawn questions are rejected for which choice is nearest" {
  set_time_limit(120s)
  expect count_seeds(500, seed => check_nearest(seed, :offered)) > 50
}

test "plenty of the drawn questions are rejected for the choice nearest to a spare mistake" {
  set_time_limit(120s)
  expect count_seeds(300, seed => check_nearest(seed, :spare)) > 50
}

// Returns whether the long way rejected a version.
fn check_words(seed: u64) -> Bool {
  var sketch = Sketch(seed)
  answer = sketch.term(:words)
  mistake = sketch.term(:words)
  sitter = student(sketch, "answer: {answer.formula()}\nmistake: slip = {mistake.formula()}")
    else return false

  // Besides the drawn mistake, try the very words that the student ends with, in either role.
  var pairs: List<(Term, Term)> = [(answer, mistake), (answer, :quote("Other", []))]
  if sitter.work(answer, :rounded_afresh) is some(reached) {
    trap = Term.quote(reached.text, [])
    pairs.append([(answer, trap), (trap, answer)])
  }

  // And try an answer that's just what the mistake leads to.
  for slip in sitter.slips(mistake, :rounded_afresh)[1..] {
    pairs.push_unique((:quote(slip.text, []), mistake))
  }

  pairs.map(((right, wrong)) => check_choices(sketch, right, wrong)).has(true)
}

fn check_choices(sketch: Sketch, answer: Term, mistake: Term) -> Bool {
  ending = "answer: {answer.formula()}\nmistake: slip = {mistake.formula()}"
  sitter = student(sketch, ending) else return false
  (right, wrong) = (answer.work(sketch.displayed).text, mistake.work(sketch.displayed).text)

  is_fair = right != wrong and not sitter.ends_far_from(answer) and Digits.all.all(digits => {
    reached = sitter.work(answer, digits)?.text else right
    slip = sitter.work(mistake, digits)?.text
    reached != wrong
      and (reached == right or digits is :rounded_afresh)
      and sitter.slips(mistake, digits).all(each => each.text != right)
      and slip != reached
  })

  // Being spare makes a mistake no more or less fair.
  as_spare = ending.replace("mistake:", "choices: 2\nmistake: taken = \"Unlike any\"\nmistake:")
  expect (sketch.question(as_spare) succeeds) == is_fair

  question = sketch.question(ending) catch Rejection(_) {
    expect not is_fair
    return right != wrong
  }

  :choice(choices) = question.response else panic("it's in words")
  marked = choices.items.map(choice => (choice.mistake is none, choice.text))
  expect is_fair and marked.sorted() == [(false, wrong), (true, right)]
  false
}

test "words are kept just if they're fair to a student who goes the long way" (seed: u64) {
  _ = check_words(seed)
}

test "the long way rejects plenty of the drawn questions in words" {
  set_time_limit(240s)
  expect count_seeds(5000, seed => check_words(seed)) > 20
}

// Returns whether a version was rejected for a number that its right choice quotes.
fn check_quoted(seed: u64) -> Bool {
  var sketch = Sketch(seed), answers: List<Term> = [sketch.term(:words)]
  for i, entry in sketch.entries {
    if entry.can_be_shown and entry.term is not none { answers.push(:quote("Just", [i])) }
  }

  var matters = false
  for answer in answers {
    ending = "answer: {answer.formula()}\nmistake: slip = \"Other\""
    sitter = student(sketch, ending) else continue
    is_too_far =
      sketch.question(ending) fails Rejection { reason, .. } and reason.contains("too far")
    expect is_too_far == sitter.ends_far_from(answer)
    if is_too_far { matters = true }
  }

  matters
}

test "a number among words may move as far as a numeric answer, and no further" (seed: u64) {
  _ = check_quoted(seed)
}

test "a quoted number moves too far in plenty of the drawn questions" {
  set_time_limit(120s)
  expect count_seeds(3000, seed => check_quoted(seed)) > 20
}
