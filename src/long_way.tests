// Checks the marking of drawn questions against what the model student gets.
import big { Integer }
import ./helpers { fixed, number }
import ./numbers { Fixed }
import ./rejections { Rejection }
import ./sketches { Operation, Result, Sketch, Term }
import ./students { Student, student }

// Returns whether the long way made a difference.
fn check_numbers(seed: u64) -> Bool {
  var sketch = Sketch(seed)
  answer = sketch.term(:number).plus(huge())
  mistakes: List<Term> = [sketch.term(:number), sketch.term(:number)]

  // The answer is so large, and the mistakes so far from it, that the version is never rejected.
  far = "1{"0".repeat(400)}"
  ending = "answer: {answer.formula()} to 2 places\n"
    + mistakes.map(mistake => "mistake: slip = {mistake.formula()} + {far}\n").join("")
  sitter = student(sketch, ending) else return false
  :number(key) = sketch.question(ending).response else panic("it's numeric")

  var differs = false
  for i, term in [answer] + mistakes {
    (worked, offset) = if i == 0 { (key.answer, "0") } else { (key.mistakes[i - 1].value, far) }
    displayed = term.work(sketch.displayed).numbers[0].add(number(offset))
    long = sitter.work(term).map(result => result.numbers[0].add(number(offset))) else displayed
    expect worked.displayed == displayed
    expect (worked.long_way else Frozen.of(displayed)) == Frozen.of(long)
    if long != displayed { differs = true }
  }

  differs
}

// Has the mistake read each rounded value that's hidden, magnified so that its rounding shows.
fn with_hidden(take mistake: Term, sketch: Sketch, sitter: Student) -> Term {
  var sum = mistake
  for i, entry in sketch.entries {
    if entry.places is not none and not sitter.sees(i) {
      scale: Operation = if entry.sort is :data_set { :second } else { :times }
      sum = :apply(:plus, sum, :apply(scale, :name(i), :constant(fixed("10000"))))
    }
  }

  sum
}

// Returns whether a rounding that the question doesn't show made a difference.
fn check_mistake(seed: u64) -> Bool {
  var sketch = Sketch(seed)
  start = "answer: 0 * {sketch.term(:number).formula()} + "
  sitter = student(sketch, "{start}0 to 2 places") else return false
  mistake = with_hidden(sketch.term(:number), sketch, sitter)
  typed = sitter.slips(mistake).map(slip => slip.numbers[0].round(2))

  // Each answer accepts just itself. It's on or beside something that the mistake leads to.
  for near in Set.of(typed) {
    for offset in [0, 1] {
      answer = Fixed { ..near, units: near.units.add_int(offset) }
      ending = "{start}({answer}) to 2 places\nmistake: slip = {mistake.formula()}"
      is_rejected = sketch.question(ending) fails Rejection { .. }
      expect is_rejected == typed.has(answer)
    }
  }

  long = sitter.work(mistake).map(slip => slip.numbers[0].round(2))
  typed.any(each => each != typed[0] and each != long)
}

fn Term.plus(self, constant: Fixed) -> Term { :apply(:plus, self, :constant(constant)) }

// Adding this makes a result positive, and far larger than any difference that rounding makes.
fn huge() -> Fixed { fixed("1{"0".repeat(200)}") }

// A result to 2 places, in hundredths.
fn Result.units(self) -> Integer { @numbers[0].round(2).units }

// Returns whether a version was rejected for which choice is nearest.
fn check_nearest(seed: u64) -> Bool {
  var sketch = Sketch(seed)
  answer = sketch.term(:number).plus(huge())
  sitter = student(sketch, "answer: {answer.formula()} to 2 places") else return false
  mistake = with_hidden(sketch.term(:number), sketch, sitter).plus(huge())
  right = answer.work(sketch.displayed).units()
  long = sitter.work(answer)?.units() else right
  slips = sitter.slips(mistake).map(slip => slip.units())

  // The wrong choice is moved to make a tie for the long way's answer or for a slip, or nearly one.
  ties = [long.mul_int(2).sub(right)] + slips.map(slip => right.sub(slip.sub(slips[0]).mul_int(2)))
  var matters = false
  for wrong in Set.of(ties.flat_map(tie => [-1, 0, 1].map(nudge => tie.add_int(nudge)))) {
    shift = wrong.sub(slips[0])
    moved = mistake.plus(Fixed { units: shift, places: 2 })
    is_fair = is_nearer(long, right, than: wrong)
      and slips.all(slip => is_nearer(slip.add(shift), wrong, than: right))
    ending = "answer: {answer.formula()} to 2 places\nmistake: slip = {moved.formula()}\n"

    // Choices have to pass all that a typed answer does.
    is_usable = sketch.question(ending) succeeds
    is_kept = sketch.question(ending + "style: choice") succeeds
    expect is_kept == (is_usable and is_fair)
    if is_usable and not is_fair { matters = true }
  }

  matters
}

// The same, where the drawn mistake is spare. Returns whether it rejected a version by its
// nearness.
fn check_spare(seed: u64) -> Bool {
  var sketch = Sketch(seed)
  answer = sketch.term(:number).plus(huge())
  sitter = student(sketch, "answer: {answer.formula()} to 2 places") else return false
  spare = with_hidden(sketch.term(:number), sketch, sitter).plus(huge())
  right = answer.work(sketch.displayed).units()
  long = sitter.work(answer)?.units() else right
  slips = sitter.slips(spare).map(slip => slip.units())

  // The one wrong choice is put where a slip is halfway between it and the right one, or nearly.
  var matters = false
  ties = slips.map(slip => slip.mul_int(2).sub(right))
  for wrong in Set.of(ties.flat_map(tie => [-1, 0, 1].map(nudge => tie.add_int(nudge)))) {
    is_fair =
      is_nearer(long, right, than: wrong) and slips.all(slip => is_nearer(slip, wrong, than: right))
    ending = """
      answer: {answer.formula()} to 2 places
      mistake: taken = {Fixed { units: wrong, places: 2 }}
      mistake: spare = {spare.formula()}

      """
    is_usable = sketch.question(ending) succeeds
    is_kept = sketch.question(ending + "style: choice\nchoices: 2") succeeds
    expect is_kept == (is_usable and is_fair)
    if is_usable and not is_fair { matters = true }
  }

  matters
}

fn is_nearer(x: Integer, choice: Integer, than: Integer) -> Bool {
  x.sub(choice).abs().compare(x.sub(than).abs()) < 0
}

// Returns whether a version was rejected for a number that its right choice quotes.
fn check_quoted(seed: u64) -> Bool {
  var sketch = Sketch(seed), answers: List<Term> = [sketch.term(:words)]
  for i, entry in sketch.entries {
    if entry.can_be_shown and entry.term is not none { answers.push(:quote("Just", [i])) }
  }

  var matters = false
  for answer in answers {
    ending = "answer: {answer.formula()}\nmistake: slip = \"Other\""
    sitter = student(sketch, ending) else continue
    is_too_far =
      sketch.question(ending) fails Rejection { reason, .. } and reason.contains("too far")
    expect is_too_far == sitter.ends_far_from(answer)
    if is_too_far { matters = true }
  }

  matters
}

// Returns whether the long way rejected a version.
fn check_words(seed: u64) -> Bool {
  var sketch = Sketch(seed)
  answer = sketch.term(:words)
  mistake = sketch.term(:words)
  sitter = student(sketch, "answer: {answer.formula()}\nmistake: slip = {mistake.formula()}")
    else return false

  // Besides the drawn mistake, try the very words that the student ends with, in either role.
  var pairs: List<(Term, Term)> = [(answer, mistake), (answer, :quote("Other", []))]
  if sitter.work(answer, :rounded_afresh) is some(reached) {
    trap = Term.quote(reached.text, [])
    pairs.append([(answer, trap), (trap, answer)])
  }

  // And try an answer that's just what the mistake leads to.
  for slip in sitter.slips(mistake, :rounded_afresh)[1..] {
    pairs.push_unique((:quote(slip.text, []), mistake))
  }

  pairs.map(((right, wrong)) => check_choices(sketch, right, wrong)).has(true)
}

fn check_choices(sketch: Sketch, answer: Term, mistake: Term) -> Bool {
  ending = "answer: {answer.formula()}\nmistake: slip = {mistake.formula()}"
  sitter = student(sketch, ending) else return false
  (right, wrong) = (answer.work(sketch.displayed).text, mistake.work(sketch.displayed).text)

  is_fair = right != wrong and not sitter.ends_far_from(answer) and Digits.all.all(digits => {
    reached = sitter.work(answer, digits)?.text else right
    slip = sitter.work(mistake, digits)?.text
    reached != wrong
      and (reached == right or digits is :rounded_afresh)
      and sitter.slips(mistake, digits).all(each => each.text != right)
      and slip != reached
  })

  // Being spare makes a mistake no more or less fair.
  as_spare = ending.replace("mistake:", "choices: 2\nmistake: taken = \"Unlike any\"\nmistake:")
  expect (sketch.question(as_spare) succeeds) == is_fair

  question = sketch.question(ending) catch Rejection(_) {
    expect not is_fair
    return right != wrong
  }

  :choice(choices) = question.response else panic("it's in words")
  marked = choices.items.map(choice => (choice.mistake is none, choice.text))
  expect is_fair and marked.sorted() == [(false, wrong), (true, right)]
  false
}

test "a number is reworked just as a student would rework it" (seed: u64) {
  _ = check_numbers(seed)
}

test "a version is rejected just if a mistake earns marks, whatever roundings it drops" (
  seed: u64,
) {
  _ = check_mistake(seed)
}

test "numeric choices are kept just if only correct work is nearest to the right one" (seed: u64) {
  _ = check_nearest(seed)
}

test "that goes for a mistake that isn't offered too" (seed: u64) { _ = check_spare(seed) }

test "words are kept just if they're fair to a student who goes the long way" (seed: u64) {
  _ = check_words(seed)
}

test "a number among words may move as far as a numeric answer, and no further" (seed: u64) {
  _ = check_quoted(seed)
}

test "the long way matters in plenty of the drawn questions" {
  set_time_limit(120s)
  expect List.filled_by(5000, seed => u64(seed)).count(seed => check_numbers(seed)) > 400
}

test "that goes for questions in words too" {
  set_time_limit(240s)
  expect List.filled_by(5000, seed => u64(seed)).count(seed => check_words(seed)) > 20
}

test "and for the numbers that they quote" {
  set_time_limit(120s)
  expect List.filled_by(3000, seed => u64(seed)).count(seed => check_quoted(seed)) > 20
}

test "so do roundings that a question doesn't show" {
  set_time_limit(120s)
  expect List.filled_by(5000, seed => u64(seed)).count(seed => check_mistake(seed)) > 20
}

test "so does which choice is nearest" {
  set_time_limit(120s)
  expect List.filled_by(500, seed => u64(seed)).count(seed => check_nearest(seed)) > 50
}

test "and which is nearest to a spare mistake" {
  set_time_limit(120s)
  expect List.filled_by(300, seed => u64(seed)).count(seed => check_spare(seed)) > 50
}

// Returns whether the long way changed a data set that's shown under another name.
fn check_data_sets(seed: u64) -> Bool {
  sketch = Sketch(seed)
  var differs = false
  for i, entry in sketch.entries {
    if entry.sort is not :data_set { continue }

    answer = Term.apply(:second, :name(i), :constant(fixed("1"))).plus(huge())
    ending = "answer: {answer.formula()} to 2 places"
    sitter = student(sketch, ending) else continue
    :number(key) = sketch.question(ending).response else panic("it's numeric")
    displayed = answer.work(sketch.displayed).numbers[0]
    long = sitter.work(answer).map(result => result.numbers[0]) else displayed
    expect key.answer.displayed == displayed
    expect (key.answer.long_way else Frozen.of(displayed)) == Frozen.of(long)
    if long != displayed and sitter.picked_by(i) is not none { differs = true }
  }

  differs
}

test "each data set is reworked just as a student would rework it, whatever name shows it" {
  set_time_limit(120s)
  expect List.filled_by(2000, seed => u64(seed)).count(seed => check_data_sets(seed)) > 10
}
