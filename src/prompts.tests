import ./bank
import ./helpers { template }
import ./sketches { Sketch, Sort, Term, tag }
import ./versions

const start = `
  draw: a from 1 to 9
  draw: b from 1 to 9
  let: ratio = a / b
  let: rounded = ratio to 1 place

  `

fn problem(ask: Str, answer: Str) -> Text {
  _ = template("{start}ask: {ask}\nanswer: {answer}") catch e { return e.message }
  "none"
}

test "an answer may use working that follows from what's shown" {
  expect problem(`{a} over {b}?`, "ratio * 2 to 1 place") == "none"
  expect problem(`Twice {rounded}?`, "rounded * 2 to 1 place") == "none"
}

test "an answer can't use the digits behind a rounded number" {
  expect problem(`Twice {rounded}?`, "ratio * 2 to 1 place")
    == "the answer depends on 'b', which the question doesn't show"
}

test "an answer can't use a hidden draw, even in one branch" {
  expect problem(`{a}?`, "if(a > 5, 1, b) to 0 places")
    == "the answer depends on 'b', which the question doesn't show"
}

test "a rounding has to be seen, in the question or in a choice" {
  expect problem(`{a} over {b}?`, "rounded * 2 to 1 place")
    == "the answer depends on 'rounded', which is rounded but isn't shown"
  expect problem(`{a} over {b}?`, `"about {rounded}"` + "\nmistake: vague = \"a lot\"") == "none"
}

test "a rounding isn't seen in words that are only compared" {
  // With a = 1 and b = 3, this would mark "Yes" as right for "Is 1 over 3 equal to 0.3?"
  words = each(`"{rounded}"`, "quoted")
  answer = each(`"Yes", "No")` + "\nmistake: other = \"Maybe\"", "1, 0) to 0 places")
  body = `let: quoted = "{rounded}"` + "\n" + `ask: Is {a} over {b} equal to 0.3?`
  expect template("{start}{body}\nanswer: if({words} = \"0.3\", {answer}") fails bank.BankError {
    line: 8,
    message: "the answer depends on 'rounded', which is rounded but isn't shown",
  }
}

test "a question can't show its answer" {
  expect problem("Why?", "1 to 0 places\n" + `given: It's {answer}.`)
    == "the question shows its own answer"
  expect template("answer: 1 to 0 places\n" + `ask: Is it {answer}?`) fails bank.BankError {
    line: 2,
    message: "the question shows its own answer",
  }
}

const marks = `
  draw: mu from 60 to 60
  draw: x from 70 to 70
  draw: y from 50 to 50
  given: The mean is {mu}.
  part: third
    given: Ann scored {x}.
    ask: What is a third of her lead?
    answer: (x - mu) / 3 to 1 place
  part: gap
    ask: How far below the mean is {y}?
    answer: mu - y to 0 places
    restate: A mark of {y} is {gap} below it.
  part: last
    ask: Now what?

  `

// The last part's prompt, between the stem and its own question, and its answer.
fn recap(formula: Str, body: Str = marks) -> Text {
  version = versions.Version(template("{body}answer: {formula} to 1 place"), [0, 0, 0], 0)
  question = version.questions[2]
  :number(key) = question.response else panic("it's numeric")
  lines = question.prompt.lines()
  expect lines[0] == "The mean is 60." and lines[lines.size - 2] == "Now what?"
  "{lines[1..lines.size - 2].join(" ")} = {key.answer.displayed.round(1)}"
}

test "a part restates only what it needs" {
  expect recap("mu") == " = 60.0"
  expect recap("x") == "Ann scored 70. = 70.0"
  expect recap("gap") == "A mark of 50 is 10 below it. = 10.0"
  expect recap("y + x") == "Ann scored 70. A mark of 50 is 10 below it. = 120.0"
}

test "an earlier answer is restated, and used as it's displayed" {
  restated = "Ann scored 70. Earlier question: What is a third of her lead? Answer: 3.3"
  expect recap("3 * third") == "{restated} = 9.9"
  expect recap(each("x + third", "third + x")) == "{restated} = 73.3"
  expect recap("working", "{marks}let: working = 3 * third\n") == "{restated} = 9.9"
}

test "a value that no earlier sentence shows can't be restated" {
  expect recap("y", marks.replace(`A mark of {y}`, "That")) fails bank.BankError {
    line: 16,
    message: "the answer depends on 'y', which the question doesn't show",
  }
}

// Whether a student who has these values can work out the term. A rounding that they don't have is
// fair only if they get to see it in a choice.
fn can_work_out(sketch: Sketch, has: Set<Int>, term: Term, is_in_choice: Bool) -> Bool {
  match term {
    :constant(_) => true
    :quote(_, quoted) => quoted.all(i => can_work_out(sketch, has, :name(i), is_in_choice))
    :apply(_, a, b) => [a, b].all(operand => can_work_out(sketch, has, operand, false))
    :branch(condition, a, b) => can_work_out(sketch, has, condition, false)
      and [a, b].all(result => can_work_out(sketch, has, result, is_in_choice))
    :name(i) => {
      entry = sketch.entries[i]
      is_exact = entry.places is none
      has.has(i)
        or (entry.term is some(definition)
          and (is_exact or is_in_choice)
          and can_work_out(sketch, has, definition, is_in_choice and is_exact))
    }
  }
}

// Returns whether the bank was accepted.
fn check_prompt(seed: u64, sort: Sort) -> Bool {
  var sketch = Sketch(seed)
  answer = sketch.term(sort)
  is_fair = can_work_out(sketch, sketch.on_offer, answer, sort is :words)
  rest = if sort is :words { "\nmistake: other = \"Other\"" } else { " to 2 places" }
  ending = "answer: {answer.formula()}{rest}"
  prompt = sketch.prompt(ending) catch bank.BankError(e) {
    expect not is_fair and e.message.starts_with("the answer depends on")
    return false
  }

  var shown = Set<Int>()
  for i, value in sketch.displayed {
    expect prompt.count("<v{i}:") == prompt.count(tag(i, value.text))
    if prompt.contains("<v{i}:") { shown.add(i) }
  }

  expect can_work_out(sketch, shown, answer, sort is :words)
  true
}

test "a question shows all that its answer needs, or else its bank is refused" (seed: u64) {
  _ = check_prompt(seed, each(Sort.number, Sort.words))
}

test "the drawn banks include plenty that are accepted, and plenty that are refused" {
  sort = each(Sort.number, Sort.words)
  expect 1000
    < List.filled_by(5000, seed => check_prompt(u64(seed), sort)).count(is_ok => is_ok)
    < 4500
}
