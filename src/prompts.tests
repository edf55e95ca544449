import ./bank
import ./helpers { template }
import ./versions

const start = `
  draw: a from 1 to 9
  draw: b from 1 to 9
  let: ratio = a / b
  let: rounded = ratio to 1 place

  `

fn problem(ask: Str, answer: Str) -> Text {
  _ = template("{start}ask: {ask}\nanswer: {answer}") catch e { return e.message }
  "none"
}

test "an answer may use working that follows from what's shown" {
  expect problem(`{a} over {b}?`, "ratio * 2 to 1 place") == "none"
  expect problem(`Twice {rounded}?`, "rounded * 2 to 1 place") == "none"
}

test "an answer can't use the digits behind a rounded number" {
  expect problem(`Twice {rounded}?`, "ratio * 2 to 1 place")
    == "the answer depends on 'b', which the question doesn't show"
}

test "an answer can't use a hidden draw, even in one branch" {
  expect problem(`{a}?`, "if(a > 5, 1, b) to 0 places")
    == "the answer depends on 'b', which the question doesn't show"
}

test "a rounding has to be seen, in the question or in a choice" {
  expect problem(`{a} over {b}?`, "rounded * 2 to 1 place")
    == "the answer depends on 'rounded', which is rounded but isn't shown"
  expect problem(`{a} over {b}?`, `"about {rounded}"` + "\nmistake: vague = \"a lot\"") == "none"
}

test "a question can't show its answer" {
  expect problem("Why?", "1 to 0 places\n" + `given: It's {answer}.`)
    == "the question shows its own answer"
}

const marks = `
  draw: mu from 60 to 60
  draw: x from 70 to 70
  draw: y from 50 to 50
  given: The mean is {mu}.
  part: third
    given: Ann scored {x}.
    ask: What is a third of her lead?
    answer: (x - mu) / 3 to 1 place
  part: gap
    ask: How far below the mean is {y}?
    answer: mu - y to 0 places
    restate: A mark of {y} is {gap} below it.
  part: last
    ask: Now what?

  `

// The last part's prompt, between the stem and its own question, and its answer.
fn recap(formula: Str, body: Str = marks) -> Text {
  version = versions.Version(template("{body}answer: {formula} to 1 place"), [0, 0, 0], 0)
  question = version.questions[2]
  :number(key) = question.response else panic("it's numeric")
  lines = question.prompt.lines()
  expect lines[0] == "The mean is 60." and lines[lines.size - 2] == "Now what?"
  "{lines[1..lines.size - 2].join(" ")} = {key.answer.displayed.round(1)}"
}

test "a part restates only what it needs" {
  expect recap("mu") == " = 60.0"
  expect recap("x") == "Ann scored 70. = 70.0"
  expect recap("gap") == "A mark of 50 is 10 below it. = 10.0"
  expect recap("y + x") == "Ann scored 70. A mark of 50 is 10 below it. = 120.0"
}

test "an earlier answer is restated, and used as it's displayed" {
  restated = "Ann scored 70. Earlier question: What is a third of her lead? Answer: 3.3"
  expect recap("3 * third") == "{restated} = 9.9"
  expect recap(each("x + third", "third + x")) == "{restated} = 73.3"
  expect recap("working", "{marks}let: working = 3 * third\n") == "{restated} = 9.9"
}

test "a value that no earlier sentence shows can't be restated" {
  expect recap("y", marks.replace(`A mark of {y}`, "That")) fails bank.BankError {
    line: 16,
    message: "the answer depends on 'y', which the question doesn't show",
  }
}
