import ./helpers { template }

const start = `
  draw: a from 1 to 9
  draw: b from 1 to 9
  let: ratio = a / b
  let: rounded = ratio to 1 place

  `

fn problem(ask: Str, answer: Str) -> Text {
  _ = template("{start}ask: {ask}\nanswer: {answer}") catch e { return e.message }
  "none"
}

test "an answer may use working that follows from what's shown" {
  expect problem(`{a} over {b}?`, "ratio * 2 to 1 place") == "none"
  expect problem(`Twice {rounded}?`, "rounded * 2 to 1 place") == "none"
}

test "an answer can't use the digits behind a rounded number" {
  expect problem(`Twice {rounded}?`, "ratio * 2 to 1 place")
    == "the answer depends on 'b', which the question doesn't show"
}

test "an answer can't use a hidden draw, even in one branch" {
  expect problem(`{a}?`, "if(a > 5, 1, b) to 0 places")
    == "the answer depends on 'b', which the question doesn't show"
}

test "a rounding has to be seen, in the question or in a choice" {
  expect problem(`{a} over {b}?`, "rounded * 2 to 1 place")
    == "the answer depends on 'rounded', which is rounded but isn't shown"
  expect problem(`{a} over {b}?`, `"about {rounded}"` + "\nmistake: vague = \"a lot\"") == "none"
}

test "a question can't show its answer" {
  expect problem("Why?", "1 to 0 places\n" + `given: It's {answer}.`)
    == "the question shows its own answer"
}
