import random { Rng }
import server/scenarios
import ./bank_errors { BankError }
import ./helpers { count_seeds, key_of, template }
import ./main { check_gift, check_refused }
import ./sketches { Sketch, Sort, Term, tag }
import ./versions

const start = `
  draw: a from 1 to 9
  draw: b from 1 to 9
  let: ratio = a / b
  let: rounded = ratio to 1 place

  `

fn problem(ask: Str, answer: Str) -> Text {
  _ = template("{start}ask: {ask}\nanswer: {answer}") catch e { return e.message }
  "none"
}

test "an answer may use working that follows from what's shown" {
  expect problem(`{a} over {b}?`, "ratio * 2 to 1 place") == "none"
  expect problem(`Twice {rounded}?`, "rounded * 2 to 1 place") == "none"
}

test "an answer can't use the digits behind a rounded number" {
  expect problem(`Twice {rounded}?`, "ratio * 2 to 1 place")
    == "the answer depends on 'b', which the question doesn't show"
}

test "an answer can't use a hidden draw, even in one branch" {
  expect problem(`{a}?`, "if(a > 5, 1, b) to 0 places")
    == "the answer depends on 'b', which the question doesn't show"
}

test "a rounding has to be seen, in the question or in a choice" {
  expect problem(`{a} over {b}?`, "rounded * 2 to 1 place")
    == "the answer depends on 'rounded', which is rounded but isn't shown"
  expect problem(`{a} over {b}?`, `"about {rounded}"` + "\nmistake: vague = \"a lot\"") == "none"
}

test "an answer can't use a rounded data set that isn't shown" with scenarios {
  text = `
    template: hidden
    draw: xs 3 values from 1 to 9
    let: thirds = xs / 3 to 1 place
    ask: What is the sum of a third of each of {xs}?
    answer: sum(thirds) to 1 place
    `
  check_refused(text, "line 5: the answer depends on 'thirds', which is rounded but isn't shown")
}

test "a rounding isn't seen in words that are only compared" {
  // With a = 1 and b = 3, this would mark "Yes" as right for "Is 1 over 3 equal to 0.3?"
  words = each(`"{rounded}"`, "quoted")
  answer = each(`"Yes", "No")` + "\nmistake: other = \"Maybe\"", "1, 0) to 0 places")
  body = `let: quoted = "{rounded}"` + "\n" + `ask: Is {a} over {b} equal to 0.3?`
  expect template("{start}{body}\nanswer: if({words} = \"0.3\", {answer}") fails BankError {
    line: 8,
    message: "the answer depends on 'rounded', which is rounded but isn't shown",
  }
}

test "a question can't show its answer" {
  expect problem("Why?", "1 to 0 places\n" + `given: It's {answer}.`)
    == "the question shows its own answer"
  expect template("answer: 1 to 0 places\n" + `ask: Is it {answer}?`) fails BankError {
    line: 2,
    message: "the question shows its own answer",
  }
}

const marks = `
  draw: mu from 60 to 60
  draw: x from 70 to 70
  draw: y from 50 to 50
  given: The mean is {mu}.
  part: third
    given: Ann scored {x}.
    ask: What is a third of her lead?
    answer: (x - mu) / 3 to 1 place
  part: gap
    ask: How far below the mean is {y}?
    answer: mu - y to 0 places
    restate: A mark of {y} is {gap} below it.
  part: last
    ask: Now what?

  `

// The last part's prompt, between the stem and its own question, and its answer.
fn recap(formula: Str, body: Str = marks) -> Text {
  version = versions.Version(template("{body}answer: {formula} to 1 place"), [0, 0, 0], 0)
  question = version.questions[2]
  key = key_of(question)
  lines = question.prompt.lines()
  expect lines[0] == "The mean is 60." and lines[lines.size - 2] == "Now what?"
  "{lines[1..lines.size - 2].join(" ")} = {key.answer.displayed.round(1)}"
}

test "a part restates only what it needs" {
  expect recap("mu") == " = 60.0"
  expect recap("x") == "Ann scored 70. = 70.0"
  expect recap("gap") == "A mark of 50 is 10 below it. = 10.0"
  expect recap("y + x") == "Ann scored 70. A mark of 50 is 10 below it. = 120.0"
}

test "an earlier answer is restated, and used as it's displayed" {
  restated = "Ann scored 70. Earlier question: What is a third of her lead? Answer: 3.3"
  expect recap("3 * third") == "{restated} = 9.9"
  expect recap(each("x + third", "third + x")) == "{restated} = 73.3"
  expect recap("working", "{marks}let: working = 3 * third\n") == "{restated} = 9.9"
}

test "an earlier question that's repeated for its values has no answer" with scenarios {
  text = `
    template: margin
    versions: 1
    draw: sigma from 2
    draw: n from 67
    part: se
      ask: With SD {sigma} and a sample of {n}, what is the standard error?
      answer: sigma / sqrt(n) to 2 places
    part: margin
      ask: What is the margin of error, at z = 1.96?
      answer: 1.96 * sigma / sqrt(n) to 2 places
      tolerance: 1%
      mistake: used 2 = 2 * sigma / sqrt(n)
    `
  check_gift(text, 0, `
    // Made by quizpool with seed 1.

    $CATEGORY: margin/1

    ::margin/1/1::[plain]With SD 2 and a sample of 67, what is the standard error?\nRound your answer to 2 decimal places. {#0.2400..0.2444}

    ::margin/1/2::[plain]Earlier question\: With SD 2 and a sample of 67, what is the standard error?\nWhat is the margin of error, at z \= 1.96?\nRound your answer to 2 decimal places. {#0.4741..0.4837}

    `)
}

test "needed answers are restated first, and a 'restate:' line is used whole" with scenarios {
  text = `
    template: leak
    versions: 1
    draw: n from 40
    part: mean
      ask: In {n} coin tosses, what is the mean count of heads?
      answer: n / 2 to 1 place
    part: s
      ask: In {n} coin tosses, what is the SD of the count of heads?
      answer: sqrt(n) / 2 to 2 places
    part: share
      ask: What is the SD of the share of heads?
      answer: s / n to 3 places

    template: told
    versions: 1
    draw: n from 36
    part: mean
      ask: In {n} coin tosses, what is the mean count of heads?
      answer: n / 2 to 0 places
      restate: In {n} coin tosses, the mean count of heads is {mean}.
    part: s
      ask: What is the SD of that count?
      answer: sqrt(n) / 2 to 1 place
    `
  check_gift(text.replace("s / n", each("s / n", "1 / n * s")), 0, `
    // Made by quizpool with seed 1.

    $CATEGORY: leak/1

    ::leak/1/1::[plain]In 40 coin tosses, what is the mean count of heads?\nRound your answer to 1 decimal place. {#20.000..20.000}

    ::leak/1/2::[plain]In 40 coin tosses, what is the SD of the count of heads?\nRound your answer to 2 decimal places. {#3.1600..3.1623}

    ::leak/1/3::[plain]Earlier question\: In 40 coin tosses, what is the SD of the count of heads? Answer\: 3.16\nWhat is the SD of the share of heads?\nRound your answer to 3 decimal places. {#0.07900..0.07910}

    $CATEGORY: told/1

    ::told/1/1::[plain]In 36 coin tosses, what is the mean count of heads?\nGive your answer as a whole number. {#18.00..18.00}

    ::told/1/2::[plain]In 36 coin tosses, the mean count of heads is 18.\nWhat is the SD of that count?\nRound your answer to 1 decimal place. {#3.000..3.000}

    `)
}

test "a value that no earlier sentence shows can't be restated" {
  expect recap("y", marks.replace(`A mark of {y}`, "That")) fails BankError {
    line: 16,
    message: "the answer depends on 'y', which the question doesn't show",
  }
}

// Whether a student who has these values can work out the term. A rounding that they don't have is
// fair only if they get to see it in a choice.
fn can_work_out(sketch: Sketch, has: Set<Int>, term: Term, is_in_choice: Bool) -> Bool {
  match term {
    :constant(_) => true
    :quote(_, quoted) => quoted.all(i => can_work_out(sketch, has, :name(i), is_in_choice))
    :apply(_, a, b) => [a, b].all(operand => can_work_out(sketch, has, operand, false))
    :branch(condition, a, b) => can_work_out(sketch, has, condition, false)
      and [a, b].all(result => can_work_out(sketch, has, result, is_in_choice))
    :name(i) => {
      entry = sketch.entries[i]
      is_exact = entry.places is none
      has.has(i)
        or (entry.term is some(definition)
          and (is_exact or is_in_choice)
          and can_work_out(sketch, has, definition, is_in_choice and is_exact))
    }
  }
}

// Returns whether the bank was accepted.
fn check_prompt(seed: u64, sort: Sort) -> Bool {
  var sketch = Sketch(seed)
  answer = sketch.term(sort)
  is_fair = can_work_out(sketch, sketch.on_offer, answer, sort is :words)
  rest = if sort is :words { "\nmistake: other = \"Other\"" } else { " to 2 places" }
  ending = "answer: {answer.formula()}{rest}"
  prompt = sketch.prompt(ending) catch BankError(e) {
    expect not is_fair and e.message.starts_with("the answer depends on")
    return false
  }

  var shown = Set<Int>()
  for i, value in sketch.displayed {
    expect prompt.count("<v{i}:") == prompt.count(tag(i, value.text))
    if prompt.contains("<v{i}:") { shown.add(i) }
  }

  expect can_work_out(sketch, shown, answer, sort is :words)
  true
}

test "a question shows all that its answer needs, or else its bank is refused" (seed: u64) {
  _ = check_prompt(seed, each(Sort.number, Sort.words))
}

test "the drawn banks include plenty that are accepted, and plenty that are refused" {
  sort = each(Sort.number, Sort.words)
  expect 1000 < count_seeds(5000, seed => check_prompt(seed, sort)) < 4500
}

// The names that each line of an earlier part shows. Part i is named p{i}, and its lines start with
// G{i}, Q{i} and R{i}.
data Earlier { given: List<Text>, ask: List<Text>, restate: List<Text>? }

fn tagged(names: [Text]) -> Text { names.map(name => "<{name} \{{name}\}>").join("") }

fn Earlier.lines(self, i: Int) -> Text {
  restate = if @restate is some(names) { "restate: R{i}{tagged(names)} whole.\n" } else { "" }
  "part: p{i}\ngiven: G{i}{tagged(@given)}\nask: Q{i}{tagged(@ask)}?\nanswer: 1 to 0 places\n{restate}"
}

fn some_of(edit rng: Rng, names: [Text], tenths: Int) -> List<Text> {
  var picked = List<Text>()
  for name in names {
    if rng.below(10) < tenths { picked.push(name) }
  }

  rng.shuffle(edit picked)
  picked
}

// A linked set whose last answer is the sum of `needs`, some of which it reads by a hidden step.
data Linked { parts: List<Earlier>, own: List<Text>, needs: List<Text>, in_step: Int }

fn Linked.new(seed: u64) -> Linked {
  var rng = random.new(seed), names: List<Text> = ["a", "b", "c"], parts = List<Earlier>()
  for i in 0..3 {
    given = some_of(edit rng, names, 1)
    ask = some_of(edit rng, names, 5)
    told = some_of(edit rng, names, 3) + ["p{i}"]
    parts.push(Earlier { given, ask, restate: if rng.below(3) == 0 { told } else { none } })
    names.push("p{i}")
  }

  own = some_of(edit rng, names, 1)
  needs = some_of(edit rng, names, 4)
  Linked { parts, own, in_step: rng.below(needs.size + 1), needs }
}

fn Linked.last_prompt(self) -> Text {
  var text = "draw: a from 1\ndraw: b from 1\ndraw: c from 1\n"
  for i, part in @parts { text.add(part.lines(i)) }
  text.add("""
    part: last
    let: step = 0{@needs[..@in_step].map(name => " + {name}").join("")}
    ask: Last{tagged(@own)}?
    answer: step{@needs[@in_step..].map(name => " + {name}").join("")} to 0 places
    """)
  versions.Version(template(text), [0, 0, 0], 0).questions[3].prompt
}

fn is_answer(name: Str) -> Bool { name.starts_with("p") }

fn shows(text: Str, name: Str) -> Bool { text.contains("<{name} 1>") }

// Returns whether an earlier question was repeated just for its values.
fn check_recaps(seed: u64) -> Bool {
  linked = Linked(seed)
  missing = linked.needs.filter(name => not linked.own.has(name))
  prompt = linked.last_prompt() catch BankError(_) {
    expect missing.any(name => {
      not is_answer(name) and not linked.parts.any(part => {
        part.given.has(name) or (part.restate else part.ask).has(name)
      })
    })

    return false
  }

  // What's repeated of each part, with any answer tagged like the other values.
  recaps = List.filled_by(3, i => {
    lines = prompt.lines().filter(line => ["G", "Q", "R"].any(kind => line.contains("{kind}{i}")))
    lines.join("\n").replace("Answer: 1", "Answer: <p{i} 1>")
  })

  expect missing.all(name => recaps.any(recap => shows(recap, name)))

  for i, recap in recaps {
    if recap.contains("R{i}") { expect recap.ends_with(" whole.") }
    if recap.contains("Q{i}") and not missing.has("p{i}") { expect recap.ends_with("?") }

    // A part that shows no needed answer has a value that the restated answers leave out.
    if not recap.is_empty() and not missing.any(name => is_answer(name) and shows(recap, name)) {
      expect missing.any(name => {
        shows(recap, name)
          and not recaps.any(other => other.contains("Answer:") and shows(other, name))
      })
    }
  }

  recaps.any(recap => recap.ends_with("?"))
}

test "a part restates the answers that it needs, and then only what's still missing" (seed: u64) {
  _ = check_recaps(seed)
}

test "plenty of the drawn sets repeat a question just for its values" {
  expect count_seeds(2000, seed => check_recaps(seed)) > 200
}
