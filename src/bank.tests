import server/scenarios
import ./helpers { fixed, template }
import ./main { check_gift, check_refused }
import ./versions

const doubling = `
  # The blank line at the end lets a test add line 6.
  template: doubling
  draw: x from 1 to 9
  ask: What is twice {x}?
  answer: 2 * x to 0 places

  `

fn problem(text: Str) -> Text {
  _ = parse_bank(text) catch e { return "{e.line}: {e.message}" }
  "none"
}

test "a bank is read" {
  second = doubling.replace("doubling", "with more").replace("\n", "\r\n  ")
  extras = "# a comment\nversions: 3\ntolerance: 2.5%\nstyle: choice\nmistake: squared = x^2"
  [plain, full] = parse_bank("\u{feff}{doubling}{second}{extras}") else panic("there are two")
  expect plain.versions == 10 and plain.option_counts() == [9]
  expect plain.parts[0].tolerance == fixed("0") and not plain.parts[0].has_choices
  expect full.name == "with more" and full.versions == 3
  expect full.parts[0].tolerance == fixed("2.5") and full.parts[0].has_choices
  expect full.parts[0].mistakes.map(mistake => mistake.label) == ["squared"]
}

test "a slip in a line is reported with its number" {
  expect problem("{doubling}tolerence: 1%").starts_with("6: a line has to start with one of")
  expect problem("{doubling}given:") == "6: nothing follows 'given:'"
  expect problem("{doubling}given: a\rb") == "6: the line has a control character"
  expect problem("{doubling}tolerance: 2") == "6: expected '%' at the end"
  expect problem("{doubling}tolerance: -2%") == "6: a tolerance can't be negative"
  expect problem("{doubling}versions: 0") == "6: ask for at least 1"
  expect problem("{doubling}ask: Again?") == "6: there's already a line for 'ask:'"
  expect problem("{doubling}let: x = 1") == "6: 'x' is already defined"
  expect problem("{doubling}let: y = 2 x") == "6: expected the end of the line at 'x'"
  expect problem("{doubling}let: y = x > 1 to 1 place")
    == "6: expected a number, but found a comparison"
  expect problem("{doubling}require: x") == "6: expected a comparison, but found a number"
  expect problem("{doubling}mistake: x + 2") == "6: write 'mistake: LABEL = FORMULA'"
  expect problem("{doubling}mistake: a = \"b\"") == "6: expected a number, but found words"
  expect problem(doubling.replace(" to 0 places", "")).starts_with("5: an answer is words, or")
}

test "a line can't go on past its end" with scenarios {
  text = `
    template: twice
    versions: 1
    draw: x from 3
    ask: What is twice {x}?
    answer: 2 * x to 0 places
    tolerance: 2% or so
    `
  check_refused(text, "line 6: expected the end of the line at 'or so'")
}

test "a slip in a whole template is reported at its heading" {
  expect problem("# nothing") == "1: the bank has no templates"
  expect problem("draw: x from 1 to 2") == "1: expected 'template:' first"
  expect problem("template: a/b").starts_with("1: a template's name can have")
  expect problem("template: a") == "1: this has no 'ask:' line"
  expect problem("template: a\nask: Why?") == "1: this has no 'answer:' line"
  expect problem("{doubling}style: choice") == "2: choices need at least one 'mistake:'"
  expect problem("{doubling}{doubling}") == "7: there's already a template named 'doubling'"
  expect problem(doubling + doubling.replace("doubling", "Doubling"))
    == "7: there's already a template named 'Doubling'"
  expect problem(doubling.replace("2 * x to 0 places", "\"a\"\nmistake: b = \"b\"\ntolerance: 1%"))
    == "2: an answer in words has no tolerance"
}

type Extra = condition | mistake | part(u8)

// The proofs start from a template, so they can't notice a line that never reaches it.
test "every condition is kept, and every mistake and tolerance stays with its part" (
  extras: List<Extra>,
) {
  var text = "template: t\ndraw: x from 1\n"
  var conditions = List<Int>(), parts = List<(Text, List<Int>)>()
  for extra in [Extra.condition, :part(0)] + extras {
    line = text.count("\n") + 1
    match extra {
      :condition => {
        text.add("require: x > 0\n")
        conditions.push(line)
      }
      :mistake => {
        text.add("mistake: slip = 2\n")
        parts[parts.size - 1].1.push(line)
      }
      :part(percent) => {
        text.add("part: p{line}\ntolerance: {percent}%\nask: Why?\nanswer: 1 to 0 places\n")
        parts.push(("{percent}", []))
      }
    }
  }

  parsed = parse_bank(text)[0]
  expect parsed.steps.filter(step => step.action is :condition(_)).map(step => step.line)
    == conditions
  expect parsed.parts.map(
    part => (part.tolerance.text(), part.mistakes.map(mistake => mistake.line))
  ) == parts
}

test "lines have to be in the right section" {
  in_parts = doubling.replace("ask:", "part: twice\nask:")
  expect problem(in_parts) == "none"
  expect problem("{doubling}part: more") == "4: 'ask:' belongs in a part"
  expect problem("{in_parts}versions: 2") == "7: 'versions:' belongs before the first part"
  expect problem("{in_parts}restate: It's big.") == `7: this has to show {twice}`
  expect problem("{in_parts}part: more") == "7: this has no 'ask:' line"
  expect problem(in_parts.replace("part: twice", "part: x")) == "6: 'x' is already defined"
}

test "a data set can't be an answer or a mistake" {
  data_set = each("[x]", "x * [1, 2]")
  expect problem(doubling.replace("2 * x", data_set)) == "5: expected a number, but found a list"
  expect problem(doubling.replace("2 * x to 0 places", data_set)).starts_with("5: an answer is")
  expect problem("{doubling}mistake: all = {data_set}") == "6: expected a number, but found a list"
}

test "drawn words that quote a value are refused" {
  claims = `draw: claim from "more than {x}", "less than {x}"`
  expect problem(doubling + claims)
    == `6: drawn words can't quote {x}, so put it in the question or in a 'let:'`
}

test "wherever a value is quoted, students see that value or else the bank is refused" {
  quote = each(`{x}`, `{ x }`, `{H, T} or {x}`, `{later}`)
  lines = each(
    "draw: w from \"a\"\ngiven: {quote}",
    "let: w = \"{quote}\"",
    "draw: w from \"{quote}\"",
    "draw: w from \"a\", \"b {quote}\"",
  )
  body = "draw: x from 7\n{lines}\ndraw: later from 7\nask: Is it \{w\}?\nanswer: 0 to 0 places"
  parsed = template(body) catch BankError(_) { return }
  last_picks = parsed.option_counts().map(count => count - 1)
  expect versions.Version(parsed, last_picks, 0).questions[0].prompt.contains("7")
}

test "drawn words may have braces that quote nothing" {
  expect problem(doubling + `draw: set from "{H, T}", "{H}", "{", "x}"`) == "none"
  expect problem(doubling + `draw: point from "{x, x}"`) == "none"
}

const two_slips = "mistake: squared = x^2\nmistake: halved = x / 2\n"

test "'choices:' can stand anywhere among its question's lines" {
  var lines = "{doubling}{two_slips}style: choice".lines().map(line => "{line}\n")
  at = each(2..=lines.size)
  lines.insert(at, "choices: 3\n")
  expect parse_bank(lines.join(""))[0].parts[0].choice_count
    == ChoiceCount { line: at + 1, total: 3 }
}

test "a count of choices is a whole number of at least 2" {
  start = "{doubling}{two_slips}style: choice\nchoices: "
  expect problem(start + "2") == "none"
  expect problem(start + each("0", "1")) == "9: ask for at least 2 choices"
  expect problem(start + each("2.5", "-2", "two", "x")).starts_with("9: expected a whole number")
  expect problem(start + each("", "2 3", "1 + 1", "9".repeat(30))).starts_with("9: ")
}

test "'choices:' is refused at its own line if its question can't have that many" {
  three = "{doubling}choices: 3\n{two_slips}"
  expect problem(three) == "6: 'choices:' needs an answer in words, or 'style: choice'"
  expect problem("{three}style: choice\nchoices: 3") == "10: there's already a line for 'choices:'"
  expect problem("{doubling}choices: 4\n{two_slips}style: choice")
    == "6: 4 choices need at least 3 mistakes"
  expect problem("{doubling}choices: 2\nstyle: choice") == "6: 2 choices need at least 1 mistake"
  expect problem(doubling.replace("2 * x to 0 places", "\"a\"\nchoices: 2"))
    == "6: 2 choices need at least 1 mistake"
  expect problem(doubling.replace("ask:", "choices: 2\npart: twice\nask:"))
    == "4: 'choices:' belongs in a part"
  expect problem("template: a\nchoices: 2\nask: Why?") == "1: this has no 'answer:' line"
}

test "a count of choices that can't be met is refused" with scenarios {
  (lines, message) = each(
    ("choices: 3", "line 5: 'choices:' needs an answer in words, or 'style: choice'"),
    ("choices: 4\nstyle: choice", "line 5: 4 choices need at least 3 mistakes"),
    ("style: choice\nchoices: 1", "line 6: ask for at least 2 choices"),
  )
  text = `
    template: square
    draw: s from 3 to 30
    ask: The standard deviation is {s}. What is the variance?
    answer: s^2 to 0 places
    LINES
    mistake: doubled it = 2 * s
    mistake: left it alone = s
    `
  check_refused(text.replace("LINES", lines), message)
}

const comma_advice = "write a number with no commas, as in 1000, and put a space after a comma"
  + " between numbers, as in max(3, 100)"

test "a thousands comma in a formula is refused" with scenarios {
  text = `
    template: cap
    versions: 3
    draw: loss from 1200 to 1900 step 100
    ask: A policy pays up to 1,000. What does it pay on a loss of {loss}?
    answer: FORMULA to 0 places
    `
  formula = each("min(loss, 1,000)", "sum([1,200, 1,500])", "max(3,100)")
  check_refused(text.replace("FORMULA", formula), "line 5: {comma_advice}")
}

type Thousands = Int where 1000 <= it <= 9_999_999

test "wherever a number is written with commas, its line is refused" (whole: Thousands) {
  written = each("", "-") + whole.with_commas() + each("", ".25")
  formula = each("N", "max(x, N)", "mean(N, x)", "sum([N])", "choose(N)", "min(2 * N / 3)", "x^N")
  line = each("let: y = F", "require: F > 0", "mistake: slip = F", "let: y = if(F > 0, 1, 2)")
  expect problem(doubling + line.replace("F", formula).replace("N", written))
    .starts_with("6: write a number with no commas")
}

test "a comma is refused just if it's directly between a number and exactly three digits" {
  (left, is_number) = each(
    ("3", true),
    ("1234", true),
    ("0.5", true),
    ("x^2", true),
    ("3 ", false),
    ("(3)", false),
    ("x1", false),
  )
  (right, has_three) = each(
    ("100", true),
    ("000", true),
    ("100.5", true),
    ("100*x", true),
    ("10", false),
    ("1000", false),
    ("1.25", false),
    (".125", false),
    ("-100", false),
    (" 100", false),
  )
  message = problem("{doubling}let: x1 = x\nlet: y = max({left},{right})")
  expect if is_number and has_three {
    message.starts_with("7: write a number")
  } else {
    message == "none"
  }
}

test "a comma that can't be a thousands comma needs no space" with scenarios {
  text = `
    template: commas
    versions: 1
    draw: loss from 1200
    draw: x1 from 7
    let: cap = "1,000"
    ask: With a cap of {cap}, a loss of {loss} and {x1} claims, what is the total?
    answer: min(loss, 1000) + choose(5,2) + max(2,1000) + max(3, 100) + min(x1,100) to 0 places
    `
  check_gift(text, 0, `
    // Made by quizpool with seed 1.

    $CATEGORY: commas

    ::commas/1/1::[plain]With a cap of 1,000, a loss of 1200 and 7 claims, what is the total?\nGive your answer as a whole number. {#2117.00..2117.00}

    `)
}

test "a thousands comma is fine in words and in a mistake's label" {
  line = each(`let: w = if(x > 1, "1,000", "2,000")`, "given: Of 1,000.", "mistake: per 1,000 = x")
  expect problem(doubling + line) == "none"
}
