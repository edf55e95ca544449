// Tries data sets through whole templates, as a teacher writes them.
import server/scenarios
import ./bank_errors { BankError }
import ./formulas { as_numbers }
import ./functions { Function }
import ./helpers { template }
import ./main { check_refused }
import ./rejections { Rejection }
import ./values { Value }
import ./versions { Version }

// xs is 3, 1, 2, ys is 10, 40, 20, and `longer` is 5, 6, 7, 8.
const start = `
  draw: xs 3 values from 3, 1, 2
  draw: ys 3 values from 10, 40, 20
  draw: longer 4 values from 5 to 8
  draw: n from 2
  let: uneven = if(n = 2, xs, longer)

  `

fn version(body: Str) -> Version {
  Version(template("{start}{body}\nanswer: 0 to 0 places"), [0, 1, 2, 0, 1, 2, 0, 1, 2, 3, 0], 0)
}

fn value(formula: Str) -> Value {
  version("let: it = {formula}\nask: Ready?").values.get("it") else panic("it's defined")
}

// The formula's values to 2 places, or why it's refused or has none.
fn outcome(formula: Str) -> Text {
  result = value(formula) catch problem {
    return match problem {
      BankError(error) => error.message
      Rejection(rejection) => rejection.reason
    }
  }

  if result is :words(_) | :truth(_) { return "it isn't numeric" }
  as_numbers(result).map(number => number.round(2).text().replace(".00", "")).join(" ")
}

test "first goes with first, and a single number with every value" {
  expect outcome("xs * ys") == "30 40 40"
  expect outcome("ys / xs - n") == "1.33 38 8"
  expect outcome("-xs^n + n^xs") == "-1 1 0"
  expect outcome("round(ys / 3, xs - 1)") == "3.33 13 6.70"
  expect outcome("binompdf(xs, 3, ys / 80)") == "0 0.38 0.14"
}

test "summaries pool their arguments, whatever their sizes" {
  expect outcome("sum(xs * ys)") == "110"
  expect outcome("count(-xs, longer, n)") == "8"
  expect outcome("median(2 * xs, longer)") == "6"
}

test "a data set has no value if any of its values has none" {
  expect outcome("count(ys / (xs - {each(1..=3)}))")
    == "the formula has no value, as it divides by zero"
}

test "a root's error is allowed for in a summary of a data set" {
  expect value("sum(xs / sqrt(8), -1.5 * xs / sqrt(18)) = 0") == :truth(true)
}

test "values aren't added up if their common denominator is too long, but can be put in order" {
  shares = "(1 / (10^4000 + xs))"
  added = each("sum({shares}, -{shares})", "sd({shares})", "slope(xs, {shares})")
  expect outcome(added) == "the formula has no value, as a number is too long to work with"
  expect outcome("[count({shares}), 10^4000 * median({shares})]") == "3 1"
  expect outcome("sum(xs / 10^9000) * 10^9000") == "6"
}

test "data sets that are worked together need equal sizes" {
  expect outcome(each("xs + longer", "choose(2 * ys, -longer)", "binompdf(xs, 9, longer)"))
    == "a list of 3 can't be paired with a list of 4"
  expect outcome("if(n = 2, xs, 2 * ys) + ys") == "13 41 22"
}

test "data sets of unequal sizes can't be worked together" with scenarios {
  text = `
    template: uneven
    draw: xs 5 values from 1 to 9
    draw: ys 4 values from 1 to 9
    let: both = mean(xs, ys)
    ask: What is the correlation for {xs} and {ys}?
    answer: corr(2 * xs, ys) to 2 places
    `
  check_refused(text, "line 6: a list of 5 can't be paired with a list of 4")
}

test "an if between different sizes is worked with single numbers, and never with a data set" {
  expect outcome("(uneven - mean(uneven))^2") == "1 1 0"

  derived = each("uneven", "abs(2 * uneven)", "if(n = 2, uneven, xs)", "if(n = 2, uneven, uneven)")
  other = each("xs", "longer", "uneven")
  expect outcome(each("{derived} + {other}", "{other} + {derived}"))
    == "an 'if' between lists of different sizes can't be paired with a list"
}

test "a data set can be written out, as one or more numbers" {
  expect outcome("[1 / 2, n, sum(xs) - 3] * ys") == "5 80 60"
  expect outcome("[n] + 1") == "3"
  expect outcome("[n] + xs") == "a list of 1 can't be paired with a list of 3"
  expect outcome("count([1, 1 / 0])") == "the formula has no value, as it divides by zero"
  expect outcome("[]") == "expected a number, a name or '(' at ']'"
  expect outcome("[1, 2") == "expected ',' or ']' at the end"
  expect outcome(each("[1, xs]", "[[1]]")) == "expected a number, but found a list"
  expect outcome("[".repeat(500)) == "the formula is nested too deeply"
}

test "sort makes a new data set, from least to greatest" {
  expect outcome("sort(xs) * 10 + xs") == "13 21 32"
  expect outcome("sort([0.5, -7, 1 / 3, 0.50, sqrt(n)])") == "-7 0.33 0.50 0.50 1.41"
  expect outcome("sort(uneven)") == "1 2 3"
  expect outcome("sort(uneven) + xs").starts_with("an 'if' between lists of different sizes")
  expect outcome(each("sort(n)", "sort(xs, ys)")) == "sort takes one list"
}

test "at counts from 1" {
  expect outcome("[at(ys, 1), at(ys, sqrt(n)^2), at(uneven, 3.0)]") == "10 40 2"
  expect outcome("at(xs, {each("0", "-1", "4", "1.5", "10^30")})")
    == "the formula has no value, as a function or a power is undefined there"
  expect outcome(each("at(xs)", "at(n, 1)", "at(xs, xs)")) == "at takes a list and a number"
}

test "a value keeps its own precision, wherever it's moved" {
  expect value("at(sort([sqrt(n), 1]), 1) < 1 + 0.1^50") == :truth(true)
  expect value("at(sort([2 / sqrt(8), 0]), 2) = at([1, 3] / [1, 18]^[1, 0.5], 2)") == :truth(true)
}

test "a line is fitted to paired data" {
  expect outcome("[corr(xs, ys), slope(xs, ys), intercept(xs, ys)]") == "-0.98 -15 53.33"
  expect outcome("[corr(ys, xs), slope(ys, xs), intercept(ys, xs)]") == "-0.98 -0.06 3.50"
  expect outcome("{each("corr", "slope", "intercept")}(2 * xs, longer)")
    == "a list of 3 can't be paired with a list of 4"
  expect outcome("corr(uneven, uneven)").starts_with("an 'if' between lists of different sizes")
  expect outcome(each("slope(xs)", "slope(xs, n)", "slope(xs, ys, ys)")) == "slope takes two lists"
}

test "no line fits equal xs, and equal ys have no correlation" {
  flat = each("[4, 4, 4]", "xs / sqrt(2 * xs^2)")
  undefined =
    each("corr({flat}, ys)", "corr(xs, {flat})", "slope({flat}, ys)", "intercept([1], [2])")
  expect outcome(undefined) == "the formula has no value, as it divides by zero"
  expect value("slope(xs, {flat}) = 0 and intercept(xs, {flat}) = at({flat}, 1)") == :truth(true)
}

test "a root in one data set doesn't blur the other" {
  expect value("corr(1 + xs / 10^50, sqrt(n) * xs) = 1") == :truth(true)
}

type Coordinate = Int where -20 <= it <= 20
type Points = List<(Coordinate, Coordinate)> where 1 <= it.size <= 8

// A least-squares line is the one whose residuals add up to 0, and do when weighted by x.
test "the line is the least-squares one, and r is its slope in standard units" (points: Points) {
  scale = each("1", "1 / 7", "sqrt(3)")
  (x, y) = ([0] + points.map(point => Int(point.0)), [0] + points.map(point => Int(point.1)))
  if x.all(each => each == 0) or y.all(each => each == 0) { return }

  body = """
    let: x = {x} * {scale}
    let: y = {y}
    let: residuals = y - intercept(x, y) - slope(x, y) * x
    require: sum(residuals) = 0 and sum(residuals * x) = 0
    require: corr(x, y) = slope(x, y) * sd(x) / sd(y) and -1 <= corr(x, y) <= 1
    require: corr(x, 5 - 2 * x) = -1
    ask: Ready?
    """
  expect version(body) succeeds
}

test "a value may be named corr, slope, intercept, sort or at" {
  name = each("corr", "slope", "intercept", "sort", "at")
  body =
    "let: {name} = 2\nrequire: {name} * at(sort(xs), {name}) = slope(xs, 4 * xs) * corr(xs, xs)"
  expect version("{body}\nask: Ready?") succeeds
}

const numbers: List<Text> = ["0", "1", "3", "7", "-2", "0.5", "1 / 3", "sqrt(2)", "ln(1.5)"]

type Pick = Int where 0 <= it <= 8
type Rows = List<[Pick; 3]> where 1 <= it.size <= 4

// In the pattern, A, B and C are the operands. Those that are single come from the first row.
fn check_as_single_numbers(pattern: Str, rows: Rows, are_single: [Bool; 3]) {
  var whole: Text = pattern, singly = List.filled(rows.size, copy pattern)
  for c, letter in ["A", "B", "C"] {
    column = rows.map(row => numbers[(if are_single[c] { rows[0] } else { row })[c]])
    whole =
      whole.replace(letter, if are_single[c] { "({column[0]})" } else { "[{column.join(", ")}]" })
    for at, number in column { singly[at] = singly[at].replace(letter, "({number})") }
  }

  if not whole.contains("[") { return }
  expected = singly.map(formula => value(formula)) catch Rejection(_) {
    expect value(whole) fails Rejection { .. }
    return
  }

  expect value(whole) == :unrounded_list(expected)
}

test "each value comes out just as it would for single numbers" (
  rows: Rows,
  are_single: [Bool; 3],
) {
  calls = Function.all.filter_map(function => {
    "{function.name}({["A", "B", "C"][..try function.arity].join(", ")})"
  })

  for pattern in calls + ["A + B", "A - B", "A * B", "A / B", "A ^ B", "-A"] {
    check_as_single_numbers(pattern, rows, are_single)
  }
}

// The prompt's first line, or why the bank is refused.
fn prompt(body: Str) -> Text {
  made = version(body) catch BankError(e) { return e.message }
  made.questions[0].prompt.lines()[0]
}

test "a data set that's worked out can't be shown, though one that's only picked can" {
  worked = each(
    "xs + 0",
    "-xs",
    "round(xs, 0)",
    "[1, 2]",
    "sort(xs)",
    "if(n = 2, xs, 2 * xs)",
    "if(n = 2, 2 * xs, xs)",
  )
  expect prompt("let: it = {worked}\nask: \{it\}")
    == "'it' is shown, so end its definition with 'to 2 places' or the like"
  expect prompt("let: it = {each("xs", "(xs)", "uneven")}\nask: \{it\}") == "3, 1, 2"
}

test "an unrounded data set can't be shown" with scenarios {
  text = `
    template: unrounded
    draw: xs 3 values from 1 to 9
    let: ys = 2 * xs
    ask: What is the mean of {ys}?
    answer: mean(ys) to 1 place
    `
  check_refused(text, "line 4: 'ys' is shown, so end its definition with 'to 2 places' or the like")
}

test "data sets are shown as pairs, each value with its own places" {
  expect prompt(`ask: {xs, ys}.`) == "(3, 10), (1, 40), (2, 20)."
  expect prompt("let: half = xs / 2 to 1 place\n" + `ask: {{{ ys , half,ys }}}`)
    == `{(10, 1.5, 10), (40, 0.5, 40), (20, 1.0, 20)}`
  expect prompt(`let: it = "Take {ys, xs}"` + "\n" + `ask: {it}`)
    == "Take (10, 3), (40, 1), (20, 2)"
}

test "pairs are made of data sets that can be shown, and have equal sizes" {
  expect prompt(each(`ask: {xs, longer}`, `ask: {xs, ys, longer}`))
    == "a list of 3 can't be paired with a list of 4"
  expect prompt(each(`ask: {xs, uneven}`, `ask: {uneven, uneven}`)).starts_with("an 'if' between")
  expect prompt(each(`ask: {xs, n}`, `ask: {n, n}`)) == "'n' isn't a list, so it can't be paired"
  expect prompt("let: it = -xs\n" + `ask: {xs, it}`).starts_with("'it' is shown, so end its")
  expect prompt(`ask: {xs, zs}`) == "'zs' isn't defined above this line"
  expect prompt(each(`ask: {xs,}`, `ask: {, xs}`, `ask: {xs, ys`)).starts_with("write ")
}

test "an if between different sizes can't be shown in pairs" with scenarios {
  text = `
    template: either
    draw: k from 1
    draw: xs 3 values from 1 to 9
    draw: ys 4 values from 1 to 9
    let: chosen = if(k = 1, xs, ys)
    given: One sample is {chosen}.
    ask: What is the first x of {xs, chosen}?
    answer: at(xs, 1) to 0 places
    `
  check_refused(
    text,
    "line 7: an 'if' between lists of different sizes can't be paired with a list",
  )
}

test "pairs show each data set, also for what a later part restates" {
  body = `
    part: first
      given: Take {xs, ys}.
      ask: What's the mean x?
      answer: mean(xs) to 0 places
    part: second
      ask: What's the mean y?
      answer: mean(ys) to 0 places
    part: third
      ask: Ready?
    `
  expect version(body).questions[1].prompt.starts_with("Take (3, 10), (1, 40), (2, 20).\nWhat's")
}

test "a formula pairs the values that a prompt pairs" (points: Points) {
  (x, y) = (points.map(point => Int(point.0)), points.map(point => Int(point.1)))
  body = """
    let: x = {x} to 0 places
    let: y = {y} to 0 places
    let: z = 100 * x + y to 0 places
    ask: \{x, y, z\}
    """
  expect prompt(body) == points.map(((a, b)) => "({a}, {b}, {100 * a + b})").join(", ")
}
