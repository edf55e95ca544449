// Tries data sets through whole templates, as a teacher writes them.
import ./bank { BankError }
import ./formulas { as_number }
import ./helpers { template }
import ./values { Value }
import ./versions { Rejection, Version }

// xs is 3, 1, 2, ys is 10, 40, 20, and `longer` is 5, 6, 7, 8.
const start = `
  draw: xs 3 values from 3, 1, 2
  draw: ys 3 values from 10, 40, 20
  draw: longer 4 values from 5 to 8
  draw: n from 2
  let: uneven = if(n = 2, xs, longer)

  `

fn version(body: Str) -> Version {
  Version(template("{start}{body}\nanswer: 0 to 0 places"), [0, 1, 2, 0, 1, 2, 0, 1, 2, 3, 0], 0)
}

fn value(formula: Str) -> Value {
  version("let: it = {formula}\nask: Ready?").values.get("it") else panic("it's defined")
}

// The formula's values to 2 places, or why it's refused or has none.
fn outcome(formula: Str) -> Text {
  result = value(formula) catch problem {
    return match problem {
      BankError(error) => error.message
      Rejection(rejection) => rejection.reason
    }
  }

  items: List<Value> = if result is :unrounded_list(many) { many } else { [result] }
  items.map(item => as_number(item).round(2).text().replace(".00", "")).join(" ")
}

test "first goes with first, and a single number with every value" {
  expect outcome("xs * ys") == "30 40 40"
  expect outcome("ys / xs - n") == "1.33 38 8"
  expect outcome("-xs^n + n^xs") == "-1 1 0"
  expect outcome("round(ys / 3, xs - 1)") == "3.33 13 6.70"
  expect outcome("binompdf(xs, 3, ys / 80)") == "0 0.38 0.14"
}

test "summaries pool their arguments, whatever their sizes" {
  expect outcome("sum(xs * ys)") == "110"
  expect outcome("count(-xs, longer, n)") == "8"
  expect outcome("median(2 * xs, longer)") == "6"
}

test "a data set has no value if any of its values has none" {
  expect outcome("count(ys / (xs - {each(1..=3)}))")
    == "the formula has no value, as it divides by zero"
}

test "a root's error is allowed for in a summary of a data set" {
  expect value("sum(xs / sqrt(8), -1.5 * xs / sqrt(18)) = 0") == :truth(true)
}

test "data sets that are worked together need equal sizes" {
  expect outcome(each("xs + longer", "choose(2 * ys, -longer)", "binompdf(xs, 9, longer)"))
    == "a list of 3 can't be paired with a list of 4"
  expect outcome("if(n = 2, xs, 2 * ys) + ys") == "13 41 22"
}

test "an if between different sizes is worked with single numbers, and never with a data set" {
  expect outcome("(uneven - mean(uneven))^2") == "1 1 0"

  derived = each("uneven", "abs(2 * uneven)", "if(n = 2, uneven, xs)", "if(n = 2, uneven, uneven)")
  other = each("xs", "longer", "uneven")
  expect outcome(each("{derived} + {other}", "{other} + {derived}"))
    == "an 'if' between lists of different sizes can't be paired with a list"
}

// The prompt's first line, or why the bank is refused.
fn prompt(body: Str) -> Text {
  made = version(body) catch BankError(e) { return e.message }
  made.questions[0].prompt.lines()[0]
}

test "a data set that's worked out can't be shown, though one that's only picked can" {
  worked = each("xs + 0", "-xs", "round(xs, 0)", "if(n = 2, xs, 2 * xs)", "if(n = 2, 2 * xs, xs)")
  expect prompt("let: it = {worked}\nask: \{it\}")
    == "'it' is shown, so end its definition with 'to 2 places' or the like"
  expect prompt("let: it = {each("xs", "(xs)", "uneven")}\nask: \{it\}") == "3, 1, 2"
}
