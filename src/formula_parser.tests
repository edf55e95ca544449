import scan
import ./helpers { fixed, number }
import ./values { Value, Values }

const scope: Scope = Map.of_pairs([
  ("x", :decimal),
  ("xs", :list(ListKind { size: 2, can_be_shown: true })),
  ("side", :words),
])

fn parse(text: Str) -> Parsed {
  var input = scan.new(text)
  parsed = parse_formula(edit input, scope)
  if input.skip_to_token() is not none { fail unexpected(input, "an operator") }
  parsed
}

fn value(text: Str) -> Value {
  parse(text).formula.evaluate(Map.of_pairs([
    ("x", :decimal(fixed("2.50"))),
    ("xs", :list([fixed("1"), fixed("5")])),
    ("side", :words("left")),
  ]))
}

fn problem(text: Str) -> Text {
  _ = parse(text) catch e { return e.message }
  "none"
}

test "operators bind as in a textbook" {
  expect value("1 + 2 * 3 - 8 / 4 / 2 - 1") == :number(number("5"))
  expect value("-2^2") == :number(number("-4"))
  expect value("2^3^2 * 2^-1") == :number(number("256"))
  expect value("(1 - x) * -.5") == :number(number("0.75"))
  expect value("mean(xs, 12)") == :number(number("6"))
}

test "comparisons are exact, and chain" {
  expect value(each("0.1 + 0.2 = 0.3", "2 < x <= 2.5", "x >= 2.5 > 1", "1 != x != 3"))
    == :truth(true)
  expect value(each("x < 2.5", "x > 2.5", "1 < x < 2", "3 < x < 4", "x != 2.5")) == :truth(false)
  expect value("not x = 1 and x = 2 or x = 2.5") == :truth(true)
  expect value(`side = "left" and side != "right" and not side = "up"`) == :truth(true)
  expect value(`side = " left " and side != "Left"`) == :truth(true)
}

test "a root that's undone leaves no error to tip a rounding" {
  expect value("round(sqrt(2.35)^2, 1)") == :number(number("2.4"))
  expect value("ceil(6 / sqrt(3) / sqrt(3))") == :number(number("2"))
  expect value("sd(xs)^2 = variance(xs)") == :truth(true)
  expect value("0.1^50 * 10^50") == :number(number("1"))
}

test "a logarithm that's undone leaves no error to tip a rounding" {
  expect value(each("ceil(ln(0.125) / ln(0.5))", "ceil(log10(0.008) / log10(0.2))"))
    == :number(number("3"))
  expect value("floor(ln(0.01) / ln(0.1))") == :number(number("2"))
  expect value("round(exp(ln(4.5)), 0)") == :number(number("5"))
}

test "a branch that isn't taken isn't worked out" {
  expect value(`if(x > 2, "above {x}", "below")`) == :words("above 2.50")
  expect value("if(x > 2, 1, 1 / 0)") == :number(number("1"))
  expect value("x > 2 or 1 / 0 > 1") == :truth(true)
  expect value("x / (x - 2.5)") fails :division_by_zero
  expect value("10^9000 * 10^9000") fails :too_large
}

test "a formula lists the names that it reads" {
  formula = parse(`if(not sum(xs) > 1, "{x}", side)`).formula
  readings = formula.readings(is_seen: true)
  expect readings.map(reading => reading.name) == ["xs", "x", "side"]
  expect readings.map(reading => reading.is_quoted) == [false, true, true]
  expect not formula.readings().any(reading => reading.is_quoted)
}

test "slips in a formula are explained" {
  expect problem("y + 1") == "'y' isn't defined above this line"
  expect problem("sqr(x)") == "there's no function named 'sqr'"
  expect problem("tcdf(x)") == "tcdf takes 2 numbers"
  expect problem(each("sqrt(xs) > 1", "xs + 1 = xs")) == "expected a number, but found a list"
  expect problem(each(`side < "a"`, "if(x > 1, 1, side)")) == "expected a number, but found words"
  expect problem("x and x > 1") == "expected a comparison, but found a number"
  expect problem("(x + 1") == "expected ')' at the end"
  expect problem("1.2.3") == "expected a number at '1.2.3'"
  expect problem(each("(", "-", "not ").repeat(500)) == "the formula is nested too deeply"
}

test "the longest formula is worked out, and a longer one is refused" {
  expect value("1+".repeat(4999) + "10") == :number(number("5009"))
  expect problem("1+".repeat(200_000) + "1") == "the formula is over 10,000 bytes long"
}
