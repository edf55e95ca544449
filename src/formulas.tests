import big
import ./helpers { template }
import ./numbers { Fraction, Undefined }
import ./versions { Version }

type Small = Int where 1 <= it <= 60

// Pairs of formulas that are equal on paper.
table Identity   | left: Str                          | right: Str {
  scaled_sample  | "a / sqrt(b)"                      | "a * c / sqrt(b * c^2)"
  one_root       | "a / sqrt(b)"                      | "sqrt(a^2 / b)"
  half_power     | "(a / b)^1.5"                      | "a / b * sqrt(a) / sqrt(b)"
  root_undone    | "sqrt(a / b)^2"                    | "a / b"
  squared_sd     | "sd(a, b, c)^2"                    | "variance(a, b, c)"
  scaled_data    | "c * sd(a, b, 0)"                  | "sd(c * a, c * b, 0)"
  log_of_product | "ln(a * b * c)"                    | "ln(a) + ln(b) + ln(c)"
  change_of_base | "log10(a / b) * ln(10)"            | "ln(a) - ln(b)"
  normal_tails   | "normcdf(-a / b)"                  | "1 - normcdf(a / b)"
  t_tails        | "tcdf(-a / b, c)"                  | "1 - tcdf(a / b, c)"
  normal_middle  | "normcdf(a / c) - normcdf(-b / c)" | "normcdf(b / c) - normcdf(-a / c)"
  t_quantiles    | "invt(a / (a + b), c)"             | "-invt(b / (a + b), c)"
}

fn holds(condition: Str, x: Str, y: Str, draws: [Small; 3]) -> Bool {
  body = """
    draw: a from {draws[0]}
    draw: b from {draws[1]}
    draw: c from {draws[2]}
    let: x = {x}
    let: y = {y}
    let: holds = {condition}
    ask: Ready?
    answer: 0 to 0 places
    """
  Version(template(body), [0, 0, 0], 0).values.get("holds") == :truth(true)
}

const signs_of_a_tie: List<Text> = [
  "x = y and x <= y and x >= y and -x = -y",
  "not (x != y or x < y or x > y)",
  "floor(x - y) = 0 and ceil(-y + x) = 0",
  "sum(x, -y) = 0 and median(x, -y) = 0",
  "sd(x, y) = 0",
]

test "what's equal on paper is a tie" (identity: Identity, draws: [Small; 3]) {
  expect signs_of_a_tie.all(sign => holds(sign, identity.left, identity.right, draws))
}

test "what differs on paper isn't a tie, however close, small or large" (
  identity: Identity,
  draws: [Small; 3],
) {
  (x, y) = (identity.left, identity.right)
  is_less = "x < y and ceil(y - x) = 1 and sd(x, y) > 0"
  expect holds(is_less, x, "{y} + 0.1^15", draws)
  expect holds(is_less, "({x}) / 10^90", "({y} + 1) / 10^90", draws)
  expect holds(is_less, "{x} + 10^90", "{y} + 10^90 + 0.5", draws)
}

test "no operands make an operator panic or hang" (operation: Arithmetic, drawn: [(Int, u8); 2]) {
  var operands = [-1, 0, 1].map(n => Fraction.of_int(n))
  for (units, places) in drawn {
    operands.push(Fraction.of_int(units))
    operands.push(numbers.Fixed { units: big.Integer.from_int(units), places }.fraction())
  }

  for a in operands {
    for b in operands {
      _ = operation.apply(:number(a), :rooted(b)) catch Undefined(_) { continue }
    }
  }
}

type Thousandths = Int where -3_000_000 <= it <= 3_000_000
type Exponent = Int where -1500 <= it <= 1500

test "exp keeps its digits, however large or small it comes out" (thousandths: Thousandths) {
  power = "{thousandths} / 1000"
  expect holds("abs(x - y) < 0.1^12", "ln(exp({power}))", power, [1, 1, 1])
}

test "a root keeps its digits, however large or small it comes out" (
  exponent: Exponent,
  draws: [Small; 3],
) {
  base = "(a / b * 2^{exponent})"
  degree = 3 + draws[2] % 5
  expect holds("abs(x / y - 1) < 0.1^12", "({base}^(-2 / {degree}))^{degree}", "{base}^-2", draws)
}

// With 2c degrees of freedom, the area above 2r is the chance of under c events at the rate r.
test "a small chi-square tail keeps its digits, on either side" (draws: [Small; 3]) {
  terms = List.filled_by(250, k => "a^{k} / fact({k})")
  is_close = "abs(x / y - 1) < 0.1^9"
  (below, above) = (terms[draws[2]..].join(" + "), terms[..draws[2]].join(" + "))
  expect holds(is_close, "chi2cdf(2 * a, 2 * c)", "exp(-a) * ({below})", draws)
  expect holds(is_close, "1 - chi2cdf(2 * a, 2 * c)", "exp(-a) * ({above})", draws)
}

test "without roots or logarithms, no difference is too small to count" (
  draws: [Small; 3],
  zeros: u8,
) {
  start = each("a", "a / b", "round(sqrt(a), 3)", "normcdf(a / sqrt(b) / 60)")
  tiny = "c / 10^{zeros}"
  is_exact = "x < y and y - x = {tiny} and sum(y, -x) = {tiny} and variance(x, y) > 0"
  expect holds(is_exact, start, "x + {tiny}", draws)
}
