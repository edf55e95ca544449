import server/scenarios
import ./helpers { number }
import ./main { check_gift }

fn exactly(function: Function, arguments: Str) -> Fraction {
  function.apply(arguments.words().map(word => number(word)))
}

fn call(function: Function, arguments: Str, places: Size) -> Text {
  exactly(function, arguments).round(places).text()
}

test "unsorted data has the right summaries" {
  data = "5 2 9 4 4 7 4 5"
  expect exactly(:count, data) == number("8") and exactly(:sum, data) == number("40")
  expect exactly(:min, data) == number("2") and exactly(:max, data) == number("9")
  expect exactly(:mean, data) == number("5") and exactly(:popsd, data) == number("2")
  expect exactly(:median, data) == number("4.5") and exactly(:median, "9 1 3") == number("3")
  expect call(:variance, data, 4) == "4.5714" and call(:sd, data, 4) == "2.1381"
}

test "rounding, abs, exp and logarithms have their known values" {
  expect exactly(:floor, "-1.2") == number("-2") and exactly(:ceil, "96.04") == number("97")
  expect exactly(:floor, "1.8") == number("1") and exactly(:ceil, "-1.8") == number("-1")
  expect exactly(:round, "2.675 2") == number("2.68") and exactly(:abs, "-3") == number("3")
  expect exactly(:log10, "1000") == number("3")
  expect call(:ln, "2", 6) == "0.693147" and call(:exp, "-1", 6) == "0.367879"
}

test "counting and the binomial distribution are exact" {
  expect exactly(:fact, "0") == number("1") and exactly(:fact, "10") == number("3628800")
  expect exactly(:choose, "52 5") == number("2598960") and exactly(:choose, "3 4") == number("0")
  expect exactly(:binompdf, "2 5 0.3") == number("0.3087")
  expect exactly(:binomcdf, "2 5 0.3") == number("0.83692")
  expect exactly(:binompdf, each("-1 5 0.3", "6 5 0.3", "4 5 1")) == number("0")
  expect exactly(:binomcdf, each("5 5 0.3", "9 5 0.3", "0 5 0", "5 5 1")) == number("1")
}

// The expected values are from mpmath, at 40 digits.
test "the distributions match a reference" {
  expect call(:normcdf, "-3.2", 8) == "0.00068714"
  expect call(:normcdf, "1.96", 8) == "0.97500210"
  expect call(:invnorm, "0.000001", 8) == "-4.75342431"
  expect call(:invnorm, "0.975", 8) == "1.95996398"
  expect call(:tcdf, "-12 1", 8) == "0.02646468"
  expect call(:tcdf, "0.3 2.5", 8) == "0.60632881"
  expect call(:tcdf, "2.1 14", 8) == "0.97283343"
  expect call(:tcdf, "-1.7 400", 8) == "0.04495414"
  expect call(:tcdf, "1.8 1000000", 8) == "0.96406953"
  expect call(:invt, "0.995 1", 8) == "63.65674116"
  expect call(:invt, "0.025 9", 8) == "-2.26215716"
  expect call(:invt, "0.6 120", 8) == "0.25390952"
  expect call(:chi2cdf, "0.01 1", 8) == "0.07965567"
  expect call(:chi2cdf, "3.84 1", 8) == "0.94995648"
  expect call(:chi2cdf, "4 2", 8) == "0.86466472"
  expect call(:chi2cdf, "7.5 10", 8) == "0.32245236"
  expect call(:chi2cdf, "1100 1000", 8) == "0.98538559"
  expect call(:binomcdf, "340 1000 0.35", 8) == "0.26506407"
  expect exactly(:invnorm, "0.5") == number("0") and exactly(:tcdf, "0 7") == number("0.5")
}

test "a bank's answers can come from the distributions and logarithms" with scenarios {
  text = `
    template: interval
    versions: 1
    draw: s from 2 to 3 step 0.25
    draw: n from 8 to 20 step 4
    require: 2 < s < 2.5 and not (n < 12 or n > 12)
    ask: A sample of {n} has SD {s}. What is the 95% margin of error?
    answer: invt(0.975, n - 1) * s / sqrt(n) to 2 places
    tolerance: 0.5%
    mistake: used z = invnorm(0.975) * s / sqrt(n)

    template: tails
    versions: 1
    draw: x from 2.1
    draw: df from 14
    given: The statistic is {x}, with {df} degrees of freedom.
    part: t
      ask: What is its two-sided p-value, if it's t?
      answer: 2 * tcdf(-abs(x), df) to 4 places
    part: chi
      ask: What is the area above ten times it, if that's chi-square?
      answer: 1 - chi2cdf(10 * x, df) to 3 places

    template: poisson
    versions: 1
    draw: rate from 2.5
    given: Calls average {rate} an hour.
    part: chance
      ask: What is the probability of the likeliest count?
      answer: exp(-rate) * rate^floor(rate) / fact(floor(rate)) to 3 places
    part: score
      ask: What is its natural logarithm, plus its logarithm to base 10?
      answer: ln(chance) + log10(chance) to 2 places
    `
  gift = `
    // Made by quizpool with seed 1.

    $CATEGORY: interval

    ::interval/1/1::[plain]A sample of 12 has SD 2.25. What is the 95% margin of error?\nRound your answer to 2 decimal places. {#1.4224..1.4368}

    $CATEGORY: tails/1

    ::tails/1/1::[plain]The statistic is 2.1, with 14 degrees of freedom.\nWhat is its two-sided p-value, if it's t?\nRound your answer to 4 decimal places. {#0.054300..0.054334}

    ::tails/1/2::[plain]The statistic is 2.1, with 14 degrees of freedom.\nWhat is the area above ten times it, if that's chi-square?\nRound your answer to 3 decimal places. {#0.10160..0.10200}

    $CATEGORY: poisson/1

    ::poisson/1/1::[plain]Calls average 2.5 an hour.\nWhat is the probability of the likeliest count?\nRound your answer to 3 decimal places. {#0.25650..0.25700}

    ::poisson/1/2::[plain]Calls average 2.5 an hour.\nEarlier question\: What is the probability of the likeliest count? Answer\: 0.257\nWhat is its natural logarithm, plus its logarithm to base 10?\nRound your answer to 2 decimal places. {#-1.9515..-1.9487}

    `
  check_gift(text, 0, gift)
}

test "arguments outside a function's domain fail" {
  expect exactly(:sd, "4") fails :division_by_zero
  expect exactly(:invnorm, each("0", "1", "95")) fails :outside_domain
  expect exactly(:tcdf, each("1 0", "1 0.9", "1 1000001")) fails :outside_domain
  expect exactly(:ln, "0") fails :outside_domain
  expect exactly(:fact, each("-1", "2.5")) fails :outside_domain
  expect exactly(:binompdf, "1 5 1.2") fails :outside_domain
  expect exactly(:fact, "1000000000000") fails :too_large
  expect exactly(:choose, "1000000000000 500000000000") fails :too_large
}

test "no arguments make a function panic or hang" (function: Function, drawn: [(Int, u8); 3]) {
  xs = drawn.map(
    ((units, places)) => numbers.Fixed { units: Integer.from_int(units), places }.fraction()
  )
  _ = function.apply(xs[..function.arity else 3]) catch Undefined(_) { return }
}

// A plain model of the summaries, which puts every step in lowest terms.
data Plain { is_rooted: Bool }

fn Plain.add(self, a: Fraction, b: Fraction) -> Fraction {
  magnified = a.add(b).abs().mul(number("1{"0".repeat(40)}"))
  is_error = @is_rooted and [number("1"), a.abs()].all(bound => magnified.compare(bound) < 0)
  if is_error { number("0") } else { a.add(b) }
}

fn Plain.sum(self, xs: [Fraction]) -> Fraction {
  var total = number("0")
  for x in xs { total = @add(total, x) }
  total
}

fn Plain.mean(self, xs: [Fraction]) -> Fraction { @sum(xs).div(Fraction.of_int(xs.size)) }

fn Plain.products(self, xs: [Fraction], ys: [Fraction]) -> Fraction {
  (x, y) = (@mean(xs).neg(), @mean(ys).neg())
  @sum(List.filled_by(xs.size, i => @add(xs[i], x).mul(@add(ys[i], y))))
}

type Top = Int where -3 <= it <= 3
type Bottom = Int where 1 <= it <= 3
type Scale = Int where -50 <= it <= 50
type Pairs = List<[(Top, Bottom); 2]> where 2 <= it.size <= 6

// top / sqrt(2 * bottom^2). Many of these are equal on paper, and differ by a root's error.
fn quotient(top: Top, bottom: Bottom, scale: Scale) -> Fraction {
  size = number("10").pow(Fraction.of_int(scale))
  Fraction.of_int(top).mul(size).div(Fraction.of_int(2 * bottom * bottom).sqrt())
}

test "a summary is just what it comes to one step at a time" (pairs: Pairs, scale: Scale) {
  precision = each(Precision.unrooted, Precision.rooted)
  plain = Plain { is_rooted: precision is :rooted }
  xs = pairs.map(pair => quotient(pair[0].0, pair[0].1, scale))
  ys = pairs.map(pair => quotient(pair[1].0, pair[1].1, 0))
  (spread, count) = (plain.products(xs, xs), xs.size)
  expect Function.sum.apply(xs, precision) == plain.sum(xs)
  expect Function.mean.apply(xs, precision) == plain.mean(xs)
  expect Function.variance.apply(xs, precision) == spread.div(Fraction.of_int(count - 1))
  expect Function.sd.apply(xs, precision) == spread.div(Fraction.of_int(count - 1)).sqrt()
  expect Function.popsd.apply(xs, precision) == spread.div(Fraction.of_int(count)).sqrt()

  (across, up) = (Sample { numbers: xs, precision }, Sample { numbers: ys, precision })
  if spread.sign() == 0 {
    expect Fit.all.all(fit => fit.apply(across, up) fails :division_by_zero)
    return
  }

  slope = plain.products(xs, ys).div(spread)
  expect Fit.slope.apply(across, up) == slope
  expect Fit.intercept.apply(across, up)
    == plain.add(plain.mean(ys), slope.mul(plain.mean(xs)).neg())

  root = spread.mul(plain.products(ys, ys)).sqrt()
  if root.sign() > 0 {
    expect Fit.corr.apply(across, up) == plain.products(xs, ys).div(root)
  }
}

type Tops = [Top; 14]

test "the SD of many unlike roots has 60 digits, however close, small or large they are" (
  tops: Tops,
  scale: Scale,
) {
  center = number(each("0", "1{"0".repeat(35)}"))
  size = number("1000").pow(Fraction.of_int(scale))
  xs = List.filled_by(tops.size, i => {
    Fraction.of_int(tops[i] + 4).div(Fraction.of_int(101 + i).sqrt()).add(center).mul(size)
  })

  spread = Plain { is_rooted: true }.products(xs, xs)
  for (function, divisor) in [(Function.sd, xs.size - 1), (Function.popsd, xs.size)] {
    expected = spread.div(Fraction.of_int(divisor)).sqrt()
    error = function.apply(xs, :rooted).sub(expected).abs().mul(number("1{"0".repeat(60)}"))
    expect error.compare(expected) < 0 and error.compare(number("1")) < 0
  }
}
