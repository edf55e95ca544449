// The functions of numbers that a formula can call.
import big { Integer }
import ./distributions {
  Tail, chi_square_tail, invert_tail, max_degrees, normal_tail, outer_tail, t_tail,
}
import ./logarithms
import ./numbers { Fraction, Places, Undefined, max_bits, order_of }
import ./precision { Precision }
import ./terms { Terms }

// One with no arity takes one or more numbers or lists, as a single data set. One that `adds_up`
// puts all of that over a common denominator. One with no precision has that of its arguments.
pub table Function | arity: Int? | adds_up: Bool | precision: Precision? {
  abs              | 1           | false         | none
  sqrt             | 1           | false         | :rooted
  exp              | 1           | false         | :unrooted
  ln               | 1           | false         | :rooted
  log10            | 1           | false         | :rooted
  floor            | 1           | false         | :unrooted
  ceil             | 1           | false         | :unrooted
  round            | 2           | false         | :unrooted
  fact             | 1           | false         | :unrooted
  choose           | 2           | false         | :unrooted
  count            | none        | false         | :unrooted
  sum              | none        | true          | none
  min              | none        | false         | none
  max              | none        | false         | none
  mean             | none        | true          | none
  median           | none        | false         | none
  variance         | none        | true          | none
  sd               | none        | true          | :rooted
  popsd            | none        | true          | :rooted
  normcdf          | 1           | false         | :unrooted
  invnorm          | 1           | false         | :unrooted
  tcdf             | 2           | false         | :unrooted
  invt             | 2           | false         | :unrooted
  chi2cdf          | 2           | false         | :unrooted
  binompdf         | 3           | false         | none
  binomcdf         | 3           | false         | none
}

// `precision` is that of the arguments.
pub fn Function.apply(self, xs: [Fraction], precision: Precision = :unrooted) -> Fraction {
  require xs.size > 0, xs.size == (@arity else xs.size)

  x = xs[0]
  match self {
    :abs => x.abs()
    :sqrt => x.sqrt()
    :exp => logarithms.exp(x)
    :ln => logarithms.ln(x)
    :log10 => logarithms.log10(x)
    :floor => x.round(0, :floor).fraction()
    :ceil => x.round(0, :ceiling).fraction()
    :round => x.round(Places.of(xs[1].to_int()) else fail Undefined.outside_domain).fraction()
    :fact => Fraction.of_integer(factorial(natural(x)))
    :choose => Fraction.of_integer(choose(natural(x), natural(xs[1])))
    :count => Fraction.of_int(xs.size)
    :sum => Terms(xs, precision).sum()
    :min => xs[order_of(xs)[0]]
    :max => xs[order_of(xs)[xs.size - 1]]
    :mean => Terms(xs, precision).mean()
    :median => {
      middle = order_of(xs)[(xs.size - 1) / 2..xs.size / 2 + 1].map(at => copy xs[at])
      Terms(middle, precision).mean()
    }
    :variance => Terms(xs, precision).deviations().squares().sum_over(xs.size - 1)
    :sd => Terms.for_sd(xs, precision).deviations().squares().sum_over(xs.size - 1).sqrt()
    :popsd => Terms.for_sd(xs, precision).deviations().squares().sum_over(xs.size).sqrt()
    :normcdf => area_below(outer_tail(x.to_float(), z => normal_tail(z)))
    :invnorm => symmetric_quantile(x, z => normal_tail(z))
    :tcdf => {
      degrees = degrees_of_freedom(xs[1])
      area_below(outer_tail(x.to_float(), t => t_tail(t, degrees)))
    }
    :invt => {
      degrees = degrees_of_freedom(xs[1])
      symmetric_quantile(x, t => t_tail(t, degrees))
    }
    :chi2cdf => area_below(chi_square_tail(x.to_float(), degrees_of_freedom(xs[1])))
    :binompdf => binomial(x.to_int(), x.to_int(), natural(xs[1]), xs[2])
    :binomcdf => binomial(0, x.to_int(), natural(xs[1]), xs[2])
  }
}

// The functions of two data sets that are paired. The line is the one that predicts ys from xs.
pub table Fit | precision: Precision? {
  corr        | :rooted
  slope       | none
  intercept   | none
}

pub data Sample { numbers: List<Fraction>, precision: Precision }

pub fn Fit.apply(self, xs: Sample, ys: Sample) -> Fraction {
  (across, up) = (Terms(xs.numbers, xs.precision), Terms(ys.numbers, ys.precision))
  (runs, rises) = (across.deviations(), up.deviations())
  products = runs.times(rises).sum()
  spread = runs.squares().sum()
  match self {
    :corr => products.div(spread.mul(rises.squares().sum()).sqrt())
    :slope => products.div(spread)
    :intercept => {
      rise = products.div(spread).mul(across.mean())
      xs.precision.along_with(ys.precision).sub(up.mean(), rise)
    }
  }
}

fn natural(x: Fraction) -> Int {
  if x.sign() < 0 { fail Undefined.outside_domain }
  x.to_int()
}

fn positive_float(x: Fraction) -> F64 {
  if x.sign() <= 0 { fail Undefined.outside_domain }
  x.to_float()
}

fn degrees_of_freedom(x: Fraction) -> F64 {
  degrees = x.to_float()
  if not (1.0 <= degrees <= F64(max_degrees)) { fail Undefined.outside_domain }
  degrees
}

fn factorial(n: Int) -> Integer {
  var product = Integer.from_int(1)
  for i in 0..n {
    product = product.mul_int(i + 1)
    if product.magnitude.bit_length() > max_bits { fail Undefined.too_large }
  }

  product
}

// Turns the number of ways to choose k of n into the number of ways to choose k + 1.
fn choose_one_more(ways: Integer, n: Int, k: Int) -> Integer {
  ways.mul_int(n - k).div_rounded(Integer.from_int(k + 1), :down) else panic("k isn't negative")
}

fn choose(n: Int, k: Int) -> Integer {
  if k > n { return Integer.from_int(0) }

  var ways = Integer.from_int(1)
  for i in 0..min(k, n - k) {
    ways = choose_one_more(ways, n, i)
    if ways.magnitude.bit_length() > max_bits { fail Undefined.too_large }
  }

  ways
}

// The exact probability of `first` to `last` successes in n trials.
fn binomial(first: Int, last: Int, n: Int, p: Fraction) -> Fraction {
  (success, outcomes) = (p.numerator, p.denominator)
  failure = outcomes.sub(success)
  if success.negative or failure.negative { fail Undefined.outside_domain }
  if i128(n) * p.bits() > max_bits { fail Undefined.too_large }
  if last < 0 or first > n { return Fraction.of_int(0) }

  // Horner's rule: each term gains a factor of `failure` for every later k.
  top = min(last, n)
  var total = Integer.from_int(0), weight = Integer.from_int(1)
  for k in 0..=top {
    if k >= first { total = total.mul(failure).add(weight) }
    weight = choose_one_more(weight, n, k).mul(success)
  }

  Fraction(total.mul(failure.pow(n - top)), outcomes.pow(n))
}

// The subtraction is exact, so a formula that takes this from 1 gets the tail back whole.
fn area_below(tail: Tail) -> Fraction {
  match tail {
    :below(area) => Fraction.of_float(area)
    :above(area) => Fraction.of_int(1).sub(Fraction.of_float(area))
  }
}

// The value with probability p below it, in a distribution that's symmetric about 0.
fn symmetric_quantile(p: Fraction, tail: fn(F64) -> F64) -> Fraction {
  above = Fraction.of_int(1).sub(p)
  is_left = p.compare(above) < 0
  distance = invert_tail(positive_float(if is_left { p } else { above }), tail)
  Fraction.of_float(if is_left { -distance } else { distance })
}
