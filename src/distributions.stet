// The continuous distributions of a first course in statistics. These are the one place where
// floats are used for statistics, and they're good to about 9 decimal places or better.

// The logarithms of gamma lose accuracy as this grows.
pub const max_degrees = 1_000_000

// The area on one side of a value. It's never a side that's close to 1, since a float would then
// have too few digits left for the other side.
pub type Tail = below(F64) | above(F64)

// `tail` gives the area above a value, in a distribution that's symmetric about 0.
pub fn outer_tail(x: F64, tail: fn(F64) -> F64) -> Tail {
  if x < 0.0 { :below(tail(-x)) } else { :above(tail(x)) }
}

// These two return the probability of a value above `x`, which isn't negative.

pub fn normal_tail(x: F64) -> F64 { (x / F64(2).sqrt()).erfc() / 2.0 }

pub fn t_tail(x: F64, degrees: F64) -> F64 {
  if x == 0.0 { return 0.5 }
  ratio = x * x / degrees
  incomplete_beta(degrees / 2.0, 0.5, 1.0 / (1.0 + ratio), 1.0 / (1.0 + 1.0 / ratio)) / 2.0
}

pub fn chi_square_tail(x: F64, degrees: F64) -> Tail {
  if x <= 0.0 { :below(0.0) } else { incomplete_gamma(degrees / 2.0, x / 2.0) }
}

// Finds the x >= 0 where a tail has fallen to `probability`, by bisection.
pub fn invert_tail(probability: F64, tail: fn(F64) -> F64) -> F64 {
  if tail(0.0) <= probability { return 0.0 }

  var low = 0.0, high = 1.0
  while high.is_finite() and tail(high) > probability { high *= 2.0 }
  loop {
    middle = (low + high) / 2.0
    if not (low < middle < high) { return high }
    if tail(middle) > probability { low = middle } else { high = middle }
  }
}

// Evaluates first + a(1) / (b(1) + a(2) / (b(2) + …)) by Lentz's method, where `term` gives (a, b).
// It returns NaN if that doesn't settle.
fn continued_fraction(first: F64, term: fn(F64) -> (F64, F64)) -> F64 {
  var value = first, upper = first, lower = 0.0
  for n in 1..100_000 {
    (a, b) = term(F64(n))
    upper = b + a / upper
    lower = 1.0 / (b + a * lower)
    value *= upper * lower
    if (upper * lower - 1.0).abs() < 1e-15 { return value }
  }

  F64.nan()
}

// The regularized incomplete beta function (DLMF 8.17.22). `rest` is 1 - x, which the caller can
// work out more accurately.
fn incomplete_beta(a: F64, b: F64, x: F64, rest: F64) -> F64 {
  converges_quickly = x < (a + 1.0) / (a + b + 2.0)
  if converges_quickly {
    beta_by_fraction(a, b, x, rest)
  } else {
    1.0 - beta_by_fraction(b, a, rest, x)
  }
}

fn beta_by_fraction(a: F64, b: F64, x: F64, rest: F64) -> F64 {
  ln_beta = a.ln_gamma() + b.ln_gamma() - (a + b).ln_gamma()
  divisor = continued_fraction(1.0, n => {
    m = (n / 2.0).floor()
    top = if n == 2.0 * m { m * (b - m) } else { -(a + m) * (a + b + m) }
    (top * x / ((a + n - 1.0) * (a + n)), 1.0)
  })

  (a * x.ln() + b * rest.ln() - ln_beta).exp() / (a * divisor)
}

// The regularized incomplete gamma function, lower or upper (DLMF 8.7.1 and 8.9.2).
fn incomplete_gamma(a: F64, x: F64) -> Tail {
  scale = (a * x.ln() - x - a.ln_gamma()).exp()
  if x >= a + 1.0 {
    divisor = continued_fraction(x + 1.0 - a, n => (n * (a - n), x + 2.0 * n + 1.0 - a))
    return :above(scale / divisor)
  }

  var term = 1.0 / a, sum = term, n = a
  while term > sum * 1e-17 {
    n += 1.0
    term *= x / n
    sum += term
  }

  :below(scale * sum)
}
