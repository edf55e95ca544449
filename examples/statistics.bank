# A sample bank. README.md describes each kind of line.

template: sample-sd
versions: 20
draw: item from "delivery times", "waiting times", "journey times"
draw: times 5 values from 8 to 25
ask: A sample of {item}, in minutes, is {times}. What is its standard deviation?
answer: sd(times) to 2 places
tolerance: 1%
mistake: divided by n = popsd(times)
mistake: gave the variance = variance(times)

template: expected-count
versions: 20
draw: yes from 11 to 60
draw: asked from 70 to 120
draw: pupils from 800 to 2000 step 50
let: percent = 100 * yes / asked to 1 place
ask: In a survey, {percent}% of pupils walk to school. How many of {pupils} would you expect to walk?
answer: percent / 100 * pupils to 0 places
tolerance: 0.5%
mistake: counted the others = (1 - percent / 100) * pupils

template: binomial
versions: 20
draw: n from 4 to 10
draw: k from 1 to 6
draw: p from 0.20 to 0.80 step 0.05
require: k < n and binompdf(k, n, p) > 0.05
given: A seed sprouts with probability {p}, independently of any others.
ask: If you sow {n} seeds, what is the probability that exactly {k} will sprout?
answer: binompdf(k, n, p) to 3 places
style: choice
mistake: left out the coefficient = p^k * (1 - p)^(n - k)
mistake: found at most k = binomcdf(k, n, p)
mistake: swapped p and 1 - p = binompdf(k, n, 1 - p)

template: z-test
versions: 20
draw: claimed from 200 to 500 step 25
draw: shortfall from 0.5 to 6.0
draw: sigma from 4 to 15
draw: n from 30 to 80
let: xbar = claimed - shortfall to 1 place
given: A mill claims that its bags hold {claimed} g on average, with a standard deviation of {sigma} g.
given: An inspector weighs {n} bags, chosen at random.

part: se
  ask: What is the standard error of the sample mean, in grams?
  answer: sigma / sqrt(n) to 2 places
  tolerance: 1%
  mistake: forgot the square root = sigma / n
  mistake: gave the standard deviation = sigma
  restate: The standard error of the sample mean is {se} g.

part: z
  given: The sample mean is {xbar} g.
  ask: What is the z statistic?
  answer: (xbar - claimed) / se to 2 places
  tolerance: 2%
  mistake: divided by sigma = (xbar - claimed) / sigma
  mistake: subtracted backward = (claimed - xbar) / se
  restate: The z statistic is {z}.

part: verdict
  draw: alpha from 0.01, 0.05, 0.10
  let: p = normcdf(z)
  require: z > -3.5 and abs(p - alpha) > 0.003
  ask: At the {alpha} level, is there evidence that the bags are underweight?
  answer: if(p < alpha, "Yes, reject the claim", "No, don't reject the claim")
  mistake: reversed the rule = if(p < alpha, "No, don't reject the claim", "Yes, reject the claim")
  mistake: accepted the null = "The claim is proved true"

template: t-interval
versions: 20
draw: n from 6 to 25
draw: xbar from 20.0 to 40.0
draw: s from 2.0 to 6.0
draw: level from 90, 95, 99
let: area = (1 + level / 100) / 2
given: A random sample of {n} plants has a mean height of {xbar} cm and an SD of {s} cm.
ask: Assuming that heights are normal, what is the upper end of the {level}% interval for the mean?
answer: xbar + invt(area, n - 1) * s / sqrt(n) to 2 places
tolerance: 0.2%
mistake: used z = xbar + invnorm(area) * s / sqrt(n)
mistake: used one tail = xbar + invt(level / 100, n - 1) * s / sqrt(n)

template: regression
versions: 20
draw: hours 6 values from 1 to 12
draw: luck 6 values from 0.05 to 0.95
let: scores = 50 + 3.25 * hours + 4 * invnorm(luck) to 0 places
require: sd(hours) > 2
given: For six students, the hours of study and the test score are {hours, scores}.

part: r
  ask: What is the correlation?
  answer: corr(hours, scores) to 3 places
  mistake: gave r squared = corr(hours, scores)^2

part: b
  ask: What is the slope of the least-squares line that predicts the score from the hours?
  answer: slope(hours, scores) to 2 places
  tolerance: 1%
  mistake: swapped x and y = slope(scores, hours)
  restate: The least-squares line that predicts the score from the hours has slope {b}.

part: residual
  let: predicted = mean(scores) + b * (hours - mean(hours))
  ask: What is the first student's residual?
  answer: at(scores - predicted, 1) to 1 place
  mistake: subtracted backward = at(predicted - scores, 1)

template: chi-square
versions: 20
draw: extra 3 values from -9 to 9
let: seen = [60, 40, 20] + extra to 0 places
let: n = sum(seen) to 0 places
let: expected = n * [1 / 2, 1 / 3, 1 / 6] to 1 place
given: A theory says that flowers are red, pink and white in the ratio 3 to 2 to 1.
given: Among {n} flowers, the observed and expected counts are {seen, expected}.
ask: What is the chi-square statistic?
answer: sum((seen - expected)^2 / expected) to 2 places
tolerance: 1%
mistake: divided by the observed counts = sum((seen - expected)^2 / seen)
mistake: forgot to square = sum((seen - expected) / expected)
