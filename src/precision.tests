// Answers that a root's error, or a float's, could get wrong.
import ./markings { marking }

test "two standard errors that are the same are marked as the same" {
  body = `
    let: first = 2 / sqrt(8)
    let: second = 3 / sqrt(18)
    ask: Which has the smaller standard error, s = 2 with n = 8, or s = 3 with n = 18?
    answer: if(first < second, "First", if(first > second, "Second", "Neither"))
    mistake: went by s = "First"
    `
  expect marking(body) == "First | Neither*"
}

test "a root that's reworked the long way has its error removed" {
  // The long way comes to just 2.35, which rounds up.
  body = `
    draw: v from 2.35
    let: s = sqrt(v) to 2 places
    ask: The root of {v} is {s}. What is its square?
    answer: s^2 to 1 place
    `
  expect marking(body) == "2.300, 2.400"
}

test "a probability that's very nearly 1 isn't marked as a certainty" {
  body = `
    ask: Are 200 tosses of a coin certain to give a head?
    answer: if(1 - 0.5^200 < 1, "No", "Yes")
    mistake: hedged = "It depends"
    `
  expect marking(body) == "It depends | No*"
}

test "two tails that mirror each other are marked as equally likely" {
  body = `
    let: below = normcdf(-1.5)
    let: above = 1 - normcdf(1.5)
    ask: Which is likelier, Z below -1.5 or Z above 1.5?
    answer: if(below > above, "Below", if(below < above, "Above", "Neither"))
    mistake: went by the sign = "Above"
    `
  expect marking(body) == "Above | Neither*"
}

test "a Poisson probability is right when its rate is large" {
  // The probability is 0.0141033.
  body = `
    draw: rate from 800
    ask: Calls average {rate} a day. What is the probability of just that many?
    answer: exp(-rate) * rate^rate / fact(rate) to 4 places
    `
  expect marking(body) == "0.014100, 0.014104"
}
