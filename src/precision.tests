// Answers that a root's error, or a float's, could get wrong.
import server/scenarios
import ./main { check_gift }
import ./markings { marking }

test "two standard errors that are the same are marked as the same" {
  body = `
    let: first = 2 / sqrt(8)
    let: second = 3 / sqrt(18)
    ask: Which has the smaller standard error, s = 2 with n = 8, or s = 3 with n = 18?
    answer: if(first < second, "First", if(first > second, "Second", "Neither"))
    mistake: went by s = "First"
    `
  expect marking(body) == "First | Neither*"
}

test "a root that's reworked the long way has its error removed" {
  // The long way comes to just 2.35, which rounds up.
  body = `
    draw: v from 2.35
    let: s = sqrt(v) to 2 places
    ask: The root of {v} is {s}. What is its square?
    answer: s^2 to 1 place
    `
  expect marking(body) == "2.300, 2.400"
}

test "a probability that's very nearly 1 isn't marked as a certainty" {
  body = `
    ask: Are 200 tosses of a coin certain to give a head?
    answer: if(1 - 0.5^200 < 1, "No", "Yes")
    mistake: hedged = "It depends"
    `
  expect marking(body) == "It depends | No*"
}

test "a bank's answers tell a tie on paper from a near miss" with scenarios {
  text = `
    template: ties
    versions: 1
    draw: v from 2.35
    given: Take {v}.
    part: errors
      ask: Score 1 if 2 over root 8 equals 3 over root 18.
      answer: if(2 / sqrt(8) = 3 / sqrt(18), 1, 0) to 0 places
    part: undone
      ask: Square its root.
      answer: sqrt(v)^2 to 1 place
    part: halvings
      ask: How many halvings take 1 down to 0.125?
      answer: ceil(ln(0.125) / ln(0.5)) to 0 places
    part: nearly
      ask: Score 1 if 200 tosses might give no head.
      answer: if(1 - 0.5^200 < 1, 1, 0) to 0 places
    part: spread
      ask: Score 1 if those two standard errors have no spread.
      answer: if(sd(2 / sqrt(8), 3 / sqrt(18)) = 0, 1, 0) to 0 places
    `
  gift = `
    // Made by quizpool with seed 1.

    $CATEGORY: ties/1

    ::ties/1/1::[plain]Take 2.35.\nScore 1 if 2 over root 8 equals 3 over root 18.\nGive your answer as a whole number. {#1.00..1.00}

    ::ties/1/2::[plain]Take 2.35.\nSquare its root.\nRound your answer to 1 decimal place. {#2.350..2.400}

    ::ties/1/3::[plain]Take 2.35.\nHow many halvings take 1 down to 0.125?\nGive your answer as a whole number. {#3.00..3.00}

    ::ties/1/4::[plain]Take 2.35.\nScore 1 if 200 tosses might give no head.\nGive your answer as a whole number. {#1.00..1.00}

    ::ties/1/5::[plain]Take 2.35.\nScore 1 if those two standard errors have no spread.\nGive your answer as a whole number. {#1.00..1.00}

    `
  check_gift(text, 0, gift)
}

test "two tails that mirror each other are marked as equally likely" {
  body = `
    let: below = normcdf(-1.5)
    let: above = 1 - normcdf(1.5)
    ask: Which is likelier, Z below -1.5 or Z above 1.5?
    answer: if(below > above, "Below", if(below < above, "Above", "Neither"))
    mistake: went by the sign = "Above"
    `
  expect marking(body) == "Above | Neither*"
}

test "a Poisson probability is right when its rate is large" {
  // The probability is 0.0141033.
  body = `
    draw: rate from 800
    ask: Calls average {rate} a day. What is the probability of just that many?
    answer: exp(-rate) * rate^rate / fact(rate) to 4 places
    `
  expect marking(body) == "0.014100, 0.014104"
}
