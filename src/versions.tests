import ./markings { outcome }
import ./samples { shown_list, thirty_times }

test "the answer comes from the numbers as displayed" {
  body = `
    draw: n from 3 to 9
    let: p = 1 / n to 2 places
    given: A share {p} of 300 people agree.
    ask: How many is that?
    answer: 300 * p to 0 places
    `
  expect outcome(body, [0])
    == "A share 0.33 of 300 people agree.\nHow many is that?\nGive your answer as a whole number. [99.00, 99.00]"
}

test "a rounded data set is worked from the digits that are shown" {
  expect outcome(shown_list.replace(` of {xs}`, "") + thirty_times, [0])
    == "The thirds are 0.3, 0.7, 1.3.\nWhat is 30 times their sum?\nGive your answer as a whole number. [69.00, 69.00]"
}

const spread = `
  draw: variance from -1 to 9
  require: variance != 9
  ask: The variance is {variance}. What is the SD?
  answer: sqrt(variance) to 1 place
  tolerance: 5%
  mistake: no root = variance
  mistake: halved = variance / 2
  mistake: inverted = 100 / (variance - 8)
  `

test "a usable version has a range" {
  expect outcome(spread, [3])
    == "The variance is 2. What is the SD?\nRound your answer to 1 decimal place. [1.343, 1.485]"
}

test rounding_instruction {
  0 => "Give your answer as a whole number."
  1 => "Round your answer to 1 decimal place."
  9 => "Round your answer to 9 decimal places."
}

test "each rejection names its line" {
  expect outcome(spread, [0])
    == "5: the formula has no value, as a function or a power is undefined there"
  expect outcome(spread, [2]) == "5: the mistake 'no root' would earn full marks"
  expect outcome(spread, [5]) == "5: the mistake 'halved' would earn full marks"
  expect outcome(spread, [9]) == "9: the formula has no value, as it divides by zero"
  expect outcome(spread, [10]) == "3: the condition isn't met"
}

test "numeric choices are compared as they're displayed" {
  body = "{spread}\nstyle: choice\nmistake: near = 2.96"
  expect outcome(body, [3]) == "The variance is 2. What is the SD? [-16.7 | 1.0 | 1.4* | 2.0 | 3.0]"
  expect outcome(body, [4]) == "5: the mistake 'near' and the mistake 'no root' read the same"
  expect outcome(body, [5]) == "5: the mistake 'halved' would earn full marks"
}

test "an answer in words makes choices" {
  body = `
    draw: a from 1 to 2
    draw: b from 1 to 2
    ask: Which is larger, {a} or {b}?
    answer: if(a > b, "It's {a}", "It's {b}")
    mistake: backward = if(a > b, "It's {b}", "It's {a}")
    `
  expect outcome(body, [1, 0]) == "Which is larger, 2 or 1? [It's 1 | It's 2*]"
  expect outcome(body, [1, 1]) == "5: the answer and the mistake 'backward' read the same"
}
