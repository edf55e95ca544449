// How the long way reworks numbers and data sets, in cases that are worked by hand.
import server/scenarios { CommandResult, run_command }
import ./main { with_bank }
import ./markings { marking, too_far }
import ./samples { of_300, shown_list, shown_share, thirty_times, z_test }

test "the range stretches to an answer that's worked the long way" {
  expect marking(z_test(15, 30, "1.0") + "tolerance: 1%\nmistake: divided by the SD = d / s")
    == "0.3600, 0.3700"
  expect marking(z_test(7, 51, "-3.2")) == "-3.2700, -3.2600"
  expect marking(shown_share + of_300) == "99.00, 100.00"
}

test "a range that already has the long way's answer doesn't change" {
  expect marking(z_test(15, 30, "9.0") + "tolerance: 2%") == "3.2189, 3.3504"
}

test "round still rounds the long way" {
  expect marking(shown_share.replace("yes / asked", "round(yes / asked, 2)") + of_300)
    == "99.00, 99.00"
}

test "the long way doesn't round the steps between" {
  area = "part: area\nask: What's above z?\nanswer: 1 - normcdf(z) to 4 places\ntolerance: 1%"
  expect marking(z_test(4, 75, "1.0")) == "2.1650, 2.1740"
  expect marking(z_test(4, 75, "1.0") + area) == "0.014853, 0.015200"
}

test "a mistake is kept out of the stretched range, whichever way it's worked" {
  style = each("", "style: choice\n")
  expect marking(
    z_test(15, 30, "1.0") + "{style}tolerance: 1%\nmistake: used n + 1 = d / (s / sqrt(n + 1))"
  ) == "12: the mistake 'used n + 1' would earn full marks"
  expect marking("{shown_share}{of_300}{style}mistake: left one out = p * 300 - 1")
    == "7: the mistake 'left one out' would earn full marks"
}

test "a mistake's hidden steps are reworked if they follow from a reworked value" {
  steps =
    each("mistake: slip = answer - 1", "let: w = p * 300 - 0.8 to 0 places\nmistake: slip = w")
  expect marking(shown_share + of_300 + steps) == "7: the mistake 'slip' would earn full marks"
}

test "a formula with no value the long way counts only as displayed" {
  body = `
    draw: n from 7
    draw: p from 0.4
    given: Each of {n} seeds sprouts with probability {p}.
    part: k
      ask: How many would you expect to sprout?
      answer: n * p to 0 places
    part: chance
      ask: What is the probability that exactly that many do?
      answer: binompdf(k, n, p) to 3 places
    `
  expect marking(body) == "0.29000, 0.29031"
}

test "a step with no value the long way stays as displayed, and the others are still reworked" {
  body = `
    let: k = yes * 2.8 to 0 places
    let: ways = fact(k) to 0 places
    given: There are {ways} ways.
    ask: How many?
    answer: p * 300 + ways to 0 places
    `
  expect marking(shown_share + body) == "105.00, 106.00"

  // The share is reworked even if it comes after the step that has no value.
  later = "let: q = yes / asked to 2 places\n" + `given: The share is {q}.`
  expect marking(shown_share + body.replace("ask:", "{later}\nask:").replace("p * 300", "q * 300"))
    == "105.00, 106.00"
}

test "a mistake is worked the long way even if the answer can't be, and the other way around" {
  expect marking(
    "{shown_share}ask: How many?\nanswer: fact(p * 100 - 30) to 0 places\nmistake: odd = p * 300 - 94"
  ) == "7: the mistake 'odd' would earn full marks"
  expect marking("{shown_share}{of_300}mistake: odd = fact(p * 100 - 30)") == "99.00, 100.00"
}

test "a version is rejected if the long way has a value that's too long to work out" {
  // The chance is 0.445 from the displayed 0.006, and about 0.412 the long way.
  start = `
    draw: z from 2.5
    let: p = 1 - normcdf(z) to 3 places
    let: chance = binomcdf(5, 1000, p)
    ask: A share {p} lies above {z}. How likely is it that at most 5 of 1000 do?

    `
  ending = each(
    "answer: chance to 3 places",
    "answer: binomcdf(5, 1000, p) to 3 places",
    "answer: p to 3 places\nmistake: other = binomcdf(5, 1000, p)",
    `answer: if(binomcdf(5, 1000, p) > 0.43, "Often", "Seldom")` + "\nmistake: other = \"Never\"",
  )
  expect marking(start + ending) == "6: the long way needs a number that's too long to work with"
}

test "a number that's too long the long way is reported for every kind of answer" with scenarios {
  text = `
    template: typed
    versions: 1
    draw: z from 2.5
    let: p = 1 - normcdf(z) to 3 places
    ask: A share {p} lies above {z}. How likely is it that at most 5 of 1000 do?
    answer: binomcdf(5, 1000, p) to 3 places

    template: numbers
    versions: 1
    draw: z from 2.5
    let: p = 1 - normcdf(z) to 3 places
    ask: A share {p} lies above {z}. How likely is it that at most 5 of 1000 do?
    answer: binomcdf(5, 1000, p) to 3 places
    style: choice
    mistake: gave the share = p

    template: words
    versions: 1
    draw: z from 2.5
    let: p = 1 - normcdf(z) to 3 places
    ask: A share {p} lies above {z}. How likely is it that at most 5 of 1000 do?
    answer: if(binomcdf(5, 1000, p) > 0.2, "Often", "Seldom")
    mistake: guessed = "Never"
    `
  gift = `
    // Made by quizpool with seed 1.

    `
  report = `
    typed: only 0 of 1 version from 1 draw, which is every combination
      1 rejected at line 6: the long way needs a number that's too long to work with
    numbers: only 0 of 1 version from 1 draw, which is every combination
      1 rejected at line 13: the long way needs a number that's too long to work with
    words: only 0 of 1 version from 1 draw, which is every combination
      1 rejected at line 22: the long way needs a number that's too long to work with
    Too few versions: typed, numbers, words

    `
  with_bank(text, () => {
    expect run_command("bank --format gift")
      == CommandResult { exit_code: 1, stdout: gift, stderr: report }
  })
}

test "a rounded data set is reworked the long way, under the rules for a number" {
  expect marking(shown_list + thirty_times) == "69.00, 70.00"
  expect marking(shown_list.replace("xs / 3", "round(xs / 3, 1)") + thirty_times) == "69.00, 69.00"
  expect marking(shown_list.replace("1 place", "0 places") + thirty_times) == "7: {too_far}"
  expect marking("{shown_list}{thirty_times}mistake: slip = 207 * at(thirds, 1) + 1")
    == "7: the mistake 'slip' would earn full marks"
}

test "a data set is reworked whole or not at all" {
  // The long way, the first value divides by zero, and the second is 3 and not 2.7.
  body = `
    let: inverses = 1 / (thirds - 1 / 3) to 1 place
    ask: What is the second of {inverses}?
    answer: at(inverses, 2) to 1 place
    `
  expect marking(shown_list + body) == "2.700, 2.700"
  expect marking(shown_list + body.replace("1 / 3", "1 / 6").replace("2)", "1)")) == "8: {too_far}"
}

test "the long way may take a branch that has more values" {
  body = `
    let: picked = if(at(thirds, 1) > 0.3, [10, 10, 1], [10, 10]) to 0 places
    ask: What is the sum of {picked}?
    answer: sum(picked) to 0 places
    `
  expect marking(shown_list + body) == "20.00, 21.00"
}
