import ./helpers { template }
import ./rejections { Rejection }

fn summary(question: Question) -> Text {
  match question.response {
    :number(key) => "{question.prompt} [{key.range.low}, {key.range.high}]"
    :choice(choices) => {
      marked =
        choices.items.map(choice => choice.text + if choice.mistake is none { "*" } else { "" })
      "{question.prompt} [{marked.sorted().join(" | ")}]"
    }
  }
}

fn outcome(body: Str, picks: [Int]) -> Text {
  version = Version(template(body), picks, 0) catch Rejection(e) { return "{e.line}: {e.reason}" }
  version.questions.map(question => summary(question)).join("\n\n")
}

test "the answer comes from the numbers as displayed" {
  body = `
    draw: n from 3 to 9
    let: p = 1 / n to 2 places
    given: A share {p} of 300 people agree.
    ask: How many is that?
    answer: 300 * p to 0 places
    `
  expect outcome(body, [0])
    == "A share 0.33 of 300 people agree.\nHow many is that?\nGive your answer as a whole number. [99.00, 99.00]"
}

const spread = `
  draw: variance from -1 to 9
  require: variance != 9
  ask: The variance is {variance}. What is the SD?
  answer: sqrt(variance) to 1 place
  tolerance: 5%
  mistake: no root = variance
  mistake: halved = variance / 2
  mistake: inverted = 100 / (variance - 8)
  `

test "a usable version has a range" {
  expect outcome(spread, [3])
    == "The variance is 2. What is the SD?\nRound your answer to 1 decimal place. [1.343, 1.485]"
}

test rounding_instruction {
  0 => "Give your answer as a whole number."
  1 => "Round your answer to 1 decimal place."
  9 => "Round your answer to 9 decimal places."
}

test "each rejection names its line" {
  expect outcome(spread, [0])
    == "5: the formula has no value, as a function or a power is undefined there"
  expect outcome(spread, [2]) == "5: the mistake 'no root' would earn full marks"
  expect outcome(spread, [5]) == "5: the mistake 'halved' would earn full marks"
  expect outcome(spread, [9]) == "9: the formula has no value, as it divides by zero"
  expect outcome(spread, [10]) == "3: the condition isn't met"
}

test "numeric choices are compared as they're displayed" {
  body = "{spread}\nstyle: choice\nmistake: near = 2.96"
  expect outcome(body, [3]) == "The variance is 2. What is the SD? [-16.7 | 1.0 | 1.4* | 2.0 | 3.0]"
  expect outcome(body, [4]) == "5: the mistake 'near' and the mistake 'no root' read the same"
  expect outcome(body, [5]) == "5: the mistake 'halved' would earn full marks"
}

test "an answer in words makes choices" {
  body = `
    draw: a from 1 to 2
    draw: b from 1 to 2
    ask: Which is larger, {a} or {b}?
    answer: if(a > b, "It's {a}", "It's {b}")
    mistake: backward = if(a > b, "It's {b}", "It's {a}")
    `
  expect outcome(body, [1, 0]) == "Which is larger, 2 or 1? [It's 1 | It's 2*]"
  expect outcome(body, [1, 1]) == "5: the answer and the mistake 'backward' read the same"
}

// The last part's range or choices, or why the version is rejected. Each draw has one option.
fn marking(body: Str) -> Text {
  text = outcome(body, List.filled(template(body).option_counts().size, 0))
  text.cut_last('[').1?.trim_suffix("]") else text
}

// The last line is line 13.
fn z_test(sd: Int, size: Int, difference: Str) -> Text {
  """
    draw: s from {sd}
    draw: n from {size}
    draw: d from {difference}
    given: The SD is \{s\}, the sample size is \{n\}, and the difference is \{d\}.
    part: se
      ask: What is the standard error?
      answer: s / sqrt(n) to 2 places
      restate: The standard error is \{se\}.
    part: z
      ask: What is the z statistic?
      answer: d / se to 2 places
      restate: The z statistic is \{z\}.

    """
}

// The share is shown as 0.33, along with what it's worked out from. The last line is line 5.
const shown_share = `
  draw: yes from 1
  draw: asked from 3
  let: p = yes / asked to 2 places
  given: {yes} of {asked} people agree, a share of {p}.

  `

const of_300 = "ask: How many of 300 would agree?\nanswer: p * 300 to 0 places\n"

test "the range stretches to an answer that's worked the long way" {
  expect marking(z_test(15, 30, "1.0") + "tolerance: 1%\nmistake: divided by the SD = d / s")
    == "0.3600, 0.3700"
  expect marking(z_test(7, 51, "-3.2")) == "-3.2700, -3.2600"
  expect marking(shown_share + of_300) == "99.00, 100.00"
}

test "a range that already has the long way's answer doesn't change" {
  expect marking(z_test(15, 30, "9.0") + "tolerance: 2%") == "3.2189, 3.3504"
}

test "a value is used as displayed if its sources aren't all shown" {
  expect marking(shown_share.replace(each(`{yes}`, `{asked}`, `{yes} of {asked}`), "Some") + of_300)
    == "99.00, 99.00"
}

test "round still rounds the long way" {
  expect marking(shown_share.replace("yes / asked", "round(yes / asked, 2)") + of_300)
    == "99.00, 99.00"
}

test "the long way doesn't round the steps between" {
  area = "part: area\nask: What's above z?\nanswer: 1 - normcdf(z) to 4 places\ntolerance: 1%"
  expect marking(z_test(4, 75, "1.0")) == "2.1650, 2.1740"
  expect marking(z_test(4, 75, "1.0") + area) == "0.014853, 0.015200"
}

test "a mistake is kept out of the stretched range, whichever way it's worked" {
  style = each("", "style: choice\n")
  expect marking(
    z_test(15, 30, "1.0") + "{style}tolerance: 1%\nmistake: used n + 1 = d / (s / sqrt(n + 1))"
  ) == "12: the mistake 'used n + 1' would earn full marks"
  expect marking("{shown_share}{of_300}{style}mistake: left one out = p * 300 - 1")
    == "7: the mistake 'left one out' would earn full marks"
}

test "a formula with no value the long way counts only as displayed" {
  body = `
    draw: n from 7
    draw: p from 0.4
    given: Each of {n} seeds sprouts with probability {p}.
    part: k
      ask: How many would you expect to sprout?
      answer: n * p to 0 places
    part: chance
      ask: What is the probability that exactly that many do?
      answer: binompdf(k, n, p) to 3 places
    `
  expect marking(body) == "0.29000, 0.29031"
}

test "a step with no value the long way stays as displayed, and the others are still reworked" {
  body = `
    let: k = yes * 2.8 to 0 places
    let: ways = fact(k) to 0 places
    given: There are {ways} ways.
    ask: How many?
    answer: p * 300 + ways to 0 places
    `
  expect marking(shown_share + body) == "105.00, 106.00"

  // The share is reworked even if it comes after the step that has no value.
  later = "let: q = yes / asked to 2 places\n" + `given: The share is {q}.`
  expect marking(shown_share + body.replace("ask:", "{later}\nask:").replace("p * 300", "q * 300"))
    == "105.00, 106.00"
}

test "a mistake is worked the long way even if the answer can't be, and the other way around" {
  expect marking(
    "{shown_share}ask: How many?\nanswer: fact(p * 100 - 30) to 0 places\nmistake: odd = p * 300 - 94"
  ) == "7: the mistake 'odd' would earn full marks"
  expect marking("{shown_share}{of_300}mistake: odd = fact(p * 100 - 30)") == "99.00, 100.00"
}

test "the long way goes back only as far as the question shows" {
  // The standard error stays at 0.46, so z is 2.17391 and not 2.16506.
  body = z_test(4, 75, "1.0").replace(`The SD is {s}`, `The error is small`)
  twice = `part: twice` + "\nask: Given \{se\}, what is 100 z?\nanswer: 100 * z to 0 places"
  expect marking(body.replace("the standard error?", `{s} over root n?`) + twice)
    == "217.00, 217.40"
}

test "a source is shown if it's quoted in words that are" {
  counts = each(`"{yes} of {asked}"`, `if(yes = 1, "{yes} in {asked}", "Several")`)
  given = "let: counts = {counts}\nlet: start = counts\ngiven: \{start\}"
  expect marking(shown_share.replace(`given: {yes} of {asked}`, given) + of_300) == "99.00, 100.00"
}

test "words that are shown are taken as they stand" {
  body = `
    let: size = if(p > 0.33, "large", "small")
    ask: That's {size}. How many?
    answer: if(size = "large", 2, 1) to 0 places
    `
  expect marking(shown_share + body) == "1.00, 1.00"
}

test "a mistake's hidden steps are reworked if they follow from a reworked value" {
  steps =
    each("mistake: slip = answer - 1", "let: w = p * 300 - 0.8 to 0 places\nmistake: slip = w")
  expect marking(shown_share + of_300 + steps) == "7: the mistake 'slip' would earn full marks"
}

test "a rounding that isn't shown makes no long way" {
  body = shown_share.replace(`, a share of {p}`, "")
    + "ask: How many?\nanswer: 300 * yes / asked to 0 places"
  expect marking("{body}\nmistake: rounded early = round(p, 2) * 300") == "100.00, 100.00"
  expect marking("{body}\nmistake: rounded early = p * 300")
    == "7: the mistake 'rounded early' {unseen}"
}

const verdict = `
  part: verdict
    ask: Is z at least 1.96?
    answer: if(z >= 1.96, "Yes", "No")
    mistake: reversed = if(z >= 1.96, "No", "Yes")
  `

test "an answer in words is rejected if the long way leads it to a wrong choice" {
  // z is shown as 1.96, and is 1.9486 the long way.
  expect marking(z_test(4, 75, "0.9") + verdict) == "16: the long way leads to a different answer"
  expect marking(z_test(4, 75, "1.0") + verdict) == "No | Yes*"
}

test "the long way can't lead to a wrong choice that quotes a number, or to words not on offer" {
  quoting = verdict.replace(`"Yes"`, `"Yes, it's {z}"`).replace(`"No"`, `"No, it's {z}"`)
  unlisted =
    verdict.replace(`"Yes", "No"`, `"Yes", "Nearly"`).replace(`if(z >= 1.96, "No", "Yes")`, `"No"`)
  expect marking(z_test(4, 75, "0.9") + each(quoting, unlisted))
    == "16: the long way leads to a different answer"
}

test "a mistake in words is rejected if the long way leads it to the right choice" {
  body = z_test(4, 75, "0.9") + verdict.replace(`z >= 1.96, "Yes"`, `z >= 1, "Yes"`)
  expect marking(body) == "16: the mistake 'reversed' would earn full marks"
}

// The total is 99 as displayed, and 100 the long way.
fn quoted_total(mistake: Str) -> Text {
  body = `
    let: total = p * 300 to 0 places
    ask: How many of 300 would agree?
    answer: "About {total}"
    mistake: slip = "About {other}"
    `
  marking("{shown_share}let: other = {mistake} to 0 places\n{body}")
}

test quoted_total {
  "(1 - p) * 300" => "About 201 | About 99*"
  "100"           => "9: the long way leads to a different answer"
  "p * 300 - 1"   => "9: the mistake 'slip' would earn full marks"
  "p * 900 - 200" => "9: the mistake 'slip' would earn full marks"
}

test "words with no value the long way count only as displayed" {
  body = `
    ask: Is it odd?
    answer: if(fact(p * 100) > 1, "No", "Yes")
    mistake: reversed = if(fact(p * 100) > 1, "Yes", "No")
    `
  expect marking(shown_share + body) == "No* | Yes"
}

test "a version is rejected if the long way has a value that's too long to work out" {
  // The chance is 0.445 from the displayed 0.006, and about 0.412 the long way.
  start = `
    draw: z from 2.5
    let: p = 1 - normcdf(z) to 3 places
    let: chance = binomcdf(5, 1000, p)
    ask: A share {p} lies above {z}. How likely is it that at most 5 of 1000 do?

    `
  ending = each(
    "answer: chance to 3 places",
    "answer: binomcdf(5, 1000, p) to 3 places",
    "answer: p to 3 places\nmistake: other = binomcdf(5, 1000, p)",
    `answer: if(binomcdf(5, 1000, p) > 0.43, "Often", "Seldom")` + "\nmistake: other = \"Never\"",
  )
  expect marking(start + ending) == "6: the long way needs a number that's too long to work with"
}

test "two standard errors that are the same are marked as the same" {
  body = `
    let: first = 2 / sqrt(8)
    let: second = 3 / sqrt(18)
    ask: Which has the smaller standard error, s = 2 with n = 8, or s = 3 with n = 18?
    answer: if(first < second, "First", if(first > second, "Second", "Neither"))
    mistake: went by s = "First"
    `
  expect marking(body) == "First | Neither*"
}

test "a Poisson probability is right when its rate is large" {
  // The probability is 0.0141033.
  body = `
    draw: rate from 800
    ask: Calls average {rate} a day. What is the probability of just that many?
    answer: exp(-rate) * rate^rate / fact(rate) to 4 places
    `
  expect marking(body) == "0.014100, 0.014104"
}

test "two tails that mirror each other are marked as equally likely" {
  body = `
    let: below = normcdf(-1.5)
    let: above = 1 - normcdf(1.5)
    ask: Which is likelier, Z below -1.5 or Z above 1.5?
    answer: if(below > above, "Below", if(below < above, "Above", "Neither"))
    mistake: went by the sign = "Above"
    `
  expect marking(body) == "Above | Neither*"
}

test "a probability that's very nearly 1 isn't marked as a certainty" {
  body = `
    ask: Are 200 tosses of a coin certain to give a head?
    answer: if(1 - 0.5^200 < 1, "No", "Yes")
    mistake: hedged = "It depends"
    `
  expect marking(body) == "It depends | No*"
}

test "a root that's reworked the long way has its error removed" {
  // The long way comes to just 2.35, which rounds up.
  body = `
    draw: v from 2.35
    let: s = sqrt(v) to 2 places
    ask: The root of {v} is {s}. What is its square?
    answer: s^2 to 1 place
    `
  expect marking(body) == "2.300, 2.400"
}

test "a value isn't shown if it's only quoted in a branch that isn't taken" {
  body = `
    let: size = if(p > 0.33, "large", "small")
    let: hint = if(asked > 5, "That's {size}.", "There's no hint.")
    ask: {hint} Score 2 if the share is over 0.33, or else 1.
    answer: if(size = "large", 2, 1) to 0 places
    `
  expect marking(shown_share + body) == "1.00, 2.00"

  counts = `let: counts = if(asked > 5, "{yes} of {asked}", "Several")` + "\ngiven: \{counts\}"
  expect marking(shown_share.replace(`given: {yes} of {asked}`, counts) + of_300) == "99.00, 99.00"
}

const center = `
  draw: a from 10.0
  draw: b from 10.4
  draw: c from 10.8
  given: The weights are {a}, {b} and {c}.
  part: average
    ask: What is their mean?
    answer: mean(a, b, c) to 0 places
  part: middle
    ask: What is their median?

  `

const unseen = "would earn full marks without a rounding that its question doesn't show"

test "a mistake is checked without the rounding of an earlier answer that isn't restated" {
  // The mean was asked for as 10, but here a student who gives it types 10.4.
  median = "{center}answer: median(a, b, c) to 1 place\n"
  expect marking("{median}mistake: gave the mean = average")
    == "11: the mistake 'gave the mean' {unseen}"
  expect marking("{median}mistake: rounded it = round(average, 0)") == "10.400, 10.400"

  in_words = `
    answer: if(median(a, b, c) > 10.2, "Over 10.2", "Not over 10.2")
    mistake: used the mean = if(average > 10.2, "Over 10.2", "Not over 10.2")
    `
  expect marking(center + in_words) == "11: the mistake 'used the mean' {unseen}"
}

test "a mistake is checked without the rounding of its own answer" {
  // The range ends at 0.5074, and the complement is 0.505 to a student who hasn't rounded yet.
  body = `
    draw: yes from 49
    ask: {yes} of 99 people agree. What share is that?
    answer: yes / 99 to 2 places
    tolerance: 2.5%
    mistake: complement = 1 - answer
    `
  expect marking(body) == "4: the mistake 'complement' {unseen}"
}

test "a mistake is checked without a rounding that an earlier part quoted in words" {
  body = center.replace(
    "ask: What is their mean?",
    `let: rough = mean(a, b, c) to 0 places`
      + "\n"
      + `let: hint = "about {rough}"`
      + "\n"
      + `ask: Is it {hint}?`,
  )
  expect marking("{body}answer: median(a, b, c) to 1 place\nmistake: gave the mean = rough")
    == "13: the mistake 'gave the mean' {unseen}"
}

// The last line is line 7.
const parcels = `
  draw: a from 10.0
  draw: b from 10.4
  draw: c from 10.8
  draw: other from 10.4
  given: Three parcels weigh {a}, {b} and {c} kg.
  let: m = mean(a, b, c) to 0 places

  `

const gave_the_mean = `
  part: middle
    ask: What is the median?
    answer: median(a, b, c) to 1 place
    mistake: gave the mean = m

  `

test "a mistake is checked without the rounding of a let that a later part shows, or none does" {
  load = `
    part: load
      ask: Their mean is about {m} kg. What would 50 such parcels weigh?
      answer: 50 * m to 0 places
    `
  expect marking(parcels + gave_the_mean + each(load, ""))
    == "10: the mistake 'gave the mean' {unseen}"
}

test "a mistake in words is checked without the rounding of a hidden let" {
  body = `
    ask: Is the median above 10.2?
    answer: if(median(a, b, c) > 10.2, "Yes", "No")
    mistake: used the mean = if(m > 10.2, "Yes", "No")
    `
  expect marking(parcels + body) == "9: the mistake 'used the mean' {unseen}"
}

test "a hidden let stays rounded if it uses round, or its sources aren't shown" {
  formula = each("round(mean(a, b, c), 0)", "other")
  expect marking(parcels.replace("mean(a, b, c)", formula) + gave_the_mean) == "10.400, 10.400"
}

test "a mistake's choice keeps a hidden let's rounding" {
  body = gave_the_mean.replace("median(a, b, c)", "c + 1") + "style: choice"
  expect marking(parcels + body) == "10.0 | 11.8*"
}

test "a mistake is checked without an earlier answer's rounding, while a let keeps its own" {
  // The mistake is 10 with both roundings, 10.8 with neither, and 10.4 with just the let's.
  body = `
    answer: median(a, b, c) to 1 place
    let: gap = c - b to 0 places
    mistake: added the gap = average + gap
    `
  expect marking(center + body) == "11: the mistake 'added the gap' {unseen}"
}

const rivals = "the long way's answer is at least as near to the mistake"
const strays = "could end up nearest to the right choice"

test "numeric choices are rejected if correct work is nearer to a wrong one" {
  // The choices are 3.83 and 3.76, and the long way gives 3.79.
  body = `
    draw: n from 71
    draw: sigma from 4
    draw: xbar from 101.8
    let: se = sigma / sqrt(n) to 2 places
    ask: A sample of {n} has mean {xbar}. The SD is {sigma}, so the standard error is {se}. Find z.
    answer: (xbar - 100) / se to 2 places
    mistake: used n - 1 = (xbar - 100) / (sigma / sqrt(n - 1))

    `
  expect marking(body + "style: choice") == "7: {rivals} 'used n - 1' as to the right choice"
  expect marking(body) == "3.7900, 3.8300"
}

// The answer is 990 as displayed, and 1000 the long way.
fn choices_of_3000(mistakes: [Str]) -> Text {
  listed = mistakes.map(mistake => "mistake: {mistake} = {mistake}\n").join("")
  marking(
    "{shown_share}ask: How many of 3000?\nanswer: p * 3000 to 0 places\nstyle: choice\n{listed}"
  )
}

test "a tie between two choices could go to either" {
  expect choices_of_3000(["1010"]) == "7: {rivals} '1010' as to the right choice"
  expect choices_of_3000(["1011"]) == "1011 | 990*"
  expect choices_of_3000(["p * 3000 - 20"]) == "7: the mistake 'p * 3000 - 20' {strays}"
  expect choices_of_3000(["p * 3000 - 21"]) == "969 | 990*"
}

test "a result and the choices are rounded before they're compared" {
  expect choices_of_3000(["1010.4"]) == "7: {rivals} '1010.4' as to the right choice"
  expect choices_of_3000(["p * 3000 - 20.4"]) == "7: the mistake 'p * 3000 - 20.4' {strays}"
}

test "a mistake may end up nearest to another mistake's choice" {
  expect choices_of_3000(["p * 3000 - 20", "985"]) == "970 | 985 | 990*"
}

test "a mistake can't be nearest to the right choice without its hidden rounding" {
  // The choices are 10.0 and 10.8, and the unrounded mean is halfway between them.
  body = gave_the_mean.replace("median(a, b, c)", "c") + "style: choice"
  expect marking(parcels + body) == "10: the mistake 'gave the mean' {strays}"
}

test "nearness isn't checked for numbers that are quoted among words" {
  body = `
    let: total = p * 3000 to 0 places
    ask: How many of 3000?
    answer: "About {total}"
    mistake: slip = "About 1001"
    `
  expect marking(shown_share + body) == "About 1001 | About 990*"
}

const too_far =
  "the long way's answer is too far from the displayed values' answer, so try showing more places"

test "a version is rejected if the long way moves its answer too far" {
  // z is 0.40 from the displayed share, and 0.20 the long way.
  body = `
    draw: x from 182
    draw: n from 400
    let: p = x / n to 2 places
    ask: {x} of {n} agree, a share of {p}. What is z, against 0.45?
    answer: (p - 0.45) / sqrt(0.45 * 0.55 / n) to 2 places
    tolerance: 1%
    `
  expect marking(body) == "6: {too_far}"
  expect marking(body.replace("x / n to 2", "x / n to 3")) == "0.1989, 0.2031"
  expect marking("{shown_share}ask: How many more?\nanswer: if(p > 0.33, 500, 100) to 0 places")
    == "7: {too_far}"
}

// The share is shown to 1 place.
fn rough_share(yes: Int, asked: Int, answer: Str) -> Text {
  marking("""
    draw: yes from {yes}
    draw: asked from {asked}
    let: p = yes / asked to 1 place
    ask: \{yes\} of \{asked\} agree, a share of \{p\}. How many would agree?
    answer: {answer}
    """)
}

test "the long way may move an answer by a tenth, its tolerance or one in its last place" {
  expect rough_share(11, 100, "p * 300 to 0 places") == "30.00, 33.00"
  expect rough_share(9, 100, "p * -300 to 0 places") == "-30.00, -27.00"
  expect rough_share(111, 1000, "p * 300 to 0 places") == "6: {too_far}"
  expect rough_share(111, 1000, "p * 300 to 0 places\ntolerance: 11%") == "26.70, 33.30"
  expect rough_share(111, 1000, "p * 300 to 0 places\ntolerance: 10.9%") == "6: {too_far}"
  expect rough_share(1, 8, "p * 40 to 0 places") == "4.00, 5.00"
  expect rough_share(1, 8, "p * 41 to 0 places") == "6: {too_far}"
}

test "the long way may move a numeric choice only as far as a typed answer" {
  choices = "p * 300 to 0 places\nstyle: choice\nmistake: counted the others = (1 - p) * 300"
  expect rough_share(11, 100, choices) == "270 | 30*"
  expect rough_share(12, 100, choices) == "6: {too_far}"
}

test "a root's error doesn't take an answer past the limit, but any exact excess does" {
  // The root of 0.121 is a tenth more than that of 0.1, and the root of 0.081 a tenth less.
  expect rough_share(each(121, 81), 1000, "sqrt({each(1..30)} * p) to 3 places") != "6: {too_far}"
  expect rough_share(122, 1000, "sqrt(p) to 3 places") == "6: {too_far}"
  expect rough_share(11, 100, "p * 300 - 0.1^50 to 0 places") == "6: {too_far}"
}

// The total is 70 as displayed, and 100 the long way. The answer is on line 7 if it comes first.
fn of_700(body: Str) -> Text {
  start = `
    draw: x from 1
    draw: n from 7
    let: p = x / n to 1 place
    let: total = p * 700 to 0 places
    given: {x} of {n} agree, a share of {p}.

    `
  marking("{start}{body}\nmistake: vague = \"Some\"\nask: How many of 700 would?")
}

test "a number that the right choice quotes may move only as far as a typed answer" {
  expect of_700(`answer: "{total} people"` + each("", "\n" + `given: That's {total}.`))
    == "7: {too_far}"
  expect of_700(`answer: "A share of {p}"`) == "A share of 0.1* | Some"
}

test "moving too far is the reason given, even if a mistake would earn full marks" {
  slip = each("70", "100")
  expect of_700(`answer: "{total}"` + "\nmistake: slip = \"{slip}\"") == "7: {too_far}"
}

test "a number can't move too far if it's quoted through other words, in the branch that's taken" {
  lets = `
    let: crowd = if(x = 1, "{total} people", "Nobody")
    let: about = "About {crowd}"

    `
  expect of_700(lets + each("answer: about", `answer: if(n = 7, "{about}", "No")`))
    == "9: {too_far}"
  expect of_700(lets.replace("x = 1", "x = 2") + "answer: about") == "About Nobody* | Some"
  expect of_700(lets + `answer: if(n = 8, about, "No")`) == "No* | Some"
}

test "a number can't move too far in a branch that the long way takes to the same words" {
  body = `
    let: rival = 70 to 0 places
    answer: if(p > 0.1, "{total} people", "{rival} people")
    `
  expect of_700(body) == "8: {too_far}"
  expect of_700(body.replace("= 70", "= 71")) == "8: the long way leads to a different answer"
}

test "no value of a quoted data set can move too far" {
  body = `
    let: totals = VALUES to 0 places
    let: sizes = [1, 2] to 0 places
    let: picked = if(x = 1, totals, sizes)

    `
  quote = each(`answer: "{totals}"`, `answer: "{sizes, totals}"`, `answer: "{picked}"`)
  too_rough = each("[p * 700, 9000]", "[9000, p * 700]")
  expect of_700(body.replace("VALUES", too_rough) + quote) == "10: {too_far}"
  expect of_700(body.replace("VALUES", "[9000, 9000 + p * 700]") + quote).contains("9070")
}

test "a quoted data set can't gain or lose a value the long way" {
  sets = each("[1, 1], [1]", "[1], [1, 1]")
  expect of_700("let: ones = if(p > 0.1, {sets}) to 0 places\n" + `answer: "{ones}"`)
    == "8: {too_far}"
}

test "a number that's only in a wrong choice may move, and one that isn't reworked doesn't" {
  expect of_700(`answer: "Few"` + "\n" + `mistake: slip = "{total}"`) == "70 | Few* | Some"

  hidden_source = `
    draw: size from 700
    let: count = p * size to 0 places
    given: That's {count}.
    answer: "{count} at {p}"
    `
  expect of_700(hidden_source) == "70 at 0.1* | Some"

  shown_words = `
    let: crowd = "{total} people"
    given: Ann says {crowd}.
    answer: "Yes, {crowd}"
    mistake: slip = "No, {total}"
    `
  expect of_700(shown_words) == "No, 70 | Some | Yes, 70 people*"
}

// The thirds are 0.3, 0.7 and 1.3. The last line is line 5.
const shown_list = `
  draw: k from 1
  let: xs = k * [1, 2, 4] to 0 places
  let: thirds = xs / 3 to 1 place
  given: The thirds of {xs} are {thirds}.

  `

const thirty_times = "ask: What is 30 times their sum?\nanswer: sum(30 * thirds) to 0 places\n"

test "a rounded data set is worked from the digits that are shown" {
  expect outcome(shown_list.replace(` of {xs}`, "") + thirty_times, [0])
    == "The thirds are 0.3, 0.7, 1.3.\nWhat is 30 times their sum?\nGive your answer as a whole number. [69.00, 69.00]"
}

test "a rounded data set is reworked the long way, under the rules for a number" {
  expect marking(shown_list + thirty_times) == "69.00, 70.00"
  expect marking(shown_list.replace("xs / 3", "round(xs / 3, 1)") + thirty_times) == "69.00, 69.00"
  expect marking(shown_list.replace("1 place", "0 places") + thirty_times) == "7: {too_far}"
  expect marking("{shown_list}{thirty_times}mistake: slip = 207 * at(thirds, 1) + 1")
    == "7: the mistake 'slip' would earn full marks"
}

test "a data set is reworked whole or not at all" {
  // The long way, the first value divides by zero, and the second is 3 and not 2.7.
  body = `
    let: inverses = 1 / (thirds - 1 / 3) to 1 place
    ask: What is the second of {inverses}?
    answer: at(inverses, 2) to 1 place
    `
  expect marking(shown_list + body) == "2.700, 2.700"
  expect marking(shown_list + body.replace("1 / 3", "1 / 6").replace("2)", "1)")) == "8: {too_far}"
}

test "the long way may take a branch that has more values" {
  body = `
    let: picked = if(at(thirds, 1) > 0.3, [10, 10, 1], [10, 10]) to 0 places
    ask: What is the sum of {picked}?
    answer: sum(picked) to 0 places
    `
  expect marking(shown_list + body) == "20.00, 21.00"
}

test "words quote a reworked data set as displayed, and as a student would round it" {
  body = `
    let: scaled = 30 * thirds to 0 places
    ask: What is 30 times each?
    answer: "{scaled}"
    mistake: slip = "10, 20, 40"
    `
  expect marking(shown_list + body) == "8: the long way leads to a different answer"
  expect marking(shown_list + body.replace("40", "41")) == "10, 20, 41 | 9, 21, 39*"
}

test "a mistake is checked without the rounding of a hidden data set" {
  body = "ask: Well?\nanswer: 70 to 0 places\nmistake: slip = sum(30 * thirds)"
  expect marking(shown_list.replace(` are {thirds}`, "") + body) == "7: the mistake 'slip' {unseen}"
}

test "a rounded data set is reworked even if it's shown and used by another name" {
  pick = each("thirds", "if(k = 1, thirds, xs)", "if(at(thirds, 1) > 0.3, xs, thirds)")
  start = shown_list.replace("given:", "let: first = {pick}\nlet: it = first\ngiven:")
  body = start.replace(`{thirds}`, `{it}`) + thirty_times.replace("thirds", "it")
  expect marking(body) == "69.00, 70.00"
  expect marking(body + "mistake: slip = sum(30 * it) - 1")
    == "9: the mistake 'slip' would earn full marks"
}

test "pairs show their data sets for the long way, and words can quote reworked ones" {
  paired = shown_list.replace(`{xs} are {thirds}`, `each are {xs, thirds}`)
  expect marking(paired + thirty_times) == "69.00, 70.00"

  body = `
    let: scaled = 30 * thirds to 0 places
    ask: Which has 30 times each third?
    answer: "{xs, scaled}"
    mistake: slip = "(1, 10), (2, 20), (4, 40)"
    `
  expect marking(paired + body) == "8: the long way leads to a different answer"
  expect marking(paired + body.replace("(1, 10), (2, 20), ", ""))
    == "(1, 9), (2, 21), (4, 39)* | (4, 40)"
}

// Each mistake is labeled by its formula. The count is on line 2, and the answer on line 4.
fn offering(count: Int, answer: Str, mistakes: [Str]) -> Text {
  listed = mistakes.map(mistake => "mistake: {mistake} = {mistake}\n").join("")
  marking("choices: {count}\nask: Well?\nanswer: {answer}\nstyle: choice\n{listed}")
}

test "the first mistakes that read differently are offered" {
  expect offering(3, "10 to 0 places", ["30", "20", "40"]) == "10* | 20 | 30"
  expect offering(3, "10 to 0 places", ["20", "20.4", "30", "40", "40"]) == "10* | 20 | 30"
  expect offering(3, `"a"`, [`"b c"`, `"b  c"`, `"d"`, `"e"`]) == "a* | b c | d"
}

test "a version is rejected if too few mistakes read differently" {
  too_few = "2: too few mistakes read differently to fill 3 choices"
  expect offering(3, "10 to 0 places", ["20", "20.4", "19.5"]) == too_few
  expect offering(3, `"a"`, [`"b"`, `" b"`]) == too_few
}

test "a mistake that comes to the answer is never skipped, nor let off for being spare" {
  expect offering(2, "10 to 0 places", each(["10.2", "20"], ["20", "10.2"]))
    == "4: the mistake '10.2' would earn full marks"
  expect offering(2, `"a"`, [`" a"`, `"b"`]) == `4: the answer and the mistake '" a"' read the same`
  expect offering(2, `"a"`, [`"b"`, `" a"`]) == `4: the mistake '" a"' would earn full marks`
}

test "a spare mistake has to have a value, but may be blank" {
  expect offering(2, "10 to 0 places", ["20", "1 / 0"])
    == "7: the formula has no value, as it divides by zero"
  expect offering(2, `"a"`, [`"b"`, `" "`]) == "a* | b"
  expect offering(2, `"a"`, [`" "`, `"b"`]) == `4: the mistake '" "' is blank`
}

test "a spare mistake has to be nearer to a wrong choice that's offered" {
  expect offering(2, "10 to 0 places", ["20", "16"]) == "10* | 20"
  expect offering(2, "10 to 0 places", ["20", "15.4"]) == "4: the mistake '15.4' {strays}"
  expect offering(2, "10 to 0 places", ["20", "-90"]) == "4: the mistake '-90' {strays}"
}

test "a mistake has to be nearer to an offered one the long way, and without a hidden rounding" {
  two = "choices: 2\nask: How many of 3000?\nanswer: p * 3000 to 0 places\nstyle: choice\n"
  expect marking("{shown_share}{two}mistake: low = p * 3000 - 20\nmistake: spare = 975")
    == "8: the mistake 'low' {strays}"
  expect marking("{shown_share}{two}mistake: low = 970\nmistake: skipped = p * 3000 - 20")
    == "8: the mistake 'skipped' {strays}"

  body =
    gave_the_mean.replace("median(a, b, c)", "c").replace("mistake:", "mistake: a = a\nmistake:")
  expect marking(parcels + body + "style: choice\nchoices: 2")
    == "10: the mistake 'gave the mean' {strays}"
}

test "correct work may be nearer to a spare mistake, which no student can pick" {
  // The answer is 990 as displayed, and 1000 the long way.
  body = "ask: How many of 3000?\nanswer: p * 3000 to 0 places\nstyle: choice\n"
    + "mistake: far = 1011\nmistake: near = 1005\n"
  expect marking("{shown_share}{body}choices: 2") == "1011 | 990*"
  expect marking("{shown_share}{body}choices: 3") == "7: {rivals} 'near' as to the right choice"
}

test "a spare mistake in words is checked the long way, and without a hidden rounding" {
  spare = "mistake: other = \"Maybe\"\nchoices: 2\nmistake:"
  body = verdict.replace(`z >= 1.96, "Yes"`, `z >= 1, "Yes"`).replace("mistake:", spare)
  expect marking(z_test(4, 75, "0.9") + body) == "16: the mistake 'reversed' would earn full marks"
  expect marking(z_test(4, 75, "1.0") + body) == "Maybe | Yes*"

  hidden =
    "ask: Above 10.2?\nanswer: \"Yes\"\n{spare} used the mean = if(m > 10.2, \"Yes\", \"No\")"
  expect marking(parcels + hidden) == "9: the mistake 'used the mean' {unseen}"
}

test "correct work can't end in the words of a spare mistake" {
  // The answer is 99 as displayed and 100 the long way. The spare is 100, and then 101.
  body = `
    let: total = p * 300 to 0 places
    let: other = p * 300 + 1 to 0 places
    ask: How many of 300 would agree?
    answer: "About {total}"
    choices: 2
    mistake: guessed = "None"
    mistake: added one = "About {other}"
    `
  expect marking(shown_share + body) == "9: the long way leads to a different answer"
}

type Small = Int where 0 <= it <= 9
type Slips = List<Small> where it.size <= 8

test "the choices are just as if only the mistakes that were taken had been listed" (
  answer: Small,
  first: Small,
  rest: Slips,
  seed: u64,
) {
  in_words = each(false, true)
  slips = [first] + rest
  count = each(2..=slips.size + 1)
  var listed = "", short_list = "", taken = List<Int>()
  for i, slip in slips {
    // Equal slips are written differently, but read the same.
    formula = if in_words { "\"{slip}{" ".repeat(i)}\"" } else { "{slip} + 0.0{i}" }
    line = "mistake: m{i} = {formula}\n"
    listed.add(line)
    if taken.size < count - 1 and not taken.has(slip) {
      taken.push(slip)
      short_list.add(line)
    }
  }

  right = if in_words { "\"{answer}\"" } else { "{answer} to 0 places\nstyle: choice" }
  start = "ask: Well?\nanswer: {right}\n"
  is_fair = slips.all(slip => {
    if in_words {
      slip != answer
    } else {
      taken.any(choice => (slip - choice).abs() < (slip - answer).abs())
    }
  })

  is_usable = is_fair and taken.size == count - 1
  version = Version(template("{start}choices: {count}\n{listed}"), [], seed) catch Rejection(_) {
    expect not is_usable
    return
  }

  expect is_usable
  expect version.questions == Version(template(start + short_list), [], seed).questions
  expect version.questions[0].response is :choice(choices) and choices.items.size == count
}
