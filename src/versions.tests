import ./helpers { template }
import ./markings { marking, outcome, rivals, strays, unseen }
import ./rejections { Rejection }
import ./samples { gave_the_mean, parcels, shown_list, shown_share, thirty_times, verdict, z_test }
import ./versions { Version }

test "the answer comes from the numbers as displayed" {
  body = `
    draw: n from 3 to 9
    let: p = 1 / n to 2 places
    given: A share {p} of 300 people agree.
    ask: How many is that?
    answer: 300 * p to 0 places
    `
  expect outcome(body, [0])
    == "A share 0.33 of 300 people agree.\nHow many is that?\nGive your answer as a whole number. [99.00, 99.00]"
}

const spread = `
  draw: variance from -1 to 9
  require: variance != 9
  ask: The variance is {variance}. What is the SD?
  answer: sqrt(variance) to 1 place
  tolerance: 5%
  mistake: no root = variance
  mistake: halved = variance / 2
  mistake: inverted = 100 / (variance - 8)
  `

test "a usable version has a range" {
  expect outcome(spread, [3])
    == "The variance is 2. What is the SD?\nRound your answer to 1 decimal place. [1.343, 1.485]"
}

test rounding_instruction {
  0 => "Give your answer as a whole number."
  1 => "Round your answer to 1 decimal place."
  9 => "Round your answer to 9 decimal places."
}

test "each rejection names its line" {
  expect outcome(spread, [0])
    == "5: the formula has no value, as a function or a power is undefined there"
  expect outcome(spread, [2]) == "5: the mistake 'no root' would earn full marks"
  expect outcome(spread, [5]) == "5: the mistake 'halved' would earn full marks"
  expect outcome(spread, [9]) == "9: the formula has no value, as it divides by zero"
  expect outcome(spread, [10]) == "3: the condition isn't met"
}

test "numeric choices are compared as they're displayed" {
  body = "{spread}\nstyle: choice\nmistake: near = 2.96"
  expect outcome(body, [3]) == "The variance is 2. What is the SD? [-16.7 | 1.0 | 1.4* | 2.0 | 3.0]"
  expect outcome(body, [4]) == "5: the mistake 'near' and the mistake 'no root' read the same"
  expect outcome(body, [5]) == "5: the mistake 'halved' would earn full marks"
}

test "an answer in words makes choices" {
  body = `
    draw: a from 1 to 2
    draw: b from 1 to 2
    ask: Which is larger, {a} or {b}?
    answer: if(a > b, "It's {a}", "It's {b}")
    mistake: backward = if(a > b, "It's {b}", "It's {a}")
    `
  expect outcome(body, [1, 0]) == "Which is larger, 2 or 1? [It's 1 | It's 2*]"
  expect outcome(body, [1, 1]) == "5: the answer and the mistake 'backward' read the same"
}

test "an answer in words is rejected if the long way leads it to a wrong choice" {
  // z is shown as 1.96, and is 1.9486 the long way.
  expect marking(z_test(4, 75, "0.9") + verdict) == "16: the long way leads to a different answer"
  expect marking(z_test(4, 75, "1.0") + verdict) == "No | Yes*"
}

test "the long way can't lead to a wrong choice that quotes a number, or to words not on offer" {
  quoting = verdict.replace(`"Yes"`, `"Yes, it's {z}"`).replace(`"No"`, `"No, it's {z}"`)
  unlisted =
    verdict.replace(`"Yes", "No"`, `"Yes", "Nearly"`).replace(`if(z >= 1.96, "No", "Yes")`, `"No"`)
  expect marking(z_test(4, 75, "0.9") + each(quoting, unlisted))
    == "16: the long way leads to a different answer"
}

test "a mistake in words is rejected if the long way leads it to the right choice" {
  body = z_test(4, 75, "0.9") + verdict.replace(`z >= 1.96, "Yes"`, `z >= 1, "Yes"`)
  expect marking(body) == "16: the mistake 'reversed' would earn full marks"
}

// The total is 99 as displayed, and 100 the long way.
fn quoted_total(mistake: Str) -> Text {
  body = `
    let: total = p * 300 to 0 places
    ask: How many of 300 would agree?
    answer: "About {total}"
    mistake: slip = "About {other}"
    `
  marking("{shown_share}let: other = {mistake} to 0 places\n{body}")
}

test quoted_total {
  "(1 - p) * 300" => "About 201 | About 99*"
  "100"           => "9: the long way leads to a different answer"
  "p * 300 - 1"   => "9: the mistake 'slip' would earn full marks"
  "p * 900 - 200" => "9: the mistake 'slip' would earn full marks"
}

test "words with no value the long way count only as displayed" {
  body = `
    ask: Is it odd?
    answer: if(fact(p * 100) > 1, "No", "Yes")
    mistake: reversed = if(fact(p * 100) > 1, "Yes", "No")
    `
  expect marking(shown_share + body) == "No* | Yes"
}

test "two standard errors that are the same are marked as the same" {
  body = `
    let: first = 2 / sqrt(8)
    let: second = 3 / sqrt(18)
    ask: Which has the smaller standard error, s = 2 with n = 8, or s = 3 with n = 18?
    answer: if(first < second, "First", if(first > second, "Second", "Neither"))
    mistake: went by s = "First"
    `
  expect marking(body) == "First | Neither*"
}

test "a Poisson probability is right when its rate is large" {
  // The probability is 0.0141033.
  body = `
    draw: rate from 800
    ask: Calls average {rate} a day. What is the probability of just that many?
    answer: exp(-rate) * rate^rate / fact(rate) to 4 places
    `
  expect marking(body) == "0.014100, 0.014104"
}

test "two tails that mirror each other are marked as equally likely" {
  body = `
    let: below = normcdf(-1.5)
    let: above = 1 - normcdf(1.5)
    ask: Which is likelier, Z below -1.5 or Z above 1.5?
    answer: if(below > above, "Below", if(below < above, "Above", "Neither"))
    mistake: went by the sign = "Above"
    `
  expect marking(body) == "Above | Neither*"
}

test "a probability that's very nearly 1 isn't marked as a certainty" {
  body = `
    ask: Are 200 tosses of a coin certain to give a head?
    answer: if(1 - 0.5^200 < 1, "No", "Yes")
    mistake: hedged = "It depends"
    `
  expect marking(body) == "It depends | No*"
}

test "a root that's reworked the long way has its error removed" {
  // The long way comes to just 2.35, which rounds up.
  body = `
    draw: v from 2.35
    let: s = sqrt(v) to 2 places
    ask: The root of {v} is {s}. What is its square?
    answer: s^2 to 1 place
    `
  expect marking(body) == "2.300, 2.400"
}

const center = `
  draw: a from 10.0
  draw: b from 10.4
  draw: c from 10.8
  given: The weights are {a}, {b} and {c}.
  part: average
    ask: What is their mean?
    answer: mean(a, b, c) to 0 places
  part: middle
    ask: What is their median?

  `

test "a mistake is checked without the rounding of an earlier answer that isn't restated" {
  // The mean was asked for as 10, but here a student who gives it types 10.4.
  median = "{center}answer: median(a, b, c) to 1 place\n"
  expect marking("{median}mistake: gave the mean = average")
    == "11: the mistake 'gave the mean' {unseen}"
  expect marking("{median}mistake: rounded it = round(average, 0)") == "10.400, 10.400"

  in_words = `
    answer: if(median(a, b, c) > 10.2, "Over 10.2", "Not over 10.2")
    mistake: used the mean = if(average > 10.2, "Over 10.2", "Not over 10.2")
    `
  expect marking(center + in_words) == "11: the mistake 'used the mean' {unseen}"
}

test "a mistake is checked without the rounding of its own answer" {
  // The range ends at 0.5074, and the complement is 0.505 to a student who hasn't rounded yet.
  body = `
    draw: yes from 49
    ask: {yes} of 99 people agree. What share is that?
    answer: yes / 99 to 2 places
    tolerance: 2.5%
    mistake: complement = 1 - answer
    `
  expect marking(body) == "4: the mistake 'complement' {unseen}"
}

test "a mistake is checked without a rounding that an earlier part quoted in words" {
  body = center.replace(
    "ask: What is their mean?",
    `let: rough = mean(a, b, c) to 0 places`
      + "\n"
      + `let: hint = "about {rough}"`
      + "\n"
      + `ask: Is it {hint}?`,
  )
  expect marking("{body}answer: median(a, b, c) to 1 place\nmistake: gave the mean = rough")
    == "13: the mistake 'gave the mean' {unseen}"
}

test "a mistake is checked without the rounding of a let that a later part shows, or none does" {
  load = `
    part: load
      ask: Their mean is about {m} kg. What would 50 such parcels weigh?
      answer: 50 * m to 0 places
    `
  expect marking(parcels + gave_the_mean + each(load, ""))
    == "10: the mistake 'gave the mean' {unseen}"
}

test "a mistake in words is checked without the rounding of a hidden let" {
  body = `
    ask: Is the median above 10.2?
    answer: if(median(a, b, c) > 10.2, "Yes", "No")
    mistake: used the mean = if(m > 10.2, "Yes", "No")
    `
  expect marking(parcels + body) == "9: the mistake 'used the mean' {unseen}"
}

test "a hidden let stays rounded if it uses round, or its sources aren't shown" {
  formula = each("round(mean(a, b, c), 0)", "other")
  expect marking(parcels.replace("mean(a, b, c)", formula) + gave_the_mean) == "10.400, 10.400"
}

test "a mistake's choice keeps a hidden let's rounding" {
  body = gave_the_mean.replace("median(a, b, c)", "c + 1") + "style: choice"
  expect marking(parcels + body) == "10.0 | 11.8*"
}

test "a mistake is checked without an earlier answer's rounding, while a let keeps its own" {
  // The mistake is 10 with both roundings, 10.8 with neither, and 10.4 with just the let's.
  body = `
    answer: median(a, b, c) to 1 place
    let: gap = c - b to 0 places
    mistake: added the gap = average + gap
    `
  expect marking(center + body) == "11: the mistake 'added the gap' {unseen}"
}

test "numeric choices are rejected if correct work is nearer to a wrong one" {
  // The choices are 3.83 and 3.76, and the long way gives 3.79.
  body = `
    draw: n from 71
    draw: sigma from 4
    draw: xbar from 101.8
    let: se = sigma / sqrt(n) to 2 places
    ask: A sample of {n} has mean {xbar}. The SD is {sigma}, so the standard error is {se}. Find z.
    answer: (xbar - 100) / se to 2 places
    mistake: used n - 1 = (xbar - 100) / (sigma / sqrt(n - 1))

    `
  expect marking(body + "style: choice") == "7: {rivals} 'used n - 1' as to the right choice"
  expect marking(body) == "3.7900, 3.8300"
}

// The answer is 990 as displayed, and 1000 the long way.
fn choices_of_3000(mistakes: [Str]) -> Text {
  listed = mistakes.map(mistake => "mistake: {mistake} = {mistake}\n").join("")
  marking(
    "{shown_share}ask: How many of 3000?\nanswer: p * 3000 to 0 places\nstyle: choice\n{listed}"
  )
}

test "a tie between two choices could go to either" {
  expect choices_of_3000(["1010"]) == "7: {rivals} '1010' as to the right choice"
  expect choices_of_3000(["1011"]) == "1011 | 990*"
  expect choices_of_3000(["p * 3000 - 20"]) == "7: the mistake 'p * 3000 - 20' {strays}"
  expect choices_of_3000(["p * 3000 - 21"]) == "969 | 990*"
}

test "a result and the choices are rounded before they're compared" {
  expect choices_of_3000(["1010.4"]) == "7: {rivals} '1010.4' as to the right choice"
  expect choices_of_3000(["p * 3000 - 20.4"]) == "7: the mistake 'p * 3000 - 20.4' {strays}"
}

test "a mistake may end up nearest to another mistake's choice" {
  expect choices_of_3000(["p * 3000 - 20", "985"]) == "970 | 985 | 990*"
}

test "a mistake can't be nearest to the right choice without its hidden rounding" {
  // The choices are 10.0 and 10.8, and the unrounded mean is halfway between them.
  body = gave_the_mean.replace("median(a, b, c)", "c") + "style: choice"
  expect marking(parcels + body) == "10: the mistake 'gave the mean' {strays}"
}

test "nearness isn't checked for numbers that are quoted among words" {
  body = `
    let: total = p * 3000 to 0 places
    ask: How many of 3000?
    answer: "About {total}"
    mistake: slip = "About 1001"
    `
  expect marking(shown_share + body) == "About 1001 | About 990*"
}

test "a rounded data set is worked from the digits that are shown" {
  expect outcome(shown_list.replace(` of {xs}`, "") + thirty_times, [0])
    == "The thirds are 0.3, 0.7, 1.3.\nWhat is 30 times their sum?\nGive your answer as a whole number. [69.00, 69.00]"
}

test "words quote a reworked data set as displayed, and as a student would round it" {
  body = `
    let: scaled = 30 * thirds to 0 places
    ask: What is 30 times each?
    answer: "{scaled}"
    mistake: slip = "10, 20, 40"
    `
  expect marking(shown_list + body) == "8: the long way leads to a different answer"
  expect marking(shown_list + body.replace("40", "41")) == "10, 20, 41 | 9, 21, 39*"
}

test "a mistake is checked without the rounding of a hidden data set" {
  body = "ask: Well?\nanswer: 70 to 0 places\nmistake: slip = sum(30 * thirds)"
  expect marking(shown_list.replace(` are {thirds}`, "") + body) == "7: the mistake 'slip' {unseen}"
}

// Each mistake is labeled by its formula. The count is on line 2, and the answer on line 4.
fn offering(count: Int, answer: Str, mistakes: [Str]) -> Text {
  listed = mistakes.map(mistake => "mistake: {mistake} = {mistake}\n").join("")
  marking("choices: {count}\nask: Well?\nanswer: {answer}\nstyle: choice\n{listed}")
}

test "the first mistakes that read differently are offered" {
  expect offering(3, "10 to 0 places", ["30", "20", "40"]) == "10* | 20 | 30"
  expect offering(3, "10 to 0 places", ["20", "20.4", "30", "40", "40"]) == "10* | 20 | 30"
  expect offering(3, `"a"`, [`"b c"`, `"b  c"`, `"d"`, `"e"`]) == "a* | b c | d"
}

test "a version is rejected if too few mistakes read differently" {
  too_few = "2: too few mistakes read differently to fill 3 choices"
  expect offering(3, "10 to 0 places", ["20", "20.4", "19.5"]) == too_few
  expect offering(3, `"a"`, [`"b"`, `" b"`]) == too_few
}

test "a mistake that comes to the answer is never skipped, nor let off for being spare" {
  expect offering(2, "10 to 0 places", each(["10.2", "20"], ["20", "10.2"]))
    == "4: the mistake '10.2' would earn full marks"
  expect offering(2, `"a"`, [`" a"`, `"b"`]) == `4: the answer and the mistake '" a"' read the same`
  expect offering(2, `"a"`, [`"b"`, `" a"`]) == `4: the mistake '" a"' would earn full marks`
}

test "a spare mistake has to have a value, but may be blank" {
  expect offering(2, "10 to 0 places", ["20", "1 / 0"])
    == "7: the formula has no value, as it divides by zero"
  expect offering(2, `"a"`, [`"b"`, `" "`]) == "a* | b"
  expect offering(2, `"a"`, [`" "`, `"b"`]) == `4: the mistake '" "' is blank`
}

test "a spare mistake has to be nearer to a wrong choice that's offered" {
  expect offering(2, "10 to 0 places", ["20", "16"]) == "10* | 20"
  expect offering(2, "10 to 0 places", ["20", "15.4"]) == "4: the mistake '15.4' {strays}"
  expect offering(2, "10 to 0 places", ["20", "-90"]) == "4: the mistake '-90' {strays}"
}

test "a mistake has to be nearer to an offered one the long way, and without a hidden rounding" {
  two = "choices: 2\nask: How many of 3000?\nanswer: p * 3000 to 0 places\nstyle: choice\n"
  expect marking("{shown_share}{two}mistake: low = p * 3000 - 20\nmistake: spare = 975")
    == "8: the mistake 'low' {strays}"
  expect marking("{shown_share}{two}mistake: low = 970\nmistake: skipped = p * 3000 - 20")
    == "8: the mistake 'skipped' {strays}"

  body =
    gave_the_mean.replace("median(a, b, c)", "c").replace("mistake:", "mistake: a = a\nmistake:")
  expect marking(parcels + body + "style: choice\nchoices: 2")
    == "10: the mistake 'gave the mean' {strays}"
}

test "correct work may be nearer to a spare mistake, which no student can pick" {
  // The answer is 990 as displayed, and 1000 the long way.
  body = "ask: How many of 3000?\nanswer: p * 3000 to 0 places\nstyle: choice\n"
    + "mistake: far = 1011\nmistake: near = 1005\n"
  expect marking("{shown_share}{body}choices: 2") == "1011 | 990*"
  expect marking("{shown_share}{body}choices: 3") == "7: {rivals} 'near' as to the right choice"
}

test "a spare mistake in words is checked the long way, and without a hidden rounding" {
  spare = "mistake: other = \"Maybe\"\nchoices: 2\nmistake:"
  body = verdict.replace(`z >= 1.96, "Yes"`, `z >= 1, "Yes"`).replace("mistake:", spare)
  expect marking(z_test(4, 75, "0.9") + body) == "16: the mistake 'reversed' would earn full marks"
  expect marking(z_test(4, 75, "1.0") + body) == "Maybe | Yes*"

  hidden =
    "ask: Above 10.2?\nanswer: \"Yes\"\n{spare} used the mean = if(m > 10.2, \"Yes\", \"No\")"
  expect marking(parcels + hidden) == "9: the mistake 'used the mean' {unseen}"
}

test "correct work can't end in the words of a spare mistake" {
  // The answer is 99 as displayed and 100 the long way. The spare is 100, and then 101.
  body = `
    let: total = p * 300 to 0 places
    let: other = p * 300 + 1 to 0 places
    ask: How many of 300 would agree?
    answer: "About {total}"
    choices: 2
    mistake: guessed = "None"
    mistake: added one = "About {other}"
    `
  expect marking(shown_share + body) == "9: the long way leads to a different answer"
}

type Small = Int where 0 <= it <= 9
type Slips = List<Small> where it.size <= 8

test "the choices are just as if only the mistakes that were taken had been listed" (
  answer: Small,
  first: Small,
  rest: Slips,
  seed: u64,
) {
  in_words = each(false, true)
  slips = [first] + rest
  count = each(2..=slips.size + 1)
  var listed = "", short_list = "", taken = List<Int>()
  for i, slip in slips {
    // Equal slips are written differently, but read the same.
    formula = if in_words { "\"{slip}{" ".repeat(i)}\"" } else { "{slip} + 0.0{i}" }
    line = "mistake: m{i} = {formula}\n"
    listed.add(line)
    if taken.size < count - 1 and not taken.has(slip) {
      taken.push(slip)
      short_list.add(line)
    }
  }

  right = if in_words { "\"{answer}\"" } else { "{answer} to 0 places\nstyle: choice" }
  start = "ask: Well?\nanswer: {right}\n"
  is_fair = slips.all(slip => {
    if in_words {
      slip != answer
    } else {
      taken.any(choice => (slip - choice).abs() < (slip - answer).abs())
    }
  })

  is_usable = is_fair and taken.size == count - 1
  version = Version(template("{start}choices: {count}\n{listed}"), [], seed) catch Rejection(_) {
    expect not is_usable
    return
  }

  expect is_usable
  expect version.questions == Version(template(start + short_list), [], seed).questions
  expect version.questions[0].response is :choice(choices) and choices.items.size == count
}
