// Which mistakes a 'choices:' line offers, and what's still checked of the spare ones.
import json
import server/scenarios { CommandResult, run_command }
import ./helpers { template }
import ./main { check_gift, with_bank }
import ./markings { marking, rivals, strays, unseen }
import ./rejections { Rejection }
import ./samples { gave_the_mean, parcels, shown_share, verdict, z_test }
import ./versions { Version }

// Each mistake is labeled by its formula. The count is on line 2, and the answer on line 4.
fn offering(count: Int, answer: Str, mistakes: [Str]) -> Text {
  listed = mistakes.map(mistake => "mistake: {mistake} = {mistake}\n").join("")
  marking("choices: {count}\nask: Well?\nanswer: {answer}\nstyle: choice\n{listed}")
}

test "the first mistakes that read differently are offered" {
  expect offering(3, "10 to 0 places", ["30", "20", "40"]) == "10* | 20 | 30"
  expect offering(3, "10 to 0 places", ["20", "20.4", "30", "40", "40"]) == "10* | 20 | 30"
  expect offering(3, `"a"`, [`"b c"`, `"b  c"`, `"d"`, `"e"`]) == "a* | b c | d"
}

test "the first mistakes fill the choices, and the spare ones aren't written" with scenarios {
  text = `
    template: spread
    versions: 1
    let: times = [8, 12, 15, 19, 26] to 0 places
    ask: A sample of times is {times}. What is its standard deviation?
    answer: sd(times) to 2 places
    style: choice
    choices: 4
    mistake: divided by n = popsd(times)
    mistake: gave the variance = variance(times)
    mistake: gave the range = max(times) - min(times)
    mistake: gave the population variance = popsd(times)^2
    mistake: gave the mean = mean(times)
    `
  gift = `
    // Made by quizpool with seed 1.

    $CATEGORY: spread

    ::spread/1/1::[plain]A sample of times is 8, 12, 15, 19, 26. What is its standard deviation? {
      =[plain]6.89
      ~[plain]18.00
      ~[plain]6.16
      ~[plain]47.50
    }

    `
  check_gift(text, 0, gift)
}

test "a number that reads the same as an earlier mistake's is skipped" with scenarios {
  text = `
    template: seeds
    versions: 1
    draw: n from 5
    draw: k from 1
    draw: p from 0.3
    ask: Each of {n} seeds sprouts with probability {p}. What is the probability that exactly {k} will?
    answer: binompdf(k, n, p) to 3 places
    style: choice
    mistake: left out the failures = p^k
    mistake: gave p = p
    mistake: left out the coefficient = p^k * (1 - p)^(n - k)
    mistake: found at most k = binomcdf(k, n, p)
    mistake: found at least k = 1 - binomcdf(k - 1, n, p)
    choices: 4
    `
  expected = `
    {"seed":1,"pools":[{"template":"seeds","wanted":1,"versions":[{"id":"seeds/1","questions":[
    {"type":"choice","id":"seeds/1/1","prompt":
    "Each of 5 seeds sprouts with probability 0.3. What is the probability that exactly 1 will?",
    "choices":[{"text":"0.300","correct":false,"mistake":"left out the failures"},
    {"text":"0.072","correct":false,"mistake":"left out the coefficient"},
    {"text":"0.360","correct":true},
    {"text":"0.528","correct":false,"mistake":"found at most k"}]}]}]}]}
    `
  with_bank(text, () => {
    result = run_command("bank")
    expect result.exit_code == 0 and result.stdout == json.pretty(expected.replace("\n", "")) + "\n"
  })
}

test "words that read the same as an earlier mistake's are skipped" with scenarios {
  text = `
    template: verdict
    versions: 2
    draw: p from 0.012, 0.270
    choices: 3
    ask: The p-value is {p}. What do you conclude at the 0.05 level?
    answer: if(p < 0.05, "Reject the claim", "Don't reject the claim")
    mistake: reversed the rule = if(p < 0.05, "Don't reject the claim", "Reject the claim")
    mistake: compared 1 - p = if(1 - p > 0.95, "Don't  reject the claim", "Reject  the claim")
    mistake: accepted the null = "The claim is proved true"
    mistake: misread the p-value = "The claim has probability {p}"
    `
  gift = `
    // Made by quizpool with seed 1.

    $CATEGORY: verdict

    ::verdict/1/1::[plain]The p-value is 0.012. What do you conclude at the 0.05 level? {
      ~[plain]The claim is proved true
      =[plain]Reject the claim
      ~[plain]Don't reject the claim
    }

    ::verdict/2/1::[plain]The p-value is 0.270. What do you conclude at the 0.05 level? {
      ~[plain]The claim is proved true
      ~[plain]Reject the claim
      =[plain]Don't reject the claim
    }

    `
  check_gift(text, 0, gift)
}

test "a count of choices is for its own part alone" with scenarios {
  text = `
    template: error
    versions: 1
    draw: sigma from 12
    draw: n from 16
    draw: xbar from 106
    given: A sample of {n} is taken from a population with mean 100 and SD {sigma}.
    part: se
    choices: 2
    ask: What is the standard error of the mean?
    answer: sigma / sqrt(n) to 2 places
    style: choice
    mistake: forgot the square root = sigma / n
    mistake: took the root of the SD = sqrt(sigma) / n
    restate: The standard error is {se}.
    part: z
    ask: What is the z score of a sample mean of {xbar}?
    answer: (xbar - 100) / se to 2 places
    style: choice
    mistake: divided by sigma = (xbar - 100) / sigma
    mistake: subtracted backward = (100 - xbar) / se
    mistake: did not subtract = xbar / se
    `
  gift = `
    // Made by quizpool with seed 1.

    $CATEGORY: error/1

    ::error/1/1::[plain]A sample of 16 is taken from a population with mean 100 and SD 12.\nWhat is the standard error of the mean? {
      =[plain]3.00
      ~[plain]0.75
    }

    ::error/1/2::[plain]A sample of 16 is taken from a population with mean 100 and SD 12.\nThe standard error is 3.00.\nWhat is the z score of a sample mean of 106? {
      ~[plain]35.33
      ~[plain]0.50
      ~[plain]-2.00
      =[plain]2.00
    }

    `
  check_gift(text, 0, gift)
}

test "a version is rejected if too few mistakes read differently" {
  too_few = "2: too few mistakes read differently to fill 3 choices"
  expect offering(3, "10 to 0 places", ["20", "20.4", "19.5"]) == too_few
  expect offering(3, `"a"`, [`"b"`, `" b"`]) == too_few
}

test "the report says if too few mistakes read differently" with scenarios {
  text = `
    template: square
    versions: 1
    draw: s from 3
    ask: The standard deviation is {s}. What is the variance?
    answer: s^2 to 0 places
    style: choice
    choices: 4
    mistake: doubled it = 2 * s
    mistake: added it to itself = s + s
    mistake: left it alone = s
    `
  with_bank(text, () => {
    expect run_command("bank --format gift") == CommandResult {
      exit_code: 1,
      stdout: "// Made by quizpool with seed 1.\n",
      stderr: """
        square: only 0 of 1 version from 1 draw, which is every combination
          1 rejected at line 7: too few mistakes read differently to fill 4 choices
        Too few versions: square

        """,
    }
  })
}

type Small = Int where 0 <= it <= 9
type Slips = List<Small> where it.size <= 8

test "the choices are just as if only the mistakes that were taken had been listed" (
  answer: Small,
  first: Small,
  rest: Slips,
  seed: u64,
) {
  in_words = each(false, true)
  slips = [first] + rest
  count = each(2..=slips.size + 1)
  var listed = "", short_list = "", taken = List<Int>()
  for i, slip in slips {
    // Equal slips are written differently, but read the same.
    formula = if in_words { "\"{slip}{" ".repeat(i)}\"" } else { "{slip} + 0.0{i}" }
    line = "mistake: m{i} = {formula}\n"
    listed.add(line)
    if taken.size < count - 1 and not taken.has(slip) {
      taken.push(slip)
      short_list.add(line)
    }
  }

  right = if in_words { "\"{answer}\"" } else { "{answer} to 0 places\nstyle: choice" }
  start = "ask: Well?\nanswer: {right}\n"
  is_fair = slips.all(slip => {
    if in_words {
      slip != answer
    } else {
      taken.any(choice => (slip - choice).abs() < (slip - answer).abs())
    }
  })

  is_usable = is_fair and taken.size == count - 1
  version = Version(template("{start}choices: {count}\n{listed}"), [], seed) catch Rejection(_) {
    expect not is_usable
    return
  }

  expect is_usable
  expect version.questions == Version(template(start + short_list), [], seed).questions
  expect version.questions[0].response is :choice(choices) and choices.items.size == count
}

test "a mistake that comes to the answer is never skipped, nor let off for being spare" {
  expect offering(2, "10 to 0 places", each(["10.2", "20"], ["20", "10.2"]))
    == "4: the mistake '10.2' would earn full marks"
  expect offering(2, `"a"`, [`" a"`, `"b"`]) == `4: the answer and the mistake '" a"' read the same`
  expect offering(2, `"a"`, [`"b"`, `" a"`]) == `4: the mistake '" a"' would earn full marks`
}

test "a spare mistake has to have a value, but may be blank" {
  expect offering(2, "10 to 0 places", ["20", "1 / 0"])
    == "7: the formula has no value, as it divides by zero"
  expect offering(2, `"a"`, [`"b"`, `" "`]) == "a* | b"
  expect offering(2, `"a"`, [`" "`, `"b"`]) == `4: the mistake '" "' is blank`
}

test "a spare mistake has to be nearer to a wrong choice that's offered" {
  expect offering(2, "10 to 0 places", ["20", "16"]) == "10* | 20"
  expect offering(2, "10 to 0 places", ["20", "15.4"]) == "4: the mistake '15.4' {strays}"
  expect offering(2, "10 to 0 places", ["20", "-90"]) == "4: the mistake '-90' {strays}"
}

test "a mistake has to be nearer to an offered one the long way, and without a hidden rounding" {
  two = "choices: 2\nask: How many of 3000?\nanswer: p * 3000 to 0 places\nstyle: choice\n"
  expect marking("{shown_share}{two}mistake: low = p * 3000 - 20\nmistake: spare = 975")
    == "8: the mistake 'low' {strays}"
  expect marking("{shown_share}{two}mistake: low = 970\nmistake: skipped = p * 3000 - 20")
    == "8: the mistake 'skipped' {strays}"

  body =
    gave_the_mean.replace("median(a, b, c)", "c").replace("mistake:", "mistake: a = a\nmistake:")
  expect marking(parcels + body + "style: choice\nchoices: 2")
    == "10: the mistake 'gave the mean' {strays}"
}

test "correct work may be nearer to a spare mistake, which no student can pick" {
  // The answer is 990 as displayed, and 1000 the long way.
  body = "ask: How many of 3000?\nanswer: p * 3000 to 0 places\nstyle: choice\n"
    + "mistake: far = 1011\nmistake: near = 1005\n"
  expect marking("{shown_share}{body}choices: 2") == "1011 | 990*"
  expect marking("{shown_share}{body}choices: 3") == "7: {rivals} 'near' as to the right choice"
}

test "a spare mistake in words is checked the long way, and without a hidden rounding" {
  spare = "mistake: other = \"Maybe\"\nchoices: 2\nmistake:"
  body = verdict.replace(`z >= 1.96, "Yes"`, `z >= 1, "Yes"`).replace("mistake:", spare)
  expect marking(z_test(4, 75, "0.9") + body) == "16: the mistake 'reversed' would earn full marks"
  expect marking(z_test(4, 75, "1.0") + body) == "Maybe | Yes*"

  hidden =
    "ask: Above 10.2?\nanswer: \"Yes\"\n{spare} used the mean = if(m > 10.2, \"Yes\", \"No\")"
  expect marking(parcels + hidden) == "9: the mistake 'used the mean' {unseen}"
}

test "correct work can't end in the words of a spare mistake" {
  // The answer is 99 as displayed and 100 the long way. The spare is 100, and then 101.
  body = `
    let: total = p * 300 to 0 places
    let: other = p * 300 + 1 to 0 places
    ask: How many of 300 would agree?
    answer: "About {total}"
    choices: 2
    mistake: guessed = "None"
    mistake: added one = "About {other}"
    `
  expect marking(shown_share + body) == "9: the long way leads to a different answer"
}
