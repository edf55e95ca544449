// These tests run the real main on a simulated machine.
import json
import server/scenarios { CommandResult, check_all_or_nothing, read_file, run_command, write_file }
import ./templates { Template }

const squares = `
  template: squares
  versions: 3
  draw: x from 1 to 4
  ask: What is {x} squared?
  answer: x^2 to 0 places
  mistake: doubled = 2 * x

  `

fn with_bank(text: Str, scene: fn()) {
  scenarios.run(main, autostart: false, files: [("bank", text)], scene)
}

test "the pools are printed as JSON" with scenarios {
  text = `
    template: half
    versions: 1
    draw: x from 7 to 7
    ask: What is half of {x}?
    answer: x / 2 to 2 places
    tolerance: 1%
    mistake: doubled = 2 * x

    template: sign
    versions: 1
    ask: Can a variance be negative?
    answer: "No"
    mistake: guessed = "Yes"
    `
  expected = `
    {"seed":1,"pools":[
    {"template":"half","wanted":1,"versions":[{"id":"half/1","questions":[{"type":"number",
    "id":"half/1/1","prompt":"What is half of 7?\nRound your answer to 2 decimal places.",
    "answer":"3.50","low":"3.4650","high":"3.5350",
    "mistakes":[{"mistake":"doubled","value":"14.00"}]}]}]},
    {"template":"sign","wanted":1,"versions":[{"id":"sign/1","questions":[{"type":"choice",
    "id":"sign/1/1","prompt":"Can a variance be negative?",
    "choices":[{"text":"Yes","correct":false,"mistake":"guessed"},{"text":"No","correct":true}]
    }]}]}]}
    `
  with_bank(text, () => {
    expect run_command("bank") == CommandResult {
      stdout: json.pretty(expected.replace("\n", "")) + "\n",
      stderr: "half: 1 version (0 of 1 draw rejected)\nsign: 1 version (0 of 1 draw rejected)\n",
    }
  })
}

test "in GIFT, each linked set has its own category" with scenarios {
  text = `
    template: pair
    versions: 2
    draw: x from -4, 6
    given: x = {x}
    part: half
      ask: Halve it.
      answer: x / 2 to 0 places
      tolerance: 10%
    part: back
      ask: Double that.
      answer: 2 * half to 0 places
      style: choice
      mistake: did nothing = half

    template: single
    versions: 2
    draw: x from 1, 2
    ask: Type {x}.
    answer: x to 0 places
    `
  with_bank(text, () => {
    expect run_command("bank --format gift").stdout == `
      // Made by quizpool with seed 1.

      $CATEGORY: pair/1

      ::pair/1/1::[plain]x \= 6\nHalve it.\nGive your answer as a whole number. {#2.70..3.30}

      ::pair/1/2::[plain]x \= 6\nEarlier question\: Halve it. Answer\: 3\nDouble that. {
        =[plain]6
        ~[plain]3
      }

      $CATEGORY: pair/2

      ::pair/2/1::[plain]x \= -4\nHalve it.\nGive your answer as a whole number. {#-2.20..-1.80}

      ::pair/2/2::[plain]x \= -4\nEarlier question\: Halve it. Answer\: -2\nDouble that. {
        =[plain]-4
        ~[plain]-2
      }

      $CATEGORY: single

      ::single/1/1::[plain]Type 2.\nGive your answer as a whole number. {#2.00..2.00}

      ::single/2/1::[plain]Type 1.\nGive your answer as a whole number. {#1.00..1.00}

      `
  })
}

test "a short pool is written and reported" with scenarios {
  with_bank(squares.replace("versions: 3", "versions: 5"), () => {
    expect run_command("bank -o pools") == CommandResult {
      exit_code: 1,
      stderr: """
        squares: only 3 of 5 versions from 4 draws, which is every combination
          1 rejected at line 5: the mistake 'doubled' would earn full marks
        Too few versions: squares

        """,
    }

    expect read_file("pools")?.count("What is") == 3
  })
}

test "each short pool is named, wherever it is among full ones" with scenarios {
  short = squares.replace("versions: 3", "versions: 4")
  wanted = [each(squares, short), each(squares, short), each(squares, short)]
  var text = "", names = List<Text>()
  for i, template in wanted {
    text.add(template.replace("squares", "t{i}"))
    if template == short { names.push("t{i}") }
  }

  with_bank(text, () => {
    result = run_command("bank")
    expect result.exit_code == if names.is_empty() { 0 } else { 1 }
    expect result.stderr.count("only 3 of 4 versions") == names.size
    expect result.stderr.cut_text("Too few versions: ").1
      == if names.is_empty() { none } else { some("{names.join(", ")}\n") }
  })
}

test "a version that's unfair the long way is reported with its line" with scenarios {
  text = `
    template: share
    versions: 2
    draw: asked from 3, 7
    let: p = 1 / asked to 2 places
    given: 1 of {asked} people agree, a share of {p}.
    ask: How many of 300 would agree?
    answer: p * 300 to 0 places
    mistake: guessed = 100
    `
  with_bank(text, () => {
    result = run_command("bank --format gift")
    expect result.exit_code == 1 and result.stdout.ends_with(`{#42.00..43.00}` + "\n")
    expect result.stderr == """
      share: only 1 of 2 versions from 2 draws, which is every combination
        1 rejected at line 7: the mistake 'guessed' would earn full marks
      Too few versions: share

      """
  })
}

test "a search that was cut short says so" with scenarios {
  with_bank(squares.replace("to 4", "to 400\nrequire: x < 0"), () => {
    expect run_command("bank --tries 2").stderr.lines()[0]
      == "squares: only 0 of 3 versions from 6 draws, and a higher --tries may find more"
  })
}

const sets = `
  template: sets
  versions: 2
  draw: a from 1 to 2
  draw: b from 1 to 2
  require: a + b < 4
  part: double
    ask: Double {a}.
    answer: 2 * a to 0 places
  part: treble
    ask: Treble {b}.
    answer: 3 * b to 0 places
  `

test "a short pool that lost a linked set as a duplicate suggests another seed" with scenarios {
  with_bank(sets, () => {
    result = run_command("bank --format gift --seed 6")
    expect result.exit_code == 1 and result.stdout.count("Double") == 1
    expect result.stderr.lines()[0]
      == "sets: only 1 of 2 versions from 4 draws, which is every combination; another seed may give more"

    // It's good advice, and a full pool doesn't need it.
    expect run_command("bank --seed 1").stderr == "sets: 2 versions (2 of 4 draws rejected)\n"

    write_file(
      "bank",
      sets
        .replace("b from 1 to 2", "b from 1")
        .replace("a from 1 to 2", "a from 1 to 99")
        .replace("< 4", "> 0"),
    )
    expect run_command("bank --tries 2").stderr.lines()[0]
      == "sets: only 1 of 2 versions from 4 draws, and a higher --tries may find more; another seed may give more"
  })
}

test "a short pool that lost no linked set as a duplicate doesn't suggest another seed"
    with scenarios {
  no_duplicates = sets.replace("< 4", "< 3")
  one_part = sets.cut_text("part: treble").0.replace("versions: 2", "versions: 3")
  with_bank(each(no_duplicates, one_part), () => {
    result = run_command("bank")
    expect result.exit_code == 1
      and result.stderr.lines()[0].ends_with("which is every combination")
  })
}

test "a pool depends on the seed, and not on the other templates" with scenarios {
  wide = squares.replace("to 4", "to 4000")
  with_bank(wide, () => {
    first = run_command("bank --seed 5").stdout
    expect run_command("bank --seed 5").stdout == first
    expect pool(run_command("bank --seed 6").stdout, 0) != pool(first, 0)

    write_file("bank", wide.replace("squares", "others") + wide)
    expect pool(run_command("bank --seed 5").stdout, 1) == pool(first, 0)
  })
}

fn pool(output: Str, index: Int) -> Text {
  json.encode(json.parse(output).at("pools").item(index).tree())
}

test "bad input leaves the files alone" with scenarios {
  with_bank("{squares}tolerance: 5", () => {
    write_file("pools", "old")
    expect run_command("bank -o pools")
      == CommandResult { exit_code: 2, stderr: "quizpool: line 7: expected '%' at the end\n" }
    expect run_command("bank -o bank")
      == CommandResult { exit_code: 2, stderr: "quizpool: --out is the bank itself\n" }
    expect run_command("x")
      == CommandResult { exit_code: 2, stderr: "quizpool: \"x\": no such file or folder\n" }
    expect run_command("bank --tries 0").exit_code == 2
    expect read_file("pools") == "old"
  })
}

test "output that can't be written is reported" with scenarios {
  with_bank(squares, () => { expect run_command("bank -o missing/pools").exit_code == 3 })
}

test "whatever fails, the output is the old pools or the new ones" with scenarios {
  with_bank(squares, () => {
    write_file("pools", "old")
    check_all_or_nothing("bank -o pools")
  })
}

fn check_gift(text: Str, exit_code: u8, gift: Str) {
  with_bank(text, () => {
    result = run_command("bank --format gift")
    expect result.exit_code == exit_code and result.stdout == gift
    expect result.stderr.contains("rejected at line") == (exit_code == 1)
  })
}

fn check_refused(text: Str, message: Str) {
  with_bank(text, () => {
    expect run_command("bank --format gift")
      == CommandResult { exit_code: 2, stderr: "quizpool: {message}\n" }
  })
}

test "a regression is worked from the pairs that are shown" with scenarios {
  text = `
    template: study
    versions: 1
    draw: noise 5 values from -2, 3
    require: sum((noise - [3, -2, -2, 3, -2])^2) = 0
    let: hours = [7, 1, 4, 2, 5] to 0 places
    let: scores = 50 + 3.25 * hours + noise to 0 places
    given: Hours of study and scores are {hours, scores}.

    part: corr
    ask: What is the correlation?
    answer: corr(hours, scores) to 3 places
    mistake: gave r squared = corr(hours, scores)^2

    part: slope
    ask: What is the slope?
    answer: slope(hours, scores) to 2 places
    tolerance: 1%
    mistake: swapped x and y = slope(scores, hours)
    restate: The slope is {slope}.

    part: start
    ask: What is the intercept?
    answer: mean(scores) - slope * mean(hours) to 2 places
    mistake: swapped x and y = intercept(scores, hours)

    part: residual
    ask: What is the second student's residual?
    answer: at(scores - (intercept(hours, scores) + slope(hours, scores) * hours), 2) to 2 places
    `
  gift = `
    // Made by quizpool with seed 1.

    $CATEGORY: study/1

    ::study/1/1::[plain]Hours of study and scores are (7, 76), (1, 51), (4, 61), (2, 60), (5, 64).\nWhat is the correlation?\nRound your answer to 3 decimal places. {#0.94500..0.94533}

    ::study/1/2::[plain]Hours of study and scores are (7, 76), (1, 51), (4, 61), (2, 60), (5, 64).\nWhat is the slope?\nRound your answer to 2 decimal places. {#3.5344..3.6059}

    ::study/1/3::[plain]Hours of study and scores are (7, 76), (1, 51), (4, 61), (2, 60), (5, 64).\nThe slope is 3.57.\nWhat is the intercept?\nRound your answer to 2 decimal places. {#48.8300..48.8340}

    ::study/1/4::[plain]Hours of study and scores are (7, 76), (1, 51), (4, 61), (2, 60), (5, 64).\nWhat is the second student's residual?\nRound your answer to 2 decimal places. {#-1.4040..-1.4000}

    `
  check_gift(text, 0, gift)
}

test "expected counts are reworked the long way, and rejected if they're too rough" with scenarios {
  text = `
    template: fit
    versions: 1
    draw: n from 25
    let: seen = [15, 8, n - 23] to 0 places
    let: expected = n * [1 / 2, 1 / 3, 1 / 6] to 1 place
    given: Of {n} seeds, the counts are {seen}, where the ratio 3 to 2 to 1 expects {expected}.
    ask: What is chi-square?
    answer: sum((seen - expected)^2 / expected) to 2 places
    mistake: divided by the counts seen = sum((seen - expected)^2 / seen)

    template: too-rough
    versions: 1
    draw: n from 25
    let: seen = [15, 8, n - 23] to 0 places
    let: expected = n * [1 / 2, 1 / 3, 1 / 6] to 0 places
    given: Of {n} seeds, the counts are {seen}, where the ratio 3 to 2 to 1 expects {expected}.
    ask: What is chi-square?
    answer: sum((seen - expected)^2 / expected) to 2 places
    mistake: divided by the counts seen = sum((seen - expected)^2 / seen)
    `
  gift = `
    // Made by quizpool with seed 1.

    $CATEGORY: fit

    ::fit/1/1::[plain]Of 25 seeds, the counts are 15, 8, 2, where the ratio 3 to 2 to 1 expects 12.5, 8.3, 4.2.\nWhat is chi-square?\nRound your answer to 2 decimal places. {#1.6400..1.6633}

    `
  check_gift(text, 1, gift)
}

test "paired differences, quartiles and an expected value are worked from data sets"
    with scenarios {
  text = `
    template: paired
    versions: 1
    draw: gain 4 values from -0.5, 2.25
    require: at(gain, 1) < 0 and sum(gain) = 6.25
    let: before = [10, 12.5, 9, 14] to 1 place
    let: after = before + gain to 1 place
    let: change = after - before

    part: average
    given: Weights before and after are {before, after}.
    ask: What is the mean change?
    answer: mean(change) to 3 places

    part: t
    ask: What is the paired t statistic?
    answer: mean(change) / (sd(change) / sqrt(count(change))) to 2 places
    tolerance: 1%
    mistake: took them as independent = mean(change) / sqrt((variance(before) + variance(after)) / 4)

    template: quartiles
    versions: 1
    draw: k from 1
    let: heights = 170 + 8 * invnorm(k * [0.9, 0.25, 0.5, 0.02, 0.75, 0.6, 0.4]) to 0 places
    let: ordered = sort(heights)
    ask: What is the interquartile range of {heights}?
    answer: at(ordered, 6) - at(ordered, 2) to 0 places
    mistake: didn't sort = at(heights, 6) - at(heights, 2)

    template: game
    versions: 1
    draw: p from 0.35
    let: wins = [0, 1, 2] to 0 places
    let: chance = binompdf(wins, 2, p) to 3 places
    let: prize = -wins^2 + 2^wins / 8 to 2 places
    ask: Wins, chances and prizes are {wins, chance, prize}. What is the expected prize?
    answer: sum(chance * round(prize, 1)) to 3 places
    `
  gift = `
    // Made by quizpool with seed 1.

    $CATEGORY: paired/1

    ::paired/1/1::[plain]Weights before and after are (10.0, 9.5), (12.5, 14.8), (9.0, 11.3), (14.0, 16.3).\nWhat is the mean change?\nRound your answer to 3 decimal places. {#1.60000..1.60000}

    ::paired/1/2::[plain]Weights before and after are (10.0, 9.5), (12.5, 14.8), (9.0, 11.3), (14.0, 16.3).\nWhat is the paired t statistic?\nRound your answer to 2 decimal places. {#2.2628..2.3086}

    $CATEGORY: quartiles

    ::quartiles/1/1::[plain]What is the interquartile range of 180, 165, 170, 154, 175, 172, 168?\nGive your answer as a whole number. {#10.00..10.00}

    $CATEGORY: game

    ::game/1/1::[plain]Wins, chances and prizes are (0, 0.423, 0.13), (1, 0.455, -0.75), (2, 0.123, -3.50). What is the expected prize?\nRound your answer to 3 decimal places. {#-0.75220..-0.75200}

    `
  check_gift(text, 0, gift)
}

test "data sets with no value, or a hidden rounding that lets a mistake in, are rejected"
    with scenarios {
  text = `
    template: flat-x
    versions: 1
    draw: xs 3 values from 4
    let: ys = [1, 2, 6] to 0 places
    ask: What is the slope for {xs, ys}?
    answer: slope(xs, ys) to 1 place

    template: flat-y-slope
    versions: 1
    draw: ys 3 values from 4
    let: xs = [1, 2, 6] to 0 places
    ask: What is the slope for {xs, ys}?
    answer: slope(xs, ys) to 1 place

    template: flat-y-corr
    versions: 1
    draw: ys 3 values from 4
    let: xs = [1, 2, 6] to 0 places
    ask: What is the correlation for {xs, ys}?
    answer: corr(xs, ys) to 1 place

    template: one-zero
    versions: 1
    let: xs = [1, 0, 6] to 0 places
    ask: What is the first reciprocal of {xs}?
    answer: at(1 / xs, 1) to 1 place

    template: past-the-end
    versions: 1
    let: xs = [1, 2, 6] to 0 places
    ask: What is the fourth of {xs}?
    answer: at(xs, 4) to 0 places

    template: hidden-rounding
    versions: 1
    draw: k from 10
    let: xs = k + [0, 0.4, 0.8] to 1 place
    let: whole = xs to 0 places
    ask: What is the median of {xs}?
    answer: median(xs) to 1 place
    mistake: gave the mean = mean(whole)

    template: on-purpose
    versions: 1
    draw: k from 10
    let: xs = k + [0, 0.4, 0.8] to 1 place
    ask: What is the median of {xs}?
    answer: median(xs) to 1 place
    mistake: gave the mean of whole numbers = mean(round(xs, 0))
    `
  gift = `
    // Made by quizpool with seed 1.

    $CATEGORY: flat-y-slope

    ::flat-y-slope/1/1::[plain]What is the slope for (1, 4), (2, 4), (6, 4)?\nRound your answer to 1 decimal place. {#0.000..0.000}

    $CATEGORY: on-purpose

    ::on-purpose/1/1::[plain]What is the median of 10.0, 10.4, 10.8?\nRound your answer to 1 decimal place. {#10.400..10.400}

    `
  check_gift(text, 1, gift)
}

test "data sets of unequal sizes can't be worked together" with scenarios {
  text = `
    template: uneven
    draw: xs 5 values from 1 to 9
    draw: ys 4 values from 1 to 9
    let: both = mean(xs, ys)
    ask: What is the correlation for {xs} and {ys}?
    answer: corr(2 * xs, ys) to 2 places
    `
  check_refused(text, "line 6: a list of 5 can't be paired with a list of 4")
}

test "an if between different sizes can't be shown in pairs" with scenarios {
  text = `
    template: either
    draw: k from 1
    draw: xs 3 values from 1 to 9
    draw: ys 4 values from 1 to 9
    let: chosen = if(k = 1, xs, ys)
    given: One sample is {chosen}.
    ask: What is the first x of {xs, chosen}?
    answer: at(xs, 1) to 0 places
    `
  check_refused(
    text,
    "line 7: an 'if' between lists of different sizes can't be paired with a list",
  )
}

test "an unrounded data set can't be shown" with scenarios {
  text = `
    template: unrounded
    draw: xs 3 values from 1 to 9
    let: ys = 2 * xs
    ask: What is the mean of {ys}?
    answer: mean(ys) to 1 place
    `
  check_refused(text, "line 4: 'ys' is shown, so end its definition with 'to 2 places' or the like")
}

test "an answer can't use a rounded data set that isn't shown" with scenarios {
  text = `
    template: hidden
    draw: xs 3 values from 1 to 9
    let: thirds = xs / 3 to 1 place
    ask: What is the sum of a third of each of {xs}?
    answer: sum(thirds) to 1 place
    `
  check_refused(text, "line 5: the answer depends on 'thirds', which is rounded but isn't shown")
}

test "the first mistakes fill the choices, and the spare ones aren't written" with scenarios {
  text = `
    template: spread
    versions: 1
    let: times = [8, 12, 15, 19, 26] to 0 places
    ask: A sample of times is {times}. What is its standard deviation?
    answer: sd(times) to 2 places
    style: choice
    choices: 4
    mistake: divided by n = popsd(times)
    mistake: gave the variance = variance(times)
    mistake: gave the range = max(times) - min(times)
    mistake: gave the population variance = popsd(times)^2
    mistake: gave the mean = mean(times)
    `
  gift = `
    // Made by quizpool with seed 1.

    $CATEGORY: spread

    ::spread/1/1::[plain]A sample of times is 8, 12, 15, 19, 26. What is its standard deviation? {
      =[plain]6.89
      ~[plain]18.00
      ~[plain]6.16
      ~[plain]47.50
    }

    `
  check_gift(text, 0, gift)
}

test "a number that reads the same as an earlier mistake's is skipped" with scenarios {
  text = `
    template: seeds
    versions: 1
    draw: n from 5
    draw: k from 1
    draw: p from 0.3
    ask: Each of {n} seeds sprouts with probability {p}. What is the probability that exactly {k} will?
    answer: binompdf(k, n, p) to 3 places
    style: choice
    mistake: left out the failures = p^k
    mistake: gave p = p
    mistake: left out the coefficient = p^k * (1 - p)^(n - k)
    mistake: found at most k = binomcdf(k, n, p)
    mistake: found at least k = 1 - binomcdf(k - 1, n, p)
    choices: 4
    `
  expected = `
    {"seed":1,"pools":[{"template":"seeds","wanted":1,"versions":[{"id":"seeds/1","questions":[
    {"type":"choice","id":"seeds/1/1","prompt":
    "Each of 5 seeds sprouts with probability 0.3. What is the probability that exactly 1 will?",
    "choices":[{"text":"0.300","correct":false,"mistake":"left out the failures"},
    {"text":"0.072","correct":false,"mistake":"left out the coefficient"},
    {"text":"0.360","correct":true},
    {"text":"0.528","correct":false,"mistake":"found at most k"}]}]}]}]}
    `
  with_bank(text, () => {
    result = run_command("bank")
    expect result.exit_code == 0 and result.stdout == json.pretty(expected.replace("\n", "")) + "\n"
  })
}

test "words that read the same as an earlier mistake's are skipped" with scenarios {
  text = `
    template: verdict
    versions: 2
    draw: p from 0.012, 0.270
    choices: 3
    ask: The p-value is {p}. What do you conclude at the 0.05 level?
    answer: if(p < 0.05, "Reject the claim", "Don't reject the claim")
    mistake: reversed the rule = if(p < 0.05, "Don't reject the claim", "Reject the claim")
    mistake: compared 1 - p = if(1 - p > 0.95, "Don't  reject the claim", "Reject  the claim")
    mistake: accepted the null = "The claim is proved true"
    mistake: misread the p-value = "The claim has probability {p}"
    `
  gift = `
    // Made by quizpool with seed 1.

    $CATEGORY: verdict

    ::verdict/1/1::[plain]The p-value is 0.012. What do you conclude at the 0.05 level? {
      ~[plain]The claim is proved true
      =[plain]Reject the claim
      ~[plain]Don't reject the claim
    }

    ::verdict/2/1::[plain]The p-value is 0.270. What do you conclude at the 0.05 level? {
      ~[plain]The claim is proved true
      ~[plain]Reject the claim
      =[plain]Don't reject the claim
    }

    `
  check_gift(text, 0, gift)
}

test "a count of choices is for its own part alone" with scenarios {
  text = `
    template: error
    versions: 1
    draw: sigma from 12
    draw: n from 16
    draw: xbar from 106
    given: A sample of {n} is taken from a population with mean 100 and SD {sigma}.
    part: se
    choices: 2
    ask: What is the standard error of the mean?
    answer: sigma / sqrt(n) to 2 places
    style: choice
    mistake: forgot the square root = sigma / n
    mistake: took the root of the SD = sqrt(sigma) / n
    restate: The standard error is {se}.
    part: z
    ask: What is the z score of a sample mean of {xbar}?
    answer: (xbar - 100) / se to 2 places
    style: choice
    mistake: divided by sigma = (xbar - 100) / sigma
    mistake: subtracted backward = (100 - xbar) / se
    mistake: did not subtract = xbar / se
    `
  gift = `
    // Made by quizpool with seed 1.

    $CATEGORY: error/1

    ::error/1/1::[plain]A sample of 16 is taken from a population with mean 100 and SD 12.\nWhat is the standard error of the mean? {
      =[plain]3.00
      ~[plain]0.75
    }

    ::error/1/2::[plain]A sample of 16 is taken from a population with mean 100 and SD 12.\nThe standard error is 3.00.\nWhat is the z score of a sample mean of 106? {
      ~[plain]35.33
      ~[plain]0.50
      ~[plain]-2.00
      =[plain]2.00
    }

    `
  check_gift(text, 0, gift)
}

test "the report says if too few mistakes read differently" with scenarios {
  text = `
    template: square
    versions: 1
    draw: s from 3
    ask: The standard deviation is {s}. What is the variance?
    answer: s^2 to 0 places
    style: choice
    choices: 4
    mistake: doubled it = 2 * s
    mistake: added it to itself = s + s
    mistake: left it alone = s
    `
  with_bank(text, () => {
    expect run_command("bank --format gift") == CommandResult {
      exit_code: 1,
      stdout: "// Made by quizpool with seed 1.\n",
      stderr: """
        square: only 0 of 1 version from 1 draw, which is every combination
          1 rejected at line 7: too few mistakes read differently to fill 4 choices
        Too few versions: square

        """,
    }
  })
}

test "a count of choices that can't be met is refused" with scenarios {
  (lines, message) = each(
    ("choices: 3", "line 5: 'choices:' needs an answer in words, or 'style: choice'"),
    ("choices: 4\nstyle: choice", "line 5: 4 choices need at least 3 mistakes"),
    ("style: choice\nchoices: 1", "line 6: ask for at least 2 choices"),
  )
  text = `
    template: square
    draw: s from 3 to 30
    ask: The standard deviation is {s}. What is the variance?
    answer: s^2 to 0 places
    LINES
    mistake: doubled it = 2 * s
    mistake: left it alone = s
    `
  check_refused(text.replace("LINES", lines), message)
}

test "an earlier question that's repeated for its values has no answer" with scenarios {
  text = `
    template: margin
    versions: 1
    draw: sigma from 2
    draw: n from 67
    part: se
      ask: With SD {sigma} and a sample of {n}, what is the standard error?
      answer: sigma / sqrt(n) to 2 places
    part: margin
      ask: What is the margin of error, at z = 1.96?
      answer: 1.96 * sigma / sqrt(n) to 2 places
      tolerance: 1%
      mistake: used 2 = 2 * sigma / sqrt(n)
    `
  check_gift(text, 0, `
    // Made by quizpool with seed 1.

    $CATEGORY: margin/1

    ::margin/1/1::[plain]With SD 2 and a sample of 67, what is the standard error?\nRound your answer to 2 decimal places. {#0.2400..0.2444}

    ::margin/1/2::[plain]Earlier question\: With SD 2 and a sample of 67, what is the standard error?\nWhat is the margin of error, at z \= 1.96?\nRound your answer to 2 decimal places. {#0.4741..0.4837}

    `)
}

test "needed answers are restated first, and a 'restate:' line is used whole" with scenarios {
  text = `
    template: leak
    versions: 1
    draw: n from 40
    part: mean
      ask: In {n} coin tosses, what is the mean count of heads?
      answer: n / 2 to 1 place
    part: s
      ask: In {n} coin tosses, what is the SD of the count of heads?
      answer: sqrt(n) / 2 to 2 places
    part: share
      ask: What is the SD of the share of heads?
      answer: s / n to 3 places

    template: told
    versions: 1
    draw: n from 36
    part: mean
      ask: In {n} coin tosses, what is the mean count of heads?
      answer: n / 2 to 0 places
      restate: In {n} coin tosses, the mean count of heads is {mean}.
    part: s
      ask: What is the SD of that count?
      answer: sqrt(n) / 2 to 1 place
    `
  check_gift(text.replace("s / n", each("s / n", "1 / n * s")), 0, `
    // Made by quizpool with seed 1.

    $CATEGORY: leak/1

    ::leak/1/1::[plain]In 40 coin tosses, what is the mean count of heads?\nRound your answer to 1 decimal place. {#20.000..20.000}

    ::leak/1/2::[plain]In 40 coin tosses, what is the SD of the count of heads?\nRound your answer to 2 decimal places. {#3.1600..3.1623}

    ::leak/1/3::[plain]Earlier question\: In 40 coin tosses, what is the SD of the count of heads? Answer\: 3.16\nWhat is the SD of the share of heads?\nRound your answer to 3 decimal places. {#0.07900..0.07910}

    $CATEGORY: told/1

    ::told/1/1::[plain]In 36 coin tosses, what is the mean count of heads?\nGive your answer as a whole number. {#18.00..18.00}

    ::told/1/2::[plain]In 36 coin tosses, the mean count of heads is 18.\nWhat is the SD of that count?\nRound your answer to 1 decimal place. {#3.000..3.000}

    `)
}

const comma_advice = "write a number with no commas, as in 1000, and put a space after a comma"
  + " between numbers, as in max(3, 100)"

test "a thousands comma in a formula is refused" with scenarios {
  text = `
    template: cap
    versions: 3
    draw: loss from 1200 to 1900 step 100
    ask: A policy pays up to 1,000. What does it pay on a loss of {loss}?
    answer: FORMULA to 0 places
    `
  formula = each("min(loss, 1,000)", "sum([1,200, 1,500])", "max(3,100)")
  check_refused(text.replace("FORMULA", formula), "line 5: {comma_advice}")
}

test "a comma that can't be a thousands comma needs no space" with scenarios {
  text = `
    template: commas
    versions: 1
    draw: loss from 1200
    draw: x1 from 7
    let: cap = "1,000"
    ask: With a cap of {cap}, a loss of {loss} and {x1} claims, what is the total?
    answer: min(loss, 1000) + choose(5,2) + max(2,1000) + max(3, 100) + min(x1,100) to 0 places
    `
  check_gift(text, 0, `
    // Made by quizpool with seed 1.

    $CATEGORY: commas

    ::commas/1/1::[plain]With a cap of 1,000, a loss of 1200 and 7 claims, what is the total?\nGive your answer as a whole number. {#2117.00..2117.00}

    `)
}

test "a formula tells a subscript from a superscript, but not one µ from the other" with scenarios {
  text = `
    template: lowered
    versions: 1
    draw: q from "s₂"
    draw: a from 9
    ask: Sample 2 has SD {a}. What is {q}?
    answer: if(q = "s²", a^2, a) to 0 places

    template: raised
    versions: 1
    draw: q from "s²"
    draw: a from 9
    ask: Sample 2 has SD {a}. What is {q}?
    answer: if(q = "s²" and q != "s2", a^2, a) to 0 places

    template: mu
    versions: 1
    draw: q from "µ"
    draw: a from 9
    ask: The mean is {a} and the SD is 2. What is {q}?
    answer: if(q = "μ", a, 2) to 0 places
    `
  check_gift(text, 0, `
    // Made by quizpool with seed 1.

    $CATEGORY: lowered

    ::lowered/1/1::[plain]Sample 2 has SD 9. What is s₂?\nGive your answer as a whole number. {#9.00..9.00}

    $CATEGORY: raised

    ::raised/1/1::[plain]Sample 2 has SD 9. What is s²?\nGive your answer as a whole number. {#81.00..81.00}

    $CATEGORY: mu

    ::mu/1/1::[plain]The mean is 9 and the SD is 2. What is µ?\nGive your answer as a whole number. {#9.00..9.00}

    `)
}

test "raised, lowered and plain characters make different choices" with scenarios {
  text = `
    template: symbol
    versions: 1
    ask: Which stands for a sample's variance?
    answer: "s²"
    mistake: the second sample's SD = "s₂"
    mistake: not raised = "s2"
    `
  check_gift(text + each("", "\nchoices: 3"), 0, `
    // Made by quizpool with seed 1.

    $CATEGORY: symbol

    ::symbol/1/1::[plain]Which stands for a sample's variance? {
      =[plain]s²
      ~[plain]s2
      ~[plain]s₂
    }

    `)
}

test "raised, lowered and plain characters make different questions" with scenarios {
  text = `
    template: symbols
    versions: 3
    draw: q from "s²", "s₂", "s2"
    ask: How many letters has {q}?
    answer: 1 to 0 places
    `
  with_bank(text, () => {
    expect run_command("bank").stderr == "symbols: 3 versions (0 of 3 draws rejected)\n"
  })
}

test "an answer in words is rejected if the long way moves its number too far" with scenarios {
  far = `
    template: far
    versions: 1
    draw: x from 1
    draw: n from 7
    let: p = x / n to 1 place
    let: total = p * 700 to 0 places
    ask: {x} of {n} agree, a share of {p}. How many of 700 would?
    answer: "{total} people"
    mistake: all = "700 people"

    `
  with_bank(far + far.replace("far", "near").replace("1 place", "2 places"), () => {
    expect run_command("bank --format gift") == CommandResult {
      exit_code: 1,
      stdout: `
        // Made by quizpool with seed 1.

        $CATEGORY: near

        ::near/1/1::[plain]1 of 7 agree, a share of 0.14. How many of 700 would? {
          ~[plain]700 people
          =[plain]98 people
        }

        `,
      stderr: """
        far: only 0 of 1 version from 1 draw, which is every combination
          1 rejected at line 8: the long way's answer is too far from the displayed values' answer, so try showing more places
        near: 1 version (0 of 1 draw rejected)
        Too few versions: far

        """,
    }
  })
}

const sample: [u8] = embed "../examples/statistics.bank"

type Damage = cut | remove_line | replace(u8)

test "a damaged bank is refused or used, and never causes a panic" (position: u16, damage: Damage) {
  var input = copy sample
  at = Int(position) * 7919 % input.size  // Small positions would all be in the first comment.
  match damage {
    :cut => input.truncate(at)
    :remove_line =>
      input.remove_range(input[..at].find_last('\n') else 0, at + input[at..].find_or_end('\n'))
    :replace(byte) => input[at] = byte
  }

  templates = bank.parse_bank(input.utf8_lossy()) catch BankError(_) { return }
  outcomes =
    templates.map(template => generator.generate(Template { ..template, versions: 1 }, 1, 2))
  expect json.parse(json_output.write(outcomes, 1)).at("pools").items().count() == templates.size
}
