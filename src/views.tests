// What counts as shown, and so what a student can rework.
import server/scenarios
import ./main { check_gift }
import ./markings { marking, unseen }
import ./samples { of_300, shown_list, shown_share, thirty_times, z_test }

test "a value is used as displayed if its sources aren't all shown" {
  expect marking(shown_share.replace(each(`{yes}`, `{asked}`, `{yes} of {asked}`), "Some") + of_300)
    == "99.00, 99.00"
}

test "the long way goes back only as far as the question shows" {
  // The standard error stays at 0.46, so z is 2.17391 and not 2.16506.
  body = z_test(4, 75, "1.0").replace(`The SD is {s}`, `The error is small`)
  twice = `part: twice` + "\nask: Given \{se\}, what is 100 z?\nanswer: 100 * z to 0 places"
  expect marking(body.replace("the standard error?", `{s} over root n?`) + twice)
    == "217.00, 217.40"
}

test "a rounding that isn't shown makes no long way" {
  body = shown_share.replace(`, a share of {p}`, "")
    + "ask: How many?\nanswer: 300 * yes / asked to 0 places"
  expect marking("{body}\nmistake: rounded early = round(p, 2) * 300") == "100.00, 100.00"
  expect marking("{body}\nmistake: rounded early = p * 300")
    == "7: the mistake 'rounded early' {unseen}"
}

test "a source is shown if it's quoted in words that are" {
  counts = each(`"{yes} of {asked}"`, `if(yes = 1, "{yes} in {asked}", "Several")`)
  given = "let: counts = {counts}\nlet: start = counts\ngiven: \{start\}"
  expect marking(shown_share.replace(`given: {yes} of {asked}`, given) + of_300) == "99.00, 100.00"
}

test "a value isn't shown if it's only quoted in a branch that isn't taken" {
  body = `
    let: size = if(p > 0.33, "large", "small")
    let: hint = if(asked > 5, "That's {size}.", "There's no hint.")
    ask: {hint} Score 2 if the share is over 0.33, or else 1.
    answer: if(size = "large", 2, 1) to 0 places
    `
  expect marking(shown_share + body) == "1.00, 2.00"

  counts = `let: counts = if(asked > 5, "{yes} of {asked}", "Several")` + "\ngiven: \{counts\}"
  expect marking(shown_share.replace(`given: {yes} of {asked}`, counts) + of_300) == "99.00, 99.00"
}

test "a prompt shows what its words quote, and the data set that it picks" with scenarios {
  text = `
    template: quoted
    versions: 1
    draw: yes from 1
    draw: asked from 3
    let: p = yes / asked to 2 places
    let: counts = if(asked < 5, "{yes} of {asked}", "Several")
    ask: {counts} agree, a share of {p}. How many of 300 would?
    answer: p * 300 to 0 places

    template: not-taken
    versions: 1
    draw: yes from 1
    draw: asked from 3
    let: p = yes / asked to 2 places
    let: counts = if(asked > 5, "{yes} of {asked}", "Several")
    ask: {counts} agree, a share of {p}. How many of 300 would?
    answer: p * 300 to 0 places

    template: picked
    versions: 1
    draw: k from 1
    let: xs = k * [1, 2, 4] to 0 places
    let: thirds = xs / 3 to 1 place
    let: picked = if(k = 1, thirds, xs)
    ask: The thirds of {xs} are {picked}. What is 30 times their sum?
    answer: sum(30 * picked) to 0 places
    `
  gift = `
    // Made by quizpool with seed 1.

    $CATEGORY: quoted

    ::quoted/1/1::[plain]1 of 3 agree, a share of 0.33. How many of 300 would?\nGive your answer as a whole number. {#99.00..100.00}

    $CATEGORY: not-taken

    ::not-taken/1/1::[plain]Several agree, a share of 0.33. How many of 300 would?\nGive your answer as a whole number. {#99.00..99.00}

    $CATEGORY: picked

    ::picked/1/1::[plain]The thirds of 1, 2, 4 are 0.3, 0.7, 1.3. What is 30 times their sum?\nGive your answer as a whole number. {#69.00..70.00}

    `
  check_gift(text, 0, gift)
}

test "words that are shown are taken as they stand" {
  body = `
    let: size = if(p > 0.33, "large", "small")
    ask: That's {size}. How many?
    answer: if(size = "large", 2, 1) to 0 places
    `
  expect marking(shown_share + body) == "1.00, 1.00"
}

test "a rounded data set is reworked even if it's shown and used by another name" {
  pick = each("thirds", "if(k = 1, thirds, xs)", "if(at(thirds, 1) > 0.3, xs, thirds)")
  start = shown_list.replace("given:", "let: first = {pick}\nlet: it = first\ngiven:")
  body = start.replace(`{thirds}`, `{it}`) + thirty_times.replace("thirds", "it")
  expect marking(body) == "69.00, 70.00"
  expect marking(body + "mistake: slip = sum(30 * it) - 1")
    == "9: the mistake 'slip' would earn full marks"
}

test "pairs show their data sets for the long way, and words can quote reworked ones" {
  paired = shown_list.replace(`{xs} are {thirds}`, `each are {xs, thirds}`)
  expect marking(paired + thirty_times) == "69.00, 70.00"

  body = `
    let: scaled = 30 * thirds to 0 places
    ask: Which has 30 times each third?
    answer: "{xs, scaled}"
    mistake: slip = "(1, 10), (2, 20), (4, 40)"
    `
  expect marking(paired + body) == "8: the long way leads to a different answer"
  expect marking(paired + body.replace("(1, 10), (2, 20), ", ""))
    == "(1, 9), (2, 21), (4, 39)* | (4, 40)"
}
