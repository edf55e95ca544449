// Mistakes that read a rounded value which their question doesn't show.
import ./markings { marking, strays, unseen }
import ./samples { gave_the_mean, parcels, shown_list }

const center = `
  draw: a from 10.0
  draw: b from 10.4
  draw: c from 10.8
  given: The weights are {a}, {b} and {c}.
  part: average
    ask: What is their mean?
    answer: mean(a, b, c) to 0 places
  part: middle
    ask: What is their median?

  `

test "a mistake is checked without the rounding of an earlier answer that isn't restated" {
  // The mean was asked for as 10, but here a student who gives it types 10.4.
  median = "{center}answer: median(a, b, c) to 1 place\n"
  expect marking("{median}mistake: gave the mean = average")
    == "11: the mistake 'gave the mean' {unseen}"
  expect marking("{median}mistake: rounded it = round(average, 0)") == "10.400, 10.400"

  in_words = `
    answer: if(median(a, b, c) > 10.2, "Over 10.2", "Not over 10.2")
    mistake: used the mean = if(average > 10.2, "Over 10.2", "Not over 10.2")
    `
  expect marking(center + in_words) == "11: the mistake 'used the mean' {unseen}"
}

test "a mistake is checked without the rounding of its own answer" {
  // The range ends at 0.5074, and the complement is 0.505 to a student who hasn't rounded yet.
  body = `
    draw: yes from 49
    ask: {yes} of 99 people agree. What share is that?
    answer: yes / 99 to 2 places
    tolerance: 2.5%
    mistake: complement = 1 - answer
    `
  expect marking(body) == "4: the mistake 'complement' {unseen}"
}

test "a mistake is checked without a rounding that an earlier part quoted in words" {
  body = center.replace(
    "ask: What is their mean?",
    `let: rough = mean(a, b, c) to 0 places`
      + "\n"
      + `let: hint = "about {rough}"`
      + "\n"
      + `ask: Is it {hint}?`,
  )
  expect marking("{body}answer: median(a, b, c) to 1 place\nmistake: gave the mean = rough")
    == "13: the mistake 'gave the mean' {unseen}"
}

test "a mistake is checked without an earlier answer's rounding, while a let keeps its own" {
  // The mistake is 10 with both roundings, 10.8 with neither, and 10.4 with just the let's.
  body = `
    answer: median(a, b, c) to 1 place
    let: gap = c - b to 0 places
    mistake: added the gap = average + gap
    `
  expect marking(center + body) == "11: the mistake 'added the gap' {unseen}"
}

test "a mistake is checked without the rounding of a let that a later part shows, or none does" {
  load = `
    part: load
      ask: Their mean is about {m} kg. What would 50 such parcels weigh?
      answer: 50 * m to 0 places
    `
  expect marking(parcels + gave_the_mean + each(load, ""))
    == "10: the mistake 'gave the mean' {unseen}"
}

test "a mistake in words is checked without the rounding of a hidden let" {
  body = `
    ask: Is the median above 10.2?
    answer: if(median(a, b, c) > 10.2, "Yes", "No")
    mistake: used the mean = if(m > 10.2, "Yes", "No")
    `
  expect marking(parcels + body) == "9: the mistake 'used the mean' {unseen}"
}

test "a mistake is checked without the rounding of a hidden data set" {
  body = "ask: Well?\nanswer: 70 to 0 places\nmistake: slip = sum(30 * thirds)"
  expect marking(shown_list.replace(` are {thirds}`, "") + body) == "7: the mistake 'slip' {unseen}"
}

test "a hidden let stays rounded if it uses round, or its sources aren't shown" {
  formula = each("round(mean(a, b, c), 0)", "other")
  expect marking(parcels.replace("mean(a, b, c)", formula) + gave_the_mean) == "10.400, 10.400"
}

test "a mistake's choice keeps a hidden let's rounding" {
  body = gave_the_mean.replace("median(a, b, c)", "c + 1") + "style: choice"
  expect marking(parcels + body) == "10.0 | 11.8*"
}

test "a mistake can't be nearest to the right choice without its hidden rounding" {
  // The choices are 10.0 and 10.8, and the unrounded mean is halfway between them.
  body = gave_the_mean.replace("median(a, b, c)", "c") + "style: choice"
  expect marking(parcels + body) == "10: the mistake 'gave the mean' {strays}"
}
