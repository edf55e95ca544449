import ./helpers { template }

fn prompts(outcome: Outcome) -> List<Text> {
  outcome.pool.versions.map(version => version.questions[0].prompt.lines()[0])
}

fn distinct(outcome: Outcome, name: Str) -> Int {
  Set.of(outcome.pool.versions.map(version => entry(name, version))).size
}

const products = `
  versions: 20
  draw: a from 0 to 5
  draw: b from 0 to 5
  draw: hidden from 1 to 2
  require: a <= b
  ask: {a} times {b}?
  answer: a * b to 0 places
  mistake: added = a + b
  `

test "a short pool has every usable question once, and accounts for the rest" (seed: u64) {
  var expected = List<Text>()
  for a in 0..=5 {
    for b in a..=5 {
      if a * b != a + b { expected.push("{a} times {b}?") }
    }
  }

  outcome = generate(template(products), seed, 100)
  expect prompts(outcome).sorted() == expected
  expect outcome.is_short() and outcome.tried_all and outcome.tried == 72
  expect outcome.rejections == Map.of_pairs([
    (Rejection { line: 6, reason: "the condition isn't met" }, 30),
    (Rejection { line: 8, reason: "the mistake 'added' would earn full marks" }, 4),
    (Rejection { line: 8, reason: "the question would be a duplicate" }, 19),
  ])
}

test "a pool that needs every usable version is filled" (seed: u64) {
  expect not generate(template(products.replace("20", "19")), seed, 100).is_short()
}

test "a search that finds nothing stops at its budget" {
  outcome = generate(template(products.replace("a <= b", "a > 5")), 1, 3)
  expect outcome.pool.versions.is_empty() and outcome.tried == 60 and not outcome.tried_all
}

test "the seed decides the pool" {
  sample = template(products)
  expect prompts(generate(sample, 7, 100)) == prompts(generate(sample, 7, 100))
  expect prompts(generate(sample, 7, 100)) != prompts(generate(sample, 8, 100))
}

test "answers are spread out, even if most draws give the same one" {
  // Four fifths of the draws have the answer "low".
  body = `
    versions: 100
    draw: x from 1 to 10000
    ask: Is {x} high?
    answer: if(x > 8000, "high", "low")
    mistake: backward = if(x > 8000, "low", "high")
    `
  pool = generate(template(body), u64(each(0..5)), 100).pool
  expect 45 <= pool.versions.count(version => version.values.get("answer") == :words("high")) <= 55
}

test "a fresh answer counts for more than fresh values" (seed: u64) {
  // There are only four combinations, so each of them is a candidate for both places.
  body = `
    versions: 2
    draw: a from 0, 1
    draw: b from 0, 1
    ask: How far apart are {a} and {b}?
    answer: abs(a - b) to 0 places
    `
  expect distinct(generate(template(body), seed, 100), "answer") == 2
}

test "drawn values are spread out" {
  body = `
    versions: 20
    draw: a from 1 to 20
    draw: b from 1 to 1000
    ask: {a} over {b}?
    answer: a / b to 9 places
    `

  // Twenty plain draws would have about 13 different values.
  expect distinct(generate(template(body), u64(each(0..5)), 100), "a") >= 16
}

test "a linked set is refused if any one of its parts would be a duplicate" (seed: u64) {
  body = `
    draw: a from 1 to 3
    draw: b from 1 to 50
    part: first
      ask: Twice {b}?
      answer: 2 * b to 0 places
    part: second
      ask: Three times {a}?
      answer: 3 * a to 0 places
    `
  outcome = generate(template(body), seed, 100)
  expect outcome.pool.versions.size == 3 and distinct(outcome, "a") == 3

  twins =
    generate(template(body.replace(`Three times {a}`, `Twice  {b}`).replace("3 * a", "b")), seed, 5)
  expect twins.pool.versions.is_empty()
}
