// How far the long way may move an answer, or a number that a right choice quotes.
import server/scenarios { CommandResult, run_command }
import ./main { with_bank }
import ./markings { marking, too_far }
import ./samples { shown_share }

test "a version is rejected if the long way moves its answer too far" {
  // z is 0.40 from the displayed share, and 0.20 the long way.
  body = `
    draw: x from 182
    draw: n from 400
    let: p = x / n to 2 places
    ask: {x} of {n} agree, a share of {p}. What is z, against 0.45?
    answer: (p - 0.45) / sqrt(0.45 * 0.55 / n) to 2 places
    tolerance: 1%
    `
  expect marking(body) == "6: {too_far}"
  expect marking(body.replace("x / n to 2", "x / n to 3")) == "0.1989, 0.2031"
  expect marking("{shown_share}ask: How many more?\nanswer: if(p > 0.33, 500, 100) to 0 places")
    == "7: {too_far}"
}

// The share is shown to 1 place.
fn rough_share(yes: Int, asked: Int, answer: Str) -> Text {
  marking("""
    draw: yes from {yes}
    draw: asked from {asked}
    let: p = yes / asked to 1 place
    ask: \{yes\} of \{asked\} agree, a share of \{p\}. How many would agree?
    answer: {answer}
    """)
}

test "the long way may move an answer by a tenth, its tolerance or one in its last place" {
  expect rough_share(11, 100, "p * 300 to 0 places") == "30.00, 33.00"
  expect rough_share(9, 100, "p * -300 to 0 places") == "-30.00, -27.00"
  expect rough_share(111, 1000, "p * 300 to 0 places") == "6: {too_far}"
  expect rough_share(111, 1000, "p * 300 to 0 places\ntolerance: 11%") == "26.70, 33.30"
  expect rough_share(111, 1000, "p * 300 to 0 places\ntolerance: 10.9%") == "6: {too_far}"
  expect rough_share(1, 8, "p * 40 to 0 places") == "4.00, 5.00"
  expect rough_share(1, 8, "p * 41 to 0 places") == "6: {too_far}"
}

test "the long way may move a numeric choice only as far as a typed answer" {
  choices = "p * 300 to 0 places\nstyle: choice\nmistake: counted the others = (1 - p) * 300"
  expect rough_share(11, 100, choices) == "270 | 30*"
  expect rough_share(12, 100, choices) == "6: {too_far}"
}

test "a root's error doesn't take an answer past the limit, but any exact excess does" {
  // The root of 0.121 is a tenth more than that of 0.1, and the root of 0.081 a tenth less.
  expect rough_share(each(121, 81), 1000, "sqrt({each(1..30)} * p) to 3 places") != "6: {too_far}"
  expect rough_share(122, 1000, "sqrt(p) to 3 places") == "6: {too_far}"
  expect rough_share(11, 100, "p * 300 - 0.1^50 to 0 places") == "6: {too_far}"
}

// The total is 70 as displayed, and 100 the long way. The answer is on line 7 if it comes first.
fn of_700(body: Str) -> Text {
  start = `
    draw: x from 1
    draw: n from 7
    let: p = x / n to 1 place
    let: total = p * 700 to 0 places
    given: {x} of {n} agree, a share of {p}.

    `
  marking("{start}{body}\nmistake: vague = \"Some\"\nask: How many of 700 would?")
}

test "a number that the right choice quotes may move only as far as a typed answer" {
  expect of_700(`answer: "{total} people"` + each("", "\n" + `given: That's {total}.`))
    == "7: {too_far}"
  expect of_700(`answer: "A share of {p}"`) == "A share of 0.1* | Some"
}

test "an answer in words is rejected if the long way moves its number too far" with scenarios {
  far = `
    template: far
    versions: 1
    draw: x from 1
    draw: n from 7
    let: p = x / n to 1 place
    let: total = p * 700 to 0 places
    ask: {x} of {n} agree, a share of {p}. How many of 700 would?
    answer: "{total} people"
    mistake: all = "700 people"

    `
  with_bank(far + far.replace("far", "near").replace("1 place", "2 places"), () => {
    expect run_command("bank --format gift") == CommandResult {
      exit_code: 1,
      stdout: `
        // Made by quizpool with seed 1.

        $CATEGORY: near

        ::near/1/1::[plain]1 of 7 agree, a share of 0.14. How many of 700 would? {
          ~[plain]700 people
          =[plain]98 people
        }

        `,
      stderr: """
        far: only 0 of 1 version from 1 draw, which is every combination
          1 rejected at line 8: the long way's answer is too far from the displayed values' answer, so try showing more places
        near: 1 version (0 of 1 draw rejected)
        Too few versions: far

        """,
    }
  })
}

test "moving too far is the reason given, even if a mistake would earn full marks" {
  slip = each("70", "100")
  expect of_700(`answer: "{total}"` + "\nmistake: slip = \"{slip}\"") == "7: {too_far}"
}

test "a number can't move too far if it's quoted through other words, in the branch that's taken" {
  lets = `
    let: crowd = if(x = 1, "{total} people", "Nobody")
    let: about = "About {crowd}"

    `
  expect of_700(lets + each("answer: about", `answer: if(n = 7, "{about}", "No")`))
    == "9: {too_far}"
  expect of_700(lets.replace("x = 1", "x = 2") + "answer: about") == "About Nobody* | Some"
  expect of_700(lets + `answer: if(n = 8, about, "No")`) == "No* | Some"
}

test "a number can't move too far in a branch that the long way takes to the same words" {
  body = `
    let: rival = 70 to 0 places
    answer: if(p > 0.1, "{total} people", "{rival} people")
    `
  expect of_700(body) == "8: {too_far}"
  expect of_700(body.replace("= 70", "= 71")) == "8: the long way leads to a different answer"
}

test "no value of a quoted data set can move too far" {
  body = `
    let: totals = VALUES to 0 places
    let: sizes = [1, 2] to 0 places
    let: picked = if(x = 1, totals, sizes)

    `
  quote = each(`answer: "{totals}"`, `answer: "{sizes, totals}"`, `answer: "{picked}"`)
  too_rough = each("[p * 700, 9000]", "[9000, p * 700]")
  expect of_700(body.replace("VALUES", too_rough) + quote) == "10: {too_far}"
  expect of_700(body.replace("VALUES", "[9000, 9000 + p * 700]") + quote).contains("9070")
}

test "a quoted data set can't gain or lose a value the long way" {
  sets = each("[1, 1], [1]", "[1], [1, 1]")
  expect of_700("let: ones = if(p > 0.1, {sets}) to 0 places\n" + `answer: "{ones}"`)
    == "8: {too_far}"
}

test "a number that's only in a wrong choice may move, and one that isn't reworked doesn't" {
  expect of_700(`answer: "Few"` + "\n" + `mistake: slip = "{total}"`) == "70 | Few* | Some"

  hidden_source = `
    draw: size from 700
    let: count = p * size to 0 places
    given: That's {count}.
    answer: "{count} at {p}"
    `
  expect of_700(hidden_source) == "70 at 0.1* | Some"

  shown_words = `
    let: crowd = "{total} people"
    given: Ann says {crowd}.
    answer: "Yes, {crowd}"
    mistake: slip = "No, {total}"
    `
  expect of_700(shown_words) == "No, 70 | Some | Yes, 70 people*"
}
