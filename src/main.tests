// These tests run the real main on a simulated machine.
import json
import server/scenarios { CommandResult, check_all_or_nothing, read_file, run_command, write_file }
import ./templates { Template }

// The tests of each rule use these too, for their cases that run the whole command.
pub fn with_bank(text: Str, scene: fn()) {
  scenarios.run(main, autostart: false, files: [("bank", text)], scene)
}

pub fn check_gift(text: Str, exit_code: u8, gift: Str) {
  with_bank(text, () => {
    result = run_command("bank --format gift")
    expect result.exit_code == exit_code and result.stdout == gift
    expect result.stderr.contains("rejected at line") == (exit_code == 1)
  })
}

pub fn check_refused(text: Str, message: Str) {
  with_bank(text, () => {
    expect run_command("bank --format gift")
      == CommandResult { exit_code: 2, stderr: "quizpool: {message}\n" }
  })
}

pub const squares = `
  template: squares
  versions: 3
  draw: x from 1 to 4
  ask: What is {x} squared?
  answer: x^2 to 0 places
  mistake: doubled = 2 * x

  `

test "the pools are printed as JSON" with scenarios {
  text = `
    template: half
    versions: 1
    draw: x from 7 to 7
    ask: What is half of {x}?
    answer: x / 2 to 2 places
    tolerance: 1%
    mistake: doubled = 2 * x

    template: sign
    versions: 1
    ask: Can a variance be negative?
    answer: "No"
    mistake: guessed = "Yes"
    `
  expected = `
    {"seed":1,"pools":[
    {"template":"half","wanted":1,"versions":[{"id":"half/1","questions":[{"type":"number",
    "id":"half/1/1","prompt":"What is half of 7?\nRound your answer to 2 decimal places.",
    "answer":"3.50","low":"3.4650","high":"3.5350",
    "mistakes":[{"mistake":"doubled","value":"14.00"}]}]}]},
    {"template":"sign","wanted":1,"versions":[{"id":"sign/1","questions":[{"type":"choice",
    "id":"sign/1/1","prompt":"Can a variance be negative?",
    "choices":[{"text":"Yes","correct":false,"mistake":"guessed"},{"text":"No","correct":true}]
    }]}]}]}
    `
  with_bank(text, () => {
    expect run_command("bank") == CommandResult {
      stdout: json.pretty(expected.replace("\n", "")) + "\n",
      stderr: "half: 1 version (0 of 1 draw rejected)\nsign: 1 version (0 of 1 draw rejected)\n",
    }
  })
}

test "in GIFT, each linked set has its own category" with scenarios {
  text = `
    template: pair
    versions: 2
    draw: x from -4, 6
    given: x = {x}
    part: half
      ask: Halve it.
      answer: x / 2 to 0 places
      tolerance: 10%
    part: back
      ask: Double that.
      answer: 2 * half to 0 places
      style: choice
      mistake: did nothing = half

    template: single
    versions: 2
    draw: x from 1, 2
    ask: Type {x}.
    answer: x to 0 places
    `
  with_bank(text, () => {
    expect run_command("bank --format gift").stdout == `
      // Made by quizpool with seed 1.

      $CATEGORY: pair/1

      ::pair/1/1::[plain]x \= 6\nHalve it.\nGive your answer as a whole number. {#2.70..3.30}

      ::pair/1/2::[plain]x \= 6\nEarlier question\: Halve it. Answer\: 3\nDouble that. {
        =[plain]6
        ~[plain]3
      }

      $CATEGORY: pair/2

      ::pair/2/1::[plain]x \= -4\nHalve it.\nGive your answer as a whole number. {#-2.20..-1.80}

      ::pair/2/2::[plain]x \= -4\nEarlier question\: Halve it. Answer\: -2\nDouble that. {
        =[plain]-4
        ~[plain]-2
      }

      $CATEGORY: single

      ::single/1/1::[plain]Type 2.\nGive your answer as a whole number. {#2.00..2.00}

      ::single/2/1::[plain]Type 1.\nGive your answer as a whole number. {#1.00..1.00}

      `
  })
}

test "a pool depends on the seed, and not on the other templates" with scenarios {
  wide = squares.replace("to 4", "to 4000")
  with_bank(wide, () => {
    first = run_command("bank --seed 5").stdout
    expect run_command("bank --seed 5").stdout == first
    expect pool(run_command("bank --seed 6").stdout, 0) != pool(first, 0)

    write_file("bank", wide.replace("squares", "others") + wide)
    expect pool(run_command("bank --seed 5").stdout, 1) == pool(first, 0)
  })
}

fn pool(output: Str, index: Int) -> Text {
  json.encode(json.parse(output).at("pools").item(index).tree())
}

test "bad input leaves the files alone" with scenarios {
  with_bank("{squares}tolerance: 5", () => {
    write_file("pools", "old")
    expect run_command("bank -o pools")
      == CommandResult { exit_code: 2, stderr: "quizpool: line 7: expected '%' at the end\n" }
    expect run_command("bank -o bank")
      == CommandResult { exit_code: 2, stderr: "quizpool: --out is the bank itself\n" }
    expect run_command("x")
      == CommandResult { exit_code: 2, stderr: "quizpool: \"x\": no such file or folder\n" }
    expect run_command("bank --tries 0").exit_code == 2
    expect read_file("pools") == "old"
  })
}

test "output that can't be written is reported" with scenarios {
  with_bank(squares, () => { expect run_command("bank -o missing/pools").exit_code == 3 })
}

test "whatever fails, the output is the old pools or the new ones" with scenarios {
  with_bank(squares, () => {
    write_file("pools", "old")
    check_all_or_nothing("bank -o pools")
  })
}

test "data sets of unequal sizes can't be worked together" with scenarios {
  text = `
    template: uneven
    draw: xs 5 values from 1 to 9
    draw: ys 4 values from 1 to 9
    let: both = mean(xs, ys)
    ask: What is the correlation for {xs} and {ys}?
    answer: corr(2 * xs, ys) to 2 places
    `
  check_refused(text, "line 6: a list of 5 can't be paired with a list of 4")
}

test "an if between different sizes can't be shown in pairs" with scenarios {
  text = `
    template: either
    draw: k from 1
    draw: xs 3 values from 1 to 9
    draw: ys 4 values from 1 to 9
    let: chosen = if(k = 1, xs, ys)
    given: One sample is {chosen}.
    ask: What is the first x of {xs, chosen}?
    answer: at(xs, 1) to 0 places
    `
  check_refused(
    text,
    "line 7: an 'if' between lists of different sizes can't be paired with a list",
  )
}

test "an unrounded data set can't be shown" with scenarios {
  text = `
    template: unrounded
    draw: xs 3 values from 1 to 9
    let: ys = 2 * xs
    ask: What is the mean of {ys}?
    answer: mean(ys) to 1 place
    `
  check_refused(text, "line 4: 'ys' is shown, so end its definition with 'to 2 places' or the like")
}

test "an answer can't use a rounded data set that isn't shown" with scenarios {
  text = `
    template: hidden
    draw: xs 3 values from 1 to 9
    let: thirds = xs / 3 to 1 place
    ask: What is the sum of a third of each of {xs}?
    answer: sum(thirds) to 1 place
    `
  check_refused(text, "line 5: the answer depends on 'thirds', which is rounded but isn't shown")
}

test "an earlier question that's repeated for its values has no answer" with scenarios {
  text = `
    template: margin
    versions: 1
    draw: sigma from 2
    draw: n from 67
    part: se
      ask: With SD {sigma} and a sample of {n}, what is the standard error?
      answer: sigma / sqrt(n) to 2 places
    part: margin
      ask: What is the margin of error, at z = 1.96?
      answer: 1.96 * sigma / sqrt(n) to 2 places
      tolerance: 1%
      mistake: used 2 = 2 * sigma / sqrt(n)
    `
  check_gift(text, 0, `
    // Made by quizpool with seed 1.

    $CATEGORY: margin/1

    ::margin/1/1::[plain]With SD 2 and a sample of 67, what is the standard error?\nRound your answer to 2 decimal places. {#0.2400..0.2444}

    ::margin/1/2::[plain]Earlier question\: With SD 2 and a sample of 67, what is the standard error?\nWhat is the margin of error, at z \= 1.96?\nRound your answer to 2 decimal places. {#0.4741..0.4837}

    `)
}

test "needed answers are restated first, and a 'restate:' line is used whole" with scenarios {
  text = `
    template: leak
    versions: 1
    draw: n from 40
    part: mean
      ask: In {n} coin tosses, what is the mean count of heads?
      answer: n / 2 to 1 place
    part: s
      ask: In {n} coin tosses, what is the SD of the count of heads?
      answer: sqrt(n) / 2 to 2 places
    part: share
      ask: What is the SD of the share of heads?
      answer: s / n to 3 places

    template: told
    versions: 1
    draw: n from 36
    part: mean
      ask: In {n} coin tosses, what is the mean count of heads?
      answer: n / 2 to 0 places
      restate: In {n} coin tosses, the mean count of heads is {mean}.
    part: s
      ask: What is the SD of that count?
      answer: sqrt(n) / 2 to 1 place
    `
  check_gift(text.replace("s / n", each("s / n", "1 / n * s")), 0, `
    // Made by quizpool with seed 1.

    $CATEGORY: leak/1

    ::leak/1/1::[plain]In 40 coin tosses, what is the mean count of heads?\nRound your answer to 1 decimal place. {#20.000..20.000}

    ::leak/1/2::[plain]In 40 coin tosses, what is the SD of the count of heads?\nRound your answer to 2 decimal places. {#3.1600..3.1623}

    ::leak/1/3::[plain]Earlier question\: In 40 coin tosses, what is the SD of the count of heads? Answer\: 3.16\nWhat is the SD of the share of heads?\nRound your answer to 3 decimal places. {#0.07900..0.07910}

    $CATEGORY: told/1

    ::told/1/1::[plain]In 36 coin tosses, what is the mean count of heads?\nGive your answer as a whole number. {#18.00..18.00}

    ::told/1/2::[plain]In 36 coin tosses, the mean count of heads is 18.\nWhat is the SD of that count?\nRound your answer to 1 decimal place. {#3.000..3.000}

    `)
}

const comma_advice = "write a number with no commas, as in 1000, and put a space after a comma"
  + " between numbers, as in max(3, 100)"

test "a thousands comma in a formula is refused" with scenarios {
  text = `
    template: cap
    versions: 3
    draw: loss from 1200 to 1900 step 100
    ask: A policy pays up to 1,000. What does it pay on a loss of {loss}?
    answer: FORMULA to 0 places
    `
  formula = each("min(loss, 1,000)", "sum([1,200, 1,500])", "max(3,100)")
  check_refused(text.replace("FORMULA", formula), "line 5: {comma_advice}")
}

test "a comma that can't be a thousands comma needs no space" with scenarios {
  text = `
    template: commas
    versions: 1
    draw: loss from 1200
    draw: x1 from 7
    let: cap = "1,000"
    ask: With a cap of {cap}, a loss of {loss} and {x1} claims, what is the total?
    answer: min(loss, 1000) + choose(5,2) + max(2,1000) + max(3, 100) + min(x1,100) to 0 places
    `
  check_gift(text, 0, `
    // Made by quizpool with seed 1.

    $CATEGORY: commas

    ::commas/1/1::[plain]With a cap of 1,000, a loss of 1200 and 7 claims, what is the total?\nGive your answer as a whole number. {#2117.00..2117.00}

    `)
}

test "a formula tells a subscript from a superscript, but not one µ from the other" with scenarios {
  text = `
    template: lowered
    versions: 1
    draw: q from "s₂"
    draw: a from 9
    ask: Sample 2 has SD {a}. What is {q}?
    answer: if(q = "s²", a^2, a) to 0 places

    template: raised
    versions: 1
    draw: q from "s²"
    draw: a from 9
    ask: Sample 2 has SD {a}. What is {q}?
    answer: if(q = "s²" and q != "s2", a^2, a) to 0 places

    template: mu
    versions: 1
    draw: q from "µ"
    draw: a from 9
    ask: The mean is {a} and the SD is 2. What is {q}?
    answer: if(q = "μ", a, 2) to 0 places
    `
  check_gift(text, 0, `
    // Made by quizpool with seed 1.

    $CATEGORY: lowered

    ::lowered/1/1::[plain]Sample 2 has SD 9. What is s₂?\nGive your answer as a whole number. {#9.00..9.00}

    $CATEGORY: raised

    ::raised/1/1::[plain]Sample 2 has SD 9. What is s²?\nGive your answer as a whole number. {#81.00..81.00}

    $CATEGORY: mu

    ::mu/1/1::[plain]The mean is 9 and the SD is 2. What is µ?\nGive your answer as a whole number. {#9.00..9.00}

    `)
}

test "raised, lowered and plain characters make different choices" with scenarios {
  text = `
    template: symbol
    versions: 1
    ask: Which stands for a sample's variance?
    answer: "s²"
    mistake: the second sample's SD = "s₂"
    mistake: not raised = "s2"
    `
  check_gift(text + each("", "\nchoices: 3"), 0, `
    // Made by quizpool with seed 1.

    $CATEGORY: symbol

    ::symbol/1/1::[plain]Which stands for a sample's variance? {
      =[plain]s²
      ~[plain]s2
      ~[plain]s₂
    }

    `)
}

test "raised, lowered and plain characters make different questions" with scenarios {
  text = `
    template: symbols
    versions: 3
    draw: q from "s²", "s₂", "s2"
    ask: How many letters has {q}?
    answer: 1 to 0 places
    `
  with_bank(text, () => {
    expect run_command("bank").stderr == "symbols: 3 versions (0 of 3 draws rejected)\n"
  })
}

const sample: [u8] = embed "../examples/statistics.bank"

type Damage = cut | remove_line | replace(u8)

test "a damaged bank is refused or used, and never causes a panic" (position: u16, damage: Damage) {
  var input = copy sample
  at = Int(position) * 7919 % input.size  // Small positions would all be in the first comment.
  match damage {
    :cut => input.truncate(at)
    :remove_line =>
      input.remove_range(input[..at].find_last('\n') else 0, at + input[at..].find_or_end('\n'))
    :replace(byte) => input[at] = byte
  }

  templates = bank.parse_bank(input.utf8_lossy()) catch BankError(_) { return }
  outcomes =
    templates.map(template => generator.generate(Template { ..template, versions: 1 }, 1, 2))
  expect json.parse(json_output.write(outcomes, 1)).at("pools").items().count() == templates.size
}
