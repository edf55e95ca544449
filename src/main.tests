// These tests run the real main on a simulated machine.
import json
import server/scenarios { CommandResult, check_all_or_nothing, read_file, run_command, write_file }
import ./templates { Template }

// The tests of each rule use these too, for their cases that run the whole command.
pub fn with_bank(text: Str, scene: fn()) {
  scenarios.run(main, autostart: false, files: [("bank", text)], scene)
}

pub fn check_gift(text: Str, exit_code: u8, gift: Str) {
  with_bank(text, () => {
    result = run_command("bank --format gift")
    expect result.exit_code == exit_code and result.stdout == gift
    expect result.stderr.contains("rejected at line") == (exit_code == 1)
  })
}

pub fn check_refused(text: Str, message: Str) {
  with_bank(text, () => {
    expect run_command("bank --format gift")
      == CommandResult { exit_code: 2, stderr: "quizpool: {message}\n" }
  })
}

pub const squares = `
  template: squares
  versions: 3
  draw: x from 1 to 4
  ask: What is {x} squared?
  answer: x^2 to 0 places
  mistake: doubled = 2 * x

  `

const readme: Str = embed "../README.md"
const first_bank: Str = embed "../examples/variance.bank"

test "README.md shows its first bank, and the output and report that it really gives"
    with scenarios {
  with_bank(first_bank, () => {
    result = run_command("bank --format gift")
    expect result.exit_code == 1
    for text in [first_bank, result.stdout, result.stderr] {
      indented = text.lines().map(line => if line.is_empty() { "\n" } else { "    {line}\n" })
      expect readme.contains("\n\n{indented.join("")}\n")
    }
  })
}

test "the pools are printed as JSON" with scenarios {
  text = `
    template: half
    versions: 1
    draw: x from 7 to 7
    ask: What is half of {x}?
    answer: x / 2 to 2 places
    tolerance: 1%
    mistake: doubled = 2 * x

    template: sign
    versions: 1
    ask: Can a variance be negative?
    answer: "No"
    mistake: guessed = "Yes"
    `
  expected = `
    {"seed":1,"pools":[
    {"template":"half","wanted":1,"versions":[{"id":"half/1","questions":[{"type":"number",
    "id":"half/1/1","prompt":"What is half of 7?\nRound your answer to 2 decimal places.",
    "answer":"3.50","low":"3.4650","high":"3.5350",
    "mistakes":[{"mistake":"doubled","value":"14.00"}]}]}]},
    {"template":"sign","wanted":1,"versions":[{"id":"sign/1","questions":[{"type":"choice",
    "id":"sign/1/1","prompt":"Can a variance be negative?",
    "choices":[{"text":"Yes","correct":false,"mistake":"guessed"},{"text":"No","correct":true}]
    }]}]}]}
    `
  with_bank(text, () => {
    expect run_command("bank") == CommandResult {
      stdout: json.pretty(expected.replace("\n", "")) + "\n",
      stderr: "half: 1 version (0 of 1 draw rejected)\nsign: 1 version (0 of 1 draw rejected)\n",
    }
  })
}

test "in JSON, a linked set is one version with a question for each part" with scenarios {
  text = `
    template: z test
    versions: 1
    draw: sigma from 12
    draw: n from 50
    draw: xbar from 96.5
    given: A sample of {n} is taken from a population with mean 100 and SD {sigma}.
    part: se
      ask: What is the standard error?
      answer: sigma / sqrt(n) to 2 places
      tolerance: 1%
      mistake: forgot the square root = sigma / n
      restate: The standard error is {se}.
    part: z
      ask: What is the z score of a sample mean of {xbar}?
      answer: (xbar - 100) / se to 2 places
      mistake: divided by sigma = (xbar - 100) / sigma
      mistake: subtracted backward = (100 - xbar) / se
    `
  expected = `
    {"seed":7,"pools":[{"template":"z test","wanted":1,"versions":[{"id":"z test/1","questions":[
    {"type":"number","id":"z test/1/1",
    "prompt":"A sample of 50 is taken from a population with mean 100 and SD 12.\n
    What is the standard error?\n
    Round your answer to 2 decimal places.",
    "answer":"1.70","low":"1.6800","high":"1.7141",
    "mistakes":[{"mistake":"forgot the square root","value":"0.24"}]},
    {"type":"number","id":"z test/1/2",
    "prompt":"A sample of 50 is taken from a population with mean 100 and SD 12.\nThe standard error is 1.70.\n
    What is the z score of a sample mean of 96.5?\n
    Round your answer to 2 decimal places.",
    "answer":"-2.06","low":"-2.0624","high":"-2.0588",
    "mistakes":[{"mistake":"divided by sigma","value":"-0.29"},
    {"mistake":"subtracted backward","value":"2.06"}]}]}]}]}
    `
  with_bank(text, () => {
    result = run_command("bank --seed 7")
    expect result.exit_code == 0 and result.stdout == json.pretty(expected.replace("\n", "")) + "\n"
  })
}

test "in GIFT, each linked set has its own category" with scenarios {
  text = `
    template: pair
    versions: 2
    draw: x from -4, 6
    given: x = {x}
    part: half
      ask: Halve it.
      answer: x / 2 to 0 places
      tolerance: 10%
    part: back
      ask: Double that.
      answer: 2 * half to 0 places
      style: choice
      mistake: did nothing = half

    template: single
    versions: 2
    draw: x from 1, 2
    ask: Type {x}.
    answer: x to 0 places
    `
  with_bank(text, () => {
    expect run_command("bank --format gift").stdout == `
      // Made by quizpool with seed 1.

      $CATEGORY: pair/1

      ::pair/1/1::[plain]x \= 6\nHalve it.\nGive your answer as a whole number. {#2.70..3.30}

      ::pair/1/2::[plain]x \= 6\nEarlier question\: Halve it. Answer\: 3\nDouble that. {
        =[plain]6
        ~[plain]3
      }

      $CATEGORY: pair/2

      ::pair/2/1::[plain]x \= -4\nHalve it.\nGive your answer as a whole number. {#-2.20..-1.80}

      ::pair/2/2::[plain]x \= -4\nEarlier question\: Halve it. Answer\: -2\nDouble that. {
        =[plain]-4
        ~[plain]-2
      }

      $CATEGORY: single

      ::single/1/1::[plain]Type 2.\nGive your answer as a whole number. {#2.00..2.00}

      ::single/2/1::[plain]Type 1.\nGive your answer as a whole number. {#1.00..1.00}

      `
  })
}

test "in GIFT, a prompt's markup is escaped, and a duplicate is left out" with scenarios {
  text = `
    template: markup
    versions: 2
    draw: n from 4
    draw: unused from 1 to 3
    ask: Toss #{n}: S = {{H, T}}, X ~ B({n}, 0.5), and A \ B is empty. How many outcomes have {n} tosses?
    answer: 2^n to 0 places
    `
  gift = `
    // Made by quizpool with seed 1.

    $CATEGORY: markup

    ::markup/1/1::[plain]Toss \#4\: S \= \{H, T\}, X \~ B(4, 0.5), and A \\ B is empty. How many outcomes have 4 tosses?\nGive your answer as a whole number. {#16.00..16.00}

    `
  report = `
    markup: only 1 of 2 versions from 3 draws, which is every combination
      2 rejected at line 6: the question would be a duplicate
    Too few versions: markup

    `
  with_bank(text, () => {
    expect run_command("bank --format gift")
      == CommandResult { exit_code: 1, stdout: gift, stderr: report }
  })
}

test "a pool depends on the seed, and not on the other templates" with scenarios {
  wide = squares.replace("to 4", "to 4000")
  with_bank(wide, () => {
    first = run_command("bank --seed 5").stdout
    expect run_command("bank --seed 5").stdout == first
    expect pool(run_command("bank --seed 6").stdout, 0) != pool(first, 0)

    write_file("bank", wide.replace("squares", "others") + wide)
    expect pool(run_command("bank --seed 5").stdout, 1) == pool(first, 0)
  })
}

fn pool(output: Str, index: Int) -> Text {
  json.encode(json.parse(output).at("pools").item(index).tree())
}

test "bad input leaves the files alone" with scenarios {
  with_bank("{squares}tolerance: 5", () => {
    write_file("pools", "old")
    expect run_command("bank -o pools")
      == CommandResult { exit_code: 2, stderr: "quizpool: line 7: expected '%' at the end\n" }
    expect run_command("bank -o bank")
      == CommandResult { exit_code: 2, stderr: "quizpool: --out is the bank itself\n" }
    expect run_command("x")
      == CommandResult { exit_code: 2, stderr: "quizpool: \"x\": no such file or folder\n" }
    expect run_command("bank --tries 0").exit_code == 2
    expect read_file("pools") == "old"
  })
}

test "output that can't be written is reported" with scenarios {
  with_bank(squares, () => {
    result = run_command(each("bank -o missing/pools", "bank --out missing/pools.json"))
    expect result.exit_code == 3 and result.stdout == ""
    expect result.stderr.starts_with("quizpool: the pools weren't written")
  })
}

test "whatever fails, the output is the old pools or the new ones" with scenarios {
  with_bank(squares, () => {
    write_file("pools", "old")
    check_all_or_nothing("bank -o pools")
  })
}

const sample: [u8] = embed "../examples/statistics.bank"

type Damage = cut | remove_line | replace(u8)

test "a damaged bank is refused or used, and never causes a panic" (position: u16, damage: Damage) {
  var input = copy sample
  at = Int(position) * 7919 % input.size  // Small positions would all be in the first comment.
  match damage {
    :cut => input.truncate(at)
    :remove_line =>
      input.remove_range(input[..at].find_last('\n') else 0, at + input[at..].find_or_end('\n'))
    :replace(byte) => input[at] = byte
  }

  templates = bank.parse_bank(input.utf8_lossy()) catch BankError(_) { return }
  outcomes =
    templates.map(template => generator.generate(Template { ..template, versions: 1 }, 1, 2))
  expect json.parse(json_output.write(outcomes, 1)).at("pools").items().count() == templates.size
}
