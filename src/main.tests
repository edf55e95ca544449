// These tests run the real main on a simulated machine.
import json
import server/scenarios { CommandResult, check_all_or_nothing, read_file, run_command, write_file }
import ./templates { Template }

// The tests of each rule use these too, for their cases that run the whole command.
pub fn with_bank(text: Str, scene: fn()) {
  scenarios.run(main, autostart: false, files: [("bank", text)], scene)
}

pub fn check_gift(text: Str, exit_code: u8, gift: Str) {
  with_bank(text, () => {
    result = run_command("bank --format gift")
    expect result.exit_code == exit_code and result.stdout == gift
    expect result.stderr.contains("rejected at line") == (exit_code == 1)
  })
}

pub fn check_refused(text: Str, message: Str) {
  with_bank(text, () => {
    expect run_command("bank --format gift")
      == CommandResult { exit_code: 2, stderr: "quizpool: {message}\n" }
  })
}

pub const squares = `
  template: squares
  versions: 3
  draw: x from 1 to 4
  ask: What is {x} squared?
  answer: x^2 to 0 places
  mistake: doubled = 2 * x

  `

test "the pools are printed as JSON" with scenarios {
  text = `
    template: half
    versions: 1
    draw: x from 7 to 7
    ask: What is half of {x}?
    answer: x / 2 to 2 places
    tolerance: 1%
    mistake: doubled = 2 * x

    template: sign
    versions: 1
    ask: Can a variance be negative?
    answer: "No"
    mistake: guessed = "Yes"
    `
  expected = `
    {"seed":1,"pools":[
    {"template":"half","wanted":1,"versions":[{"id":"half/1","questions":[{"type":"number",
    "id":"half/1/1","prompt":"What is half of 7?\nRound your answer to 2 decimal places.",
    "answer":"3.50","low":"3.4650","high":"3.5350",
    "mistakes":[{"mistake":"doubled","value":"14.00"}]}]}]},
    {"template":"sign","wanted":1,"versions":[{"id":"sign/1","questions":[{"type":"choice",
    "id":"sign/1/1","prompt":"Can a variance be negative?",
    "choices":[{"text":"Yes","correct":false,"mistake":"guessed"},{"text":"No","correct":true}]
    }]}]}]}
    `
  with_bank(text, () => {
    expect run_command("bank") == CommandResult {
      stdout: json.pretty(expected.replace("\n", "")) + "\n",
      stderr: "half: 1 version (0 of 1 draw rejected)\nsign: 1 version (0 of 1 draw rejected)\n",
    }
  })
}

test "in GIFT, each linked set has its own category" with scenarios {
  text = `
    template: pair
    versions: 2
    draw: x from -4, 6
    given: x = {x}
    part: half
      ask: Halve it.
      answer: x / 2 to 0 places
      tolerance: 10%
    part: back
      ask: Double that.
      answer: 2 * half to 0 places
      style: choice
      mistake: did nothing = half

    template: single
    versions: 2
    draw: x from 1, 2
    ask: Type {x}.
    answer: x to 0 places
    `
  with_bank(text, () => {
    expect run_command("bank --format gift").stdout == `
      // Made by quizpool with seed 1.

      $CATEGORY: pair/1

      ::pair/1/1::[plain]x \= 6\nHalve it.\nGive your answer as a whole number. {#2.70..3.30}

      ::pair/1/2::[plain]x \= 6\nEarlier question\: Halve it. Answer\: 3\nDouble that. {
        =[plain]6
        ~[plain]3
      }

      $CATEGORY: pair/2

      ::pair/2/1::[plain]x \= -4\nHalve it.\nGive your answer as a whole number. {#-2.20..-1.80}

      ::pair/2/2::[plain]x \= -4\nEarlier question\: Halve it. Answer\: -2\nDouble that. {
        =[plain]-4
        ~[plain]-2
      }

      $CATEGORY: single

      ::single/1/1::[plain]Type 2.\nGive your answer as a whole number. {#2.00..2.00}

      ::single/2/1::[plain]Type 1.\nGive your answer as a whole number. {#1.00..1.00}

      `
  })
}

test "a pool depends on the seed, and not on the other templates" with scenarios {
  wide = squares.replace("to 4", "to 4000")
  with_bank(wide, () => {
    first = run_command("bank --seed 5").stdout
    expect run_command("bank --seed 5").stdout == first
    expect pool(run_command("bank --seed 6").stdout, 0) != pool(first, 0)

    write_file("bank", wide.replace("squares", "others") + wide)
    expect pool(run_command("bank --seed 5").stdout, 1) == pool(first, 0)
  })
}

fn pool(output: Str, index: Int) -> Text {
  json.encode(json.parse(output).at("pools").item(index).tree())
}

test "bad input leaves the files alone" with scenarios {
  with_bank("{squares}tolerance: 5", () => {
    write_file("pools", "old")
    expect run_command("bank -o pools")
      == CommandResult { exit_code: 2, stderr: "quizpool: line 7: expected '%' at the end\n" }
    expect run_command("bank -o bank")
      == CommandResult { exit_code: 2, stderr: "quizpool: --out is the bank itself\n" }
    expect run_command("x")
      == CommandResult { exit_code: 2, stderr: "quizpool: \"x\": no such file or folder\n" }
    expect run_command("bank --tries 0").exit_code == 2
    expect read_file("pools") == "old"
  })
}

test "output that can't be written is reported" with scenarios {
  with_bank(squares, () => { expect run_command("bank -o missing/pools").exit_code == 3 })
}

test "whatever fails, the output is the old pools or the new ones" with scenarios {
  with_bank(squares, () => {
    write_file("pools", "old")
    check_all_or_nothing("bank -o pools")
  })
}

const sample: [u8] = embed "../examples/statistics.bank"

type Damage = cut | remove_line | replace(u8)

test "a damaged bank is refused or used, and never causes a panic" (position: u16, damage: Damage) {
  var input = copy sample
  at = Int(position) * 7919 % input.size  // Small positions would all be in the first comment.
  match damage {
    :cut => input.truncate(at)
    :remove_line =>
      input.remove_range(input[..at].find_last('\n') else 0, at + input[at..].find_or_end('\n'))
    :replace(byte) => input[at] = byte
  }

  templates = bank.parse_bank(input.utf8_lossy()) catch BankError(_) { return }
  outcomes =
    templates.map(template => generator.generate(Template { ..template, versions: 1 }, 1, 2))
  expect json.parse(json_output.write(outcomes, 1)).at("pools").items().count() == templates.size
}
