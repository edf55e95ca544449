import server/scenarios { run_command }
import ./main { check_gift, with_bank }

test "texts that read the same have one look" {
  expect look(" a \t b\u{a0}") == look("a b")
  expect look("\u{b5} = \u{2212}1") == look("\u{3bc} = -1")
  expect look("cafe\u{200b}\u{301}") == look("caf\u{e9}")
  expect look("n = 5") != look("N = 5") and look("1, 2") != look("12")
}

test "no invisible character can make a plain one pass for raised or lowered" {
  for code in 0x2060..=0x206f {
    disguised = look("s{Char.of(u32(code)) else panic("it's a character")}2")
    expect disguised == look("s2") and disguised != look("s²") and disguised != look("s₂")
  }
}

test "a formula tells a subscript from a superscript, but not one µ from the other" with scenarios {
  text = `
    template: lowered
    versions: 1
    draw: q from "s₂"
    draw: a from 9
    ask: Sample 2 has SD {a}. What is {q}?
    answer: if(q = "s²", a^2, a) to 0 places

    template: raised
    versions: 1
    draw: q from "s²"
    draw: a from 9
    ask: Sample 2 has SD {a}. What is {q}?
    answer: if(q = "s²" and q != "s2", a^2, a) to 0 places

    template: mu
    versions: 1
    draw: q from "µ"
    draw: a from 9
    ask: The mean is {a} and the SD is 2. What is {q}?
    answer: if(q = "μ", a, 2) to 0 places
    `
  check_gift(text, 0, `
    // Made by quizpool with seed 1.

    $CATEGORY: lowered

    ::lowered/1/1::[plain]Sample 2 has SD 9. What is s₂?\nGive your answer as a whole number. {#9.00..9.00}

    $CATEGORY: raised

    ::raised/1/1::[plain]Sample 2 has SD 9. What is s²?\nGive your answer as a whole number. {#81.00..81.00}

    $CATEGORY: mu

    ::mu/1/1::[plain]The mean is 9 and the SD is 2. What is µ?\nGive your answer as a whole number. {#9.00..9.00}

    `)
}

test "raised, lowered and plain characters make different choices" with scenarios {
  text = `
    template: symbol
    versions: 1
    ask: Which stands for a sample's variance?
    answer: "s²"
    mistake: the second sample's SD = "s₂"
    mistake: not raised = "s2"
    `
  check_gift(text + each("", "\nchoices: 3"), 0, `
    // Made by quizpool with seed 1.

    $CATEGORY: symbol

    ::symbol/1/1::[plain]Which stands for a sample's variance? {
      =[plain]s²
      ~[plain]s2
      ~[plain]s₂
    }

    `)
}

test "raised, lowered and plain characters make different questions" with scenarios {
  text = `
    template: symbols
    versions: 3
    draw: q from "s²", "s₂", "s2"
    ask: How many letters has {q}?
    answer: 1 to 0 places
    `
  with_bank(text, () => {
    expect run_command("bank").stderr == "symbols: 3 versions (0 of 3 draws rejected)\n"
  })
}
