// What the command reports of a pool that comes up short.
import server/scenarios { CommandResult, read_file, run_command, write_file }
import ./main { squares, with_bank }

test "a short pool is written and reported" with scenarios {
  with_bank(squares.replace("versions: 3", "versions: 5"), () => {
    expect run_command("bank -o pools") == CommandResult {
      exit_code: 1,
      stderr: """
        squares: only 3 of 5 versions from 4 draws, which is every combination
          1 rejected at line 5: the mistake 'doubled' would earn full marks
        Too few versions: squares

        """,
    }

    expect read_file("pools")?.count("What is") == 3
  })
}

test "each short pool is named, wherever it is among full ones" with scenarios {
  short = squares.replace("versions: 3", "versions: 4")
  wanted = [each(squares, short), each(squares, short), each(squares, short)]
  var text = "", names = List<Text>()
  for i, template in wanted {
    text.add(template.replace("squares", "t{i}"))
    if template == short { names.push("t{i}") }
  }

  with_bank(text, () => {
    result = run_command("bank")
    expect result.exit_code == if names.is_empty() { 0 } else { 1 }
    expect result.stderr.count("only 3 of 4 versions") == names.size
    expect result.stderr.cut_text("Too few versions: ").1
      == if names.is_empty() { none } else { some("{names.join(", ")}\n") }
  })
}

test "a version that's unfair the long way is reported with its line" with scenarios {
  text = `
    template: share
    versions: 2
    draw: asked from 3, 7
    let: p = 1 / asked to 2 places
    given: 1 of {asked} people agree, a share of {p}.
    ask: How many of 300 would agree?
    answer: p * 300 to 0 places
    mistake: guessed = 100
    `
  with_bank(text, () => {
    result = run_command("bank --format gift")
    expect result.exit_code == 1 and result.stdout.ends_with(`{#42.00..43.00}` + "\n")
    expect result.stderr == """
      share: only 1 of 2 versions from 2 draws, which is every combination
        1 rejected at line 7: the mistake 'guessed' would earn full marks
      Too few versions: share

      """
  })
}

test "a search that was cut short says so" with scenarios {
  with_bank(squares.replace("to 4", "to 400\nrequire: x < 0"), () => {
    expect run_command("bank --tries 2").stderr.lines()[0]
      == "squares: only 0 of 3 versions from 6 draws, and a higher --tries may find more"
  })
}

const sets = `
  template: sets
  versions: 2
  draw: a from 1 to 2
  draw: b from 1 to 2
  require: a + b < 4
  part: double
    ask: Double {a}.
    answer: 2 * a to 0 places
  part: treble
    ask: Treble {b}.
    answer: 3 * b to 0 places
  `

test "a short pool that lost a linked set as a duplicate suggests another seed" with scenarios {
  with_bank(sets, () => {
    result = run_command("bank --format gift --seed 6")
    expect result.exit_code == 1 and result.stdout.count("Double") == 1
    expect result.stderr.lines()[0]
      == "sets: only 1 of 2 versions from 4 draws, which is every combination; another seed may give more"

    // It's good advice, and a full pool doesn't need it.
    expect run_command("bank --seed 1").stderr == "sets: 2 versions (2 of 4 draws rejected)\n"

    write_file(
      "bank",
      sets
        .replace("b from 1 to 2", "b from 1")
        .replace("a from 1 to 2", "a from 1 to 99")
        .replace("< 4", "> 0"),
    )
    expect run_command("bank --tries 2").stderr.lines()[0]
      == "sets: only 1 of 2 versions from 4 draws, and a higher --tries may find more; another seed may give more"
  })
}

test "a short pool that lost no linked set as a duplicate doesn't suggest another seed"
    with scenarios {
  no_duplicates = sets.replace("< 4", "< 3")
  one_part = sets.cut_text("part: treble").0.replace("versions: 2", "versions: 3")
  with_bank(each(no_duplicates, one_part), () => {
    result = run_command("bank")
    expect result.exit_code == 1
      and result.stderr.lines()[0].ends_with("which is every combination")
  })
}
