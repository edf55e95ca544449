// Which numeric choice a student's result is nearest to.
import ./markings { marking, rivals, strays }
import ./samples { shown_share }

test "numeric choices are rejected if correct work is nearer to a wrong one" {
  // The choices are 3.83 and 3.76, and the long way gives 3.79.
  body = `
    draw: n from 71
    draw: sigma from 4
    draw: xbar from 101.8
    let: se = sigma / sqrt(n) to 2 places
    ask: A sample of {n} has mean {xbar}. The SD is {sigma}, so the standard error is {se}. Find z.
    answer: (xbar - 100) / se to 2 places
    mistake: used n - 1 = (xbar - 100) / (sigma / sqrt(n - 1))

    `
  expect marking(body + "style: choice") == "7: {rivals} 'used n - 1' as to the right choice"
  expect marking(body) == "3.7900, 3.8300"
}

// The answer is 990 as displayed, and 1000 the long way.
fn choices_of_3000(mistakes: [Str]) -> Text {
  listed = mistakes.map(mistake => "mistake: {mistake} = {mistake}\n").join("")
  marking(
    "{shown_share}ask: How many of 3000?\nanswer: p * 3000 to 0 places\nstyle: choice\n{listed}"
  )
}

test "a tie between two choices could go to either" {
  expect choices_of_3000(["1010"]) == "7: {rivals} '1010' as to the right choice"
  expect choices_of_3000(["1011"]) == "1011 | 990*"
  expect choices_of_3000(["p * 3000 - 20"]) == "7: the mistake 'p * 3000 - 20' {strays}"
  expect choices_of_3000(["p * 3000 - 21"]) == "969 | 990*"
}

test "a result and the choices are rounded before they're compared" {
  expect choices_of_3000(["1010.4"]) == "7: {rivals} '1010.4' as to the right choice"
  expect choices_of_3000(["p * 3000 - 20.4"]) == "7: the mistake 'p * 3000 - 20.4' {strays}"
}

test "a mistake may end up nearest to another mistake's choice" {
  expect choices_of_3000(["p * 3000 - 20", "985"]) == "970 | 985 | 990*"
}
