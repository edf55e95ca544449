// Whether choices in words are fair to a student who goes the long way.
import ./markings { marking }
import ./samples { shown_list, shown_share, verdict, z_test }

test "an answer in words is rejected if the long way leads it to a wrong choice" {
  // z is shown as 1.96, and is 1.9486 the long way.
  expect marking(z_test(4, 75, "0.9") + verdict) == "16: the long way leads to a different answer"
  expect marking(z_test(4, 75, "1.0") + verdict) == "No | Yes*"
}

test "the long way can't lead to a wrong choice that quotes a number, or to words not on offer" {
  quoting = verdict.replace(`"Yes"`, `"Yes, it's {z}"`).replace(`"No"`, `"No, it's {z}"`)
  unlisted =
    verdict.replace(`"Yes", "No"`, `"Yes", "Nearly"`).replace(`if(z >= 1.96, "No", "Yes")`, `"No"`)
  expect marking(z_test(4, 75, "0.9") + each(quoting, unlisted))
    == "16: the long way leads to a different answer"
}

test "a mistake in words is rejected if the long way leads it to the right choice" {
  body = z_test(4, 75, "0.9") + verdict.replace(`z >= 1.96, "Yes"`, `z >= 1, "Yes"`)
  expect marking(body) == "16: the mistake 'reversed' would earn full marks"
}

test "words with no value the long way count only as displayed" {
  body = `
    ask: Is it odd?
    answer: if(fact(p * 100) > 1, "No", "Yes")
    mistake: reversed = if(fact(p * 100) > 1, "Yes", "No")
    `
  expect marking(shown_share + body) == "No* | Yes"
}

// The total is 99 as displayed, and 100 the long way.
fn quoted_total(mistake: Str) -> Text {
  body = `
    let: total = p * 300 to 0 places
    ask: How many of 300 would agree?
    answer: "About {total}"
    mistake: slip = "About {other}"
    `
  marking("{shown_share}let: other = {mistake} to 0 places\n{body}")
}

test quoted_total {
  "(1 - p) * 300" => "About 201 | About 99*"
  "100"           => "9: the long way leads to a different answer"
  "p * 300 - 1"   => "9: the mistake 'slip' would earn full marks"
  "p * 900 - 200" => "9: the mistake 'slip' would earn full marks"
}

test "words quote a reworked data set as displayed, and as a student would round it" {
  body = `
    let: scaled = 30 * thirds to 0 places
    ask: What is 30 times each?
    answer: "{scaled}"
    mistake: slip = "10, 20, 40"
    `
  expect marking(shown_list + body) == "8: the long way leads to a different answer"
  expect marking(shown_list + body.replace("40", "41")) == "10, 20, 41 | 9, 21, 39*"
}

test "nearness isn't checked for numbers that are quoted among words" {
  body = `
    let: total = p * 3000 to 0 places
    ask: How many of 3000?
    answer: "About {total}"
    mistake: slip = "About 1001"
    `
  expect marking(shown_share + body) == "About 1001 | About 990*"
}
