// Pieces of templates that the tests of several rules start from. Line 1 is the template's heading.

// The share is shown as 0.33, along with what it's worked out from. The last line is line 5.
pub const shown_share = `
  draw: yes from 1
  draw: asked from 3
  let: p = yes / asked to 2 places
  given: {yes} of {asked} people agree, a share of {p}.

  `

// Follows `shown_share`. It's 99 as displayed, and 100 the long way.
pub const of_300 = "ask: How many of 300 would agree?\nanswer: p * 300 to 0 places\n"

// A linked set, whose z is worked from a rounded standard error. The last line is line 13.
pub fn z_test(sd: Int, size: Int, difference: Str) -> Text {
  """
    draw: s from {sd}
    draw: n from {size}
    draw: d from {difference}
    given: The SD is \{s\}, the sample size is \{n\}, and the difference is \{d\}.
    part: se
      ask: What is the standard error?
      answer: s / sqrt(n) to 2 places
      restate: The standard error is \{se\}.
    part: z
      ask: What is the z statistic?
      answer: d / se to 2 places
      restate: The z statistic is \{z\}.

    """
}

// Follows `z_test`.
pub const verdict = `
  part: verdict
    ask: Is z at least 1.96?
    answer: if(z >= 1.96, "Yes", "No")
    mistake: reversed = if(z >= 1.96, "No", "Yes")
  `

// The thirds are 0.3, 0.7 and 1.3. The last line is line 5.
pub const shown_list = `
  draw: k from 1
  let: xs = k * [1, 2, 4] to 0 places
  let: thirds = xs / 3 to 1 place
  given: The thirds of {xs} are {thirds}.

  `

// Follows `shown_list`. It's 69 as displayed, and 70 the long way.
pub const thirty_times = "ask: What is 30 times their sum?\nanswer: sum(30 * thirds) to 0 places\n"

// The mean is 10.4, and m is 10, which isn't shown. The last line is line 7.
pub const parcels = `
  draw: a from 10.0
  draw: b from 10.4
  draw: c from 10.8
  draw: other from 10.4
  given: Three parcels weigh {a}, {b} and {c} kg.
  let: m = mean(a, b, c) to 0 places

  `

// Follows `parcels`.
pub const gave_the_mean = `
  part: middle
    ask: What is the median?
    answer: median(a, b, c) to 1 place
    mistake: gave the mean = m

  `
