# quizpool

quizpool is for a statistics teacher whose questions use random values, but whose quiz system can
only store fixed questions. You write each question once, as a *template*, with formulas for its
answer and for the mistakes that students typically make. A text file of templates is a *bank*.

The program draws values for each template, and writes a *pool* of different *versions* of it. It
rejects any version where one of those mistakes would earn full marks, and tells you if that leaves
too few. It writes the pools as JSON or as GIFT, the text format that Moodle and some other quiz
systems import.

## A first bank

This bank, [examples/variance.bank](examples/variance.bank), asks for three versions of one
question:

    template: variance
    versions: 3
    draw: s from 1 to 4
    ask: The SD is {s}. What is the variance?
    answer: s^2 to 0 places
    tolerance: 2%
    mistake: doubled it = 2 * s
    mistake: left it alone = s

Build the program, and run it on the bank:

    stet build -o tmp/quizpool
    tmp/quizpool examples/variance.bank --format gift

It prints the pool. Each question ends with the range of answers that it accepts.

    // Made by quizpool with seed 1.

    $CATEGORY: variance

    ::variance/1/1::[plain]The SD is 3. What is the variance?\nGive your answer as a whole number. {#8.82..9.18}

    ::variance/2/1::[plain]The SD is 4. What is the variance?\nGive your answer as a whole number. {#15.68..16.32}

It also prints this report, on standard error:

    variance: only 2 of 3 versions from 4 draws, which is every combination
      1 rejected at line 5: the mistake 'left it alone' would earn full marks
      1 rejected at line 5: the mistake 'doubled it' would earn full marks
    Too few versions: variance

An SD of 1 or 2 was rejected, since a student could get its variance by a mistake. Line 5 is the
question's `answer:` line. If you draw `s` from 1 to 9, the pool is filled.

| Option | What it does |
|-|-|
| `--out FILE` | Saves the pools in a file, and doesn't print them. |
| `--format gift` | Writes GIFT. The default is JSON. |
| `--seed 2027` | Gives other pools. The same seed always gives the same ones, and the default is 1. |
| `--tries 5000` | Sets the most draws to spend for each version that you want. The default is 1,000. |

| Exit code | What it means |
|-|-|
| 0 | Every pool is full. |
| 1 | Some pools are short, but all the usable versions were written. |
| 2 | The bank or the command line has an error, and nothing was written. |
| 3 | The pools couldn't be written. |

## Writing a bank

Indentation, blank lines and lines that start with `#` are ignored. Define a name above its first
use. A value is a number, some words or a *data set* of numbers, which the program's messages call a
"list". [The sample bank](examples/statistics.bank) has more examples.

| Line | What it does |
|-|-|
| `template: NAME` | Starts a template. |
| `versions: 20` | Says how many versions to make. The default is 10. |
| `draw: x from 1 to 2 step 0.25` | Draws a number. With no `step`, it goes up by one in the last place written. |
| `draw: x from 90, 95, 99` | Draws one of these numbers, or of words in quotes, as in `"red", "blue"`. These words can't show a value. |
| `draw: xs 5 values from 1 to 9` | Draws a data set, which may repeat a value. |
| `let: p = x / n to 2 places` | Names a rounded number or data set. Formulas get the same digits that `{p}` shows. |
| `let: p = x / n` | Names unrounded working, which can't be shown. It can also name words or a comparison. |
| `require: 0.1 < p < 0.9` | Gives a condition that every version has to meet. |
| `given: TEXT` | Adds a line before the question. `{x}` shows a value, and `{{` and `}}` show braces. |
| `ask: TEXT` | Asks the question. If a number has to be typed, a line on rounding is added. |
| `answer: FORMULA to 2 places` | Gives the answer. One in words, such as `if(p < 0.05, "Yes", "No")`, makes a multiple-choice question. |
| `tolerance: 2%` | Says how far off a response may be. The default is 0%. |
| `mistake: LABEL = FORMULA` | Says what a student gets by a typical mistake. |
| `style: choice` | Offers a numeric answer and its mistakes as choices. |
| `choices: 4` | Says how many choices to offer, counting the answer. By default every mistake is one. |
| `part: NAME` | Starts one of several questions. Later lines can use its rounded answer by that name. |
| `restate: TEXT` | Says how later parts give this part's answer. |

**An answer can only use what its question shows.** The bank is refused if it depends on a draw or a
rounded `let` that the student can't see. The choices can show a rounded `let` too, if the answer
only quotes it. To round on purpose, as for a z table, use `round`.

### Formulas

Formulas have `+ - * / ^`, `< <= = != >= >`, `and`, `or`, `not` and `if(condition, a, b)`. Words go
in quotes, and can quote values, as in `"({low}, {high})"`. These are the functions:

- The everyday ones are `abs`, `sqrt`, `exp`, `ln`, `log10`, `floor`, `ceil`, `round(x, places)`,
  `fact` and `choose(n, k)`.
- The summaries are `count`, `sum`, `min`, `max`, `mean`, `median`, `variance`, `sd` and `popsd`,
  which pool their arguments. `variance` and `sd` divide by n - 1, and `popsd` by n.
- The distributions are `normcdf(z)`, `invnorm(p)`, `tcdf(t, df)`, `invt(p, df)`, `chi2cdf(x, df)`,
  `binompdf(k, n, p)` and `binomcdf(k, n, p)`. The cumulative ones and their inverses use the area
  to the left.
- `corr(xs, ys)` is Pearson's r. `slope(xs, ys)` and `intercept(xs, ys)` give the least-squares line
  that predicts ys from xs. They have no value if the xs are all equal, and nor has `corr` if the ys
  are.
- `sort(xs)` is a new data set, from least to greatest. `at(xs, k)` is the kth value, counting from
  1, and has no value unless k is whole and in range.

Write `1000` for `1,000`, and `max(3, 100)` for `max(3,100)`, or the bank is refused.

### Questions in several parts

A template with `part:` lines gives *linked sets*. A linked set has one question for each part, and
they all use the same values.

    template: standard-score
    draw: sigma from 4 to 15
    draw: n from 30 to 80
    draw: xbar from 95.0 to 105.0
    given: A sample of {n} is taken from a population with mean 100 and SD {sigma}.

    part: se
      ask: What is the standard error of the mean?
      answer: sigma / sqrt(n) to 2 places
      mistake: forgot the square root = sigma / n
      restate: The standard error is {se}.

    part: z
      ask: What is the z score of a sample mean of {xbar}?
      answer: (xbar - 100) / se to 2 places
      mistake: divided by sigma = (xbar - 100) / sigma

Each question stands alone. It starts with the `given:` lines from above the first part, so put the
story there. It then repeats whatever its formula needs from earlier parts, by their `restate:` lines
if they have them. That can give an answer away, so set the quiz system to stop students from going
back.

### How many choices

`choices: 4` offers the answer and the first three mistakes. A mistake that would read the same as
an earlier one is skipped, and the version is rejected if that leaves too few. The mistakes that
aren't offered are *spare*. They aren't in the output and don't affect the shuffle, but they're
still checked, since a student can still make them.

### Data sets

    template: study
    draw: hours 6 values from 1 to 12
    draw: noise 6 values from -5 to 5
    let: scores = 50 + 3.25 * hours + noise to 0 places
    ask: Hours and scores are {hours, scores}. What is the correlation?
    answer: corr(hours, scores) to 3 places

- Arithmetic works value by value, and so does each function that takes a fixed count of numbers.
  First goes with first, and a single number with every value. If any one has no value, the whole
  data set has none.
- `[1 / 2, p, n - 3]` writes a data set out. One that's written out, worked out or sorted has to be
  rounded by a `let` before it's shown, and then follows the rules for a rounded number.
- `{xs, ys}` shows both data sets, in pairs such as `(7, 76), (1, 51)`. Three or more work likewise.
- Data sets that are paired, in a formula or in text, need equal sizes.
- A data set can't be compared, or be an answer or a mistake.
- For bell-shaped data, draw `areas 12 values from 0.001 to 0.999`, and use a formula such as
  `170 + 8 * invnorm(areas)`.

### The output

The JSON has `pools`, each with `versions`, and each of those has one of its `questions` for each
part. A question has an `id` (template/version/part), a `prompt` and a `type`. A `number` has
`answer`, `mistakes`, `low` and `high`, and accepts both ends. A `choice` has `choices`, each with
`text` and `correct`. In GIFT, each pool is a category, and each linked set is a category inside it.

## The fine points of marking

**The accepted range** is the tolerance on each side of the unrounded answer. Its ends are rounded
outward to two more places than the answer has, and stretched if need be to take in the rounded
answer. A version is rejected if a mistake falls in it, either unrounded or rounded to the answer's
places or more.

**A student may work the long way.** Say that a question shows that 1 of 3 people agree, a share of
0.33, and asks how many of 300 would. The displayed share gives 99, but a student who goes back to 1
of 3 gets 100. That's *the long way*: to rework, unrounded, every rounded value whose sources are
all shown, including the steps between. `round` still rounds.

- The stated answer, the tolerance and the choices come from the displayed values.
- The range stretches just enough to accept the long way's answer too, whether that's unrounded,
  rounded as asked, or given to one or two more places.
- A version is rejected if the two unrounded answers differ by more than the largest of the
  tolerance, 10% of the size of the displayed values' answer, and one in the answer's last place.
  Showing more places helps.
- A version is rejected if a mistake falls in the stretched range, worked either way. Both of these
  reasons apply to numeric choices too.
- With an answer in words, a version is rejected if the long way leads the answer to a wrong choice,
  or a mistake to the right one.
- Each rounded number that the right choice quotes may move only as far as an answer with no
  tolerance. So if the long way gives 100, "98 people" is kept and "70 people" is rejected.

**A rounded value that's shown only counts if the formula uses it.** Say that a question shows
`sigma`, `n` and the rounded `se`. With `1.96 * sigma / sqrt(n)`, a student who works from `se` may
be marked wrong, or get full marks for a mistake. Writing `1.96 * se` accepts both ways.

**A mistake may use a rounded value that its question doesn't show,** such as the part's own answer,
an earlier one or a `let`. If the question shows that value's sources, the mistake is also checked
without the rounding, both ways. Its choice, and its value in the JSON, keep the rounding. If the
rounding is itself the mistake, use `round`.

**Among numeric choices, a student picks the nearest** that's offered, after rounding their result
to the choices' places. A tie could go to either. A version is rejected if the long way's answer
could go to a wrong choice, or if a mistake, worked in any of these ways, could go to the right one.
That includes spare mistakes, so if one mistake is too high and another too low, list both early.

**Arithmetic is exact,** and halves round away from zero. Square roots have 60 digits and logarithms
60 places, and results that come from them count as equal if they agree to 40. Other roots, `exp`
and the continuous distributions are approximate, to about 9 digits or better.

## Known limits

- "p < 0.05" and "p<0.05" count as different choices. So do words with straight and curly
  apostrophes, and "1.0 g" and "1.00 g". Write a question's choices alike, with the same places.
- Nearness isn't checked for numbers among words, such as `"About {total}"`. Keep such choices apart
  with a condition, such as `require: abs(total - other) > 50`.
- A rounded `let` that only the choices show is refused if the answer also compares it. Show it in
  the question, or compare its formula, as in `round(1 - normcdf(z), 3) < 0.05`.
- Drawn words are shown just as they're written, so they keep doubled braces. Write single ones
  there, as in `"{1, 2}"`.
- Comparing "left" with "Left" is always false, and gives no warning. Check your spelling and case.
- Where two earlier parts' stories show a value, only the first is repeated, which may be the wrong
  one. Give the later part its own `given:` line that shows the value.
- The long way is missed if a source is only shown in another form, such as sorted. Work from the
  value that's shown: if that's `ordered`, write `mean(ordered)` and not `mean(xs)`.
- A student who reworks some values the long way, and takes others as displayed, may be marked
  wrong, or get full marks for a mistake.
- A full pool's report gives no reasons, even if a spare mistake left only odd versions. If most
  draws were rejected, ask for more versions than there can be, and read that report.
- Two approximate results that are equal on paper may compare as unequal, though mirrored tails do
  match. A version isn't rejected for having such a value on a boundary.
- `(1 - p)^n` is too long to work out for a four-place p and an n in the thousands. Write
  `exp(n * ln(1 - p))`.
- A mistake's label can't have `=`, since the formula starts there. Write "z of 2" for "z = 2".

[NOTES.md](NOTES.md) has the limits on size, what a part repeats, and the rules for rarer cases.

## What's proved, and what's only tested

The proofs cover the work between reading the bank and saving the pools, and say nothing about a run
that crashes. These things are proved:

- Each template gets a pool of its own versions. Every part of a version is marked from the same
  values, by its own answer, places, tolerance and mistakes.
- A range accepts the whole tolerance, and the answer worked either way, whether that's unrounded or
  rounded to the places asked for or more. Neither end could move in by one in its last place.
- A question's choices are just its answer and its mistakes, and only the answer is marked right. A
  `choices:` line gives exactly that many, from the first mistakes that read differently. Without
  one, every mistake is offered.
- A rounded `let` or answer is its formula's value to the nearest, with halves away from zero and no
  hidden digits. A rounded data set has each value rounded that way, in the same order.
- A run that writes its pools exits with 0 only if they're all full, and otherwise with 1. That full
  pools always give 0 is proved for JSON, and only tested for GIFT.
- The output has each question's prompt, and its range or marked choices. The JSON also has each
  typed answer and its mistakes, and no other questions. No text can be taken for GIFT's markup, as we
  understand it, though the GIFT hasn't been tried in a real importer.

These are checked on every version, by checks that are proved to be enough. A version that fails one
is never written.

- Its values meet all of its template's conditions, and no value changes once it's set.
- The long way moves a numeric answer by no more than the limit, to 40 digits if it comes from a
  root or a logarithm. The same holds for each number that a right choice is found to quote.
- A range accepts none of its question's mistakes, worked either way, whether unrounded or rounded
  to the answer's places or more.
- With an answer in words, no mistake reads the same as the answer, even a spare one. Worked the
  long way, the answer never reads as a wrong choice, or a mistake as the right one.
- Among numeric choices, the rounded answer is nearest to the right one, worked either way. Each
  mistake, even a spare one, is nearer to some wrong one that's offered.
- A mistake still gets no marks, and isn't nearest to the right numeric choice, without the
  roundings that its question doesn't show. Keeping some of those and skipping others isn't always
  covered.
- No two choices of a question read the same, and no two questions in a pool do.
- Adding, subtracting, multiplying, dividing or comparing two fractions is exact.
- Paired data sets have equal sizes, and pairing drops, repeats and moves no value. Working value by
  value gives one result for each pair, in order.

The compiler also checks that making a pool uses no clock, file or outside randomness, so it depends
only on the template, the seed and `--tries`.

The proofs rely on four things that are only tested:

- Each formula comes to the right value.
- A prompt shows and restates the values that its question is marked from.
- The right values are reworked, and the numbers that a right choice quotes are all found.
- The right texts count as reading the same.

Everything else is only tested too. That includes reading the bank and refusing its errors, drawing
values, finding and varying versions, shuffling choices, the output's layout, saving and the report.

The tests include model students, who work randomly drawn templates each way, and a script that
solves the sample bank's questions from their text alone. To run all the checks, use
`stet prove --thorough` and then `stet test --thorough --scripts`.
