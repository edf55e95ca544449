# quizpool

Turns randomized statistics questions into pools of fixed ones, for a quiz system that can only
store fixed questions. It throws out any version where a typical mistake would earn full marks.

    stet build -o tmp/quizpool
    tmp/quizpool examples/statistics.bank --out tmp/pools.json
    tmp/quizpool examples/statistics.bank --seed 2027 --format gift --out tmp/pools.gift

The pools go to standard output if there's no `--out`. The seed is 1 unless you give one. A report
goes to standard error. For each template that gave too few versions, it says which lines rejected
how many draws, and whether more `--tries` (1,000 for each version wanted) could help. If it lost a
linked set as a duplicate, the report adds that another seed may give more.

| Exit code | Meaning |
|-|-|
| 0 | Every pool is full |
| 1 | Some are short. All the usable versions were still written |
| 2 | The bank or the command line has an error, and nothing was written |
| 3 | The pools couldn't be written |

## Writing a bank

    template: standard-score
    versions: 20
    draw: sigma from 4 to 15
    draw: n from 30 to 80
    draw: xbar from 95.0 to 105.0
    require: abs(xbar - 100) > 0.5
    given: A sample of {n} is taken from a population with mean 100 and SD {sigma}.

    part: se
      ask: What is the standard error of the mean?
      answer: sigma / sqrt(n) to 2 places
      tolerance: 1%
      mistake: forgot the square root = sigma / n
      restate: The standard error is {se}.

    part: z
      ask: What is the z score of a sample mean of {xbar}?
      answer: (xbar - 100) / se to 2 places
      style: choice
      mistake: divided by sigma = (xbar - 100) / sigma
      mistake: subtracted backward = (100 - xbar) / se

Indentation, blank lines and lines that start with `#` are ignored. Define a name above its first
use. A template with one question needs no `part:`. [The sample bank](examples/statistics.bank) has
more.

| Line | What it does |
|-|-|
| `template: NAME` | Starts a template |
| `versions: 20` | How many versions to make. The default is 10 |
| `draw: x from 1 to 2 step 0.25` | Draws a number. With no `step`, it goes up by one in the last place written |
| `draw: x from 90, 95, 99` | Draws one of these numbers, or of words in quotes, as in `"red", "blue"`. These words can't show a value |
| `draw: xs 5 values from 1 to 9` | Draws a data set, which may repeat a value |
| `let: p = x / n to 2 places` | Names a rounded number or data set. Formulas get the same digits that `{p}` shows |
| `let: p = x / n` | Names unrounded working, which can't be shown. It can also name words or a comparison |
| `require: 0.1 < p < 0.9` | A condition that every version has to meet |
| `given: TEXT` | A line of the question. `{x}` shows a value, `{xs, ys}` shows pairs, and `{{` and `}}` show braces |
| `part: NAME` | Starts a part. Later lines can use its rounded answer by that name |
| `ask: TEXT` | The question itself. If a number has to be typed, a line on rounding is added |
| `answer: FORMULA to 2 places` | The answer. One in words, such as `if(p < 0.05, "Yes", "No")`, makes a multiple-choice question |
| `tolerance: 2%` | How far off a response may be. The default is 0% |
| `mistake: LABEL = FORMULA` | What a student gets by a typical mistake |
| `style: choice` | Offers a numeric answer and its mistakes as choices |
| `choices: 4` | How many choices the question offers, counting the answer. By default every mistake is one |
| `restate: TEXT` | How later parts give this part's answer. By default they repeat its question, and its answer if they need that |

Formulas have `+ - * / ^`, `< <= = != >= >`, `and`, `or`, `not`, `if(condition, a, b)`, words in
quotes such as `"({low}, {high})"`, and these functions:

- `abs`, `sqrt`, `exp`, `ln`, `log10`, `floor`, `ceil`, `round(x, places)`, `fact`, `choose(n, k)`
- Of a data set or several numbers: `count`, `sum`, `min`, `max`, `mean`, `median`, `variance` and
  `sd` (which divide by n - 1), and `popsd` (which divides by n)
- `normcdf(z)`, `invnorm(p)`, `tcdf(t, df)`, `invt(p, df)`, `chi2cdf(x, df)`, `binompdf(k, n, p)`
  and `binomcdf(k, n, p)`. The cumulative ones and their inverses use the area to the left.
- Of paired data sets: `corr(xs, ys)`, which is Pearson's r, and `slope(xs, ys)` and
  `intercept(xs, ys)`, for the least-squares line that predicts ys from xs. They have no value if the
  xs are all equal, and nor has `corr` if the ys are.
- `sort(xs)`, a new data set from least to greatest, and `at(xs, k)`, the kth value counting from 1.
  That has no value unless k is whole and in range.

**Write numbers with no thousands commas.** A bank is refused if a formula has a comma directly after
a number and directly before exactly three digits. So write `min(loss, 1000)` for `min(loss, 1,000)`,
and `max(3, 100)` for `max(3,100)`. `choose(5,2)`, `min(x1,100)` and words in quotes are fine.

Arithmetic is exact, and halves round away from zero. Square roots have 60 digits and logarithms 60
places, and results that come from them count as equal if they agree to 40. Other roots, `exp` and
the continuous distributions are approximate, to about 9 digits or better. So two results from these
that are equal on paper may compare as unequal, though mirrored tails do match. A version isn't
rejected for having such a value on a boundary.

**Raised, lowered and plain characters are all different,** in formulas, among choices and between
questions. So s², s₂ and s2 can be three choices. Two ways to type one symbol, such as µ, are equal.

**An answer can only use what its question shows.** It's an error for it to depend on a draw or a
rounded `let` that the student can't see. Quoting a rounded `let` in the choices shows it, but
quoting it in words that are only compared doesn't. To round on purpose, as for a z table, use
`round`.

**Each part becomes a question that stands alone.** It starts with the `given:` lines from above the
first part, so put the story there. It restates the earlier answers that its formula needs, each with
its part's `given:` lines. For a value that's still missing, it repeats the `given:` lines of an
earlier part that shows it, and if need be that part's question, with no answer. A `restate:` line
stands for both the question and the answer, and is always used whole. Restating gives an answer
away, so set the quiz system to stop students from going back to an earlier part.

**A rounded value that's shown only counts in the marking if the formula uses it.** Say that a
question shows `sigma`, `n` and the rounded `se`. With `1.96 * sigma / sqrt(n)`, a student who works
from `se` may be marked wrong, or get full marks for a mistake. Writing `1.96 * se` accepts both
ways.

**The accepted range** is the tolerance on each side of the unrounded answer. Its ends are rounded
outward to two more places than the answer has, and stretched if need be to take in the rounded
answer. A version is rejected if a mistake falls in it, either unrounded or rounded to the answer's
places or more.

**A student may work the long way.** A question can show a rounded value (an earlier answer or a
rounded `let`) and also all that it's worked out from. The long way is to rework every such value
unrounded, including the steps between. A value whose sources aren't all shown is used as displayed,
and `round` still rounds.

- The stated answer, the tolerance and the choices come from the displayed values.
- The range stretches just enough to accept the long way's answer too, whether that's unrounded,
  rounded as asked, or given to one or two more places.
- A version is rejected if the two ways' unrounded answers differ by more than the largest of the
  tolerance, 10% of the size of the displayed values' answer, and one in the answer's last place.
  Exactly that much is allowed. This goes for numeric choices too. Showing more places helps.
- Mistakes are worked both ways, and a version is rejected if either falls in the stretched range.
  That includes numeric choices.
- With an answer in words, a version is rejected if the long way leads the answer to a wrong choice,
  or a mistake to the right one.
- Each rounded number that the right choice quotes has the same limit as a numeric answer with no
  tolerance. That includes each value of a data set, and numbers quoted through other words, in the
  branch that's taken. So "70 people" is rejected if the long way gives 100, and "98 people" is kept.
- A formula with no value the long way, such as `fact(k)` once k is 2.8, counts only as displayed.

**A mistake may use a rounded value that its question doesn't show,** such as the part's own answer,
an earlier one that isn't restated, or a rounded `let`, even one that no part shows. If this part
shows what it's worked out from, the mistake is also checked without that rounding, both ways. Its
choice, and its value in the JSON, keep the rounding. If the rounding is itself the mistake, use
`round`.

**Among numeric choices, a student picks the nearest,** after rounding their result to the choices'
places. A tie could go to either. A version is rejected if the long way's answer could go to a wrong
choice, or if a mistake, worked in any of the ways above, could go to the right one.

Nearness isn't checked for numbers that are quoted among words, such as `"About {total}"`. Keep such
choices apart with a condition, such as `require: abs(total - other) > 50`.

**A mix of the two ways isn't covered.** A student who reworks some values and takes others as
displayed may be marked wrong, or get full marks for a mistake.

## How many choices

    template: spread
    draw: times 5 values from 8 to 25
    ask: A sample of times is {times}. What is its standard deviation?
    answer: sd(times) to 2 places
    style: choice
    choices: 4
    mistake: divided by n = popsd(times)
    mistake: gave the variance = variance(times)
    mistake: gave the range = max(times) - min(times)
    mistake: gave the mean = mean(times)

**`choices:` offers exactly that many:** the answer, and the first mistakes in the order listed. A
mistake whose choice would read the same as an earlier mistake's is skipped, and the next is taken.
If that leaves too few, the version is rejected. The choices are shuffled as if only the mistakes
that were taken had been listed, and the spare ones aren't in the JSON or the GIFT.

The line works for an answer in words, or with `style: choice`. It can stand anywhere among its
question's lines, and in a linked set it's for that part alone. The bank is refused if the count
isn't a whole number of at least 2, the answer has to be typed, too few mistakes are listed, or the
line is repeated or comes above the first part.

**A spare mistake is still checked,** since a student can still make it. A version is rejected if one
would earn full marks or has no value. Among numeric choices, it also has to be nearer to a wrong
choice that's offered than to the right one. So if one mistake is too high and another too low, list
both early. Correct work is only compared with the choices that are offered.

## Paired data

    template: study
    draw: hours 6 values from 1 to 12
    draw: noise 6 values from -5 to 5
    let: scores = 50 + 3.25 * hours + noise to 0 places
    ask: Hours and scores are {hours, scores}. What is the correlation?
    answer: corr(hours, scores) to 3 places

**Data sets are worked value by value,** by `+ - * / ^`, a minus sign, and each function that takes
a fixed count of numbers. First goes with first, second with second, and a single number with every
value. If any one has no value, the whole data set has none. `sum`, `mean` and the other summaries
pool their arguments. `[1 / 2, p, n - 3]` writes a data set out. A data set can't be compared, or be
an answer or a mistake.

**Round a data set to show it.** One that's worked out, written out or sorted is unrounded working.
A `let` that ends in `to 1 place` or the like rounds every value, and follows all the rules above for
a rounded `let`. The long way reworks it whole or not at all. `{xs, ys}` shows pairs, as in
`(7, 76), (1, 51)`, and counts as showing each data set. Three or more work likewise.

**Sizes have to be equal** to work data sets together or show them as pairs, or else the bank is
refused. An `if` between different sizes can be summarized, shown or worked with single numbers, but
never paired with a data set.

**For bell-shaped data,** draw areas between 0 and 1, and take `invnorm` of them. These heights come
from a mean of about 170 and an SD of about 8:

    draw: areas 12 values from 0.001 to 0.999
    let: heights = 170 + 8 * invnorm(areas) to 0 places

## The output

JSON has `pools`, each with `versions`, each with one of its `questions` for each part. A question
has an `id` (template/version/part), a `prompt` and a `type`. A `number` has `answer`, `low`, `high`
and `mistakes`, and accepts `low` to `high` inclusive. A `choice` has `choices`, each with `text`
and `correct`. In GIFT, each pool is a category, and each linked set is a category inside it.

## What's proved, and what's tested

The proofs cover the work between reading the bank and saving the pools. They say nothing about a run
that crashes. They rely on four things that are only tested:
- what each formula comes to
- that a prompt shows the values that its question is marked from
- which values a student reworks, the long way or in a mistake
- which texts count as reading the same

[REVIEWS.md](REVIEWS.md) has cases where some of these went wrong.

Proved:
- A question is marked by its own part's answer, places and tolerance, and is checked against all of
  that part's mistakes. Every part of a version is marked from the same values.
- A range accepts the whole tolerance. It also accepts the answer from the displayed values and the
  long way, whether that's unrounded or rounded to the places asked for or any more.
- A range is no wider than that takes: neither end could move in by one in its last place.
- A question's choices are just its answer and its mistakes, and only the answer is marked right.
- With a `choices:` line, there are exactly that many, and the mistakes on offer are the first ones
  that read differently. Without one, every mistake is offered.
- A rounded `let` or answer is its formula's value to the nearest, with halves away from zero, and
  keeps no hidden digits. A rounded data set has each value rounded that way, in the same order.
- Each template gets a pool, made only of its own versions.
- A run that writes its pools exits with 0 only if they're all full, and otherwise with 1. That full
  pools always give 0 is proved for JSON, and only tested for GIFT.
- The JSON has just the pools' questions. Each has its prompt, and its range, answer and mistakes
  with the right digits and signs, or its choices with the right one marked.
- The GIFT has each question too, with its prompt and its range or marked choices. No prompt or
  choice can be taken for GIFT's markup. That's by our own description of GIFT, which hasn't been
  tried against a real importer.

Checked on every version, by checks that are proved to be enough. One that fails is never written:
- Its values meet all of its template's conditions, and no value changes once it's set.
- The long way moves a numeric answer by no more than the limit above. If the answer comes from a
  root or a logarithm, that's to 40 digits.
- That goes for each reworked number or data set that a right choice is found to quote, with no
  tolerance. Finding those, and what each comes to both ways, is only tested.
- A range accepts none of its question's mistakes, worked either way, whether unrounded or rounded
  to the answer's places or any more.
- With an answer in words, no mistake reads the same as the answer, even a spare one. Worked the long
  way, the answer never reads as a wrong choice, or a mistake as the right one. This only compares
  text, so a number among words may still be near or equal to another choice's.
- Among numeric choices, the rounded answer is nearer to the right one than to any other, worked
  either way. Each mistake, even a spare one, is nearer to some wrong one that's offered.
- If a mistake uses roundings that its question doesn't show, a student who works those values out
  unrounded from the question still gets no marks, and isn't nearest to the right numeric choice.
  A student who keeps some of the roundings and skips others isn't always covered.
- No two choices of a question read the same, and no two questions in a pool do.
- Adding, subtracting, multiplying, dividing or comparing two fractions is exact.
- Data sets that are paired have equal sizes, and pairing drops, repeats and moves no value. Working
  value by value gives one result for each pair, in order.

The compiler checks that making a pool uses no clock, file or outside randomness, so it depends only
on the template, the seed and `--tries`.

Only tested, besides the four things above:
- Reading the bank, and drawing values from their ranges.
- The functions, powers and roots, `sort`, `at` and fitted lines.
- Finding each data set's size as the bank is read, so that unequal ones are refused with their line.
- Finding what a part has to show or restate, and filling in its prompt, including the text of pairs.
- Reworking values, and the order of the choices.
- That usable versions are found and kept, their variety, and the report.
- JSON's field names and ids, GIFT's categories, that the GIFT has nothing extra, and saving.

One script solves the sample bank's questions from their text alone, and another reads the GIFT back
and compares it with the JSON, each with separate code. Other tests draw templates, with data sets,
branches and values quoted in words, and have a model student work them each way. Others draw
values for formulas that are equal on paper, and check that they come out as ties. Drawn linked sets
check that no part is given an answer that it doesn't need. Two more scripts check raised and lowered
characters against Python's Unicode tables, and time the summaries of data sets.
