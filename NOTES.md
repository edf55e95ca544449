# Notes

README.md explains the terms that are used here.

## Rules that must always hold

1. Correct work always gets full marks, from the displayed values or the long way. Among numeric
   choices, it's always nearest to the right one. An answer is worked from the very digits that its
   question shows, for a number or a data set.
2. A listed mistake never gets full marks, and is never nearest to the right numeric choice. That
   holds from the displayed values or the long way, with or without the roundings that its question
   doesn't show, and whether or not it's offered.
3. The long way never moves a kept version's answer by more than the largest of its tolerance, 10%
   of its size and one in its last place. Each rounded number that a right choice in words quotes
   has the same limit, with no tolerance.
4. No two choices of a question read the same, and exactly one is marked right. A question with a
   `choices:` line offers exactly that many.
5. All parts of one version use the same values, and each part shows all that its answer needs. The
   program never adds "Answer:" to a part that doesn't need that answer.
6. No pairing drops, repeats or moves a value, in a formula or in a prompt.
7. No pool has the same question twice.
8. The same bank and seed give the same pools.
9. Every version meets its template's conditions, and every pool that came up short is reported.

## Other rules

### Reading a bank
- The first error in a bank stops the run. Template names have to differ by more than case.
- A formula is refused for a comma that's directly between a number and exactly three digits.
- An answer needs each draw or rounded `let` to be shown by its own `{name}`. A bank is refused if
  the prompt has it only inside other words, such as `let: counts = "{yes} of {asked}"`.
- A part restates each earlier answer that it needs, with that part's `given:` lines and question.
  For a value that's still missing, it repeats an earlier part's `given:` lines, and if need be its
  question, with no answer. A `restate:` line stands for the question and answer, and is used whole.
- A value that several earlier parts show is repeated from the first whose `given:` lines have it,
  or else from the first whose question or `restate:` line does. A needed answer isn't restated if
  lines that are already repeated show it, or if a later part's `given:` lines can.

### Data sets
- A `let` that only names a data set, or picks one by `if`, can be shown if all of its branches can.
  Showing it shows the one that it picked. The long way keeps that pick, and reworks its values.
- A data set of one value isn't a single number, so it only pairs with another of one value.
- An `if` between different sizes can be summarized, shown or worked with single numbers. Neither it
  nor what's worked out from it can be paired, even with itself.
- `corr`, `slope`, `intercept`, `sort` and `at` refuse a single number in place of a data set, and
  `at` refuses a data set of positions. Neither `[…]` nor pairs can mix numbers with data sets.

### The long way
- A value's sources are the names in every branch of its formula, so a constant has all of them
  shown. A value is shown if the prompt has it, or has words that quote it in the branch that's
  taken. Choices don't count.
- A rounded value that the prompt doesn't show loses its rounding only if it's a step to or from one
  that's reworked. A mistake that has such roundings is also checked without all of them, and
  without just those that this part or an earlier one shows or asks for. No other mix is tried.
- A formula with no value the long way, such as `fact(k)` once k is 2.8, stays as displayed, and the
  other steps are still reworked. A data set is reworked whole or not at all.
- Words that a prompt shows, such as an earlier verdict, are never reworked. So a number that a
  choice only quotes through them doesn't move.
- An answer in words is rejected if the long way ends in words that aren't on offer, unless they
  only differ in the numbers that they quote. It's also rejected if it ends in the words of any
  mistake, even a spare one, whether that's worked from the displayed values or the long way.
- A quoted number's move is measured before rounding. That covers each value of a data set, and
  numbers quoted through other words, in the branch that's taken or one that the long way takes to
  the same words. A quoted data set that gains or loses a value has moved too far.
- If the long way moves an answer too far, that's the reason in the report, even if a mistake would
  also earn full marks.

### Choices
- Texts read the same if they differ only in the amount of space between and around their words, in
  invisible characters or in Unicode compatibility forms. Case counts, and so does being raised or
  lowered, as Unicode has it: s², s₂ and s2 differ, ™ isn't TM, and ㎡ is m² but not m2. That goes
  for choices, for questions and for words that a formula compares.
- Numeric choices all have the answer's places, and a wrong one has to be outside the tolerance too.
- A version is rejected if any of its formulas has no value from the displayed values, or if a
  choice is blank. A spare mistake may be blank.
- `choices:` can stand anywhere among its own question's lines, once. The bank is refused unless it
  has a whole number of at least 2, enough mistakes, and an answer in words or `style: choice`.
- `choices:` never replaces an unfair mistake with a spare one, but rejects the version. Mistakes
  that always come to the same don't get the bank refused. Their versions are rejected, and reported
  at the `choices:` line.

### Pools
- Two questions are duplicates if their prompts read the same, whatever their choices. A linked set
  is rejected if any one part is a duplicate, so its least varied part limits the pool.
- Each place in a pool goes to the best of five usable versions: the one whose answers, and then
  whose drawn values, the pool has used least. So values aren't uniformly distributed.
- If the tries allow it, every combination of draws is tried before a pool is called short. A linked
  set that's taken may use up the parts of several others, and is never given back. So the report
  suggests another seed for any short pool that lost a linked set as a duplicate.
- A pool doesn't change when other templates are edited or moved. It does if its own is renamed.
- `--out` can't be the bank, and is replaced whole or not at all.

### Sizes
- To keep a slip from using up the machine, a bank is refused for over 10,000 places, values in a
  data set or bytes in a formula, or for very deep nesting (about 200 levels).
- A version is rejected for a number of over about 10,000 digits, even one that only the long way
  needs, or the common denominator of a worked-out data set that's added up. That rules out a
  binomial of over about 4,700 trials where p has two places, `exp` beyond about ±23,000,
  `sum(1 / sqrt(xs))` of over about 160 different values, and their `variance` for half that.
- A version is rejected for degrees of freedom outside 1 to 1,000,000. A continuous distribution's
  tail loses digits below about 10^-308, and soon becomes 0.
