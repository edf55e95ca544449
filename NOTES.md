# Notes

## Open questions

None.

## Rules that must always hold

1. A student who makes a listed mistake, from the displayed values or the long way, never gets full
   marks, with or without the roundings that its question doesn't show.
2. A student who works correctly, from the displayed values or the long way, always gets full marks.
3. No two choices of a question read the same, and exactly one is marked right.
4. All parts of one version use the same values, and each part shows all that its answer needs. The
   program never adds "Answer:" to a part that doesn't need that answer.
5. No pool has the same question twice.
6. The same bank and seed give the same pools.
7. Every version meets its template's conditions, and I'm told of every pool that came up short.
8. Among numeric choices, correct work is always nearest to the right one, and a listed mistake
   never is, even one that isn't offered.
9. The long way never moves a kept version's answer by more than the largest of its tolerance, 10%
   of its size and one in its last place. That goes for each rounded number that a right choice in
   words quotes too, with no tolerance.
10. Values that belong together stay together. No pairing drops, repeats or moves a value, in a
    formula or in a prompt.
11. An answer is worked from the very digits that its question shows for a data set, and correct
    work gets full marks either way.
12. A question with a `choices:` line offers exactly that many.

## Other rules

- Two questions are duplicates if their prompts read the same, whatever their choices. A linked set
  is rejected if any one part is a duplicate, so its least varied part limits the pool.
- Texts read the same if they differ only in spacing, invisible characters or Unicode compatibility
  forms. Case counts, and so does being raised or lowered, as Unicode has it: ™ isn't TM, and ㎡ is
  m² but not m2.
- A version is rejected if any of its formulas has no value from the displayed values, even a
  mistake that isn't offered, or if a choice is blank. A mistake that isn't offered may be blank.
- A step with no value the long way stays as displayed, and the other steps are still reworked. A
  data set is one step, so it stays as displayed if any of its values has none.
- For the long way, a value's sources are the names in every branch of its formula, so a constant
  has all of them shown. A value is shown if the prompt has it, or has words that quote it in the
  branch that's taken. Choices don't count.
- An answer needs each draw or rounded `let` to be shown by its own `{name}`. A bank is refused if
  the prompt has it only inside other words, such as `let: counts = "{yes} of {asked}"`.
- A value that several earlier parts show is repeated from the first whose `given:` lines have it,
  or else from the first whose question or `restate:` line does. A needed answer isn't restated if
  lines that are already repeated show it, or if a later part's `given:` lines can.
- Words that a prompt shows, such as an earlier verdict, are never reworked. So a number that a
  choice only quotes through them doesn't move.
- A `let` that only names a data set, or picks one by `if`, can be shown if all of its branches can.
  Showing it shows the one that it picked. The long way keeps that pick, and reworks its values.
- `corr`, `slope`, `intercept`, `sort` and `at` refuse a single number in place of a data set, and
  `at` refuses a data set of positions. Neither `[…]` nor pairs can mix numbers with data sets.
- A data set of one value isn't a single number, so it only pairs with another of one value.
- What's worked out from an `if` between different sizes can't be paired either, even with itself.
- Drawn words that have `{xs, ys}` are shown just as they're written, braces and all.
- The long way, a rounded value that the prompt doesn't show loses its rounding only if it's a step
  to or from one that's reworked.
- A mistake with several roundings that its question doesn't show is checked without all of them,
  and without just those that this part or an earlier one shows or asks for. No other mix is tried.
- An answer in words is also rejected if the long way ends in words that aren't on offer, or if it
  and a mistake come to the same words the long way. So it is if the long way ends in the words of
  a mistake that isn't offered, since nothing could tell those two students apart.
- Words that only differ by a quoted number's move within its limit are kept, such as "98 people"
  where the long way gives 100. As for a numeric answer, the move is measured before rounding.
- The limit also covers a branch that the long way takes to the same words. A quoted data set that
  gains or loses a value the long way has moved too far.
- If the long way moves an answer too far, that's the reason in the report, even if a mistake would
  also earn full marks.
- Numeric choices all have the answer's places, and a wrong one has to be outside the tolerance too.
- `choices:` only skips a mistake for reading the same as an earlier one. If a mistake is unfair, its
  version is rejected, whether it's offered or not, and no other takes its place.
- A version with too few different mistakes is reported at its `choices:` line. The bank is only
  refused for having too few `mistake:` lines, and not for ones that always come to the same.
- Each place in a pool goes to the best of five usable versions: the one whose answers, and then
  whose drawn values, the pool has used least. So values aren't uniformly distributed.
- If the tries allow it, every combination of draws is tried before a pool is called short. A linked
  set that's taken may use up the parts of several others, and is never given back.
- The hint about another seed follows any short pool that lost a linked set as a duplicate, even if
  `--tries` cut its search short.
- A pool doesn't change when other templates are edited or moved. It does if its own is renamed.
- The first error in a bank stops the run. Template names have to differ by more than case.
- `--out` can't be the bank, and is replaced whole or not at all.
- To keep a slip from using up the machine, a bank is refused for over 10,000 places, values in a
  data set or bytes in a formula, or for very deep nesting (about 200 levels). A version is rejected
  for a number of over about 10,000 digits, even one that only the long way needs, or for degrees of
  freedom outside 1 to 1,000,000. That rules out a binomial of over about 4,700 trials where p has
  two places, and `exp` beyond about ±23,000.
- That limit also goes for the common denominator of a worked-out data set that's added up. It rules
  out `sum(1 / sqrt(xs))` for over about 160 different values, and their `variance` for half that.
- A continuous distribution's tail loses digits below about 10^-308, and soon becomes 0.
