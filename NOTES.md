# Notes

## Open questions

- **Is it enough that the long way lands near the right choice?** A student may get 100 where the
  choices are 99 and 201, as numbers or quoted among words. We keep such a version, and don't check
  which choice is nearest.
- **Should a version be kept if the long way ends in words that aren't on offer?** Say the answer
  turns from "Yes" to "Nearly", and the other choice is "No". We reject it, as that student has no
  right choice to pick.
- **Should a version be rejected when an approximate value sits on a boundary?** `exp`, roots other
  than square ones and the continuous distributions have at most 15 digits. So a formula whose true
  value is just on a boundary, such as `exp(4)^2 >= exp(8)`, may fall on the wrong side of a
  comparison, `floor`, `ceil` or a rounding. We keep such a version. Square roots and logarithms
  are safe where the true value is a short decimal other than 0.

## Rules that must always hold

1. A student who makes a listed mistake, from the displayed values or the long way, never gets full
   marks.
2. A student who works correctly, from the displayed values or the long way, always gets full marks.
3. No two choices of a question read the same, and exactly one is marked right.
4. All parts of one version use the same values, and each part shows all that its answer needs.
5. No pool has the same question twice.
6. The same bank and seed give the same pools.
7. Every version meets its template's conditions, and I'm told of every pool that came up short.

## Other rules

- Two questions are duplicates if their prompts read the same, whatever their choices. A linked set
  is rejected if any one part is a duplicate, so its least varied part limits the pool.
- Texts read the same if they differ only in spacing, invisible characters or Unicode compatibility
  forms. Case counts.
- A version is rejected if any of its formulas has no value from the displayed values, even a
  mistake's, or a choice is blank.
- A step with no value the long way stays as displayed, and the other steps are still reworked.
- For the long way, a value's sources are the names in every branch of its formula, so a constant
  has all of them shown. A value is shown if the prompt has it, or has words that quote it in the
  branch that's taken. Choices don't count.
- Words that a prompt shows, such as an earlier verdict, are never reworked.
- The long way, a rounded value that the prompt doesn't show loses its rounding only if it's a step
  to or from one that's reworked.
- A mistake's choice, and its value in the JSON, keep any rounding that the question doesn't show.
- An answer in words is also rejected if it and a mistake come to the same words the long way.
- Numeric choices all have the answer's places, and a wrong one has to be outside the tolerance too.
- Each place in a pool goes to the best of five usable versions: the one whose answers, and then
  whose drawn values, the pool has used least. So values aren't uniformly distributed.
- If the tries allow it, every combination of draws is tried before a pool is called short.
- A pool doesn't change when other templates are edited or moved. It does if its own is renamed.
- The first error in a bank stops the run. Template names have to differ by more than case.
- `--out` can't be the bank, and is replaced whole or not at all.
- To keep a slip from using up the machine, a bank is refused for over 10,000 places, values in a
  data set or bytes in a formula, or for very deep nesting (about 200 levels). A version is rejected
  for a number of over about 10,000 digits, even one that only the long way needs, or for degrees of
  freedom outside 1 to 1,000,000.
