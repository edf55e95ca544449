# Notes

## Open questions

- **Which formats do the old bank and the new quiz system use?** The spec names neither. Banks are
  in a plain text format of our own. Pools are written as JSON, or as GIFT for systems that import
  it. No real quiz system has been tried.
- **Can the quiz system keep a linked set together, and hide its later parts?** A part that needs
  an earlier answer restates it, and so gives it away to a student who can still go back.
- **What is a percentage tolerance a percentage of?** We take the unrounded answer, so an answer of
  exactly 0 accepts only 0.

## Rules that must always hold

1. A student who makes a listed mistake never gets full marks.
2. A student who works correctly from the numbers on the screen always gets full marks.
3. No two choices of a question read the same, and exactly one is marked right.
4. All parts of one version use the same values, and each part shows all that its answer needs.
5. No pool has the same question twice.
6. The same bank and seed give the same pools.
7. Every version meets its template's conditions, and I'm told of every pool that came up short.

## Other rules

- Two questions are duplicates if their prompts read the same, whatever their choices. A linked set
  is rejected if any one part is a duplicate, so its least varied part limits the pool.
- Texts read the same if they differ only in spacing, invisible characters or Unicode compatibility
  forms. Case counts.
- A version is rejected if any of its formulas has no value, even a mistake's, or a choice is blank.
- Numeric choices all have the answer's places, and a wrong one has to be outside the tolerance too.
- Each place in a pool goes to the best of five usable versions: the one whose answers, and then
  whose drawn values, the pool has used least. So values aren't uniformly distributed.
- If the tries allow it, every combination of draws is tried before a pool is called short.
- A pool doesn't change when other templates are edited or moved. It does if its own is renamed.
- The first error in a bank stops the run. Template names have to differ by more than case.
- `--out` can't be the bank, and is replaced whole or not at all.
- To keep a slip from using up the machine, a bank is refused for over 10,000 places, values in a
  data set or bytes in a formula, or for very deep nesting (about 200 levels). A version is rejected
  for a number of over about 10,000 digits, or degrees of freedom outside 1 to 1,000,000.
