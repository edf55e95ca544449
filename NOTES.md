# Notes

## Open questions

- **Which formats do the old bank and the new quiz system use?** The spec names neither. Banks are
  in a plain text format of our own. Pools are written as JSON, or as GIFT for systems that import
  it. No real quiz system has been tried.
- **Can the quiz system keep a linked set together, and hide its later parts?** A part that needs
  an earlier answer restates it, and so gives it away to a student who can still go back.
- **What is a percentage tolerance a percentage of?** We take the unrounded answer, so an answer of
  exactly 0 accepts only 0.

## Rules that must always hold

1. A student who makes a listed mistake never gets full marks.
2. A student who works correctly from the numbers on the screen always gets full marks.
3. No two choices of a question read the same, and exactly one is marked right.
4. All parts of one version use the same values, and each part shows all that its answer needs.
5. No pool has the same question twice.
6. The same bank and seed give the same pools.
7. Every version meets its template's conditions, and I'm told of every pool that came up short.
