# Reviews

## 2027-01-09, at 02f4df0

Tried, with no fault found:
- `choices:` with odd counts, in each place and repeated, and its shuffle against a bank that lists
  only the mistakes that were taken.
- 6,000 random banks with parts, data sets, branches, quoted values and `choices:`. None crashed,
  and each question had its count of different choices, or a range that shut out its mistakes.
- 234 values of the distributions, logarithms and powers, which agreed with mpmath to 9 places.
- A data set of 10,000 values, binomials of 4,000 trials and a formula near its limits. Each pool
  took under a second. The slowest pool was 21 s, for `sd(1 / sqrt(xs))` of 60 values.
- A bank that's doubled, cut short, in UTF-16, with CRLF or piped in, and the output given as a bank.
  `--out` as a link, as the bank under another name and as a folder, and a full disk.

The GIFT wasn't tried in a real importer.

### Bugs, worst first

**1. A number with a thousands comma gives a wrong answer, with no warning.**

    template: cap
    versions: 3
    draw: loss from 1200 to 1900 step 100
    ask: A policy pays up to 1,000. What does it pay on a loss of {loss}?
    answer: min(loss, 1,000) to 0 places

The answer is 1000, or else the bank should be refused, as it is for `draw: x from 500, 1,000`. The
program exits with 0, and every version accepts only 0. Likewise `mean(32,500, 47,250, x)` with x of
41000 gives 8366 and not 40250, and `[1,200, 1,500, 2,050]` is shown as `1, 200, 1, 500, 2, 50`.

**2. `=` finds words equal though one has a subscript and the other a superscript.**

    template: sub
    versions: 2
    draw: q from "s²", "s₂"
    draw: a from 3 to 9
    ask: Sample 2 has SD {a}. What is {q}?
    answer: if(q = "s²", a^2, a) to 0 places

"Sample 2 has SD 9. What is s₂?" should have the answer 9, since s₂ isn't s². The program exits with
0, and accepts only 81. NOTES.md lets such texts count as reading the same, which only loses
versions, but nothing says that a formula takes them as equal.

**3. Two choices that differ only in spacing are both offered.**

    template: spacing
    versions: 1
    ask: Which?
    answer: "p < 0.05"
    mistake: a = "p<0.05"
    mistake: b = "p > 0.05"

NOTES.md says that texts read the same if they differ only in spacing, so by its rule 3 the version
should be rejected. The program exits with 0, and offers `p < 0.05` as right and `p<0.05` as wrong.
Nor does `choices: 3` skip a mistake `"p<0.05"` that follows a mistake `"p < 0.05"`.

**4. A rounded `let` that every choice quotes is refused as not shown.**

    template: verdict
    draw: z from 1.00 to 3.00
    let: p = 1 - normcdf(z) to 3 places
    ask: z is {z}. Reject at 5%?
    answer: if(p < 0.05, "Yes, as p = {p}", "No, as p = {p}")
    mistake: reversed = if(p < 0.05, "No, as p = {p}", "Yes, as p = {p}")

README.md says "Quoting a rounded `let` in the choices shows it", so this should give a pool. The
program exits with 2: "line 5: the answer depends on 'p', which is rounded but isn't shown". If
that's meant, then README.md promises too much.

### For the owner to decide

README.md or NOTES.md allows each of these, but each could hurt. All were seen, and all but the last
exit with 0.

- **A spare mistake can leave a full pool of only freak versions.** Draw a and b from 20 to 60, and
  ask for `a + b` with `choices: 4` and the mistakes `a`, `b`, `a - b` and `a * b`. The spare is
  nearest to the right choice, so 1,539 of 1,589 draws are rejected. Eight of the ten versions have
  a = b, and the other two have a = 2b. Since the pool is full, the report gives no reason. The
  ticket only asked to reject a version that has too few choices.
- **Numbers among words aren't compared as numbers.** `"{se} g"` and a mistake with fewer places gave
  `1.00 g` as right and `1.0 g` as wrong. And where a prompt shows 1 of 3 as 0.33 and asks about
  3000, `About 990` is right and `About 1001` is wrong, though the long way gives 1000.
- **The long way is missed if a source is shown in another form.** Show `s = sort(xs)` and
  `m = mean(xs) to 1 place`, and ask for `max(s) - m` to 2 places. For 15, 17, 18, 25, 25, 26, 31,
  only 8.60 is accepted, though the data give 8.57. With `mean(s)`, both are. It's missed too if only
  a branch that isn't taken has a hidden source, as in `if(x > 0, x / n, other / n)`.
- **A mix of the two ways can be marked wrong.** Show 1 / 3 as 0.33 and 2 / 3 as 0.67, and ask for ten
  times their sum. Only 10.00 is accepted, and a student who reworks just the first gets 10.03.
- **An approximate value on a boundary can get the wrong key.** `ln(exp(0.165))` to 2 places has the
  answer 0.16, and refuses 0.17. `1 - normcdf(invnorm(1 - alpha)) <= alpha` is false for an alpha of
  0.05, and true for 0.01.
- **The limit on digits rules out an ordinary rare-event question.** `1 - (1 - p)^n`, with p from
  0.0001 to 0.0009 and n from 3000 to 5000 step 100, loses 185 of its 189 draws. That's reported.
