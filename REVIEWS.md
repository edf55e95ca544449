# Reviews

Still open, of the bugs below: 3 and 4 of the first review, and 5 of the second.

## 2027-01-09, at 02f4df0

Tried, with no fault found:
- `choices:` with odd counts, in each place and repeated, and its shuffle against a bank that lists
  only the mistakes that were taken.
- 6,000 random banks with parts, data sets, branches, quoted values and `choices:`. None crashed,
  and each question had its count of different choices, or a range that shut out its mistakes.
- 234 values of the distributions, logarithms and powers, which agreed with mpmath to 9 places.
- A data set of 10,000 values, binomials of 4,000 trials and a formula near its limits. Each pool
  took under a second. The slowest pool was 21 s, for `sd(1 / sqrt(xs))` of 60 values.
- A bank that's doubled, cut short, in UTF-16, with CRLF or piped in, and the output given as a bank.
  `--out` as a link, as the bank under another name and as a folder, and a full disk.

The GIFT wasn't tried in a real importer.

### Bugs, worst first

**1. A number with a thousands comma gives a wrong answer, with no warning.**

    template: cap
    versions: 3
    draw: loss from 1200 to 1900 step 100
    ask: A policy pays up to 1,000. What does it pay on a loss of {loss}?
    answer: min(loss, 1,000) to 0 places

The answer is 1000, or else the bank should be refused, as it is for `draw: x from 500, 1,000`. The
program exits with 0, and every version accepts only 0. Likewise `mean(32,500, 47,250, x)` with x of
41000 gives 8366 and not 40250, and `[1,200, 1,500, 2,050]` is shown as `1, 200, 1, 500, 2, 50`.

**2. `=` finds words equal though one has a subscript and the other a superscript.**

    template: sub
    versions: 2
    draw: q from "s²", "s₂"
    draw: a from 3 to 9
    ask: Sample 2 has SD {a}. What is {q}?
    answer: if(q = "s²", a^2, a) to 0 places

"Sample 2 has SD 9. What is s₂?" should have the answer 9, since s₂ isn't s². The program exits with
0, and accepts only 81. NOTES.md lets such texts count as reading the same, which only loses
versions, but nothing says that a formula takes them as equal.

**3. Two choices that differ only in spacing are both offered.**

    template: spacing
    versions: 1
    ask: Which?
    answer: "p < 0.05"
    mistake: a = "p<0.05"
    mistake: b = "p > 0.05"

NOTES.md says that texts read the same if they differ only in spacing, so by its rule 3 the version
should be rejected. The program exits with 0, and offers `p < 0.05` as right and `p<0.05` as wrong.
Nor does `choices: 3` skip a mistake `"p<0.05"` that follows a mistake `"p < 0.05"`.

**4. A rounded `let` that every choice quotes is refused as not shown.**

    template: verdict
    draw: z from 1.00 to 3.00
    let: p = 1 - normcdf(z) to 3 places
    ask: z is {z}. Reject at 5%?
    answer: if(p < 0.05, "Yes, as p = {p}", "No, as p = {p}")
    mistake: reversed = if(p < 0.05, "No, as p = {p}", "Yes, as p = {p}")

README.md says "Quoting a rounded `let` in the choices shows it", so this should give a pool. The
program exits with 2: "line 5: the answer depends on 'p', which is rounded but isn't shown". If
that's meant, then README.md promises too much.

### For the owner to decide

README.md or NOTES.md allows each of these, but each could hurt. All were seen, and all but the last
exit with 0.

- **A spare mistake can leave a full pool of only freak versions.** Draw a and b from 20 to 60, and
  ask for `a + b` with `choices: 4` and the mistakes `a`, `b`, `a - b` and `a * b`. The spare is
  nearest to the right choice, so 1,539 of 1,589 draws are rejected. Eight of the ten versions have
  a = b, and the other two have a = 2b. Since the pool is full, the report gives no reason. The
  ticket only asked to reject a version that has too few choices.
- **Numbers among words aren't compared as numbers.** `"{se} g"` and a mistake with fewer places gave
  `1.00 g` as right and `1.0 g` as wrong. And where a prompt shows 1 of 3 as 0.33 and asks about
  3000, `About 990` is right and `About 1001` is wrong, though the long way gives 1000.
- **The long way is missed if a source is shown in another form.** Show `s = sort(xs)` and
  `m = mean(xs) to 1 place`, and ask for `max(s) - m` to 2 places. For 15, 17, 18, 25, 25, 26, 31,
  only 8.60 is accepted, though the data give 8.57. With `mean(s)`, both are. It's missed too if only
  a branch that isn't taken has a hidden source, as in `if(x > 0, x / n, other / n)`.
- **A mix of the two ways can be marked wrong.** Show 1 / 3 as 0.33 and 2 / 3 as 0.67, and ask for ten
  times their sum. Only 10.00 is accepted, and a student who reworks just the first gets 10.03.
- **An approximate value on a boundary can get the wrong key.** `ln(exp(0.165))` to 2 places has the
  answer 0.16, and refuses 0.17. `1 - normcdf(invnorm(1 - alpha)) <= alpha` is false for an alpha of
  0.05, and true for 0.01.
- **The limit on digits rules out an ordinary rare-event question.** `1 - (1 - p)^n`, with p from
  0.0001 to 0.0009 and n from 3000 to 5000 step 100, loses 185 of its 189 draws. That's reported.

## 2027-01-09, at cba258f

The code hasn't changed since the review above, so its bugs are still open. This one looked at what
linked sets restate, at the time that short pools take, and at the answers themselves.

Tried, with no fault found:
- 30,145 answers from 4,000 random formulas with data sets, roots, logarithms, fitted lines and `if`,
  drawn to give many ties. All agreed with separate code in mpmath.
- The right choice's place in 4,000 linked sets. It's even, and one part's doesn't hint at the next's.
- `ceil` of whole cube roots, draws as large as 2^63, and a pool of 20,000 versions (2 s).
- Odd seeds and `--tries`, the bank as standard input or a hard link with `--out` on it, a private
  `--out` file, and closed or full output streams.

### Bugs, worst first

**1. A student who uses an answer that the program restated is marked wrong, and a mistake gets full
marks.**

    template: margin
    versions: 1
    draw: sigma from 2
    draw: n from 67
    part: se
      ask: With SD {sigma} and a sample of {n}, what is the standard error?
      answer: sigma / sqrt(n) to 2 places
    part: margin
      ask: What is the margin of error, at z = 1.96?
      answer: 1.96 * sigma / sqrt(n) to 2 places
      tolerance: 1%
      mistake: used 2 = 2 * sigma / sqrt(n)

The program starts part 2 with "Earlier question: … what is the standard error? Answer: 0.24", which
the teacher didn't ask for. From that, correct work gives 0.47 and the mistake gives 0.48. By rules 1
and 2 of NOTES.md the version should be rejected, as it is if the formulas say `se`, or else 0.24
shouldn't be shown. The program exits with 0 and accepts 0.4741 to 0.4837, so only the mistake earns
marks. With sigma from 2 to 9 and n from 30 to 99, 11 of 100 versions refuse that correct work, and 6
accept that mistake.

**2. A small template takes 22 minutes to be reported short.**

    template: resid
    versions: 20
    draw: obs 30 values from 20 to 200
    draw: ex 30 values from 20.0 to 200.0
    let: r = (obs - ex) / sqrt(ex)
    ask: Observed and expected counts are {obs, ex}. What is the SD of the Pearson residuals?
    answer: sd(r) to 2 places
    tolerance: 2%
    mistake: divided by n = popsd(r)

The mistake is always within 2%, which is just what the report is for. It should come in seconds, as
it does for the `sd` of 30 heights (3 s). The program printed nothing for 1,313 s, and then gave the
right report. Each draw takes 65 ms, against 2 ms for the equal `(obs - ex) * sqrt(ex) / ex`.

**3. An answer in words is kept, however far the long way moves its number.**

    template: far
    versions: 1
    draw: x from 1
    draw: n from 7
    let: p = x / n to 1 place
    let: total = p * 700 to 0 places
    ask: {x} of {n} agree, a share of {p}. How many of 700 would?
    answer: "{total} people"
    mistake: all = "700 people"

The long way gives "100 people". NOTES.md rejects that twice: by rule 9, and as "words that aren't on
offer". The same question with `style: choice` is rejected. The program exits with 0, and offers only
`70 people` and `700 people`. The test `quoted_total` keeps a smaller move (99 for 100) on purpose, so
it may be NOTES.md that should change.

**4. An earlier answer is given away with no need, depending on the order of a formula.**

    template: leak
    versions: 1
    draw: n from 40
    part: mean
      ask: In {n} coin tosses, what is the mean count of heads?
      answer: n / 2 to 1 place
    part: s
      ask: In {n} coin tosses, what is the SD of the count of heads?
      answer: sqrt(n) / 2 to 2 places
    part: share
      ask: What is the SD of the share of heads?
      answer: s / n to 3 places

Part 3 should repeat part 2 alone, which shows both s and n, since README.md repeats an answer only
"if need be". It does so for `1 / n * s`. For `s / n` it also repeats part 1, with "Answer: 20.0".

**5. Words with braces don't equal themselves.**

    template: braces
    versions: 2
    draw: e from "{{1, 2}}", "{{1, 2, 3}}"
    ask: How many outcomes has {e}?
    answer: if(e = "{{1, 2}}", 2, 3) to 0 places

The first event's answer should be 2, since the two texts are written alike, or else the bank should
be refused. The program exits with 0, shows `{{1, 2}}` with its braces doubled, and accepts only 3.

### For the owner to decide

Nothing rules these out, but each could hurt. All were seen, and all exit with 0.

- **A part can be given the wrong earlier story.** Part 1 has `given: Ann weighs {n} apples…`, part 2
  has `given: Bob weighs {n} pears…`, and part 3 asks for the degrees of freedom of Bob's sample,
  `n - 1`. It repeats only Ann's line, so it can't be answered on its own.
- **A rounded value that's shown doesn't count unless the formula names it.** With `let: p = x / n`
  and `let: share = p to 2 places`, show "14 of 81 agree, a share of 0.17" and ask for `1000 * p`.
  173 is accepted and 170 isn't. It's like bug 1, but here the teacher chose to show the value.
- **A comparison of words that can never be true gives no warning.** Draw `side` from `"left",
  "right"`, and test `side = "Left"`. Every question on the left tail gets the right tail's answer.
- **Straight and curly apostrophes read differently.** `Don't reject` was offered as right beside
  `Don’t reject` as wrong. Text pasted from a word processor could do that.
