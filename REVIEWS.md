# Reviews

## 2027-01-07, at 350d4a1

Two bugs were found. Neither is a false proof or a false counterexample.

### What was tried
- About 46,000 random formulas of one or two signals, at `--effort 100`, with shared thresholds, guards, tables, logarithms
  and roots. A separate evaluator (exact fractions, or 120 digits) checked the proofs on and beside a grid of pages, the
  bounds on slopes and steps, the pages with no value, and the counterexamples with and without `--decimals`. All agreed.
- About 22,000 sums and products of BM25, decays and sigmoids on wide ranges, with some directions declared wrongly. Every
  right direction was proved, and no wrong one was. About 350 formulas left a wrong one undecided. Some of those have drops
  too tiny to write, which README.md allows, and others are bug 1.
- Large files: 300 decision trees (26 s), 500 signals (6 s), and tables of 1,000 and 5,000 rows. All were decided but the
  5,000 steps, which ran out of work in 23 s.
- Bad values of `--decimals`, a file cut at every byte, a doubled file, an empty one, a link, a folder, bytes that aren't
  UTF-8, a report piped back in, and a full disk.

### Bug 1: a plain reversal in a product with a Gaussian decay is left undecided

    signal spam: whole 0 to 1000000, decreasing
    signal age: 0 to 3650, decreasing
    score = exp(spam / 10) / (1 + exp(spam / 10)) * exp(-(age / 14)^2)

**Right answer:** `spam: NOT decreasing`, and exit code 1. More spam raises the score on every page. At `age = 0`, going from
`spam = 0` to `1` takes it from 0.5 to 0.525. README.md says that "Gaussian decay, sigmoids, and sums and products of them are
decided at the default effort", and its exception for scores too tiny to write doesn't cover those two pages.

**The program** says `spam: UNDECIDED whether decreasing` and "the exact numbers here grew too long", and exits with 3. It
finds the reversal at `--effort 10000`, or if `age` ends at 365.

It also happens with no sigmoid, and to the decay's own signal:

    signal links: 0 to 1000, increasing
    signal clicks: 0 to 1000, increasing
    signal points: 1 to 5000, increasing
    signal hours: whole 0 to 720, decreasing
    signal km: 0 to 20000, increasing
    let popular = links^1.5 / (links^1.5 + 7^1.5) * (clicks^1.5 / (clicks^1.5 + 7^1.5))
    score = (0.7 * popular + 0.3 * ((points - 1)^0.8 / (hours + 2)^1.8)) * exp(-(km / 2)^2)

At `links = 7, clicks = 7, points = 1`, going from `km = 0` to `2` takes the score from 0.175 to 0.064. The program says
`km: UNDECIDED whether increasing`.

### Bug 2 (minor): a `where` uses the built-in `ln` in a file that has its own

    signal x: 0 to 9, increasing
    curve ln = (0, 0), (1, 1)
    score = if log10(1 + x) - x / 5 == 0.1 then 0 else 1

**Right answer:** a `where` that means what it says in this file. NOTES.md says that it's "written in the formula's language",
and README.md that a file "keeps its own meaning" for `ln`. Here `ln(10)` is 1.

**The program** prints `where 1.406 <= x <= 1.41 and -5 * 1 / (x + 1) / ln(10) >= -1`, by which it means the natural
logarithm. With the file's `ln`, no page meets that. The verdict, undecided, isn't affected.

### For the owner to decide
1. **Should `--decimals` print scores and blame that don't belong to the pages it prints?** README.md says that they're those
   of the exact pages, as the ticket asks. But the difference can be far more than rounding. With `--decimals 2`,

       signal match: 0 to 1, increasing
       signal ctr: 0 to 0.008, any
       score = if ctr > 0 then 5 - match else 1 / (1 + match)

   shows pages with `ctr = 0`, gives their scores as 4.5 and 4.4, and blames `5 - match`. Those pages score 0.67 and 0.63,
   and never reach that expression. Someone who pastes them into a spreadsheet can't reproduce the report, and nothing in it
   warns them.
2. **Should a zero at a plain fraction stay undecided?** For `x` from 0 to 1, `1 / (3 * x - 1)` divides by zero at `x = 1/3`.
   But `1 / (3 * x - 1)^2` is only `UNDECIDED whether it divides by zero`, even at `--effort 10000`. That's safe, but
   README.md only warns of this at an irrational point.

## 2027-01-08, at ff623b2

One new bug was found, in what a counterexample blames. No false proof or false counterexample was found. The code hasn't
changed since the review above, so its bugs and questions still stand.

### What was tried
- About 32,000 random formulas of two to five signals, with calls, tables and conditions, at `--effort 100`. A separate
  evaluator checked the proofs, the bounds on jumps, slopes and steps, the scores and the blamed values. All agreed. It also
  checked whether a blamed threshold jumps the wrong way, which led to bug 3.
- About 95,000 random formulas of up to four signals, with caps, ratios and thresholds on wide ranges, at the default effort.
  435 left something undecided, and sampling pages found a clear reversal in 68 of those (question 3).
- About 90 hand-written formulas, such as softmax, tanh, BM25 with its parameters as signals, and decay on timestamps. Five
  were undecided, each near a zero of a divisor, or of the input of a logarithm or a root.
- About 2,400 random files of up to 2,000 characters, with long chains of `let`s, some with `--full` or `--decimals 20`.
  Each got a report, and the slowest took 4 s.
- Odd text: tabs, letters outside ASCII, expressions over several lines, signals named like keywords, unsorted and repeated
  rows, and extreme values of `--effort`.

### Bug 3: a threshold that jumps the right way is blamed for a reversal

    signal length: 0 to 1000, increasing
    score = if length < 950 then length / 1000 else 1 - sqrt(length - 950) / 10

**Right answer:** blame `1 - sqrt(length - 950) / 10`, the only part that falls. Crossing `length < 950` raises the score from
0.95 to 1. SPEC.md says that the program "locates the subexpression or threshold that could reverse the intended direction",
and this threshold can't.

**The program** gives a real pair of pages, and then points at the threshold:

    length: NOT increasing
      page A: length = 900
      page B: length = 1000
      B has more length, but scores lower: A = 0.9, B = 0.2928..0.2929
      -:2:12: crossing this threshold takes its branch from 0.9 to 0.2928..0.2929
        score = if length < 950 then length / 1000 else 1 - sqrt(length - 950) / 10
                   ^^^^^^^^^^^^

So the reader looks for a cliff that isn't there. With `1 + sqrt(…)` it proves the signal, and says that the same jump is 0.05.

It also happens with no root:

    signal stars: whole 0 to 5, increasing
    steps t = (0, 0.5), (5, 0.3), (10, 0.35), (15, 0.2)
    score = t(20 * stars)

The rows `(5, 0.3)` and `(15, 0.2)` drop, so either would be right. The program marks `(10, 0.35)`, the only row that rises,
and says "crossing this threshold takes its branch from 0.5 to 0.2".

### For the owner to decide
3. **Should a large, plain reversal stay undecided because a range is wide?** SPEC.md allows "undecided", so this isn't
   counted as a bug. But these formulas have only fractions, and fit none of the cases that README.md warns of. A script
   that only fails on exit code 1 would pass them.

       signal up: 0 to 1000000000, increasing
       signal down: 0 to 365, increasing
       score = if (up + 1) / (up + down + 2) > 0.5 then 1 else 0

   At `up = 100`, going from `down = 99` to `100` takes the score from 1 to 0. The program says `down: UNDECIDED whether
   increasing`, though its next line says that the jump "is -1". It's undecided at the default effort with whole signals and
   `down` up to 1000 too, and with ranges that end at 1000000 and 100.

       signal match: 0 to 1, increasing
       signal links: 0 to 1000000, decreasing
       score = min(links^2 / (links^2 + 25), match / (match + 0.1))

   At `match = 1`, going from `links = 0` to `5` takes the score from 0 to 0.5. The program says `links: UNDECIDED whether
   decreasing`. Both files stay undecided at `--effort 100000`.
