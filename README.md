# rankproof

A search engine ranks pages by a formula, which combines signals such as freshness and the number of links. A better
signal should never lower a page's score, but one ratio, cap or `if` in the wrong place can make it do so.

rankproof checks that. You give it the formula, and each signal's range and intended direction. For each signal it gives
you a proof, or two pages that are ranked the wrong way, or the expression that it couldn't decide.

## A first run

Build the program with `stet build -o tmp/rankproof`. The file examples/cliff.rank has this formula, whose two branches
each rise with freshness:

    signal freshness: 0 to 1, increasing
    signal links: whole 0 to 1000, increasing

    let authority = links / (links + 50)
    let recency = if freshness < 0.8 then freshness else 2 * freshness - 1
    score = recency + authority

`tmp/rankproof examples/cliff.rank` prints:

    freshness: NOT increasing
      page A: freshness = 0.7, links = 500
      page B: freshness = 0.8, links = 500
      B has more freshness, but scores lower: A = 177/110, B = 83/55
      examples/cliff.rank:5:18: crossing this threshold takes its branch from 0.7 to 0.6
        let recency = if freshness < 0.8 then freshness else 2 * freshness - 1
                         ^^^^^^^^^^^^^^^

    links: proved increasing
      the change for a step of 1 is between 1/22029 and 1/51

    1 proved, 1 reversed, 0 undecided

Pages A and B differ only in freshness, and the fresher one scores lower. The marks show why: the score drops where
freshness reaches 0.8. More links never lower the score, and the report gives bounds on what one more link adds.

There are two larger formulas to try, in which every signal is proved. examples/news.rank has only fractions, and
examples/search.rank has logarithms, roots and decay.

## Writing a formula

A file has declarations, and then `score = ...`. Declare a name before you use it. Line breaks don't matter, and `#` starts
a comment.

| Declaration | Meaning |
|-|-|
| `signal age: 0 to 365, decreasing` | The signal may be any number in that range, ends included. Its direction is `increasing`, `decreasing` or `any`, which isn't checked. Ties are allowed. |
| `signal links: whole 0 to 500, increasing` | The signal only takes whole numbers. |
| `curve fit = (0, 0), (10, 0.5), (100, 1)` | `fit(x)` joins the points with straight lines, and is flat beyond them. |
| `steps tier = (0, 1), (10, 2)` | `tier(x)` is the output of the last point whose input is at most x, or else of the first. |
| `let name = ...` | This names an expression. |

- Arithmetic is written with `+ - * /`, and with `^`, whose exponent is a decimal from 0 to 100.
- The functions are `min(a, b, ...)`, `max(a, b, ...)`, `abs(x)`, `clamp(x, floor, cap)`, `ln(x)`, `log10(x)`, `exp(x)` and
  `sqrt(x)`.
- A choice is written `if ... then ... else ...`. Its condition compares with `< <= == != >= >`, which chain as in
  `0 < x < 5`, and may use `and`, `or` and `not`. Each comparison, and each row of a `steps` table, is called a threshold.
- Numbers are exact, so `0.1` is a tenth. In a range or a point, you can also write `-2` or `1/3`.

Every page in the ranges needs a score, or nothing is proved. So guard a division or a logarithm that could fail, as in
`if views > 0 then clicks / views else 0`.

## Running it

Run `tmp/rankproof FILE`, or pass `-` in place of FILE to read standard input.

| Option | What it does |
|-|-|
| `--full` | It lists all of a long proof. |
| `--brief` | It prints only the first line of each answer and then the summary, with no blank lines, for scripts. It overrides `--full`, and changes no verdict or exit code. |
| `--decimals N` | It writes counterexamples in plain decimals, with N places or as few more as they need. |
| `--effort N` | It allows more or less work. The default is 1000. |

| Exit code | Meaning |
|-|-|
| 0 | Every signal that has a direction is proved. |
| 1 | A signal is reversed, or some page divides by zero or has no value. |
| 2 | The formula or the command line is wrong, or the file can't be read. |
| 3 | Nothing was refuted, but something is undecided. |
| 4 | The report couldn't be written. |

**Exit code 3 isn't a pass.** No search finds everything, so an undecided signal may still be reversed, even by a lot. A
script should accept only 0.

## What's proved and what's only tested

A report's proof is only as good as the program that made it, so much of this program is itself proved, by Stet's compiler.
The rest is tested. The proofs go furthest for a whole signal, in a formula that has only fractions.

The rules in this first list are proved for every formula that has no logarithm, root or exponential, and every page of
fractions in its ranges, whichever way it's decided and wherever the work runs out. They start from the formula as it was
parsed, whose meaning is in src/meaning.stet, and stop at the verdicts, before they're printed. They don't say that
a run finishes, or that it ever finds a proof or a counterexample. Here and below, a power whose exponent isn't whole,
such as `x^1.8`, counts as a root.

- **A whole signal whose proof lists "the change for a step of 1" never moves the score the wrong way,** between any
  two of its values, whatever thresholds lie between them.
- **If the report has no doubt about a division, no page divides by zero.** If it has one, nothing is called proved.
  A page that's said to divide by zero does.
- **A counterexample is real.** Its two pages are in range, differ only in the signal of the verdict that carries
  it, have the formula's exact scores, and are strictly in the wrong order. That's checked as each one is made, and
  the check and the scores are proved.
- Each signal that has a direction gets exactly one verdict, and no other signal gets one.
- The code chosen for a report is 1 just when a signal is reversed or a page divides by zero, 0 just when every
  verdict is a proof and no division is in doubt, and 3 otherwise.
- Arithmetic on fractions is exact, and rounding a long bound only widens it.

**A proof that lists slopes is only partly proved.** That's how a signal that isn't whole is decided, and sometimes
a whole one. The program works out an expression for the slope, lists the thresholds that the signal may cross, and
works out an expression for each jump.

- Proved: there's no such proof unless the slope's expression has the right sign wherever it's defined, apart from
  finitely many values of the signal, and so has the expression for every jump that it worked out. The simplifying,
  bounding and splitting behind that are proved sound, so a search that runs out of regions or work never counts as a proof.
- Only tested: that those expressions are the true slope and jumps, that no threshold, way of crossing one or pole is
  missed (src/slopes.stet, src/jumps.stet and what it uses to hold a test on one side), and the calculus that takes
  slopes and jumps to the score's direction. So is treating a whole signal as if it took the values in between. The
  proofs say nothing of irrational values of a signal.

**Less is proved of a formula that has a logarithm, a root or an exponential,** since the proofs only know fractions.

- Proved: each signal that has a direction gets one verdict, the exit code is chosen as above, and nothing is called proved
  while the report has a doubt about a value.
- Proved, and checked as each one is made: a counterexample's pages are in range and differ only in its signal, and the
  ranges shown for their scores are strictly in the wrong order.
- Only tested: that a range holds the true value, and so that those two pages really are ranked the wrong way. Just the
  rounding in that is proved: shortening a range only widens it, and each multiplication and division in a series rounds
  the way it's asked to. The rest is in src/series.stet, src/functions.stet, src/calls.stet and src/estimates.stet.
- Only tested: that a signal that's called proved never moves the score the wrong way, even a whole one.
- Only tested: that no page without a value is missed, and that a page that's said to have none has none.

**With `--decimals`, part of the rounding is proved.**

- Proved, and checked each time: the rounded pages are in range, differ only in the signal, and are still ranked the wrong
  way. With a logarithm, a root or an exponential, that ranking rests on ranges, as above.
- Proved, and checked each time: the two printed scores are strictly in the wrong order.
- Proved, if there's no logarithm, root or exponential: each is the exact score of its page as that's printed, or the nearest
  decimal to that at some number of places.
- Proved: rounding a fraction gives the nearest decimal, with halves away from zero. A range only becomes a decimal if
  every fraction in it rounds to that one.
- Only tested: that the blame is that of the printed pages, that the other numbers are rounded from the right values, that
  each has the places that were asked for and no more than it needs, that digits are nearly always settled, and that the
  verdicts, the exit code and the rest of the report don't change.

**The rest is only tested.**

- Reading a formula is only tested. That includes rewriting `and`, `or`, `not`, chains, `abs`, `clamp` and steps in simpler
  terms.
- So is the printed report, which includes that each bound holds on the pages that its `where` names, and the exit codes
  that `main` returns.
- So is the blame: which expression or copy of a threshold is named, that a blamed threshold jumps the wrong way, that both
  pages reach a blamed expression, and the two values shown for either.
- Only tests show that a page that divides by zero is in range, that a signal with one value is proved, and that most
  formulas are decided, including those in layers and those with a reversal at small values.
- Only tests show that a run ends, and how soon. slow/hostile.sh times the worst short files that are known, and isn't run by
  `stet test`. Run it as `PROGRAM=tmp/rankproof slow/hostile.sh` after any change to how work is counted.

The tests have hand-written traps, and check printed reports on random formulas against a separate evaluator
(src/model/). The formulas use the whole language, with up to four signals, and the pages are aimed at their
thresholds. The check covers each verdict, page, score and blame, and each bound on a slope, a step or a jump.
A `where` or a marked expression that's too long to print is only partly checked. Random formulas that have logarithms, roots
or exponentials are checked against floating point (src/floats.tests), for their verdicts, pages and scores but not their
bounds or their blame. The series are checked against known digits and a plain sum of fractions.

To read the code, start with src/stages.stet, which lists the stages of a run, and then the claims on `analyze` in
src/analysis.stet. The lemmas are in src/proofs/. Run `stet prove` to check the proofs, and `stet test --scripts` for the tests.

## The fine print

### What a counterexample blames

A report marks the expression that turns the signal around, or a threshold. An expression is only marked if both pages reach it,
and its two values are those that it has on them. A threshold, or a row of a `steps` table, is only marked if the score
jumps the wrong way where it's crossed between the two pages.

- A page reaches just the arm of an `if` that it takes, but every argument of `min`, `max`, `abs` and `clamp`. In place of
  an expression that one page skips, it marks the threshold between them, if that jumps the wrong way.
- Both pages needn't reach a marked threshold, so one of its two values may be one that neither page has. With pages at 0
  and 1, `if x < 0.2 then 1 else if x < 0.5 then 10 - x else 0` marks `x < 0.5`, "from 10 to 0". The 10 is what the inner
  `if` would be worth if page A got to it. The same goes for a comparison that one page skips, after `and` or `or`.
- If several rows of a table jump the wrong way, it marks the first of them in the table. The two values are that row's own jump.
- If a threshold between the pages does no harm, it looks for closer pages that show the part that does.
- A whole signal is taken through the values in between, so one step may cross several rows. But at a guard such as
  `if n > 0 then 1 / n else 2`, whose arm has no value on the threshold, the jump is the whole step, if both pages
  reach that `if`.

**Where the part at fault can't be told,** it marks a larger expression: the smallest that holds all of the change between
the pages, or the whole score if the work runs out. That happens if both of these are so:

- The threshold that it suspects does no harm, or its jump can't be measured. The two arms may agree for many hundreds
  of digits, or be a tie such as `ln(4)` against `2 * ln(2)`, or have no limit that bounds can find, as at
  `if x > 0 then -x * ln(x) else 1`.
- No closer pages settle it. There are none between neighboring values of a whole signal, and pages that `--decimals` has
  rounded aren't moved again.

### Counterexamples in plain decimals

`--decimals N`, where N is from 0 to 20, rounds a counterexample's pages, its two scores and the blamed expression's two
values to N places. With `--decimals 2`, the scores above are `A = 1.61, B = 1.51`. The rest of the report, the verdicts
and the exit code don't change, and with `--brief` it makes no difference.

- Each number is rounded to the nearest, with halves away from zero and no trailing zeros. So -0.125 is `-0.13`, `500`
  stays as it is, and -1/300 is `0`.
- A logarithm, a root or an exponential is rounded from its true value, so 1 / ln(2) is `1.442695` at six places. It stays
  a range if its digits can't be settled, because it's exactly on a half, as `ln(2) / ln(4)` is at 0 places, or because the
  work ran out.
- The pages are rounded first. The scores, the blame and the blamed values are those of the pages as they're printed, so
  they may differ from those in the report without the option.

What's printed is always a counterexample, so some get more than N places:

- **Pages** get as few more as keep them in range, different and ranked the wrong way. If 20 more don't do that, as for a
  page on the threshold of `x < 1/3`, or if the work runs out, both stay exact.
- **Scores** get as few more as show which is higher, so with `--decimals 0` those above are `A = 1.6, B = 1.5`. If the work
  runs out first, they aren't rounded.
- **Blamed values** get as few more as keep them apart in the same way, whatever the scores get.

### Logarithms, roots and decay

`ln`, `log10`, `exp`, `sqrt` and a power such as `(hours + 2)^1.8` stand for the true real numbers, and may go anywhere,
including thresholds, divisors and layers. A file that declares one of these names keeps its own meaning for it. BM25,
exponential and Gaussian decay, sigmoids, and sums and products of them are decided at the default effort, within the
limit that's given under "Reversals at small values". examples/search.rank has several.

- A result that's a fraction is exact, so `log10(views) >= 3` holds at 1000. Any other is held in a range with exact
  ends, which gets more digits if a sign or an order needs them.
- Equal inputs give equal results, and a greater input gives a greater one. So `if x < 100 then ln(1 + x) else ln(101)`
  is proved, and `ln(1 + x) / ln(101)` is known to be at most 1 until x passes 100.
- `sqrt(x)` is proved increasing from 0, though its slope has no upper bound there.

**No value.** A logarithm of zero or less has no value. Nor has a negative number's root, or its power if the exponent
isn't whole. These are treated just like a division by zero, with the same guards, such as
`if clicks > 0 then ln(clicks) else 0`, the same exit codes, and no proofs while one is in doubt. The report marks the
whole call or power, and says `HAS NO VALUE` with a page, or `UNDECIDED whether it has a value`.

**Counterexamples.** Pages are still exact fractions. Without `--decimals`, a score, or a blamed expression's value,
that isn't known to be a fraction prints as a range that holds it, such as `1.442..1.443`. Its ends are the nearest
decimals with four significant digits, or with as few more as keep that line's two values from overlapping or touching.
Where the nearest can't be settled, the range is wider. Two pages are only shown if these ends put them in the wrong
order, and a drop that's too small for floating point still counts.

**What may stay undecided.** The program may be unable to decide a formula that has one of these:

- A subtler tie, such as `ln(4)` against `2 * ln(2)` or `sqrt(2)^2` against 2, between two branches, in a threshold or in
  a divisor. It's never called reversed. Writing both sides the same way settles it.
- Trouble at just one irrational point, as in `1 / (ln(x) - 1)` or `if ln(x) == 1`, since no page is there.
- A jump where a logarithm's input nears zero, as in `if x > 0 then max(ln(x), -5) else -5`. Declaring `x` whole, or
  adding a little to the input, avoids that.
- A slope that's a small difference of larger parts, as in the Wilson score, or that touches zero, as that of
  `sqrt(x) - ln(1 + x)` does at 1. More effort may help with the first.
- Numbers that agree for many hundreds of digits, and a drop between scores that are too vast or too tiny to write, as
  with `exp(exp(exp(x)))` from 10 up. More effort allows more digits.

### How it decides

1. It checks that no page divides by zero or has no value, and understands a guard that prevents that.
2. It bounds the score's slope in the signal. Where the bounds don't show its sign, it multiplies sums out so
   that their parts cancel, and splits the ranges, at a threshold if there is one.
3. It bounds the jump in the whole score at each threshold that the signal can cross. That includes
   thresholds on several signals, such as `x + y > 1`, and thresholds that are crossed together.
4. Wherever a slope or a jump has the wrong sign, it tries pairs of pages, and compares their exact scores, or
   ranges that hold them.

If that isn't quickly settled, it takes the formula in layers. A part such as `let votes = (up + 2) / (up + down + 5)`
then counts as one unknown, with its own range and slope, and isn't multiplied out. A layer needn't have a name.

A whole signal is compared with its next value instead, and with slopes and jumps if that doesn't settle it.
A proof lists the bounds that were found. They may be loose, but they all have the right sign. A jump is the
change on reaching a threshold, or on leaving it. Where several thresholds are crossed together, their jumps add up.
If a threshold is written in several places, a proof names the first that the score uses, and a doubt names the first
that causes it.

More effort helps when a signal is undecided because its slope comes close to zero. It doesn't help if the
slope only touches zero at an irrational point, or if a divisor nears zero at a threshold that the signal
crosses, as in `if x > 0 then x / (x + y) else 0`. Declaring `x` whole, or adding a little to the divisor,
avoids the second. A zero at a plain fraction may stay undecided too: `1 / (3 * x - 1)^2` divides by zero at 1/3, but the
report may only say that it might.

#### Reversals at small values

If a signal is still undecided, it looks for a reversal where real pages tend to be, however far the ranges go. A signal's
small values are counted from zero, on both sides, or from the end of its range that's nearest to zero. It tries these in turn:

1. The values 0, 0.01, 0.1, 0.5, 1, 2, 5, 10, 20, 50, 100, 200, 500 and 1000, and the end of a range that stops short of them.
   The signal runs through them all, for up to 1000 combinations of the other signals' values at the default effort.
2. The same, with every whole number up to 100.
3. The usual search, with each range cut down to 100, and then to 10.

**The limit.** With up to three signals that aren't negative, the first of those tries every combination, if its work lasts.
With more, it tries a fixed sample. So a reversal may stay undecided if it only shows beyond 1000, or between the values
that are tried, or where several signals each have to be in a narrow band. More effort gives these tries more work, but no
more values or combinations. Declaring shorter ranges around a suspect place helps.

### What effort limits

A run is never limited by the clock, so the same file and options give the same report on any machine. `--effort N`
limits all of the work instead, and a higher effort allows more of each kind:

- **Regions.** Up to N are examined in each try at a slope, a jump or a division, and up to N combinations, but at most
  1000, in each try at small values.
- **Work in all.** Arithmetic, series, algebra, thresholds and printing are counted together. At the default of 1000, a
  file of up to 2,000 characters gets its report within about ten seconds, whatever it holds. Twice that time takes an effort
  of 3000, and the least effort still allows half of it. A longer file is allowed more.
- **The length of exact numbers.** One isn't worked out if that would take much of the work that's left.
- **The digits of logarithms, roots and exponentials.** They start at 12. At the default, a bound may get 384, and a pair
  of pages a few thousand.
- **Trying small values, checking the blame, and rounding for `--decimals`.** Each has its own work, so it takes
  none from a proof or from the usual search.

Where the work runs out, that signal or division is undecided, and the other signals still get their own answers. If
long numbers stopped it, as they do for `(((x^100)^100)^100)^100`, the doubt marks the score's whole expression with
"the exact numbers here grew too long".
