# rankproof

Checks that a ranking formula moves the right way with each signal, so that a fresher page never
scores lower just for being fresher. For each signal it gives a proof, two pages that are ranked the
wrong way, or the expression that it couldn't decide.

Build it with `stet build -o tmp/rankproof`. Here is examples/cliff.rank, whose two branches each rise:

    signal freshness: 0 to 1, increasing
    signal links: whole 0 to 1000, increasing

    let authority = links / (links + 50)
    let recency = if freshness < 0.8 then freshness else 2 * freshness - 1
    score = recency + authority

`tmp/rankproof examples/cliff.rank` prints:

    freshness: NOT increasing
      page A: freshness = 0.7, links = 500
      page B: freshness = 0.8, links = 500
      B has more freshness, but scores lower: A = 177/110, B = 83/55
      examples/cliff.rank:5:18: crossing this threshold takes its branch from 0.7 to 0.6
        let recency = if freshness < 0.8 then freshness else 2 * freshness - 1
                         ^^^^^^^^^^^^^^^

    links: proved increasing
      the change for a step of 1 is between 1/22029 and 1/51

    1 proved, 1 reversed, 0 undecided

examples/news.rank is a larger formula in which every signal is proved. Pass `-` to read standard
input, `--full` to list all of a long proof, and `--effort N` to allow more or less work (1000 by
default). For scripts, `--brief` prints only the first line of each answer and then the summary, with no
blank lines. It overrides `--full`, and changes no verdict or exit code.

| Exit code | Meaning |
|-|-|
| 0 | Every signal that has a direction is proved. |
| 1 | A signal is reversed, or some page divides by zero. |
| 2 | The formula or the command line is wrong, or the file can't be read. |
| 3 | Nothing was refuted, but something is undecided. |
| 4 | The report couldn't be written. |

## Formulas

A file has declarations, and then `score = ...`. Declare a name before you use it. Line breaks don't
matter, and `#` starts a comment.

| Declaration | Meaning |
|-|-|
| `signal age: 0 to 365, decreasing` | Any number in that range, ends included. The direction is `increasing`, `decreasing` or `any`, which isn't checked. Ties are allowed. |
| `signal links: whole 0 to 500, increasing` | Only whole numbers. |
| `curve fit = (0, 0), (10, 0.5), (100, 1)` | `fit(x)` joins the points with straight lines, and is flat beyond them. |
| `steps tier = (0, 1), (10, 2)` | `tier(x)` is the output of the last point whose input is at most x, or else of the first. |
| `let name = ...` | Names an expression. |

Expressions have `+ - * /`, `^` with a whole exponent from 0 to 100, `min(a, b, ...)`, `max(a, b, ...)`,
`abs(x)`, `clamp(x, floor, cap)` and `if ... then ... else ...`. Conditions have `< <= == != >= >`, which
chain as in `0 < x < 5`, and `and`, `or` and `not`. Numbers are exact, so `0.1` is a tenth. In a range or
a point, you can also write `-2` or `1/3`.

## How it decides

1. It checks that no page divides by zero. A guard such as `if views > 0 then clicks / views else 0` is
   understood.
2. It bounds the score's slope in the signal. Where the bounds don't show its sign, it multiplies sums out so
   that their parts cancel, and splits the ranges, at a threshold if there is one.
3. It bounds the jump in the whole score at each threshold that the signal can cross. That includes
   thresholds on several signals, such as `x + y > 1`, and thresholds that are crossed together.
4. Wherever a slope or a jump has the wrong sign, it tries pairs of pages, and compares their exact scores.

If that isn't quickly settled, it takes the formula in layers. A part such as `let votes = (up + 2) / (up + down + 5)`
then counts as one unknown, with its own range and slope, and isn't multiplied out. A layer needn't have a name.

A whole signal is compared with its next value instead, and with slopes and jumps if that doesn't settle it.
A proof lists the bounds that were found. They may be loose, but they all have the right sign. A jump is the
change on reaching a threshold, or on leaving it. Where several thresholds are crossed together, their jumps add up.
If a threshold is written in several places, a proof names the first that the score uses, and a doubt names the first
that causes it.

More effort helps when a signal is undecided because its slope comes close to zero. It doesn't help if the
slope only touches zero at an irrational point, or if a divisor nears zero at a threshold that the signal
crosses, as in `if x > 0 then x / (x + y) else 0`. Declaring `x` whole, or adding a little to the divisor,
avoids the second.

## What effort limits

A run is never limited by the clock, so the same file and options give the same report on any machine. `--effort N`
limits all of the work instead, and a higher effort allows more of each kind:

- **Regions.** Up to N are examined in each try at a slope, a jump or a division.
- **Work in all.** Arithmetic, algebra, thresholds and printing are counted together. At the default of 1000, a file of
  up to 2,000 characters gets its report within about ten seconds, whatever it holds. Twice that time takes an effort
  of 3000, and the least effort still allows half of it. A longer file is allowed more.
- **The length of exact numbers.** One isn't worked out if that would take much of the work that's left.

Where the work runs out, that signal or division is undecided, and the other signals still get their own answers. If
long numbers stopped it, as they do for `(((x^100)^100)^100)^100`, the doubt marks the score's whole expression with
"the exact numbers here grew too long".

## What's proved about this program

These are proved for every formula, and every page of fractions in its ranges, whether or not it's taken in layers
and wherever the work runs out. They start from the formula as it was
parsed, whose meaning is in src/meaning.stet, and stop at the verdicts, before they're printed. They don't say that
a run finishes, or that it ever finds a proof or a counterexample.

- **A whole signal whose proof lists "the change for a step of 1" never moves the score the wrong way,** between any
  two of its values, whatever thresholds lie between them.
- **If the report has no doubt about a division, no page divides by zero.** If it has one, nothing is called proved.
  A page that's said to divide by zero does.
- **A counterexample is real.** Its two pages are in range, differ only in the signal of the verdict that carries
  it, have the formula's exact scores, and are strictly in the wrong order. That's checked as each one is made, and
  the check and the scores are proved.
- Each signal that has a direction gets exactly one verdict, and no other signal gets one.
- The code chosen for a report is 1 just when a signal is reversed or a page divides by zero, 0 just when every
  verdict is a proof and no division is in doubt, and 3 otherwise.
- Arithmetic on fractions is exact, and rounding a long bound only widens it.

**A proof that lists slopes is only partly proved.** That's how a signal that isn't whole is decided, and sometimes
a whole one. The program works out an expression for the slope, lists the thresholds that the signal may cross, and
works out an expression for each jump.

- Proved: there's no such proof unless the slope's expression has the right sign wherever it's defined, apart from
  finitely many values of the signal, and so has the expression for every jump that it worked out. The simplifying,
  bounding and splitting behind that are proved sound, so a search that runs out of regions or work never counts as a proof.
- Only tested: that those expressions are the true slope and jumps, that no threshold, way of crossing one or pole is
  missed (src/slopes.stet, src/jumps.stet and what it uses to hold a test on one side), and the calculus that takes
  slopes and jumps to the score's direction. So is treating a whole signal as if it took the values in between. The
  proofs say nothing of irrational values of a signal.

**Also only tested:**

- Reading a formula, which includes rewriting `and`, `or`, `not`, chains, `abs`, `clamp` and steps in simpler terms.
- The printed report, which includes that each bound holds on the pages that its `where` names, and the exit codes
  that `main` returns.
- That a page that divides by zero is in range, that a signal with one value is proved, the choice of which
  expression or copy of a threshold to name, and that most formulas are decided, including those in layers.
- That a run ends, and how soon. slow/hostile.sh times the worst short files that are known, and isn't run by
  `stet test`. Run it as `PROGRAM=tmp/rankproof slow/hostile.sh` after any change to how work is counted.

The tests have hand-written traps, and check printed reports on random formulas against a separate evaluator
(src/model.tests). The formulas use the whole language, with up to four signals, and the pages are aimed at their
thresholds. The check covers each verdict, page and score, and each bound on a slope, a step or a jump. A `where`
that's too long to print is only partly checked.

The claims on `analyze` in src/analysis.stet are the place to start reading. The lemmas are in src/proofs/.
