# rankproof

Checks that a ranking formula moves the right way with each signal, so that a fresher page never
scores lower just for being fresher. For each signal it gives a proof, two pages that are ranked the
wrong way, or the expression that it couldn't decide.

Build it with `stet build -o tmp/rankproof`. Here is examples/cliff.rank, whose two branches each rise:

    signal freshness: 0 to 1, increasing
    signal links: whole 0 to 1000, increasing

    let authority = links / (links + 50)
    let recency = if freshness < 0.8 then freshness else 2 * freshness - 1
    score = recency + authority

`tmp/rankproof examples/cliff.rank` prints:

    freshness: NOT increasing
      page A: freshness = 0.7, links = 500
      page B: freshness = 0.8, links = 500
      B has more freshness, but scores lower: A = 177/110, B = 83/55
      examples/cliff.rank:5:18: crossing this threshold takes its branch from 0.7 to 0.6
        let recency = if freshness < 0.8 then freshness else 2 * freshness - 1
                         ^^^^^^^^^^^^^^^

    links: proved increasing
      the change for a step of 1 is between 1/22029 and 1/51

    1 proved, 1 reversed, 0 undecided

examples/news.rank is a larger formula in which every signal is proved. Pass `-` to read standard
input, `--full` to list all of a long proof, and `--effort N` to examine up to N regions for each
slope, jump or division (1000 by default).

| Exit code | Meaning |
|-|-|
| 0 | Every signal that has a direction is proved. |
| 1 | A signal is reversed, or some page divides by zero. |
| 2 | The formula or the command line is wrong, or the file can't be read. |
| 3 | Nothing was refuted, but something is undecided. |
| 4 | The report couldn't be written. |

## Formulas

A file has declarations, and then `score = ...`. Declare a name before you use it. Line breaks don't
matter, and `#` starts a comment.

| Declaration | Meaning |
|-|-|
| `signal age: 0 to 365, decreasing` | Any number in that range, ends included. The direction is `increasing`, `decreasing` or `any`, which isn't checked. Ties are allowed. |
| `signal links: whole 0 to 500, increasing` | Only whole numbers. |
| `curve fit = (0, 0), (10, 0.5), (100, 1)` | `fit(x)` joins the points with straight lines, and is flat beyond them. |
| `steps tier = (0, 1), (10, 2)` | `tier(x)` is the output of the last point whose input is at most x, or else of the first. |
| `let name = ...` | Names an expression. |

Expressions have `+ - * /`, `^` with a whole exponent from 0 to 100, `min(a, b, ...)`, `max(a, b, ...)`,
`abs(x)`, `clamp(x, floor, cap)` and `if ... then ... else ...`. Conditions have `< <= == != >= >`, which
chain as in `0 < x < 5`, and `and`, `or` and `not`. Numbers are exact, so `0.1` is a tenth. In a range or
a point, you can also write `-2` or `1/3`.

## How it decides

1. It checks that no page divides by zero. A guard such as `if views > 0 then clicks / views else 0` is
   understood.
2. It bounds the score's slope in the signal. Where the bounds don't show its sign, it multiplies sums out so
   that their parts cancel, and splits the ranges, at a threshold if there is one.
3. It bounds the jump in the whole score at each threshold that the signal can cross. That includes
   thresholds on several signals, such as `x + y > 1`, and thresholds that are crossed together.
4. Wherever a slope or a jump has the wrong sign, it tries pairs of pages, and compares their exact scores.

A whole signal is compared with its next value instead, and with slopes and jumps if that doesn't settle it.
A proof lists the bounds that were found. They may be loose, but they all have the right sign.

More effort helps when a signal is undecided because its slope comes close to zero. It doesn't help if the
slope only touches zero at an irrational point, or if a divisor nears zero at a threshold that the signal
crosses, as in `if x > 0 then x / (x + y) else 0`. Declaring `x` whole, or adding a little to the divisor,
avoids the second. Powers of powers can make the exact numbers so long that a run doesn't finish.

## What's proved about this program

- Sums, differences, products, quotients, powers and comparisons of fractions are exact.
- Given bounds on its operands, the plain bounds on one sum, product, inverse, minimum or maximum cover
  every result. Combining and tightening those over a whole formula is only tested.
- Every counterexample is checked as it's made. That check is proved to accept only two pages that are in
  range, differ in exactly one signal, and whose scores are strictly in the wrong order. Reading the formula,
  working out a score from it and printing the pages are only tested.
- Every signal that has a direction gets a verdict, and none is called proved once a division is found to be
  in doubt. Finding such divisions is only tested.
- The status that exits with 0 is chosen just when every verdict is a proof and no division is in doubt.

**That a signal called proved really moves the right way is only tested.** The tests have hand-written
traps, and compare the verdicts on random formulas with a separate evaluator on a grid of pages. The bounds on
powers and polynomials, and the choice of which expression to blame, are only tested too.
