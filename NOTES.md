# Notes

## Rules that must always hold
1. If a signal is called proved, improving it never lowers the score of any page in the declared ranges, however many layers lie between them.
2. A formula is never called increasing just because each of its branches is. The jumps between them count.
3. The two pages of a counterexample are in the declared ranges, differ in exactly one signal, and really are ranked the wrong way. That holds of the pages as they're printed, and the printed scores are theirs, to the places shown.
4. No verdict rests on an approximation. A number is an exact fraction, or else a range that holds the true logarithm, root or exponential. Two numbers are only put in order if their exact ends are. A bound is only ever rounded outward, so one that's printed is never tighter than the true one.
5. A formula that has no value on some page never gets a proof, whether it divides by zero or takes a logarithm or a root that doesn't exist.
6. Every signal with a direction gets one answer: a proof, two pages, or the expression that couldn't be decided. Giving up is never reported as either of the others.
7. Every run ends with a report, and the same file and options always give the same one. So work is counted (src/work.stet), and never timed.
8. What's blamed is true of the printed pages. A threshold or a row is only marked if crossing it moves the score the wrong way. An expression is only marked if both pages reach it, and its two values are those that it has on them.
9. Each stage has its own work (src/budget.stet), so none costs another a proof or a counterexample. Small values are only tried for a signal that's otherwise undecided, and they never give a proof. Checking the blame and rounding for `--decimals` only start once the analysis is over, and change no verdict and no exit code. Without `--decimals`, nothing is done for it.

## Other rules
- A report shows one page that has no value, whether a division, a logarithm or a root is the cause.
- A division only counts on pages that reach it. `and` and `or` stop once they're settled, and a `let` is only worked out where it's used.
- A division that's reached counts even if its result makes no difference, as in `0 * (1 / x)`, or in the argument of a table that has one row.
- While a division is in doubt, counterexamples are still reported, and the other signals are undecided.
- A signal whose range has one value is proved, and so is one that the score doesn't use, unless the work has run out.
- A file in which no signal has a direction exits with 0 if its divisions are safe.
- `x^0` is 1 even when x is 0, `0^0.5` is 0, `x^2.0` is `x^2`, and `-x^2` is `-(x^2)`. An `else` reaches as far to the right as it can.
- A line, and so a comment, ends with LF, CR LF or CR. A byte-order mark is ignored.
- A call of `ln`, `log10`, `exp` or `sqrt` above the file's own declaration of that name, as in `let ln = ln(x)`, is refused with "isn't declared above this".
- `clamp` gives its cap if that's below its floor.
- Brackets and `if`s nest up to 300 deep, and an expression may be up to 10,000 operations deep, counting its `let`s. A deeper one is refused as bad input.
- Without `--decimals`, pages and scores print exactly, as a decimal if one ends and otherwise as in 1/3. A long bound is rounded outward to four digits. The end of a range drops its trailing zeros, as in `1.099..1.1`.
- With `--decimals`, a range whose digits can't be settled is the one that's printed without it, and the other value on its line is still rounded.
- Exactly on a threshold, "the slope" is that of the branch that's taken there, even if the signal leaves that branch at once.
- Of a threshold's copies, the first is the one that's earliest in the file. The score doesn't use a copy if its two arms are the same, or if it's only in a part that's plainly constant, as in `0 * badge`. A step is written where its row is.
- In a formula that has a logarithm or a root, a jump that can't be measured blames "a divisor", and adds "or the input of a logarithm or a root".
- Several copies of a threshold may cause a doubt together, as when one is inside another.
- A threshold gets one bound for all of its jumps, with no `where`, if it has several (`x == 5` has two, and so has a step that's used twice), or if they depend on which way another is crossed with it. A doubt about such a jump calls it unbounded.
- A threshold is blamed only if both the score's whole jump there and its own part in that are wrong. Thresholds that are less than about a trillionth of the pages' gap apart may count as crossed together.
- If several cliffs could be marked in place of an arm that one page skips, it's the outermost, and the first in its condition.
- In finding the smallest expression that holds all of a change, each use of a `let` counts. So it's all of `g / (g + 1)`, and not `g`. If it would be just the signal, the `if` around that is marked.
- A row's two values are in the order that it's crossed from page A to page B. For an `if`, they're what it's worth on the two pages.
- A proof names a step by its row and its table.
- A `where` is written in the formula's language, with its `let`s and steps written out, and `sqrt(x)` as `x^0.5`. An expression of more than 200 parts is shown as `(long expression #N)`, and the number only tells it from the others. So is one that needs the built-in `ln` in a file that has its own.
- If the score is just a name, its whole expression is that `let`'s.
- Where the exact answer would take too much work, a proof's bounds are coarser or fewer. Two pages aren't shown unless their exact scores can be.
- The work that's allowed is in proportion to the effort plus 1000. In a file of more than 2,000 tokens it's in proportion to their number too, so comments make no difference.
- The divisions, and then each signal in turn, may take three quarters of the work that's left. Each always gets at least its equal share of a quarter of the total. Taking a formula in layers has its own work, and every stage shares its work in this way. So a hard signal may get less work if it's declared after other hard ones.
