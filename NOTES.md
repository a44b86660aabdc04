# Notes

## Open questions about the spec
- **Does "increasing" allow a tie?** Here it does. The spec asks that a better signal never lower a score, and any cap makes ties.
- **Are logarithms, roots and exponentials wanted?** They're left out, since their results aren't fractions and so can't be compared exactly. A lookup curve can stand in for one.
- **What about a ranker that computes in floats?** A verdict is about exact arithmetic. Rounding in the real ranker isn't modeled.

## Rules that must always hold
1. If a signal is called proved, improving it never lowers the score of any page in the declared ranges.
2. A formula is never called increasing just because each of its branches is. The jumps between them count.
3. The two pages of a counterexample are in the declared ranges, differ in exactly one signal, and really are ranked the wrong way.
4. Numbers are exact fractions. Nothing is rounded before it's compared, and a printed bound is never tighter than the true one.
5. A formula that can divide by zero never gets a proof.
6. Every signal with a direction gets one answer: a proof, two pages, or the expression that couldn't be decided. Giving up is never reported as either of the others.
