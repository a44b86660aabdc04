import ./bounds { Bounds }
import ./fraction { Fraction, whole }
import ./lowering
import ./parser
import ./region { Range, Region }

const declarations =
  "signal x: -3 to 4, any signal y: -3 to 3, any curve c = (-1, 0), (1, 4), (3, 1)"

fn value_at(terms: Terms, id: TermId, x: Int, y: Int) -> Fraction? {
  ranges = [x, y].map(value => Range { low: whole(value), high: whole(value) })
  var at_page = try Bounds.within(terms, Region { ranges })
  at_page.of(id).only_value()
}

test "the change over a step is the difference of the two scores" {
  expression = each(
    "(x - y)^3 * x / (x^2 + 1) + x / 5",
    "min(x, y) + 10 * abs(x - y) + c(x * y)",
    "if x < y then x * y else if x == 2 then 7 else x + y",
    "if x != 0 then y / x else 0",
  )

  parsed = parser.parse("{declarations} score = {expression}")
  var lowered = lowering.lower(parsed)
  score = lowered.values[parsed.score]
  change = changes_of(edit lowered.terms, [score], :nothing, :step_up(0))[score]
  for x in -3..=3 {
    for y in -3..=3 {
      (:exact(before), :exact(after)) = (
        parsed.score_of([whole(x), whole(y)]),
        parsed.score_of([whole(x + 1), whole(y)]),
      ) else panic("it's defined")
      expect value_at(lowered.terms, change, x, y) == after.minus(before)
    }
  }
}

test "forcing a test changes every branch on it at once" {
  parsed =
    parser.parse("{declarations} score = (if x < 2 then 1 else 3) * (if 4 <= 2 * x then y else 10)")
  var lowered = lowering.lower(parsed)
  score = lowered.values[parsed.score]
  [test] = Set.of(lowered.tests.values()).keys() else panic("both thresholds have one test")
  change = changes_of(edit lowered.terms, [score], :force(test, :below), :force(test, :at))[score]
  expect value_at(lowered.terms, change, 2, 3) == whole(3 * 3 - 1 * 10)
}

test "a root's change over a step is exact, even from zero or to it" {
  parsed = parser.parse("{declarations} score = (x * y)^2")
  var lowered = lowering.lower(parsed)
  root = lowered.terms.call(:power(whole(2).inverse()), lowered.values[parsed.score])
  change = changes_of(edit lowered.terms, [root], :nothing, :step_up(0))[root]
  (x, y) = (each(-3..=3), each(-3..=3))
  expect value_at(lowered.terms, change, x, y) == whole(((x + 1) * y).abs() - (x * y).abs())
}
