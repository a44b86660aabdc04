import ./fraction { whole }
import ./parser

fn parse(expression: Str) -> Formula {
  parser.parse(
    "signal x: 0 to 10, increasing signal n: whole 0 to 10, decreasing score = {expression}"
  )
}

fn check(
  formula: Formula,
  signal: Size,
  page: Page,
  low: Fraction,
  high: Fraction,
) -> Counterexample? {
  var checker = Checker { formula, signal, most_digits: 50 }
  checker.check(page, low, high)
}

test "a pair is accepted only if it's allowed and strictly reversed" {
  falling = parse("n - x")
  page: Page = [whole(5), whole(5)]
  expect check(falling, 0, page, whole(0), whole(10)) is not none
  expect check(falling, 1, page, whole(1), whole(2)) is not none
  expect check(falling, 0, page, whole(2), whole(1)) is none
  expect check(falling, 0, page, whole(0), whole(11)) is none
  expect check(falling, 1, page, whole(1), whole(3).over(whole(2))) is none
  expect check(parse("x - n"), 0, page, whole(1), whole(2)) is none
  expect check(parse("7"), 0, page, whole(1), whole(2)) is none
  expect check(parse("1 / x"), 0, page, whole(0), whole(2)) is none
}

test "a drop too small for a float is still shown" {
  tiny = parse("if x < 5 then x else x - 0.1^40")
  found = near(tiny, 0, :at([whole(5), whole(0)]), 50) else panic("the score drops at 5")
  expect found.higher.page[0] == whole(5) and found.higher.score.is_below(found.lower.score)
}

test "scores that aren't fractions have to be apart, and in the wrong order" {
  page: Page = [whole(5), whole(4)]
  expect check(parse("-ln(x)"), 0, page, whole(1), whole(2)) is not none
  expect check(parse("ln(x)"), 0, page, whole(1), whole(2)) is none
  expression = each("ln(n)", "ln(x - 1)", "if x < 2 then ln(n) else 2 * ln(2)")
  expect check(parse("{each("", "-")}({expression})"), 0, page, whole(1), whole(2)) is none
}

test "the pages around an irrational threshold are round numbers" {
  lead: Lead = :at([whole(2_718_281_828).over(whole(1_000_000_000)), whole(0)])
  found = near(parse("if ln(x) < 1 then x else x - 0.5"), 0, lead, 50) else panic("it drops at e")
  expect "{found.lower.page[0]} {found.higher.page[0]}" == "2.7 2.8"
}

test "a score that's too tiny to write is only shown if there's no better pair" {
  start: Lead = :at([whole(0), whole(0)])
  found = near(parse("exp(-100000 * x)"), 0, start, 50) else panic("it falls")
  expect found.higher.score.low.sign() > 0
  only = near(parse("-exp(-100000 * n)"), 1, start, 50) else panic("it rises")
  expect only.higher.score.high.is_zero() and only.higher.score.low.sign() < 0
}
