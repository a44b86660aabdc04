import ./divisions { Site }
import ./formula { Threshold }
import ./parser

const declarations = """
  signal y: 0 to 10, any
  signal k: whole 0 to 10, any
  curve saturating = (0, 0), (2, 6), (8, 9)
  curve peak = (0, 0), (5, 9), (9, 8)
  steps tier = (0, 1), (3, 2), (7, 5)
  """

// The verdict on x.
fn verdict(
  expression: Str,
  x: Str = "0 to 10, increasing",
  effort: Int = 300,
  steps: Int? = none,
) -> Text {
  source = "signal x: {x} {declarations} score = {expression}"
  budget = steps.map(each => Budget { plain: each, layered: each })
  match analyze(parser.parse(source), effort, budget).outcomes[0].verdict {
    :proved(_) => "proved"
    :reversed(_) => "reversed"
    :undecided(:unsettled(span, _) | :unsettled_jump(Threshold { span, .. }, _)) =>
      "unsettled: {source[span.start..span.end]}"
    :undecided(:no_limit(Threshold { span, .. })) => "no limit: {source[span.start..span.end]}"
    :undecided(:no_score(Site { span, .. })) => "no score: {source[span.start..span.end]}"
    :undecided(:too_long) => "too long"
  }
}

test "products, ratios, caps and curves are proved" {
  expression = each(
    "y",
    "x * y + 3",
    "x / (x + 5)",
    "x * (25 - x)",
    "min(x, 4) * max(x, y)",
    "abs(x)",
    "(x - 5)^3",
    "saturating(x * y) * peak(y)",
    "x + peak(x)",
    "if k > 0 then x / k else 0",
  )

  expect verdict(expression) == "proved"
  expect verdict("-({expression})", x: "0 to 10, decreasing") == "proved"
}

test "a slope the wrong way is refuted" {
  expression = each(
    "-x",
    "x * (y - 0.001)",
    "x * (19.9999 - x)",
    "peak(x)",
    "abs(x - 0.0001)",
    "min(x, 19 - x)",
  )
  expect verdict(expression) == "reversed"
  expect verdict("-({expression})", x: "0 to 10, decreasing") == "reversed"
}

test "branches that each rise don't make a formula rise" {
  expression = each(
    "if x < 5 then x else x - 1",
    "if x <= 5 then x else x - 0.000000000001",
    "if x == 5 then x + 0.1 else x",
    "if x != 5 then x else x - 0.1",
    "if x < 10 then x else x - 1",
    "if x > 0 then x else 1",
    "if x < y then 2 * x else x",
    "if x * x < 2 then x + 0.001 else x",
    "if x < 5 then x + y else x + 9.999",
    "x - tier(x)",
    "if tier(x) > 4 then x else x + 1",
    "if abs(x - 5) < 1 then x + 1 else x",
  )

  expect verdict(expression) == "reversed"
  expect verdict("-({expression})", x: "0 to 10, decreasing") == "reversed"
}

test "jumps the right way are proved" {
  expression = each(
    "if x < 5 then x else 2 * x - 5",
    "if x < 5 then x else x + y",
    "if x + y > 7 and x > 2 then x else 0",
    "if x >= 0 then x else 99",
    "if x == 5 then 5 else x",
    "if max(x, y) >= y then x else 99",
    "if min(x, 5) >= 5 then 1 else 0",
    "if x * y > 0 then 1 else 0",
    "if x * (y - 1) > 2 then 2 * x else x",
    "tier(x) * saturating(x)",
    "min(tier(x + y), 3) + saturating(tier(x))",
    "(if x < 5 then 0 else 2) - (if 10 <= 2 * x then 1 else 0)",
  )

  expect verdict(expression) == "proved"
  expect verdict("-({expression})", x: "0 to 10, decreasing") == "proved"
}

test "algebra proves what bounds alone never could" {
  expression = each(
    "(x + 1) / (x + 1 + y)",
    "x * y - x * y",
    "x * (20 - x)",
    "x^3 - 3 * x^2 + 3 * x",
    "x / (x + 1) + 1 / (x + 1)",
    "if x + y > 7 and x > 2 then x + 1 else x",
    "if x * (y - 1) > 2 then x + y else x",
    "if x < y then x else 2 * x - y",
    "if x > y then (x - y)^2 else 0",
    "if x * y < 3 then x * y else 3",
    "if x < 5 then x / (x + y + 1) else 5 / (6 + y)",
    "if x / (y + 1) < 2 then x else 2 * y + 2",
    "if x < 5 then x + y / (5.5 - x) else 5 + 2 * y",
  )

  expect verdict(expression) == "proved"
  expect verdict("-({expression})", x: "0 to 10, decreasing") == "proved"
}

test "thresholds that are crossed together can't hide a drop" {
  // Here, moving either test alone changes nothing.
  expect verdict("if x < 5 and min(x, 20) < 5 then 1 else 0") == "reversed"
  expect verdict("if x > 5 and min(x, 20) > 5 then -1 else 0") == "reversed"

  expect verdict("if x >= 5 and x^3 >= 125 then -1 else 0") == "reversed"
  expect verdict("if x < 5 and x^3 < 125 then 1 else 0") == "reversed"
  expect verdict("if x < 5 or x^3 < 125 then 1 else 0") == "reversed"
  expect verdict("if x > 5 and x^3 > 125 then -1 else 0") == "reversed"
}

test "a test that turns may cross zero at a bend, or with no slope" {
  test = each("(x - 5)^3 * (11 - x)", "(5 - x)^3 * (11 - x)", "min(x - 5, 11 - x) * max(5 - x, 1)")
  sign = if test.starts_with("(5") { "<" } else { ">" }
  expect verdict("if {test} {sign}{each("", "=")} 0 then 0 else 1") == "reversed"
}

test "a dip that's too narrow to find isn't ruled out" {
  expect verdict("if (x^2 - 2)^2 < 0.1^90 then 0 else 1") != "proved"
}

test "a pole between two whole values isn't taken for a rise" {
  pole = "-1 / (2 * x - 1235)"
  expect verdict(pole, x: count) == "reversed"
  expect verdict(pole, x: count, effort: 1) == "reversed"

  // This leaves no work for small values.
  expect verdict(pole, x: count, effort: 1, steps: few_steps) == "unsettled: {pole}"
}

test "a pole at a threshold isn't taken for a jump" {
  expect verdict("if x > 0 then -1 / x else -1000") == "reversed"
  expect verdict("if x > 0 then max(-1 / x, -5) else -5") == "no limit: x > 0"
}

test "a formula that can divide by zero isn't proved" {
  expect verdict("x + 1 / y") == "no score: 1 / y"
  expect verdict("1 / y - x") == "reversed"
}

test "the expression that couldn't be decided is named" {
  // Its slope is (x^2 - 2)^2, which touches zero at an irrational x.
  expect verdict("y + 2 * (x^5 / 5 - 4 * x^3 / 3 + 4 * x)")
    == "unsettled: x^5 / 5 - 4 * x^3 / 3 + 4 * x"
}

test "a signal with one value can't lower anything" {
  expect verdict("-x", x: "3 to 3, increasing") == "proved"
}

fn tower(base: Str) -> Text { "((({base}^100)^100)^100)^100" }

const few_steps = 20_000_000

test "numbers that are too long decide nothing" {
  expression = each(
    "-{tower("(x + 2)")}",
    "{tower("3")} - x",
    "x * ({tower("3")} - {tower("3.1")})",
    "if {tower("x")} > {tower("2.5")} then 0 else 1",
  )

  expect verdict(expression, steps: few_steps) == "too long"
}

test "long numbers do no harm if only their sign matters, or the score doesn't reach them" {
  expect verdict("x * {tower("(y + 2)")} + 1 / ({tower("3")} - 7)", steps: few_steps) == "proved"
  expect verdict("if y < 20 then -x else {tower("y")}", steps: few_steps) == "reversed"
}

test "more work allows longer numbers" {
  expect verdict("-((x + 0.1)^100)^100", steps: 1_000_000) == "too long"
  expect verdict("-((x + 0.1)^100)^100", steps: 1_000_000_000) == "reversed"
}

test "long integers aren't divided just because they could be multiplied" {
  long = "((7^100)^100)^30"
  expression = each("{long} / ((5^100)^100)^30", "({long} + y) / (((5^100)^100)^30 + y)")
  parsed = parser.parse("signal x: 0 to 1, increasing {declarations} score = -x * ({expression})")
  with Work = work.Meter(0) {
    lowered = work.within(few_steps * 10, () => lowering.lower(parsed))
    study = Study { formula: parsed, signal: 0, direction: :increasing, effort: 10 }
    _ = work.within(few_steps * 10, () => study.decide(lowered))
    expect Work.left() > -few_steps * 20
  }
}

test "a divisor that's too long to check isn't taken to be safe" {
  division = "1 / ({tower("y")} - {tower("2.5")})"
  expect verdict("x + {division}", steps: few_steps) == "no score: {division}"
}

const count = "whole 0 to 1000, increasing"

test "a whole signal is proved even if the score dips between its values" {
  expression = each(
    "x * (x - 1)",
    "if x < 5 then x else x - 1",
    "if x > 0.2 and x < 0.8 then -1 else x",
    "if x == 0 then 0 else 2 - 1 / x",
    "x + 0.1 / (2 * x - 1)",
    "saturating(x) * tier(x * y) + min(x, y)",
    "if x * y > 5 then 2 * x / (x + 3) else x / (x + 3)",
  )

  expect verdict(expression, x: count) == "proved"
  expect verdict("-({expression})", x: "whole 0 to 1000, decreasing") == "proved"
}

test "one bad step of a whole signal is found" {
  expression = each(
    "x * (x - 1.001)",
    "x * (1998.9 - x)",
    "if x == 617 then x - 1.5 else x",
    "if x * y > 5 then x else x + 2",
  )
  expect verdict(expression, x: count) == "reversed"
}

test "logarithms, roots and decay are proved" {
  expression = each(
    "sqrt(x)",
    "sqrt(x * y) + x^1.8 / (y + 2)^0.8",
    "x^0.8 / (x^0.8 + 5^0.8)",
    "ln(1 + x) / (1 + ln(1 + x)) * log10(2 + k)",
    "x - ln(1 + x)",
    "x / sqrt(1 + x^2)",
    "sqrt(x) - 0.1 * x",
    "-exp(-x / 30) - exp(-(x / 2)^2)",
    "exp(x - y) / (1 + exp(x - y))",
    "(exp(x) - exp(-x)) / (exp(x) + exp(-x))",
    "exp(exp(exp(x)))",
    "sqrt(x) + 1 / (1 + y) - sqrt(x) / (1 + y)",
    "ln(1 + saturating(x) * tier(x))",
    "if ln(1 + x) < 1 then ln(1 + x) else 1",
    "if x > 5 then sqrt(x - 5) else 0",
  )

  range = each("0 to 10", "whole 0 to 20")
  expect verdict(expression, x: "{range}, increasing") == "proved"
  expect verdict("-({expression})", x: "{range}, decreasing") == "proved"
}

test "a logarithm, a root or a decay that turns the score around is refuted" {
  expression = each(
    "x * exp(-x / 9)",
    "exp(-(x - 9)^2)",
    "sqrt(x) - 0.2 * x",
    "x^1.8 - 1.1 * x",
    "x * ln(y + 0.999)",
    "if ln(1 + x) < 2 then x else x - 1.001",
    "if log10(100 * x + 100) == 3 then 0 else x",
  )

  range = each("0 to 10", "whole 0 to 20")
  expect verdict(expression, x: "{range}, increasing") == "reversed"
  expect verdict("-({expression})", x: "{range}, decreasing") == "reversed"
}

test "a threshold on a logarithm or a root is exact where it can be" {
  expect verdict("if sqrt(x) < 3 then x else 9") == "proved"
  expect verdict("if log10(100 * x + 1) >= 2 then 0.99 else x") == "proved"
}

test "equal inputs give equal results, so branches that meet are proved" {
  expression = each(
    "if x < 5 then ln(1 + x) else ln(6)",
    "if x <= 5 then y * sqrt(ln(1 + x)) + x^0.8 else y * sqrt(ln(6)) + 5^0.8",
    "if x < 5 then ln(1 + x) / ln(6) else 1",
    "if x < 3 then -exp(-x / 3) else -exp(-1) * exp((3 - x) / 9)",
    "if x < y then ln(1 + x) else ln(1 + y)",
    "if x + y < 8 then sqrt(1 + x + y) else 3",
    "if x < y then ln((1 + x) / (1 + y)) else 0",
  )

  expect verdict(expression, x: "{each("", "whole ")}0 to 10, increasing") == "proved"
}

test "branches whose calls only nearly meet are refuted" {
  expression = each(
    "if x < 5 then ln(1 + x) else ln(5.999999999999999)",
    "if x < 5 then ln(1 + x) else log10(6)",
    "if x < 5 then x^0.8 else 5^0.79999999999999999",
    "if x < y then ln(1.000000000000001 + x) else ln(1 + y)",
  )

  expect verdict(expression) == "reversed"
}

test "calls keep the order of their inputs, right up to where those are equal" {
  weight = each(
    "ln(11) - ln(1 + y)",
    "2 - ln(1 + y) / ln(11) - sqrt(k) / sqrt(10)",
    "sqrt(exp(-y / 10) - exp(-1))",
    "1 - (ln(1 + y) / ln(11))^0.8",
    "if y > k then ln(1 + y) - ln(1 + k) else 0",
    "if y > 2 then 1 / (ln(y) - ln(2)) else 0",
    "if y > k then 1 / ln((1 + y) / (1 + k)) else 0",
  )

  expect verdict("x * ({weight})") == "proved"
  expect verdict("x * (({weight}) - 0.1^15)") == "reversed"
}

test "a close call gets the digits that settle it" {
  places =
    each("0.6931471805599453", "0.69314718055994530941723212145817656807550013436025525412068")
  score = each("if x < 2 then C else ln(x)", "if x < 2 then y * C else y * ln(x)")
  expect verdict(score.replace("C", places)) == "proved"
  expect verdict(score.replace("C", "{places}1")) == "reversed"
  expect verdict("x + ln(ln(2) - {places})") == "proved"
}

test "a drop is found however far it is beyond a float" {
  expect verdict("if ln(1 + x) > 2 then x - 0.1^25 else x") == "reversed"
  expect verdict("x - 0.5 * x^0.99") == "reversed"
  expect verdict("1 + exp(-x)", x: "1000 to 2000, increasing") == "reversed"
  expect verdict("1 + exp(-(x / 2)^2)", x: "0 to 20000, increasing") == "reversed"
  expect verdict("exp(exp(exp(x)))", x: "0 to {each(1000, 1_000_000)}, decreasing") == "reversed"
}

test "a tie between calls that are written differently is never called reversed" {
  set_time_limit(240s)
  (first, second) = each(("ln(4)", "2 * ln(2)"), ("sqrt(2)^2", "2"), ("exp(ln(3))", "3"))
  expect verdict("if x < 5 then {first} else {second}") == "unsettled: x < 5"
  expect verdict("if x < 5 then {second} else {first}") == "unsettled: x < 5"
}

test "a tie on a threshold doesn't hide a drop across it" {
  range = each("0 to 20", "whole 0 to 20")
  expect verdict("if ln(1 + x) / ln(2) >= 3 then 0 else 1", x: "{range}, increasing") == "reversed"
  expect verdict("if ln(1 + x) / ln(2) >= 3 then 1 else 0", x: "{range}, increasing") == "proved"
}

test "a root that rests at zero doesn't hide the rest of the slope" {
  expression = each("99 * sqrt(x * k) - x", "99 * max(x - 5, 0)^1.5 + max(-x, -1)")
  expect verdict(expression, x: "{each("", "whole ")}0 to 10, increasing") == "reversed"
}

test "a root that has no slope at a threshold doesn't hide its jump" {
  expect verdict("if sqrt(x) * (y - 1) > 0 then 0 else 1") == "reversed"
  expect verdict("if x - sqrt(x) < 0 then 0 else 1", x: "0 to 0.5, increasing") == "reversed"
}

test "a logarithm's pole at a threshold isn't taken for a jump" {
  expect verdict("if x > 0 then ln(x) else -20") == "reversed"
  expect verdict("if x > 0 then max(ln(x), -5) else -5") == "no limit: x > 0"
}

test "a formula that may have no value isn't proved" {
  call = each("ln(y)", "log10(k)", "sqrt(y - 0.001)", "(k - 1)^2.5", "ln(0)")
  expect verdict("x + 0 * {call}") == "no score: {call}"
}
