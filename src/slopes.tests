import ./bounds { Bounds }
import ./interval { ends }
import ./lowering
import ./parser
import ./region { Region }
import ./wording

// The bounds on the slope in x, when x is 2 and y is 3.
fn slope(expression: Str, at_bend: AtBend = :either) -> Text {
  parsed = parser.parse(
    "signal x: 2 to 2, any signal y: 3 to 3, any curve c = (0, 0), (5, 1), (7, 9) score = {expression}"
  )
  var lowered = lowering.lower(parsed)
  score = lowered.values[parsed.score]
  slopes = slopes_of(edit lowered.terms, [score], 0, at_bend)
  var at_page =
    Bounds.within(lowered.terms, Region.declared(lowered.terms)) else panic("it has a page")
  ends(at_page.of(slopes[score]))
}

test "the rules of calculus" {
  expect slope("y^2") == "0 0"
  expect slope("x * y - x") == "2 2"
  expect slope("(2 * x - 1)^3") == "54 54"
  expect slope("x / y") == "1/3 1/3" and slope("x / (x + y)") == "0.12 0.12"
}

test "a cap, a curve or a branch has the slope of the piece that applies" {
  expect slope("min(5 * x, y)") == "0 0" and slope("max(5 * x, y)") == "5 5"
  expect slope("c(x * y)") == "12 12" and slope("c(10 * x)") == "0 0"
  expect slope("if x < y then -x else x") == "-1 -1"
}

test "both slopes at a bend are covered on request" { expect slope("c(x + y)", :both) == "0.2 4" }

// The bounds on the slope in x of a function of x * y, when x is 2.
fn call_slope(function: Function, y: Int) -> Text {
  parsed = parser.parse("signal x: 2 to 2, any signal y: {y} to {y}, any score = x * y")
  var lowered = lowering.lower(parsed)
  call = lowered.terms.call(function, lowered.values[parsed.score])
  slopes = slopes_of(edit lowered.terms, [call], 0)
  var at_page =
    Bounds.within(lowered.terms, Region.declared(lowered.terms)) else panic("it has a page")
  wording.describe_range(at_page.of(slopes[call]))
}

test "the slopes of logarithms, exponentials and roots" {
  expect call_slope(:ln, 3) == "0.5" and call_slope(:log10, 3) == "between 0.2171 and 0.2172"
  expect call_slope(:exp, 1) == "between 7.389 and 7.39"
  expect call_slope(:power(fraction.whole(3).over(fraction.whole(2))), 2) == "6"
}

test "a root whose argument rests at zero is flat" {
  expect call_slope(:power(fraction.whole(2).inverse()), 0) == "0"
}
