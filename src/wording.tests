import random
import ./fraction { whole }
import ./functions { Function }
import ./lowering { Lowered }
import ./parser
import ./region { signs_of }
import ./samples { pick }
import ./shapes { random_shape }
import ./slopes { slopes_of }
import ./terms { Side }
import ./work { Meter, Work }

// Describes the pages where these comparisons' tests are on these sides of zero.
fn describe(comparisons: Str, sides: [List<Side>]) -> Text {
  parsed = parser.parse(
    "signal x: 0 to 10, any signal y: whole 0 to 10, any score = if {comparisons} then 1 else 0"
  )
  lowered = lowering.lower(parsed)
  all = Region.declared(lowered.terms)
  var narrower = copy all
  for i, test in Set.of(lowered.tests.values()).keys().reversed().first_items(sides.size) {
    narrower = narrower.assuming(lowered.terms, test, signs_of(sides[i]))
  }

  conditions(lowered.terms, narrower, all, parsed.own_names).join(" and ")
}

test "a region's conditions keep their strictness" {
  expect describe("x < 2 and x < 5", [[:at, :above], [:below]]) == "2 <= x < 5"
  expect describe("x < 0 and y < 5", [[:above], [:below]]) == "x > 0 and y <= 4"
  expect describe("x < 2", [[:at]]) == "x = 2"
  expect describe("x < 1 + 3 * y", [[:below, :at]]) == "x - 3 * y <= 1"
  expect describe("min(x, 2) / (x * y) < 1", [[:above]]) == "min(x, 2) / (x * y) > 1"
  expect describe("x / (y / (x + 1)) < 1", [[:above]]) == "x / (y / (x + 1)) > 1"
}

test "a condition is written as it could be in the formula" {
  terms = List.filled_by(12, i => "y^{i + 2}").join(" + ")
  written = each(
    "(if y <= 2 then x else 1)",
    "(if y == 2 then x else 1)",
    "(if y < 2 then x else if y == 2 then 3 else 1)",
    terms,
    "ln(x + 1) / (y^0.8)",
    "(exp(x)^0.5)^3",
    "log10(y) * (1/3)^1.5",
  )

  expect describe("{written} < 7", [[:above]]).contains("{written} > 7")
}

test "a condition that's too long to print gets a number of its own" {
  terms = List.filled_by(99, i => "y^{i + 2}").join(" + ")
  text = describe("{terms} < 7 and {terms} + x < 7", [[:above], [:above]])
  (first, some(second)) = text.cut_text(" and ") else panic("there are two")
  expect first.starts_with("(long expression #") and first != second
}

test "a long bound is rounded outward" {
  (low, high) = (whole(1_000_000).over(whole(30_001)), whole(2_000_000).over(whole(30_001)))
  expect describe_range(interval.between(low, high)) == "between 33.33 and 66.67"
  expect describe_range(interval.between(high.negated(), low.negated()))
    == "between -66.67 and -33.33"
  expect describe_range(interval.exactly(low)) == "1000000/30001"
  expect describe_range(Interval { low: whole(1).over(whole(3)), high: none }) == "at least 1/3"
  expect describe_range(Interval { low: none, high }) == "at most 66.67"
}

test "a bound that would take too long to print keeps its sign" {
  long = interval.exactly(whole(1).over(whole(3)).power(100_000))
  with Work = Meter(1_000_000) { expect describe_range(printable(long)) == "between 0 and 1" }
}

// A condition may be about a slope, which can have calls that the file doesn't.
test "a `where` means the same if the file declares the built-in names that it doesn't call" {
  var rng = random.new(0), count = 0
  signals = "signal x: 0 to 9, increasing signal y: 0 to 9, any"
  forms: List<Text> = [
    "curve @ = (0, 0), (1, 1)",
    "steps @ = (0, 0), (1, 1)",
    "let @ = 2",
    "signal @: 0 to 0, any",
  ]
  for _ in 0..500 {
    score = random_shape(edit rng, 2).source()
    var declarations: Text = signals
    for name in ["ln", "log10", "exp", "sqrt"] {
      if score.contains("{name}(") or rng.below(4) == 0 { continue }
      declarations.add(" {pick(edit rng, forms).replace("@", name)}")
    }

    parsed = parser.parse("{declarations} score = {score}")
    var Lowered { terms, values, .. } = lowering.lower(parsed)
    slope = slopes_of(edit terms, values, 0)[values[parsed.score]]
    all = Region.declared(terms)
    rising = all.assuming(terms, slope, signs_of([:above]))
    for condition in conditions(terms, rising, all, parsed.own_names) {
      if condition.starts_with("(long expression #") { continue }
      expect calls_in(condition, declarations) == calls_in(condition, signals)
      count += 1
    }
  }

  expect count > 400
}

// The built-in functions that a condition calls, if it's read below these declarations.
fn calls_in(condition: Str, declarations: Str) -> List<Function> {
  text = "{declarations} score = if {condition.replace(" = ", " == ")} then 1 else 0"
  parsed = parser.parse(text) catch e { panic("can't read `{condition}`: {e.message}") }
  parsed.nodes.filter_map(node => if node.expression is :call(each, _) { each } else { none })
}
