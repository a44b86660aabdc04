import ./analysis
import ./budget { Budget }
import ./parser

// The pages that are found for x, if there's no work for the usual search.
fn pages(x: Str, y: Str, score: Str, effort: Int = 1000) -> Text {
  parsed = parser.parse("signal x: {x}, increasing signal y: {y}, any score = {score}")
  budget = Budget { plain: 0, layered: 0, small: 1_000_000_000 }
  match analysis.analyze(parsed, effort, budget).outcomes[0].verdict {
    :reversed(found) => "{found.lower.page[0]} to {found.higher.page[0]}, at {found.lower.page[1]}"
    :undecided(_) => "undecided"
    :proved(_) => "proved"
  }
}

const wide = "0 to 1000000000"

test "the same pages are found, wherever the ranges end" {
  (kind, found) = each(("", "0.5 to 1, at 1"), ("whole ", "0 to 1, at 1"))
  range = "{kind}0 to {each(100, 365, 1_000_000_000)}"
  expect pages(range, range, "if (y + 1) / (x + y + 2) > 0.5 then 1 else 0") == found
}

test "small values are those nearest to zero, on each side of it" {
  both = "-1000000000 to 1000000000"
  expect pages(both, both, "if x < -3 or y > -7 then 1 else 0") == "-5 to -2, at -10"
  expect pages("5000 to 1000000000", "-9000 to -70", "x * (y + 71)") == "5500 to 6000, at -72"
  expect pages("0 to 0.008", "3 to 3", "-x") == "0 to 0.008, at 3"
}

test "a peak between two round values is found" {
  expect pages(wide, wide, "max(0.9, exp(-((x - 14) / 2)^2 - (y - 33)^2))") == "14 to 15, at 33"
}

test "a drop that a steep slope hides is found at small values" {
  expect pages(wide, wide, "x + (if x < 17.25 then y / 1000000 else 0)").contains(" to 17.25, at ")
}

test "a page that has no score is passed over" {
  expect pages("whole {wide}", wide, "if x == 1 then 1 / y else -min(x, 2)", effort: 1)
    == "0 to 2, at 0"
}

test "a score that's right at small values isn't proved by that" {
  expect pages(wide, wide, "x * (5000 - x)") == "undecided"
}
