import ./budget { Budget }
import ./printed { analyzed }
import ./samples { pick }
import ./shapes { Shape, names }

// The pages that are found for x, if there's no work for the usual search.
fn pages(x: Str, y: Str, score: Str, effort: Int = 1000) -> Text {
  source = "signal x: {x}, increasing signal y: {y}, any score = {score}"
  budget = Budget { plain: 0, layered: 0, small: 1_000_000_000 }
  match analyzed(source, effort, budget).found.outcomes[0].verdict {
    :reversed(found) => "{found.lower.page[0]} to {found.higher.page[0]}, at {found.lower.page[1]}"
    :undecided(_) => "undecided"
    :proved(_) => "proved"
  }
}

const wide = "0 to 1000000000"

test "the same pages are found, wherever the ranges end" {
  (kind, found) = each(("", "0.5 to 1, at 1"), ("whole ", "0 to 1, at 1"))
  range = "{kind}0 to {each(100, 365, 1_000_000_000)}"
  expect pages(range, range, "if (y + 1) / (x + y + 2) > 0.5 then 1 else 0") == found
}

test "small values are those nearest to zero, on each side of it" {
  both = "-1000000000 to 1000000000"
  expect pages(both, both, "if x < -3 or y > -7 then 1 else 0") == "-5 to -2, at -10"
  expect pages("5000 to 1000000000", "-9000 to -70", "x * (y + 71)") == "5500 to 6000, at -72"
  expect pages("0 to 0.008", "3 to 3", "-x") == "0 to 0.008, at 3"
}

test "a peak between two round values is found" {
  expect pages(wide, wide, "max(0.9, exp(-((x - 14) / 2)^2 - (y - 33)^2))") == "14 to 15, at 33"
}

test "a drop that a steep slope hides is found at small values" {
  expect pages(wide, wide, "x + (if x < 17.25 then y / 1000000 else 0)").contains(" to 17.25, at ")
}

test "a page that has no score is passed over" {
  expect pages("whole {wide}", wide, "if x == 1 then 1 / y else -min(x, 2)", effort: 1)
    == "0 to 2, at 0"
}

test "a score that's right at small values isn't proved by that" {
  expect pages(wide, wide, "x * (5000 - x)") == "undecided"
}

// Decays, sigmoids, ratios and caps, as rankers combine them.
fn random_ranker(edit rng: random.Rng, depth: Int) -> Shape {
  if depth > 0 {
    (a, b) = (random_ranker(edit rng, depth - 1), random_ranker(edit rng, rng.below(depth)))
    return :apply(pick(edit rng, ["*", "*", "+", "min", "max"]), a, b)
  }

  (x, other): (Shape, Shape) = (:signal(rng.below(3)), :signal(rng.below(3)))
  (zero, one): (Shape, Shape) = (:number(0.0), :number(1.0))
  scaled: Shape = :apply("/", x, :number(pick(edit rng, [0.1, 2.0, 7.0, 30.0])))
  ratio = share(:apply("+", x, one), :apply("+", other, one))
  match rng.below(6) {
    0 | 1 => :call("exp", :apply("-", zero, :apply("*", scaled, scaled)))
    2 => share(:call("exp", scaled), one)
    3 => share(:apply("*", scaled, scaled), one)
    4 => ratio
    else => :choose(ratio, ">", :number(pick(edit rng, [0.3, 0.5, 0.8])), one, zero)
  }
}

fn share(part: Shape, rest: Shape) -> Shape { :apply("/", part, :apply("+", part, rest)) }

// Whether some pages whose values are at most 100 show a large drop.
fn Shape.plainly_falls(self, edit rng: random.Rng, signal: Size) -> Bool {
  for _ in 0..300 {
    var page = List.filled_by(3, _ => F64(rng.below(pick(edit rng, [2, 10, 90]))))
    before = @at(page) catch _ { continue }
    page[signal] += F64(1 + rng.below(10))
    after = @at(page) catch _ { continue }
    if after.value < before.value - 0.01 { return true }
  }

  false
}

test "a plain reversal at small values is found, however wide the ranges" {
  set_time_limit(480s)
  var rng = random.new(0), count = 0
  for _ in 0..150 {
    shape = random_ranker(edit rng, 1 + rng.below(2))
    var source = ""
    for name in names {
      end = pick(edit rng, [100, 3650, 1_000_000, 1_000_000_000])
      source.add("signal {name}: {pick(edit rng, ["", "whole "])}0 to {end}, increasing\n")
    }

    source.add("score = {shape.source()}")

    // The usual search would only take longer to give up.
    budget = Budget { plain: 20_000_000, layered: 0, small: 1_000_000_000 }
    for outcome in analyzed(source, 1000, budget).found.outcomes {
      if not shape.plainly_falls(edit rng, outcome.signal) { continue }
      if outcome.verdict is not :reversed(_) {
        panic("expected {names[outcome.signal]} to be reversed in\n{source}")
      }

      count += 1
    }
  }

  expect count > 100
}
