import random
import ./parser
import ./printed { read_number }
import ./samples { pick }
import ./work { Meter }

// The pages and the blame, if x is found to lower the score from one value to another.
fn traced(
  score: Str,
  from: Str,
  to: Str,
  kind: Str = "",
  is_in_place: Bool = false,
  steps: Int = 1_000_000_000,
) -> Text {
  source = """
    signal x: {kind} 0 to 10, increasing
    steps t = (0, 5), (2, 6), (4, 3), (6, 4), (8, 1)
    let rest = 10 - x
    score = {score}
    """
  parsed = parser.parse(source)
  found = counterexample.between(parsed, 0, [read_number(from)], read_number(to))
    else panic("they're ranked the wrong way")
  shown = with Work = Meter(steps) {
    if is_in_place { trace_in_place(parsed, found) } else { trace(parsed, found) }
  }

  Mark { span, values, .. } = shown.culprit.mark
  pages = "{shown.found.lower.page[0]}, {shown.found.higher.page[0]}"
  "{pages}: {source[span.start..span.end]}: {values.from} to {values.to}"
}

test "a cliff keeps its pages, wherever it is between them" {
  condition = each("x < 5", "x <= 1", "x < 9", "x < 10/3", "x^2 < 2", "ln(x) / ln(2) < 2")
  expect traced("if {condition} then 9 + x else x", "1", "9") == "1, 9: {condition}: 10 to 9"
}

test "a tiny cliff keeps its pages, and so does one that's crossed with another" {
  expect traced("(if x < 5 then 0.1^60 else 0) + (x - 1) * (x - 9)", "1", "9")
    .starts_with("1, 9: x < 5: ")
  expect traced("if x >= 5 and x^3 >= 125 then 0 else 1", "1", "9") == "1, 9: x^3 >= 125: 1 to 0"
  expect traced("if t(x) > 3 then 1 else 0", "1", "5") == "1, 5: t(x) > 3: 1 to 0"
}

test "a cliff that's too tiny to write is still blamed" {
  expect traced("(if x < 5 then 1 else 0) * exp(-100000 * x^2)", "0", "9") == "0, 9: x < 5: 1 to 0"
}

test "a cliff at a guard is blamed, beside a pole or 0 / 0" {
  arm = each("ln(x)", "1 - 1 / x", "(x - x^2) / x", "(ln(1 + x) / x) * (1 - x)")
  expect traced("if x > 0 then {arm} else 2", "0", "1") == "0, 1: x > 0: 2 to 0"
}

test "a threshold with no jump, or the right one, gives way to the arm that falls" {
  top = each("4", "4.000000000000000000000000000001", "5")
  expect traced("if x < 4 then x else {top} - sqrt(x - 4)", "3.5", "8")
    .starts_with("6, 8: {top} - sqrt(x - 4): ")
  expect traced("if x <= 4 then sqrt(4 - x) else 1", "0", "8") == "0, 4: 4 - x: 4 to 0"
}

test "a guard isn't blamed if one arm only nears the other" {
  arm = each("x * ln(x)", "-exp(-1 / x)", "-x^2 / x", "1 / ln(x)")
  expect not traced("if x > 0 then {arm} else 0", "0", "0.2").contains("x > 0: ")
}

test "a threshold isn't blamed if its drop is made up for, or if it isn't reached" {
  expect traced("(if x < 5 then 1 else 0) + ((if x < 5 then 0 else 2) - x)", "4", "8")
    == "6, 8: (if x < 5 then 0 else 2) - x: -4 to -6"
  expect traced("if x < 3 then (if x < 7 then 9 else 0) else 5", "1", "9") == "1, 5: x < 3: 9 to 5"
}

test "a row is judged by what it does to the score" {
  expect traced("t(x)", "1", "9") == "1, 9: (4, 3): 6 to 3"
  expect traced("t(x)", "5", "9") == "5, 9: (8, 1): 4 to 1"
  expect traced("-t(10 - x)", "1", "9") == "1, 9: (4, 3): 3 to 6"
  expect traced("t(if x < 5 then 0 else 9)", "1", "9") == "1, 9: (4, 3): 6 to 3"
  expect traced("min(t(x), 3)", "1", "9") == "1, 9: (8, 1): 4 to 1"
}

test "if there are no better pages, an expression that holds the fault is blamed" {
  score = "if x < 4.75 then 4 else 5 - 4 * sqrt(x - 4.75)"
  expect traced("2 * ({score})", "4", "5", kind: "whole") == "4, 5: {score}: 4 to 3"
  expect traced("2 * ({score})", "4", "5", is_in_place: true) == "4, 5: {score}: 4 to 3"
  expect traced("2 * (({score}) - x)", "4", "5", kind: "whole") == "4, 5: ({score}) - x: 0 to -2"
}

test "a whole signal's guard is judged by its step" {
  arm = each("1 / x", "1 + sqrt(x - 1)")
  expect traced("if x > 0 then {arm} else 2", "0", "1", kind: "whole") == "0, 1: x > 0: 2 to 1"
}

test "wherever the work runs out, a harmless threshold isn't blamed" {
  score = "if x < 4 then x else 5 - sqrt(x - 4)"
  expect traced("2 * ({score})", "3.5", "8", steps: 0) == "3.5, 8: 2 * ({score}): 7 to 6"
  for size in 0..100 {
    expect not traced(score, "3.5", "8", steps: size * size * 500).contains(": x < 4: ")
  }
}

const hump = "x * (10 - x)"

test "a cliff beside a sound arm may be any comparison of its `if`" {
  condition = each(
    "x <= 5 and x > 1",
    "x < 5.5 and x <= 5",
    "x <= 5 or x > 8",
    "x < 4.5 or x <= 5",
    "not (x > 8 or not x <= 5)",
  )

  expect traced("if {condition} then {hump} else 23", "4", "7", is_in_place: each(false, true))
    == "4, 7: x <= 5: 24 to 23"
}

test "a cliff in an `else if` takes closer pages, unless the sound arm is inside it" {
  expect traced("if x < 4.5 then 24 else if x <= 5 then {hump} else 23", "4", "7")
    == "4, 7: x <= 5: 24 to 23"
  expect traced("if x < 4.5 then {hump} else if x <= 5 then {hump} else 23", "4", "7")
    == "4, 6: x <= 5: 24 to 23"
}

test "a cliff beside a sound arm may have ranges for its values" {
  expect traced("if x <= 5 then ln({hump}) else ln(24.5)", "5", "6")
    == "5, 6: x <= 5: 3.218..3.219 to 3.198..3.199"
}

test "a `let` keeps the blame if both pages reach it, by whatever way" {
  score = each(
    "if x < 5 then rest else 2 * rest - 5",
    "(if x < 5 then 5 else rest) + 0 * rest",
    "if rest > 5 then 5 else rest",
  )

  expect traced(score, "4", "6", is_in_place: each(false, true)) == "4, 6: 10 - x: 6 to 4"
}

test "a guard that a page skips isn't judged by its step" {
  inner = "if x > 0 then 1 / x else {each("6", "9 - 20 * x")}"
  expect traced("if x < 1 then 5 else {inner}", "0", "1", kind: "whole") == "0, 1: x < 1: 5 to 1"
  score = "if x < 0.1 then 5 else {inner}"
  expect traced(score, "0", "1", kind: "whole") == "0, 1: {score}: 5 to 1"
}

test "the smallest expression may be inside `abs`, or in an arm that both pages take" {
  branch = "if x <= 5 then x else 16 - 2 * x"
  score = each("abs({branch})", "if x <= 5 and x > 9 then 0 else {branch}")
  expect traced(score, "5", "6", kind: "whole") == "5, 6: {branch}: 5 to 4"
}

test "the smallest expression that holds a change is never just the signal" {
  branch = "if x <= 5 and x > 5 then 0 else 10 - x"
  expect traced("1 + ({branch})", "5", "6", kind: "whole") == "5, 6: {branch}: 5 to 4"
}

test "wherever the work runs out, an arm that one page skips isn't blamed" {
  score = "if x <= 5 then {hump} else 24.5"
  for size in 0..100 {
    shown = traced(score, "5", "6", steps: size * size * 500)
    expect shown == "5, 6: x <= 5: 25 to 24.5" or shown == "5, 6: {score}: 25 to 24.5"
  }
}

// An arm that turns around at its center, which may be on the side where it isn't taken.
data Bend { height: Int, scale: Int, center: Int }

fn Bend.at(self, x: Int) -> Int { @height + @scale * (x - @center) * (x - @center) }
fn Bend.source(self) -> Text { "{@height} + {@scale} * (x - {@center})^2" }

test "across an `if`, the blame goes to its cliff, or else to an arm, or else to all of it" {
  var rng = random.new(0), counts = [0; 3]
  for _ in 0..1000 {
    arms = List.filled_by(2, _ => Bend {
      height: rng.below(30),
      scale: rng.below(5) - 2,
      center: rng.below(11),
    })

    (edge, symbol) = (3 + rng.below(5), pick(edit rng, ["<", "<="]))
    last = if symbol == "<" { edge - 1 } else { edge }
    (kind, is_in_place) = (pick(edit rng, ["", "", "whole"]), rng.below(4) == 0)
    spread = if kind == "whole" { 1 } else { 3 }
    (from, to) = (last - rng.below(spread), last + 1 + rng.below(spread))
    if arms[0].at(from) <= arms[1].at(to) { continue }

    branch = "if x {symbol} {edge} then {arms[0].source()} else {arms[1].source()}"
    around: List<Text> = [
      "1 + ({branch})",
      "abs(999 + ({branch}))",
      "clamp({branch}, -999, 999)",
      "min(999, {branch}, 998)",
      "if x == {to} or x >= 0 then {branch} else 0",
      "if x == {to} and x > 10 then 0 else {branch}",
    ]

    shown = traced(pick(edit rng, around), "{from}", "{to}", kind, is_in_place)
    values = "{arms[0].at(from)} to {arms[1].at(to)}"
    if arms[1].at(edge) < arms[0].at(edge) {
      expect shown == "{from}, {to}: x {symbol} {edge}: {values}"
      counts[0] += 1
    } else if kind == "whole" or is_in_place {
      expect shown == "{from}, {to}: {branch}: {values}"
      counts[1] += 1
    } else {
      parts = shown.split_text(": ").list()
      taken = parts[0].split_text(", ").map(x => {
        side = read_number(x).minus(fraction.whole(edge)).sign()
        if side < 0 or (side == 0 and symbol == "<=") { 0 } else { 1 }
      })

      expect taken[0] == taken[1] and arms[taken[0]].source().contains(parts[1])
      counts[2] += 1
    }
  }

  expect counts.all(count => count > 10)
}
