import ./bounds { Bounds }
import ./lowering
import ./parser
import ./wording

// Describes each jump that x can cause.
fn jumps(expression: Str) -> List<Text> {
  parsed = parser.parse("signal x: 0 to 10, increasing signal y: 1 to 2, any score = {expression}")
  var lowered = lowering.lower(parsed), found = List<Text>()
  score = lowered.values[parsed.score]
  all = crossings(edit lowered.terms, score, 0)
  for i in 0..all.size {
    for move in Move.all {
      Jump { terms, region, size, risk } =
        jump(lowered.terms, score, 0, all[..=i], move) else continue
      var within = Bounds.within(terms, region) else continue
      found.push(
        "{move.name} {if within.of(risk).may_be_negative() { "no limit" } else { wording.describe_range(within.of(size)) }}"
      )
    }
  }

  found
}

test "a jump is on the side where the arm changes" {
  expect jumps("if x < 5 then x else x - y") == ["from_below between -2 and -1"]
  expect jumps("if x <= 5 then x else 2 * x") == ["to_above 5"]
  expect jumps("if x == 5 then 1 else 0") == ["from_below 1", "to_above -1"]
}

test "a falling test is crossed the other way" {
  expect jumps("if 1 / (x + 1) > 0.5 then 0 else 3") == ["from_above 3"]
}

test "a jump is carried through the rest of the formula" {
  expect jumps("10 - 2 * (if x < 5 then 1 else 4)") == ["from_below -6"]
}

test "there's no jump at a threshold that the signal can't cross" {
  expect jumps("if y < 1.5 then x else 0").is_empty()
  expect jumps("if x < 0 or x > 10 or x > 20 then 5 else 0").is_empty()
  expect jumps("if x <= 0 or x >= 10 then 5 else 0") == ["to_above -5", "from_below 5"]
}

test "a limit that divides by zero is noticed" {
  expect jumps("if x > 0 then 0 - 1 / x else 0") == ["to_above no limit"]
}

test "a limit that divides by zero is noticed, wherever the division is" {
  arm = each(
    "(1 / x) / y",
    "y / (1 + 1 / x)",
    "if 1 / x > y then 1 else 2",
    "if y < 2 then 1 / x else 5",
    "if y > 1 then 1 / x else 5",
  )

  expect jumps("if x > 0 then ({arm}) else 0").has("to_above no limit")
}
