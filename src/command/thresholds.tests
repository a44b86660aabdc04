// How a report bounds a threshold's jumps, and which copy or condition it names.
import server/scenarios { CommandResult, run_command }
import /src/main { with_formula }

// The lines of the report that are about a jump.
fn jump_lines(score: Str, effort: Int = 1000) -> List<Text> {
  formula = """
    signal x: 0 to 10, increasing
    signal y: 0 to 10, any
    steps tier = (0, 0), (3, 2)
    steps twin = (0, 0), (3, 2)
    score = {score}
    """
  run_command("- --full --effort {effort}", input: formula).stdout
    .lines()
    .filter(line => line.contains("the jump at"))
    .map(line => copy line.trim())
}

test "a threshold with several jumps has one bound that covers them all" with scenarios {
  with_formula("", () => {
    expect jump_lines("if x < 5 then 0 else if x == 5 then 1 else 3")
      == ["the jump at `x < 5` is between 1 and 2"]
    expect jump_lines("tier(x) + 5 * tier(2 * x)")
      == ["the jump at `(3, 2)` in tier is between 2 and 10"]
    expect jump_lines("if x * (y - 1) > 2 then x + y else x")
      == ["the jump at `x * (y - 1) > 2` is between 0 and 10"]
    expect jump_lines("if x < 5 then -99999 else if x == 5 then 0 else y^4 - 4 * y^2 + 4", 3)
      == ["all that's known is that the jump at `x == 5` is unbounded where y <= 2"]
  })
}

test "a jump that depends on a threshold that's crossed with it has one bound" with scenarios {
  with_formula("", () => {
    expect jump_lines("if x >= y or x^3 >= 1 then x else 0")
      == ["the jump at `x^3 >= 1` is between 0 and 10", "the jump at `x >= y` is between 0 and 10"]
  })
}

test "a step is named with its table" with scenarios {
  with_formula("", () => {
    expect jump_lines("tier(x) + 5 * twin(2 * x)")
      == ["the jump at `(3, 2)` in tier is 2", "the jump at `(3, 2)` in twin is 10"]
  })
}

test "a doubt marks the copy of a threshold that has the divisor" with scenarios {
  (first, condition, score) = each(
    ("badge = if up > 0 then 0.1 else 0", "up > 0", "badge + share"),
    ("badge = if up > 0 then 0.1 else 0", "0 < up", "badge + share"),
    ("spare = if up > 0 then 1 else 0", "up > 0", "share"),
  )

  formula = """
    signal up: 0 to 100, increasing
    signal down: 0 to 100, any
    let {first}
    let share = if {condition} then up / (up + down) else 0
    score = {score}
    """
  expected = """
    up: UNDECIDED whether increasing
      f:4:16: couldn't measure the jump, since a divisor may near zero at this threshold
        let share = if {condition} then up / (up + down) else 0
                       ^^^^^^

    0 proved, 0 reversed, 1 undecided

    """
  with_formula(formula, () => {
    expect run_command("f") == CommandResult { exit_code: 3, stdout: expected }
  })
}

test "a proof doesn't quote a `let` that the score never uses" with scenarios {
  formula = """
    signal links: 0 to 100, increasing
    let spare = if links >= 10 then 7 else 0
    let bonus = if 10 <= links then 1 else 0
    score = links + bonus
    """
  expected = """
    links: proved increasing
      the slope is 1
      the jump at `10 <= links` is 1

    1 proved, 0 reversed, 0 undecided

    """
  with_formula(formula, () => {
    expect run_command("f") == CommandResult { stdout: expected }
  })
}

test "a `where` says which curve or `if` it means" with scenarios {
  declarations = """
    signal x: 0 to 10, increasing
    signal y: 0 to 10, any
    curve up = (0, 0), (10, 10)
    curve down = (0, 10), (10, 0)
    let low = if y < 5 then y else 0
    let high = if y < 5 then 0 else y

    """
  by_curves = "score = x * (if up(y) > 8 then 1 else -1) * (if down(y) < 2 then 2 else -3)"
  by_ifs = "score = x * (if low > 0 then 1 else -1) * (if high > 0 or y <= 0 then -2 else 3)"
  with_formula("", () => {
    expect run_command("-", input: declarations + by_curves).stdout.lines()[1]
      == "  the slope is 2 where down(y) < 2"
    expect run_command("-", input: declarations + by_ifs).stdout.lines()[3]
      == "  the slope is 2 where (if y < 5 then 0 else y) > 0 and (if y < 5 then y else 0) = 0"
  })
}
