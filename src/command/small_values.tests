// Reversals that a wide range would hide.
import server/scenarios { CommandResult, run_command }
import /src/main { with_formula }

test "a sigmoid's reversal is found beside a Gaussian decay" with scenarios {
  set_time_limit(240s)
  formula = """
    signal spam: whole 0 to 1000000, decreasing
    signal age: 0 to 3650, decreasing
    score = exp(spam / 10) / (1 + exp(spam / 10)) * exp(-(age / 14)^2)
    """
  stdout = "spam: NOT decreasing\nage: proved decreasing\n1 proved, 1 reversed, 0 undecided\n"
  with_formula(formula, () => {
    expect run_command("--brief f") == CommandResult { exit_code: 1, stdout }
  })
}

test "a Gaussian decay's own reversal is found, however wide its range" with scenarios {
  set_time_limit(240s)
  formula = """
    signal links: 0 to 1000, increasing
    signal clicks: 0 to 1000, increasing
    signal points: 1 to 5000, increasing
    signal hours: whole 0 to 720, decreasing
    signal km: 0 to 20000, increasing
    let popular = links^1.5 / (links^1.5 + 7^1.5) * (clicks^1.5 / (clicks^1.5 + 7^1.5))
    score = (0.7 * popular + 0.3 * ((points - 1)^0.8 / (hours + 2)^1.8)) * exp(-(km / 2)^2)
    """
  stdout = """
    links: proved increasing
    clicks: proved increasing
    points: proved increasing
    hours: proved decreasing
    km: NOT increasing
    4 proved, 1 reversed, 0 undecided

    """
  with_formula(formula, () => {
    expect run_command("--brief f") == CommandResult { exit_code: 1, stdout }
  })
}

test "a wide range doesn't hide a reversal in a ratio" with scenarios {
  formula = """
    signal up: 0 to 1000000000, increasing
    signal down: 0 to 365, increasing
    score = if (up + 1) / (up + down + 2) > 0.5 then 1 else 0
    """
  stdout = "up: proved increasing\ndown: NOT increasing\n1 proved, 1 reversed, 0 undecided\n"
  with_formula(formula, () => {
    expect run_command("--brief f") == CommandResult { exit_code: 1, stdout }
  })
}

test "a wide range doesn't hide a reversal in a cap" with scenarios {
  formula = """
    signal match: 0 to 1, increasing
    signal links: 0 to 1000000, decreasing
    score = min(links^2 / (links^2 + 25), match / (match + 0.1))
    """
  stdout = "match: proved increasing\nlinks: NOT decreasing\n1 proved, 1 reversed, 0 undecided\n"
  with_formula(formula, () => {
    expect run_command("--brief f") == CommandResult { exit_code: 1, stdout }
  })
}

test "looking at small values ends, at any effort" with scenarios {
  others = ["a", "b", "c", "d", "e"].map(name => "signal {name}: 0 to 1000, any").join(" ")
  score = "a + b + c + d + e + if x > 0 then max(-1 / x, -5) else -5"
  with_formula("signal x: 0 to 1000, increasing {others} score = {score}", () => {
    expect run_command("f --brief --effort {Int.max_value()}").exit_code == 3
  })
}
