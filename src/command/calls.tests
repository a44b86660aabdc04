// Reports on formulas that have logarithms, roots or exponentials.
import server/scenarios { CommandResult, run_command }
import /src/main { with_formula }

test "a score that isn't a fraction is shown as a range" with scenarios {
  expected = """
    links: NOT increasing
      page A: links = 0
      page B: links = 1
      B has more links, but scores lower: A = 1.442..1.443, B = 0.9102..0.9103
      f:2:9: this goes from 1.442..1.443 to 0.9102..0.9103
        score = 1 / ln(links + 2)
                ^^^^^^^^^^^^^^^^^

    0 proved, 1 reversed, 0 undecided

    """
  with_formula("signal links: whole 0 to 1, increasing\nscore = 1 / ln(links + 2)\n", () => {
    expect run_command("f") == CommandResult { exit_code: 1, stdout: expected }
  })
}

test "a drop that's too small for a float gets the digits that show it" with scenarios {
  formula = """
    signal secure: whole 0 to 1, increasing
    score = if secure == 1 then ln(2) else 0.69314718055994531
    """
  (a, b) = ("0.69314718055994531", "0.6931471805599453094..0.6931471805599453095")
  expected = """
    secure: NOT increasing
      page A: secure = 0
      page B: secure = 1
      B has more secure, but scores lower: A = {a}, B = {b}
      f:2:12: crossing this threshold takes its branch from {a} to {b}
        score = if secure == 1 then ln(2) else 0.69314718055994531
                   ^^^^^^^^^^^

    0 proved, 1 reversed, 0 undecided

    """
  with_formula(formula, () => {
    expect run_command("f") == CommandResult { exit_code: 1, stdout: expected }
  })
}

test "BM25 is proved, unless a common word's weight can be negative" with scenarios {
  (offset, exit_code, verdict, summary) = each(
    ("1 + ", u8(0), "proved", "3 proved, 0 reversed"),
    ("", u8(1), "NOT", "1 proved, 2 reversed"),
  )

  formula = """
    signal tf: whole 0 to 500, increasing
    signal df: whole 1 to 1000000, decreasing
    signal length: whole 1 to 20000, decreasing
    let idf = ln({offset}(1000000 - df + 0.5) / (df + 0.5))
    score = idf * tf * 2.2 / (tf + 1.2 * (0.25 + 0.75 * length / 400))
    """
  stdout = """
    tf: {verdict} increasing
    df: proved decreasing
    length: {verdict} decreasing
    {summary}, 0 undecided

    """
  with_formula(formula, () => {
    expect run_command("--brief f") == CommandResult { exit_code, stdout }
  })
}

test "guards, branches that meet and exact thresholds are understood" with scenarios {
  formula = """
    signal clicks: whole 0 to 100000, increasing
    signal dwell: 0 to 600, increasing
    signal views: whole 1 to 1000, increasing
    let popular = if clicks > 0 then ln(clicks) else 0
    let read = if dwell < 100 then ln(1 + dwell) else ln(101)
    let seen = if log10(views) >= 3 then 0 else 1
    score = popular + read + seen
    """
  expected = """
    clicks: proved increasing
    dwell: proved increasing
    views: NOT increasing
    2 proved, 1 reversed, 0 undecided

    """
  with_formula(formula, () => {
    expect run_command("--brief f") == CommandResult { exit_code: 1, stdout: expected }
  })
}

test "decay, a root and a sigmoid are proved together" with scenarios {
  formula = """
    signal points: whole 1 to 5000, increasing
    signal hours: 0 to 720, decreasing
    signal match: 0 to 1, increasing
    signal km: 0 to 50, decreasing
    signal model: -10 to 10, increasing
    let hot = (points - 1)^0.8 / (hours + 2)^1.8
    let near = if km < 2 then 1 else exp(-((km - 2) / 10)^2)
    let liked = 1 / (1 + exp(-model))
    score = hot * sqrt(match) + near * liked
    """
  expected = """
    points: proved increasing
    hours: proved decreasing
    match: proved increasing
    km: proved decreasing
    model: proved increasing
    5 proved, 0 reversed, 0 undecided

    """
  with_formula(formula, () => {
    expect run_command("--brief f") == CommandResult { stdout: expected }
  })
}

test "a file's own `ln` and `exp` keep their meaning" with scenarios {
  formula = """
    signal links: 0 to 100, increasing
    curve ln = (0, 0), (100, 5)
    let exp = 2
    score = exp * ln(links)
    """
  expected = "links: proved increasing\n  the slope is 0.1\n\n1 proved, 0 reversed, 0 undecided\n"
  with_formula(formula, () => {
    expect run_command("f") == CommandResult { stdout: expected }
  })
}

test "a built-in function can't be called in the `let` that takes its name" with scenarios {
  with_formula("signal x: 1 to 9, increasing\nlet ln = ln(x)\nscore = ln\n", () => {
    expect run_command("f") == CommandResult {
      exit_code: 2,
      stderr: "f:2:10: `ln` isn't declared above this\n  let ln = ln(x)\n           ^^\n",
    }
  })
}

test "a `where` doesn't call the built-in `ln` in a file that has its own" with scenarios {
  formula = """
    signal x: 0 to 9, increasing
    curve ln = (0, 0), (1, 1)
    score = if log10(1 + x) - x / 5 == 0.1 then 0 else 1
    """
  with_formula(formula, () => {
    result = run_command("f --effort 10")
    expect result.exit_code == 3
    expect result.stdout.contains(" where 1.4 <= x <= 1.5 and (long expression #")
    expect not result.stdout.contains("ln(")
  })
}
