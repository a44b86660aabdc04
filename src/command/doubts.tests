// Reports that leave a signal undecided, or show a page that has no value.
import server/scenarios { CommandResult, run_command }
import /src/main { with_formula }

test "an undecided signal names its expression" with scenarios {
  formula = "signal x: 0 to 2, increasing\nscore = 1 + (x^5 / 5 - 4 * x^3 / 3 + 4 * x)"
  expected = """
    x: UNDECIDED whether increasing
      all that's known is that the slope is between -29/1200 and 0.0961 where 1.3 <= x <= 1.5
      f:2:14: couldn't decide which way this moves the score
        score = 1 + (x^5 / 5 - 4 * x^3 / 3 + 4 * x)
                     ^^^^^^^^^^^^^^^^^^^^^^^^^^^^^

    0 proved, 0 reversed, 1 undecided

    """
  with_formula(formula, () => {
    expect run_command("f --effort 3") == CommandResult { exit_code: 3, stdout: expected }
  })
}

test "a division by zero is shown, and blocks the proofs" with scenarios {
  formula = "signal clicks: 0 to 9, increasing\nsignal views: 0 to 9, any\nscore = clicks / views"
  expected = """
    score: DIVIDES BY ZERO
      page: clicks = 5, views = 0
      f:3:9: this divisor is zero
        score = clicks / views
                ^^^^^^^^^^^^^^

    clicks: UNDECIDED whether increasing
      f:3:9: there's no proof while this may divide by zero
        score = clicks / views
                ^^^^^^^^^^^^^^

    0 proved, 0 reversed, 1 undecided

    """
  with_formula(formula, () => {
    expect run_command("f") == CommandResult { exit_code: 1, stdout: expected }
  })
}

test "a logarithm that has no value is shown, and blocks the proofs" with scenarios {
  expected = """
    score: HAS NO VALUE
      page: links = 0
      f:2:13: this has no value
        score = 1 + log10(links)
                    ^^^^^^^^^^^^

    links: UNDECIDED whether increasing
      f:2:13: there's no proof while this may have no value
        score = 1 + log10(links)
                    ^^^^^^^^^^^^

    0 proved, 0 reversed, 1 undecided

    """
  with_formula("signal links: whole 0 to 1000, increasing\nscore = 1 + log10(links)\n", () => {
    expect run_command("f") == CommandResult { exit_code: 1, stdout: expected }
  })
}

test "a logarithm that may have no value leaves the score undecided" with scenarios {
  with_formula("signal x: 0 to 2, any\nscore = ln((x^2 - 2)^2)", () => {
    result = run_command("f --effort 20")
    expect result.exit_code == 3
    expect result.stdout.starts_with(
      "score: UNDECIDED whether it has a value\n  f:2:9: this may have no value where "
    )
  })
}

test "long numbers leave one signal undecided, and the other is still proved" with scenarios {
  set_time_limit(480s)
  formula = """
    signal x: 2 to 3, decreasing
    signal flag: whole 0 to 1, increasing
    score = flag + (((x^100)^100)^100)^100
    """
  expected = """
    x: UNDECIDED whether decreasing
      f:3:9: the exact numbers here grew too long
        score = flag + (((x^100)^100)^100)^100
                ^^^^^^^^^^^^^^^^^^^^^^^^^^^^^^

    flag: proved increasing
      the change for a step of 1 is 1

    1 proved, 0 reversed, 1 undecided

    """
  with_formula(formula, () => {
    expect run_command("f") == CommandResult { exit_code: 3, stdout: expected }
  })
}

test "long numbers leave a division undecided" with scenarios {
  tower = "(((7^100)^100)^100)^100"
  with_formula("score = 1 + 1 / ({tower} - (((5^100)^100)^100)^100)", () => {
    result = run_command("f --effort 1")
    expect result.exit_code == 3
    expect result.stdout.lines()[..2] == [
      "score: UNDECIDED whether it divides by zero",
      "  f:1:9: the exact numbers here grew too long",
    ]
  })
}
