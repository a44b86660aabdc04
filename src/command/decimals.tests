// What --decimals rounds, and what it leaves alone.
import server/scenarios { CommandResult, run_command }
import /src/main { with_formula }

const cliff_formula = """
  signal freshness: 0 to 1, increasing
  signal links: whole 0 to 1000, increasing

  let authority = links / (links + 50)
  let recency = if freshness < 0.8 then freshness else 2 * freshness - 1
  score = recency + authority

  """

test "--decimals takes a whole number from 0 to 20" with scenarios {
  wrong = each("21", "-1", "2.5", "two", "99999999999999999999", "")
  with_formula(cliff_formula, () => {
    result = run_command("f --decimals {wrong}".trim())
    expect result.exit_code == 2 and result.stdout == ""
    expect result.stderr.lines()[0].contains("--decimals")
    expect run_command("--help").stdout.contains("--decimals N")
  })
}

test "--decimals makes no difference with --brief" with scenarios {
  stdout =
    "freshness: NOT increasing\nlinks: proved increasing\n1 proved, 1 reversed, 0 undecided\n"
  with_formula(cliff_formula, () => {
    expect run_command("--decimals 2 --brief f") == CommandResult { exit_code: 1, stdout }
  })
}

test "--decimals doesn't change a proof, a doubt or a page that has no value" with scenarios {
  score = each(
    "x / 7",
    "1 / (3 * x - 1)^2 * 0",
    "0 * ln(abs(3 * x - 1))",
    "x^5 / 5 - 4 * x^3 / 3 + 4 * x",
  )
  with_formula("signal x: 1/3 to 2, increasing score = {score}", () => {
    expected = run_command("f --effort 3")
    expect expected.stdout.contains(" 0 reversed")
    expect run_command("f --effort 3 --decimals 0") == expected
  })
}

test "--decimals rounds a counterexample, and leaves a proof's bounds exact" with scenarios {
  (places, a, b) = each((2, "1.61", "1.51"), (0, "1.6", "1.5"))
  stdout = """
    freshness: NOT increasing
      page A: freshness = 0.7, links = 500
      page B: freshness = 0.8, links = 500
      B has more freshness, but scores lower: A = {a}, B = {b}
      f:5:18: crossing this threshold takes its branch from 0.7 to 0.6
        let recency = if freshness < 0.8 then freshness else 2 * freshness - 1
                         ^^^^^^^^^^^^^^^

    links: proved increasing
      the change for a step of 1 is between 1/22029 and 1/51

    1 proved, 1 reversed, 0 undecided

    """
  with_formula(cliff_formula, () => {
    expect run_command("--decimals {places} f") == CommandResult { exit_code: 1, stdout }
  })
}

test "--decimals rounds the pages, but not the line that's quoted" with scenarios {
  formula = "signal match: 0 to 1, increasing\nscore = if match < 2/3 then 6/7 else 0.2\n"
  stdout = """
    match: NOT increasing
      page A: match = 0.567
      page B: match = 0.667
      B has more match, but scores lower: A = 0.857, B = 0.2
      f:2:12: crossing this threshold takes its branch from 0.857 to 0.2
        score = if match < 2/3 then 6/7 else 0.2
                   ^^^^^^^^^^^

    0 proved, 1 reversed, 0 undecided

    """
  with_formula(formula, () => {
    expect run_command("--decimals 3 f") == CommandResult { exit_code: 1, stdout }
  })
}

test "--decimals leaves a page exact on a threshold at 1/3" with scenarios {
  formula = """
    signal match: 0 to 1, increasing
    score = if match < 1/3 then 6/7 else 0.2
    """
  stdout = """
    match: NOT increasing
      page A: match = 7/30
      page B: match = 1/3
      B has more match, but scores lower: A = 0.86, B = 0.2
      f:2:12: crossing this threshold takes its branch from 0.86 to 0.2
        score = if match < 1/3 then 6/7 else 0.2
                   ^^^^^^^^^^^

    0 proved, 1 reversed, 0 undecided

    """
  with_formula(formula, () => {
    expect run_command("--decimals 2 f") == CommandResult { exit_code: 1, stdout }
  })
}

test "--decimals scores and blames the pages that it prints" with scenarios {
  formula = """
    signal match: 0 to 1, increasing
    signal ctr: 0 to 0.008, any
    score = if ctr > 0 then 5 - match else 1 / (1 + match)
    """
  stdout = """
    match: NOT increasing
      page A: match = 0.5, ctr = 0
      page B: match = 0.6, ctr = 0
      B has more match, but scores lower: A = 0.67, B = 0.63
      f:3:40: this goes from 0.67 to 0.63
        score = if ctr > 0 then 5 - match else 1 / (1 + match)
                                               ^^^^^^^^^^^^^^^

    0 proved, 1 reversed, 0 undecided

    """
  with_formula(formula, () => {
    expect run_command("--decimals 2 f") == CommandResult { exit_code: 1, stdout }
  })
}

test "--decimals moves a steep score with its rounded page" with scenarios {
  formula = "signal x: 0 to 1, increasing\nscore = if x < 2/3 then 1000 * x else 100 * x\n"
  stdout = """
    x: NOT increasing
      page A: x = 0.57
      page B: x = 0.67
      B has more x, but scores lower: A = 570, B = 67
      f:2:12: crossing this threshold takes its branch from 570 to 67
        score = if x < 2/3 then 1000 * x else 100 * x
                   ^^^^^^^

    0 proved, 1 reversed, 0 undecided

    """
  with_formula(formula, () => {
    expect run_command("--decimals 2 f") == CommandResult { exit_code: 1, stdout }
  })
}

test "--decimals keeps the blamed values apart, whatever places the scores get" with scenarios {
  formula = "signal x: 0 to 1, increasing\nscore = 1000 * (if x < 0.5 then 0.0042 else 0.0011)\n"
  stdout = """
    x: NOT increasing
      page A: x = 0.4
      page B: x = 0.5
      B has more x, but scores lower: A = 4.2, B = 1.1
      f:2:20: crossing this threshold takes its branch from 0.004 to 0.001
        score = 1000 * (if x < 0.5 then 0.0042 else 0.0011)
                           ^^^^^^^

    0 proved, 1 reversed, 0 undecided

    """
  with_formula(formula, () => {
    expect run_command("--decimals 2 f") == CommandResult { exit_code: 1, stdout }
  })
}

test "--decimals rounds a half away from zero, and gives zero no sign" with scenarios {
  formula = "signal age: whole 0 to 1, decreasing\nscore = if age == 0 then -1/8 else -1/300\n"
  stdout = """
    age: NOT decreasing
      page A: age = 0
      page B: age = 1
      B has more age, but scores higher: A = -0.13, B = 0
      f:2:12: crossing this threshold takes its branch from -0.13 to 0
        score = if age == 0 then -1/8 else -1/300
                   ^^^^^^^^

    0 proved, 1 reversed, 0 undecided

    """
  with_formula(formula, () => {
    expect run_command("--decimals 2 f") == CommandResult { exit_code: 1, stdout }
  })
}

test "--decimals 0 leaves whole numbers, with their own zeros" with scenarios {
  formula = "signal links: whole 0 to 1, increasing\nscore = if links == 1 then 5/2 else 901/3\n"
  stdout = """
    links: NOT increasing
      page A: links = 0
      page B: links = 1
      B has more links, but scores lower: A = 300, B = 3
      f:2:12: crossing this threshold takes its branch from 300 to 3
        score = if links == 1 then 5/2 else 901/3
                   ^^^^^^^^^^

    0 proved, 1 reversed, 0 undecided

    """
  with_formula(formula, () => {
    expect run_command("--decimals 0 f") == CommandResult { exit_code: 1, stdout }
  })
}

test "--decimals turns a range into one number" with scenarios {
  (a, b) = ("1.44269504088896340736", "0.91023922662683739361")
  stdout = """
    links: NOT increasing
      page A: links = 0
      page B: links = 1
      B has more links, but scores lower: A = {a}, B = {b}
      f:2:9: this goes from {a} to {b}
        score = 1 / ln(links + 2)
                ^^^^^^^^^^^^^^^^^

    0 proved, 1 reversed, 0 undecided

    """
  with_formula("signal links: whole 0 to 1, increasing\nscore = 1 / ln(links + 2)\n", () => {
    expect run_command("--decimals 20 f") == CommandResult { exit_code: 1, stdout }
  })
}

test "--decimals rounds a negative range, and leaves a proof's longer bounds" with scenarios {
  formula = """
    signal points: whole 0 to 5000, increasing
    signal hours: 0 to 720, decreasing
    score = (points - 1) / (hours + 2)^1.8
    """
  stdout = """
    points: proved increasing
      the change for a step of 1 is between 0.000007155 and 0.2872

    hours: NOT decreasing
      page A: points = 0, hours = 0
      page B: points = 0, hours = 10
      B has more hours, but scores higher: A = -0.287175, B = -0.011415
      f:3:25: this goes from 2 to 12
        score = (points - 1) / (hours + 2)^1.8
                                ^^^^^^^^^

    1 proved, 1 reversed, 0 undecided

    """
  with_formula(formula, () => {
    expect run_command("--decimals 6 f") == CommandResult { exit_code: 1, stdout }
  })
}

test "--decimals leaves a range whose digits can't be settled, at any effort" with scenarios {
  effort = each(1, Int.max_value())
  with_formula("signal x: whole 2 to 3, increasing score = ln(2) / ln(x^8)", () => {
    result = run_command("--decimals 2 --effort {effort} f")
    expect result.exit_code == 1 and result.stdout.contains("A = 0.1249..0.1251, B = 0.08\n")
  })
}
