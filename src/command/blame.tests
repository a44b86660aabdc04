// What a counterexample's report marks.
import server/scenarios { CommandResult, run_command }
import /src/main { with_formula }

test "a threshold that jumps the right way isn't blamed for the arm that falls" with scenarios {
  formula = """
    signal length: 0 to 1000, increasing
    score = if length < 950 then length / 1000 else 1 - sqrt(length - 950) / 10
    """
  stdout = """
    length: NOT increasing
      page A: length = 950
      page B: length = 1000
      B has more length, but scores lower: A = 1, B = 0.2928..0.2929
      f:2:49: this goes from 1 to 0.2928..0.2929
        score = if length < 950 then length / 1000 else 1 - sqrt(length - 950) / 10
                                                        ^^^^^^^^^^^^^^^^^^^^^^^^^^^

    0 proved, 1 reversed, 0 undecided

    """
  with_formula(formula, () => {
    expect run_command("f") == CommandResult { exit_code: 1, stdout }
  })
}

test "the first row that drops is blamed, with its own jump" with scenarios {
  formula = """
    signal stars: whole 0 to 5, increasing
    steps t = (0, 0.5), (5, 0.3), (10, 0.35), (15, 0.2)
    score = t(20 * stars)
    """
  stdout = """
    stars: NOT increasing
      page A: stars = 0
      page B: stars = 1
      B has more stars, but scores lower: A = 0.5, B = 0.2
      f:2:21: crossing this threshold takes its branch from 0.5 to 0.3
        steps t = (0, 0.5), (5, 0.3), (10, 0.35), (15, 0.2)
                            ^^^^^^^^

    0 proved, 1 reversed, 0 undecided

    """
  command = each("f", "f --decimals 2")
  with_formula(formula, () => {
    expect run_command(command) == CommandResult { exit_code: 1, stdout }
  })
}

test "a cliff is blamed, and not the sound arm that page A never reaches" with scenarios {
  formula = """
    signal km: 0 to 100, decreasing
    score = if km < 5 then 0.98 else exp(-((km - 5) / 2)^2)
    """
  stdout = """
    km: NOT decreasing
      page A: km = 4
      page B: km = 5
      B has more km, but scores higher: A = 0.98, B = 1
      f:2:12: crossing this threshold takes its branch from 0.98 to 1
        score = if km < 5 then 0.98 else exp(-((km - 5) / 2)^2)
                   ^^^^^^

    0 proved, 1 reversed, 0 undecided

    """
  with_formula(formula, () => {
    expect run_command("f") == CommandResult { exit_code: 1, stdout }
  })
}

test "a cliff is blamed, and not the sound arm that page B never reaches" with scenarios {
  formula = """
    signal match: 0 to 1, increasing
    score = if match <= 0.5 then 4 * match * (1 - match) else 0.99
    """
  stdout = """
    match: NOT increasing
      page A: match = 0.5
      page B: match = 0.6
      B has more match, but scores lower: A = 1, B = 0.99
      f:2:12: crossing this threshold takes its branch from 1 to 0.99
        score = if match <= 0.5 then 4 * match * (1 - match) else 0.99
                   ^^^^^^^^^^^^

    0 proved, 1 reversed, 0 undecided

    """
  with_formula(formula, () => {
    expect run_command("f") == CommandResult { exit_code: 1, stdout }
  })
}

test "a whole signal's cliff is blamed, and not the sound arm that one page skips" with scenarios {
  formula = """
    signal photos: whole 0 to 10, increasing
    score = if photos <= 5 then photos * (10 - photos) else 24.5
    """
  stdout = """
    photos: NOT increasing
      page A: photos = 5
      page B: photos = 6
      B has more photos, but scores lower: A = 25, B = 24.5
      f:2:12: crossing this threshold takes its branch from 25 to 24.5
        score = if photos <= 5 then photos * (10 - photos) else 24.5
                   ^^^^^^^^^^^

    0 proved, 1 reversed, 0 undecided

    """
  with_formula(formula, () => {
    expect run_command("f") == CommandResult { exit_code: 1, stdout }
  })
}

test "with --decimals, a cliff is blamed, and not a `let` that one page skips" with scenarios {
  formula = """
    signal km: 0 to 100, decreasing
    signal match: 0 to 1, any
    let near = 1 / (1 + (km - 5)^2)
    score = match * (if km < 5 then 0.9 else near)
    """
  stdout = """
    km: NOT decreasing
      page A: km = 4, match = 0.5
      page B: km = 5, match = 0.5
      B has more km, but scores higher: A = 0.45, B = 0.5
      f:4:21: crossing this threshold takes its branch from 0.9 to 1
        score = match * (if km < 5 then 0.9 else near)
                            ^^^^^^

    0 proved, 1 reversed, 0 undecided

    """
  with_formula(formula, () => {
    expect run_command("--decimals 2 f") == CommandResult { exit_code: 1, stdout }
  })
}

test "an inner `if` that one page skips gives way to its own cliff" with scenarios {
  score = "if x < 0.8 then (if x < 0.5 then -x else x) else x"
  with_formula("signal x: whole 0 to 1, decreasing\nscore = {score}\n", () => {
    expect run_command("f").stdout.lines()[4]
      == "  f:2:29: crossing this threshold takes its branch from 0 to 1"
  })
}

test "a guilty arm is shown on pages that both reach it" with scenarios {
  formula = """
    signal x: 0 to 1000, increasing
    score = if x < 950 then x / 1000 else 1 - (x - 950) / 10
    """
  stdout = """
    x: NOT increasing
      page A: x = 950
      page B: x = 1000
      B has more x, but scores lower: A = 1, B = -4
      f:2:39: this goes from 1 to -4
        score = if x < 950 then x / 1000 else 1 - (x - 950) / 10
                                              ^^^^^^^^^^^^^^^^^^

    0 proved, 1 reversed, 0 undecided

    """
  with_formula(formula, () => {
    expect run_command("f") == CommandResult { exit_code: 1, stdout }
  })
}

test "if no closer pages both reach a guilty arm, its whole `if` is blamed" with scenarios {
  formula = """
    signal photos: whole 0 to 6, increasing
    let gallery = if photos <= 5 then photos else 16 - 2 * photos
    score = 1 + gallery / 10
    """
  stdout = """
    photos: NOT increasing
      page A: photos = 5
      page B: photos = 6
      B has more photos, but scores lower: A = 1.5, B = 1.4
      f:2:15: this goes from 5 to 4
        let gallery = if photos <= 5 then photos else 16 - 2 * photos
                      ^^^^^^^^^^^^^^^^^^^^^^^^^^^^^^^^^^^^^^^^^^^^^^^

    0 proved, 1 reversed, 0 undecided

    """
  with_formula(formula, () => {
    expect run_command("f") == CommandResult { exit_code: 1, stdout }
  })
}

test "both pages reach every argument of `min`" with scenarios {
  formula = """
    signal photos: whole 0 to 6, increasing
    score = min(photos, 16 - 2 * photos)
    """
  stdout = """
    photos: NOT increasing
      page A: photos = 5
      page B: photos = 6
      B has more photos, but scores lower: A = 5, B = 4
      f:2:21: this goes from 6 to 4
        score = min(photos, 16 - 2 * photos)
                            ^^^^^^^^^^^^^^^

    0 proved, 1 reversed, 0 undecided

    """
  with_formula(formula, () => {
    expect run_command("f") == CommandResult { exit_code: 1, stdout }
  })
}

test "an arm that both pages take keeps the blame" with scenarios {
  formula = """
    signal x: 0 to 10, increasing
    score = if x < 2 then x else 4 - x
    """
  stdout = """
    x: NOT increasing
      page A: x = 5
      page B: x = 6
      B has more x, but scores lower: A = -1, B = -2
      f:2:30: this goes from -1 to -2
        score = if x < 2 then x else 4 - x
                                     ^^^^^

    0 proved, 1 reversed, 0 undecided

    """
  with_formula(formula, () => {
    expect run_command("f") == CommandResult { exit_code: 1, stdout }
  })
}

test "a marked threshold may have a value that neither page has" with scenarios {
  formula = """
    signal x: whole 0 to 1, increasing
    score = if x < 0.2 then 1 else if x < 0.5 then 10 - x else 0
    """
  stdout = """
    x: NOT increasing
      page A: x = 0
      page B: x = 1
      B has more x, but scores lower: A = 1, B = 0
      f:2:35: crossing this threshold takes its branch from 10 to 0
        score = if x < 0.2 then 1 else if x < 0.5 then 10 - x else 0
                                          ^^^^^^^

    0 proved, 1 reversed, 0 undecided

    """
  with_formula(formula, () => {
    expect run_command("f") == CommandResult { exit_code: 1, stdout }
  })
}

test "an `abs` inside a `clamp` is blamed as it's written" with scenarios {
  formula = """
    signal words: whole 6 to 7, increasing
    score = 1 + clamp(abs(words - 9), 0, 5)
    """
  stdout = """
    words: NOT increasing
      page A: words = 6
      page B: words = 7
      B has more words, but scores lower: A = 4, B = 3
      f:2:19: this goes from 3 to 2
        score = 1 + clamp(abs(words - 9), 0, 5)
                          ^^^^^^^^^^^^^^

    0 proved, 1 reversed, 0 undecided

    """
  with_formula(formula, () => {
    expect run_command("f") == CommandResult { exit_code: 1, stdout }
  })
}

test "a comparison under `not` and `or` is blamed with its whole `if`'s values" with scenarios {
  formula = """
    signal links: whole 4 to 5, increasing
    score = if links > 1 and not (links >= 5 or links == 2) then links else 3
    """
  stdout = """
    links: NOT increasing
      page A: links = 4
      page B: links = 5
      B has more links, but scores lower: A = 4, B = 3
      f:2:31: crossing this threshold takes its branch from 4 to 3
        score = if links > 1 and not (links >= 5 or links == 2) then links else 3
                                      ^^^^^^^^^^

    0 proved, 1 reversed, 0 undecided

    """
  with_formula(formula, () => {
    expect run_command("f") == CommandResult { exit_code: 1, stdout }
  })
}

test "a whole signal's guard is blamed for its step" with scenarios {
  formula = """
    signal rank: whole 0 to 1, increasing
    score = if rank > 0 then 1 / rank else 2
    """
  stdout = """
    rank: NOT increasing
      page A: rank = 0
      page B: rank = 1
      B has more rank, but scores lower: A = 2, B = 1
      f:2:12: crossing this threshold takes its branch from 2 to 1
        score = if rank > 0 then 1 / rank else 2
                   ^^^^^^^^

    0 proved, 1 reversed, 0 undecided

    """
  with_formula(formula, () => {
    expect run_command("f") == CommandResult { exit_code: 1, stdout }
  })
}

test "a table that's read backward has its first harmful row blamed" with scenarios {
  formula = """
    signal stars: whole 0 to 1, decreasing
    steps t = (0, 9), (2, 8), (4, 3), (6, 4), (8, 1)
    score = t(9 - 9 * stars)
    """
  stdout = """
    stars: NOT decreasing
      page A: stars = 0
      page B: stars = 1
      B has more stars, but scores higher: A = 1, B = 9
      f:2:19: crossing this threshold takes its branch from 8 to 9
        steps t = (0, 9), (2, 8), (4, 3), (6, 4), (8, 1)
                          ^^^^^^

    0 proved, 1 reversed, 0 undecided

    """
  with_formula(formula, () => {
    expect run_command("f") == CommandResult { exit_code: 1, stdout }
  })
}
