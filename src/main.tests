// These tests run the real main on a simulated machine.
import random
import server/scenarios { CommandResult, run_command }
import ./samples

fn with_formula(text: Str, scene: fn()) {
  scenarios.run(main, autostart: false, files: [("f", text)], scene)
}

const sound = """
  signal fresh: 0 to 1, increasing
  signal spam: 0 to 1, decreasing
  signal length: 0 to 5000, any
  curve fit = (0, 0.5), (800, 1), (5000, 0.75)
  steps trust = (0, 1), (0.9, 0.25)
  let boost = if fresh < 0.5 then fresh else 2 * fresh  # news
  score = min(boost, 3) * fit(length) * trust(spam) / (1 + abs(spam)^1)
  """

test "a proof lists its slopes and jumps" with scenarios {
  expected = """
    fresh: proved increasing
      the slope is between 0.0625 and 2
      the jump at `fresh < 0.5` is between 0.03125 and 0.5

    spam: proved decreasing
      the slope is between -2 and 0
      the jump at `(0.9, 0.25)` in trust is between -15/19 and 0

    2 proved, 0 reversed, 0 undecided

    """
  with_formula(sound, () => {
    expect run_command("f") == CommandResult { stdout: expected }
  })
}

test "a counterexample has two pages, their exact scores and the threshold" with scenarios {
  formula = """
    signal fresh: 0 to 1, increasing
    signal links: 0 to 10, increasing
    score = links / 3 + if fresh < 0.5 then fresh else fresh - 0.25
    """
  expected = """
    fresh: NOT increasing
      page A: fresh = 0.4, links = 5
      page B: fresh = 0.5, links = 5
      B has more fresh, but scores lower: A = 31/15, B = 23/12
      f:3:24: crossing this threshold takes its branch from 0.4 to 0.25
        score = links / 3 + if fresh < 0.5 then fresh else fresh - 0.25
                               ^^^^^^^^^^^

    links: proved increasing
      the slope is 1/3

    1 proved, 1 reversed, 0 undecided

    """
  with_formula(formula, () => {
    expect run_command("f") == CommandResult { exit_code: 1, stdout: expected }
  })
}

test "a threshold that jumps the right way isn't blamed for the arm that falls" with scenarios {
  formula = """
    signal length: 0 to 1000, increasing
    score = if length < 950 then length / 1000 else 1 - sqrt(length - 950) / 10
    """
  stdout = """
    length: NOT increasing
      page A: length = 950
      page B: length = 1000
      B has more length, but scores lower: A = 1, B = 0.2928..0.2929
      f:2:49: this goes from 1 to 0.2928..0.2929
        score = if length < 950 then length / 1000 else 1 - sqrt(length - 950) / 10
                                                        ^^^^^^^^^^^^^^^^^^^^^^^^^^^

    0 proved, 1 reversed, 0 undecided

    """
  with_formula(formula, () => {
    expect run_command("f") == CommandResult { exit_code: 1, stdout }
  })
}

test "the first row that drops is blamed, with its own jump" with scenarios {
  formula = """
    signal stars: whole 0 to 5, increasing
    steps t = (0, 0.5), (5, 0.3), (10, 0.35), (15, 0.2)
    score = t(20 * stars)
    """
  stdout = """
    stars: NOT increasing
      page A: stars = 0
      page B: stars = 1
      B has more stars, but scores lower: A = 0.5, B = 0.2
      f:2:21: crossing this threshold takes its branch from 0.5 to 0.3
        steps t = (0, 0.5), (5, 0.3), (10, 0.35), (15, 0.2)
                            ^^^^^^^^

    0 proved, 1 reversed, 0 undecided

    """
  command = each("f", "f --decimals 2")
  with_formula(formula, () => {
    expect run_command(command) == CommandResult { exit_code: 1, stdout }
  })
}

test "a cliff is blamed, and not the sound arm that page A never reaches" with scenarios {
  formula = """
    signal km: 0 to 100, decreasing
    score = if km < 5 then 0.98 else exp(-((km - 5) / 2)^2)
    """
  stdout = """
    km: NOT decreasing
      page A: km = 4
      page B: km = 5
      B has more km, but scores higher: A = 0.98, B = 1
      f:2:12: crossing this threshold takes its branch from 0.98 to 1
        score = if km < 5 then 0.98 else exp(-((km - 5) / 2)^2)
                   ^^^^^^

    0 proved, 1 reversed, 0 undecided

    """
  with_formula(formula, () => {
    expect run_command("f") == CommandResult { exit_code: 1, stdout }
  })
}

test "a cliff is blamed, and not the sound arm that page B never reaches" with scenarios {
  formula = """
    signal match: 0 to 1, increasing
    score = if match <= 0.5 then 4 * match * (1 - match) else 0.99
    """
  stdout = """
    match: NOT increasing
      page A: match = 0.5
      page B: match = 0.6
      B has more match, but scores lower: A = 1, B = 0.99
      f:2:12: crossing this threshold takes its branch from 1 to 0.99
        score = if match <= 0.5 then 4 * match * (1 - match) else 0.99
                   ^^^^^^^^^^^^

    0 proved, 1 reversed, 0 undecided

    """
  with_formula(formula, () => {
    expect run_command("f") == CommandResult { exit_code: 1, stdout }
  })
}

test "a whole signal's cliff is blamed, and not the sound arm that one page skips" with scenarios {
  formula = """
    signal photos: whole 0 to 10, increasing
    score = if photos <= 5 then photos * (10 - photos) else 24.5
    """
  stdout = """
    photos: NOT increasing
      page A: photos = 5
      page B: photos = 6
      B has more photos, but scores lower: A = 25, B = 24.5
      f:2:12: crossing this threshold takes its branch from 25 to 24.5
        score = if photos <= 5 then photos * (10 - photos) else 24.5
                   ^^^^^^^^^^^

    0 proved, 1 reversed, 0 undecided

    """
  with_formula(formula, () => {
    expect run_command("f") == CommandResult { exit_code: 1, stdout }
  })
}

test "with --decimals, a cliff is blamed, and not a `let` that one page skips" with scenarios {
  formula = """
    signal km: 0 to 100, decreasing
    signal match: 0 to 1, any
    let near = 1 / (1 + (km - 5)^2)
    score = match * (if km < 5 then 0.9 else near)
    """
  stdout = """
    km: NOT decreasing
      page A: km = 4, match = 0.5
      page B: km = 5, match = 0.5
      B has more km, but scores higher: A = 0.45, B = 0.5
      f:4:21: crossing this threshold takes its branch from 0.9 to 1
        score = match * (if km < 5 then 0.9 else near)
                            ^^^^^^

    0 proved, 1 reversed, 0 undecided

    """
  with_formula(formula, () => {
    expect run_command("--decimals 2 f") == CommandResult { exit_code: 1, stdout }
  })
}

test "an inner `if` that one page skips gives way to its own cliff" with scenarios {
  score = "if x < 0.8 then (if x < 0.5 then -x else x) else x"
  with_formula("signal x: whole 0 to 1, decreasing\nscore = {score}\n", () => {
    expect run_command("f").stdout.lines()[4]
      == "  f:2:29: crossing this threshold takes its branch from 0 to 1"
  })
}

test "a guilty arm is shown on pages that both reach it" with scenarios {
  formula = """
    signal x: 0 to 1000, increasing
    score = if x < 950 then x / 1000 else 1 - (x - 950) / 10
    """
  stdout = """
    x: NOT increasing
      page A: x = 950
      page B: x = 1000
      B has more x, but scores lower: A = 1, B = -4
      f:2:39: this goes from 1 to -4
        score = if x < 950 then x / 1000 else 1 - (x - 950) / 10
                                              ^^^^^^^^^^^^^^^^^^

    0 proved, 1 reversed, 0 undecided

    """
  with_formula(formula, () => {
    expect run_command("f") == CommandResult { exit_code: 1, stdout }
  })
}

test "if no closer pages both reach a guilty arm, its whole `if` is blamed" with scenarios {
  formula = """
    signal photos: whole 0 to 6, increasing
    let gallery = if photos <= 5 then photos else 16 - 2 * photos
    score = 1 + gallery / 10
    """
  stdout = """
    photos: NOT increasing
      page A: photos = 5
      page B: photos = 6
      B has more photos, but scores lower: A = 1.5, B = 1.4
      f:2:15: this goes from 5 to 4
        let gallery = if photos <= 5 then photos else 16 - 2 * photos
                      ^^^^^^^^^^^^^^^^^^^^^^^^^^^^^^^^^^^^^^^^^^^^^^^

    0 proved, 1 reversed, 0 undecided

    """
  with_formula(formula, () => {
    expect run_command("f") == CommandResult { exit_code: 1, stdout }
  })
}

test "both pages reach every argument of `min`" with scenarios {
  formula = """
    signal photos: whole 0 to 6, increasing
    score = min(photos, 16 - 2 * photos)
    """
  stdout = """
    photos: NOT increasing
      page A: photos = 5
      page B: photos = 6
      B has more photos, but scores lower: A = 5, B = 4
      f:2:21: this goes from 6 to 4
        score = min(photos, 16 - 2 * photos)
                            ^^^^^^^^^^^^^^^

    0 proved, 1 reversed, 0 undecided

    """
  with_formula(formula, () => {
    expect run_command("f") == CommandResult { exit_code: 1, stdout }
  })
}

test "an arm that both pages take keeps the blame" with scenarios {
  formula = """
    signal x: 0 to 10, increasing
    score = if x < 2 then x else 4 - x
    """
  stdout = """
    x: NOT increasing
      page A: x = 5
      page B: x = 6
      B has more x, but scores lower: A = -1, B = -2
      f:2:30: this goes from -1 to -2
        score = if x < 2 then x else 4 - x
                                     ^^^^^

    0 proved, 1 reversed, 0 undecided

    """
  with_formula(formula, () => {
    expect run_command("f") == CommandResult { exit_code: 1, stdout }
  })
}

test "a marked threshold may have a value that neither page has" with scenarios {
  formula = """
    signal x: whole 0 to 1, increasing
    score = if x < 0.2 then 1 else if x < 0.5 then 10 - x else 0
    """
  stdout = """
    x: NOT increasing
      page A: x = 0
      page B: x = 1
      B has more x, but scores lower: A = 1, B = 0
      f:2:35: crossing this threshold takes its branch from 10 to 0
        score = if x < 0.2 then 1 else if x < 0.5 then 10 - x else 0
                                          ^^^^^^^

    0 proved, 1 reversed, 0 undecided

    """
  with_formula(formula, () => {
    expect run_command("f") == CommandResult { exit_code: 1, stdout }
  })
}

test "an `abs` inside a `clamp` is blamed as it's written" with scenarios {
  formula = """
    signal words: whole 6 to 7, increasing
    score = 1 + clamp(abs(words - 9), 0, 5)
    """
  stdout = """
    words: NOT increasing
      page A: words = 6
      page B: words = 7
      B has more words, but scores lower: A = 4, B = 3
      f:2:19: this goes from 3 to 2
        score = 1 + clamp(abs(words - 9), 0, 5)
                          ^^^^^^^^^^^^^^

    0 proved, 1 reversed, 0 undecided

    """
  with_formula(formula, () => {
    expect run_command("f") == CommandResult { exit_code: 1, stdout }
  })
}

test "a comparison under `not` and `or` is blamed with its whole `if`'s values" with scenarios {
  formula = """
    signal links: whole 4 to 5, increasing
    score = if links > 1 and not (links >= 5 or links == 2) then links else 3
    """
  stdout = """
    links: NOT increasing
      page A: links = 4
      page B: links = 5
      B has more links, but scores lower: A = 4, B = 3
      f:2:31: crossing this threshold takes its branch from 4 to 3
        score = if links > 1 and not (links >= 5 or links == 2) then links else 3
                                      ^^^^^^^^^^

    0 proved, 1 reversed, 0 undecided

    """
  with_formula(formula, () => {
    expect run_command("f") == CommandResult { exit_code: 1, stdout }
  })
}

test "a whole signal's guard is blamed for its step" with scenarios {
  formula = """
    signal rank: whole 0 to 1, increasing
    score = if rank > 0 then 1 / rank else 2
    """
  stdout = """
    rank: NOT increasing
      page A: rank = 0
      page B: rank = 1
      B has more rank, but scores lower: A = 2, B = 1
      f:2:12: crossing this threshold takes its branch from 2 to 1
        score = if rank > 0 then 1 / rank else 2
                   ^^^^^^^^

    0 proved, 1 reversed, 0 undecided

    """
  with_formula(formula, () => {
    expect run_command("f") == CommandResult { exit_code: 1, stdout }
  })
}

test "a table that's read backward has its first harmful row blamed" with scenarios {
  formula = """
    signal stars: whole 0 to 1, decreasing
    steps t = (0, 9), (2, 8), (4, 3), (6, 4), (8, 1)
    score = t(9 - 9 * stars)
    """
  stdout = """
    stars: NOT decreasing
      page A: stars = 0
      page B: stars = 1
      B has more stars, but scores higher: A = 1, B = 9
      f:2:19: crossing this threshold takes its branch from 8 to 9
        steps t = (0, 9), (2, 8), (4, 3), (6, 4), (8, 1)
                          ^^^^^^

    0 proved, 1 reversed, 0 undecided

    """
  with_formula(formula, () => {
    expect run_command("f") == CommandResult { exit_code: 1, stdout }
  })
}

test "a score that isn't a fraction is shown as a range" with scenarios {
  expected = """
    links: NOT increasing
      page A: links = 0
      page B: links = 1
      B has more links, but scores lower: A = 1.442..1.443, B = 0.9102..0.9103
      f:2:9: this goes from 1.442..1.443 to 0.9102..0.9103
        score = 1 / ln(links + 2)
                ^^^^^^^^^^^^^^^^^

    0 proved, 1 reversed, 0 undecided

    """
  with_formula("signal links: whole 0 to 1, increasing\nscore = 1 / ln(links + 2)\n", () => {
    expect run_command("f") == CommandResult { exit_code: 1, stdout: expected }
  })
}

test "a drop that's too small for a float gets the digits that show it" with scenarios {
  formula = """
    signal secure: whole 0 to 1, increasing
    score = if secure == 1 then ln(2) else 0.69314718055994531
    """
  (a, b) = ("0.69314718055994531", "0.6931471805599453094..0.6931471805599453095")
  expected = """
    secure: NOT increasing
      page A: secure = 0
      page B: secure = 1
      B has more secure, but scores lower: A = {a}, B = {b}
      f:2:12: crossing this threshold takes its branch from {a} to {b}
        score = if secure == 1 then ln(2) else 0.69314718055994531
                   ^^^^^^^^^^^

    0 proved, 1 reversed, 0 undecided

    """
  with_formula(formula, () => {
    expect run_command("f") == CommandResult { exit_code: 1, stdout: expected }
  })
}

test "BM25 is proved, unless a common word's weight can be negative" with scenarios {
  (offset, exit_code, verdict, summary) = each(
    ("1 + ", u8(0), "proved", "3 proved, 0 reversed"),
    ("", u8(1), "NOT", "1 proved, 2 reversed"),
  )

  formula = """
    signal tf: whole 0 to 500, increasing
    signal df: whole 1 to 1000000, decreasing
    signal length: whole 1 to 20000, decreasing
    let idf = ln({offset}(1000000 - df + 0.5) / (df + 0.5))
    score = idf * tf * 2.2 / (tf + 1.2 * (0.25 + 0.75 * length / 400))
    """
  stdout = """
    tf: {verdict} increasing
    df: proved decreasing
    length: {verdict} decreasing
    {summary}, 0 undecided

    """
  with_formula(formula, () => {
    expect run_command("--brief f") == CommandResult { exit_code, stdout }
  })
}

test "guards, branches that meet and exact thresholds are understood" with scenarios {
  formula = """
    signal clicks: whole 0 to 100000, increasing
    signal dwell: 0 to 600, increasing
    signal views: whole 1 to 1000, increasing
    let popular = if clicks > 0 then ln(clicks) else 0
    let read = if dwell < 100 then ln(1 + dwell) else ln(101)
    let seen = if log10(views) >= 3 then 0 else 1
    score = popular + read + seen
    """
  expected = """
    clicks: proved increasing
    dwell: proved increasing
    views: NOT increasing
    2 proved, 1 reversed, 0 undecided

    """
  with_formula(formula, () => {
    expect run_command("--brief f") == CommandResult { exit_code: 1, stdout: expected }
  })
}

test "decay, a root and a sigmoid are proved together" with scenarios {
  formula = """
    signal points: whole 1 to 5000, increasing
    signal hours: 0 to 720, decreasing
    signal match: 0 to 1, increasing
    signal km: 0 to 50, decreasing
    signal model: -10 to 10, increasing
    let hot = (points - 1)^0.8 / (hours + 2)^1.8
    let near = if km < 2 then 1 else exp(-((km - 2) / 10)^2)
    let liked = 1 / (1 + exp(-model))
    score = hot * sqrt(match) + near * liked
    """
  expected = """
    points: proved increasing
    hours: proved decreasing
    match: proved increasing
    km: proved decreasing
    model: proved increasing
    5 proved, 0 reversed, 0 undecided

    """
  with_formula(formula, () => {
    expect run_command("--brief f") == CommandResult { stdout: expected }
  })
}

test "a sigmoid's reversal is found beside a Gaussian decay" with scenarios {
  set_time_limit(240s)
  formula = """
    signal spam: whole 0 to 1000000, decreasing
    signal age: 0 to 3650, decreasing
    score = exp(spam / 10) / (1 + exp(spam / 10)) * exp(-(age / 14)^2)
    """
  stdout = "spam: NOT decreasing\nage: proved decreasing\n1 proved, 1 reversed, 0 undecided\n"
  with_formula(formula, () => {
    expect run_command("--brief f") == CommandResult { exit_code: 1, stdout }
  })
}

test "a Gaussian decay's own reversal is found, however wide its range" with scenarios {
  set_time_limit(240s)
  formula = """
    signal links: 0 to 1000, increasing
    signal clicks: 0 to 1000, increasing
    signal points: 1 to 5000, increasing
    signal hours: whole 0 to 720, decreasing
    signal km: 0 to 20000, increasing
    let popular = links^1.5 / (links^1.5 + 7^1.5) * (clicks^1.5 / (clicks^1.5 + 7^1.5))
    score = (0.7 * popular + 0.3 * ((points - 1)^0.8 / (hours + 2)^1.8)) * exp(-(km / 2)^2)
    """
  stdout = """
    links: proved increasing
    clicks: proved increasing
    points: proved increasing
    hours: proved decreasing
    km: NOT increasing
    4 proved, 1 reversed, 0 undecided

    """
  with_formula(formula, () => {
    expect run_command("--brief f") == CommandResult { exit_code: 1, stdout }
  })
}

test "a wide range doesn't hide a reversal in a ratio" with scenarios {
  formula = """
    signal up: 0 to 1000000000, increasing
    signal down: 0 to 365, increasing
    score = if (up + 1) / (up + down + 2) > 0.5 then 1 else 0
    """
  stdout = "up: proved increasing\ndown: NOT increasing\n1 proved, 1 reversed, 0 undecided\n"
  with_formula(formula, () => {
    expect run_command("--brief f") == CommandResult { exit_code: 1, stdout }
  })
}

test "a wide range doesn't hide a reversal in a cap" with scenarios {
  formula = """
    signal match: 0 to 1, increasing
    signal links: 0 to 1000000, decreasing
    score = min(links^2 / (links^2 + 25), match / (match + 0.1))
    """
  stdout = "match: proved increasing\nlinks: NOT decreasing\n1 proved, 1 reversed, 0 undecided\n"
  with_formula(formula, () => {
    expect run_command("--brief f") == CommandResult { exit_code: 1, stdout }
  })
}

test "looking at small values ends, at any effort" with scenarios {
  others = ["a", "b", "c", "d", "e"].map(name => "signal {name}: 0 to 1000, any").join(" ")
  score = "a + b + c + d + e + if x > 0 then max(-1 / x, -5) else -5"
  with_formula("signal x: 0 to 1000, increasing {others} score = {score}", () => {
    expect run_command("f --brief --effort {Int.max_value()}").exit_code == 3
  })
}

test "an undecided signal names its expression" with scenarios {
  formula = "signal x: 0 to 2, increasing\nscore = 1 + (x^5 / 5 - 4 * x^3 / 3 + 4 * x)"
  expected = """
    x: UNDECIDED whether increasing
      all that's known is that the slope is between -29/1200 and 0.0961 where 1.3 <= x <= 1.5
      f:2:14: couldn't decide which way this moves the score
        score = 1 + (x^5 / 5 - 4 * x^3 / 3 + 4 * x)
                     ^^^^^^^^^^^^^^^^^^^^^^^^^^^^^

    0 proved, 0 reversed, 1 undecided

    """
  with_formula(formula, () => {
    expect run_command("f --effort 3") == CommandResult { exit_code: 3, stdout: expected }
  })
}

test "a division by zero is shown, and blocks the proofs" with scenarios {
  formula = "signal clicks: 0 to 9, increasing\nsignal views: 0 to 9, any\nscore = clicks / views"
  expected = """
    score: DIVIDES BY ZERO
      page: clicks = 5, views = 0
      f:3:9: this divisor is zero
        score = clicks / views
                ^^^^^^^^^^^^^^

    clicks: UNDECIDED whether increasing
      f:3:9: there's no proof while this may divide by zero
        score = clicks / views
                ^^^^^^^^^^^^^^

    0 proved, 0 reversed, 1 undecided

    """
  with_formula(formula, () => {
    expect run_command("f") == CommandResult { exit_code: 1, stdout: expected }
  })
}

test "a logarithm that has no value is shown, and blocks the proofs" with scenarios {
  expected = """
    score: HAS NO VALUE
      page: links = 0
      f:2:13: this has no value
        score = 1 + log10(links)
                    ^^^^^^^^^^^^

    links: UNDECIDED whether increasing
      f:2:13: there's no proof while this may have no value
        score = 1 + log10(links)
                    ^^^^^^^^^^^^

    0 proved, 0 reversed, 1 undecided

    """
  with_formula("signal links: whole 0 to 1000, increasing\nscore = 1 + log10(links)\n", () => {
    expect run_command("f") == CommandResult { exit_code: 1, stdout: expected }
  })
}

test "a logarithm that may have no value leaves the score undecided" with scenarios {
  with_formula("signal x: 0 to 2, any\nscore = ln((x^2 - 2)^2)", () => {
    result = run_command("f --effort 20")
    expect result.exit_code == 3
    expect result.stdout.starts_with(
      "score: UNDECIDED whether it has a value\n  f:2:9: this may have no value where "
    )
  })
}

test "a file's own `ln` and `exp` keep their meaning" with scenarios {
  formula = """
    signal links: 0 to 100, increasing
    curve ln = (0, 0), (100, 5)
    let exp = 2
    score = exp * ln(links)
    """
  expected = "links: proved increasing\n  the slope is 0.1\n\n1 proved, 0 reversed, 0 undecided\n"
  with_formula(formula, () => {
    expect run_command("f") == CommandResult { stdout: expected }
  })
}

test "a built-in function can't be called in the `let` that takes its name" with scenarios {
  with_formula("signal x: 1 to 9, increasing\nlet ln = ln(x)\nscore = ln\n", () => {
    expect run_command("f") == CommandResult {
      exit_code: 2,
      stderr: "f:2:10: `ln` isn't declared above this\n  let ln = ln(x)\n           ^^\n",
    }
  })
}

test "a `where` doesn't call the built-in `ln` in a file that has its own" with scenarios {
  formula = """
    signal x: 0 to 9, increasing
    curve ln = (0, 0), (1, 1)
    score = if log10(1 + x) - x / 5 == 0.1 then 0 else 1
    """
  with_formula(formula, () => {
    result = run_command("f --effort 10")
    expect result.exit_code == 3
    expect result.stdout.contains(" where 1.4 <= x <= 1.5 and (long expression #")
    expect not result.stdout.contains("ln(")
  })
}

test "long numbers leave one signal undecided, and the other is still proved" with scenarios {
  set_time_limit(480s)
  formula = """
    signal x: 2 to 3, decreasing
    signal flag: whole 0 to 1, increasing
    score = flag + (((x^100)^100)^100)^100
    """
  expected = """
    x: UNDECIDED whether decreasing
      f:3:9: the exact numbers here grew too long
        score = flag + (((x^100)^100)^100)^100
                ^^^^^^^^^^^^^^^^^^^^^^^^^^^^^^

    flag: proved increasing
      the change for a step of 1 is 1

    1 proved, 0 reversed, 1 undecided

    """
  with_formula(formula, () => {
    expect run_command("f") == CommandResult { exit_code: 3, stdout: expected }
  })
}

test "long numbers leave a division undecided" with scenarios {
  tower = "(((7^100)^100)^100)^100"
  with_formula("score = 1 + 1 / ({tower} - (((5^100)^100)^100)^100)", () => {
    result = run_command("f --effort 1")
    expect result.exit_code == 3
    expect result.stdout.lines()[..2] == [
      "score: UNDECIDED whether it divides by zero",
      "  f:1:9: the exact numbers here grew too long",
    ]
  })
}

const layered = """
  signal match: 0 to 1, increasing
  signal up: whole 0 to 10000, increasing
  signal down: whole 0 to 10000, decreasing
  signal age: 0 to 3650, decreasing
  signal views: whole 0 to 100, any
  let text = match^2 * (3 - 2 * match)
  let votes = (up + 2) / (up + down + 5)
  let quality = 2 * text * votes / (text + votes + 0.01)
  let fresh = 1 / (1 + age / 7)^2
  let novelty = 1 / views
  score = fresh + quality - fresh * quality
  """

test "a formula that's written in layers is proved" with scenarios {
  set_time_limit(480s)
  command = each("f", "f --effort {Int.max_value()}")
  with_formula(layered, () => {
    result = run_command(command)
    expect result.exit_code == 0
    expect result.stdout.ends_with("\n4 proved, 0 reversed, 0 undecided\n")
  })
}

test "a division by zero is all that blocks a layered formula's proofs" with scenarios {
  set_time_limit(480s)
  place = "    let novelty = 1 / views\n                  ^^^^^^^^^\n\n"
  var expected = """
    score: DIVIDES BY ZERO
      page: match = 0.5, up = 5000, down = 5000, age = 2000, views = 0
      f:10:15: this divisor is zero
    {place}
    """
  for (name, way) in [("match", "in"), ("up", "in"), ("down", "de"), ("age", "de")] {
    expected.add("{name}: UNDECIDED whether {way}creasing\n")
    expected.add("  f:10:15: there's no proof while this may divide by zero\n{place}")
  }

  expected.add("0 proved, 0 reversed, 4 undecided\n")
  with_formula("{layered} + novelty", () => {
    expect run_command("f") == CommandResult { exit_code: 1, stdout: expected }
  })
}

test "a long proof is cut short unless --full is given" with scenarios {
  points = List.filled_by(12, i => "({i}, {i})").join(", ")
  with_formula("signal x: 0 to 20, increasing steps tier = {points} score = tier(x)", () => {
    expect run_command("f").stdout.contains("\n  and 4 more, which --full lists\n")
    expect run_command("f --full").stdout.count("the jump at") == 11
  })
}

test "--brief prints the first line of each answer, and the summary" with scenarios {
  formula = """
    signal x: 0 to 9, increasing
    signal y: 0 to 9, increasing
    score = x - y + 0 * (1 / x)
    """
  expected = """
    score: DIVIDES BY ZERO
    x: UNDECIDED whether increasing
    y: NOT increasing
    0 proved, 1 reversed, 1 undecided

    """
  command = each("--brief f", "f --brief --full", "--full --brief f")
  with_formula(formula, () => {
    expect run_command(command) == CommandResult { exit_code: 1, stdout: expected }
    expect run_command("- --brief", input: sound).stdout
      == "fresh: proved increasing\nspam: proved decreasing\n2 proved, 0 reversed, 0 undecided\n"
  })
}

const cliff_formula = """
  signal freshness: 0 to 1, increasing
  signal links: whole 0 to 1000, increasing

  let authority = links / (links + 50)
  let recency = if freshness < 0.8 then freshness else 2 * freshness - 1
  score = recency + authority

  """

test "--decimals takes a whole number from 0 to 20" with scenarios {
  wrong = each("21", "-1", "2.5", "two", "99999999999999999999", "")
  with_formula(cliff_formula, () => {
    result = run_command("f --decimals {wrong}".trim())
    expect result.exit_code == 2 and result.stdout == ""
    expect result.stderr.lines()[0].contains("--decimals")
    expect run_command("--help").stdout.contains("--decimals N")
  })
}

test "--decimals makes no difference with --brief" with scenarios {
  stdout =
    "freshness: NOT increasing\nlinks: proved increasing\n1 proved, 1 reversed, 0 undecided\n"
  with_formula(cliff_formula, () => {
    expect run_command("--decimals 2 --brief f") == CommandResult { exit_code: 1, stdout }
  })
}

test "--decimals doesn't change a proof, a doubt or a page that has no value" with scenarios {
  score = each(
    "x / 7",
    "1 / (3 * x - 1)^2 * 0",
    "0 * ln(abs(3 * x - 1))",
    "x^5 / 5 - 4 * x^3 / 3 + 4 * x",
  )
  with_formula("signal x: 1/3 to 2, increasing score = {score}", () => {
    expected = run_command("f --effort 3")
    expect expected.stdout.contains(" 0 reversed")
    expect run_command("f --effort 3 --decimals 0") == expected
  })
}

test "--decimals rounds a counterexample, and leaves a proof's bounds exact" with scenarios {
  (places, a, b) = each((2, "1.61", "1.51"), (0, "1.6", "1.5"))
  stdout = """
    freshness: NOT increasing
      page A: freshness = 0.7, links = 500
      page B: freshness = 0.8, links = 500
      B has more freshness, but scores lower: A = {a}, B = {b}
      f:5:18: crossing this threshold takes its branch from 0.7 to 0.6
        let recency = if freshness < 0.8 then freshness else 2 * freshness - 1
                         ^^^^^^^^^^^^^^^

    links: proved increasing
      the change for a step of 1 is between 1/22029 and 1/51

    1 proved, 1 reversed, 0 undecided

    """
  with_formula(cliff_formula, () => {
    expect run_command("--decimals {places} f") == CommandResult { exit_code: 1, stdout }
  })
}

test "--decimals rounds the pages, but not the line that's quoted" with scenarios {
  formula = "signal match: 0 to 1, increasing\nscore = if match < 2/3 then 6/7 else 0.2\n"
  stdout = """
    match: NOT increasing
      page A: match = 0.567
      page B: match = 0.667
      B has more match, but scores lower: A = 0.857, B = 0.2
      f:2:12: crossing this threshold takes its branch from 0.857 to 0.2
        score = if match < 2/3 then 6/7 else 0.2
                   ^^^^^^^^^^^

    0 proved, 1 reversed, 0 undecided

    """
  with_formula(formula, () => {
    expect run_command("--decimals 3 f") == CommandResult { exit_code: 1, stdout }
  })
}

test "--decimals leaves a page exact on a threshold at 1/3" with scenarios {
  formula = """
    signal match: 0 to 1, increasing
    score = if match < 1/3 then 6/7 else 0.2
    """
  stdout = """
    match: NOT increasing
      page A: match = 7/30
      page B: match = 1/3
      B has more match, but scores lower: A = 0.86, B = 0.2
      f:2:12: crossing this threshold takes its branch from 0.86 to 0.2
        score = if match < 1/3 then 6/7 else 0.2
                   ^^^^^^^^^^^

    0 proved, 1 reversed, 0 undecided

    """
  with_formula(formula, () => {
    expect run_command("--decimals 2 f") == CommandResult { exit_code: 1, stdout }
  })
}

test "--decimals scores and blames the pages that it prints" with scenarios {
  formula = """
    signal match: 0 to 1, increasing
    signal ctr: 0 to 0.008, any
    score = if ctr > 0 then 5 - match else 1 / (1 + match)
    """
  stdout = """
    match: NOT increasing
      page A: match = 0.5, ctr = 0
      page B: match = 0.6, ctr = 0
      B has more match, but scores lower: A = 0.67, B = 0.63
      f:3:40: this goes from 0.67 to 0.63
        score = if ctr > 0 then 5 - match else 1 / (1 + match)
                                               ^^^^^^^^^^^^^^^

    0 proved, 1 reversed, 0 undecided

    """
  with_formula(formula, () => {
    expect run_command("--decimals 2 f") == CommandResult { exit_code: 1, stdout }
  })
}

test "--decimals moves a steep score with its rounded page" with scenarios {
  formula = "signal x: 0 to 1, increasing\nscore = if x < 2/3 then 1000 * x else 100 * x\n"
  stdout = """
    x: NOT increasing
      page A: x = 0.57
      page B: x = 0.67
      B has more x, but scores lower: A = 570, B = 67
      f:2:12: crossing this threshold takes its branch from 570 to 67
        score = if x < 2/3 then 1000 * x else 100 * x
                   ^^^^^^^

    0 proved, 1 reversed, 0 undecided

    """
  with_formula(formula, () => {
    expect run_command("--decimals 2 f") == CommandResult { exit_code: 1, stdout }
  })
}

test "--decimals keeps the blamed values apart, whatever places the scores get" with scenarios {
  formula = "signal x: 0 to 1, increasing\nscore = 1000 * (if x < 0.5 then 0.0042 else 0.0011)\n"
  stdout = """
    x: NOT increasing
      page A: x = 0.4
      page B: x = 0.5
      B has more x, but scores lower: A = 4.2, B = 1.1
      f:2:20: crossing this threshold takes its branch from 0.004 to 0.001
        score = 1000 * (if x < 0.5 then 0.0042 else 0.0011)
                           ^^^^^^^

    0 proved, 1 reversed, 0 undecided

    """
  with_formula(formula, () => {
    expect run_command("--decimals 2 f") == CommandResult { exit_code: 1, stdout }
  })
}

test "--decimals rounds a half away from zero, and gives zero no sign" with scenarios {
  formula = "signal age: whole 0 to 1, decreasing\nscore = if age == 0 then -1/8 else -1/300\n"
  stdout = """
    age: NOT decreasing
      page A: age = 0
      page B: age = 1
      B has more age, but scores higher: A = -0.13, B = 0
      f:2:12: crossing this threshold takes its branch from -0.13 to 0
        score = if age == 0 then -1/8 else -1/300
                   ^^^^^^^^

    0 proved, 1 reversed, 0 undecided

    """
  with_formula(formula, () => {
    expect run_command("--decimals 2 f") == CommandResult { exit_code: 1, stdout }
  })
}

test "--decimals 0 leaves whole numbers, with their own zeros" with scenarios {
  formula = "signal links: whole 0 to 1, increasing\nscore = if links == 1 then 5/2 else 901/3\n"
  stdout = """
    links: NOT increasing
      page A: links = 0
      page B: links = 1
      B has more links, but scores lower: A = 300, B = 3
      f:2:12: crossing this threshold takes its branch from 300 to 3
        score = if links == 1 then 5/2 else 901/3
                   ^^^^^^^^^^

    0 proved, 1 reversed, 0 undecided

    """
  with_formula(formula, () => {
    expect run_command("--decimals 0 f") == CommandResult { exit_code: 1, stdout }
  })
}

test "--decimals turns a range into one number" with scenarios {
  (a, b) = ("1.44269504088896340736", "0.91023922662683739361")
  stdout = """
    links: NOT increasing
      page A: links = 0
      page B: links = 1
      B has more links, but scores lower: A = {a}, B = {b}
      f:2:9: this goes from {a} to {b}
        score = 1 / ln(links + 2)
                ^^^^^^^^^^^^^^^^^

    0 proved, 1 reversed, 0 undecided

    """
  with_formula("signal links: whole 0 to 1, increasing\nscore = 1 / ln(links + 2)\n", () => {
    expect run_command("--decimals 20 f") == CommandResult { exit_code: 1, stdout }
  })
}

test "--decimals rounds a negative range, and leaves a proof's longer bounds" with scenarios {
  formula = """
    signal points: whole 0 to 5000, increasing
    signal hours: 0 to 720, decreasing
    score = (points - 1) / (hours + 2)^1.8
    """
  stdout = """
    points: proved increasing
      the change for a step of 1 is between 0.000007155 and 0.2872

    hours: NOT decreasing
      page A: points = 0, hours = 0
      page B: points = 0, hours = 10
      B has more hours, but scores higher: A = -0.287175, B = -0.011415
      f:3:25: this goes from 2 to 12
        score = (points - 1) / (hours + 2)^1.8
                                ^^^^^^^^^

    1 proved, 1 reversed, 0 undecided

    """
  with_formula(formula, () => {
    expect run_command("--decimals 6 f") == CommandResult { exit_code: 1, stdout }
  })
}

test "--decimals leaves a range whose digits can't be settled, at any effort" with scenarios {
  effort = each(1, Int.max_value())
  with_formula("signal x: whole 2 to 3, increasing score = ln(2) / ln(x^8)", () => {
    result = run_command("--decimals 2 --effort {effort} f")
    expect result.exit_code == 1 and result.stdout.contains("A = 0.1249..0.1251, B = 0.08\n")
  })
}

// The lines of the report that are about a jump.
fn jump_lines(score: Str, effort: Int = 1000) -> List<Text> {
  formula = """
    signal x: 0 to 10, increasing
    signal y: 0 to 10, any
    steps tier = (0, 0), (3, 2)
    steps twin = (0, 0), (3, 2)
    score = {score}
    """
  run_command("- --full --effort {effort}", input: formula).stdout
    .lines()
    .filter(line => line.contains("the jump at"))
    .map(line => copy line.trim())
}

test "a threshold with several jumps has one bound that covers them all" with scenarios {
  with_formula("", () => {
    expect jump_lines("if x < 5 then 0 else if x == 5 then 1 else 3")
      == ["the jump at `x < 5` is between 1 and 2"]
    expect jump_lines("tier(x) + 5 * tier(2 * x)")
      == ["the jump at `(3, 2)` in tier is between 2 and 10"]
    expect jump_lines("if x * (y - 1) > 2 then x + y else x")
      == ["the jump at `x * (y - 1) > 2` is between 0 and 10"]
    expect jump_lines("if x < 5 then -99999 else if x == 5 then 0 else y^4 - 4 * y^2 + 4", 3)
      == ["all that's known is that the jump at `x == 5` is unbounded where y <= 2"]
  })
}

test "a jump that depends on a threshold that's crossed with it has one bound" with scenarios {
  with_formula("", () => {
    expect jump_lines("if x >= y or x^3 >= 1 then x else 0")
      == ["the jump at `x^3 >= 1` is between 0 and 10", "the jump at `x >= y` is between 0 and 10"]
  })
}

test "a step is named with its table" with scenarios {
  with_formula("", () => {
    expect jump_lines("tier(x) + 5 * twin(2 * x)")
      == ["the jump at `(3, 2)` in tier is 2", "the jump at `(3, 2)` in twin is 10"]
  })
}

test "a doubt marks the copy of a threshold that has the divisor" with scenarios {
  (first, condition, score) = each(
    ("badge = if up > 0 then 0.1 else 0", "up > 0", "badge + share"),
    ("badge = if up > 0 then 0.1 else 0", "0 < up", "badge + share"),
    ("spare = if up > 0 then 1 else 0", "up > 0", "share"),
  )

  formula = """
    signal up: 0 to 100, increasing
    signal down: 0 to 100, any
    let {first}
    let share = if {condition} then up / (up + down) else 0
    score = {score}
    """
  expected = """
    up: UNDECIDED whether increasing
      f:4:16: couldn't measure the jump, since a divisor may near zero at this threshold
        let share = if {condition} then up / (up + down) else 0
                       ^^^^^^

    0 proved, 0 reversed, 1 undecided

    """
  with_formula(formula, () => {
    expect run_command("f") == CommandResult { exit_code: 3, stdout: expected }
  })
}

test "a proof doesn't quote a `let` that the score never uses" with scenarios {
  formula = """
    signal links: 0 to 100, increasing
    let spare = if links >= 10 then 7 else 0
    let bonus = if 10 <= links then 1 else 0
    score = links + bonus
    """
  expected = """
    links: proved increasing
      the slope is 1
      the jump at `10 <= links` is 1

    1 proved, 0 reversed, 0 undecided

    """
  with_formula(formula, () => {
    expect run_command("f") == CommandResult { stdout: expected }
  })
}

test "a `where` says which curve or `if` it means" with scenarios {
  declarations = """
    signal x: 0 to 10, increasing
    signal y: 0 to 10, any
    curve up = (0, 0), (10, 10)
    curve down = (0, 10), (10, 0)
    let low = if y < 5 then y else 0
    let high = if y < 5 then 0 else y

    """
  by_curves = "score = x * (if up(y) > 8 then 1 else -1) * (if down(y) < 2 then 2 else -3)"
  by_ifs = "score = x * (if low > 0 then 1 else -1) * (if high > 0 or y <= 0 then -2 else 3)"
  with_formula("", () => {
    expect run_command("-", input: declarations + by_curves).stdout.lines()[1]
      == "  the slope is 2 where down(y) < 2"
    expect run_command("-", input: declarations + by_ifs).stdout.lines()[3]
      == "  the slope is 2 where (if y < 5 then 0 else y) > 0 and (if y < 5 then y else 0) = 0"
  })
}

test "bad input exits with 2" with scenarios {
  with_formula("signal x: 0 to 1, increasing\n\tscore = 2 * y # \u{1b}[2J\n", () => {
    expect run_command("f") == CommandResult {
      exit_code: 2,
      stderr: "f:2:14: `y` isn't declared above this\n  score = 2 * y #  [2J\n              ^\n",
    }

    expect run_command("missing")
      == CommandResult { exit_code: 2, stderr: "rankproof: \"missing\": no such file or folder\n" }
    expect run_command("f --effort 0").exit_code == 2
    expect run_command("-", input: "score = 1")
      == CommandResult { stdout: "0 proved, 0 reversed, 0 undecided\n" }
  })
}

test "a comment ends at a carriage return" with scenarios {
  with_formula("signal x: 0 to 1, increasing\rscore = x  # reward\r  - 2 * x  # penalty\r", () => {
    expect run_command("f").stdout.starts_with("x: NOT increasing\n")
  })
}

test "line endings may be mixed, and a signal with one value is proved" with scenarios {
  input = "signal x: 0 to 4, increasing\r\nsignal site: 3 to 3, decreasing  # fixed\r"
    + "score = x / 2 + site\r\n"
  stdout = """
    x: proved increasing
      the slope is 0.5

    site: proved decreasing
      it has only one value

    2 proved, 0 reversed, 0 undecided

    """
  with_formula("", () => {
    expect run_command("-", input: input) == CommandResult { stdout }
  })
}

test "a byte-order mark isn't counted or quoted" with scenarios {
  with_formula("\u{feff}score = y", () => {
    expect run_command("f").stderr
      == "f:1:9: `y` isn't declared above this\n  score = y\n          ^\n"
  })
}

test "a report doesn't depend on how its file was saved" (seed: u32) with scenarios {
  var rng = random.new(seed), text = ""
  for word in samples.random_model(edit rng).source().words() {
    text.add(word + samples.pick(edit rng, [" ", " ", " ", "\n", "\n\n", "  # a note\n"]))
  }

  with_formula("", () => {
    expected = run_command("- --effort 3", input: text)
    expect expected.stderr == ""
    for (mark, ending) in [("", "\r\n"), ("", "\r"), ("\u{feff}", "\n")] {
      expect run_command("- --effort 3", input: mark + text.replace("\n", ending)) == expected
    }
  })
}

const cliff: [u8] = embed "../examples/cliff.rank"
const news: [u8] = embed "../examples/news.rank"
const search: [u8] = embed "../examples/search.rank"
const readme: [u8] = embed "../README.md"

test "the examples do what the README says" with scenarios {
  files = [("examples/cliff.rank", cliff.utf8_lossy()), ("news", news.utf8_lossy())]
  scenarios.run(
    main,
    autostart: false,
    files: files.map(((name, text)) => (name, text[..])),
    () => {
      result = run_command("examples/cliff.rank")
      shown = result.stdout.lines()
        .map(line => if line.is_empty() { "" } else { "    {line}" })
        .join("\n")
      expect result.exit_code == 1 and readme.contains(shown)
      expect run_command("news").stdout.ends_with("\n7 proved, 0 reversed, 0 undecided\n")
      expect run_command("-", input: search.utf8_lossy()).stdout
        .ends_with("\n5 proved, 0 reversed, 0 undecided\n")
    },
  )
}
