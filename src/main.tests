// These tests run the real main on a simulated machine. Here are a report's form, its options and
// the README's examples, and command/ has a file for each other subject.
import server/scenarios { CommandResult, run_command }

// Runs a scene in which the file f has this text.
pub fn with_formula(text: Str, scene: fn()) {
  scenarios.run(main, autostart: false, files: [("f", text)], scene)
}

const sound = """
  signal fresh: 0 to 1, increasing
  signal spam: 0 to 1, decreasing
  signal length: 0 to 5000, any
  curve fit = (0, 0.5), (800, 1), (5000, 0.75)
  steps trust = (0, 1), (0.9, 0.25)
  let boost = if fresh < 0.5 then fresh else 2 * fresh  # news
  score = min(boost, 3) * fit(length) * trust(spam) / (1 + abs(spam)^1)
  """

test "a proof lists its slopes and jumps" with scenarios {
  expected = """
    fresh: proved increasing
      the slope is between 0.0625 and 2
      the jump at `fresh < 0.5` is between 0.03125 and 0.5

    spam: proved decreasing
      the slope is between -2 and 0
      the jump at `(0.9, 0.25)` in trust is between -15/19 and 0

    2 proved, 0 reversed, 0 undecided

    """
  with_formula(sound, () => {
    expect run_command("f") == CommandResult { stdout: expected }
  })
}

test "a counterexample has two pages, their exact scores and the threshold" with scenarios {
  formula = """
    signal fresh: 0 to 1, increasing
    signal links: 0 to 10, increasing
    score = links / 3 + if fresh < 0.5 then fresh else fresh - 0.25
    """
  expected = """
    fresh: NOT increasing
      page A: fresh = 0.4, links = 5
      page B: fresh = 0.5, links = 5
      B has more fresh, but scores lower: A = 31/15, B = 23/12
      f:3:24: crossing this threshold takes its branch from 0.4 to 0.25
        score = links / 3 + if fresh < 0.5 then fresh else fresh - 0.25
                               ^^^^^^^^^^^

    links: proved increasing
      the slope is 1/3

    1 proved, 1 reversed, 0 undecided

    """
  with_formula(formula, () => {
    expect run_command("f") == CommandResult { exit_code: 1, stdout: expected }
  })
}

test "a long proof is cut short unless --full is given" with scenarios {
  points = List.filled_by(12, i => "({i}, {i})").join(", ")
  with_formula("signal x: 0 to 20, increasing steps tier = {points} score = tier(x)", () => {
    expect run_command("f").stdout.contains("\n  and 4 more, which --full lists\n")
    expect run_command("f --full").stdout.count("the jump at") == 11
  })
}

test "--brief prints the first line of each answer, and the summary" with scenarios {
  formula = """
    signal x: 0 to 9, increasing
    signal y: 0 to 9, increasing
    score = x - y + 0 * (1 / x)
    """
  expected = """
    score: DIVIDES BY ZERO
    x: UNDECIDED whether increasing
    y: NOT increasing
    0 proved, 1 reversed, 1 undecided

    """
  command = each("--brief f", "f --brief --full", "--full --brief f")
  with_formula(formula, () => {
    expect run_command(command) == CommandResult { exit_code: 1, stdout: expected }
    expect run_command("- --brief", input: sound).stdout
      == "fresh: proved increasing\nspam: proved decreasing\n2 proved, 0 reversed, 0 undecided\n"
  })
}

const cliff: [u8] = embed "../examples/cliff.rank"
const news: [u8] = embed "../examples/news.rank"
const search: [u8] = embed "../examples/search.rank"
const readme: [u8] = embed "../README.md"

// As the README shows a file or a report.
fn as_code(text: Str) -> Text {
  text.lines().map(line => if line.is_empty() { "" } else { "    {line}" }).join("\n")
}

test "the examples do what the README says" with scenarios {
  files = [("examples/cliff.rank", cliff.utf8_lossy()), ("news", news.utf8_lossy())]
  scenarios.run(
    main,
    autostart: false,
    files: files.map(((name, text)) => (name, text[..])),
    () => {
      result = run_command("examples/cliff.rank")
      expect readme.contains(as_code(cliff.utf8_lossy()))
      expect result.exit_code == 1 and readme.contains(as_code(result.stdout))
      expect run_command("news").stdout.ends_with("\n7 proved, 0 reversed, 0 undecided\n")
      expect run_command("-", input: search.utf8_lossy()).stdout
        .ends_with("\n5 proved, 0 reversed, 0 undecided\n")
    },
  )
}
