// Bad input, and the ways that a file may be saved.
import random
import server/scenarios { CommandResult, run_command }
import /src/main { with_formula }
import /src/samples

test "bad input exits with 2" with scenarios {
  with_formula("signal x: 0 to 1, increasing\n\tscore = 2 * y # \u{1b}[2J\n", () => {
    expect run_command("f") == CommandResult {
      exit_code: 2,
      stderr: "f:2:14: `y` isn't declared above this\n  score = 2 * y #  [2J\n              ^\n",
    }

    expect run_command("missing")
      == CommandResult { exit_code: 2, stderr: "rankproof: \"missing\": no such file or folder\n" }
    expect run_command("f --effort 0").exit_code == 2
    expect run_command("-", input: "score = 1")
      == CommandResult { stdout: "0 proved, 0 reversed, 0 undecided\n" }
  })
}

test "a comment ends at a carriage return" with scenarios {
  with_formula("signal x: 0 to 1, increasing\rscore = x  # reward\r  - 2 * x  # penalty\r", () => {
    expect run_command("f").stdout.starts_with("x: NOT increasing\n")
  })
}

test "line endings may be mixed, and a signal with one value is proved" with scenarios {
  input = "signal x: 0 to 4, increasing\r\nsignal site: 3 to 3, decreasing  # fixed\r"
    + "score = x / 2 + site\r\n"
  stdout = """
    x: proved increasing
      the slope is 0.5

    site: proved decreasing
      it has only one value

    2 proved, 0 reversed, 0 undecided

    """
  with_formula("", () => {
    expect run_command("-", input: input) == CommandResult { stdout }
  })
}

test "a byte-order mark isn't counted or quoted" with scenarios {
  with_formula("\u{feff}score = y", () => {
    expect run_command("f").stderr
      == "f:1:9: `y` isn't declared above this\n  score = y\n          ^\n"
  })
}

test "a report doesn't depend on how its file was saved" (seed: u32) with scenarios {
  var rng = random.new(seed), text = ""
  for word in samples.random_model(edit rng).source().words() {
    text.add(word + samples.pick(edit rng, [" ", " ", " ", "\n", "\n\n", "  # a note\n"]))
  }

  with_formula("", () => {
    expected = run_command("- --effort 3", input: text)
    expect expected.stderr == ""
    for (mark, ending) in [("", "\r\n"), ("", "\r"), ("\u{feff}", "\n")] {
      expect run_command("- --effort 3", input: mark + text.replace("\n", ending)) == expected
    }
  })
}
