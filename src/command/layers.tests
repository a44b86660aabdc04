// Reports on a formula that has to be taken in layers.
import server/scenarios { CommandResult, run_command }
import /src/main { with_formula }

const layered = """
  signal match: 0 to 1, increasing
  signal up: whole 0 to 10000, increasing
  signal down: whole 0 to 10000, decreasing
  signal age: 0 to 3650, decreasing
  signal views: whole 0 to 100, any
  let text = match^2 * (3 - 2 * match)
  let votes = (up + 2) / (up + down + 5)
  let quality = 2 * text * votes / (text + votes + 0.01)
  let fresh = 1 / (1 + age / 7)^2
  let novelty = 1 / views
  score = fresh + quality - fresh * quality
  """

test "a formula that's written in layers is proved" with scenarios {
  set_time_limit(480s)
  command = each("f", "f --effort {Int.max_value()}")
  with_formula(layered, () => {
    result = run_command(command)
    expect result.exit_code == 0
    expect result.stdout.ends_with("\n4 proved, 0 reversed, 0 undecided\n")
  })
}

test "a division by zero is all that blocks a layered formula's proofs" with scenarios {
  set_time_limit(480s)
  place = "    let novelty = 1 / views\n                  ^^^^^^^^^\n\n"
  var expected = """
    score: DIVIDES BY ZERO
      page: match = 0.5, up = 5000, down = 5000, age = 2000, views = 0
      f:10:15: this divisor is zero
    {place}
    """
  for (name, way) in [("match", "in"), ("up", "in"), ("down", "de"), ("age", "de")] {
    expected.add("{name}: UNDECIDED whether {way}creasing\n")
    expected.add("  f:10:15: there's no proof while this may divide by zero\n{place}")
  }

  expected.add("0 proved, 0 reversed, 4 undecided\n")
  with_formula("{layered} + novelty", () => {
    expect run_command("f") == CommandResult { exit_code: 1, stdout: expected }
  })
}
