import ./fraction { whole }
import ./parser
import ./work { Meter, Work }

// The suspect when x goes from 6 to 7.
fn suspect(expression: Str) -> Text {
  source = """
    signal x: 0 to 10, any
    curve dip = (0, 0), (5, 9), (8, 0), (10, 10)
    steps tier = (0, 1), (3, 4), (7, 2), (9, 8)
    score = {expression}
    """
  parsed = parser.parse(source)
  readings = [6, 7].map(x => estimates.read_page(parsed, [whole(x)], 50))
  found = find_suspect(parsed, readings[0], readings[1])?.mark() else return "too long"
  "{source[found.span.start..found.span.end]}: {found.values.from} to {found.values.to}"
}

test "the place where the signal is turned around is blamed" {
  expect suspect("3 + 2 * (10 - x)") == "10 - x: 4 to 3"
  expect suspect("1 + x * (0 - 2)") == "x * (0 - 2): -12 to -14"
  expect suspect("x + dip(x)") == "dip(x): 6 to 3"
  expect suspect("1 + abs(x - 9)") == "abs(x - 9): 3 to 2"
}

test "a turn that's meant is passed over for one that's contested" {
  expect suspect("1 - dip(x)") == "dip(x): 6 to 3"
  expect suspect("1 / (x * (10 - x))") == "10 - x: 4 to 3"
  expect suspect("1 + (5 - 42 / x)") == "5 - 42 / x: -2 to -1"
}

test "a signal that's never turned around is blamed where it's used" {
  expect suspect("1 + 2 * x") == "2 * x: 12 to 14"
  expect suspect("x") == "x: 6 to 7"
}

test "a threshold is blamed only if its jump did the harm" {
  expect suspect("if x < 7 then x else x - 3") == "x < 7: 6 to 4"
  expect suspect("if x > 1 and x < 7 then x else 0") == "x < 7: 6 to 0"
  expect suspect("2 * tier(x)") == "(7, 2): 4 to 2"
  expect suspect("if x < 7 then 10 - x else 3") == "10 - x: 4 to 3"
}

test "a value that isn't a fraction is followed, and shown as a range" {
  expect suspect("ln(2) * sqrt(10 - x) + exp(1)") == "10 - x: 4 to 3"
  expect suspect("1 + -ln(2) * x") == "-ln(2) * x: -4.159..-4.158 to -4.853..-4.852"
  expect suspect("ln(3) + 1 / ln(x)") == "1 / ln(x): 0.5581..0.5582 to 0.5138..0.5139"
  expect suspect("if ln(x) < ln(7) then sqrt(x) else 1") == "ln(x) < ln(7): 2.449..2.45 to 1"
}

test "there's no suspect if the numbers on the way are too long" with Work = Meter(1_000_000) {
  expect suspect("0 * ((x / 9)^100)^100 - x") == "too long"
}
