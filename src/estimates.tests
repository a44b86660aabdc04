import ./fraction { whole }
import ./parser
import ./wording

// The score when x is 100.
fn score(expression: Str, most_digits: Size = 50) -> Text {
  parsed = parser.parse("signal x: 0 to 100, any curve c = (0, 0), (10, 5) score = {expression}")
  match read_page(parsed, [whole(100)], most_digits).values[parsed.score] {
    :exact(value) => "{value}"
    :within(range) => wording.describe_range(range)
    :undefined => "no value"
    :unknown => "unknown"
  }
}

test "a score is exact if its calls are, and otherwise has a range" {
  expect score("log10(x) + sqrt(x) / 3 + exp(x - 100) + ln(x / 100) + (x / 25)^1.5") == "43/3"
  expect score("ln(x)") == "between 4.605 and 4.606"
  expect score("c(ln(x)) + min(exp(x), 1)") == "between 3.302 and 3.303"
  expect score("max(ln(x), 5) + c(exp(x))") == "10"
  expect score("exp(exp(x))").starts_with("at least 1000")
}

test "equal inputs give equal results" {
  expect score("ln(1 + x) - ln(101)") == "0" and score("3 * ln(1 + x) / ln(101)") == "3"
  expect score("if sqrt(ln(x)) >= ln(100)^0.5 then 1 else 0") == "1"
  expect score("1 / (exp(x) - exp(100))") == "no value"
}

test "a call with no value only matters where it's reached" {
  call = each("ln(x - 100)", "log10(-x)", "sqrt(4 - ln(x))", "(99 - x)^1.5")
  expect score("0 * {call}") == "no value" and score("if {call} > 0 then 1 else 1") == "no value"
  expect score("if ln(x) > 4 then 7 else {call}") == "7"
}

test "a close call takes more digits, and a subtle tie is never settled" {
  gap = "ln(x) - 4.60517018598809136803598290936872841520220298"
  expect score("sqrt({gap})") == "no value" and score("sqrt({gap})", 20) == "unknown"
  expect score("if ln(x) >= 2 * ln(10) then 1 else 0") == "unknown"
  expect score("1 / (ln(x) - 2 * ln(10))") == "unknown"
}
