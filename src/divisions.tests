import ./parser

fn hazard(rest: Str) -> Text {
  source = "signal x: 0 to 10, any signal n: whole 0 to 10, any {rest}"
  parsed = parser.parse(source)
  found = find_hazard(parsed, lowering.lower(parsed), 200) else return "safe"
  division = source[found.site().span.start..found.site().span.end]
  match found {
    :no_value(_, page) => "{division} at {page.map(value => "{value}").join(", ")}"
    :undecided(_, _) => "{division} undecided"
    :too_long(_) => "{division} too long"
  }
}

test "a zero divisor is found, with its page" {
  expect hazard("score = 1 + x / n") == "x / n at 5, 0"
  expect hazard("score = 1 / (3 * x - 1)") == "1 / (3 * x - 1) at 1/3, 5"
  expect hazard("score = if x < 9 then 0 else 1 / (x - n)") == "1 / (x - n) at 10, 10"
}

test "a division counts even if its result makes no difference" {
  expect hazard("score = 0 * (1 / x)") == "1 / x at 0, 5"
  expect hazard("score = min(-5, 1 / x - 1 / x)") == "1 / x at 0, 5"
  expect hazard("score = if 1 / x > 0 then 1 else 1") == "1 / x at 0, 5"
  expect hazard("score = (1 / x)^0") == "1 / x at 0, 5"
  expect hazard("{each("curve", "steps")} flat = (0, 1) score = flat(1 / x)") == "1 / x at 0, 5"
}

test "two divisions can't hide each other" {
  expect hazard(
    "let a = 1 / x let b = 2 / x score = (if b > 0 then a else 0) + (if a > 0 then b else 0)"
  ) == "2 / x at 0, 5"
}

test "a guarded or unused division is safe" {
  expect hazard("score = 1 / (x + 1) + 1 / (2 * n - 1)") == "safe"
  expect hazard("let rate = x / n score = if n > 0 then rate else 0") == "safe"
  expect hazard("score = if x != 0 and n / x > 1 then 1 else 0") == "safe"
  expect hazard("score = if x < n then 1 / (2 * n - 2 * x) else 0") == "safe"
  expect hazard("let unused = 1 / x score = x") == "safe"
}

test "an irrational zero is left undecided" {
  expect hazard("score = 1 / (x^2 - 2)") == "1 / (x^2 - 2) undecided"
}

test "a logarithm or a root is safe if its input is, or if it's guarded or unused" {
  expect hazard("score = ln(1 + x) + log10(0.5 + n) + sqrt(x * n) + (10 - x)^1.5") == "safe"
  expect hazard("score = 1 / exp(-x^9) + 1 / (ln(1 + n) - 1)") == "safe"
  expect hazard("score = if x > 0 then ln(x) / sqrt(x) else 0") == "safe"
  expect hazard("score = if x >= n and sqrt(x - n) > 1 then ln(x - n) else 0") == "safe"
  expect hazard("score = if n > 0 and ln(n) > 1 then sqrt(ln(n) - 1) else 0") == "safe"
  expect hazard("let unused = ln(x) score = x") == "safe"
}

test "a call that only lacks a value at an irrational point is left undecided" {
  expect hazard("score = ln((x^2 - 2)^2)") == "ln((x^2 - 2)^2) undecided"
  expect hazard("score = 1 / (exp(x) - 2)") == "1 / (exp(x) - 2) undecided"
}

test "a logarithm or a root that doesn't exist is found, with its page" {
  expect hazard("score = 1 + log10(n)") == "log10(n) at 5, 0"
  expect hazard("score = 0 * ln(3 * x)") == "ln(3 * x) at 0, 5"
  expect hazard("score = (n - 1)^0.8") == "(n - 1)^0.8 at 5, 0"
  expect hazard("score = if n > 0 then sqrt(ln(n) - 0.1) else 0") == "sqrt(ln(n) - 0.1) at 5, 1"
  expect hazard("score = if exp(x) > 9 then 0 else sqrt(-1)").starts_with("sqrt(-1) at ")
}

test "the innermost place that has no value is the one that's named" {
  expect hazard("score = 1 / ln(n)") == "ln(n) at 5, 0"
  expect hazard("score = 1 / ln(n + 1)") == "1 / ln(n + 1) at 5, 0"
  expect hazard("score = ln(1 + 1 / n)") == "1 / n at 5, 0"
  expect hazard("score = 1 / (sqrt(x) - 1.5)") == "1 / (sqrt(x) - 1.5) at 2.25, 5"
}
