import ./lowering
import ./parser

// The ranges of x and of the whole number n in each part.
fn parts(expression: Str) -> List<Text> {
  parsed = parser.parse("signal x: 0 to 10, any signal n: whole 0 to 4, any score = {expression}")
  lowered = lowering.lower(parsed)
  all = Region.declared(lowered.terms)
  var everywhere = Bounds.within(lowered.terms, all) else panic("it has pages")
  found = split(lowered.terms, lowered.values[parsed.score], all, edit everywhere) else []
  found.map(part => part.ranges.map(range => "{range.low}-{range.high}").join(" "))
}

test "the variable that's used twice is halved" {
  expect parts("x * x * x - x + n") == ["0-5 0-4", "5-10 0-4"]
  expect parts("x + n * n * n - n") == ["0-10 0-2", "0-10 3-4"]
}

test "a factor whose sign is known is left alone" {
  expect parts("(if x < 3 then x else 2 * x) * (n * n * n - n)") == ["0-10 0-2", "0-10 3-4"]
}

test "a threshold is split exactly where it is" {
  expect parts("if x < 3 then x else -1") == ["0-3 0-4", "3-10 0-4"]
  expect parts("x - min(x, 7)") == ["0-7 0-4", "7-10 0-4"]
  expect parts("if n == 1 then 1 else -1") == ["0-10 0-0", "0-10 1-1", "0-10 2-4"]
}

test "a constant can't be split" { expect parts("-1").is_empty() }
