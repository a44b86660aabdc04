import ./formula { Value }

const declarations = """
  signal x: -10 to 10, increasing  # a comment
  curve ramp = (0, 0), (2, 1), (4, -1/3)
  steps tier = (0, 5), (1, 6), (3, 7)
  let twice = 2 * x

  """

// The scores when x is -1, 0, 1 and 3.
fn scores(expression: Str) -> Text {
  parsed = parse("{declarations}score = {expression}")
  [-1, 0, 1, 3]
    .map(x => parsed.score_of([fraction.whole(x)]).fraction().map(score => "{score}") else "?")
    .join(" ")
}

// The message, and the text that it points to.
fn complaint(source: Str) -> Text {
  _ = parse(source) catch e { return "{source[e.span.start..e.span.end]}: {e.message}" }
  "accepted"
}

test "a signal has a range and a direction" {
  parsed = parse("signal a: whole -1 to 5, decreasing signal b: 0.5 to 2/3, any score = a")
  expect parsed.signals.map(
    s => "{s.name} {s.low} {s.high} {s.is_whole} {s.direction?.name else "-"}"
  ) == ["a -1 5 true decreasing", "b 0.5 2/3 false -"]
}

test "arithmetic binds as it usually does" {
  expect scores("1 - x - twice * 2") == "6 1 -4 -14"
  expect scores("-x^2 + x^0") == "0 1 0 -8"
  expect scores("6 / x / (1 + 1)") == "-3 ? 3 1"
}

test "caps, curves and steps" {
  expect scores("min(x, 2, twice)") == "-2 0 1 2"
  expect scores("max(x, 0.5)") == "0.5 0.5 1 3"
  expect scores("abs(x)") == "1 0 1 3"
  expect scores("clamp(x, 0, 2)") == "0 0 1 2"
  expect scores("ramp(x)") == "0 0 0.5 1/3"
  expect scores("tier(x)") == "5 5 6 7"
}

test "each comparison, on both sides of its threshold and at it" {
  expect ["<", "<=", "==", "!=", ">=", ">"].map(symbol => scores("if x {symbol} 0 then 1 else 0"))
    == ["1 0 0 0", "1 1 0 0", "0 1 0 0", "1 0 1 1", "0 1 1 1", "0 0 1 1"]
}

test "conditions combine, and stop as soon as they're settled" {
  expect scores("if x < 0 or x > 0 and not x == 3 then 1 else 0") == "1 0 1 0"
  expect scores("if (x < 0 or x > 0) and (x + 1) < 4 then 1 else 0") == "1 0 1 0"
  expect scores("if 0 <= x < 3 then 1 else 0") == "0 1 1 0"
  expect scores("if x != 0 and 1 / x < 1 then 1 else if x == 0 then 2 else 3") == "1 2 3 1"
  expect scores("if x == 0 or 1 / x < 1 then 1 else 0") == "1 1 0 1"
}

test "an exponent may be any decimal, and one that's whole takes a negative base" {
  expect scores("x^2.0 + x^0.0") == "2 1 2 10"
  expect complaint("score = 2^0.001 + 2^99.5 + 2^100.0") == "accepted"
}

test "a file that declares a function's name keeps its own meaning for it" {
  name = each("ln", "log10", "exp", "sqrt")
  expect parse("score = {name}(3)").has_calls()
  for source in [
    "let {name} = 3 score = {name}",
    "signal {name}: 0 to 9, any score = {name}",
    "curve {name} = (0, 0), (2, 6) score = {name}(1)",
    "steps {name} = (0, 0), (1, 3) score = {name}(1)",
  ] {
    expect parse(source).score_of([fraction.whole(3)]) == :exact(fraction.whole(3))
  }

  expect complaint("let {name} = {name}(3) score = 1")
    == "{name}: `{name}` isn't declared above this"
}

test "each node knows the whole expression that it's a part of" {
  whole =
    each("abs(x)", "clamp(x, 0, 2)", "min(x, 1, 2)", "if 0 < x < 2 or not x > 5 then 1 else 0")

  source = "{declarations}score = 1 + {whole}"
  parsed = parse(source)
  written = parsed.nodes[parsed.score].expression.operands()[1]
  for id, node in parsed.nodes {
    is_part = source[node.span.start..node.span.end] == whole
    expect parsed.whole(id) == if is_part { written } else { id }
  }
}

test "a use of a table keeps its rows in order" {
  source = "{declarations}score = tier(x)"
  parsed = parse(source)
  rows = parsed.table_at(parsed.score) else panic("it's a table")
  expect rows.thresholds.map(each => copy source[each.span.start..each.span.end])
    == ["(1, 6)", "(3, 7)"]
  values = parsed.values([fraction.zero])
  expect rows.outputs.map(id => values[id]) == [5, 6, 7].map(y => Value.exact(fraction.whole(y)))
}

test "a mistake is explained and located" {
  expect complaint("")
    == ": expected `signal`, `curve`, `steps`, `let` or `score`, but found the end of the file"
  expect complaint("score = y") == "y: `y` isn't declared above this"
  expect complaint("let a = a score = a") == "a: `a` isn't declared above this"
  expect complaint("let a = 1 let a = 2") == "a: `a` is already declared"
  expect complaint("let min = 1") == "min: `min` is a reserved word"
  expect complaint("score = 1 2") == "2: expected the file to end after the score, but found `2`"
  expect complaint("score = 1 < 2") == "1 < 2: expected a number, but this is a condition"
  expect complaint("score = if 1 then 2 else 3")
    == "1: expected a condition such as `x > 0`, but this is a number"
  expect complaint("score = 2^101") == "101: expected an exponent from 0 to 100, but found `101`"
  expect complaint("score = 2^100.5")
    == "100.5: expected an exponent from 0 to 100, but found `100.5`"
  expect complaint("score = 2^-0.5") == "-: expected an exponent from 0 to 100, but found `-`"
  expect complaint("score = ln 2") == "2: expected `(`, but found `2`"
  expect complaint("score = min(1)") == "min(1): `min` takes two values or more"
  expect complaint("signal a: 2 to 1, any") == "2 to 1: this range is empty"
  expect complaint("signal a: 0 to 1/0, any") == "1/0: this divides by zero"
  expect complaint("signal a: whole 0 to 0.5, any")
    == "0 to 0.5: a whole signal's range needs whole ends"
  expect complaint("signal a: 0 to 1, up")
    == "up: expected `increasing`, `decreasing` or `any`, but found `up`"
  expect complaint("curve c = (1, 0), (1, 2)")
    == "(1, 2): each point needs a larger input than the one before it"
  expect complaint("score = {"(".repeat(600)}") == "(: this is nested too deeply"
}

test "a formula may be just as deep as NOTES.md says" {
  expect complaint("score = {"(".repeat(300)}1{")".repeat(300)}") == "accepted"
  expect complaint("score = 1{" + 1".repeat(10_000)}") == "accepted"
}

test "every way to nest or to chain is refused only past its limit" {
  (open, close, limit) = each(
    ("(", ")", 300),
    ("ramp(", ")", 300),
    ("exp(", ")", 300),
    ("min(1, ", ")", 300),
    ("if x > 0 then ", " else 1", 300),
    ("if x > 0 then 1 else ", "", 300),
    ("", " * x", 10_000),
    ("1 - ", "", 10_000),
  )

  depth = each(limit, limit + 1)
  source = "{declarations}score = {open.repeat(depth)}x{close.repeat(depth)}"
  expect (complaint(source) == "accepted") == (depth == limit)
}
