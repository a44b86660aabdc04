// Draws formulas in the way that rankers write them. Each signal is squeezed into 0 to 1, and those
// values are then blended and reshaped, layer upon layer.
import random
import ./analysis
import ./budget { Budget }
import ./lowering
import ./parser
import ./samples { pick }

// In these, A and B are inputs. Each rises with A, and stays between 0 and 1.
const squeezes: List<(Text, Text)> = [
  ("0 to 1, increasing", "A^2 * (3 - 2 * A)"),
  ("0 to 1, increasing", "A^2 / (A^2 + (1 - A)^2)"),
  ("0 to 1, increasing", "if A < 0.8 then 0.5 * A else 3 * A - 2"),
  ("0 to 3650, decreasing", "1 / (1 + A / 7)^2"),
  ("0 to 500, increasing", "fit(A)"),
  ("whole 0 to 10000, increasing", "(A + 2) / (A + other + 5)"),
  ("whole 0 to 10000, increasing", "A^2 / (A^2 + 50)"),
  ("whole 0 to 100, increasing", "min(A / 30, 1)"),
  ("whole 0 to 100, decreasing", "1 - tier(A)"),
]

const blends: List<Text> = [
  "2 * A * B / (A + B + 0.01)",
  "A + B - A * B",
  "1 - (1 - A) * (1 - B)",
  "A * (0.5 + 0.5 * B)",
  "0.7 * A + 0.3 * B",
  "(A + B) / (1 + A * B)",
  "min(A, B)",
  "A^2 * (3 - 2 * A) * B",
  "A * B * (2 - A * B)",
]

const real_squeezes: List<(Text, Text)> = [
  ("0 to 1, increasing", "sqrt(A)"),
  ("0 to 3650, decreasing", "exp(-A / 30)"),
  ("0 to 50, decreasing", "exp(-(A / 10)^2)"),
  ("-10 to 10, increasing", "1 / (1 + exp(-A))"),
  ("0 to 720, decreasing", "1 / (1 + A)^1.8"),
  ("0 to 365, decreasing", "1 - ln(1 + A) / ln(366)"),
  ("whole 0 to 10000, increasing", "ln(1 + A) / ln(10001)"),
  ("whole 0 to 10000, increasing", "A^0.8 / (A^0.8 + 50)"),
]

const real_blends: List<Text> = ["sqrt(A * B)", "A^0.3 * B^0.7", "ln(1 + A + B) / ln(3)"]

type Draft { signals: Text = "", lets: Text = "", count: Int = 0 }

fn Draft.add(edit self, template: Str, a: Str, b: Str = "") -> Text {
  @count += 1
  @lets.add("let v{@count} = {template.replace("A", a).replace("B", b)}\n")
  "v{@count}"
}

// If there's a twist, the first signal goes through it before its other layers.
fn random_layers(edit rng: random.Rng, twist: Str? = none, has_calls: Bool = false) -> Text {
  var draft = Draft {}, unused = List<Text>()
  for i in 0..3 + rng.below(4) {
    (range, template) = pick(edit rng, if has_calls { real_squeezes } else { squeezes })
    draft.signals.add("signal s{i}: {range}\nsignal t{i}: whole 0 to 10000, any\n")
    value = draft.add(template.replace("other", "t{i}"), "s{i}")
    unused.push(if i == 0 and twist is some(turn) { draft.add(turn, value) } else { value })
  }

  while unused.size > 1 {
    rng.shuffle(edit unused)
    (a, b) = (unused.remove(0), unused.remove(0))
    unused.push(
      draft.add(pick(edit rng, if has_calls { blends + real_blends } else { blends }), a, b)
    )
  }

  tables = "curve fit = (0, 0), (10, 0.5), (100, 1)\nsteps tier = (0, 0), (10, 0.5), (50, 0.9)\n"
  "{draft.signals}{tables}{draft.lets}score = {unused[0]}"
}

// The plain way gets little work, since it would spend it all in vain.
fn verdicts(source: Str, layer_steps: Int) -> List<Text> {
  budget = Budget { plain: 5_000_000, layered: layer_steps }
  found = analysis.analyze(parser.parse(source), 1000, budget)
  found.outcomes.map(each => copy each.verdict.name)
}

test "every signal is proved if every layer rises" (seed: u32) {
  set_time_limit(480s)
  var rng = random.new(seed)
  source = random_layers(edit rng)
  if verdicts(source, 1_000_000_000).any(name => name != "proved") {
    panic("expected proofs of\n{source}")
  }
}

test "every signal is proved in rising layers that have logarithms, roots and decay" {
  set_time_limit(480s)
  var rng = random.new(0)
  for _ in 0..25 {
    source = random_layers(edit rng, has_calls: true)
    expect verdicts(source, 1_000_000_000).all(name => name == "proved")
  }
}

test "a signal isn't proved if one of its layers falls, however many come after" (seed: u32) {
  set_time_limit(480s)
  var rng = random.new(seed)
  source = random_layers(edit rng, twist: "3.9 * A * (1 - A)")
  if verdicts(source, 50_000_000)[0] == "proved" { panic("expected no proof for s0 in\n{source}") }
}

// The expressions in each choice of layers.
fn chosen(rest: Str) -> List<List<Text>> {
  source = "signal x: 0 to 1, any signal y: 0 to 1, any signal z: 0 to 1, any {rest}"
  parsed = parser.parse(source)
  choices(parsed, lowering.lower(parsed)).map(ids => {
    ids.keys().map(id => copy source[parsed.nodes[id].span.start..parsed.nodes[id].span.end])
  })
}

test "a part is a layer if nothing else uses its inputs, whether or not it has a name" {
  expect chosen("score = x * (2 - x) + y / (y + z)") == [["x * (2 - x)", "y / (y + z)"]]
  expect chosen("score = x * (2 - x) + x").is_empty()
}

test "a part that shares an input is only a layer in some choices" {
  expect chosen("let a = x + y - x * y let b = x * z score = a * b / (a + b + 1)")
    == [["x + y - x * y"], ["x + y - x * y", "x * z"]]
}
