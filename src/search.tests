import ./lowering
import ./parser

// Asks whether the expression is never negative.
fn ask(expression: Str, effort: Int = 200) -> Text {
  parsed = parser.parse("signal x: 0 to 10, any signal y: 0 to 10, any score = {expression}")
  lowered = lowering.lower(parsed)
  question = Question { goal: lowered.values[parsed.score], region: Region.declared(lowered.terms) }
  match search(lowered.terms, question, effort, page_of) {
    :holds(pieces) => "holds in {pieces.size}"
    :refuted(page) => "negative at {page.map(value => "{value}").join(", ")}"
    :undecided(_) => "undecided"
    :too_long => "too long"
  }
}

fn page_of(lead: Lead, _digits: Size) -> Page? {
  if lead is :at(page) { page } else { none }
}

test "plain bounds need no splitting" { expect ask("x * y + 1") == "holds in 1" }

test "splitting tightens loose bounds" {
  expect ask("x^2 - 4 * x + 5").starts_with("holds")
  expect ask("if x > y then x - y else 1") == "holds in 2"
}

test "a negative page is found, even in a corner or a narrow dip" {
  expect ask("x - 6") == "negative at 5, 5"
  expect ask("99.999 - x * y") == "negative at 10, 10"
  expect ask("(x - 3.1416)^2 - 0.0000000001") == "negative at 3.1416, 5"
}

test "running out of effort isn't an answer" {
  expect ask("x^4 - 4 * x^2 + 4.001", effort: 2) == "undecided"
}
