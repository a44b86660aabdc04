import ./parser
import ./printed { read_number }

// Rounds the counterexample in which x goes from one value to another.
fn figures(score: Str, from: Str, to: Str, places: Size, y: Str = "0") -> Figures {
  parsed = parser.parse("signal x: 0 to 9, increasing signal y: 0 to 2/3, any score = {score}")
  page: Page = [read_number(from), read_number(y)]
  found = work.within(100_000_000, () => counterexample.between(parsed, 0, page, read_number(to)))
    else panic("they're ranked the wrong way")
  traced = work.within(100_000_000, () => cliffs.trace_in_place(parsed, found))
  var pool = work.Pool(budget.Budget.of(parsed, effort: 1).rounding, jobs: 1)
  pool.run(() => rounded(parsed, traced, places))
}

fn Figures.pages(self) -> Text { "{@lower[0]}, {@lower[1]} and {@higher[0]}, {@higher[1]}" }

test "each value on the pages is rounded" {
  expect figures("y - x", "17/30", "2/3", 3, y: "1/7").pages() == "0.567, 0.143 and 0.667, 0.143"
  expect figures("-ln(x)", "4/3", "5/3", 0, y: "1/7").pages() == "1, 0 and 2, 0"
}

test "pages get more places if they'd be the same, or no longer ranked the wrong way" {
  expect figures("-x", "0.71", "0.84", 0).pages() == "0.7, 0 and 0.8, 0"
  expect figures("if x < 1/7 then 1 else 0", "1/70", "1/7", 1).pages() == "0.014, 0 and 0.143, 0"
  expect figures("-x * y", "1", "2", 1, y: "1/300").pages() == "1, 0.003 and 2, 0.003"
  expect figures("-ln(x)", "1/300", "1", 1).pages() == "0.003, 0 and 1, 0"
}

test "pages stay exact if rounding always crosses a threshold, or leaves a range" {
  expect figures("if x < 1/3 then 1 else 0", "7/30", "1/3", 2).pages() == "7/30, 0 and 1/3, 0"
  expect figures("y - x", "1", "2", 2, y: "2/3").pages() == "1, 2/3 and 2, 2/3"
}

fn Figures.values(self) -> Text {
  blamed = @culprit.mark.values
  "{@scores.from} to {@scores.to}, by {blamed.from} to {blamed.to}"
}

test "scores get as few more places as show which is higher" {
  drop = "if x < 2 then 0.12349 else 0.1231"
  expect figures(drop, "1", "2", each(0..=4)).values() == "0.1235 to 0.1231, by 0.1235 to 0.1231"
  expect figures("if x < 2 then 0.151 else 0.149", "1", "2", each(0..=1)).values()
    == "0.2 to 0.1, by 0.2 to 0.1"
  expect figures("if x < 2 then 0.151 else 0.149", "1", "2", 2).values()
    == "0.151 to 0.149, by 0.151 to 0.149"
  expect "{figures("1/3 - x * 0.1^40", "1", "2", 20).scores.to}" == "0.{"3".repeat(39)}1"
}

test "blamed values get as few more places as part them, whatever the scores get" {
  expect figures("(10/3 - x) / 900", "1", "2", 1).values() == "0.003 to 0.001, by 2.3 to 1.3"
  expect figures("900 * (0 - x / 700)", "1", "2", 1).values() == "-1.3 to -2.6, by -0.001 to -0.003"
  expect figures("(0 - x / 70) / 900", "1", "2", 0).values()
    == "-0.00002 to -0.00003, by -0.01 to -0.03"
}

test "scores stay exact if it's too much work to find the places that part them" {
  scores = figures("1/3 - x * (0.1^100)^60", "0", "1", 2).scores
  expect "{scores.from}" == "1/3" and scores.to.is_below(scores.from)
}

test "a range is rounded from its true value, however near that is to a half" {
  expect figures("1 + 1 / ln(x)", "2", "3", 6).values()
    == "2.442695 to 1.910239, by 1.442695 to 0.910239"
  (sign, nearest) = each(("+", "0.13"), ("-", "0.12"))
  expect "{figures("ln(2) / ln(256) {sign} 0.1^100 - x", "0", "1", 2).scores.from}" == nearest
}

test "a large value gets all of its digits, and a tiny one is zero" {
  expect "{figures("-exp(50 * x)", "1", "2", 3).scores.to}"
    == "-26881171418161354484126255515800135873611118.774"
  expect "{figures("exp(-100000 * x)", "0", "1", 20).scores.to}" == "0"
}

test "a range that's exactly on a half stays, and the other value is still rounded" {
  expect figures("ln(2) / ln(x^8)", "2", "3", 2).values()
    == "0.1249..0.1251 to 0.08, by 0.1249..0.1251 to 0.08"
  expect figures("ln(2) / ln(x^8)", "2", "3", 3).values() == "0.125 to 0.079, by 0.125 to 0.079"
}

test "scores that aren't fractions get as few more places as part them" {
  scores = figures("if x == 1 then ln(2) else 0.69314718055994531", "0", "1", 2).scores
  expect "{scores.from} {scores.to}" == "0.69314718055994531 0.693147180559945309"
}

test "a range stays if more digits don't narrow it" {
  score = "sqrt(x) + min(((((7/9)^100)^100)^100)^100, 1) - 5 * x"
  expect figures(score, "0", "1", 2).values() == "0..1 to -4..-3, by 0..1 to -4..-3"
}
