import ./parser
import ./printed { read_number }

// Rounds the counterexample in which x goes from one value to another.
fn figures(score: Str, from: Str, to: Str, places: Size, y: Str = "0") -> Figures {
  parsed = parser.parse("signal x: 0 to 9, increasing signal y: 0 to 2/3, any score = {score}")
  found = counterexample.between(parsed, 0, [read_number(from), read_number(y)], read_number(to))
    else panic("they're ranked the wrong way")
  var pool = pool_for(parsed, 1)
  pool.run(() => rounded(parsed, found, places))
}

fn Figures.pages(self) -> Text { "{@lower[0]}, {@lower[1]} and {@higher[0]}, {@higher[1]}" }

test "each value on the pages is rounded" {
  expect figures("y - x", "17/30", "2/3", 3, y: "1/7").pages() == "0.567, 0.143 and 0.667, 0.143"
  expect figures("-ln(x)", "4/3", "5/3", 0, y: "1/7").pages() == "1, 0 and 2, 0"
}

test "pages get more places if they'd be the same, or no longer ranked the wrong way" {
  expect figures("-x", "0.71", "0.84", 0).pages() == "0.7, 0 and 0.8, 0"
  expect figures("if x < 1/7 then 1 else 0", "1/70", "1/7", 1).pages() == "0.014, 0 and 0.143, 0"
  expect figures("-x * y", "1", "2", 1, y: "1/300").pages() == "1, 0.003 and 2, 0.003"
  expect figures("-ln(x)", "1/300", "1", 1).pages() == "0.003, 0 and 1, 0"
}

test "they stay exact if rounding always crosses a threshold, or leaves a range" {
  expect figures("if x < 1/3 then 1 else 0", "7/30", "1/3", 2).pages() == "7/30, 0 and 1/3, 0"
  expect figures("y - x", "1", "2", 2, y: "2/3").pages() == "1, 2/3 and 2, 2/3"
}
