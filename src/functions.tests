import ./printed { read_number }
import ./samples { ratio }

fn power(exponent: Str) -> Function { :power(read_number(exponent)) }

fn exact_text(function: Function, x: Str) -> Text {
  function.exact(read_number(x)).map(value => "{value}") else "none"
}

fn shown(range: Interval) -> Text {
  if range.is_empty() { return "nothing" }
  (low, high) = (range.low.map(end => "{end}") else "", range.high.map(end => "{end}") else "")
  "{low}..{high}{if range.skips_zero { " but 0" } else { "" }}"
}

fn from_to(low: Int?, high: Int?) -> Interval {
  Interval { low: low.map(end => whole(end)), high: high.map(end => whole(end)) }
}

fn holds(range: Interval, x: Fraction) -> Bool {
  not range.intersection(interval.exactly(x)).is_empty()
}

test "a value that's a fraction is exact, and no other is" {
  expect ["1", "2", "0", "-1"].map(x => exact_text(:ln, x)) == ["0", "none", "none", "none"]
  expect ["0", "1"].map(x => exact_text(:exp, x)) == ["1", "none"]
  expect ["1000", "1", "0.01", "1024", "20", "0.5", "10/3", "-10"].map(x => exact_text(:log10, x))
    == ["3", "0", "-2", "none", "none", "none", "none", "none"]
  expect ["0", "2.25", "4/9", "2", "4/3", "-4"].map(x => exact_text(power("0.5"), x))
    == ["0", "1.5", "2/3", "none", "none", "none"]
  expect ["32", "1/243", "33", "-32"].map(x => exact_text(power("1.8"), x))
    == ["512", "1/19683", "none", "none"]
  expect ["0", "1", "2"].map(x => exact_text(power("0.{"3".repeat(30)}"), x)) == ["0", "1", "none"]
}

test "every perfect power has its root, and its neighbors have none" (base: u32, size: u8) {
  (root, degree) = (whole(Int(base) + 2), Size(2 + size % 30))
  function: Function = :power(ratio(1, degree))
  expect function.exact(root.power(degree)) == root
  expect function.exact(root.power(degree).plus(whole(each(-1, 1)))) is none
}

test "a range has the nearest ends with so many digits" {
  expect shown(Function.ln.image(from_to(2, 10), 4)) == "0.6931..2.303"
  expect shown(Function.log10.image(interval.between(ratio(1, 2), whole(2)), 4))
    == "-0.3011..0.3011"
  expect shown(Function.exp.image(from_to(-1, 1), 4)) == "0.3678..2.719 but 0"
  expect shown(power("1.8").image(from_to(2, 722), 9)) == "3.48220225..139754.872 but 0"
  expect shown(power("-0.5").image(from_to(2, 4), 4)) == "0.5..0.7072 but 0"
}

test "a range only covers the inputs that have a value" {
  expect shown(Function.ln.image(from_to(-5, 1), 4)) == "..0"
  expect shown(Function.ln.image(from_to(-5, 0), 4)) == "nothing"
  expect shown(Function.exp.image(interval.everything, 4)) == "0.. but 0"
  expect shown(power("0.5").image(from_to(-5, 9), 4)) == "0..3"
  expect shown(power("0.5").image(from_to(-5, 0), 4)) == "0..0"
  expect shown(power("-0.5").image(from_to(0, none), 4)) == "0.. but 0"
}

test "a power's ends are on each side of it" (top: u16, bottom: u16, tenths: u8, size: u8) {
  (x, times) = (ratio(Int(top) + 1, Int(bottom) + 1), Size(tenths % 40 + 1))
  is_inverse = each(false, true)
  function: Function = :power(ratio(if is_inverse { -times } else { times }, 10))
  range = function.image(interval.exactly(x), Size(3 + size % 20))
  expect range.high is not none
  expect holds(range.power(10), (if is_inverse { x.inverse() } else { x }).power(times))
}

fn functions() -> List<Function> { [:ln, :log10, :exp, power("0.5"), power("1.8")] }

test "undoing a function finds its input again" (top: u16, size: u8) {
  (function, x) = (functions()[each(0..5)], ratio(Int(top) + 1, 997))
  values = function.image(interval.exactly(x), 40)
  expect holds(function.preimage(values, Size(3 + size % 20)), x)
  expect function.preimage(values, 12).high is some(high) and high.is_below(x.plus(ratio(1, 997)))
}

test "the slope between two points is among the slopes there" (start: u8, width: u8) {
  function = functions()[each(0..5)]
  (from, run) = (ratio(Int(start) + 1, 10), ratio(Int(width) + 1, 10))
  rise = function.image(interval.exactly(from.plus(run)), 30)
    .minus(function.image(interval.exactly(from), 30))
  slopes = function.slopes(interval.between(from, from.plus(run)), 12)
  expect rise.low is some(low) and holds(slopes, low.over(run))
}

test "a root's slope has no upper bound near zero" {
  expect shown(power("0.5").slopes(from_to(0, 25), 4)) == "0.1.. but 0"
  expect not power("0.5").slopes(from_to(0, 0), 4).is_empty()
}
