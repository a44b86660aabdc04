import ./fraction { whole }
import ./printed { read_number }
import ./samples { ratio }
import ./work { Meter }

fn ends(bound: fn(Way) -> Fraction?) -> (Fraction, Fraction) {
  (some(low), some(high)) = (bound(:down), bound(:up)) else panic("it has both bounds")
  (low, high)
}

fn tenth_power(digits: Size) -> Fraction { ratio(1, 10).power(digits) }

// The digits are from Python's decimal module.
test "known values are bounded to 60 places" {
  (low, high, known) = each(
    (
      ln(whole(2), 62, :down),
      ln(whole(2), 62, :up),
      "0.693147180559945309417232121458176568075500134360255254120680",
    ),
    (
      ln(ratio(1, 1000), 62, :down),
      ln(ratio(1, 1000), 62, :up),
      "-6.907755278982137052053974364053092622803304465886318928099984",
    ),
    (
      exp(one, 62, :down),
      exp(one, 62, :up),
      "2.718281828459045235360287471352662497757247093699959574966967",
    ),
    (
      exp(whole(-100), 62, :down),
      exp(whole(-100), 62, :up),
      "0.000000000000000000000000000000000000000000037200759760208359",
    ),
  )

  start = read_number(known)
  expect low is some(value) and start.is_below(value)
  expect high is some(value) and value.is_below(start.plus(tenth_power(60)))
}

// Bounds e^x by exact fractions, for x from 0 to 20, with far less room than the tests ask for.
fn plain_exp(x: Fraction) -> (Fraction, Fraction) {
  var sum = one, term = one
  for n in 1..=150 {
    term = term.times(x).over(whole(n))
    sum = sum.plus(term)
  }

  (sum, sum.plus(term))
}

test "an exponential's bounds are on each side of it, and close" (top: u16, size: u8) {
  (x, digits) = (ratio(top, 3301), Size(1 + size % 40))
  (least, most) = plain_exp(x)
  (low, high) = ends(way => exp(x, digits, way))
  expect not least.is_below(low) and not high.is_below(most)
  expect high.minus(low).is_below(low.times(tenth_power(digits)))

  (under, over) = ends(way => exp(x.negated(), digits, way))
  expect not most.inverse().is_below(under) and not over.is_below(least.inverse())
}

test "a logarithm's bounds are on each side of it, and close" (top: u32, bottom: u32, size: u8) {
  (x, digits) = (ratio(Int(top) + 1, Int(bottom) + 1), Size(1 + size % 40))
  (low, high) = ends(way => ln(x, digits, way))
  expect exp(low, 80, :up) is some(under) and (under.is_below(x) or x == one)
  expect exp(high, 80, :down) is some(over) and (x.is_below(over) or x == one)
  expect x == one or high.minus(low).is_below(high.max(low.negated()).times(tenth_power(digits)))
}

test "a logarithm near 1 keeps its digits, and an exponential near 0 keeps its side of 1" {
  tiny = tenth_power(200)
  (low, high) = ends(way => ln(one.plus(tiny), 5, way))
  expect tiny.times(ratio(99_999, 100_000)).is_below(low)
  expect high.is_below(tiny.times(ratio(100_001, 100_000)))
  expect not ends(way => exp(tiny, 5, way)).0.is_below(one)
  expect not one.is_below(ends(way => exp(tiny.negated(), 5, way)).1)
}

test "a vast or a tiny exponential gets a short bound, until more digits are asked for" {
  expect exp(whole(1000), 2, :down) == whole(10).power(20) and exp(whole(1000), 2, :up) is none
  expect ends(way => exp(whole(-1000), 2, way)) == (zero, tenth_power(20))
  (low, high) = ends(way => exp(whole(-1000), 40, way))
  expect tenth_power(435).times(ratio(5075, 1000)).is_below(low)
  expect high.is_below(tenth_power(435).times(ratio(5076, 1000)))
}

test "a series stops when the work runs out" with Work = Meter(100_000) {
  expect ln(whole(3), 5000, each(Way.all)) is none and exp(one, 5000, :down) is none
  expect Work.left() > -1_000_000
}
