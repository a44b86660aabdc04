import ./fraction { whole }

// Such as "0 inf".
pub fn ends(range: Interval) -> Text {
  "{range.low.map(low => "{low}") else "-inf"} {range.high.map(high => "{high}") else "inf"}"
}

fn from_to(low: Int, high: Int) -> Interval { between(whole(low), whole(high)) }

fn covers(range: Interval, x: Fraction) -> Bool {
  not x.is_below(range.low else x)
    and not (range.high else x).is_below(x)
    and not (range.skips_zero and x.is_zero())
}

// Every interval whose ends are infinite or from -2 to 2, with each whole number from -3 to 3 that
// it has.
fn samples() -> List<(Interval, Fraction)> {
  choices: List<Fraction?> = [none, whole(-2), whole(-1), zero, whole(1), whole(2)]
  var all = List<(Interval, Fraction)>()
  for low in choices {
    for high in choices {
      for skips_zero in [false, true] {
        range = Interval { low, high, skips_zero }
        for n in -3..=3 {
          if covers(range, whole(n)) { all.push((range, whole(n))) }
        }
      }
    }
  }

  all
}

test "a power and a hull cover every value" {
  all = samples()
  for (a, x) in all {
    for exponent in 1..=4 { expect covers(a.power(exponent), x.power(exponent)) }
    for (b, y) in all { expect covers(a.hull(b), x.plus(y).over(whole(2))) }
  }
}

test "the bounds are as tight as they can be" {
  expect ends(from_to(-2, 3).times(from_to(-5, 4))) == "-15 12"
  expect ends(from_to(2, 3).times(from_to(-5, -4))) == "-15 -8"
  expect ends(from_to(0, 0).times(everything)) == "0 0"
  expect ends(from_to(-3, 2).power(2)) == "0 9" and ends(from_to(-3, 2).power(3)) == "-27 8"
  expect ends(from_to(0, 4).inverse()) == "0.25 inf"
    and ends(from_to(-4, -2).inverse()) == "-0.5 -0.25"
  expect ends(from_to(0, 9).min(from_to(5, 5))) == "0 5"
    and ends(from_to(0, 9).max(from_to(5, 5))) == "5 9"
}

test "a strict sign survives arithmetic" {
  positive = Interval { low: zero, high: whole(1), skips_zero: true }
  expect not positive.plus(from_to(0, 1)).times(positive).may_be_zero()
  expect positive.minus(positive).may_be_zero()
  expect positive.intersection(from_to(-1, 0)).is_empty()
}
