// Shortens bounds, and only ever widens them.
import ./fraction { Fraction, Length }
import ./interval { Interval }
import ./number { Number }
import ./region { power_of_ten_within }

fn down(value: Fraction, digits: Size, is_short: fn(Fraction) -> Bool) -> Fraction {
  claim result.number().is_at_most(value.number())

  if value.is_zero() or is_short(value) { return value }
  scale = power_of_ten_within(value.max(value.negated()))
  parts = 10.pow(digits - 1)
  step = scale.over(fraction.whole(parts))
  steps = value.over(step).floor()
  proof {
    number.quotient_is_positive(scale.number(), number.whole(parts))
    number.divides(value.number(), step.number())
    number.scaling_keeps_order(steps.number(), value.number().over(step.number()), step.number())
  }

  steps.times(step)
}

fn up(value: Fraction, digits: Size, is_short: fn(Fraction) -> Bool) -> Fraction {
  claim value.number().is_at_most(result.number())

  opposite = down(value.negated(), digits, is_short)
  proof {
    number.negation(value.number())
    number.negation_spreads(value.number().negated(), opposite.number())
  }

  opposite.negated()
}

// How long the numbers get while a range is rounded.
pub fn length_for(range: Interval) -> Length { range.length().divided(range.length()) }

// Rounds each end to this many digits, unless it's short already.
pub fn outward(range: Interval, digits: Size, is_short: fn(Fraction) -> Bool) -> Interval {
  // A rounded bound is never tighter than the one that was found.
  claim every x: Number {
    if range.has(x) { result.has(x) }
  }

  Interval {
    low: range.low.map(low => down(low, digits, is_short)),
    high: range.high.map(high => up(high, digits, is_short)),
    skips_zero: range.skips_zero,
  }
}
