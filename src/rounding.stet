// Shortens bounds, and only ever widens them.
import big { Integer }
import ./fraction { Fraction, Length }
import ./interval { Interval }
import ./number { Number }
import ./region { power_of_ten_within }

// The nearest decimal with this many significant digits that's no more than the value.
pub fn down(value: Fraction, digits: Size) -> Fraction {
  claim result.number().is_at_most(value.number())

  if value.is_zero() { return value }
  scale = power_of_ten_within(value.max(value.negated()))
  parts = fraction.of_integers(Integer.from_int(10).pow(digits - 1), Integer.from_int(1))
  step = scale.over(parts)
  steps = value.over(step).floor()
  proof {
    number.quotient_is_positive(scale.number(), parts.number())
    number.divides(value.number(), step.number())
    number.scaling_keeps_order(steps.number(), value.number().over(step.number()), step.number())
  }

  steps.times(step)
}

pub fn up(value: Fraction, digits: Size) -> Fraction {
  claim value.number().is_at_most(result.number())

  opposite = down(value.negated(), digits)
  proof {
    number.negation(value.number())
    number.negation_spreads(value.number().negated(), opposite.number())
  }

  opposite.negated()
}

// How long the numbers get while a range is rounded.
pub fn length_for(range: Interval) -> Length { range.length().divided(range.length()) }

// Rounds each end to this many digits, unless it's short already.
pub fn outward(range: Interval, digits: Size, is_short: fn(Fraction) -> Bool) -> Interval {
  // A rounded bound is never tighter than the one that was found.
  claim every x: Number {
    if range.has(x) { result.has(x) }
  }

  // The high end is measured as it's rounded, with the opposite sign.
  Interval {
    low: range.low.map(low => if is_short(low) { low } else { down(low, digits) }),
    high: range.high.map(high => if is_short(high.negated()) { high } else { up(high, digits) }),
    skips_zero: range.skips_zero,
  }
}
