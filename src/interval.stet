// What's known of a number: its bounds, and whether it can be zero.
import ./fraction { Fraction, Length, one, zero }
import ./number { Number }

// An end that's none is infinite. `skips_zero` keeps the strictness of a test such as `x > 0`,
// which closed ends would lose.
pub data Interval { low: Fraction?, high: Fraction?, skips_zero: Bool = false }

pub spec fn Interval.has(self, x: Number) -> Bool {
  is_lower_bound(@low, x) and is_upper_bound(@high, x) and not (@skips_zero and x == number.zero())
}

// It has every number that's between two that it has.
pub spec fn Interval.has_no_gap(self) -> Bool {
  not @skips_zero
    or (@low is some(low) and number.zero().is_at_most(low.number()))
    or (@high is some(high) and high.number().is_at_most(number.zero()))
}

spec fn is_lower_bound(end: Fraction?, x: Number) -> Bool {
  end is not some(low) or low.number().is_at_most(x)
}

spec fn is_upper_bound(end: Fraction?, x: Number) -> Bool {
  end is not some(high) or x.is_at_most(high.number())
}

pub const everything = Interval { low: none, high: none }

pub fn exactly(value: Fraction) -> Interval {
  claim result.has(value.number())

  Interval { low: value, high: value }
}

pub fn between(low: Fraction, high: Fraction) -> Interval {
  claim every x: Number { result.has(x) == x.is_between(low.number(), high.number()) }

  Interval { low, high }
}

pub fn Interval.only_value(self) -> Fraction? {
  claim every x: Number {
    if @has(x) and result is some(value) { x == value.number() }
  }

  if @low == @high { @low } else { none }
}

pub fn Interval.may_be_negative(self) -> Bool {
  claim every x: Number {
    if @has(x) and x.is_below(number.zero()) { result }
  }

  @low is not some(low) or low.sign() < 0
}

pub fn Interval.may_be_positive(self) -> Bool {
  claim every x: Number {
    if @has(x) and number.zero().is_below(x) { result }
  }

  @high is not some(high) or high.sign() > 0
}

pub fn Interval.may_be_zero(self) -> Bool {
  claim every x: Number {
    if @has(x) and x == number.zero() { result }
  }

  not (@skips_zero
    or (@low is some(low) and low.sign() > 0)
    or (@high is some(high) and high.sign() < 0))
}

pub fn Interval.has_both_signs(self) -> Bool { @may_be_negative() and @may_be_positive() }

pub fn Interval.is_empty(self) -> Bool {
  claim every x: Number {
    if @has(x) { not result }
  }

  if @low is some(low) and @high is some(high) and high.is_below(low) { return true }
  not (@may_be_negative() or @may_be_zero() or @may_be_positive())
}

pub fn Interval.length(self) -> Length { (@low else zero).length().max((@high else zero).length()) }

// Has short ends, but keeps the sign, and which side of 1 it's on.
pub fn Interval.coarse(self) -> Interval {
  claim every x: Number {
    if @has(x) { result.has(x) }
  }

  opposite = short_end_below(negated_end(@high))
  prove every x: Number {
    if @has(x) {
      is_lower_bound(opposite, x.negated()) and x.negated().negated() == x
    }
  } by {
    number.negation(x)
  }

  Interval {
    low: short_end_below(@low),
    high: negated_end(opposite),
    skips_zero: not @may_be_zero(),
  }
}

fn short_end_below(end: Fraction?) -> Fraction? {
  claim every x: Number {
    if is_lower_bound(end, x) { is_lower_bound(result, x) }
  }

  (value, large) = (try end, fraction.whole(1_000_000_000))
  for short in [large, one, zero, one.negated(), large.negated()] {
    if not value.is_below(short) { return short }
  }

  none
}

// It's coarse if it would take too long to add or multiply two like it.
pub fn Interval.affordable(take self) -> Interval {
  claim every x: Number {
    if @has(x) { result.has(x) }
  }

  if @length().repeated(2).is_affordable() { self } else { @coarse() }
}

// In these two, none stands for the infinity that loses.
fn least_known(a: Fraction?, b: Fraction?) -> Fraction? {
  if a is some(x) and b is some(y) { x.min(y) } else { a else b }
}

fn greatest_known(a: Fraction?, b: Fraction?) -> Fraction? {
  if a is some(x) and b is some(y) { x.max(y) } else { a else b }
}

// In these two, none stands for the infinity that wins.
fn least_end(a: Fraction?, b: Fraction?) -> Fraction? { (try a).min(try b) }

fn greatest_end(a: Fraction?, b: Fraction?) -> Fraction? { (try a).max(try b) }

pub fn Interval.intersection(self, other: Interval) -> Interval {
  claim every x: Number {
    if @has(x) and other.has(x) { result.has(x) }
  }

  Interval {
    low: greatest_known(@low, other.low),
    high: least_known(@high, other.high),
    skips_zero: @skips_zero or other.skips_zero,
  }
}

// Covers both, and the gap between them apart from zero.
pub fn Interval.union(self, other: Interval) -> Interval {
  claim every x: Number {
    if @has(x) or other.has(x) { result.has(x) }
  }

  Interval {
    low: least_end(@low, other.low),
    high: greatest_end(@high, other.high),
    skips_zero: not @may_be_zero() and not other.may_be_zero(),
  }
}

// Covers both, and all of the gap between them.
pub fn Interval.hull(self, other: Interval) -> Interval {
  claim every x: Number {
    if @has(x) or other.has(x) { result.has(x) }
  }

  claim result.has_no_gap()

  both = @union(other)
  Interval { ..both, skips_zero: both.skips_zero and not both.has_both_signs() }
}

pub fn Interval.min(self, other: Interval) -> Interval {
  claim every x: Number {
    every y: Number {
      if @has(x) and other.has(y) { result.has(x.min(y)) }
    }
  }

  Interval { ..@union(other), high: least_known(@high, other.high) }
}

pub fn Interval.max(self, other: Interval) -> Interval {
  claim every x: Number {
    every y: Number {
      if @has(x) and other.has(y) { result.has(x.max(y)) }
    }
  }

  Interval { ..@union(other), low: greatest_known(@low, other.low) }
}

pub fn Interval.negated(self) -> Interval {
  claim every x: Number { result.has(x.negated()) == @has(x) } by { number.negation(x) }

  Interval { low: negated_end(@high), high: negated_end(@low), skips_zero: @skips_zero }
}

fn negated_end(end: Fraction?) -> Fraction? {
  claim every x: Number {
    is_lower_bound(result, x.negated()) == is_upper_bound(end, x)
      and is_upper_bound(result, x.negated()) == is_lower_bound(end, x)
  } by {
    if end is some(value) {
      number.negation_spreads(x, value.number())
      number.negation_spreads(value.number(), x)
    }
  }

  (try end).negated()
}

pub fn Interval.plus(self, other: Interval) -> Interval {
  claim every x: Number {
    every y: Number {
      if @has(x) and other.has(y) { result.has(x.plus(y)) }
    }
  } by {
    number.sums_keep_order(number.zero(), x, number.zero(), y)
  }

  may_cancel = (@may_be_negative() and other.may_be_positive())
    or (@may_be_positive() and other.may_be_negative())
    or (@may_be_zero() and other.may_be_zero())
  Interval {
    low: sum_of_ends(@low, other.low),
    high: sum_of_ends(@high, other.high),
    skips_zero: not may_cancel,
  }
}

fn sum_of_ends(a: Fraction?, b: Fraction?) -> Fraction? {
  claim every x: Number {
    every y: Number {
      if is_lower_bound(a, x) and is_lower_bound(b, y) { is_lower_bound(result, x.plus(y)) }
    }
  }

  claim every x: Number {
    every y: Number {
      if is_upper_bound(a, x) and is_upper_bound(b, y) { is_upper_bound(result, x.plus(y)) }
    }
  }

  (left, right) = (try a, try b)
  sum = left.plus(right)
  prove every x: Number {
    every y: Number {
      if is_upper_bound(a, x) and is_upper_bound(b, y) { x.plus(y).is_at_most(sum.number()) }
    }
  } by {
    number.sums_keep_order(x, left.number(), y, right.number())
  }

  sum
}

pub fn Interval.minus(self, other: Interval) -> Interval {
  claim every x: Number {
    every y: Number {
      if @has(x) and other.has(y) { result.has(x.minus(y)) }
    }
  }

  @plus(other.negated())
}

// The size of the part that's zero or more.
data Magnitude { least: Fraction, most: Fraction? }

spec fn Magnitude.has(self, x: Number) -> Bool {
  number.zero().is_at_most(@least.number())
    and number.zero().is_at_most(x)
    and @least.number().is_at_most(x)
    and is_upper_bound(@most, x)
}

fn Interval.upper_part(self) -> Magnitude {
  claim every x: Number {
    if @has(x) and number.zero().is_at_most(x) { result.has(x) }
  }

  Magnitude { least: (@low else zero).max(zero), most: @high }
}

// An upper bound on a product, if the other factor is at most `limit`.
fn Magnitude.greatest_product(self, limit: Fraction?) -> Fraction? {
  claim every x: Number {
    every y: Number {
      if @has(x) and is_upper_bound(limit, y) { is_upper_bound(result, x.times(y)) }
    }
  }

  if @most is some(most) and most.is_zero() { return zero }
  factor = try limit
  end = if factor.sign() > 0 { try @most } else { @least }
  product = end.times(factor)
  prove every x: Number {
    every y: Number {
      if @has(x) and is_upper_bound(limit, y) { x.times(y).is_at_most(product.number()) }
    }
  } by {
    number.product_is_bounded(x, y, end.number(), factor.number())
  }

  product
}

fn Magnitude.times(self, other: Interval) -> Interval {
  claim every x: Number {
    every y: Number {
      if @has(x) and other.has(y) { result.has(x.times(y)) }
    }
  } by {
    number.negation_spreads(y, x)
    number.negation(x.times(y))
  }

  opposite = @greatest_product(negated_end(other.low))
  prove every x: Number {
    every y: Number {
      if @has(x) and other.has(y) { is_upper_bound(opposite, x.times(y.negated())) }
    }
  }

  Interval { low: negated_end(opposite), high: @greatest_product(other.high) }
}

pub fn Interval.times(self, other: Interval) -> Interval {
  claim every x: Number {
    every y: Number {
      if @has(x) and other.has(y) { result.has(x.times(y)) }
    }
  } by {
    number.negation(x)
    number.negation_spreads(x, y)
    number.negation(x.times(y))
  }

  product = @by_sign(part => part.times(other), part => part.times(other).negated())
  Interval { ..product, skips_zero: not @may_be_zero() and not other.may_be_zero() }
}

// Joins the results for the part from zero up, and for the size of the part from zero down.
inline fn Interval.by_sign(
  self,
  upper: fn(Magnitude) -> Interval,
  lower: fn(Magnitude) -> Interval,
) -> Interval {
  if not @may_be_negative() { return upper(@upper_part()) }
  below = lower(@negated().upper_part())
  if @may_be_positive() { below.union(upper(@upper_part())) } else { below }
}

fn Magnitude.inverse(self) -> Interval {
  claim every x: Number {
    if @has(x) and x != number.zero() { result.has(x.inverse()) }
  } by {
    number.inverse_sign(x)
    if @most is some(most) { number.inverses_swap_order(x, most.number()) }
  }

  Interval {
    low: if @most is some(most) and not most.is_zero() { most.inverse() } else { zero },
    high: if @least.is_zero() { none } else { @least.inverse() },
  }
}

// Zero has no inverse, and is left out. It's for the caller to show that nothing divides by it.
pub fn Interval.inverse(self) -> Interval {
  claim every x: Number {
    if @has(x) and x != number.zero() { result.has(x.inverse()) }
  } by {
    number.negation(x)
    number.inverse_sign(x)
    number.negation(x.inverse())
  }

  Interval {
    ..@by_sign(part => part.inverse(), part => part.inverse().negated()),
    skips_zero: true,
  }.affordable()
}

fn Magnitude.power(self, exponent: Size) -> Interval {
  claim every x: Number {
    if @has(x) { result.has(x.power(exponent)) }
  } by {
    number.powers_keep_order(@least.number(), x, exponent)
    if @most is some(most) { number.powers_keep_order(x, most.number(), exponent) }
  }

  Interval { low: @least.power(exponent), high: @most.map(most => most.power(exponent)) }
}

pub fn Interval.power(self, exponent: Size) -> Interval {
  require exponent > 0
  claim every x: Number {
    if @has(x) { result.has(x.power(exponent)) }
  } by {
    number.negation(x)
    number.power_signs(x, exponent)
    number.negation(x.power(exponent))
  }

  powers = @by_sign(
    part => part.power(exponent),
    part => if exponent % 2 == 0 { part.power(exponent) } else { part.power(exponent).negated() },
  )

  Interval { ..powers, skips_zero: not @may_be_zero() }
}

// The same, but coarse if its exact ends would take too long to work out.
pub fn Interval.affordable_power(self, exponent: Size) -> Interval {
  require exponent > 0
  claim every x: Number {
    if @has(x) { result.has(x.power(exponent)) }
  }

  length =
    (@low else zero).length_of_power(exponent).max((@high else zero).length_of_power(exponent))
  if length.is_affordable() { @power(exponent) } else { @coarse().power(exponent) }
}
