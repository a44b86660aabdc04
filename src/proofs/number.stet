// The laws of arithmetic. The first are proved by spelling their numbers as ratios of integers.
part of number

// This is Euclid's algorithm.
spec fn lowest(r: Ratio) -> Ratio {
  opaque

  require r.is_number()
  decreases r.bottom
  claim result.is_number() and result.equals(r)

  units = r.top.floor_div(r.bottom)
  rest = r.top - units * r.bottom
  if rest == 0 { return Ratio { top: units, bottom: 1 } }
  tail = lowest(Ratio { top: r.bottom, bottom: rest })
  Ratio { top: units * tail.top + tail.bottom, bottom: tail.top }
}

proof fn lowest_is_unique(a: Ratio, b: Ratio) {
  require a.is_number(), b.is_number(), a.equals(b)
  decreases a.bottom
  claim lowest(a) == lowest(b)

  units = a.top.floor_div(a.bottom)
  (a_rest, b_rest) = (a.top - units * a.bottom, b.top - units * b.bottom)
  prove a_rest * b.bottom == b_rest * a.bottom
  prove 0 <= b_rest < b.bottom
  prove b.top.floor_div(b.bottom) == units
  if a_rest != 0 {
    lowest_is_unique(
      Ratio { top: a.bottom, bottom: a_rest },
      Ratio { top: b.bottom, bottom: b_rest },
    )
  }
}

// The lemmas below carry this through arithmetic.
pub spec fn Number.is_spelled(self, r: Ratio) -> Bool {
  opaque

  claim if result { r.is_number() }

  r.is_number() and @ratio.equals(r)
}

pub proof fn spell(a: Number) { claim a.is_spelled(a.ratio) }

pub proof fn spell_ratio(r: Ratio) {
  require r.is_number()
  claim of(r).is_spelled(r)

  unfold of(r)
}

pub proof fn spell_whole(n: Int) {
  claim whole(n).is_spelled(Ratio { top: n, bottom: 1 })

  spell_ratio(Ratio { top: n, bottom: 1 })
}

pub proof fn respell(a: Number, r: Ratio, s: Ratio) {
  require a.is_spelled(r), s.is_number(), r.equals(s)
  claim a.is_spelled(s)
}

pub proof fn compare(a: Number, r: Ratio, b: Number, s: Ratio) {
  require a.is_spelled(r), b.is_spelled(s)
  claim (a == b) == r.equals(s), a.is_at_most(b) == r.is_at_most(s)

  if r.equals(s) { lowest_is_unique(a.ratio, b.ratio) }
}

pub proof fn spell_sum(a: Number, r: Ratio, b: Number, s: Ratio) {
  require a.is_spelled(r), b.is_spelled(s)
  claim a.plus(b).is_spelled(r.plus(s))

  spell_ratio(a.ratio.plus(b.ratio))
  respell(a.plus(b), a.ratio.plus(b.ratio), r.plus(s))
}

pub proof fn spell_product(a: Number, r: Ratio, b: Number, s: Ratio) {
  require a.is_spelled(r), b.is_spelled(s)
  claim a.times(b).is_spelled(r.times(s))

  spell_ratio(a.ratio.times(b.ratio))
  respell(a.times(b), a.ratio.times(b.ratio), r.times(s))
}

pub proof fn spell_negation(a: Number, r: Ratio) {
  require a.is_spelled(r)
  claim a.negated().is_spelled(r.negated())

  respell(a.negated(), a.ratio.negated(), r.negated())
}

pub proof fn spell_inverse(a: Number, r: Ratio) {
  require a.is_spelled(r), r.top != 0
  claim a.inverse().is_spelled(r.inverse())

  respell(a.inverse(), a.ratio.inverse(), r.inverse())
}

pub proof fn signs(a: Number, r: Ratio) {
  require a.is_spelled(r)
  claim (a == zero()) == (r.top == 0)
  claim zero().is_at_most(a) == (r.top >= 0), a.is_at_most(zero()) == (r.top <= 0)

  spell_whole(0)
  compare(a, r, zero(), Ratio { top: 0, bottom: 1 })
  compare(zero(), Ratio { top: 0, bottom: 1 }, a, r)
}

// Spells two numbers, their sum and their product.
proof fn spell_pair(a: Number, b: Number) {
  claim a.is_spelled(a.ratio), b.is_spelled(b.ratio)
  claim a.plus(b).is_spelled(a.ratio.plus(b.ratio)), a.times(b).is_spelled(a.ratio.times(b.ratio))

  spell_sum(a, a.ratio, b, b.ratio)
  spell_product(a, a.ratio, b, b.ratio)
}

pub proof fn wholes(m: Int, n: Int) {
  claim (whole(m) == whole(n)) == (m == n), whole(m).is_at_most(whole(n)) == (m <= n)
  claim whole(m).plus(whole(n)) == whole(m + n)

  (r, s) = (Ratio { top: m, bottom: 1 }, Ratio { top: n, bottom: 1 })
  spell_sum(whole(m), r, whole(n), s)
  compare(whole(m), r, whole(n), s)
}

pub proof fn negation(a: Number) {
  claim a.negated().negated() == a, a.minus(a) == zero()
  claim a.times(one().negated()) == a.negated()
  claim (a.negated() == zero()) == (a == zero())
  claim zero().is_at_most(a.negated()) == a.is_at_most(zero())

  (r, unit) = (a.ratio, Ratio { top: 1, bottom: 1 })
  spell_negation(a.negated(), r.negated())
  spell_sum(a, r, a.negated(), r.negated())
  signs(a, r)
  signs(a.minus(a), r.plus(r.negated()))
  compare(a.negated().negated(), r, a, r)
  compare(a.times(one().negated()), r.times(unit.negated()), a.negated(), r.negated())
}

pub proof fn inversion(a: Number) {
  claim if a == zero() { a.inverse() == a } else { a.times(a.inverse()) == one() }

  r = a.ratio
  spell(a)
  spell_whole(1)
  signs(a, r)
  if a != zero() {
    spell_inverse(a, r)
    spell_product(a, r, a.inverse(), r.inverse())
    compare(a.times(a.inverse()), r.times(r.inverse()), one(), Ratio { top: 1, bottom: 1 })
  }
}

pub proof fn sums_regroup(a: Number, b: Number, c: Number) {
  claim a.plus(b).plus(c) == a.plus(b.plus(c))

  (r, s, t) = (a.ratio, b.ratio, c.ratio)
  spell_pair(a, b)
  spell_sum(a.plus(b), r.plus(s), c, t)
  compare(a.plus(b).plus(c), r.plus(s).plus(t), a.plus(b.plus(c)), r.plus(s.plus(t)))
}

pub proof fn products_regroup(a: Number, b: Number, c: Number) {
  claim a.times(b).times(c) == a.times(b.times(c))

  (r, s, t) = (a.ratio, b.ratio, c.ratio)
  spell_pair(a, b)
  spell_product(a.times(b), r.times(s), c, t)
  compare(a.times(b).times(c), r.times(s).times(t), a.times(b.times(c)), r.times(s.times(t)))
}

pub proof fn distributes(a: Number, b: Number, c: Number) {
  claim a.times(b.plus(c)) == a.times(b).plus(a.times(c))

  (r, s, t) = (a.ratio, b.ratio, c.ratio)
  spell_pair(a, b)
  spell_product(a, r, b.plus(c), s.plus(t))
  spell_sum(a.times(b), r.times(s), a.times(c), r.times(t))
  compare(
    a.times(b.plus(c)),
    r.times(s.plus(t)),
    a.times(b).plus(a.times(c)),
    r.times(s).plus(r.times(t)),
  )
}

pub proof fn in_order(a: Number, b: Number, c: Number) {
  claim if a.is_at_most(b) and b.is_at_most(c) { a.is_at_most(c) }

  ratio.order_is_transitive(a.ratio, b.ratio, c.ratio)
}

pub proof fn adding_keeps_order(a: Number, b: Number, c: Number) {
  claim a.plus(c).is_at_most(b.plus(c)) == a.is_at_most(b)

  spell_pair(a, c)
  compare(a.plus(c), a.ratio.plus(c.ratio), b.plus(c), b.ratio.plus(c.ratio))
}

pub proof fn scaling_keeps_order(a: Number, b: Number, c: Number) {
  claim if zero().is_below(c) { a.times(c).is_at_most(b.times(c)) == a.is_at_most(b) }
  claim if c.is_below(zero()) { a.times(c).is_at_most(b.times(c)) == b.is_at_most(a) }

  spell_pair(a, c)
  spell_pair(b, c)
  signs(c, c.ratio)
  compare(a, a.ratio, b, b.ratio)
  compare(b, b.ratio, a, a.ratio)
  compare(a.times(c), a.ratio.times(c.ratio), b.times(c), b.ratio.times(c.ratio))
  scaled_ratios(a.ratio, b.ratio, c.ratio)
}

proof fn scaled_ratios(a: Ratio, b: Ratio, c: Ratio) {
  require c.is_number()
  claim if c.top > 0 { a.times(c).is_at_most(b.times(c)) == a.is_at_most(b) }
  claim if c.top < 0 { a.times(c).is_at_most(b.times(c)) == b.is_at_most(a) }

  (gap, size) = (b.top * a.bottom - a.top * b.bottom, c.top * c.bottom)
  prove a.times(c).is_at_most(b.times(c)) == (gap * size >= 0)
}

// The prover applies these three by itself.
proof fn sum_basics(a: Number, b: Number) {
  about a.plus(b)
  claim a.plus(b) == b.plus(a), b != zero() or a.plus(b) == a

  spell_pair(a, b)
  spell_pair(b, a)
  signs(b, b.ratio)
  compare(a.plus(b), a.ratio.plus(b.ratio), b.plus(a), b.ratio.plus(a.ratio))
  compare(a.plus(b), a.ratio.plus(b.ratio), a, a.ratio)
}

proof fn product_basics(a: Number, b: Number) {
  about a.times(b)
  claim a.times(b) == b.times(a), b != one() or a.times(b) == a
  claim (a.times(b) == zero()) == (a == zero() or b == zero())

  product = a.ratio.times(b.ratio)
  spell_pair(a, b)
  spell_pair(b, a)
  spell_whole(1)
  signs(a, a.ratio)
  signs(b, b.ratio)
  signs(a.times(b), product)
  compare(b, b.ratio, one(), Ratio { top: 1, bottom: 1 })
  compare(a.times(b), product, b.times(a), b.ratio.times(a.ratio))
  compare(a.times(b), product, a, a.ratio)
}

proof fn order_basics(a: Number, b: Number) {
  about a.is_at_most(b)
  claim a.is_at_most(b) or b.is_at_most(a), (a.is_at_most(b) and b.is_at_most(a)) == (a == b)

  spell_pair(a, b)
  compare(a, a.ratio, b, b.ratio)
}

// Subtracting undoes adding.
pub proof fn cancels(a: Number, b: Number) {
  claim a.plus(b).minus(b) == a, a.minus(b).plus(b) == a
  claim (a.minus(b) == zero()) == (a == b)
  claim zero().is_at_most(a.minus(b)) == b.is_at_most(a)

  sums_regroup(a, b, b.negated())
  negation(b)
  adding_keeps_order(b, a, b.negated())
}

// Dividing undoes multiplying.
pub proof fn divides(a: Number, b: Number) {
  claim if b != zero() { a.times(b).over(b) == a and a.over(b).times(b) == a }

  products_regroup(a, b, b.inverse())
  inversion(b)
}

pub proof fn order_chains(a: Number, b: Number, c: Number) {
  about a.is_at_most(b), b.is_at_most(c)
  claim if a.is_at_most(b) and b.is_at_most(c) { a.is_at_most(c) }

  in_order(a, b, c)
}

pub proof fn negation_spreads(a: Number, b: Number) {
  claim a.negated().times(b) == a.times(b).negated()
  claim a.plus(b).negated() == a.negated().plus(b.negated())
  claim a.negated().is_at_most(b.negated()) == b.is_at_most(a)

  less_one = one().negated()
  negation(a)
  negation(b)
  negation(a.times(b))
  negation(a.plus(b))
  products_regroup(b, a, less_one)
  distributes(less_one, a, b)
  scaling_keeps_order(a, b, less_one)
}

pub proof fn sums_keep_order(a: Number, b: Number, c: Number, d: Number) {
  claim if a.is_at_most(b) and c.is_at_most(d) { a.plus(c).is_at_most(b.plus(d)) }
  claim if a.is_below(b) and c.is_at_most(d) { a.plus(c).is_below(b.plus(d)) }

  adding_keeps_order(a, b, c)
  adding_keeps_order(c, d, b)
}

// Both x * y and the bound are compared with x * limit.
pub proof fn product_is_bounded(x: Number, y: Number, end: Number, limit: Number) {
  require zero().is_at_most(x), y.is_at_most(limit)
  require if zero().is_below(limit) { x.is_at_most(end) } else { end.is_at_most(x) }
  claim x.times(y).is_at_most(end.times(limit))

  scaling_keeps_order(y, limit, x)
  scaling_keeps_order(x, end, limit)
}

pub proof fn inverse_sign(a: Number) {
  claim (a.inverse() == zero()) == (a == zero())
  claim zero().is_at_most(a.inverse()) == zero().is_at_most(a)
  claim a.negated().inverse() == a.inverse().negated()

  inversion(a)
  scaling_keeps_order(zero(), a.inverse(), a)
  negation_spreads(a, a.inverse().negated())
  negation_spreads(a.inverse(), a)
  negation(one())
  divides(a.inverse().negated(), a.negated())
}

pub proof fn inverses_swap_order(a: Number, b: Number) {
  require zero().is_below(a), a.is_at_most(b)
  claim b.inverse().is_at_most(a.inverse())

  inversion(a)
  inverse_sign(b)
  scaling_keeps_order(a, b, b.inverse())
  scaling_keeps_order(b.inverse(), a.inverse(), a)
}

pub proof fn powers_keep_order(a: Number, b: Number, exponent: Int) {
  require zero().is_at_most(a), a.is_at_most(b)
  claim zero().is_at_most(a.power(exponent)), a.power(exponent).is_at_most(b.power(exponent))

  wholes(0, 1)
  if exponent > 0 {
    (p, q) = (a.power(exponent - 1), b.power(exponent - 1))
    powers_keep_order(a, b, exponent - 1)
    scaling_keeps_order(zero(), p, a)
    scaling_keeps_order(p, q, b)
    scaling_keeps_order(a, b, p)
  }
}

pub proof fn power_signs(a: Number, exponent: Int) {
  require exponent >= 0

  spec power = a.power(exponent)
  claim a == zero() or power != zero()
  claim a.negated().power(exponent) == if exponent % 2 == 0 { power } else { power.negated() }

  if exponent > 0 {
    less = a.power(exponent - 1)
    power_signs(a, exponent - 1)
    negation_spreads(a, less)
    negation_spreads(a, less.negated())
    negation_spreads(less, a)
    negation(power)
  }
}

pub proof fn floor_is_greatest(a: Number, n: Int) {
  claim whole(n).is_at_most(a) == (n <= a.floor())

  compare(whole(n), Ratio { top: n, bottom: 1 }, a, a.ratio)
  unfold a.floor()
}

pub proof fn floor_is(a: Number, r: Ratio, n: Int) {
  require a.is_spelled(r), n * r.bottom <= r.top < (n + 1) * r.bottom
  claim a.floor() == n

  spell_whole(n)
  compare(whole(n + 1), Ratio { top: n + 1, bottom: 1 }, a, r)
  floor_is_greatest(a, n)
}

pub proof fn is_whole(n: Int) {
  claim whole(n).is_whole(), whole(n).floor() == n, whole(n).negated() == whole(-n)

  floor_is(whole(n), Ratio { top: n, bottom: 1 }, n)
}

// No whole number is strictly between `a`'s floor and the next one.
pub proof fn whole_gap(x: Number, a: Number) {
  require x.is_whole()

  spec floor = whole(a.floor())
  claim if x.is_at_most(a) { x.is_at_most(floor) } else { floor.plus(one()).is_at_most(x) }

  floor_is_greatest(a, x.floor())
  wholes(a.floor(), 1)
  wholes(a.floor() + 1, x.floor())
}

pub proof fn whole_gap_below(x: Number, a: Number) {
  require x.is_whole()

  spec floor = whole(a.negated().floor())
  spec ceiling = floor.negated()
  claim if a.is_at_most(x) { ceiling.is_at_most(x) } else { x.is_at_most(ceiling.minus(one())) }

  is_whole(x.floor())
  is_whole(-x.floor())
  whole_gap(x.negated(), a.negated())
  negation_spreads(x, a)
  negation_spreads(floor, one())
  negation_spreads(floor, x.negated())
  negation_spreads(x.negated(), floor.plus(one()))
}

pub proof fn quotient_is_positive(a: Number, b: Number) {
  require zero().is_below(a), zero().is_below(b)
  claim zero().is_below(a.over(b))

  inverse_sign(b)
  scaling_keeps_order(a, zero(), b.inverse())
}

pub proof fn sums_swap(a: Number, b: Number, c: Number) {
  claim a.plus(b).plus(c) == a.plus(c).plus(b), a.plus(b).plus(c) == a.plus(b.plus(c))

  sums_regroup(a, b, c)
}

pub proof fn products_swap(a: Number, b: Number, c: Number) {
  claim a.times(b).times(c) == a.times(c).times(b), a.times(b).times(c) == a.times(b.times(c))

  products_regroup(a, b, c)
}

pub proof fn sums_pair_up(a: Number, b: Number, c: Number, d: Number) {
  claim a.plus(b).plus(c.plus(d)) == a.plus(c).plus(b.plus(d))

  sums_regroup(a.plus(b), c, d)
}

pub proof fn products_pair_up(a: Number, b: Number, c: Number, d: Number) {
  claim a.times(b).times(c.times(d)) == a.times(c).times(b.times(d))

  products_regroup(a.times(b), c, d)
  products_swap(a, b, c)
}

pub proof fn distributes_over_minus(a: Number, b: Number, c: Number) {
  claim a.times(b.minus(c)) == a.times(b).minus(a.times(c))

  distributes(a, b, c.negated())
  negation_spreads(c, a)
}

pub proof fn offsets_cancel(a: Number, b: Number, offset: Number) {
  claim a.plus(offset).minus(b.plus(offset)) == a.minus(b)

  negation_spreads(b, offset)
  sums_pair_up(a, offset, b.negated(), offset.negated())
  negation(offset)
}

pub proof fn gaps_add_up(a: Number, b: Number, c: Number) {
  claim b.minus(a).plus(c.minus(b)) == c.minus(a)

  sums_regroup(c.minus(b), b, a.negated())
  cancels(c, b)
}

pub proof fn gap_reverses(a: Number, b: Number) {
  claim a.minus(b).negated() == b.minus(a)

  negation_spreads(a, b.negated())
  negation(b)
}

pub proof fn scaling_keeps_between(x: Number, a: Number, b: Number, factor: Number) {
  claim if x.is_between(a, b) { x.times(factor).is_among(a.times(factor), b.times(factor)) }

  scaling_keeps_order(a, x, factor)
  scaling_keeps_order(x, b, factor)
}

pub proof fn adding_keeps_between(x: Number, a: Number, b: Number, offset: Number) {
  claim if x.is_among(a, b) { x.plus(offset).is_among(a.plus(offset), b.plus(offset)) }

  adding_keeps_order(a, x, offset)
}
