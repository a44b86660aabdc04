// Why a polynomial is a weighted average of its Bernstein coefficients. De Casteljau's algorithm
// gives its value by mixing neighboring coefficients until one is left.
part of polynomial

// The number that's a share `t` of the way from a to b.
spec fn mix(a: Number, b: Number, t: Number) -> Number {
  opaque
  a.times(number.one().minus(t)).plus(b.times(t))
}

// Where x is on the way from `low` to `high`.
spec fn position(x: Number, low: Number, high: Number) -> Number {
  opaque
  x.minus(low).over(high.minus(low))
}

// Mixes the `rounds + 1` parts that start at `first`.
spec fn blend(parts: [Polynomial], rounds: Int, first: Int, t: Number, w: World) -> Number {
  if rounds <= 0 { return worth_at(parts, first, w) }
  mix(blend(parts, rounds - 1, first, t, w), blend(parts, rounds - 1, first + 1, t, w), t)
}

spec fn worth_at(parts: [Polynomial], i: Int, w: World) -> Number {
  opaque
  if 0 <= i < parts.size { parts[i].worth(w) } else { number.zero() }
}

spec fn has_each(range: Interval, parts: [Polynomial], w: World) -> Bool {
  every part in parts { range.has(part.worth(w)) }
}

// The sum of the coefficients from `first` on, each times a power of x.
spec fn horner(by_power: [Polynomial], first: Int, x: Number, w: World) -> Number {
  decreases by_power.size - first

  if not (0 <= first < by_power.size) { return number.zero() }
  by_power[first].worth(w).plus(x.times(horner(by_power, first + 1, x, w)))
}

proof fn empty_horner(by_power: [Polynomial], first: Int, x: Number, w: World) {
  require every part in by_power { part.coefficients.size == 0 }
  decreases by_power.size - first
  claim horner(by_power, first, x, w) == number.zero()

  if 0 <= first < by_power.size { empty_horner(by_power, first + 1, x, w) }
}

// `b` is `a` with one coefficient that's worth `extra` more.
proof fn raised_horner(
  a: [Polynomial],
  b: [Polynomial],
  first: Int,
  at: Int,
  extra: Number,
  x: Number,
  w: World,
) {
  require 0 <= at < a.size,
    b.size == a.size,
    first >= 0,
    b[at].worth(w) == a[at].worth(w).plus(extra)
  require every i in 0..a.size { i == at or identical(a[i], b[i]) }
  decreases a.size - first

  spec before = horner(a, first, x, w)
  claim horner(b, first, x, w)
    == if first > at { before } else { before.plus(extra.times(x.power(at - first))) }

  if first < a.size {
    (own, rest, power) = (a[first].worth(w), horner(a, first + 1, x, w), x.power(at - first - 1))
    raised_horner(a, b, first + 1, at, extra, x, w)
    if first == at { number.sums_swap(own, extra, x.times(rest)) }
    if first < at {
      number.distributes(x, rest, extra.times(power))
      number.products_regroup(extra, power, x)
      number.sums_regroup(own, x.times(rest), extra.times(x.power(at - first)))
    }
  }
}

proof fn mix_adds(a: Number, b: Number, c: Number, d: Number, t: Number) {
  claim mix(a.plus(c), b.plus(d), t) == mix(a, b, t).plus(mix(c, d, t))

  s = number.one().minus(t)
  number.distributes(s, a, c)
  number.distributes(t, b, d)
  number.sums_pair_up(a.times(s), c.times(s), b.times(t), d.times(t))
}

proof fn mix_scales(k: Number, a: Number, b: Number, t: Number) {
  claim mix(k.times(a), k.times(b), t) == k.times(mix(a, b, t))

  s = number.one().minus(t)
  number.products_regroup(k, a, s)
  number.distributes(k, a.times(s), b.times(t))
}

proof fn mix_is_offset(a: Number, b: Number, t: Number) {
  claim mix(a, a, t) == a, mix(a, b, t) == a.plus(b.minus(a).times(t))

  number.distributes(a, number.one().minus(t), t)
  number.cancels(number.one(), t)
  number.cancels(b, a)
  mix_adds(a, a, number.zero(), b.minus(a), t)
}

proof fn position_of(x: Number, low: Number, high: Number) {
  require x.is_between(low, high)

  spec t = position(x, low, high)
  claim mix(low, high, t) == x, t.is_between(number.zero(), number.one())

  (offset, width) = (x.minus(low), high.minus(low))
  mix_is_offset(low, high, t)
  number.cancels(x, low)
  number.divides(offset, width)
  number.adding_keeps_order(x, high, low.negated())
  number.scaling_keeps_order(number.zero(), t, width)
  number.scaling_keeps_order(t, number.one(), width)
}

proof fn mix_is_between(a: Number, b: Number, t: Number) {
  require t.is_between(number.zero(), number.one())
  claim mix(a, b, t).is_between(a, b) or mix(a, b, t).is_between(b, a)

  gap = b.minus(a)
  mix_is_offset(a, b, t)
  number.cancels(b, a)
  number.scaling_keeps_order(number.zero(), t, gap)
  number.scaling_keeps_order(t, number.one(), gap)
  if a.is_at_most(b) {
    number.adding_keeps_order(number.zero(), gap.times(t), a)
  } else {
    number.adding_keeps_order(gap.times(t), number.zero(), a)
    number.adding_keeps_order(gap, gap.times(t), a)
  }
}

proof fn blend_is_within(
  range: Interval,
  parts: [Polynomial],
  rounds: Int,
  first: Int,
  t: Number,
  w: World,
) {
  require range.has_no_gap(), has_each(range, parts, w), t.is_between(number.zero(), number.one())
  require 0 <= first, 0 <= rounds, first + rounds < parts.size
  claim range.has(blend(parts, rounds, first, t, w))

  if rounds > 0 {
    (a, b) = (blend(parts, rounds - 1, first, t, w), blend(parts, rounds - 1, first + 1, t, w))
    blend_is_within(range, parts, rounds - 1, first, t, w)
    blend_is_within(range, parts, rounds - 1, first + 1, t, w)
    mix_is_between(a, b, t)
  }
}

// What `times_atom` makes of one coefficient.
spec fn raised(
  parts: [Polynomial],
  i: Int,
  low: Number,
  high: Number,
  plus: Number,
  w: World,
) -> Number {
  n = number.whole(parts.size)
  plus
    .plus(worth_at(parts, i - 1, w).times(high.times(number.whole(i)).over(n)))
    .plus(worth_at(parts, i, w).times(low.times(number.whole(parts.size - i)).over(n)))
}

spec fn is_raised(
  parts: [Polynomial],
  next: [Polynomial],
  low: Number,
  high: Number,
  plus: Number,
  w: World,
) -> Bool {
  every i in 0..next.size { next[i].worth(w) == raised(parts, i, low, high, plus, w) }
}

// Partway through mixing the raised coefficients, they're `plus` and 1 / n of this. Each round
// moves one share of the weight from the ends of the range to the atom's own value.
spec fn partway(
  parts: [Polynomial],
  rounds: Int,
  i: Int,
  low: Number,
  high: Number,
  t: Number,
  w: World,
) -> Number {
  opaque
  high.times(number.whole(i).times(blend(parts, rounds, i - 1, t, w)))
    .plus(low.times(number.whole(parts.size - rounds - i).times(blend(parts, rounds, i, t, w))))
    .plus(mix(low, high, t).times(number.whole(rounds).times(blend(parts, rounds - 1, i, t, w))))
}

proof fn mix_of_rising(k: Number, count: Int, a: Number, b: Number, t: Number) {
  claim mix(k.times(number.whole(count).times(a)), k.times(number.whole(count + 1).times(b)), t)
    == k.times(number.whole(count).times(mix(a, b, t))).plus(k.times(t).times(b))

  n = number.whole(count)
  number.wholes(count, 1)
  number.distributes(b, n, number.one())
  mix_adds(n.times(a), n.times(b), number.zero(), b, t)
  mix_scales(n, a, b, t)
  mix_scales(k, n.times(a), number.whole(count + 1).times(b), t)
  number.distributes(k, n.times(mix(a, b, t)), t.times(b))
  number.products_regroup(k, t, b)
}

proof fn mix_of_falling(k: Number, count: Int, a: Number, b: Number, t: Number) {
  spec s = number.one().minus(t)
  claim mix(k.times(number.whole(count + 1).times(a)), k.times(number.whole(count).times(b)), t)
    == k.times(number.whole(count).times(mix(a, b, t))).plus(k.times(s).times(a))

  n = number.whole(count)
  number.wholes(count, 1)
  number.distributes(a, n, number.one())
  mix_adds(n.times(a), n.times(b), a, number.zero(), t)
  mix_scales(n, a, b, t)
  mix_scales(k, number.whole(count + 1).times(a), n.times(b), t)
  number.distributes(k, n.times(mix(a, b, t)), s.times(a))
  number.products_regroup(k, s, a)
}

// The two shares that leave the ends add up to one at the atom's value.
proof fn shares_move(
  a: Number,
  b: Number,
  count: Int,
  middle: Number,
  low: Number,
  high: Number,
  t: Number,
) {
  spec x = mix(low, high, t)
  claim a
      .plus(high.times(t).times(middle))
      .plus(b.plus(low.times(number.one().minus(t)).times(middle)))
      .plus(x.times(number.whole(count).times(middle)))
    == a.plus(b).plus(x.times(number.whole(count + 1).times(middle)))

  (upper, lower, n) = (high.times(t), low.times(number.one().minus(t)), number.whole(count))
  number.sums_pair_up(a, upper.times(middle), b, lower.times(middle))
  number.distributes(middle, upper, lower)
  number.sums_regroup(a.plus(b), x.times(middle), x.times(n.times(middle)))
  number.distributes(x, n.times(middle), middle)
  number.wholes(count, 1)
  number.distributes(middle, n, number.one())
}

proof fn next_round(
  parts: [Polynomial],
  rounds: Int,
  i: Int,
  low: Number,
  high: Number,
  t: Number,
  w: World,
) {
  require rounds >= 0
  claim mix(
    partway(parts, rounds, i, low, high, t, w),
    partway(parts, rounds, i + 1, low, high, t, w),
    t,
  ) == partway(parts, rounds + 1, i, low, high, t, w)

  (x, m, left) = (mix(low, high, t), number.whole(rounds), parts.size - rounds - i - 1)
  before = blend(parts, rounds, i - 1, t, w)
  (middle, after) = (blend(parts, rounds, i, t, w), blend(parts, rounds, i + 1, t, w))
  (e0, e1) = (blend(parts, rounds - 1, i, t, w), blend(parts, rounds - 1, i + 1, t, w))
  (a0, a1) =
    (high.times(number.whole(i).times(before)), high.times(number.whole(i + 1).times(middle)))
  (b0, b1) =
    (low.times(number.whole(left + 1).times(middle)), low.times(number.whole(left).times(after)))
  (c0, c1) = (x.times(m.times(e0)), x.times(m.times(e1)))
  (a, b) = (
    high.times(number.whole(i).times(mix(before, middle, t))),
    low.times(number.whole(left).times(mix(middle, after, t))),
  )

  // The two that are mixed each have a share at the top, one at the bottom and one at the value.
  prove partway(parts, rounds, i, low, high, t, w) == a0.plus(b0).plus(c0)

  // The second has the same three shares.
  prove partway(parts, rounds, i + 1, low, high, t, w) == a1.plus(b1).plus(c1)

  prove partway(parts, rounds + 1, i, low, high, t, w)
    == a.plus(b).plus(x.times(number.whole(rounds + 1).times(middle)))
  prove mix(c0, c1, t) == x.times(m.times(middle)) by {
    mix_scales(x, m.times(e0), m.times(e1), t)
    mix_scales(m, e0, e1, t)
  }

  mix_adds(a0.plus(b0), a1.plus(b1), c0, c1, t)
  mix_adds(a0, a1, b0, b1, t)
  mix_of_rising(high, i, before, middle, t)
  mix_of_falling(low, left, middle, after, t)
  shares_move(a, b, rounds, middle, low, high, t)
}

proof fn first_round(
  parts: [Polynomial],
  i: Int,
  low: Number,
  high: Number,
  plus: Number,
  t: Number,
  w: World,
) {
  spec share = number.whole(parts.size).inverse()
  claim raised(parts, i, low, high, plus, w)
    == plus.plus(share.times(partway(parts, 0, i, low, high, t, w)))

  (a, b) = (worth_at(parts, i - 1, w), worth_at(parts, i, w))
  (j, k) = (number.whole(i), number.whole(parts.size - i))
  (upper, lower) = (high.times(j.times(a)), low.times(k.times(b)))
  number.products_regroup(low, k, b)
  number.distributes(share, upper, lower)
  number.sums_regroup(plus, share.times(upper), share.times(lower))
}

proof fn blend_partway(
  parts: [Polynomial],
  next: [Polynomial],
  rounds: Int,
  i: Int,
  low: Number,
  high: Number,
  plus: Number,
  t: Number,
  w: World,
) {
  require is_raised(parts, next, low, high, plus, w), 0 <= i, 0 <= rounds, i + rounds < next.size

  spec share = number.whole(parts.size).inverse()
  claim blend(next, rounds, i, t, w)
    == plus.plus(share.times(partway(parts, rounds, i, low, high, t, w)))

  if rounds == 0 {
    first_round(parts, i, low, high, plus, t, w)
  } else {
    (a, b) = (
      partway(parts, rounds - 1, i, low, high, t, w),
      partway(parts, rounds - 1, i + 1, low, high, t, w),
    )
    blend_partway(parts, next, rounds - 1, i, low, high, plus, t, w)
    blend_partway(parts, next, rounds - 1, i + 1, low, high, plus, t, w)
    next_round(parts, rounds - 1, i, low, high, t, w)
    mix_adds(plus, plus, share.times(a), share.times(b), t)
    mix_is_offset(plus, plus, t)
    mix_scales(share, a, b, t)
  }
}

proof fn blend_is_multiplied(
  parts: [Polynomial],
  next: [Polynomial],
  low: Number,
  high: Number,
  plus: Number,
  t: Number,
  w: World,
) {
  require is_raised(parts, next, low, high, plus, w), parts.size > 0, next.size == parts.size + 1

  spec x = mix(low, high, t)
  spec value = blend(parts, parts.size - 1, 0, t, w)
  claim blend(next, parts.size, 0, t, w) == plus.plus(x.times(value))

  n = number.whole(parts.size)
  blend_partway(parts, next, parts.size, 0, low, high, plus, t, w)
  number.wholes(parts.size, 0)
  number.products_regroup(x, value, n)
  number.divides(x.times(value), n)
}
