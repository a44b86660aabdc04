// The algebra behind each term's change from the page `w` to the page `next`.
part of changes

// `change` is worth `to` on the next page, less `from` on this one.
pub spec fn is_change(change: TermId, from: TermId, to: TermId, w: World, next: World) -> Bool {
  w.of(from) is not some(x) or next.of(to) is not some(y) or w.of(change) == y.minus(x)
}

pub spec fn are_changes(changes: Image, w: World, next: World) -> Bool {
  every id, change in changes { is_change(change, id, id, w, next) }
}

spec fn Pair.is_true(self, w: World, next: World) -> Bool {
  is_image(@before, w, w)
    and is_image(@after, next, w)
    and are_changes(@changes, w, next)
    and not w.is_total
    and not next.is_total
}

// In each of these, a and b become c and d.
proof fn sum_change(a: Number, b: Number, c: Number, d: Number) {
  claim c.minus(a).plus(d.minus(b)) == c.plus(d).minus(a.plus(b))

  number.negation_spreads(a, b)
  number.sums_pair_up(c, a.negated(), d, b.negated())
}

proof fn product_change(a: Number, b: Number, c: Number, d: Number) {
  claim c.minus(a).times(d).plus(a.times(d.minus(b))) == c.times(d).minus(a.times(b))

  number.distributes_over_minus(d, c, a)
  number.distributes_over_minus(a, d, b)
  number.gaps_add_up(a.times(b), a.times(d), c.times(d))
}

proof fn quotient_change(a: Number, b: Number, c: Number, d: Number) {
  require b != number.zero(), d != number.zero()

  spec change = c.over(d).minus(a.over(b))
  claim c.minus(a).times(b).minus(a.times(d.minus(b))).over(b.times(d)) == change
  claim d.minus(b) != number.zero() or c.minus(a).over(d) == change

  prove c.minus(a).times(b).minus(a.times(d.minus(b))) == c.times(b).minus(a.times(d)) by {
    number.distributes_over_minus(b, c, a)
    number.distributes_over_minus(a, d, b)
    number.offsets_cancel(c.times(b), a.times(d), a.times(b).negated())
  }

  prove change.times(b.times(d)) == c.times(b).minus(a.times(d)) by {
    number.distributes_over_minus(b.times(d), c.over(d), a.over(b))
    number.products_regroup(c.over(d), d, b)
    number.products_regroup(a.over(b), b, d)
    number.divides(c, d)
    number.divides(a, b)
  }

  number.divides(change, b.times(d))
  number.cancels(d, b)
  number.distributes_over_minus(d.inverse(), c, a)
}

// Raising what's gained or lowering what's lost makes a change no smaller.
proof fn changes_compare(a: Number, b: Number, c: Number, d: Number) {
  claim if c.is_at_most(d) and b.is_at_most(a) { c.minus(a).is_at_most(d.minus(b)) }

  number.negation_spreads(a, b)
  number.sums_keep_order(c, d, a.negated(), b.negated())
}

proof fn extreme_change(a: Number, b: Number, c: Number, d: Number) {
  claim c.min(d).minus(a.min(b)).is_among(c.minus(a), d.minus(b))
  claim c.max(d).minus(a.max(b)).is_among(c.minus(a), d.minus(b))

  changes_compare(a, a, c, d)
  changes_compare(a, b, c, c)
  changes_compare(b, a, c, c)
  changes_compare(a, b, d, d)
  changes_compare(b, a, d, d)
}

// `slope` is the first `count` products in (y^n - x^n) / (y - x).
spec fn is_part_of_slope(slope: Number, x: Number, y: Number, count: Int, n: Int) -> Bool {
  y.minus(x).times(slope) == y.power(n).minus(x.power(count).times(y.power(n - count)))
}

proof fn one_more_power(slope: Number, x: Number, y: Number, count: Int, n: Int) {
  require 0 <= count < n, is_part_of_slope(slope, x, y, count, n)

  spec product = x.power(count).times(y.power(n - 1 - count))
  claim is_part_of_slope(slope.plus(product), x, y, count + 1, n)

  (p, q) = (x.power(count), y.power(n - 1 - count))
  number.distributes(y.minus(x), slope, product)
  number.distributes_over_minus(product, y, x)
  number.products_regroup(p, q, y)
  number.gaps_add_up(product.times(x), product.times(y), y.power(n))
}
