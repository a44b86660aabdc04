// What a polynomial is worth in a world, and how each edit changes that.
part of polynomial

type Addend = MapEntry<Monomial, Fraction>

pub spec fn Polynomial.worth(self, w: World) -> Number {
  opaque
  total(@coefficients.entry_list(), @coefficients.size, w)
}

// Each of its atoms has a value.
pub spec fn Polynomial.is_defined(self, w: World) -> Bool {
  opaque
  every monomial, _ in @coefficients { has_values(monomial, w) }
}

spec fn has_values(monomial: [Atom], w: World) -> Bool {
  every each in monomial { w.defines(each) }
}

spec fn product_of(monomial: [Atom], w: World) -> Number {
  last = monomial.last() else return number.one()
  product_of(monomial[..monomial.size - 1], w).times(w.number(last))
}

spec fn share(entry: Addend, w: World) -> Number {
  entry.value.number().times(product_of(entry.key, w))
}

// The sum of the first `count` entries.
spec fn total(entries: [Addend], count: Int, w: World) -> Number {
  if 0 < count <= entries.size {
    total(entries, count - 1, w).plus(share(entries[count - 1], w))
  } else {
    number.zero()
  }
}

proof fn product_of_both(a: [Atom], b: [Atom], w: World) {
  claim product_of(a + b, w) == product_of(a, w).times(product_of(b, w))

  if b.last() is some(last) {
    rest = b[..b.size - 1]
    product_of_both(a, rest, w)
    number.products_regroup(product_of(a, w), product_of(rest, w), w.number(last))
  }
}

proof fn product_without(a: [Atom], i: Int, w: World) {
  require 0 <= i < a.size
  claim product_of(a, w) == product_of(a.without(i), w).times(w.number(a[i]))

  product_of_both(a[..i + 1], a[i + 1..], w)
  product_of_both(a[..i], a[i + 1..], w)
  number.products_swap(product_of(a[..i], w), w.number(a[i]), product_of(a[i + 1..], w))
}

proof fn product_in_any_order(a: [Atom], b: [Atom], w: World) {
  require is_permutation(a, b)
  decreases a.size
  claim product_of(a, w) == product_of(b, w)

  if a.last() is some(last) {
    if b.find_where(each => each == last) is some(i) {
      product_without(b, i, w)
      product_in_any_order(a[..a.size - 1], b.without(i), w)
    }
  }
}

proof fn same_total(a: [Addend], b: [Addend], count: Int, w: World) {
  require count <= a.size, count <= b.size, every i in 0..count { a[i] == b[i] }
  claim total(a, count, w) == total(b, count, w)

  if count > 0 { same_total(a, b, count - 1, w) }
}

// `b` is `a` with one entry that's worth `extra` more.
proof fn raised_total(a: [Addend], b: [Addend], count: Int, at: Int, extra: Number, w: World) {
  require 0 <= at < count, count <= a.size, count <= b.size
  require every i in 0..count { i == at or a[i] == b[i] }
  require share(b[at], w) == share(a[at], w).plus(extra)
  claim total(b, count, w) == total(a, count, w).plus(extra)

  if at == count - 1 {
    same_total(a, b, at, w)
  } else {
    raised_total(a, b, count - 1, at, extra, w)
  }

  number.sums_swap(total(a, count - 1, w), share(a[count - 1], w), extra)
}

// `b` is `a` with its last entry moved over one that's zero.
proof fn shortened_total(a: [Addend], b: [Addend], at: Int, w: World) {
  require 0 <= at < a.size, b.size == a.size - 1, a[at].value.number() == number.zero()
  require every i in 0..b.size {
    b[i] == a[if i == at { b.size } else { i }]
  }

  claim total(b, b.size, w) == total(a, a.size, w)

  if at == b.size {
    same_total(a, b, at, w)
  } else {
    raised_total(a, b, b.size, at, share(a[b.size], w), w)
  }
}

proof fn one_more_multiple(
  start: Number,
  done: Number,
  c: Number,
  own: Number,
  factor: Number,
  other: Number,
) {
  spec scale = factor.times(other)
  claim start.plus(done.times(scale)).plus(c.times(factor).times(own.times(other)))
    == start.plus(done.plus(c.times(own)).times(scale))

  number.products_swap(own, other, factor)
  number.distributes(scale, done, c.times(own))
  number.sums_regroup(start, done.times(scale), c.times(own).times(scale))
}

// Each atom that has a range is in it.
pub spec fn are_within(ranges: Map<Atom, Interval>, w: World) -> Bool {
  every each, range in ranges { range.has(w.number(each)) }
}

proof fn product_of_run(monomial: [Atom], start: Int, end: Int, w: World) {
  require 0 <= start <= end <= monomial.size, start < monomial.size
  require every i in start..end { monomial[i] == monomial[start] }
  decreases end

  spec x = w.number(monomial[start])
  claim product_of(monomial[..end], w)
    == product_of(monomial[..start], w).times(x.power(end - start))

  if start < end {
    product_of_run(monomial, start, end - 1, w)
    number.products_regroup(product_of(monomial[..start], w), x.power(end - 1 - start), x)
  }
}

proof fn product_of_rest(monomial: [Atom], unknown: Atom, w: World) {
  spec rest = monomial.filter(each => each != unknown)
  claim product_of(monomial, w)
    == product_of(rest, w).times(w.number(unknown).power(monomial.size - rest.size))

  if monomial.last() is some(last) {
    front = monomial[..monomial.size - 1]
    kept = front.filter(each => each != unknown)
    product_of_rest(front, unknown, w)
    prove rest == if last == unknown { kept } else { kept + [last] }
    number.products_swap(
      product_of(kept, w),
      w.number(unknown).power(front.size - kept.size),
      w.number(last),
    )
  }
}

proof fn total_without(a: [Addend], count: Int, i: Int, w: World) {
  require 0 <= i < count <= a.size
  claim total(a, count, w) == total(a.without(i), count - 1, w).plus(share(a[i], w))

  if i == count - 1 {} else {
    total_without(a, count - 1, i, w)
    number.sums_swap(total(a.without(i), count - 2, w), share(a[i], w), share(a[count - 1], w))
  }
}

proof fn total_in_any_order(a: [Addend], b: [Addend], w: World) {
  require is_permutation(a, b)
  decreases a.size
  claim total(a, a.size, w) == total(b, b.size, w)

  permutation_size(a, b)
  if a.last() is some(last) {
    front = a[..a.size - 1]
    if b.find_where(each => identical(each, last)) is some(i) {
      total_without(b, b.size, i, w)
      total_in_any_order(front, b.without(i), w)
    }
  }
}

pub proof fn equals_have_one_worth(a: Polynomial, b: Polynomial, w: World) {
  claim if a == b { a.worth(w) == b.worth(w) }

  if a == b {
    permutation_of_equal_maps(a.coefficients, b.coefficients)
    total_in_any_order(a.coefficients.entry_list(), b.coefficients.entry_list(), w)
  }
}

proof fn product_ignores_next(monomial: [Atom], w: World, next: Number) {
  require has_values(monomial, w)
  claim product_of(monomial, w.with_next(next)) == product_of(monomial, w)

  if monomial.size > 0 { product_ignores_next(monomial[..monomial.size - 1], w, next) }
}

proof fn total_ignores_next(entries: [Addend], count: Int, w: World, next: Number) {
  require every entry in entries { has_values(entry.key, w) }
  claim total(entries, count, w.with_next(next)) == total(entries, count, w)

  if 0 < count <= entries.size {
    total_ignores_next(entries, count - 1, w, next)
    product_ignores_next(entries[count - 1].key, w, next)
  }
}

pub proof fn ignores_next(polynomial: Polynomial, w: World, next: Number) {
  require polynomial.is_defined(w)
  claim polynomial.worth(w.with_next(next)) == polynomial.worth(w)

  total_ignores_next(polynomial.coefficients.entry_list(), polynomial.coefficients.size, w, next)
}
