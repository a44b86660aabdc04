// Polynomials with exact coefficients. Multiplying a term out lets its parts cancel, which bounds
// alone never do.
import ./fraction { Fraction, Length, one, whole, zero }
import ./interval { Interval }
import ./number { Number }
import ./work { Work }
import ./world { World }

part proofs/polynomial, proofs/bernstein

// Anything that's treated as an unknown.
pub type Atom = Size

// A product of atoms, sorted, with an atom repeated for each power.
type Monomial = List<Atom>

// These limit the work on one polynomial. Past them, its bounds are looser but still right.
const max_corners = 256
const max_rewrites = 200

// No coefficient is zero.
pub type Polynomial { coefficients: Map<Monomial, Fraction> = Map() }

pub fn constant(value: Fraction) -> Polynomial {
  claim every w: World { result.is_defined(w) and result.worth(w) == value.number() }

  var polynomial = Polynomial {}
  polynomial.add([], value)
  polynomial
}

pub fn atom(unknown: Atom) -> Polynomial {
  claim every w: World { result.worth(w) == w.number(unknown) }
  claim every w: World {
    if w.defines(unknown) { result.is_defined(w) }
  }

  var polynomial = Polynomial {}
  polynomial.add([unknown], one)
  polynomial
}

fn Polynomial.add(edit self, monomial: [Atom], coefficient: Fraction) {
  claim every w: World {
    @worth(w) == (old self).worth(w).plus(coefficient.number().times(product_of(monomial, w)))
  }

  claim every w: World {
    if (old self).is_defined(w) and has_values(monomial, w) { @is_defined(w) }
  }

  Work.spend(70 + 5 * monomial.size)
  spec first = @coefficients.entry_list()
  at = @coefficients.position_or_insert(monomial, zero)
  spec found = @coefficients.entry_list()
  prove every w: World { total(found, found.size, w) == total(first, first.size, w) } by {
    same_total(first, found, first.size, w)
  }

  sum = @coefficients.value_at(at).plus(coefficient)
  is_gone = sum.is_zero()
  @coefficients.value_at(at) = sum
  spec raised = @coefficients.entry_list()
  prove every w: World {
    total(raised, raised.size, w)
      == total(found, found.size, w).plus(coefficient.number().times(product_of(monomial, w)))
  } by {
    number.distributes(product_of(monomial, w), found[at].value.number(), coefficient.number())
    raised_total(
      found,
      raised,
      found.size,
      at,
      coefficient.number().times(product_of(monomial, w)),
      w,
    )
  }

  if is_gone {
    _ = @coefficients.swap_remove(monomial)
    prove every w: World { @worth(w) == total(raised, raised.size, w) } by {
      shortened_total(raised, @coefficients.entry_list(), at, w)
    }
  }
}

// Adds `other` times `factor` times `monomial`.
fn Polynomial.add_multiple(edit self, other: Polynomial, factor: Fraction, monomial: [Atom] = []) {
  claim every w: World {
    @worth(w) == (old self).worth(w)
      .plus(other.worth(w).times(factor.number().times(product_of(monomial, w))))
  }

  claim every w: World {
    if (old self).is_defined(w) and other.is_defined(w) and has_values(monomial, w) {
      @is_defined(w)
    }
  }

  if factor.is_zero() { return }
  spec entries = other.coefficients.entry_list()
  for i in 0..other.size() {
    invariant every w: World {
      @worth(w) == (old self).worth(w)
        .plus(total(entries, i, w).times(factor.number().times(product_of(monomial, w))))
    }

    (own, coefficient) = (other.coefficients.key_at(i), other.coefficients.value_at(i))
    spec before = self
    if monomial.is_empty() {
      @add(own, coefficient.times(factor))
    } else {
      @add(joined(own, monomial), coefficient.times(factor))
    }

    prove every w: World {
      @worth(w) == (old self).worth(w)
        .plus(total(entries, i + 1, w).times(factor.number().times(product_of(monomial, w))))
    } by {
      one_more_multiple(
        (old self).worth(w),
        total(entries, i, w),
        coefficient.number(),
        product_of(own, w),
        factor.number(),
        product_of(monomial, w),
      )
    }
  }
}

fn joined(a: [Atom], b: [Atom]) -> Monomial {
  claim every w: World {
    product_of(result, w) == product_of(a, w).times(product_of(b, w))
  } by {
    product_in_any_order(result, a + b, w)
    product_of_both(a, b, w)
  }

  claim every w: World {
    if has_values(a, w) and has_values(b, w) { has_values(result, w) }
  }

  (a + b).sorted()
}

pub fn Polynomial.size(self) -> Size { @coefficients.size }

pub fn Polynomial.degree(self) -> Size {
  @coefficients.map((monomial, _) => monomial.size).max() else 0
}

// The length of its longest coefficient.
pub fn Polynomial.length(self) -> Length {
  var longest = one.length()
  for _, coefficient in @coefficients { longest = longest.max(coefficient.length()) }
  longest
}

pub fn Polynomial.atoms(self) -> Set<Atom> {
  claim every w: World {
    if @is_defined(w) {
      every each in result { w.defines(each) }
    }
  }

  var atoms = Set<Atom>()
  for monomial, _ in @coefficients { atoms.extend(monomial) }
  atoms
}

// Returns none if the work runs out.
pub fn Polynomial.value_at(self, point: Map<Atom, Fraction>) -> Fraction? {
  var sum = zero
  for monomial, coefficient in @coefficients {
    if work.is_spent() { return none }
    var product = copy coefficient
    for each in monomial { product = product.times(point[each]) }
    sum = sum.plus(product)
  }

  sum
}

pub fn Polynomial.plus(take self, other: Polynomial) -> Polynomial {
  claim every w: World { result.worth(w) == @worth(w).plus(other.worth(w)) }
  claim every w: World {
    if @is_defined(w) and other.is_defined(w) { result.is_defined(w) }
  }

  var sum = self
  sum.add_multiple(other, one)
  sum
}

// Returns none if the work runs out.
pub fn Polynomial.times(self, other: Polynomial) -> Polynomial? {
  claim every w: World {
    if result is some(product) { product.worth(w) == @worth(w).times(other.worth(w)) }
  }

  claim every w: World {
    if @is_defined(w) and other.is_defined(w) and result is some(product) { product.is_defined(w) }
  }

  var product = Polynomial {}
  spec entries = @coefficients.entry_list()
  for i in 0..@size() {
    invariant every w: World {
      product.worth(w) == total(entries, i, w).times(other.worth(w))
    }

    if work.is_spent() { return none }
    product.add_multiple(other, @coefficients.value_at(i), @coefficients.key_at(i))
    prove every w: World {
      product.worth(w) == total(entries, i + 1, w).times(other.worth(w))
    } by {
      number.distributes(other.worth(w), total(entries, i, w), share(entries[i], w))
    }
  }

  product
}

// Returns an equal polynomial, given that `known` equals `value`, with as little of `unwanted` in
// it as it can. `unwanted` has to be in `known`, and not in `value`.
pub fn Polynomial.rewritten(
  self,
  known: Polynomial,
  value: Polynomial,
  unwanted: Atom,
) -> Polynomial {
  claim every w: World {
    if known.worth(w) == value.worth(w) { result.worth(w) == @worth(w) }
  }

  lead = known.coefficients.keys()
      .max_by(monomial => (monomial.count(each => each == unwanted), monomial.size, monomial[..]))
    else panic("`known` has an atom")
  var difference = copy known, equal = copy self
  difference.add_multiple(value, one.negated())
  prove every w: World {
    if known.worth(w) == value.worth(w) { difference.worth(w) == number.zero() }
  } by {
    number.negation(value.worth(w))
  }

  for _ in 0..max_rewrites {
    Work.spend(40 * equal.size())
    if work.is_spent() { break }
    multiples = equal.coefficients.filter_map(
      (monomial, coefficient) => (try divided(monomial, lead), coefficient)
    )
    (rest, coefficient) =
      multiples.max_by(((rest, _)) => rest.count(each => each == unwanted)) else break
    growth = known.length().divided(known.length())
    if not equal.length().joined(growth).is_affordable(count: known.size()) { break }
    equal.add_multiple(difference, coefficient.over(known.coefficients[lead]).negated(), rest)
  }

  equal
}

fn divided(monomial: [Atom], divisor: [Atom]) -> Monomial? {
  var rest: Monomial = copy monomial
  for each in divisor { _ = rest.remove(try rest.find(each)) }
  rest
}

// Whether its numbers and its atoms' bounds are short enough for `bounds`.
pub fn Polynomial.can_bound(self, ranges: Map<Atom, Interval>) -> Bool {
  var longest = one.length()
  for _, range in ranges { longest = longest.max(range.length()) }
  @length().joined(longest.repeated(@degree())).is_affordable(count: @size())
}

// Bounds the polynomial, given bounds on each of its atoms.
pub fn Polynomial.bounds(
  self,
  ranges: Map<Atom, Interval>,
  corners: Int = max_corners,
) -> Interval {
  claim every w: World {
    if are_within(ranges, w) { result.has(@worth(w)) }
  }

  Work.spend(100 + 150 * @size())
  plain = @bounds_by_monomial(ranges)
  (unknown, low, high) = @most_shared(ranges) else return plain
  degree = @coefficients.map((monomial, _) => monomial.count(each => each == unknown)).max()
    else panic("it has an atom")
  if degree == 0 or corners <= degree { return plain }

  parts = @bernstein(unknown, degree, low, high) else return plain
  var hull = parts[0].bounds(ranges, corners / (degree + 1))
  for i in 1..parts.size {
    invariant i == 1 or hull.has_no_gap()
    invariant every w: World {
      if are_within(ranges, w) { has_each(hull, parts[..i], w) }
    }

    hull = hull.hull(parts[i].bounds(ranges, corners / (degree + 1)))
  }

  prove every w: World {
    if are_within(ranges, w) { hull.has(@worth(w)) }
  } by {
    position_of(w.number(unknown), low.number(), high.number())
    t = position(w.number(unknown), low.number(), high.number())
    blend_is_within(hull, parts, degree, 0, t, w)
  }

  hull.intersection(plain)
}

// The same, but it first takes out each atom that has no limit, such as a root's slope. `bounds`
// can't see that s - s * x is never negative if s may be any size, though x is at most 1.
pub fn Polynomial.bounds_by_factors(self, ranges: Map<Atom, Interval>) -> Interval {
  claim every w: World {
    if are_within(ranges, w) { result.has(@worth(w)) }
  }

  Work.spend(100 + 150 * @size())
  if work.is_spent() { return interval.everything }
  unknown = @atoms()
      .keys()
      .first_where(each => ranges[each].low is none or ranges[each].high is none)
    else return @bounds(ranges)
  by_power = @by_power_of(unknown, @degree())
  range = ranges[unknown]
  var sum = interval.exactly(zero)
  for n in reverse 0..by_power.size {
    invariant every w: World {
      if are_within(ranges, w) { sum.has(horner(by_power, n, w.number(unknown), w)) }
    }

    sum = by_power[n].bounds_by_factors(ranges).plus(range.times(sum))
  }

  sum
}

fn Polynomial.bounds_by_monomial(self, ranges: Map<Atom, Interval>) -> Interval {
  claim every w: World {
    if are_within(ranges, w) { result.has(@worth(w)) }
  }

  var sum = interval.exactly(zero)
  for i in 0..@size() {
    invariant every w: World {
      if are_within(ranges, w) { sum.has(total(@coefficients.entry_list(), i, w)) }
    }

    if work.is_spent() { return interval.everything }
    sum = sum.plus(monomial_bounds(@coefficients.value_at(i), @coefficients.key_at(i), ranges))
  }

  sum
}

fn monomial_bounds(
  coefficient: Fraction,
  monomial: [Atom],
  ranges: Map<Atom, Interval>,
) -> Interval {
  claim every w: World {
    if are_within(ranges, w) {
      result.has(coefficient.number().times(product_of(monomial, w)))
    }
  }

  var product = interval.exactly(coefficient), start = 0
  for end in 1..monomial.size + 1 {
    invariant every w: World {
      if are_within(ranges, w) {
        product.has(coefficient.number().times(product_of(monomial[..start], w)))
      }
    }

    if end < monomial.size and monomial[end] == monomial[start] { continue }
    product = product.times(ranges[monomial[start]].power(end - start))
    prove every w: World {
      if are_within(ranges, w) {
        product.has(coefficient.number().times(product_of(monomial[..end], w)))
      }
    } by {
      product_of_run(monomial, start, end, w)
      number.products_regroup(
        coefficient.number(),
        product_of(monomial[..start], w),
        w.number(monomial[start]).power(end - start),
      )
    }

    start = end
  }

  product
}

// The atom with a finite range that's in the most monomials, if that's more than one.
fn Polynomial.most_shared(self, ranges: Map<Atom, Interval>) -> (Atom, Fraction, Fraction)? {
  claim if result is some((unknown, low, high)) {
    ranges.get(unknown) is some(range) and range.low == low and range.high == high
  }

  var uses = Map<Atom, Int>()
  for monomial, _ in @coefficients {
    for run in monomial.chunks_by(each => each) { uses.increment(run[0]) }
  }

  shared = uses.filter_map((unknown, count) => if count > 1 {
    (unknown, try ranges[unknown].low, try ranges[unknown].high)
  } else {
    none
  })

  shared.max_by(((unknown, _, _)) => uses[unknown])
}

// Returns the Bernstein coefficients in one atom, which are polynomials in the others. While the
// atom is from `low` to `high`, this polynomial is a weighted average of them. Returns none if the
// work runs out.
fn Polynomial.bernstein(
  self,
  unknown: Atom,
  degree: Int,
  low: Fraction,
  high: Fraction,
) -> List<Polynomial>? {
  claim if result is some(parts) { parts.size == degree + 1 }
  claim every w: World {
    every t: Number {
      if result is some(parts) and w.number(unknown) == mix(low.number(), high.number(), t) {
        blend(parts, degree, 0, t, w) == @worth(w)
      }
    }
  }

  by_power = @by_power_of(unknown, degree)

  // This is Horner's rule: multiply by the atom, and add the next lower power's coefficient.
  var parts: List<Polynomial> = [by_power[degree]]
  for n in 1..degree + 1 {
    invariant parts.size == n
    invariant every w: World {
      every t: Number {
        if w.number(unknown) == mix(low.number(), high.number(), t) {
          blend(parts, n - 1, 0, t, w) == horner(by_power, degree + 1 - n, w.number(unknown), w)
        }
      }
    }

    if work.is_spent() { return none }
    parts = times_atom(parts, low, high, plus: by_power[degree - n])
  }

  parts
}

// Returns the coefficient of each power of an atom.
fn Polynomial.by_power_of(self, unknown: Atom, degree: Int) -> List<Polynomial> {
  claim result.size == degree + 1
  claim every w: World { horner(result, 0, w.number(unknown), w) == @worth(w) }

  var by_power = List.filled(degree + 1, Polynomial {})
  spec entries = @coefficients.entry_list()
  prove every w: World { horner(by_power, 0, w.number(unknown), w) == number.zero() } by {
    empty_horner(by_power, 0, w.number(unknown), w)
  }

  for i in 0..@size() {
    invariant by_power.size == degree + 1
    invariant every w: World {
      horner(by_power, 0, w.number(unknown), w) == total(entries, i, w)
    }

    (monomial, coefficient) = (@coefficients.key_at(i), @coefficients.value_at(i))
    rest = monomial.filter(each => each != unknown)
    power = monomial.size - rest.size
    spec before = by_power
    by_power[power].add(rest, coefficient)
    prove every w: World {
      horner(by_power, 0, w.number(unknown), w) == total(entries, i + 1, w)
    } by {
      x = w.number(unknown)
      product_of_rest(monomial, unknown, w)
      raised_horner(
        before,
        by_power,
        0,
        power,
        coefficient.number().times(product_of(rest, w)),
        x,
        w,
      )
      number.products_regroup(coefficient.number(), product_of(rest, w), x.power(power))
    }
  }

  by_power
}

// Multiplies some Bernstein coefficients by their atom, which takes one more, and adds `plus`.
fn times_atom(
  parts: [Polynomial],
  low: Fraction,
  high: Fraction,
  plus: Polynomial,
) -> List<Polynomial> {
  require parts.size > 0
  claim result.size == parts.size + 1
  claim every w: World {
    every t: Number {
      blend(result, parts.size, 0, t, w) == plus.worth(w)
        .plus(mix(low.number(), high.number(), t).times(blend(parts, parts.size - 1, 0, t, w)))
    }
  } by {
    blend_is_multiplied(parts, result, low.number(), high.number(), plus.worth(w), t, w)
  }

  n = parts.size
  var next = List<Polynomial>()
  for i in 0..n + 1 {
    invariant next.size == i
    invariant every w: World {
      is_raised(parts, next, low.number(), high.number(), plus.worth(w), w)
    }

    var part = copy plus
    if i > 0 {
      part.add_multiple(parts[i - 1], high.times(whole(i)).over(whole(n)))
    }

    if i < n {
      part.add_multiple(parts[i], low.times(whole(n - i)).over(whole(n)))
    }

    prove every w: World {
      part.worth(w) == raised(parts, i, low.number(), high.number(), plus.worth(w), w)
    }

    next.push(part)
  }

  next
}
