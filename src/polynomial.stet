// Polynomials with exact coefficients. Multiplying a term out lets its parts cancel, which bounds
// alone never do.
import ./fraction { Fraction, one, whole, zero }
import ./interval { Interval }
import ./number { Number }
import ./world { World }

part proofs/polynomial

// Anything that's treated as an unknown.
pub type Atom = Size

// A product of atoms, sorted, with an atom repeated for each power.
type Monomial = List<Atom>

// These limit the work on one polynomial. Past them, its bounds are looser but still right.
const max_corners = 256
const max_rewrites = 200

// No coefficient is zero.
pub type Polynomial { coefficients: Map<Monomial, Fraction> = Map() }

pub fn constant(value: Fraction) -> Polynomial {
  claim every w: World { result.is_defined(w) and result.worth(w) == value.number() }

  var polynomial = Polynomial {}
  polynomial.add([], value)
  polynomial
}

pub fn atom(unknown: Atom) -> Polynomial {
  claim every w: World { result.worth(w) == w.number(unknown) }
  claim every w: World {
    if w.defines(unknown) { result.is_defined(w) }
  }

  var polynomial = Polynomial {}
  polynomial.add([unknown], one)
  polynomial
}

fn Polynomial.add(edit self, monomial: [Atom], coefficient: Fraction) {
  claim every w: World {
    @worth(w) == (old self).worth(w).plus(coefficient.number().times(product_of(monomial, w)))
  }

  claim every w: World {
    if (old self).is_defined(w) and has_values(monomial, w) { @is_defined(w) }
  }

  spec first = @coefficients.entry_list()
  at = @coefficients.position_or_insert(monomial, zero)
  spec found = @coefficients.entry_list()
  prove every w: World { total(found, found.size, w) == total(first, first.size, w) } by {
    same_total(first, found, first.size, w)
  }

  sum = @coefficients.value_at(at).plus(coefficient)
  is_gone = sum.is_zero()
  @coefficients.value_at(at) = sum
  spec raised = @coefficients.entry_list()
  prove every w: World {
    total(raised, raised.size, w)
      == total(found, found.size, w).plus(coefficient.number().times(product_of(monomial, w)))
  } by {
    number.distributes(product_of(monomial, w), found[at].value.number(), coefficient.number())
    raised_total(
      found,
      raised,
      found.size,
      at,
      coefficient.number().times(product_of(monomial, w)),
      w,
    )
  }

  if is_gone {
    _ = @coefficients.swap_remove(monomial)
    prove every w: World { @worth(w) == total(raised, raised.size, w) } by {
      shortened_total(raised, @coefficients.entry_list(), at, w)
    }
  }
}

// Adds `other` times `factor` times `monomial`.
fn Polynomial.add_multiple(edit self, other: Polynomial, factor: Fraction, monomial: [Atom] = []) {
  claim every w: World {
    @worth(w) == (old self).worth(w)
      .plus(other.worth(w).times(factor.number().times(product_of(monomial, w))))
  }

  claim every w: World {
    if (old self).is_defined(w) and other.is_defined(w) and has_values(monomial, w) {
      @is_defined(w)
    }
  }

  if factor.is_zero() { return }
  spec entries = other.coefficients.entry_list()
  for i in 0..other.size() {
    invariant every w: World {
      @worth(w) == (old self).worth(w)
        .plus(total(entries, i, w).times(factor.number().times(product_of(monomial, w))))
    }

    invariant every w: World {
      if (old self).is_defined(w) and other.is_defined(w) and has_values(monomial, w) {
        @is_defined(w)
      }
    }

    (own, coefficient) = (other.coefficients.key_at(i), other.coefficients.value_at(i))
    spec before = self
    if monomial.is_empty() {
      @add(own, coefficient.times(factor))
    } else {
      @add(joined(own, monomial), coefficient.times(factor))
    }

    prove every w: World {
      @worth(w) == (old self).worth(w)
        .plus(total(entries, i + 1, w).times(factor.number().times(product_of(monomial, w))))
    } by {
      one_more_multiple(
        (old self).worth(w),
        total(entries, i, w),
        coefficient.number(),
        product_of(own, w),
        factor.number(),
        product_of(monomial, w),
      )
    }
  }
}

fn joined(a: [Atom], b: [Atom]) -> Monomial {
  claim every w: World {
    product_of(result, w) == product_of(a, w).times(product_of(b, w))
  } by {
    product_in_any_order(result, a + b, w)
    product_of_both(a, b, w)
  }

  claim every w: World {
    if has_values(a, w) and has_values(b, w) { has_values(result, w) }
  }

  (a + b).sorted()
}

pub fn Polynomial.size(self) -> Size { @coefficients.size }

pub fn Polynomial.degree(self) -> Size {
  @coefficients.map((monomial, _) => monomial.size).max() else 0
}

pub fn Polynomial.atoms(self) -> Set<Atom> {
  claim every w: World {
    if @is_defined(w) {
      every each in result { w.defines(each) }
    }
  }

  var atoms = Set<Atom>()
  for monomial, _ in @coefficients { atoms.extend(monomial) }
  atoms
}

pub fn Polynomial.plus(take self, other: Polynomial) -> Polynomial {
  claim every w: World { result.worth(w) == @worth(w).plus(other.worth(w)) }
  claim every w: World {
    if @is_defined(w) and other.is_defined(w) { result.is_defined(w) }
  }

  var sum = self
  sum.add_multiple(other, one)
  sum
}

pub fn Polynomial.times(self, other: Polynomial) -> Polynomial {
  claim every w: World { result.worth(w) == @worth(w).times(other.worth(w)) }
  claim every w: World {
    if @is_defined(w) and other.is_defined(w) { result.is_defined(w) }
  }

  var product = Polynomial {}
  spec entries = @coefficients.entry_list()
  for i in 0..@size() {
    invariant every w: World {
      product.worth(w) == total(entries, i, w).times(other.worth(w))
    }

    invariant every w: World {
      if @is_defined(w) and other.is_defined(w) { product.is_defined(w) }
    }

    product.add_multiple(other, @coefficients.value_at(i), @coefficients.key_at(i))
    prove every w: World {
      product.worth(w) == total(entries, i + 1, w).times(other.worth(w))
    } by {
      number.distributes(other.worth(w), total(entries, i, w), share(entries[i], w))
    }
  }

  product
}

// Returns an equal polynomial, given that `known` equals `value`, with as little of `unwanted` in
// it as it can. `unwanted` has to be in `known`, and not in `value`.
pub fn Polynomial.rewritten(
  self,
  known: Polynomial,
  value: Polynomial,
  unwanted: Atom,
) -> Polynomial {
  claim every w: World {
    if known.worth(w) == value.worth(w) { result.worth(w) == @worth(w) }
  }

  lead = known.coefficients.keys()
      .max_by(monomial => (monomial.count(each => each == unwanted), monomial.size, monomial[..]))
    else panic("`known` has an atom")
  var difference = copy known, equal = copy self
  difference.add_multiple(value, one.negated())
  prove every w: World {
    if known.worth(w) == value.worth(w) { difference.worth(w) == number.zero() }
  } by {
    number.negation(value.worth(w))
  }

  for _ in 0..max_rewrites {
    invariant every w: World {
      if known.worth(w) == value.worth(w) { equal.worth(w) == @worth(w) }
    }

    multiples = equal.coefficients.filter_map(
      (monomial, coefficient) => (try divided(monomial, lead), coefficient)
    )
    (rest, coefficient) =
      multiples.max_by(((rest, _)) => rest.count(each => each == unwanted)) else break
    equal.add_multiple(difference, coefficient.over(known.coefficients[lead]).negated(), rest)
  }

  equal
}

fn divided(monomial: [Atom], divisor: [Atom]) -> Monomial? {
  var rest: Monomial = copy monomial
  for each in divisor { _ = rest.remove(try rest.find(each)) }
  rest
}

// Bounds the polynomial, given bounds on each of its atoms.
pub fn Polynomial.bounds(
  self,
  ranges: Map<Atom, Interval>,
  corners: Int = max_corners,
) -> Interval {
  plain = @bounds_by_monomial(ranges)
  (unknown, low, high) = @most_shared(ranges) else return plain
  degree = @coefficients.map((monomial, _) => monomial.count(each => each == unknown)).max()
    else panic("it has an atom")
  if corners <= degree { return plain }

  parts =
    @bernstein(unknown, degree, low, high).map(part => part.bounds(ranges, corners / (degree + 1)))
  var hull = parts[0]
  for part in parts[1..] { hull = hull.hull(part) }
  hull.intersection(plain)
}

fn Polynomial.bounds_by_monomial(self, ranges: Map<Atom, Interval>) -> Interval {
  var sum = interval.exactly(zero)
  for monomial, coefficient in @coefficients {
    var product = interval.exactly(coefficient)
    for run in monomial.chunks_by(each => each) {
      product = product.times(ranges[run[0]].power(run.size))
    }

    sum = sum.plus(product)
  }

  sum
}

// The atom with a finite range that's in the most monomials, if that's more than one.
fn Polynomial.most_shared(self, ranges: Map<Atom, Interval>) -> (Atom, Fraction, Fraction)? {
  var uses = Map<Atom, Int>()
  for monomial, _ in @coefficients {
    for run in monomial.chunks_by(each => each) { uses.increment(run[0]) }
  }

  shared = uses.filter_map((unknown, count) => if count > 1 {
    (unknown, try ranges[unknown].low, try ranges[unknown].high)
  } else {
    none
  })

  shared.max_by(((unknown, _, _)) => uses[unknown])
}

// Returns the Bernstein coefficients in one atom, which are polynomials in the others. While the
// atom is from `low` to `high`, this polynomial is a weighted average of them.
fn Polynomial.bernstein(
  self,
  unknown: Atom,
  degree: Int,
  low: Fraction,
  high: Fraction,
) -> List<Polynomial> {
  var by_power = List.filled(degree + 1, Polynomial {})
  for monomial, coefficient in @coefficients {
    rest = monomial.filter(each => each != unknown)
    by_power[monomial.size - rest.size].add(rest, coefficient)
  }

  // This is Horner's rule: multiply by the atom, and add the next lower power's coefficient.
  var parts: List<Polynomial> = [by_power[degree]]
  for n in 1..=degree {
    var next = List.filled(n + 1, by_power[degree - n])
    for i, part in parts {
      next[i].add_multiple(part, low.times(whole(n - i)).over(whole(n)))
      next[i + 1].add_multiple(part, high.times(whole(i + 1)).over(whole(n)))
    }

    parts = next
  }

  parts
}
