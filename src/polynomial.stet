// Polynomials with exact coefficients. Multiplying a term out lets its parts cancel, which bounds
// alone never do.
import ./fraction { Fraction, one, whole, zero }
import ./interval { Interval }

// Anything that's treated as an unknown.
pub type Atom = Size

// A product of atoms, sorted, with an atom repeated for each power.
type Monomial = List<Atom>

// These limit the work on one polynomial. Past them, its bounds are looser but still right.
const max_corners = 256
const max_rewrites = 200

// No coefficient is zero.
pub type Polynomial { coefficients: Map<Monomial, Fraction> = Map() }

pub fn constant(value: Fraction) -> Polynomial {
  var polynomial = Polynomial {}
  polynomial.add([], value)
  polynomial
}

pub fn atom(unknown: Atom) -> Polynomial {
  var polynomial = Polynomial {}
  polynomial.add([unknown], one)
  polynomial
}

fn Polynomial.add(edit self, monomial: [Atom], coefficient: Fraction) {
  edit total = @coefficients.get_or_insert(monomial, zero)
  total = total.plus(coefficient)
  if total.is_zero() { _ = @coefficients.swap_remove(monomial) }
}

// Adds `other` times `factor` times `monomial`.
fn Polynomial.add_multiple(edit self, other: Polynomial, factor: Fraction, monomial: [Atom] = []) {
  if factor.is_zero() { return }
  for own, coefficient in other.coefficients {
    if monomial.is_empty() {
      @add(own, coefficient.times(factor))
    } else {
      @add((own + monomial).sorted(), coefficient.times(factor))
    }
  }
}

pub fn Polynomial.size(self) -> Size { @coefficients.size }

pub fn Polynomial.degree(self) -> Size {
  @coefficients.map((monomial, _) => monomial.size).max() else 0
}

pub fn Polynomial.atoms(self) -> Set<Atom> {
  var atoms = Set<Atom>()
  for monomial, _ in @coefficients { atoms.extend(monomial) }
  atoms
}

pub fn Polynomial.plus(take self, other: Polynomial) -> Polynomial {
  var sum = self
  sum.add_multiple(other, one)
  sum
}

pub fn Polynomial.times(self, other: Polynomial) -> Polynomial {
  var product = Polynomial {}
  for monomial, coefficient in @coefficients { product.add_multiple(other, coefficient, monomial) }
  product
}

// Returns an equal polynomial, given that `known` equals `value`, with as little of `unwanted` in
// it as it can. `unwanted` has to be in `known`, and not in `value`.
pub fn Polynomial.rewritten(
  self,
  known: Polynomial,
  value: Polynomial,
  unwanted: Atom,
) -> Polynomial {
  lead = known.coefficients.keys()
      .max_by(monomial => (monomial.count(each => each == unwanted), monomial.size, monomial[..]))
    else panic("`known` has an atom")
  var difference = copy known, result = copy self
  difference.add_multiple(value, one.negated())
  for _ in 0..max_rewrites {
    multiples = result.coefficients.filter_map(
      (monomial, coefficient) => (try divided(monomial, lead), coefficient)
    )
    (rest, coefficient) =
      multiples.max_by(((rest, _)) => rest.count(each => each == unwanted)) else break
    result.add_multiple(difference, coefficient.over(known.coefficients[lead]).negated(), rest)
  }

  result
}

fn divided(monomial: [Atom], divisor: [Atom]) -> Monomial? {
  var rest: Monomial = copy monomial
  for each in divisor { _ = rest.remove(try rest.find(each)) }
  rest
}

// Bounds the polynomial, given bounds on each of its atoms.
pub fn Polynomial.bounds(
  self,
  ranges: Map<Atom, Interval>,
  corners: Int = max_corners,
) -> Interval {
  plain = @bounds_by_monomial(ranges)
  (unknown, low, high) = @most_shared(ranges) else return plain
  degree = @coefficients.map((monomial, _) => monomial.count(each => each == unknown)).max()
    else panic("it has an atom")
  if corners <= degree { return plain }

  parts =
    @bernstein(unknown, degree, low, high).map(part => part.bounds(ranges, corners / (degree + 1)))
  var hull = parts[0]
  for part in parts[1..] { hull = hull.hull(part) }
  hull.intersection(plain)
}

fn Polynomial.bounds_by_monomial(self, ranges: Map<Atom, Interval>) -> Interval {
  var sum = interval.exactly(zero)
  for monomial, coefficient in @coefficients {
    var product = interval.exactly(coefficient)
    for run in monomial.chunks_by(each => each) {
      product = product.times(ranges[run[0]].power(run.size))
    }

    sum = sum.plus(product)
  }

  sum
}

// The atom with a finite range that's in the most monomials, if that's more than one.
fn Polynomial.most_shared(self, ranges: Map<Atom, Interval>) -> (Atom, Fraction, Fraction)? {
  var uses = Map<Atom, Int>()
  for monomial, _ in @coefficients {
    for run in monomial.chunks_by(each => each) { uses.increment(run[0]) }
  }

  shared = uses.filter_map((unknown, count) => if count > 1 {
    (unknown, try ranges[unknown].low, try ranges[unknown].high)
  } else {
    none
  })

  shared.max_by(((unknown, _, _)) => uses[unknown])
}

// Returns the Bernstein coefficients in one atom, which are polynomials in the others. While the
// atom is from `low` to `high`, this polynomial is a weighted average of them.
fn Polynomial.bernstein(
  self,
  unknown: Atom,
  degree: Int,
  low: Fraction,
  high: Fraction,
) -> List<Polynomial> {
  var by_power = List.filled(degree + 1, Polynomial {})
  for monomial, coefficient in @coefficients {
    rest = monomial.filter(each => each != unknown)
    by_power[monomial.size - rest.size].add(rest, coefficient)
  }

  // This is Horner's rule: multiply by the atom, and add the next lower power's coefficient.
  var parts: List<Polynomial> = [by_power[degree]]
  for n in 1..=degree {
    var next = List.filled(n + 1, by_power[degree - n])
    for i, part in parts {
      next[i].add_multiple(part, low.times(whole(n - i)).over(whole(n)))
      next[i + 1].add_multiple(part, high.times(whole(i + 1)).over(whole(n)))
    }

    parts = next
  }

  parts
}
