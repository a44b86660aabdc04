// Bounds exponentials and logarithms by their series. Every operation rounds the same way, so the
// result is on that side of the true value however few digits are asked for.
import big { Integer }
import ./fraction { Fraction, one, zero }
import ./work { Work }

// These make up for what rounding each operation loses.
const spare_bits = 16

// Whether a bound is below the true value or above it.
pub table Way | rounding: Round {
  down        | :floor
  up          | :ceiling
}

pub fn Way.opposite(self) -> Way {
  if self == :down { :up } else { :down }
}

// A bound on e^x. Returns none if the work runs out, or if it's above a number too large to write.
pub fn exp(x: Fraction, digits: Size, way: Way) -> Fraction? {
  if x.sign() < 0 {
    inverse = exp(x.negated(), digits, way.opposite())
      else return if way == :down { zero } else { one }
    return inverse.inverse()
  }

  // A result only gets ten times as many digits as were asked for. e^2.5 is more than 10.
  if fraction.whole(25 * digits).is_below(x) {
    return if way == :down { fraction.whole(10).power(10 * digits) } else { none }
  }

  // e^x is the square of e^(x/2), and the series is quick once x is well below 1/2.
  halvings = Size(max(bits_in(x) + 1, 0) + digits.isqrt() + 1)
  fixed = Fixed.of(digits, extra_bits: halvings, way)
  small = fixed.quotient(x.top(), x.bottom().shl(halvings))
  var sum = fixed.one(), term = fixed.one(), n = 0
  while not is_negligible(term) {
    if work.is_spent() { return none }
    n += 1
    term = fixed.share(fixed.product(term, small), n)
    sum = sum.add(term)
  }

  // Each later term is at most half of the one before, so together they're no more than the last.
  if way == :up { sum = sum.add(term) }
  for _ in 0..halvings {
    if work.is_spent() { return none }
    sum = fixed.product(sum, sum)
  }

  fixed.fraction(sum)
}

// A bound on the natural logarithm. Returns none if the work runs out.
pub fn ln(x: Fraction, digits: Size, way: Way) -> Fraction? {
  require x.sign() > 0

  if x.is_below(one) {
    return (try ln(x.inverse(), digits, way.opposite())).negated()
  }

  // x is 2^doublings times a number from 1 to 2.
  var doublings = Size(bits_in(x))
  if x.top().compare(x.bottom().shl(doublings)) < 0 { doublings -= 1 }
  (top, bottom) = (x.top(), x.bottom().shl(doublings))

  // Near 1, the logarithm starts with as many zeros as x - 1 does.
  zeros = bottom.magnitude.bit_length() - top.sub(bottom).magnitude.bit_length()
  fixed = Fixed.of(digits, extra_bits: if doublings == 0 { Size(zeros) } else { 0 }, way)
  var sum = try fixed.ln(top, bottom)
  if doublings > 0 {
    sum = sum.add((try fixed.ln(Integer.from_int(2), Integer.from_int(1))).mul_int(doublings))
  }

  fixed.fraction(sum)
}

// It's less than 1 away from the logarithm in base 2.
fn bits_in(x: Fraction) -> Int {
  x.top().magnitude.bit_length() - x.bottom().magnitude.bit_length()
}

fn is_negligible(term: Integer) -> Bool { term.magnitude.bit_length() <= 1 }

// Arithmetic on numbers from zero up, which are counted in units of 1 / 2^bits.
type Fixed { bits: Size, way: Way }

fn Fixed.of(digits: Size, extra_bits: Size, way: Way) -> Fixed {
  Fixed { bits: digits * 10 / 3 + extra_bits + spare_bits, way }
}

fn Fixed.one(self) -> Integer { Integer.from_int(1).shl(@bits) }

fn Fixed.fraction(self, units: Integer) -> Fraction { fraction.of_integers(units, @one()) }

// `units` is top / bottom, or is on the side of it that this rounds to.
spec fn Fixed.bounds(self, units: Integer, top: Int, bottom: Int) -> Bool {
  if @way == :down { units.value() * bottom <= top } else { top <= units.value() * bottom }
}

spec fn Fixed.scale(self) -> Int { big.power(2, @bits) }

fn Fixed.quotient(self, top: Integer, bottom: Integer) -> Integer {
  claim if bottom.value() > 0 { @bounds(result, top.value() * @scale(), bottom.value()) }

  shifted = top.shl(@bits)
  Work.spend(200 + 2 * fraction.steps_to_multiply(shifted, bottom))
  shifted.div_rounded(bottom, @way.rounding) else panic("a denominator isn't zero")
}

fn Fixed.product(self, a: Integer, b: Integer) -> Integer {
  claim @bounds(result, a.value() * b.value(), @scale())

  Work.spend(100 + 2 * fraction.steps_to_multiply(a, b))
  exact = a.mul(b)
  if @way == :down { exact.shr(@bits) } else { exact.neg().shr(@bits).neg() }
}

fn Fixed.share(self, units: Integer, parts: Int) -> Integer {
  claim if parts > 0 { @bounds(result, units.value(), parts) }

  Work.spend(150 + 12 * units.magnitude.limbs.size)
  units.div_rounded(Integer.from_int(parts), @way.rounding) else panic("there's at least one part")
}

// The logarithm of top / bottom, which is from 1 to 2. That's twice z + z^3/3 + z^5/5 + ..., where
// z is (top - bottom) / (top + bottom).
fn Fixed.ln(self, top: Integer, bottom: Integer) -> Integer? {
  z = @quotient(top.sub(bottom), top.add(bottom))
  square = @product(z, z)
  var sum = copy z, power = z, n = 1
  while not is_negligible(power) {
    if work.is_spent() { return none }
    n += 2
    power = @product(power, square)
    sum = sum.add(@share(power, n))
  }

  // z is at most 1/3, so the later terms together are less than the last power.
  if @way == :up { sum = sum.add(power) }
  sum.shl(1)
}
