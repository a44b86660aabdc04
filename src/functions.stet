// Logarithms, exponentials and roots. Their values are seldom fractions, so this works out ranges
// that hold them, to as many significant digits as are asked for.
import big { Integer }
import ./fraction { Fraction, one, whole, zero }
import ./interval { Interval }
import ./rounding
import ./series { Way }
import ./work { Work }

// A formula's own exponents are far less. Undoing x^0.0001 would take a greater one.
const max_exact_exponent = 1000

// A power multiplies the error in a logarithm by the size of its exponent.
const spare_digits = 6

// A formula only has a power here if its exponent isn't whole. A root is one of those.
pub type Function = ln | log10 | exp | power(exponent: Fraction)

const positive = Interval { low: zero, high: none, skips_zero: true }
const not_negative = Interval { low: zero, high: none }
const nothing = Interval { low: zero, high: zero, skips_zero: true }

// An operation that has no value if its input, or its divisor, is on these sides of zero.
pub table Fault | if_negative: Bool | if_zero: Bool {
  division      | false             | true
  logarithm     | true              | true
  root          | true              | false
}

pub fn Fault.may_occur(self, inputs: Interval) -> Bool {
  (@if_negative and inputs.may_be_negative()) or (@if_zero and inputs.may_be_zero())
}

pub fn Fault.must_occur(self, inputs: Interval) -> Bool {
  not inputs.may_be_positive()
    and (@if_negative or not inputs.may_be_negative())
    and (@if_zero or not inputs.may_be_zero())
}

pub fn Function.fault(self) -> Fault? {
  match self {
    :ln | :log10 => :logarithm
    :exp => none
    :power(_) => :root
  }
}

// The inputs for which it has a value.
fn Function.domain(self) -> Interval {
  match self {
    :ln | :log10 => positive
    :exp => interval.everything
    :power(exponent) => if exponent.sign() > 0 { not_negative } else { positive }
  }
}

// Its value, if that's a fraction and isn't too long to work out.
pub fn Function.exact(self, x: Fraction) -> Fraction? {
  if @domain().intersection(interval.exactly(x)).is_empty() { return none }
  match self {
    :ln => if x == one { zero } else { none }
    :log10 => whole((try tens_in(x.top())) - (try tens_in(x.bottom())))
    :exp => if x.is_zero() { one } else { none }
    :power(exponent) => exact_power(x, exponent)
  }
}

// Returns k if this number is 10^k.
fn tens_in(n: Integer) -> Int? {
  twos = try n.magnitude.trailing_zeros()
  if 3 * twos > n.magnitude.bit_length() { return none }
  if whole(10).power(Size(twos)).top() == n { twos } else { none }
}

fn exact_power(x: Fraction, exponent: Fraction) -> Fraction? {
  if x.is_zero() or x == one { return x }
  if whole(max_exact_exponent).is_below(exponent.max(exponent.negated())) { return none }
  (times, degree) = (try exponent.top().to_int(), try exponent.bottom().to_int())
  root = fraction.of_integers(try exact_root(x.top(), degree), try exact_root(x.bottom(), degree))
  if not root.length_of_power(Size(times.abs())).is_affordable() { return none }
  (if times < 0 { root.inverse() } else { root }).power(Size(times.abs()))
}

// This is Newton's method, whose guesses fall until they reach the root's whole part.
fn exact_root(n: Integer, degree: Int) -> Integer? {
  claim if n.value() > 1 and degree > 0 and result is some(root) {
    big.power(root.value(), degree) == n.value()
  }

  bits = n.magnitude.bit_length()
  if n.to_int() == 1 { return n }
  if bits <= degree { return none }
  var guess = Integer.from_int(1).shl(Size(bits.ceil_div(degree)))
  while not work.is_spent() {
    Work.spend(400 + 2 * fraction.steps_to_multiply(n, n))
    rest = guess.pow(Size(degree - 1))
    next = floor_of(guess.mul_int(degree - 1).add(floor_of(n, rest)), Integer.from_int(degree))
    if next.compare(guess) >= 0 {
      return if rest.mul(guess) == n { guess } else { none }
    }

    guess = next
  }

  none
}

fn floor_of(top: Integer, bottom: Integer) -> Integer {
  top.div_rounded(bottom, :floor) else panic("a guess isn't zero")
}

// Covers its value for each of these inputs that it has one for.
pub fn Function.image(self, inputs: Interval, digits: Size) -> Interval {
  var inside = inputs.intersection(@domain())
  if inside.is_empty() { return nothing }
  if not rounding.length_for(inside).is_affordable(count: 4) { inside = inside.coarse() }
  (least, greatest) = if self is :power(exponent) and exponent.sign() < 0 {
    (inside.high, inside.low)
  } else {
    (inside.low, inside.high)
  }

  range = Interval { low: @bound(least, digits, :down), high: @bound(greatest, digits, :up) }
  match self {
    :ln | :log10 => range
    :exp => range.intersection(positive)
    :power(_) => range.intersection(if inside.may_be_zero() { not_negative } else { positive })
  }
}

// A bound on its value at one end of a range. As in a range, none is infinite.
fn Function.bound(self, end: Fraction?, digits: Size, way: Way) -> Fraction? {
  x = try end
  if @exact(x) is some(value) { return value }
  if x.is_zero() { return none }
  value = try match self {
    :ln => series.ln(x, digits, way)
    :log10 => {
      natural = try series.ln(x, digits, way)
      divisor_way = if natural.sign() < 0 { way } else { way.opposite() }
      natural.over(try series.ln(whole(10), digits, divisor_way))
    }
    :exp => series.exp(x, digits, way)
    :power(exponent) => {
      inner_way = if exponent.sign() < 0 { way.opposite() } else { way }
      series.exp(exponent.times(try series.ln(x, digits + spare_digits, inner_way)), digits, way)
    }
  }

  if not value.length().divided(value.length()).is_affordable(count: 2) { return none }
  if way == :down { rounding.down(value, digits) } else { rounding.up(value, digits) }
}

// Covers each input that gives one of these values.
pub fn Function.preimage(self, values: Interval, digits: Size) -> Interval {
  match self {
    :ln => Function.exp.image(values, digits)
    :log10 => positive.intersection(Interval {
      low: power_of_ten(values.low, digits, :down),
      high: power_of_ten(values.high, digits, :up),
    })
    :exp => Function.ln.image(values, digits)
    :power(exponent) => Function.power(exponent.inverse()).image(values, digits)
  }
}

fn power_of_ten(end: Fraction?, digits: Size, way: Way) -> Fraction? {
  Function.power(try end).bound(whole(10), digits, way)
}

// Covers the slope of the line between any two of its points whose inputs are among these. By the
// mean value theorem, that's its own slope somewhere between them. It's never empty, even for a
// root whose input can only be zero, where any slope will do.
pub fn Function.slopes(self, inputs: Interval, digits: Size) -> Interval {
  inside = inputs.intersection(if self == :exp { interval.everything } else { positive })
  if inside.is_empty() { return interval.exactly(one) }
  match self {
    :ln => inside.inverse()
    :log10 => inside.times(Function.ln.image(interval.exactly(whole(10)), digits)).inverse()
    :exp => @image(inside, digits)
    :power(exponent) =>
      interval.exactly(exponent).times(Function.power(exponent.minus(one)).image(inside, digits))
  }
}
