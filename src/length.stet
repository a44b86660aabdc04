// How long a fraction is, and so how many steps it takes to work with. The weights were measured.
part of fraction

// Arithmetic on this many limbs is quick enough to finish after the work has run out.
const short_limbs = 8

// That's about 5,000 digits. If a shorter number is refused, it's only for want of work.
const long_limbs = 256

// These count limbs, which are digits in base 2^64.
pub data Length { top: Int, bottom: Int }

fn limbs_in(n: Integer) -> Int { n.magnitude.limbs.size }

fn length_of(top: Integer, bottom: Integer) -> Length {
  Length { top: limbs_in(top), bottom: limbs_in(bottom) }
}

pub fn Fraction.length(self) -> Length {
  match @parts {
    :small(_, _) => Length { top: 1, bottom: 1 }
    :large(parts) => length_of(parts.top, parts.bottom)
  }
}

pub fn Fraction.length_of_power(self, exponent: Size) -> Length {
  Length { top: limbs_in_power(@top(), exponent), bottom: limbs_in_power(@bottom(), exponent) }
}

fn limbs_in_power(base: Integer, exponent: Size) -> Int {
  bits = base.magnitude.bit_length()
  if bits <= 1 { 1 } else { bits * exponent / 64 + 1 }
}

pub fn Length.max(self, other: Length) -> Length {
  Length { top: max(@top, other.top), bottom: max(@bottom, other.bottom) }
}

// The longest that a sum or a product of two such fractions can be.
pub fn Length.joined(self, other: Length) -> Length {
  Length {
    top: max(@top + max(other.top, other.bottom), @bottom + other.top),
    bottom: @bottom + other.bottom,
  }
}

// The same for this many that are as long as each other.
pub fn Length.repeated(self, count: Int) -> Length {
  Length { top: max(@top, @bottom) * count, bottom: @bottom * count }
}

fn Length.inverse(self) -> Length { Length { top: @bottom, bottom: @top } }

// The longest that a quotient can be. Two long integers are quick to multiply, but slow to divide.
pub fn Length.divided(self, divisor: Length) -> Length { @joined(divisor.inverse()) }

// The most that an operation takes if its result is this long.
pub fn Length.steps(self) -> Int {
  (shorter, longer) = (min(@top, @bottom), max(@top, @bottom))
  shorter * (350 + 3 * shorter) + longer * min(20 + 2 * longer, 1700)
}

// Whether there's work left to make this many fractions that are this long. An operation can't be
// stopped once it has begun, so this has to be asked wherever numbers may grow.
pub fn Length.is_affordable(self, count: Int = 1) -> Bool {
  @top + @bottom <= short_limbs or @allows(@steps().saturating_mul(count))
}

pub fn Length.steps_to_print(self) -> Int {
  // A decimal that ends may have three times the digits of its denominator.
  limbs = @top + 3 * @bottom
  500 + limbs * min(50 + 2 * limbs, 2500)
}

// Spends what it will take to print a fraction this long, or returns false if that's too much.
pub fn Length.pay_to_print(self) -> Bool {
  if @top + @bottom > short_limbs and not @allows(@steps_to_print()) { return false }
  Work.spend(@steps_to_print())
  true
}

fn Length.allows(self, steps: Int) -> Bool {
  if steps <= Work.left() / 4 { return true }
  if @top + @bottom > long_limbs and not work.is_spent() { Work.refuse() }
  false
}

// Long multiplication gives way to a method whose time grows about as the length does.
fn steps_for_product(a: Int, b: Int) -> Int { 20 + max(a, b) * min(min(a, b) / 2 + 2, 400) }

pub fn steps_to_multiply(a: Integer, b: Integer) -> Int {
  steps_for_product(limbs_in(a), limbs_in(b))
}

fn Length.steps_to_multiply(self, other: Length) -> Int {
  steps_for_product(@top, other.top) + steps_for_product(@bottom, other.bottom)
}

// To multiply each top by the other's bottom.
fn Length.steps_to_cross(self, other: Length) -> Int {
  steps_for_product(@top, other.bottom) + steps_for_product(@bottom, other.top)
}

// To find a common divisor of this many limbs, and divide by it. This is most of the work.
fn Length.steps_to_reduce(self, common: Int) -> Int {
  (shorter, longer) = (min(@top, @bottom), max(@top, @bottom))
  euclid = if shorter <= 1 { 0 } else { (shorter - common + 1) * (350 + 3 * (shorter + common)) }
  150 + euclid + longer * min(8 + 2 * shorter, 1500)
}
