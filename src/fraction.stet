// Exact fractions of any size.
import big { Integer }
import ./number { Number }
import ./ratio { Ratio }
import ./work { Work }

part length, proofs/fraction

// Two of these can be multiplied, and two such products added, without overflowing an Int.
const max_small = 2_000_000_000

type Small = Int where -max_small <= it <= max_small

// Most fractions are small, and those take no memory of their own.
type Parts = small(top: Small, bottom: Small) | large(Frozen<LargeParts>)
data LargeParts { top: Integer, bottom: Integer }

// It's in lowest terms, and small if it can be, so `==` compares values.
pub type Fraction { parts: Parts }
  claim @value().is_number()

pub spec fn Fraction.value(self) -> Ratio {
  match @parts {
    :small(top, bottom) => Ratio { top, bottom }
    :large(parts) => Ratio { top: parts.top.value(), bottom: parts.bottom.value() }
  }
}

// `value` as a Number, which is what claims about formulas and terms use.
pub spec fn Fraction.number(self) -> Number {
  opaque

  claim result.is_spelled(@value())

  proof number.spell_ratio(@value())

  number.of(@value())
}

pub const zero = Fraction { parts: :small(0, 1) }
pub const one = Fraction { parts: :small(1, 1) }

pub fn whole(n: Int) -> Fraction {
  claim result.number() == number.whole(n) by {
    is_worth(result, number.whole(n), Ratio { top: n, bottom: 1 })
  }

  of_integers(Integer.from_int(n), Integer.from_int(1))
}

fn of_ints(top: Int, bottom: Int) -> Fraction {
  require top > Int.min_value(), bottom > 0
  claim result.value().equals(Ratio { top, bottom })

  Work.spend(35)
  common = top.gcd(bottom)
  (lowest_top, lowest_bottom) = (top / common, bottom / common)
  if Small.of(lowest_top) is some(small_top) and Small.of(lowest_bottom) is some(small_bottom) {
    return Fraction { parts: :small(small_top, small_bottom) }
  }

  parts = LargeParts { top: Integer.from_int(lowest_top), bottom: Integer.from_int(lowest_bottom) }
  Fraction { parts: :large(Frozen.of(parts)) }
}

pub fn of_integers(top: Integer, bottom: Integer) -> Fraction {
  require bottom.sign() > 0
  claim result.value().equals(Ratio { top: top.value(), bottom: bottom.value() })

  common = top.magnitude.gcd(bottom.magnitude).to_integer()
  Work.spend(length_of(top, bottom).steps_to_reduce(limbs_in(common)))
  parts = LargeParts { top: divide_exactly(top, common), bottom: divide_exactly(bottom, common) }
  if to_small(parts.top) is some(small_top) and to_small(parts.bottom) is some(small_bottom) {
    return Fraction { parts: :small(small_top, small_bottom) }
  }

  Fraction { parts: :large(Frozen.of(parts)) }
}

fn to_small(n: Integer) -> Small? { Small.of(try n.to_int()) }

fn divide_exactly(n: Integer, divisor: Integer) -> Integer {
  claim result.value() * divisor.value() == n.value()

  division = n.div_rem_truncated(divisor) else panic("a common divisor isn't zero")
  if not division.remainder.is_zero() { panic("a common divisor leaves no remainder") }
  division.quotient
}

pub fn Fraction.is_small(self) -> Bool { @parts is :small(_, _) }

pub fn Fraction.top(self) -> Integer {
  claim result.value() == @value().top

  match @parts {
    :small(top, _) => Integer.from_int(top)
    :large(parts) => parts.top
  }
}

pub fn Fraction.bottom(self) -> Integer {
  claim result.value() == @value().bottom

  match @parts {
    :small(_, bottom) => Integer.from_int(bottom)
    :large(parts) => parts.bottom
  }
}

pub fn Fraction.sign(self) -> Int {
  claim result == if @value().top < 0 { -1 } else if @value().top == 0 { 0 } else { 1 }
  claim (result < 0) == @number().is_below(number.zero()),
      (result == 0) == (@number() == number.zero()) by {
    number.signs(@number(), @value())
  }

  match @parts {
    :small(top, _) => top.sign()
    :large(parts) => parts.top.sign()
  }
}

pub fn Fraction.is_zero(self) -> Bool {
  claim result == (@number() == number.zero())

  @sign() == 0
}

pub fn Fraction.is_below(self, other: Fraction) -> Bool {
  claim result == not other.value().is_at_most(@value())
  claim result == @number().is_below(other.number())

  if @parts is :large(_) or other.parts is :large(_) {
    Work.spend(@length().steps_to_cross(other.length()))
  }

  @is_below_for_free(other)
}

// For a `where`, which can't count its work.
pub fn Fraction.is_below_for_free(self, other: Fraction) -> Bool {
  claim result == not other.value().is_at_most(@value())
  claim result == @number().is_below(other.number())

  if @parts is :small(a, b) and other.parts is :small(c, d) { return a * d < c * b }
  @top().mul(other.bottom()).compare(other.top().mul(@bottom())) < 0
}

pub fn Fraction.min(self, other: Fraction) -> Fraction {
  claim result.number() == @number().min(other.number())

  if other.is_below(self) { other } else { self }
}

pub fn Fraction.max(self, other: Fraction) -> Fraction {
  claim result.number() == @number().max(other.number())

  if @is_below(other) { other } else { self }
}

pub fn Fraction.negated(self) -> Fraction {
  claim result.value() == @value().negated()
  claim result.number() == @number().negated() by {
    number.spell_negation(@number(), @value())
    is_worth(result, @number().negated(), @value().negated())
  }

  match @parts {
    :small(top, bottom) => Fraction { parts: :small(-top, bottom) }
    :large(parts) => {
      Fraction {
        parts: :large(Frozen.of(LargeParts { top: parts.top.neg(), bottom: copy parts.bottom })),
      }
    }
  }
}

pub fn Fraction.plus(self, other: Fraction) -> Fraction {
  claim result.value().equals(@value().plus(other.value()))
  claim result.number() == @number().plus(other.number()) by { is_sum(result, self, other) }

  if @parts is :small(a, b) and other.parts is :small(c, d) { return of_ints(a * d + c * b, b * d) }
  Work.spend(@length().steps_to_cross(other.length()))
  top = @top().mul(other.bottom()).add(other.top().mul(@bottom()))
  of_integers(top, @bottom().mul(other.bottom()))
}

pub fn Fraction.minus(self, other: Fraction) -> Fraction {
  claim result.value().equals(@value().plus(other.value().negated()))
  claim result.number() == @number().minus(other.number())

  @plus(other.negated())
}

pub fn Fraction.times(self, other: Fraction) -> Fraction {
  claim result.value().equals(@value().times(other.value()))
  claim result.number() == @number().times(other.number()) by { is_product(result, self, other) }

  if @parts is :small(a, b) and other.parts is :small(c, d) { return of_ints(a * c, b * d) }
  Work.spend(@length().steps_to_multiply(other.length()))
  of_integers(@top().mul(other.top()), @bottom().mul(other.bottom()))
}

pub fn Fraction.inverse(self) -> Fraction {
  require not @is_zero()
  claim result.value().equals(@value().inverse())
  claim result.number() == @number().inverse() by {
    number.spell_inverse(@number(), @value())
    is_worth(result, @number().inverse(), @value().inverse())
  }

  if @parts is :small(top, bottom) { return of_ints(bottom * top.sign(), top.abs()) }
  of_integers(@bottom().mul_int(@sign()), @top().abs())
}

pub fn Fraction.over(self, divisor: Fraction) -> Fraction {
  require not divisor.is_zero()
  claim result.value().equals(@value().times(divisor.value().inverse()))
  claim result.number() == @number().over(divisor.number())

  @times(divisor.inverse())
}

pub fn Fraction.power(self, exponent: Size) -> Fraction {
  claim result.value().equals(Ratio {
    top: big.power(@value().top, exponent),
    bottom: big.power(@value().bottom, exponent),
  })

  claim result.number() == @number().power(exponent) by {
    spell_power(@number(), @value(), exponent)
    is_worth(result, @number().power(exponent), power_of(@value(), exponent))
  }

  half = @length_of_power(exponent / 2)
  Work.spend(2 * half.steps_to_multiply(half))
  of_integers(@top().pow(exponent), @bottom().pow(exponent))
}

pub fn Fraction.floor(self) -> Fraction {
  claim result.number() == number.whole(@number().floor())
  claim result.number().is_at_most(@number()) by {
    number.floor_is_greatest(@number(), @number().floor())
  }

  claim every x: Number {
    if x.is_whole() and x.is_at_most(@number()) { x.is_at_most(result.number()) }
  } by {
    number.whole_gap(x, @number())
  }

  claim every x: Number {
    if x.is_whole() and @number().is_below(x) { result.number().plus(number.one()).is_at_most(x) }
  } by {
    number.whole_gap(x, @number())
  }

  division = @top().div_rem_floor(@bottom()) else panic("a denominator isn't zero")
  floor = of_integers(division.quotient, Integer.from_int(1))
  proof {
    n = division.quotient.value()
    number.floor_is(@number(), @value(), n)
    is_worth(floor, number.whole(n), Ratio { top: n, bottom: 1 })
  }

  floor
}

pub fn Fraction.ceiling(self) -> Fraction {
  claim every x: Number {
    if x.is_whole() and @number().is_at_most(x) { result.number().is_at_most(x) }
  } by {
    number.whole_gap_below(x, @number())
  }

  claim every x: Number {
    if x.is_whole() and x.is_below(@number()) { x.is_at_most(result.number().minus(number.one())) }
  } by {
    number.whole_gap_below(x, @number())
  }

  @negated().floor().negated()
}

// The nearest decimal with this many places. A half goes away from zero.
pub fn Fraction.to_places(self, places: Size) -> Fraction {
  claim result.value().equals(@value().rounded(big.power(10, places)))

  scale = Integer.from_int(10).pow(places)
  scaled = @top().mul(scale)
  Work.spend(2 * steps_to_multiply(scaled, @bottom()))
  units = scaled.div_rounded(@bottom(), :half_up) else panic("a denominator isn't zero")
  of_integers(units, scale)
}

pub fn Fraction.is_whole(self) -> Bool {
  claim if result { @value().bottom == 1 }
  claim if result { @number().is_whole() }

  @bottom().to_int() == 1
}

// Reads digits with an optional decimal point, such as 12 or 0.25.
pub fn parse_decimal(text: Str) -> Fraction? {
  (digits, after_point) = text.cut('.')
  if digits.is_empty() or after_point == "" { return none }
  places = after_point else ""
  top = try big.Nat.parse_decimal(digits + places, max_digits: text.size)
  of_integers(top.to_integer(), Integer.from_int(10).pow(places.size))
}

// A fraction prints exactly: as a decimal if it has one that ends, and otherwise as in 1/3.
pub Fraction is Shown {
  fn text(self) -> Text {
    // A denominator that divides any power of ten divides this one.
    places = Size(@bottom().magnitude.bit_length())
    scaled = @top().mul(Integer.from_int(10).pow(places)).div_rem_truncated(@bottom())
      else panic("a denominator isn't zero")
    if not scaled.remainder.is_zero() { return "{@top()}/{@bottom()}" }

    digits = scaled.quotient.abs().decimal().pad_start(places + 1, fill: '0')
    point = digits.size - places
    sign = if @sign() < 0 { "-" } else { "" }
    var text = "{sign}{digits[..point]}.{digits[point..]}"
    while text.ends_with("0") { _ = text.pop() }
    text.trim_suffix(".")
  }
}
