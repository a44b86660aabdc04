// The rational numbers, with one spelling for each so that `==` compares them. Claims use these to
// say what a formula or a term is worth, and none of this is built into the program.
import ./ratio { Ratio }

part proofs/number

pub spec type Number { pub readonly ratio: Ratio }
  claim @ratio.is_number() and lowest(@ratio) == @ratio

pub spec fn of(r: Ratio) -> Number {
  opaque

  require r.is_number()

  proof lowest_is_unique(lowest(r), r)

  Number { ratio: lowest(r) }
}

pub spec fn whole(n: Int) -> Number {
  opaque
  of(Ratio { top: n, bottom: 1 })
}

pub inline spec fn zero() -> Number { whole(0) }

pub inline spec fn one() -> Number { whole(1) }

pub spec fn Number.plus(self, other: Number) -> Number {
  opaque
  of(@ratio.plus(other.ratio))
}

pub spec fn Number.times(self, other: Number) -> Number {
  opaque
  of(@ratio.times(other.ratio))
}

pub spec fn Number.negated(self) -> Number {
  opaque
  of(@ratio.negated())
}

// Zero has none, and gets itself.
pub spec fn Number.inverse(self) -> Number {
  opaque
  if @ratio.top == 0 { self } else { of(@ratio.inverse()) }
}

pub inline spec fn Number.minus(self, other: Number) -> Number { @plus(other.negated()) }

pub inline spec fn Number.over(self, other: Number) -> Number { @times(other.inverse()) }

pub spec fn Number.power(self, exponent: Int) -> Number {
  if exponent <= 0 { one() } else { @times(@power(exponent - 1)) }
}

pub spec fn Number.is_at_most(self, other: Number) -> Bool {
  opaque
  @ratio.is_at_most(other.ratio)
}

pub inline spec fn Number.is_below(self, other: Number) -> Bool { not other.is_at_most(self) }

pub inline spec fn Number.is_between(self, low: Number, high: Number) -> Bool {
  low.is_at_most(self) and @is_at_most(high)
}

// It's between these two, whichever is the smaller.
pub inline spec fn Number.is_among(self, a: Number, b: Number) -> Bool {
  @is_between(a, b) or @is_between(b, a)
}

pub inline spec fn Number.min(self, other: Number) -> Number {
  if @is_at_most(other) { self } else { other }
}

pub inline spec fn Number.max(self, other: Number) -> Number {
  if @is_at_most(other) { other } else { self }
}

pub spec fn Number.floor(self) -> Int {
  opaque
  @ratio.top.floor_div(@ratio.bottom)
}

pub spec fn Number.is_whole(self) -> Bool { self == whole(@floor()) }
