// The rational numbers as a textbook defines them. Claims use these to say what exact arithmetic
// means, and none of this is built into the program.

// The number top / bottom. It needn't be in lowest terms.
pub spec data Ratio { top: Int, bottom: Int }

pub spec fn Ratio.is_number(self) -> Bool { @bottom > 0 }

pub spec fn Ratio.equals(self, other: Ratio) -> Bool { @top * other.bottom == other.top * @bottom }

pub spec fn Ratio.is_at_most(self, other: Ratio) -> Bool {
  @top * other.bottom <= other.top * @bottom
}

pub spec fn Ratio.negated(self) -> Ratio { Ratio { top: -@top, bottom: @bottom } }

pub spec fn Ratio.plus(self, other: Ratio) -> Ratio {
  Ratio { top: @top * other.bottom + other.top * @bottom, bottom: @bottom * other.bottom }
}

pub spec fn Ratio.times(self, other: Ratio) -> Ratio {
  Ratio { top: @top * other.top, bottom: @bottom * other.bottom }
}

pub spec fn Ratio.inverse(self) -> Ratio {
  if @top < 0 {
    Ratio { top: -@bottom, bottom: -@top }
  } else {
    Ratio { top: @bottom, bottom: @top }
  }
}

// Rounds to a multiple of 1 / parts, by adding half of that to its size and dropping the rest.
pub spec fn Ratio.rounded(self, parts: Int) -> Ratio {
  require @is_number()

  size = (2 * @top.abs() * parts + @bottom).floor_div(2 * @bottom)
  Ratio { top: if @top < 0 { -size } else { size }, bottom: parts }
}

pub proof fn order_is_transitive(a: Ratio, b: Ratio, c: Ratio) {
  require a.is_number(), b.is_number(), c.is_number()
  claim if a.is_at_most(b) and b.is_at_most(c) { a.is_at_most(c) }
}

pub proof fn rounding_keeps_order(a: Ratio, b: Ratio, parts: Int) {
  require a.is_number(), b.is_number(), parts > 0
  claim if a.is_at_most(b) { a.rounded(parts).top <= b.rounded(parts).top }

  x = Ratio { top: 2 * a.top.abs() * parts + a.bottom, bottom: 2 * a.bottom }
  y = Ratio { top: 2 * b.top.abs() * parts + b.bottom, bottom: 2 * b.bottom }
  if a.is_at_most(b) and a.top >= 0 { floor_keeps_order(x, y) }
  if a.is_at_most(b) and b.top < 0 { floor_keeps_order(y, x) }
}

proof fn floor_keeps_order(a: Ratio, b: Ratio) {
  require a.is_number(), b.is_number(), a.is_at_most(b)
  claim a.top.floor_div(a.bottom) <= b.top.floor_div(b.bottom)

  order_is_transitive(Ratio { top: a.top.floor_div(a.bottom), bottom: 1 }, a, b)
}
