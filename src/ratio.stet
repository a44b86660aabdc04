// The rational numbers as a textbook defines them. Claims use these to say what exact arithmetic
// means, and none of this is built into the program.

// The number top / bottom. It needn't be in lowest terms.
pub spec data Ratio { top: Int, bottom: Int }

pub spec fn Ratio.is_number(self) -> Bool { @bottom > 0 }

pub spec fn Ratio.equals(self, other: Ratio) -> Bool { @top * other.bottom == other.top * @bottom }

pub spec fn Ratio.is_at_most(self, other: Ratio) -> Bool {
  @top * other.bottom <= other.top * @bottom
}

pub spec fn Ratio.negated(self) -> Ratio { Ratio { top: -@top, bottom: @bottom } }

pub spec fn Ratio.plus(self, other: Ratio) -> Ratio {
  Ratio { top: @top * other.bottom + other.top * @bottom, bottom: @bottom * other.bottom }
}

pub spec fn Ratio.times(self, other: Ratio) -> Ratio {
  Ratio { top: @top * other.top, bottom: @bottom * other.bottom }
}

pub spec fn Ratio.inverse(self) -> Ratio {
  if @top < 0 {
    Ratio { top: -@bottom, bottom: -@top }
  } else {
    Ratio { top: @bottom, bottom: @top }
  }
}

pub proof fn order_is_transitive(a: Ratio, b: Ratio, c: Ratio) {
  require a.is_number(), b.is_number(), c.is_number()
  claim if a.is_at_most(b) and b.is_at_most(c) { a.is_at_most(c) }
}

pub proof fn sums_keep_order(a: Ratio, b: Ratio, c: Ratio, d: Ratio) {
  require a.is_number(), b.is_number(), c.is_number(), d.is_number()
  require a.is_at_most(b), c.is_at_most(d)
  claim a.plus(c).is_at_most(b.plus(d))
}

pub proof fn scaling_keeps_order(a: Ratio, b: Ratio, factor: Ratio) {
  require a.is_number(), b.is_number(), factor.is_number(), a.is_at_most(b), factor.top >= 0
  claim a.times(factor).is_at_most(b.times(factor))
}

// Both x * y and the bound are compared with x * limit.
pub proof fn product_is_bounded(x: Ratio, y: Ratio, end: Ratio, limit: Ratio) {
  require x.is_number(), y.is_number(), end.is_number(), limit.is_number()
  require x.top >= 0, y.is_at_most(limit)
  require if limit.top > 0 { x.is_at_most(end) } else { end.is_at_most(x) }
  claim x.times(y).is_at_most(end.times(limit))

  scaling_keeps_order(y, limit, x)
  if limit.top > 0 {
    scaling_keeps_order(x, end, limit)
  } else {
    scaling_keeps_order(end, x, limit.negated())
  }

  order_is_transitive(x.times(y), x.times(limit), end.times(limit))
}
