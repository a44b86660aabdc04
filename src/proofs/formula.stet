// Facts about curves: their pieces meet, and they're no steeper than their steepest line.
part of formula

// These are the worths of the first nodes.
spec fn Formula.has_worths(self, page: [Fraction], values: [Value]) -> Bool {
  every id in 0..values.size { values[id].agrees_with(@worth(id, exact(page))) }
}

// Whether x is between the ends of the piece that ends at the point `next`.
pub spec fn Curve.spans(self, next: Int, x: Number) -> Bool {
  0 <= next <= @points.size
    and (next == 0 or @points[next - 1].x.number().is_at_most(x))
    and (next == @points.size or x.is_at_most(@points[next].x.number()))
}

pub proof fn inputs_rise(curve: Curve, i: Int, j: Int) {
  require 0 <= i < j < curve.points.size
  decreases j
  claim curve.points[i].x.number().is_below(curve.points[j].x.number())

  if i < j - 1 { inputs_rise(curve, i, j - 1) }
}

// Two pieces meet at each point.
pub proof fn pieces_meet(curve: Curve, i: Int) {
  require 0 <= i < curve.points.size

  spec x = curve.points[i].x.number()
  spec y = curve.points[i].y.number()
  claim curve.piece(i, x) == y, curve.piece(i + 1, x) == y

  number.negation(x)
  if i > 0 {
    from = curve.points[i - 1]
    inputs_rise(curve, i - 1, i)
    number.cancels(x, from.x.number())
    number.cancels(y, from.y.number())
    number.divides(y.minus(from.y.number()), x.minus(from.x.number()))
  }
}

pub proof fn on_piece(curve: Curve, next: Int, x: Number) {
  require curve.spans(next, x)
  claim curve.worth(x) == curve.piece(next, x)

  on_piece_from(curve, next, x, 0)
}

proof fn on_piece_from(curve: Curve, next: Int, x: Number, first: Int) {
  require curve.spans(next, x), 0 <= first <= next
  decreases next - first
  claim curve.worth_from(first, x) == curve.piece(next, x)

  if first < next {
    on_piece_from(curve, next, x, first + 1)
    if first < next - 1 { inputs_rise(curve, first, next - 1) }
    pieces_meet(curve, first)
  }
}

// No line of the curve is steeper than these, and nor are its flat ends.
pub spec fn Curve.has_slopes_within(self, least: Number, greatest: Number) -> Bool {
  number.zero().is_between(least, greatest) and every i in 1..@points.size {
    slope_of_line(@points[i - 1], @points[i]).is_between(least, greatest)
  }
}

spec fn Curve.rises_within(self, x: Number, y: Number, least: Number, greatest: Number) -> Bool {
  @worth(y).minus(@worth(x)).is_between(least.times(y.minus(x)), greatest.times(y.minus(x)))
}

spec fn Curve.piece_of(self, x: Number, next: Int) -> Int {
  require 0 <= next <= @points.size, next == 0 or @points[next - 1].x.number().is_at_most(x)
  decreases @points.size - next
  claim @spans(result, x)

  if next < @points.size and @points[next].x.number().is_below(x) {
    @piece_of(x, next + 1)
  } else {
    next
  }
}

proof fn rise_on_piece(
  curve: Curve,
  i: Int,
  x: Number,
  y: Number,
  least: Number,
  greatest: Number,
) {
  require curve.has_slopes_within(least, greatest),
    curve.spans(i, x),
    curve.spans(i, y),
    x.is_at_most(y)
  claim curve.rises_within(x, y, least, greatest)

  is_flat = i == 0 or i == curve.points.size
  slope = if is_flat { number.zero() } else { slope_of_line(curve.points[i - 1], curve.points[i]) }
  prove curve.worth(y).minus(curve.worth(x)) == slope.times(y.minus(x)) by {
    on_piece(curve, i, x)
    on_piece(curve, i, y)
    number.negation(curve.worth(x))
    if not is_flat {
      (start, base) = (curve.points[i - 1].x.number(), curve.points[i - 1].y.number())
      number.offsets_cancel(slope.times(y.minus(start)), slope.times(x.minus(start)), base)
      number.distributes_over_minus(slope, y.minus(start), x.minus(start))
      number.offsets_cancel(y, x, start.negated())
    }
  }

  number.cancels(y, x)
  number.scaling_keeps_order(least, slope, y.minus(x))
  number.scaling_keeps_order(slope, greatest, y.minus(x))
}

proof fn rises_add_up(
  curve: Curve,
  x: Number,
  y: Number,
  z: Number,
  least: Number,
  greatest: Number,
) {
  require curve.rises_within(x, y, least, greatest), curve.rises_within(y, z, least, greatest)
  claim curve.rises_within(x, z, least, greatest)

  (first, second) = (curve.worth(y).minus(curve.worth(x)), curve.worth(z).minus(curve.worth(y)))
  number.gaps_add_up(x, y, z)
  number.gaps_add_up(curve.worth(x), curve.worth(y), curve.worth(z))
  number.distributes(least, y.minus(x), z.minus(y))
  number.distributes(greatest, y.minus(x), z.minus(y))
  number.sums_keep_order(least.times(y.minus(x)), first, least.times(z.minus(y)), second)
  number.sums_keep_order(first, greatest.times(y.minus(x)), second, greatest.times(z.minus(y)))
}

proof fn rise_over_pieces(
  curve: Curve,
  i: Int,
  x: Number,
  j: Int,
  y: Number,
  least: Number,
  greatest: Number,
) {
  require curve.has_slopes_within(least, greatest),
    curve.spans(i, x),
    curve.spans(j, y),
    x.is_at_most(y)
  decreases curve.points.size - i
  claim curve.rises_within(x, y, least, greatest)

  if curve.spans(i, y) {
    rise_on_piece(curve, i, x, y, least, greatest)
  } else {
    edge = curve.points[i].x.number()
    if i + 1 < curve.points.size { inputs_rise(curve, i, i + 1) }
    rise_on_piece(curve, i, x, edge, least, greatest)
    rise_over_pieces(curve, i + 1, edge, j, y, least, greatest)
    rises_add_up(curve, x, edge, y, least, greatest)
  }
}

pub proof fn curve_is_no_steeper(
  curve: Curve,
  x: Number,
  y: Number,
  least: Number,
  greatest: Number,
) {
  require curve.has_slopes_within(least, greatest)

  spec run = y.minus(x)
  spec rise = curve.worth(y).minus(curve.worth(x))
  claim rise.is_among(least.times(run), greatest.times(run))

  (i, j) = (curve.piece_of(x, 0), curve.piece_of(y, 0))
  if x.is_at_most(y) {
    rise_over_pieces(curve, i, x, j, y, least, greatest)
  } else {
    rise_over_pieces(curve, j, y, i, x, least, greatest)
    number.gap_reverses(y, x)
    number.gap_reverses(curve.worth(y), curve.worth(x))
    number.negation_spreads(run, least)
    number.negation_spreads(run, greatest)
    number.negation_spreads(least.times(run), rise)
    number.negation_spreads(rise, greatest.times(run))
  }
}

// On one piece, the curve is on a line, and between the outputs at its ends.
pub proof fn on_line(curve: Curve, i: Int, x: Number) {
  require 0 < i < curve.points.size, curve.spans(i, x)

  spec from = curve.points[i - 1]
  spec to = curve.points[i]
  spec slope = slope_of_line(from, to)
  claim curve.worth(x) == slope.times(x).plus(from.y.number().minus(slope.times(from.x.number())))
  claim curve.worth(x).is_among(from.y.number(), to.y.number())

  (start, base) = (from.x.number(), from.y.number())
  (part, width) = (x.minus(start), to.x.number().minus(start))
  on_piece(curve, i, x)
  pieces_meet(curve, i)
  number.distributes_over_minus(slope, x, start)
  number.sums_swap(slope.times(x), slope.times(start).negated(), base)
  number.cancels(x, start)
  number.adding_keeps_order(x, to.x.number(), start.negated())
  number.scaling_keeps_between(part, number.zero(), width, slope)
  number.adding_keeps_between(slope.times(part), number.zero(), slope.times(width), base)
}
