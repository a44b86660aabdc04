part of formula

// These are the worths of the first nodes.
spec fn Formula.has_worths(self, page: [Fraction], values: [Fraction?]) -> Bool {
  every id in 0..values.size { number_of(values[id]) == @worth(id, page) }
}

// Whether x is between the ends of the piece that ends at the point `next`.
pub spec fn Curve.spans(self, next: Int, x: Number) -> Bool {
  0 <= next <= @points.size
    and (next == 0 or @points[next - 1].x.number().is_at_most(x))
    and (next == @points.size or x.is_at_most(@points[next].x.number()))
}

pub proof fn inputs_rise(curve: Curve, i: Int, j: Int) {
  require 0 <= i < j < curve.points.size
  decreases j
  claim curve.points[i].x.number().is_below(curve.points[j].x.number())

  if i < j - 1 { inputs_rise(curve, i, j - 1) }
  number.in_order(
    curve.points[j].x.number(),
    curve.points[i].x.number(),
    curve.points[j - 1].x.number(),
  )
}

// Two pieces meet at each point.
pub proof fn pieces_meet(curve: Curve, i: Int) {
  require 0 <= i < curve.points.size

  spec x = curve.points[i].x.number()
  spec y = curve.points[i].y.number()
  claim curve.piece(i, x) == y, curve.piece(i + 1, x) == y

  number.negation(x)
  if i > 0 {
    from = curve.points[i - 1]
    inputs_rise(curve, i - 1, i)
    number.cancels(x, from.x.number())
    number.cancels(y, from.y.number())
    number.divides(y.minus(from.y.number()), x.minus(from.x.number()))
  }
}

pub proof fn on_piece(curve: Curve, next: Int, x: Number) {
  require curve.spans(next, x)
  claim curve.worth(x) == curve.piece(next, x)

  on_piece_from(curve, next, x, 0)
}

proof fn on_piece_from(curve: Curve, next: Int, x: Number, first: Int) {
  require curve.spans(next, x), 0 <= first <= next
  decreases next - first
  claim curve.worth_from(first, x) == curve.piece(next, x)

  if first < next {
    on_piece_from(curve, next, x, first + 1)
    if first < next - 1 { inputs_rise(curve, first, next - 1) }
    number.in_order(curve.points[next - 1].x.number(), x, curve.points[first].x.number())
    pieces_meet(curve, first)
  }
}
